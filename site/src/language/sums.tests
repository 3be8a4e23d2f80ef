import ./parser

// What the last line's length or count comes to, or its mistake, under some fields.
pub fn reading(code: Str, names: [Text] = ["Size", "Size-1"]) -> Text {
  parsed = parser.parse("{names.map(name => "{name}: 8\n").join("")}{code}\n  X: 8")
  if parsed.problems.first() is some(problem) { return problem.message }
  match parsed.items[names.size].kind {
    :field(_, :measured(measure), _) => words_for(measure)
    :pad_until(measure) => "pad: {words_for(measure)}"
    :repeat(group) if group.count is :measured(measure) => "{group.name}: {words_for(measure)}"
    else => "no sum"
  }
}

fn words_for(measure: Measure) -> Text {
  origin = match measure.origin {
    none => ""
    some(:message_start) => " from the start"
    some(:start_of(line)) => " from line {line}"
    some(:end_of(line)) => " after line {line}"
  }

  "{measure.sum.factor} [{measure.counter.name}] {measure.sum.constant}{origin}"
}

test "a sum is worked out in the usual order, and its unit covers it all" {
  expect reading("D: Size - 4 bytes") == "8 [Size] -32"
  expect reading("D: (Size - 5) * 32") == "32 [Size] -160"
  expect reading("D: 1 + Size × 0x10 - 2 - 3") == "16 [Size] -4"
  expect reading("D: 8 - (4 - Size) bits @ 16") == "1 [Size] 4"
  expect reading("D: Size * 8-1") == "8 [Size] -1"
  expect reading("repeat G * Size + 1") == "G: 1 [Size] 1"
  expect reading("D: {"(".repeat(50_000)}Size{")".repeat(50_000)} bits") == "1 [Size] 0"
}

test "the longest name wins" {
  expect reading("D: Size-1 bytes") == "8 [Size-1] 0"
  expect reading("D: Size-1 + 2 bytes") == "8 [Size-1] 16"
  expect reading("D: Size-2 bytes") == "8 [Size] -16"
  expect reading("D: Size-10 bytes") == "8 [Size] -80"
  expect reading("D: 2 * (L (net) + 1)", names: ["L (net)", "L"]) == "2 [L (net)] 2"
  expect reading("D: W*H bytes", names: ["W*H", "W", "H"]) == "8 [W*H] 0"
  expect reading("D: N - 100 bits", names: ["N", "100"]) == "1 [N] -100"
}

test "a group's name may end at a × though its count has a *" {
  expect reading("repeat G × (2 * Size + 1)") == "G: 2 [Size] 1"
}

test "any other sum is a mistake, which says what's wrong" {
  (sum, mistake) = each(
    ("8 - Size bytes", "A sum has to grow as Size does, and this one doesn't."),
    ("Size * 0 + 8", "A sum has to grow as Size does, and this one doesn't."),
    ("Size * Size", "One side of the * has to be a number."),
    ("Size + Size bytes", "A sum can only use Size once."),
    ("Size + Size-1 bytes", "A sum can only have one field, but this has Size and Size-1."),
    ("4 + 4 bytes", "A sum needs a field. If there's none, give the number that it comes to."),
    ("Size + 1", "Give a number of bits, or say what's counted, as in “Size + 1 bytes”."),
    ("(Size - 1 bytes", "This has a ( with no ) after it."),
    ("Size - 1) bytes", "This has a ) with no ( before it."),
    ("Size * () bytes", "Put something between the ( and the )."),
    ("2 (Size - 1) bytes", "Put a +, a - or a * between the parts of a sum."),
    ("-1 + Size bytes", "Put something on each side of the -."),
    ("Size + bytes", "Put something on each side of the +."),
    ("Sise * 4 - 2", "There's no field called Sise above this line, in this block or around it."),
    ("Cel-ID bytes", "There's no field called Cel-ID above this line, in this block or around it."),
  )
  expect reading("D: {sum}") == mistake
}

test "a sum's numbers have a limit" {
  expect reading("D: Size * 1048576 - 1048576") == "1048576 [Size] -1048576"
  expect reading("D: Size + 131072 bytes") == "8 [Size] 1048576"
  sum = each(
    "Size + 131073 bytes",
    "Size - 1048577 bits",
    "Size * 1024 * 1025",
    "Size + 1.5 bytes",
    "Size + 99999999999999999999999 bits",
  )
  expect reading("D: {sum}") == too_large().message
}

type Digit = Int where 0 <= it <= 9

// One more number on either side of a sum, which is put in parentheses only if it has to be.
data Step { sign: Operation, number: Digit, is_before: Bool }

table Operation | text: Str {
  add           | "+"
  subtract      | "-"
  multiply      | "*"
}

table Operation.of(self, a: Int, b: Int) -> Int {
  :add      | _ | _ => a + b
  :subtract | _ | _ => a - b
  :multiply | _ | _ => a * b
}

test "any sum comes to what its steps do" (all_steps: List<Step>) {
  var text = "Size", is_product = true, at_zero = 0, at_one = 1
  for Step { sign, number, is_before } in all_steps[..min(all_steps.size, 6)] {
    binds = sign is :multiply or (sign is :subtract and is_before)
    if binds and not is_product { text = "({text})" }
    is_product = sign is :multiply
    if is_before {
      text = "{number} {sign.text} {text}"
      (at_zero, at_one) = (sign.of(number, at_zero), sign.of(number, at_one))
    } else {
      text = "{text} {sign.text} {number}"
      (at_zero, at_one) = (sign.of(at_zero, number), sign.of(at_one, number))
    }
  }

  expect reading("repeat G * {text}")
    == if at_one > at_zero {
      "G: {at_one - at_zero} [Size] {at_zero}"
    } else {
      "A sum has to grow as Size does, and this one doesn't."
    }
}
