import ../language/analysis

fn markdown_for(text: Str) -> Text {
  analyzed = analysis.analyze(text)
  markdown_of(analyzed.title, analyzed.variants[0], Format { row_bits: 8 })
}

test "a name or a note isn't turned into italics, but needs no backslashes if it's safe" {
  expect markdown_for("_spare_: 4 # 10*log(P)*2\nPC_ID: 4 # 2 * P[0]").lines()[4..] == [
    `| \_spare\_ | 0 | 4 bits | 0xF0 at 0 | 10\*log(P)\*2 |`,
    `| PC_ID | 4 | 4 bits | 0x0F at 0 | 2 * P[0] |`,
  ]
}

// What a document shows for a row, with ¿ wherever CommonMark or GitHub could find markup.
fn as_shown(row: Str) -> Text {
  chars = row.chars.list()
  var shown = "", at = 1
  while at < chars.size - 1 {
    (before, c, after) = (chars[at - 1], chars[at], chars[at + 1])
    if c == '\\' and not after.is_space() and not is_alphanumeric(after) {
      shown.push_char(after)
      at += 2
      continue
    }

    is_markup = match c {
      '`' | '<' | '&' | '~' | '$' => true
      '*' => not (before.is_space() and after.is_space())
      '_' => not (is_alphanumeric(before) and is_alphanumeric(after))
      '(' => before == ']'
      else => false
    }

    shown.push_char(if is_markup { '¿' } else if c == '|' { '¦' } else { c })
    at += 1
  }

  shown
}

fn is_alphanumeric(c: Char) -> Bool { c is 'a'..='z' | 'A'..='Z' | '0'..='9' }

const characters = "ab1 *_`~$&;<>[]()!|\\"
type Character = Int where 0 <= it < 20

test "a document shows any name and note as they were typed" (chosen: List<Character>) {
  typed = "{chosen.map(i => characters[i..i + 1]).join("")}x".words().list().join(" ")
  expect as_shown(markdown_for("{typed}: 8 # {typed}").lines()[4])
    == " {typed} ¦ 0 ¦ 8 bits ¦ 0xFF at 0 ¦ {typed} "
}

test "the title, if there is one, and the heading come before the table" {
  expect markdown_for("ID: 8\nCRC: 16").starts_with("24 bits (3 bytes)\n\n| Field |")
  expect markdown_for("title 1. Setup *draft*\nID: 8\nCRC: 16").lines()[..4]
    == [`1\. Setup \*draft\*`, "", "24 bits (3 bytes)", ""]
  expect markdown_for("title 3.5 GHz - n78\nID: 8").lines()[0] == "3.5 GHz - n78"
}

// What a document shows for a line between empty ones, unless CommonMark could take it for some
// block other than a paragraph. `as_shown` finds fences, HTML and rules of underscores.
fn as_paragraph(line: Str) -> Text? {
  first_word = line.cut(' ').0
  is_item = first_word is "-" | "+" | "*"
    or [".", ")"].any(end => first_word.strip_suffix(end)?.parse_digits(10) is not none)
  is_rule = ['-', '*'].any(sign => line.chars.all(c => c == sign or c == ' '))
  is_definition = line.starts_with("[") and line.contains("]:")
  if is_item or is_rule or is_definition or line[0] is '>' | '#' | ' ' { return none }
  as_shown(" {line} ")
}

const openings = [
  "", "1.", "12)", "0. ", "1) ", "-", "- ", "---", "+", "+ ", "*", "* * *", "___", ">", "[a]: ",
  "[^1]: ", "```", "~~~", "<p>", "===", "|",
]

test "a document shows any title and variant's name as they were typed" (chosen: List<Character>) {
  rest = chosen.map(i => characters[i..i + 1]).join("")
  for opening in openings {
    typed = "{opening}{rest}".words().list().join(" ")
    if typed.is_empty() { continue }

    // Only a title can have a colon and a space.
    name = typed.replace(": ", ":")
    lines = markdown_for("title {typed}\nT: 8\nwhen T = 1: {name}\n  ID: 8").lines()
    expect as_paragraph(lines[0]) == typed
    expect as_paragraph(lines[2]) == "{name} (T = 1): 16 bits (2 bytes)"
  }
}
