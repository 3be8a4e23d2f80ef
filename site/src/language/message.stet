// A message as its author described it, with every name looked up.
import ../rules/part { Unit }
import ../rules/phase { Phase }
import ../rules/span { Bits, Boundary, Span }
import ../rules/sum { Sum }
import ./wire

pub data Message { title: Text, items: List<Item>, problems: List<Problem> }

pub data Problem { line: Int, message: Text }

pub data Item { line: Int, note: Text = "", unit: Unit = :bits, kind: Kind }

pub type Kind =
  | field(name: Text, length: Length, pin: Size?)
  | pad(Size)
  | pad_to(Size)
  | pad_until(Measure)
  | align(Boundary)
  | repeat(Group)
  | choice(Choice)
  // A line with a mistake, along with whatever is indented under it.
  | unreadable(code: Text)

// A field whose value a later line depends on.
pub data Source { name: Text, line: Int, bits: Bits }

// What an `until` measures from. A field is given by its line.
pub type Origin = message_start | start_of(Int) | end_of(Int)

pub fn Origin.line(self) -> Int {
  if self is :start_of(line) | :end_of(line) { line } else { 0 }
}

// A number of bits or of entries that's worked out from a field. With an origin, it's how many bits
// past that something ends.
pub data Measure { counter: Source, sum: Sum = Sum {}, origin: Origin? = none }

pub type Length = fixed(Bits) | measured(Measure) | open(unit: Bits)

// How many entries a group has, if the text gives a number.
pub type Times = Size where it > 0

pub type Count = fixed(Times) | measured(Measure) | any

pub data Group { name: Text, count: Count, body: List<Item> }

// The value of a type field that leads to a variant. `other` stands for all that aren't listed.
pub type Value = number(Size) | other

// A run of `when` blocks on one type field. A variant has at most one of them.
pub data Choice { field: Source, cases: List<Case> }

pub data Case { line: Int, value: Value, name: Text, body: List<Item> }

// `origin` is what's known of where an `until` measures from.
pub fn Measure.span(self, origin: Phase?) -> Span {
  if origin is some(known) { :ending_at(known.plus_sum(@sum)) } else { :summed(@sum) }
}

pub fn Length.span(self, origin: Phase?) -> Span {
  match self {
    :fixed(bits) => :exactly(bits)
    :measured(measure) => measure.span(origin)
    :open(unit) => :multiple_of(unit)
  }
}

pub fn Length.origin(self) -> Origin? {
  if self is :measured(measure) { measure.origin } else { none }
}

pub fn Choice.case_for(self, value: Value) -> read Case? {
  @cases.first_where(case => case.value == value)
    else @cases.first_where(case => case.value is :other)
}

pub fn Choice.body_for(self, value: Value) -> [Item] {
  if @case_for(value) is some(case) { case.body } else { [] }
}

// Every choice among these items, however deep, in the order of the text.
pub fn choices_in(items: [Item]) -> List<Choice> {
  items.flat_map(item => match item.kind {
    :repeat(group) => choices_in(group.body)
    :choice(choice) => [choice] + choice.cases.flat_map(case => choices_in(case.body))
    else => List<Choice>()
  })
}

// Whether these items have a `when` on a type field that's below this line.
pub fn has_choice_below(items: [Item], line: Int) -> Bool {
  claim result == not wire.chooses_above(items, line)

  for item in items {
    if item.kind is :repeat(group) and has_choice_below(group.body, line) { return true }
    :choice(choice) = item.kind else continue
    if choice.field.line > line { return true }
    for case in choice.cases {
      if has_choice_below(case.body, line) { return true }
    }
  }

  false
}
