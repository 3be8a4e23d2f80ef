// Reads what follows `until`, such as "Length bytes from Type".
import ../rules/part { Unit }
import ./message { Measure, Origin }
import ./mistake { Mistake }
import ./numbers
import ./scope { Scope }
import ./widths

// One way to read the text as a width, `from` or `after`, and a name.
data Split { width: Str, word: Str, name: Str }

// The rest of a text that begins with the word.
pub fn after_keyword(text: Str) -> Str? {
  (word, rest) = text.trim().cut(' ')
  if word == "until" { rest else "" } else { none }
}

pub fn read(text: Str, scope: Scope) -> (Measure, Unit) {
  // A name may have either word in it, so each split is tried, and none is needed for such a name.
  splits = splits_of(text)
  split = if splits.is_empty() or widths.is_measured(text, scope) {
    none
  } else {
    splits.first_where(split => scope.has(split.name) and widths.is_measured(split.width, scope))
      else splits.last()
  }

  width = split?.width else text
  length = length_in(width, scope)
  origin: Origin = if split is some(found) { origin_in(found, scope) } else { :message_start }
  if scope.group_line is some(group_line) and origin.line() < group_line {
    fail Mistake("Inside a group, measure “from” or “after” a field of the same entry.")
  }

  (Measure { ..length, origin }, numbers.unit_of(width))
}

fn splits_of(text: Str) -> List<Split> {
  var splits = List<Split>(), at = 0
  for word in text.split(' ') {
    if word is "from" | "after" {
      splits.push(Split { width: text[..at].trim(), word, name: text[at + word.size..].trim() })
    }

    at += word.size + 1
  }

  splits
}

fn length_in(width: Str, scope: Scope) -> Measure {
  if not width.is_empty() and widths.read(width, scope) is :measured(measure) { return measure }

  fail Mistake("Follow until with a width that has a field in it, as in “until Length bytes”.")
}

fn origin_in(split: Split, scope: Scope) -> Origin {
  if split.name.is_empty() { fail Mistake("Name the field to measure {split.word}.") }
  line = scope.field(split.name).line
  if split.word == "from" { :start_of(line) } else { :end_of(line) }
}
