// Four slips in typing. Each is a line that could be read, but would most likely give a figure that
// its author didn't mean, so it's refused with a word on what to write.
import ./lines { Line, is_field }
import ./message { Case }
import ./mistake { Mistake }

// A field such as "repeat Beam: 4" was meant for a group, if it has lines indented under it.
pub fn may_be_meant_for_a_group(code: Str) -> Bool { code.cut_last(':').0.cut(' ').0 == "repeat" }

// Only a field that may be meant for a group is ever given a body.
pub fn check_field(line: Line, body: [Line]) {
  if not is_field(line.code) { return }
  if not body.is_empty() {
    fail Mistake("Write a group with a * and no colon, as in “repeat Antenna * 4”.")
  }

  name = line.code.cut_last(':').0
  check_name(name, "Give each field its own line, as in “Version: 4”.")
  if name.trim() == "align" {
    fail Mistake("Write align with no colon, as in “align 32”, or give this field another name.")
  }
}

pub fn check_variant_name(name: Str) {
  check_name(name, "Indent a variant's fields on the lines under its when.")
}

// What follows a colon and a space was most likely meant for a width.
fn check_name(name: Str, advice: Str) {
  if name.trim().contains(": ") {
    fail Mistake("A name can't have a colon and a space. {advice}")
  }
}

// An empty `when` that has a field right after it was likely meant to have that field. But one
// block with something in it, earlier in the run, shows that the author knows to indent.
pub fn check_indenting(when: Line, body: [Line], earlier: [Case]) {
  if body.is_empty() and when.is_above_a_field and earlier.all(case => case.body.is_empty()) {
    fail Mistake(
      "Indent this variant's fields under it. If it has none, leave a blank line after it."
    )
  }
}
