// Refuses a text that comes to too many boxes.
import ./message { Item, Problem }

// The figure is redrawn at each keystroke, so there's a limit to how much is written out.
const most_boxes = 2000

// It blames the line that takes the count over the limit.
pub fn problem_with(items: [Item]) -> Problem? {
  var total = 0
  for item in items {
    total += box_count(item)
    if total > most_boxes {
      message = "This makes over {most_boxes.with_commas()} boxes. Draw a long array as one field, "
        + "or count it by a field."
      return Problem { line: item.line, message }
    }
  }

  none
}

// Counts as far as just past the limit. A line counts once, however many variants share it.
fn box_count(item: Item) -> Int {
  boxes = match item.kind {
    :choice(choice) => choice.cases.sum(case => 1 + case.body.sum(inner => box_count(inner)))
    :repeat(group) => {
      entry = group.body.sum(inner => box_count(inner))
      if group.count is :fixed(count) { entry * min(count, most_boxes + 1) } else { entry + 2 }
    }
    else => 1
  }

  min(boxes, most_boxes + 1)
}
