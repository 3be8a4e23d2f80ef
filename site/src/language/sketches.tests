// Writes descriptions for the tests that try many. They use every feature, and have no mistakes.

type Small = Int where 0 <= it <= 9

pub type Stroke =
  | field(Small)
  | varying(Small)
  | pad(Small)
  | align(Small)
  | fixed_group(Bool)
  | counted_group
  | variants
  | end_block

const widths = [1, 2, 3, 4, 8, 12, 16, 24, 32, 200]
const units = [1, 2, 4, 8, 8, 8, 12, 16, 24, 32]
const boundaries = [1, 2, 4, 8, 8, 16, 32, 32, 64, 128]

pub fn text_of(strokes: [Stroke]) -> Text {
  var lines: List<Text> = ["Count: 8"], depth = 0, blocks = 0
  for i, stroke in strokes[..min(strokes.size, 24)] {
    if stroke is :end_block { depth = max(depth - 1, 0) }
    opens_block = stroke is :fixed_group(_) | :counted_group | :variants
    if opens_block and (depth == 3 or blocks == 5) { continue }
    for line in lines_for(stroke, i) { lines.push("{"  ".repeat(depth)}{line}") }
    if opens_block { (depth, blocks) = (depth + 1, blocks + 1) }
  }

  lines.join("\n")
}

// A block gets a first field, since a group can't be empty.
fn lines_for(stroke: Stroke, i: Int) -> List<Text> {
  match stroke {
    :field(n) => ["F{i}: {widths[n]}"]
    :varying(n) => ["V{i}: Count * {units[n]}"]
    :pad(n) => ["pad {n}"]
    :align(n) => ["align {boundaries[n]}"]
    :fixed_group(is_long) => ["repeat G{i} * {if is_long { 3 } else { 2 }}", "  F{i}: 4"]
    :counted_group => ["repeat G{i} * Count", "  F{i}: 8"]
    :variants => ["T{i}: 8", "when T{i} = 1", "  F{i}: 16", "when T{i} = 2", "  F{i}: 3"]
    :end_block => []
  }
}
