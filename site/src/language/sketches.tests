// Writes descriptions for the tests that try many. They use every feature, and have no mistakes.

type Small = Int where 0 <= it <= 9

// Ways to bring two variants to the same end. Alignment only does that from some offsets.
pub type Evening = padding | alignment | later_whens

pub type Stroke =
  | field(Small)
  | varying(Small)
  | pad(Small)
  | align(Small)
  | fixed_group(Bool)
  | counted_group
  | variants
  | even_variants(Evening)
  | end_block

const widths = [1, 2, 3, 4, 8, 12, 16, 24, 32, 200]
const units = [1, 2, 4, 8, 8, 8, 12, 16, 24, 32]
const boundaries = [1, 2, 4, 8, 8, 16, 32, 32, 64, 128]

pub fn text_of(strokes: [Stroke]) -> Text {
  var lines: List<Text> = ["Count: 8"], depth = 0, blocks = 0
  for i, stroke in strokes[..min(strokes.size, 24)] {
    if stroke is :end_block { depth = max(depth - 1, 0) }
    opens_block = stroke is :fixed_group(_) | :counted_group | :variants
    is_block = opens_block or stroke is :even_variants(_)
    if is_block and (depth == 3 or blocks == 5) { continue }
    for line in lines_for(stroke, i) { lines.push("{"  ".repeat(depth)}{line}") }
    if opens_block { depth += 1 }
    if is_block { blocks += 1 }
  }

  lines.join("\n")
}

// Strokes alone seldom make a group whose entries come out even, so this puts one between them.
pub data GroupSketch { before: List<Stroke>, evening: Evening, inside: Stroke, after: List<Stroke> }

pub fn GroupSketch.text(self) -> Text {
  group: List<Stroke> = [:fixed_group(true), :even_variants(@evening), @inside, :end_block]
  text_of(@before[..min(@before.size, 3)] + group + @after)
}

// Pins every field, at the offset that's given for its line.
pub fn with_pins(text: Str, pin_for: fn(Int) -> Int) -> Text {
  lines = text.lines()
  List
    .filled_by(lines.size, i => {
      if lines[i].has(':') { "{lines[i]} @ {pin_for(i + 1)}" } else { Text(lines[i]) }
    })
    .join("\n")
}

// A block gets a first field, since a group can't be empty.
fn lines_for(stroke: Stroke, i: Int) -> List<Text> {
  match stroke {
    :field(n) => ["F{i}: {widths[n]}"]
    :varying(n) => ["V{i}: Count * {units[n]}"]
    :pad(n) => ["pad {n}"]
    :align(n) => ["align {boundaries[n]}"]
    :fixed_group(is_long) => ["repeat G{i} * {if is_long { 3 } else { 2 }}", "  F{i}: 4"]
    :counted_group => ["repeat G{i} * Count", "  F{i}: 8"]
    :variants => ["T{i}: 8", "when T{i} = 1", "  F{i}: 16", "when T{i} = 2", "  F{i}: 3"]
    :even_variants(evening) => lines_for(:variants, i) + lines_to_even(evening, i)
    :end_block => []
  }
}

fn lines_to_even(evening: Evening, i: Int) -> List<Text> {
  match evening {
    :padding => ["  pad 13"]
    :alignment => ["align 32"]
    :later_whens => ["M{i}: 8", "when T{i} = 1", "  E{i}: 3", "when T{i} = 2", "  E{i}: 16"]
  }
}
