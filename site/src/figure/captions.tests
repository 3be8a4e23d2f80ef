import ../language/analysis
import ../language/sketches { Stroke }

// There's a character for each bit, in rows of 16.
fn captions_in(text: Str) -> Captions {
  layout = analysis.analyze(text).variants[0].layout
  captions_for(layout, grid.rows_of(layout, 16), columns => columns)
}

fn shown_in(text: Str) -> List<Text> {
  captions_in(text).shown.map(caption => caption.lines.join("/"))
}

test "a label is wrapped, or else goes into the key" {
  expect shown_in("Type: 4\nCell ID: 4\nFlags: 4\nA B C D E: 4") == ["Type", "Cell/ID", "a", "b"]
  expect captions_in("Type: 4\nFlags: 4").keyed == [KeyedLabel { marker: "a", piece: 1 }]
}

test "both halves of a field are labeled if they don't touch" {
  expect shown_in("pad 8\nSize: 16") == ["pad", "Size", "Size/(cont.)"]
  expect shown_in("pad 8\nSize: 17") == ["pad", "Size"]
  expect shown_in("pad 14\nSize: 4") == ["pad", "a", "a"]
  expect captions_in("pad 14\nSize: 4").keyed.size == 1
}

test "a marker is never a field's name, and a long one is stacked" {
  expect shown_in("a: 1\nFlag: 1") == ["a", "b"]
  expect shown_in("repeat Bit * 28\n  Flag: 1")[25..] == ["z", "a/a", "a/b"]
}

test "a marker is never the letter that numbers a group's entries" {
  flags = List.filled_by(9, i => "  Flag{i + 1}: 1").join("\n")
  expect captions_in("N: 8\nrepeat G * N\n{flags}").keyed.map(label => label.marker).join("")[..9]
    == "abcdefghj"
}

test "a label is measured by the room that it takes" {
  expect shown_in("Größe: 5\n小区: 4\n小区: 3") == ["Größe", "小区", "a"]
}

// The flags use up the alphabet, so that any letter could clash.
test "markers take the alphabet in order, but for the letters that the figure uses already" (
  strokes: List<Stroke>,
) {
  text = "{sketches.text_of(strokes)}\nrepeat Bit * 26\n  Flag: 1"
  labels = analysis.analyze(text).variants[0].layout.pieces.map(piece => piece.part.label)
  free = List
    .filled_by(26, i => "{Char('a' + u8(i))}")
    .filter(letter => not labels.any(label => label == letter or label.contains("[{letter}]")))
  expect captions_in(text).keyed.map(label => label.marker).filter(marker => marker.size == 1)
    == free
}

test "a marker may be a type field's name, since that's labeled with its value" {
  expect shown_in("a: 8\nFlag: 1\nwhen a = 1") == ["a = 1", "a"]
}
