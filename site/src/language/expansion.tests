import ../rules/phase
import ./parser
import ./variants

fn first_variant(text: Str) -> Expanded {
  items = parser.parse(text).items
  options = Options(items)
  var expander = Expander(options)
  expander.expand(items, variants.of(options, items)[0])
}

fn places(text: Str) -> List<Text> {
  first_variant(text).layout.pieces.map(piece => "{piece.start.text()} {piece.part.name}")
}

fn last_extent(text: Str) -> phase.Extent? { first_variant(text).layout.pieces.last()?.extent }

test "a group with a fixed count is written out, and each entry is aligned by itself" {
  expect places("ID: 3\nrepeat Port * 2\n  Gain: 6\n  align 8")
    == ["0 ID", "3 Port[0].Gain", "9 Padding", "16 Port[1].Gain", "22 Padding"]
}

test "a counted group has one entry, and neither that nor what follows has a fixed offset" {
  expect places("N: 8\nrepeat Cell * N\n  ID: 12\n  Gain: 4\nCRC: 8")
    == ["0 N", "8 Cell", "A Cell[i].ID", "A+12 Cell[i].Gain", "A+16 Cell", "B CRC"]
}

test "a group whose entries choose variants of different lengths is folded, whatever its count" {
  expect places("repeat IE * 2\n  Tag: 8\n  when Tag = 1\n    ID: 8\nCRC: 8")
    == ["0 IE", "A IE[i].Tag", "A+8 IE[i].ID", "A+16 IE", "B CRC"]
}

// Two entries, each of which is 8 or 12 bits before the lines that are added to it.
fn ports(more: Str) -> Text {
  "repeat Port * 2\n  M: 4\n  when M = 0\n    X: 4\n  when M = 1\n    Y: 8\n{more}"
}

fn indented(text: Str) -> Text { text.lines().map(line => "  {line}").join("\n") }

fn last_place(text: Str) -> Text? { places("{text}\nCRC: 8").last() }

test "a group is written out if each entry ends at one place, though the first is shorter" {
  expect places("ID: 3\n{ports("  align 16")}") == [
    "0 ID", "3 Port[0].M", "7 Port[0].X", "11 Padding", "16 Port[1].M", "20 Port[1].X",
    "24 Padding",
  ]
}

test "every entry has to end at one place, wherever it starts" {
  // From bit 6 the first entry ends at 16 or 32.
  expect last_place("ID: 6\n{ports("  align 16")}") == "C CRC"

  // The first entry ends at 22 either way, but from there the second ends at 38 or 54.
  expect last_place(ports("  align 16\n  Z: 6")) == "C CRC"

  // After whole bytes the first entry's padding varies, and after whole words it doesn't.
  expect last_place("V: any bytes\n{ports("  align 16")}") == "D CRC"
  expect last_place("V: any * 16\n{ports("  align 16")}") == "A+32 CRC"
}

test "a type field outside a group may decide whether its length varies" {
  items = parser.parse("T: 16\n{ports("  when T = 1\n    align 16")}").items
  options = Options(items)
  var expander = Expander(options)
  ends = variants.of(options, items).map(picks => expander.expand(items, picks).layout.end().text())
  expect ends == ["48", "B", "48", "B"]
}

test "a group of one length is like a field of that length to the groups around it" {
  even = indented(ports("  align 16"))
  expect last_place("repeat Cell * 3\n{even}") == "96 CRC"
  expect last_extent("repeat Cell * any\n{even}\nalign 32") == some(:exact(0))
}

test "a length that varies inside an entry keeps its letters, even if padding makes up for it" {
  expect last_place("repeat Cell * 3\n{indented(ports(""))}\n  align 64") == "E CRC"
}

test "nothing after a line with a mistake has a fixed offset" {
  expect places("Length: 8\nBody: Lenght bytes\nCRC: 8")
    == ["0 Length", "8 Body: Lenght bytes", "A CRC"]
}

test "a varying field is counted by the field in its own entry" {
  pieces = first_variant("repeat Tag * 2\n  Size: 8\n  Body: Size bytes").layout.pieces
  expect pieces[3].part.formula?.counter == Counter { name: "Size", indexes: "[1]", piece: 2 }
}

test "alignment after a counted group uses what every entry has in common" {
  expect last_extent("N: 4\nrepeat C * N\n  ID: 24\nalign 8") == some(:exact(4))
  expect last_extent("N: 8\nrepeat C * N\n  ID: 12\nalign 8") == some(:between(0, 4))
  expect last_extent("N: 32\nrepeat C * N\n  V: any bytes\n  align 32\nalign 32") == some(:exact(0))

  // With no entries, the group ends where it began, which isn't aligned.
  expect last_extent("N: 8\nrepeat C * N\n  V: 8\n  align 32\nalign 32") == some(:between(0, 24))
}

test "the entries that aren't drawn may be of any variant" {
  expect last_extent("repeat C * any\n  T: 8\n  when T = 1\n  when T = 2\n    V: 4\nalign 8")
    == some(:between(0, 4))

  // A type field that's outside the group is the same for all of them.
  expect last_extent("T: 8\nrepeat C * any\n  U: 8\n  when T = 1\n  when T = 2\n    V: 4\nalign 8")
    == some(:exact(0))
}

test "pad to fills up to an offset, or says why it can't" {
  expect places("ID: 5\npad to 32\nCRC: 8") == ["0 ID", "5 Padding", "32 CRC"]
  expect first_variant("ID: 32\npad to 32").problems.is_empty()
  expect first_variant("ID: 33\npad to 32").problems.map(problem => problem.message)
    == ["This pads to bit 32, but what's above it runs to bit 33."]
  expect places("ID: any bytes\npad to 32\nCRC: 8") == ["0 ID", "A Padding", "B CRC"]
}

test "other takes a value that only a later run of whens lists" {
  items = parser.parse("T: 4\nwhen T = 1\nwhen T = other\n  Body: 8\nID: 8\nwhen T = 2").items
  options = Options(items)
  var expander = Expander(options)
  ends = variants.of(options, items)
    .map(picks => (picks[0].value_text(), expander.expand(items, picks).layout.end().text()))
  expect ends == [("1", "12"), ("2", "20"), ("other", "20")]
}
