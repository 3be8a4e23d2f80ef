import ../language/analysis

fn anchors_in(text: Str) -> List<Text> {
  anchors(analysis.analyze(text).variants[0].layout)
    .map(anchor => "{anchor.name} = {anchor.meaning}")
}

test "an anchor says how to find it from the one before" {
  expect anchors_in("Size: 12\nName: Size bytes\nID: 4\nalign 32\nRest: any bits") == [
    "A = 12 + 8 * Size, the end of Name",
    "B = A+4, rounded up to a multiple of 32",
    "C = the end of Rest, which starts at B",
  ]
}

test "entries of one length have a formula" {
  expect anchors_in("N: 8\nrepeat Cell * N\n  ID: 20\n  align 8")
    == ["A = 8 + 24 * i, the start of Cell[i]", "B = 8 + 24 * N, the end of the Cell entries"]
}

test "entries that may differ in length have none" {
  expect anchors_in("N: 8\nrepeat IE * N\n  T: 8\n  when T = 1\n    ID: 8")
    == ["A = the start of IE[i]; entry 0 is at 8", "B = the end of the IE entries"]
  expect anchors_in("N: 8\nrepeat Cell * N\n  M: 8\n  repeat Beam * M\n    ID: 4") == [
    "A = the start of Cell[i]; entry 0 is at 8",
    "B = A+8 + 4 * j, the start of Cell[i].Beam[j]",
    "C = A+8 + 4 * M[i], the end of the Cell[i].Beam entries",
    "D = the end of the Cell entries",
  ]
}

test "a remark is made once for each type field of a group that's written out" {
  text = """
    T: 1
    when T = 1
    repeat Cell * any
      U: 1
      when U = 1
      repeat Port * 2
        M: 1
        when M = 1
        repeat Beam * 2
          W: 4
          when W = other
    """
  expect remarks(analysis.analyze(text).variants[0].layout).map(remark => remark.text) == [
    "Each Port entry has its own M. All are shown with M = 1, but they may differ.",
    "Each Beam entry has its own W. All are shown with W = other, but they may differ.",
  ]
}

fn widths_in(text: Str) -> List<Text> {
  layout = analysis.analyze(text).variants[0].layout
  layout.pieces.map(piece => width(layout, piece))
}

test "widths" {
  text = "N: 1\nA: N bytes\nB: N * 12\nC: any * 16\nalign 16\nOops"
  expect widths_in(text) == [
    "1 bit",
    "N bytes",
    "N * 12 bits",
    "any multiple of 16 bits",
    "3 to 15 bits",
    "unknown length",
  ]
}

expect length(Offset { bits: 96 }) == "96 bits (12 bytes)"
expect length(Offset { bits: 13 }) == "13 bits, not a whole number of bytes"
expect length(Offset { anchor: 2, bits: 16 }) == "Variable length, ending at B+16"

test "a count field's name isn't taken for a letter or a sum" {
  expect anchors_in("A: 8\nName: A bytes\nBody: A bytes")
    == [`A = 8 + 8 * "A", the end of Name`, `B = A + 8 * "A", the end of Body`]
  expect anchors_in("i: 8\nrepeat G * i\n  X: 8")
    == ["A = 8 + 8 * i, the start of G[i]", `B = 8 + 8 * "i", the end of the G entries`]
  expect anchors_in("Size-1: 8\nBody: Size-1 bytes") == [`A = 8 + 8 * "Size-1", the end of Body`]
}

test "a count field isn't taken for a nearer one of the same name" {
  expect anchors_in("Size: 8\nT: 8\nwhen T = 1\n  Size: 8\n  Name: Size bytes\nBody: Size bytes")
    == ["A = 24 + 8 * Size, the end of Name", "B = A + 8 * (Size at 0), the end of Body"]
}

test "a width quotes a field that has the name of one of the figure's letters" {
  expect widths_in("A: 8\nD: A bytes") == ["8 bits", `"A" bytes`]
  expect widths_in("B: 8\nD: B bytes") == ["8 bits", "B bytes"]
  expect widths_in("B: 8\nrepeat G * B\n  X: 8")[1] == `"B" entries`
}

test "a sum is shown in its width and in its end's formula" {
  (sum, shown, end) = each(
    ("N - 4 bytes", "N - 4 bytes", "8 + 8 * (N - 4)"),
    ("(N - 5) * 32", "(N - 5) * 32 bits", "8 + 32 * (N - 5)"),
    ("N * 4 - 2 bytes", "N * 4 - 2 bytes", "8 + 32 * N - 16"),
    ("N * 32 - 16", "N * 32 - 16 bits", "8 + 32 * N - 16"),
    ("8 * N + 3", "N * 8 + 3 bits", "8 + 8 * N + 3"),
    ("1 + N bits", "N + 1 bits", "8 + N + 1"),
  )
  expect widths_in("N: 8\nD: {sum}")[1] == shown
  expect anchors_in("N: 8\nD: {sum}") == ["A = {end}, the end of D"]
}

test "a sum may count a group's entries" {
  (sum, shown, end) =
    each(("N + 1", "N + 1", "8 + 16 * (N + 1)"), ("2 * N - 1", "N * 2 - 1", "8 + 32 * N - 16"))
  expect widths_in("N: 8\nrepeat G * {sum}\n  X: 16")[1] == "{shown} entries"
  expect anchors_in("N: 8\nrepeat G * {sum}\n  X: 16")[1] == "B = {end}, the end of the G entries"
}

test "an until has a sum for its width just if what lies between has a fixed length" {
  text = "T: 4\nN: 8\nV: until N bytes from T\nX: 8\nW: until N bytes after V\npad until N * 32"
  expect widths_in(text)[2..] == ["N * 8 - 12 bits", "8 bits", "N - 1 bytes", "up to C"]
  expect anchors_in(text) == [
    "A = 8 * N, the end of V",
    "B = A + 8 * N, the end of W",
    "C = 32 * N, the end of the padding",
  ]
}

test "a group's until gives its end, whatever its entries are" {
  text = "repeat G * 2\n  N: 8\n  repeat H * until N + 1 bytes after N\n    V: any bits"
  expect widths_in(text).filter(width => width.starts_with("entries"))
    == ["entries up to C", "entries up to C", "entries up to F", "entries up to F"]
  expect anchors_in(text)[5] == "F = C+8 + 8 * (N[1] + 1), the end of the G[1].H entries"
}

test "an until may measure from a line that's being corrected" {
  expect anchors_in("N: 8\nT:\nV: until N bytes after T")[1] == "B = A + 8 * N, the end of V"
  expect anchors_in("N: 8\nrepeat G * any\n  T:\n  pad until N bytes from T")[2]
    == "C = A + 8 * N, the end of the padding"
}

test "a width that's typed in bytes is shown in bytes, and any other as before" {
  (line, shown) = each(
    ("D: 1 byte", "1 byte"),
    ("D: 3 * 2 octets", "6 bytes"),
    ("D: 131072 bytes", "131072 bytes"),
    ("D: any * 4 bytes", "any multiple of 4 bytes"),
    ("D: (N - 5) * 4 bytes", "(N - 5) * 4 bytes"),
    ("pad 2 bytes", "2 bytes"),
    ("pad until N * 4 bytes from N", "N * 4 - 1 bytes"),
    ("D: N * 8 - 16", "N - 2 bytes"),
    ("D: 16 @ 1 byte", "16 bits"),
    ("pad to 3 bytes", "16 bits"),
    ("align 4 bytes", "24 bits"),
  )
  expect widths_in("N: 8\n{line}")[1] == shown
}

test "the name that an until measures from isn't its unit" {
  expect widths_in("Spare bytes: 8\nN: 8\nD: until N * 16 from Spare bytes")[2]
    == "(N - 1) * 16 bits"
}

test "an until is in bytes just if what it covers is whole bytes" (covered: u8, factor: u8) {
  text = "N: 8\npad {covered}\nD: until N * {Int(factor) + 1} bytes after N"
  expect widths_in(text)[2].ends_with(" bytes") == (covered % 8 == 0)
}
