// wire.tests checks that each padding's length is true, which a wide range always is. This checks
// that there's one length wherever a sum settles it, by trying the values of its field.
import ./analysis

type Few = Int where 0 <= it <= 40
type Boundary = Int where it is 2 | 4 | 8 | 16 | 32 | 64
type Factor = Int where it is 1 | 2 | 3 | 4 | 8 | 12 | 16 | 32

data Sum { factor: Factor, plus: Few, minus: Few }

fn Sum.text(self) -> Text { "N * {@factor} + {@plus} - {@minus}" }

// There are enough to come to every place between two boundaries.
fn Sum.values(self) -> List<Int> {
  List.filled_by(200, n => n * @factor + @plus - @minus).filter(value => value >= 0)
}

fn aligned(offset: Int, boundary: Int) -> Int { offset.ceil_div(boundary) * boundary }

fn expect_padding(text: Str, ends: [Int], boundary: Boundary) {
  lengths = ends.map(end => aligned(end, boundary) - end)
  settled: Int? = if lengths.all(bits => bits == lengths[0]) { lengths[0] } else { none }
  analyzed = analysis.analyze("{text}\nalign {boundary}")
  expect analyzed.findings.is_empty()
  expect analyzed.variants[0].layout.pieces.last()?.exact_bits() == settled
}

test "padding after a width has one length just if its sum settles that" (
  before: Few,
  sum: Sum,
  boundary: Boundary,
) {
  ends = sum.values().map(bits => 16 + before + bits)
  expect_padding("N: 16\npad {before}\nD: {sum.text()}", ends, boundary)
}

data Entry { head: Few, boundary: Boundary?, tail: Few }

fn Entry.text(self, indent: Str) -> Text {
  "{indent}pad {@head}\n{indent}align {@boundary else 1}\n{indent}pad {@tail}"
}

fn Entry.end(self, start: Int) -> Int { aligned(start + @head, @boundary else 1) + @tail }

test "padding after a group has one length just if its count's sum settles that" (
  before: Few,
  sum: Sum,
  entry: Entry,
  boundary: Boundary,
) {
  counts = sum.values()
  var ends: List<Int> = [16 + before]
  for i in 0..counts[counts.size - 1] { ends.push(entry.end(ends[i])) }

  text = "N: 16\npad {before}\nrepeat G * {sum.text()}\n{entry.text("  ")}"
  expect_padding(text, counts.map(count => ends[count]), boundary)
}

type Bytes = Int where it is 0 | 8 | 16 | 24 | 32

// Whole bytes make it likely that two variants end alike.
test "what's known after a counted group is true whichever variants its entries take" (
  before: Bytes,
  sum: Sum,
  shapes: [(Bytes, Boundary?, Bytes); 2],
) {
  variants = shapes.map(((head, boundary, tail)) => Entry { head, boundary, tail })
  blocks = "  when T = 0\n{variants[0].text("    ")}\n  when T = 1\n{variants[1].text("    ")}"
  text = "N: 16\npad {before}\nrepeat G * {sum.text()}\n  T: 8\n{blocks}"
  counts = sum.values()[..8]
  for variant in analysis.analyze(text).variants {
    known = variant.layout.end_phase()
    var ends = Set.of([16 + before])
    for count in 0..=counts[7] {
      if counts.has(count) { expect ends.all(end => end % known.step == known.rest) }
      starts = ends.map(end => end + 8)
      ends = Set.of(starts.flat_map(start => variants.map(entry => entry.end(start) % 1024)))
    }
  }
}

fn last_bits(text: Str) -> Size? {
  analysis.analyze(text).variants[0].layout.pieces.last()?.exact_bits()
}

test "a count's sum settles padding after entries that vary, and after a group around them" {
  expect last_bits("N: 8\nrepeat G * N + 1\n  V: any bits\n  align 32\nalign 32") == 0
  expect last_bits("N: 8\nrepeat G * 2 * N + 1\n  V: N * 32 + 16\nalign 32") == 8
  expect last_bits(
    "N: 8\nrepeat G * 2 * N\n  T: 1\n  align 16\n  pad until T * 16 + 8 from T\nalign 16"
  ) == 8
  expect last_bits("repeat G * any\n  N: 32\n  repeat H * 2 * N\n    X: 16\nalign 32") == 0
}

type Until = field | padding | group

test "padding after an until has one length just if its sum and its starting point settle that" (
  before: Few,
  sum: Sum,
  until: Until,
  is_after: Bool,
  boundary: Boundary,
) {
  length = "until {sum.text()} {if is_after { "after" } else { "from" }} T"
  line = match until {
    :field => "D: {length}"
    :padding => "pad {length}"
    :group => "repeat G * {length}\n  X: 1"
  }

  ends = sum.values().map(bits => 16 + before + (if is_after { 3 } else { 0 }) + bits)
  expect_padding("N: 16\npad {before}\nT: 3\nV: any bits\n{line}", ends, boundary)
}

test "an until in each entry settles the padding after their group" {
  expect last_bits("repeat G * any\n  N: 8\n  V: any bits\n  pad until N * 32 from N\nalign 32")
    == 0
  expect last_bits("repeat G * any\n  N: 8\n  pad until N * 32 after N\nalign 32") is none
}
