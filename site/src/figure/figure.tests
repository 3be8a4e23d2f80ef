import ../examples
import ../language/analysis
import ../language/choosing
import ./drawing
import ./markdown { markdown_of }
import ./svg
import ./typed

// The pieces are parted by bars.
const notation = "\n|\n|\n  |\n    |\nT: 2|\nN: 8 @ 2|\nwhen T = 1|\n  when T = 2|\nwhen N = other"
  + "|\nrepeat G * N|\n  repeat G * 2|\n  V: N bytes|\n  F: 3|\n  align 16|\npad to 12|\npad 0"
  + "|\ntitle |T|:|@|*|=|#| |0|1|any| bytes|é|📡|\u{301}|\t"
  + "|N|+|-|(|)|×| until | from | after |\n  W: until N - 1 bytes from F|\npad until T * 8 after N"
  + "|\nrepeat H * until N bits|\nrepeat H * 2 * T - 9"

type Word = Int where 0 <= it < 45

// The page draws whatever is in the text field at each keystroke, so no text may make it panic.
fn show_every_way(text: Str, format: Format) {
  analyzed = analysis.analyze(text)
  expect analyzed.findings.all(finding => 1 <= finding.line <= text.lines().size)
  for i, variant in analyzed.variants[..min(analyzed.variants.size, 3)] {
    expect choosing.alternatives(analyzed, i).all(row => row.count(choice => choice.is_shown) == 1)
    expect typed.text_of(analyzed.title, variant, format).ends_with("\n")
    expect svg.file_of(drawing.drawing_of(analyzed.title, variant, format)).ends_with("</svg>\n")
    expect markdown_of(analyzed.title, variant, format).ends_with("\n")
  }
}

test "any jumble of the notation can be shown" (chosen: List<Word>, format: Format) {
  words = notation.split('|').list()
  show_every_way(chosen.map(word => words[word]).join(""), format)
}

test "any text can be shown" (text: Text) { show_every_way(text, Format {}) }

test "an example can be shown at each keystroke of typing it" {
  text = examples.all[0].text
  for typed_so_far in 0..text.size { show_every_way(text.first_bytes(typed_so_far), Format {}) }
}

fn headings_in(text: Str) -> List<Text> {
  analysis.analyze(text).variants.map(variant => heading_of(variant))
}

test "a value is decimal unless it says otherwise" {
  expect headings_in("T: 4\nwhen T = 0011\n  A: 4\nwhen T = 0b0011\n  B: 12")
    == ["T = 11: 8 bits (1 byte)", "T = 3: 16 bits (2 bytes)"]
}

test "a value can be up to 2^56, even in a field of 64 bits" {
  expect headings_in("Magic: 64\nwhen Magic = 0x100000000000000\n  A: 8")
    == ["Magic = 72057594037927936: 72 bits (9 bytes)", "Magic = other: 64 bits (8 bytes)"]

  refused = analysis.analyze("Magic: 64\nwhen Magic = 0x100000000000001\n  A: 8")
  expect refused.findings.map(finding => finding.line) == [2]
  expect refused.variants[0].layout.pieces[1].part.role is :unreadable
}
