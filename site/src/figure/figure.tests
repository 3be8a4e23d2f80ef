// The page draws whatever is in the text field at each keystroke, so no text may make it panic.
import ../examples
import ../language/analysis
import ../language/choosing
import ./drawing
import ./listing
import ./svg
import ./typed

// The pieces are parted by bars.
const notation = "\n|\n|\n  |\n    |\nT: 2|\nN: 8 @ 2|\nwhen T = 1|\n  when T = 2|\nwhen N = other"
  + "|\nrepeat G * N|\n  repeat G * 2|\n  V: N bytes|\n  F: 3|\n  align 16|\npad to 12|\npad 0"
  + "|\ntitle |T|:|@|*|=|#| |0|1|any| bytes|é|📡|\u{301}|\t"
  + "|N|+|-|(|)|×| until | from | after |\n  W: until N - 1 bytes from F|\npad until T * 8 after N"
  + "|\nrepeat H * until N bits|\nrepeat H * 2 * T - 9"

type Word = Int where 0 <= it < 45

fn show_every_way(text: Str, format: Format) {
  analyzed = analysis.analyze(text)
  expect analyzed.findings.all(finding => 1 <= finding.line <= text.lines().size)
  for i, variant in analyzed.variants[..min(analyzed.variants.size, 3)] {
    expect choosing.alternatives(analyzed, i).all(row => row.count(choice => choice.is_shown) == 1)
    expect typed.text_of(analyzed.title, variant, format).ends_with("\n")
    expect svg.file_of(drawing.drawing_of(analyzed.title, variant, format)).ends_with("</svg>\n")
    expect listing.markdown_of(analyzed.title, variant, format).ends_with("\n")
  }
}

test "any jumble of the notation can be shown" (chosen: List<Word>, format: Format) {
  words = notation.split('|').list()
  show_every_way(chosen.map(word => words[word]).join(""), format)
}

test "any text can be shown" (text: Text) { show_every_way(text, Format {}) }

test "an example can be shown at each keystroke of typing it" {
  text = examples.all[0].text
  for typed_so_far in 0..text.size { show_every_way(text.first_bytes(typed_so_far), Format {}) }
}

test "a least value says which field it's for, if its name won't do" {
  text = "A: 8\nN: 8\nD: N - 1 bytes\nN: 8\nE: N - 2 bytes\nF: A - 3 bytes\nwhen N = 7"
  expect remarks_for(analysis.analyze(text).variants[0], :bits).map(remark => remark.text)
    == [`"A" is at least 3`, "(N at 8) is at least 1", "(N at A) is at least 2"]
}
