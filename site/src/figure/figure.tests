// The page draws whatever is in the text field at each keystroke, so no text may make it panic.
import ../examples
import ../language/analysis
import ../language/choosing
import ./drawing
import ./listing
import ./svg
import ./typed

// The pieces are parted by bars.
const notation = "\n|\n|\n  |\n    |\nT: 2|\nN: 8 @ 2|\nwhen T = 1|\n  when T = 2|\nwhen N = other"
  + "|\nrepeat G * N|\n  repeat G * 2|\n  V: N bytes|\n  F: 3|\n  align 16|\npad to 12|\npad 0"
  + "|\ntitle |T|:|@|*|=|#| |0|1|any| bytes|é|📡|\u{301}|\t"
  + "|N|+|-|(|)|×| until | from | after |\n  W: until N - 1 bytes from F|\npad until T * 8 after N"
  + "|\nrepeat H * until N bits|\nrepeat H * 2 * T - 9"

type Word = Int where 0 <= it < 45

fn show_every_way(text: Str, format: Format) {
  analyzed = analysis.analyze(text)
  expect analyzed.findings.all(finding => 1 <= finding.line <= text.lines().size)
  for i, variant in analyzed.variants[..min(analyzed.variants.size, 3)] {
    expect choosing.alternatives(analyzed, i).all(row => row.count(choice => choice.is_shown) == 1)
    expect typed.text_of(analyzed.title, variant, format).ends_with("\n")
    expect svg.file_of(drawing.drawing_of(analyzed.title, variant, format)).ends_with("</svg>\n")
    expect listing.markdown_of(analyzed.title, variant, format).ends_with("\n")
  }
}

test "any jumble of the notation can be shown" (chosen: List<Word>, format: Format) {
  words = notation.split('|').list()
  show_every_way(chosen.map(word => words[word]).join(""), format)
}

test "any text can be shown" (text: Text) { show_every_way(text, Format {}) }

test "an example can be shown at each keystroke of typing it" {
  text = examples.all[0].text
  for typed_so_far in 0..text.size { show_every_way(text.first_bytes(typed_so_far), Format {}) }
}

test "a least value says which field it's for, if its name won't do" {
  text = "A: 8\nN: 8\nD: N - 1 bytes\nN: 8\nE: N - 2 bytes\nF: A - 3 bytes\nwhen N = 7"
  expect remarks_for(analysis.analyze(text).variants[0], :bits).map(remark => remark.text)
    == [`"A" is at least 3`, "(N at 8) is at least 1", "(N at A) is at least 2"]
}

// The lines of each variant's key, for a text that has no problem.
fn keys_in(text: Str) -> List<List<Text>> {
  analyzed = analysis.analyze(text)
  expect analyzed.findings.is_empty()
  analyzed.variants.map(variant => {
    figure_of("", variant, Format {}, _ => 80).key.map(entry => "{entry.marker} {entry.text}")
  })
}

test "a field whose name has an = isn't taken for a type field with its value" {
  text = "Mode = x: 8\nD: Mode = x - 1 bytes\nMode: 8\nE: Mode - 2 bytes\nwhen Mode = 5\n  F: 8"
  least = [`* "Mode = x" is at least 1`, "* Mode is at least 2"]
  expect keys_in(text).map(key => key[2..].join("; ")) == List.filled(2, least.join("; "))
}

test "an until that covers its own field's bytes only gets a least value" {
  expect keys_in("Len: 8\nD: Len bytes\nCRC: 16\npad until Len bytes")[0][1..]
    == ["B = 8 * Len, the end of the padding", "* Len is at least 3"]
}

fn headings_in(text: Str) -> List<Text> {
  analysis.analyze(text).variants.map(variant => heading_of(variant))
}

test "a value is decimal unless it says otherwise" {
  expect headings_in("T: 4\nwhen T = 0011\n  A: 4\nwhen T = 0b0011\n  B: 12")
    == ["T = 11: 8 bits (1 byte)", "T = 3: 16 bits (2 bytes)"]
}

test "a value can be up to 2^56, even in a field of 64 bits" {
  expect headings_in("Magic: 64\nwhen Magic = 0x100000000000000\n  A: 8")
    == ["Magic = 72057594037927936: 72 bits (9 bytes)", "Magic = other: 64 bits (8 bytes)"]

  refused = analysis.analyze("Magic: 64\nwhen Magic = 0x100000000000001\n  A: 8")
  expect refused.findings.map(finding => finding.line) == [2]
  expect refused.variants[0].layout.pieces[1].part.role is :unreadable
}
