// Looks for each moved pin in everything that can be pasted into a document.
import ../language/analysis { Variant }
import ../language/sketches { GroupSketch, Sketch, Stroke }
import ./drawing
import ./figure { Format }
import ./listing
import ./svg
import ./typed

fn exports_of(variant: Variant) -> List<Text> {
  [
    typed.text_of("", variant, Format {}),
    svg.file_of(drawing.drawing_of("", variant, Format {})),
    listing.markdown_of(variant, 32),
  ]
}

// Such as "F4", for "G2[0].F4 is pinned at 8".
fn fields_warned_of(export: Str) -> List<Text> {
  before_each = export.split_text(" is pinned at ").list()
  before_each[..before_each.size - 1].map(words => Text("F{words.cut_last('F').1 else ""}"))
}

test "each export warns of just the pins that are problems in its variant" (
  strokes: List<Stroke>,
  group: GroupSketch,
  which: u8,
) {
  for sketch in [Sketch(strokes), group.sketch()] {
    analyzed = analysis.analyze(sketch.with_pins(line => 8 * (line - 1)))
    index = Int(which) % analyzed.variants.size
    moved = analyzed.findings
      .filter(finding => finding.pinned is not none and finding.variants.has(index))
      .map(finding => sketch.name_of(finding.line))
    for export in exports_of(analyzed.variants[index]) { expect fields_warned_of(export) == moved }
  }
}
