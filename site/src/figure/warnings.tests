// Looks for the variant, and for each moved pin, in everything that can be pasted into a document.
import ../language/analysis { Variant }
import ../language/sketches { SketchPair }
import ./drawing
import ./format { Format }
import ./markdown { markdown_of }
import ./svg
import ./typed

fn exports_of(variant: Variant) -> List<Text> {
  [
    typed.text_of("", variant, Format {}),
    svg.file_of(drawing.drawing_of("", variant, Format {})),
    markdown_of("", variant, Format {}),
  ]
}

// Such as "F4", for "G2[0].F4 is pinned at 8".
fn fields_warned_of(export: Str) -> List<Text> {
  before_each = export.split_text(" is pinned at ").list()
  before_each[..before_each.size - 1].map(words => Text("F{words.cut_last('F').1 else ""}"))
}

test "each export warns of just the pins that are problems in its variant" (
  pair: SketchPair,
  which: u8,
) {
  for sketch in pair.both() {
    analyzed = analysis.analyze(sketch.with_pins(line => 8 * (line - 1)))
    index = Int(which) % analyzed.variants.size
    moved = analyzed.findings
      .filter(finding => finding.pinned is not none and finding.variants.has(index))
      .map(finding => sketch.name_of(finding.line))
    for export in exports_of(analyzed.variants[index]) { expect fields_warned_of(export) == moved }
  }
}

test "each export says which variant it's for" (pair: SketchPair, which: u8) {
  for sketch in pair.both() {
    variants = analysis.analyze(sketch.text()).variants
    variant = variants[Int(which) % variants.size]
    if variants.size == 1 { continue }
    name = variant.picks.map(pick => "F{pick.field.line} = {pick.value_text()}").join(", ")
    for export in exports_of(variant) { expect words_in(export).contains("{name}: ") }
  }
}

// Leaves out an SVG's tags, which break a long heading into lines.
fn words_in(export: Str) -> Text {
  between_tags = export.split('<').list().map(piece => Text(piece.cut('>').1 else piece))
  between_tags.join(" ").words().list().join(" ")
}

test "each export gives each least value once, and warns of just those that can't be had" (
  pair: SketchPair,
  which: u8,
) {
  for sketch in pair.both() {
    analyzed = analysis.analyze(sketch.text())
    index = Int(which) % analyzed.variants.size
    variant = analyzed.variants[index]
    unmet =
      analyzed.findings.count(it => it.variants.has(index) and it.message.starts_with("This needs"))
    for export in exports_of(variant) {
      words = words_in(export)
      expect words.count(" is at least ") == variant.bounds.least.size
      expect words.count(" or more, but ") == unmet
      for _, least in variant.bounds.least {
        expect words.contains(
          "{least.counter.name}{least.counter.indexes} is at least {least.value}"
        )
      }
    }
  }
}
