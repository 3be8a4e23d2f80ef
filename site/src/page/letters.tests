// This checks that the page shows the words that figure/letters.tests tries for many descriptions.
import test_tabs { BrowserTab, css }
import ../figure/field_list
import ../figure/format { Format }
import ../figure/letters { has_number, is_number, offsets_in }
import ../language/analysis { Variant }
import ../language/sender { outline }
import ../language/sketches { Recipe, Sketch, Stroke }
import ./steps { open_with }

with test_tabs

fn expect_in_each_row(tab: BrowserTab, sketch: Sketch, variant: Variant) {
  sent = outline(sketch, variant)
  for i, entry in field_list.entries_of(variant.layout, Format {}) {
    row = "tbody tr:nth-child({i + 1} of :has(.row-link))"
    is_fixed = has_number(sent, entry.piece)
    tab.hover(css("{row} .row-link"))
    offsets = tab.texts(css("{row} span.code, .readout .offset b"))
    expect offsets.map(offset => is_number(offset)) == [is_fixed, is_fixed]
    expect tab.texts(css(".readout .offset small"))[0].starts_with("byte ") == is_fixed

    masks = tab.texts(css("{row} div.code, .readout .mask small"))
    expect masks.size == 2 * entry.masks.size
    expect masks.all(mask => offsets_in(mask) == [is_fixed])
  }
}

// Only the second variant has the length that varies.
test "the table and the readout give no number after a length that varies" {
  set_time_limit(120s)
  varying = each<List<Stroke>>(
    [:varying(:nearest_field, 3)],
    [:counted_group(:first_field), :end_block],
    [:mistake(:no_width)],
    [:until(:padding, Recipe { counter: :first_field, factor: 3, constant: 0 }, :message)],
  )
  before: List<Stroke> = [:variants(:one_and_two, false)]
  after: List<Stroke> = [:end_block, :field(9), :align(6), :pad_to(9)]
  sketch = Sketch(before + varying + after)

  tab = open_with(sketch.text())
  tab.click("Fields")
  for variant in analysis.analyze(sketch.text()).variants {
    tab.click(variant.name())
    expect_in_each_row(tab, sketch, variant)
  }
}
