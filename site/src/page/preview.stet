// The side of the page where the figure is shown.
import widgets/tabs
import ../figure/format { Format, Margin, Numbering }
import ../figure/typed
import ../rules/slices { RowBits }
import ./diagram { Diagram }
import ./draft
import ./field_table { FieldTable }
import ./readout { Readout }
import ./selection
import ./variant_picker { VariantPicker }

const row_widths: [RowBits] = [8, 16, 32, 64]

table Form | label: Str | hint: Str {
  drawing  | "Drawing"  | "Point at a box for its offset and mask. Click it to edit its line."
  text     | "Text"     | "Put the caret on a field's line for its offset and mask."
  fields   | "Fields"   | "Point at a row for its offset and mask. Click it to edit its line."
}

var form = Form.drawing

pub view Preview() {
  <section class="preview" aria-label="Figure">
    <div class="toolbar">
      <tabs.Tabs
        id="forms"
        aria-label="Form of the figure"
        items={Form.all}
        selected={@form}
        on.select={@form = value}
      >
        view label(tab) { {tab.label} }
      </tabs.Tabs>
      <FormatControls/>
    </div>
    <VariantPicker/>
    <tabs.Panel id="forms" class="desk">
      if selection.variant is some(variant) and not variant.layout.pieces.is_empty() {
        match @form {
          :drawing => <Diagram variant={variant}/>
          :fields => <FieldTable variant={variant}/>
          :text => <pre class="typed">
            {typed.text_of(draft.analyzed.title, variant, draft.format)}
          </pre>
        }
      } else {
        <NothingToDraw/>
      }
    </tabs.Panel>
    <Readout hint={@form.hint}/>
  </section>
}

view FormatControls() {
  <div class="format">
    <label>
      <span class="wide-only">"Row"</span>
      <select
        aria-label="Bits in a row"
        value={draft.format.row_bits}
        on.change={draft.set_format(Format { ..draft.format, row_bits: value })}
      >
        for bits in row_widths { <option value={bits}>"{bits} bits"</option> }
      </select>
    </label>
    <label>
      <span class="wide-only">"Ruler"</span>
      <select
        aria-label="Bit numbering"
        value={draft.format.numbering}
        on.change={draft.set_format(Format { ..draft.format, numbering: value })}
      >
        for numbering in Numbering.all {
          <option value={numbering.name}>{numbering.label}</option>
        }
      </select>
    </label>
    <label>
      <span class="wide-only">"Margin"</span>
      <select
        aria-label="Margin"
        value={draft.format.margin}
        on.change={draft.set_format(Format { ..draft.format, margin: value })}
      >
        for margin in Margin.all { <option value={margin.name}>{margin.label}</option> }
      </select>
    </label>
    <label>
      <input
        type="checkbox"
        role="switch"
        checked={draft.format.has_color}
        on.change={draft.set_format(Format { ..draft.format, has_color: checked })}
      />
      "Color"
    </label>
  </div>
}

view NothingToDraw() {
  <div class="empty">
    if draft.analyzed.variants.is_empty() {
      <h2>"This message is too large to draw"</h2>
      <p>"The list of problems says why."</p>
    } else {
      <h2>"No fields yet"</h2>
      <p>"Type a name, a colon and a width in bits, such as " <code>"Version: 4"</code> "."</p>
    }
  </div>
}
