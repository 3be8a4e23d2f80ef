// Rewrites a field's line, for the buttons that deal with pins.
import ../rules/span { Bits }
import ./lines { indentation_of }

// Sets or removes the pin. A note stays in its column, if there's room.
pub fn with_pin(line: Str, pin: Size?) -> Text {
  (code, note) = line.cut('#')
  (name, width) = code.cut_last(':')
  unpinned = "{name}:{(width else "").cut('@').0.trim_end()}"
  field = if pin is some(offset) { "{unpinned} @ {offset}" } else { unpinned }
  if note is some(words) { "{"{field} ".pad_end(code.char_count())}#{words}" } else { field }
}

// Puts padding above a field that has slipped back from its pin. It's `pad to`, so that it takes up
// whatever is missing in each variant.
pub fn with_padding_to(line: Str, pin: Bits) -> Text {
  "{indentation_of(line)}pad to {pin}\n{line}"
}

expect with_pin("  ID: 8", 16) == "  ID: 8 @ 16"
expect with_pin("ID: 2 bytes @ 1 byte", none) == "ID: 2 bytes"
expect with_pin("ID: 8 @ 4     # Sent @ 9:00", 16) == "ID: 8 @ 16    # Sent @ 9:00"
expect with_pin("Gain@1: 8 # dB", 16) == "Gain@1: 8 @ 16 # dB"
expect with_padding_to("  ID: 8 @ 16", 16) == "  pad to 16\n  ID: 8 @ 16"
