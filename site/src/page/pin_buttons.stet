// Buttons that pin a field, or deal with one that has moved. They edit the text, where pins live.
import icons { Icon }
import ../language/analysis { Variant }
import ../language/edits
import ../rules/layout { Piece }
import ../rules/span { Bits }
import ./caret
import ./draft
import ./selection

fn line_of(piece: Piece) -> Text {
  lines = draft.text.lines()
  lines[piece.part.line - 1]
}

fn set_pin(piece: Piece, pin: Size?) {
  caret.replace_line(piece.part.line, edits.with_pin(line_of(piece), pin))
}

fn move_pin(piece: Piece, variants: [Int]) {
  if not variants.any(index => selection.variant_index == index) {
    selection.show_variant(variants[0])
  }

  set_pin(piece, piece.start.bits)
}

fn pad_to(piece: Piece, pin: Bits) {
  caret.replace_line(piece.part.line, edits.with_padding_to(line_of(piece), pin))
}

pub view PinButton(piece: Piece, variant: Variant) {
  if piece.part.pin is some(pin) {
    <button class="small" on.click={set_pin(piece, none)}>
      <Icon name={icons.pin_off}/>"Unpin from {pin}"
    </button>
  } else if draft.analyzed.pin_for(variant, piece) is some(offset) {
    <button class="small" on.click={set_pin(piece, offset)}>
      <Icon name={icons.pin}/>
      if piece.start.is_fixed() { "Pin at {offset}" } else { "Pin the first at {offset}" }
    </button>
  }
}

// `variants` are those that have the field where `piece` is, and may not include the one shown.
pub view PinFixes(piece: Piece, variants: [Int]) {
  if piece.part.pin is some(pin) and piece.start.is_fixed() {
    <div class="row fixes">
      if piece.start.bits < pin and not piece.part.is_repeated and Bits.of(pin) is some(target) {
        <button class="small" on.click={pad_to(piece, target)}>"Pad to {pin}"</button>
      }
      <button class="small" on.click={move_pin(piece, variants)}>
        "Move the pin to {piece.start.text()}"
      </button>
    </div>
  }
}
