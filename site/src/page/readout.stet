// The panel under the figure, which gives the offset, the width and the mask of one piece.
import icons { Icon }
import ../figure/direction
import ../figure/key { bounds_on }
import ../figure/masks { WordMask }
import ../figure/whereabouts
import ../figure/wording
import ../language/analysis { Variant }
import ../rules/layout { Piece }
import ./draft
import ./pin_buttons { PinButton }
import ./selection

pub view Readout(hint: Str) {
  <aside
    class="readout"
    class.with-octets={draft.format.margin is :octets}
    aria-label="Selected field"
    aria-live="polite"
  >
    if selection.variant is some(variant) and selection.piece is some(index) {
      <Facts index={index} variant={variant}/>
    } else {
      <p class="hint">
        <Icon name={icons.mouse_pointer_2}/>
        {hint}
      </p>
    }
  </aside>
}

view Facts(index: Size, variant: Variant) {
  piece = variant.layout.pieces[index]

  <header>
    <h2>{direction.set_apart(piece.part.name)}</h2>
    <p class="note">
      "Line {piece.part.line}" if piece.part.note != "" { " · {piece.part.note}" }
    </p>
    // A box that's only pointed at is gone by the time the pointer gets to the button.
    if selection.is_chosen { <PinButton piece={piece} variant={variant}/> }
  </header>
  <dl>
    <div class="offset">
      <dt>"Offset"</dt>
      place = whereabouts.of(variant.layout, piece, draft.format)
      <dd>
        <b>{place.offset}</b>
        for i, detail in place.details key i { " "<small>{detail}</small> }
      </dd>
    </div>
    <div class="width"><dt>"Width"</dt><dd><b>{wording.width(variant.layout, piece)}</b></dd></div>
    <div class="masks">
      <dt>"Mask"</dt>
      found = masks.masks_of(piece, draft.format.row_bits)
      for i, mask in found key i { <Mask mask={mask}/> }
      if found.is_empty() { <dd><small>{why_no_mask(piece)}</small></dd> }
    </div>
  </dl>
  <p class="bounds">
    for i, entry in bounds_on(variant, index) key i {
      <small class.danger={entry.kind.is_warning()}>{entry.text}</small>
    }
  </p>
}

fn why_no_mask(piece: Piece) -> Text {
  if piece.exact_bits() is none {
    "None, since its length varies"
  } else {
    "None, since it has no bits"
  }
}

view Mask(mask: WordMask) {
  <dd class="mask">
    <b>{mask.hex}</b>
    <svg viewBox="0 0 {draft.format.row_bits} 1" preserveAspectRatio="none" aria-hidden="true">
      for column in 0..draft.format.row_bits {
        <rect
          class.set={mask.column <= column < mask.column + mask.columns}
          x={column}
          width="0.8"
          height="1"
        />
      }
    </svg>
    " "
    <small>{mask.place()}</small>
  </dd>
}
