// What's said under a figure or its table: the labels that didn't fit, what each letter stands for,
// the remarks and the warnings.
import ../language/analysis { Variant }
import ../language/bounds { Least, Shortfall }
import ../rules/layout { Layout, Piece }
import ../rules/octets
import ./captions { KeyedLabel }
import ./direction { set_apart }
import ./format { Margin }
import ./wording

// A shortfall is a least value that its field can't have.
pub type KeyKind = label | anchor | remark | moved_pin | shortfall

pub fn KeyKind.is_warning(self) -> Bool { self is :moved_pin | :shortfall }

pub data KeyEntry { kind: KeyKind, marker: Text, text: Text, piece: Size }

// Whether a key has a warning for just the pieces that are flagged.
pub spec fn warns_of_flags(key: [KeyEntry], variant: Variant) -> Bool {
  every i, piece in variant.layout.pieces {
    (variant.flag_on(piece) is not none)
      == any entry in key { entry.kind is :moved_pin and entry.piece == i }
  }
}

pub spec fn warns_of_shortfalls(key: [KeyEntry], variant: Variant) -> Bool {
  every _, shortfall in variant.bounds.shortfalls {
    any entry in key {
      entry.kind is :shortfall and entry.piece == shortfall.need.piece
    }
  }
}

pub fn key_for(variant: Variant, keyed: [KeyedLabel], margin: Margin) -> List<KeyEntry> {
  claim warns_of_flags(result, variant) and warns_of_shortfalls(result, variant)

  labels_for(variant.layout, keyed) + notes_for(variant, margin)
}

// They go wherever the figure or its table does. Its offsets mean nothing without the letters, and
// the warnings keep a moved field from slipping into a document.
pub fn notes_for(variant: Variant, margin: Margin) -> List<KeyEntry> {
  claim warns_of_flags(result, variant) and warns_of_shortfalls(result, variant)

  anchors_for(variant.layout) + remarks_for(variant, margin) + warnings_for(variant)
}

fn labels_for(layout: Layout, keyed: [KeyedLabel]) -> List<KeyEntry> {
  claim every entry in result { entry.kind is :label }

  keyed.map(label => {
    piece = layout.pieces[label.piece]
    text = "{wording.label(piece.part)}: {wording.width(layout, piece)} at {piece.start.text()}"
    KeyEntry { kind: :label, marker: label.marker, text, piece: label.piece }
  })
}

fn anchors_for(layout: Layout) -> List<KeyEntry> {
  claim every entry in result { entry.kind is :anchor }

  wording.anchors(layout).map(anchor => {
    KeyEntry { kind: :anchor, marker: anchor.name, text: "= {anchor.meaning}", piece: anchor.piece }
  })
}

fn remarks_for(variant: Variant, margin: Margin) -> List<KeyEntry> {
  claim every entry in result { entry.kind is :remark }

  var remarks = wording.remarks(variant.layout).map(remark => {
    KeyEntry { kind: :remark, marker: "*", text: remark.text, piece: remark.piece }
  })

  if margin is :octets and octets.first_to_need_rounding(variant.layout) is some(piece) {
    text = "In an octet's number, a letter counts bits and / rounds down."
    remarks.push(KeyEntry { kind: :remark, marker: "*", text, piece })
  }

  remarks + variant.bounds.least.values().map(least => least_entry(variant.layout, least))
}

fn warnings_for(variant: Variant) -> List<KeyEntry> {
  claim warns_of_flags(result, variant) and warns_of_shortfalls(result, variant)

  var warnings = List<KeyEntry>()
  for i, piece in variant.layout.pieces {
    judged = variant.flag_on(piece) else continue

    // The key only explains the letters of what's drawn.
    text = if judged.start.is_fixed() { pin_warning(judged) } else { pin_warning(piece) }
    warnings.push(KeyEntry { kind: :moved_pin, marker: "!", text, piece: i })
  }

  warnings + variant.bounds.shortfalls.values()
    .map(shortfall => shortfall_entry(variant.layout, shortfall))
}

// What the key says of the values of this piece, or of the field that gives its length.
pub fn bounds_on(variant: Variant, index: Size) -> List<KeyEntry> {
  (layout, part) = (variant.layout, variant.layout.pieces[index].part)
  var entries = List<KeyEntry>()
  if variant.bounds.least.get(part.formula?.counter.piece else index) is some(least) {
    entries.push(least_entry(layout, least))
  }

  for line, shortfall in variant.bounds.shortfalls {
    if line == part.line or shortfall.need.counter.piece == index {
      entries.push(shortfall_entry(layout, shortfall))
    }
  }

  entries
}

fn least_entry(layout: Layout, least: Least) -> KeyEntry {
  text = "{wording.mention(layout, least.counter)} is at least {least.value}"
  KeyEntry { kind: :remark, marker: "*", text, piece: least.counter.piece }
}

fn shortfall_entry(layout: Layout, shortfall: Shortfall) -> KeyEntry {
  (need, piece) = (shortfall.need, layout.pieces[shortfall.need.piece])
  name = if piece.part.role is :padding {
    "The padding at {piece.start.text()}"
  } else {
    set_apart(piece.part.name)
  }

  needed = "{wording.mention(layout, need.counter)} to be {need.least} or more"
  text = "{name} needs {needed}, but {shortfall.obstacle}"
  KeyEntry { kind: :shortfall, marker: "!", text, piece: need.piece }
}

fn pin_warning(piece: Piece) -> Text {
  pin = piece.part.pin else panic("only a pinned field can move")
  "{set_apart(piece.part.name)} is pinned at {pin}, but starts at {piece.start.text()}"
}
