// Puts lengths and anchors into words. These go into fixed-width text too, so they're plain ASCII,
// apart from names.
import unicode
import ../rules/layout { Layout, Piece }
import ../rules/offset { Offset }
import ../rules/part { Counter, Fold, Formula, Part, Unit }
import ../rules/sum { Sum }
import ./direction { set_apart }

// What a part's box is called, such as "Gain[0]" or "Type = 1".
pub fn label(part: Part) -> Text {
  name = set_apart(part.label)
  if part.value is some(value) { "{name} = {value}" } else { name }
}

// Such as "4 bits", "0 to 24 bits" or "Length bytes".
pub fn width(layout: Layout, piece: Piece) -> Text {
  match (piece.extent, piece.part.role, piece.part.formula, piece.part.span) {
    (:exact(bits), _, _, _) => amount_of(bits, piece.part.unit)
    (:between(least, most), _, _, _) => "{least} to {most} bits"
    (_, :earlier_entries(fold) | :later_entries(fold), _, _) => entries(layout, piece, fold)
    (_, _, some(formula), _) => worked_out(layout, piece, formula)
    (_, :varying_field, none, :multiple_of(step)) => any_number(step, piece.part.unit)
    else => "unknown length"
  }
}

fn bit_count(bits: Int) -> Text {
  if bits == 1 { "1 bit" } else { "{bits} bits" }
}

pub fn amount_of(bits: Int, typed_in: Unit) -> Text {
  if typed_in is :bits or bits % 8 != 0 { return bit_count(bits) }
  if bits == 8 { "1 byte" } else { "{bits / 8} bytes" }
}

// The width of an `until` is its length less whatever lies between, if that's a number.
fn worked_out(layout: Layout, piece: Piece, formula: Formula) -> Text {
  origin = origin_of(layout, piece, formula)
  if origin.anchor != piece.start.anchor { return "up to {piece.end().text()}" }
  constant = formula.sum.constant - (piece.start.bits - origin.bits)
  with_unit(mention(layout, formula.counter), Sum { ..formula.sum, constant }, piece.part.unit)
}

// Where a formula's bits are counted from.
fn origin_of(layout: Layout, piece: Piece, formula: Formula) -> Offset {
  if formula.origin is some(index) { layout.pieces[index].start } else { piece.start }
}

// A field that counts single bytes is shown to, however that was typed.
fn with_unit(field: Str, bits: Sum, typed_in: Unit) -> Text {
  is_whole_bytes = bits.factor % 8 == 0 and bits.constant % 8 == 0
  if is_whole_bytes and (typed_in is :bytes or bits.factor == 8) {
    "{sum_of(field, Sum { factor: bits.factor / 8, constant: bits.constant / 8 })} bytes"
  } else {
    "{sum_of(field, bits)} bits"
  }
}

// Such as "Count + 1", "(IHL - 5) * 32" or "Length * 32 - 16".
fn sum_of(field: Str, sum: Sum) -> Text {
  (multiplied, rest) = factored(field, sum.factor, sum.constant)
  if sum.factor == 1 { "{multiplied}{rest}" } else { "{multiplied} * {sum.factor}{rest}" }
}

// What a sum's factor multiplies, and what's added after that.
fn factored(field: Str, factor: Int, constant: Int) -> (Text, Text) {
  if constant == 0 or factor == 1 or constant % factor != 0 { return (field, added(constant)) }
  ("({field}{added(constant / factor)})", "")
}

fn added(number: Int) -> Text {
  if number == 0 { "" } else if number > 0 { " + {number}" } else { " - {-number}" }
}

table any_number(step: Int, typed_in: Unit) -> Text {
  1 | _ => "any number of bits"
  8 | _ => "any number of bytes"
  _ | _ => "any multiple of {amount_of(step, typed_in)}"
}

fn entries(layout: Layout, piece: Piece, fold: Fold) -> Text {
  if fold.count is some(number) {
    return if number == 1 { "1 entry" } else { "{number} entries" }
  }

  Formula { counter, sum, origin } = piece.part.formula else return "any number of entries"
  if origin is none { return "{sum_of(mention(layout, counter), sum)} entries" }
  "entries up to {layout.last_of(fold).end().text()}"
}

// Names a count's field so that it can't be taken for anything else: as `Size`, `"Size-1"` or
// `(Size at 8)`.
pub fn mention(layout: Layout, counter: Counter) -> Text {
  indexed = "{set_apart(counter.name)}{counter.indexes}"
  is_clear = is_plain(counter.name) and not offset.is_letter(counter.name, layout.end().anchor)
  name: Text = if is_clear { indexed } else { "\"{indexed}\"" }
  if counter.hidden_at is some(start) { "({name} at {start.text()})" } else { name }
}

// A sign or a leading digit would read as part of a sum. A small letter numbers a group's entries,
// or stands for a label.
fn is_plain(name: Str) -> Bool {
  name.chars.all(c => unicode.is_word_char(c) or c is ' ' | '_')
    and name.bytes is not ['0'..='9', ..] | ['a'..='z']
}

// The length of a whole variant.
pub fn length(end: Offset) -> Text {
  if not end.is_fixed() { return "Variable length, ending at {end.text()}" }
  if end.bits % 8 != 0 { return "{bit_count(end.bits)}, not a whole number of bytes" }
  "{bit_count(end.bits)} ({(end.bits / 8).with_noun("byte")})"
}

// What a reader has to be told beside the boxes or the table.
pub data Remark { text: Text, piece: Size }

pub fn remarks(layout: Layout) -> List<Remark> {
  var by_line = Map<Int, Remark>()
  for i, piece in layout.pieces {
    (some(own), some(value)) = (piece.part.entry_type, piece.part.value) else continue
    if by_line.has(piece.part.line) { continue }
    field = set_apart(own.field)
    text = "Each {set_apart(own.group)} entry has its own {field}. "
      + "All are shown with {field} = {value}, but they may differ."
    by_line[piece.part.line] = Remark { text, piece: i }
  }

  by_line.values()
}

// Says where an anchor is, such as "96 + 8 * Length, the end of Name".
pub data Anchor { name: Text, meaning: Text, piece: Size }

pub fn anchors(layout: Layout) -> List<Anchor> {
  var found = List<Anchor>()
  for i, piece in layout.pieces {
    if piece.exact_bits() is not none { continue }
    found.push(Anchor { name: piece.end().text(), meaning: meaning(layout, piece), piece: i })
  }

  found
}

fn meaning(layout: Layout, piece: Piece) -> Text {
  (name, start) = (set_apart(piece.part.name), piece.start.text())
  match (piece.part.role, piece.part.span) {
    (:varying_field, _) if piece.part.formula is some(length) =>
      "{end_by(layout, piece, length)}, the end of {name}"
    (:padding, _) if piece.part.formula is some(length) =>
      "{end_by(layout, piece, length)}, the end of the padding"
    (:varying_field, _) => "the end of {name}, which starts at {start}"
    (:padding, :up_to(boundary)) => "{start}, rounded up to a multiple of {boundary}"
    (:earlier_entries(fold), _) => entry_start(piece, layout.last_of(fold), fold)
    (:later_entries(fold), _) => group_end(layout, layout.first_of(fold), piece, fold)
    else => "unknown, because of line {piece.part.line}"
  }
}

fn end_by(layout: Layout, piece: Piece, length: Formula) -> Text {
  field = mention(layout, length.counter)
  formula(origin_of(layout, piece, length), length.sum.factor, field, plus: length.sum.constant)
}

fn entry_start(first: Piece, last: Piece, fold: Fold) -> Text {
  entry = "the start of {set_apart(first.part.name)}[{fold.index}]"
  bits = entry_bits(first, last, fold) else return "{entry}; entry 0 is at {first.start.text()}"
  "{formula(first.start, bits, fold.index)}, {entry}"
}

fn group_end(layout: Layout, first: Piece, last: Piece, fold: Fold) -> Text {
  end = "the end of the {set_apart(first.part.name)} entries"
  if first.part.formula is some(length) and length.origin is not none {
    return "{end_by(layout, first, length)}, {end}"
  }

  bits = entry_bits(first, last, fold) else return end
  if fold.count is some(number) { return "{formula(first.start, bits, "{number}")}, {end}" }
  Formula { counter, sum, .. } = first.part.formula else return end
  count = mention(layout, counter)
  "{formula(first.start, bits * sum.factor, count, plus: bits * sum.constant)}, {end}"
}

// The length of an entry, if all of them have the same.
fn entry_bits(first: Piece, last: Piece, fold: Fold) -> Size? {
  if fold.has_variants or last.start.anchor != first.end().anchor { none } else { last.start.bits }
}

fn formula(start: Offset, unit: Size, count: Str, plus: Int = 0) -> Text {
  (multiplied, rest) = factored(count, unit, plus)
  product = if unit == 1 { "{multiplied}{rest}" } else { "{unit} * {multiplied}{rest}" }
  if start == Offset {} { product } else { "{start.text()} + {product}" }
}
