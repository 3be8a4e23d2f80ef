// Looks for a fixed number after a length that varies, in everything that gives an offset. Which
// parts come after one is taken from the sketch, and not from the layout.
import ../language/analysis { Variant }
import ../language/sender { Sent, outline }
import ../language/sketches { SketchPair }
import ./drawing
import ./field_list
import ./figure
import ./format { Format }
import ./markdown { markdown_of }
import ./masks
import ./typed
import ./whereabouts

fn varies(part: Sent) -> Bool {
  part.kind is :counted | :open | :pad_until | :mistake | :earlier
}

// How many parts come before the first whose length varies, counting that one.
pub fn fixed_count(sent: [Sent]) -> Size {
  first = sent.find_where(part => varies(part))
  first.map(index => index + 1) else sent.size
}

// The row for a group's other entries gives the offset of the whole group.
pub fn has_number(sent: [Sent], index: Size) -> Bool {
  part = sent[index]
  if part.kind is not :later { return index < fixed_count(sent) }
  sent[..fixed_count(sent)].any(other => other.kind is :earlier and other.name == part.name)
}

pub fn is_number(offset: Str) -> Bool { offset.to_int() is not none }

// The first and the last of such octets as "2", "3-4" or "3 to A/8".
pub fn ends_of(octets: Str) -> (Text, Text) {
  (first, last) = if octets.has('-') { octets.cut('-') } else { octets.cut_text(" to ") }
  (first, last else first)
}

// Whether each offset in such words as "0xF0 at 8, 2 words from 16" is a number.
pub fn offsets_in(text: Str) -> List<Bool> {
  words = text.replace(",", "").words().list()
  List
    .filled_by(words.size, i => i)
    .filter(i => i > 0 and words[i - 1] is "at" | "from")
    .map(i => is_number(words[i]))
}

fn expect_in_readout(variant: Variant, sent: [Sent], format: Format) {
  for i, piece in variant.layout.pieces {
    place = whereabouts.of(variant.layout, piece, format)
    is_fixed = has_number(sent, i)
    expect is_number(place.offset) == is_fixed
    var details = place.details
    if format.margin is :octets {
      words = details.remove(0)
      if words != "no octets" {
        expect is_number(ends_of(words.cut(' ').1 else "").0) == is_fixed
      }
    }

    if is_fixed and format.margin is :octets {
      expect details.is_empty()
    } else {
      opening: Text = if is_fixed { "byte " } else { "{place.offset.cut('+').0} = " }
      expect details is [detail] and detail.starts_with(opening)
    }

    for mask in masks.masks_of(piece, format.row_bits) {
      expect offsets_in(mask.place()) == [is_fixed]
    }
  }
}

fn expect_in_table(variant: Variant, sent: [Sent], format: Format) {
  markdown = markdown_of("", variant, format).lines()
  for i, entry in field_list.entries_of(variant.layout, format) {
    is_fixed = has_number(sent, entry.piece)
    expect is_number(entry.offset) == is_fixed
    expect entry.masks.all(mask => offsets_in(mask) == [is_fixed])

    var cells = markdown[4 + i].split('|').list()
    if format.margin is :octets {
      // Something whose own length varies has a number only for its first octet.
      ends = ends_of(cells.remove(3).trim())
      expect is_number(ends.0) == is_fixed
      expect is_number(ends.1) == (is_fixed and not varies(sent[entry.piece]))
    }

    expect is_number(cells[2].trim()) == is_fixed
    expect offsets_in(cells[4]) == entry.masks.map(_ => is_fixed)
  }
}

// There's no room for any label, so the key has them all.
fn expect_in_key(variant: Variant, sent: [Sent], format: Format) {
  shown = figure.figure_of("", variant, format, _ => 0)
  expect shown.subtitle.contains("Variable length") == sent.any(part => varies(part))

  for entry in shown.key {
    if entry.kind is :label {
      expect offsets_in(entry.text.cut_last(':').1 else "") == [entry.piece < fixed_count(sent)]
    }
  }
}

// The numbers go up by rows, and stop at the row where the first length that varies begins.
fn expect_in_margin(with_heading: [Text], sent: [Sent], format: Format) {
  expect (with_heading[0] == "Octet") == (format.margin is :octets)
  margin = with_heading[if format.margin is :octets { 1 } else { 0 }..]
  numbers = margin.filter_map(offset => offset.to_int())
  expect margin[..numbers.size].all(offset => is_number(offset))
  last = sent[fixed_count(sent) - 1]
  (some(start), some(end)) = (last.start, last.end) else panic("it's in every message")
  last_bit = match last.kind {
    :counted | :open | :pad_until | :mistake => start
    :earlier => start - 1
    else => end - 1
  }

  row_start = last_bit - last_bit % format.row_bits
  expect numbers.max() == if format.margin is :bits { row_start } else { row_start / 8 + 1 }
}

pub fn typed_margin(variant: Variant, format: Format) -> List<Text> {
  typed.margin_in(typed.text_of("", variant, format))
}

pub fn drawn_margin(variant: Variant, format: Format) -> List<Text> {
  drawing.drawing_of("", variant, format).frame.filter_map(mark => {
    if mark is :words(_, _, text, :margin) and text != ":" { some(text) } else { none }
  })
}

test "an offset is a number up to the first length that varies, and nowhere after it" (
  pair: SketchPair,
  format: Format,
  which: u8,
) {
  for sketch in pair.both() {
    variants = analysis.analyze(sketch.text()).variants
    variant = variants[Int(which) % variants.size]
    sent = outline(sketch, variant)
    expect_in_readout(variant, sent, format)
    expect_in_table(variant, sent, format)
    expect_in_key(variant, sent, format)
    expect_in_margin(typed_margin(variant, format), sent, format)
    expect_in_margin(drawn_margin(variant, format), sent, format)
  }
}
