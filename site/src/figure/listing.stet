// The table of fields that goes beside a figure in a document.
import fields
import unicode
import ../language/analysis { Variant }
import ../rules/layout { Layout, Piece }
import ./direction
import ./figure
import ./format { Format }
import ./key { KeyEntry }
import ./masks
import ./whereabouts
import ./wording

pub data Entry {
  piece: Size,
  name: Text,
  offset: Text,
  // There are none unless the margin counts them.
  octets: Text?,
  width: Text,
  masks: List<Text>,
  note: Text,
}

pub Entry is fields.Fields

// A folded group is listed once, before its fields. Padding that came to nothing is left out.
pub fn entries_of(layout: Layout, format: Format) -> List<Entry> {
  claim every entry in result {
    layout.pieces.get(entry.piece) is some(piece) and piece.start.is_written(entry.offset)
  }

  // The table has the same octets as the readout.
  claim every entry in result {
    if format.margin is :octets {
      entry.octets == whereabouts.octets_of(layout, layout.pieces[entry.piece])?.text()
    }
  }

  var entries = List<Entry>()
  for i, piece in layout.pieces {
    if piece.part.role is :later_entries(_) or piece.exact_bits() == 0 { continue }
    entries.push(Entry {
      piece: i,
      name: piece.part.name,
      offset: piece.start.text(),
      octets: if format.margin is :octets {
        whereabouts.octets_of(layout, piece)?.text()
      } else {
        none
      },
      width: wording.width(layout, piece),
      masks: masks.masks_of(piece, format.row_bits).map(mask => mask.text()),
      note: piece.part.note,
    })
  }

  entries
}

pub fn markdown_of(title: Str, variant: Variant, format: Format) -> Text {
  layout = variant.layout
  var text = if title.is_empty() { "" } else { "{paragraph(title)}\n\n" }
  text.add("{paragraph(figure.heading_of(variant))}\n\n")
  var headings: List<Text> = ["Field", "Offset", "Width", "Mask", "Note"]
  if format.margin is :octets { headings.insert(2, "Octets") }
  text.add("| {headings.join(" | ")} |\n{"|---".repeat(headings.size)}|\n")
  for entry in entries_of(layout, format) {
    var cells: List<Text> = [
      entry.name,
      entry.offset,
      entry.width,
      entry.masks.join(", "),
      entry.note,
    ]
    if entry.octets is some(octets) { cells.insert(2, octets) }
    text.add("| {cells.map(cell => escaped(cell)).join(" | ")} |\n")
  }

  // The letters come first, as one list. Each of the rest is a paragraph.
  for i, note in key.notes_for(variant, format.margin) {
    if i == 0 or note.kind is not :anchor { text.add("\n") }
    text.add("{opening_for(note)}{escaped(note.text)}\n")
  }

  text
}

// A remark goes without its *, which would begin a list.
fn opening_for(note: KeyEntry) -> Text {
  match note.kind {
    :label | :anchor => "- {note.marker} "
    :remark => ""
    :moved_pin | :shortfall => "{note.marker} "
  }
}

// At the start of a line, more can be markup: a list, a quotation, a rule or a link's definition.
fn paragraph(text: Str) -> Text {
  safe = escaped(text)
  (number, rest) = unicode.split_prefix_where(safe, c => c.is_digit())
  opens_block = if number.is_empty() {
    rest.bytes is ['-' | '+' | '>' | '[', ..]
  } else {
    rest.cut(' ').0 is "." | ")"
  }

  if opens_block { "{number}\\{rest}" } else { safe }
}

// Markdown is read as source too, so "8 * N", "PC_ID" and "Gain[0]" are left as they are.
fn escaped(text: Str) -> Text {
  chars = direction.without_marks(text).chars.list()
  var safe = ""
  for i, c in chars {
    if is_markup(chars.get(i - 1), c, chars.get(i + 1)) { safe.push('\\') }
    safe.push_char(c)
  }

  safe
}

fn is_markup(before: Char?, c: Char, after: Char?) -> Bool {
  match c {
    '*' => before != ' ' or after != ' '
    '_' => not (unicode.is_word_char(before else ' ') and unicode.is_word_char(after else ' '))
    '(' => before == ']'
    else => c is '\\' | '|' | '<' | '`' | '&' | '~' | '$'
  }
}
