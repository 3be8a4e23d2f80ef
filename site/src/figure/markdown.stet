// Writes the table of fields as Markdown, which a document shows just as it was typed.
import unicode
import ../language/analysis { Variant }
import ./direction
import ./field_list
import ./figure
import ./format { Format }
import ./key { KeyEntry }

pub fn markdown_of(title: Str, variant: Variant, format: Format) -> Text {
  var text = if title.is_empty() { "" } else { "{paragraph(title)}\n\n" }
  text.add("{paragraph(figure.heading_of(variant))}\n\n")

  columns = field_list.columns_for(format)
  for column in columns { text.add("| {column.heading} ") }
  text.add("|\n{"|---".repeat(columns.size)}|\n")
  for entry in field_list.entries_of(variant.layout, format) {
    for column in columns { text.add("| {escaped(entry.cell(column))} ") }
    text.add("|\n")
  }

  // The letters come first, as one list. Each of the rest is a paragraph.
  for i, note in key.notes_for(variant, format.margin) {
    if i == 0 or note.kind is not :anchor { text.add("\n") }
    text.add("{opening_for(note)}{escaped(note.text)}\n")
  }

  text
}

// A remark goes without its *, which would begin a list.
fn opening_for(note: KeyEntry) -> Text {
  match note.kind {
    :label | :anchor => "- {note.marker} "
    :remark => ""
    :moved_pin | :shortfall => "{note.marker} "
  }
}

// At the start of a line, more can be markup: a list, a quotation, a rule or a link's definition.
fn paragraph(text: Str) -> Text {
  safe = escaped(text)
  (number, rest) = unicode.split_prefix_where(safe, c => c.is_digit())
  opens_block = if number.is_empty() {
    rest.bytes is ['-' | '+' | '>' | '[', ..]
  } else {
    rest.cut(' ').0 is "." | ")"
  }

  if opens_block { "{number}\\{rest}" } else { safe }
}

// Markdown is read as source too, so "8 * N", "PC_ID" and "Gain[0]" are left as they are.
fn escaped(text: Str) -> Text {
  chars = direction.without_marks(text).chars.list()
  var safe = ""
  for i, c in chars {
    if is_markup(chars.get(i - 1), c, chars.get(i + 1)) { safe.push('\\') }
    safe.push_char(c)
  }

  safe
}

fn is_markup(before: Char?, c: Char, after: Char?) -> Bool {
  match c {
    '*' => before != ' ' or after != ' '
    '_' => not (unicode.is_word_char(before else ' ') and unicode.is_word_char(after else ' '))
    '(' => before == ']'
    else => c is '\\' | '|' | '<' | '`' | '&' | '~' | '$'
  }
}
