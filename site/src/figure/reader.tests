// Reads the key and the table as someone with a real message in hand would, by their words alone.
import unicode
import ../language/analysis { Variant }
import ../language/sender { Sent, real_message }
import ../language/sketches { SketchPair }
import ../rules/slices { RowBits }
import ./field_list
import ./figure
import ./format { Format, Numbering }
import ./key { KeyEntry }
import ./letters { drawn_margin, ends_of, typed_margin }
import ./markdown { markdown_of }
import ./whereabouts

// `letters` has where each one that has been explained so far really is.
data Reader { sent: List<Sent>, all_letters: List<Text>, letters: Map<Text, Int> = Map() }

// Works out "96", "A", "A+16", "F2[i]" or "A+8 + 4 * (N - 1)", for the part at this index.
fn Reader.value_of(self, sum: Str, index: Size) -> Int {
  if sum.cut('(') is (before, some(rest)) {
    (inside, later) = rest.cut(')')
    return @value_of("{before}{@value_of(inside, index)}{later else ""}", index)
  }

  sum.replace(" - ", " + -1 * ").split('+').list().sum(term => {
    var product = 1
    for factor in term.split('*') { product *= @number_for(factor.trim(), index) }
    product
  })
}

// A word is only taken for a field if it can't be anything else.
fn Reader.number_for(self, word: Str, index: Size) -> Int {
  if word.to_int() is some(number) { return number }
  name = word.cut('[').0
  if @all_letters.has(name) {
    return @letters.get(word) else panic("{word} isn't known yet")
  }

  entry = @sent[..=index].last_where(part => part.kind is :earlier and part.label == word)
  if entry is some(found) { return found.number }
  if name.chars.any(c => c != ' ' and not unicode.is_word_char(c)) or name[0].is_digit() {
    panic("{word} reads as a sum")
  }

  @field_called(word, index)
}

// The nearest one above, unless an offset says which.
fn Reader.field_called(self, label: Str, index: Size, start: Int? = none) -> Int {
  @sent[..index].last_where(part => {
    part.kind is :field and part.label == label and (start is none or part.start == start)
  })?.number else panic("no field above is called {label}")
}

// Puts in the value of each field that's named as `(Size at 8)` or as `"Size-1"`.
fn Reader.filled_in(self, text: Str, index: Size) -> Text {
  if text.cut(')') is (front, later)
      and front.cut_last('(') is (before, some(inside))
      and inside.cut_text(" at ") is (label, some(offset)) {
    value = @field_called(label.replace(`"`, ""), index, start: @value_of(offset, index))
    return "{before}{value}{later else ""}"
  }

  (before, some(rest)) = text.cut('"') else return text
  (label, later) = rest.cut('"')
  "{before}{@field_called(label, index)}{later else ""}"
}

fn Reader.expect_meaning(self, words: Str, index: Size, end: Int) {
  part = @sent[index]
  meaning = @filled_in(words, index)
  (head, tail) = meaning.cut_text(", ")
  match part.kind {
    :counted => expect (@value_of(head, index), tail) == (end, "the end of {part.name}")
    :pad_until => expect (@value_of(head, index), tail) == (end, "the end of the padding")
    :open => {
      start = after(meaning, "the end of {part.name}, which starts at ")
      expect @value_of(start, index) == part.start
    }
    :align => {
      boundary = @value_of(after(tail else "", "rounded up to a multiple of "), index)
      expect @value_of(head, index).ceil_div(boundary) * boundary == end
    }
    :earlier => {
      entry = "the start of {part.name}[{part.label}]"
      if tail is none {
        expect @value_of(after(meaning, "{entry}; entry 0 is at "), index) == part.start
      } else {
        expect (@value_of(head, index), tail) == (end, entry)
      }
    }
    :later => {
      expect (tail else head) == "the end of the {part.name} entries"
      if tail is not none { expect @value_of(head, index) == end }
    }
    :pad_to | :mistake => expect meaning == "unknown, because of line {part.line}"
    :field | :pad => panic("{part.name} has one length, and needs no letter")
  }
}

fn after(text: Str, prefix: Str) -> Str {
  text.strip_prefix(prefix) else panic("“{text}” should begin “{prefix}”")
}

// How many there are in "4 bits", "F1 * 12 bits" or "F1 entries".
fn Reader.count_in(self, width: Str, index: Size) -> Int {
  words = @filled_in(width, index)
  @value_of(words.cut_last(' ').0, index)
}

fn Reader.bits_in(self, width: Str, index: Size) -> Int {
  @count_in(width, index) * if width.ends_with(" bytes") or width == "1 byte" { 8 } else { 1 }
}

// The bits that some masks pick out, such as "0x0F at 8, 2 words from 16", as runs.
fn Reader.runs_in(self, masks: Str, index: Size, row_bits: RowBits) -> List<(Int, Int)> {
  masks.split_text(", ").list().map(mask => {
    words = mask.words().list()
    word = @value_of(words[words.size - 1], index)
    hex = words[0].strip_prefix("0x")
      else return (word, word + @value_of(words[0], index) * row_bits)
    ones = List.filled_by(row_bits, bit => Int(bit)).filter(bit => {
      ((hex[bit / 4].to_digit(16) else panic("a mask is in hex")) >> (3 - bit % 4)) & 1 == 1
    })

    (word + ones[0], word + ones[0] + ones.size)
  })
}

fn Reader.expect_row(self, row: Str, index: Size, row_bits: RowBits) {
  part = @sent[index]
  (some(start), some(end)) = (part.start, part.end) else return
  cells = row.split('|').list().map(cell => Text(cell.trim()))
  (name, offset, width, masks) = (cells[1], cells[2], cells[3], cells[4])

  expect @value_of(offset, index) == start
  if part.name != "" { expect name == part.name }
  if width.strip_prefix("up to ") is some(letter) {
    expect @value_of(letter, index) == end
  } else if part.kind is :field | :counted | :pad | :pad_until {
    expect @bits_in(width, index) == end - start
  } else if width.strip_prefix("entries up to ") is some(letter) {
    expect @letters.get(letter) == @sent[index + 1..].first_where(it => it.line == part.line)?.end
  } else if part.kind is :earlier and width != "any number of entries" {
    expect @count_in(width, index) == part.count
  }

  if part.kind is :field | :pad {
    runs = @runs_in(masks, index, row_bits)
    expect runs.map(run => run.0) + [end] == [start] + runs.map(run => run.1)
  }
}

// A least value is about the whole figure, so its field has to be the only one with that name.
fn Reader.expect_least(self, remark: Str) {
  (field, some(least)) = remark.cut_text(" is at least ") else return
  if not field.starts_with("(") {
    expect @sent.count(part => part.kind is :field and part.label == field.replace(`"`, "")) == 1
  }

  expect @value_of(@filled_in(field, @sent.size), @sent.size - 1) >= @value_of(least, 0)
}

// Works out "3", "A/8" or "(A+7)/8+1". Nobody would round unless the figure says to.
fn Reader.octet_in(self, words: Str, may_round: Bool) -> Int {
  (dividend, some(added)) = words.cut_text("/8") else return @value_of(words, 0)
  bits = @value_of(dividend, 0)
  expect may_round or bits % 8 == 0
  bits / 8 + @value_of("0{added}", 0)
}

// A group's row has the octets of all its entries.
fn Reader.expect_octets(self, words: Str, index: Size, may_round: Bool) {
  part = @sent[index]
  last: read Sent? = if part.kind is :earlier {
    @sent[index + 1..].first_where(it => it.line == part.line)
  } else {
    part
  }

  (some(start), some(end)) = (part.start, last?.end) else return
  if start == end { return }
  (from, to) = ends_of(words)
  expect (@octet_in(from, may_round), @octet_in(to, may_round))
    == (start / 8 + 1, (end - 1) / 8 + 1)
}

fn Reader.expect_octets_everywhere(self, variant: Variant, in_bits: Format) {
  format = Format { ..in_bits, margin: :octets }
  markdown = markdown_of("", variant, format).lines()
  may_round = markdown.any(line => line.ends_with("/ rounds down."))
  for i, entry in field_list.entries_of(variant.layout, format) {
    words = markdown[4 + i].split('|').list()[3].trim()
    @expect_octets(words, entry.piece, may_round)
    place = whereabouts.of(variant.layout, variant.layout.pieces[entry.piece], format)
    expect place.details[0]
      == if ends_of(words).0 == words { "octet {words}" } else { "octets {words}" }
  }

  (offsets, octets) = (drawn_margin(variant, in_bits), drawn_margin(variant, format))
  expect typed_margin(variant, format) == octets and octets.size == offsets.size + 1
  for i, offset in offsets {
    letter = offset.cut('+').0
    if @all_letters.has(letter) and not @letters.has(letter) { continue }
    expect @octet_in(octets[i + 1], may_round) == @value_of(offset, 0) / 8 + 1
  }
}

// Checks each letter's meaning on the way to finding where it is.
fn Reader.new(sent: [Sent], key: [KeyEntry]) -> Reader {
  var reader = Reader { sent, all_letters: key.map(entry => entry.marker) }
  for entry in key {
    end = sent[entry.piece].end else continue
    reader.expect_meaning(after(entry.text, "= "), entry.piece, end)
    reader.letters[entry.marker] = end
  }

  reader
}

fn anchors_in_key(variant: Variant, format: Format) -> List<KeyEntry> {
  figure
    .figure_of("", variant, format, columns => columns).key
    .filter(entry => entry.kind is :anchor)
}

fn expect_to_be_readable(variant: Variant, sent: [Sent], row_bits: RowBits) {
  key = anchors_in_key(variant, Format { row_bits })
  markdown = markdown_of("", variant, Format { row_bits }).lines()
  expect markdown.filter(line => line.starts_with("- ")).map(line => Text(line))
    == key.map(entry => "- {entry.marker} {entry.text}")

  reader = Reader(sent, key)
  for i, entry in field_list.entries_of(variant.layout, Format { row_bits }) {
    reader.expect_row(markdown[4 + i], entry.piece, row_bits)
  }

  if sent.all(part => part.start is not none) {
    for line in markdown { reader.expect_least(line) }
    expect not markdown.any(line => line.starts_with("! "))
  }
}

// Names that the key has other uses for, or that look like sums.
const odd_names: List<Text> = ["Size", "A", "B", "i", "j", "N-1", "N + 1", "2 N", "Size, net"]
type OddName = Int where 0 <= it < 9

test "the key's formulas and the table's offsets and masks are true of real messages" (
  pair: SketchPair,
  row_bits: RowBits,
  seed: u32,
  chosen: List<OddName>,
) {
  names = chosen.map(i => odd_names[i])
  for sketch in pair.both(names: names) {
    for variant in analysis.analyze(sketch.text()).variants {
      for attempt in 0..2 {
        expect_to_be_readable(variant, real_message(sketch, variant, Int(seed) + attempt), row_bits)
      }
    }
  }
}

test "the margins, the Markdown and the readout have the octets of real messages" (
  pair: SketchPair,
  row_bits: RowBits,
  numbering: Numbering,
  which: u8,
  seed: u32,
) {
  format = Format { row_bits, numbering }
  for sketch in pair.both() {
    variants = analysis.analyze(sketch.text()).variants
    variant = variants[Int(which) % variants.size]
    key = anchors_in_key(variant, Format { ..format, margin: :octets })
    expect key == anchors_in_key(variant, format)
    Reader(real_message(sketch, variant, seed), key).expect_octets_everywhere(variant, format)
  }
}
