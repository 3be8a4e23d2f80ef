// Decides what's written in each box. A label that doesn't fit goes into the key, and its box gets
// a letter in its place.
import unicode
import ../rules/layout { Layout, Piece }
import ../rules/offset
import ./direction
import ./grid { Cell, Row }
import ./wording

const most_lines = 2

// A caption is either a label, wrapped to fit its box, or a letter from the key.
pub data Caption { row: Size, cell: Cell, lines: List<Text>, is_marker: Bool = false }

pub data KeyedLabel { marker: Text, piece: Size }

pub data Captions { shown: List<Caption> = [], keyed: List<KeyedLabel> = [] }

// One of a piece's cells.
data Spot { row: Size, cell: Cell, is_shortened: Bool }

// `room` says how many characters fit across a number of columns.
pub fn captions_for(layout: Layout, rows: [Row], room: fn(Size) -> Int) -> Captions {
  var captions = Captions {}, markers = Markers(layout)
  for index, spots in spots_by_piece(rows) {
    piece = layout.pieces[index]
    for i, spot in spots_to_label(spots) {
      width = room(spot.cell.columns)
      lines = first_that_fits(labels_for(layout, piece, spot, is_continued: i > 0), width)
      if lines is some(label) {
        captions.shown.push(Caption { row: spot.row, cell: spot.cell, lines: label })
      } else if not explains_itself(piece) {
        marker = captions.marker_for(index, edit markers)
        lines_of_marker = marker.bytes.chunks(max(width, 1)).map(chunk => chunk.utf8_lossy())
        captions.shown.push(Caption {
          row: spot.row,
          cell: spot.cell,
          lines: lines_of_marker,
          is_marker: true,
        })
      }
    }
  }

  captions
}

fn spots_by_piece(rows: [Row]) -> Map<Size, List<Spot>> {
  var spots = Map<Size, List<Spot>>()
  for i, row in rows {
    for cell in row.cells {
      spots.get_or_insert(cell.piece, [])
        .push(Spot { row: i, cell, is_shortened: row.is_shortened() })
    }
  }

  spots
}

// Cells that touch make one box, which is labeled where it's widest. The end of one row and the
// start of the next may not touch, and then each needs a label.
fn spots_to_label(spots: [Spot]) -> List<Spot> {
  if spots is [head, tail] and not head.cell.overlaps(tail.cell) { return spots }
  widest = spots.max_by(spot => (spot.cell.columns, -spot.row))
  [widest else panic("a piece that has spots has a widest")]
}

// The ways to label a box, best first.
fn labels_for(layout: Layout, piece: Piece, spot: Spot, is_continued: Bool = false) -> List<Text> {
  (label, width) = (wording.label(piece.part), wording.width(layout, piece))
  match piece.part.role {
    :padding if spot.is_shortened or piece.exact_bits() is none => ["pad {width}"]
    :padding => ["pad"]
    :unreadable => ["? {label}", "?"]
    :later_entries(_) if piece.part.formula?.origin is not none => ["... {label}: {width}"]
    :later_entries(_) => ["... {label}: {width} in all"]
    :varying_field => ["{label} ({width})"]
    _ if spot.is_shortened => ["{label} ({width})"]
    _ if is_continued => ["{label} (cont.)", label]
    else => [label]
  }
}

// Hatching says that a box is padding, and the ruler says how long it is.
fn explains_itself(piece: Piece) -> Bool {
  piece.part.role is :padding and piece.exact_bits() is not none
}

fn first_that_fits(labels: [Text], room: Int) -> List<Text>? {
  for label in labels {
    lines = direction.wrapped(label, room)
    if lines.size <= most_lines and lines.all(line => unicode.display_width(line) <= room) {
      return lines
    }
  }

  none
}

// Both halves of a split field share their letter.
fn Captions.marker_for(edit self, piece: Size, edit markers: Markers) -> Text {
  if @keyed.last() is some(last) and last.piece == piece { return last.marker }
  marker = markers.next()
  @keyed.push(KeyedLabel { marker, piece })
  marker
}

// Hands out a, b, c and so on, but skips any that could be mistaken for a label, or for the letter
// that numbers a group's entries.
type Markers { taken: Set<Text>, used: Size = 0 }

fn Markers.new(layout: Layout) -> Markers {
  var taken = Set<Text>()
  taken.add("pad")
  for piece in layout.pieces {
    // A type field's label goes on to its value, so no marker looks like it.
    if piece.part.value is none { taken.add(piece.part.label) }
    if piece.part.role is :earlier_entries(fold) { taken.add(fold.index) }
  }

  Markers { taken }
}

fn Markers.next(edit self) -> Text {
  loop {
    marker = offset.letters(@used).lower_ascii()
    @used += 1
    if not @taken.has(marker) { return marker }
  }
}
