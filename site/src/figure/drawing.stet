// The figure as a drawing: a heading, a ruler, the rows of boxes and the key, in pixels.
import unicode
import ../language/analysis { Variant }
import ../rules/layout { Piece }
import ./boxes { PieceBox, Tile }
import ./captions { Caption }
import ./direction
import ./figure { Figure }
import ./format { Format }
import ./grid { Row }
import ./key { KeyEntry }
import ./marks { Font, Mark }

const border = 16
const usual_width = 704
const narrowest_bit = 14
const row_height = 42
const ruler_height = 30
const bracket_gap = 9

// The marks that stand for a piece in the key.
pub data KeyLine { piece: Size, marks: List<Mark> }

// `frame` goes over the boxes, so that no box's color covers its neighbor's wall.
pub data Drawing {
  width: Int,
  height: Int,
  boxes: List<PieceBox>,
  key: List<KeyLine>,
  frame: List<Mark>,
}

// Works down the page. `right` is as far as anything has reached so far.
type Pen {
  format: Format,
  bit_width: Int,
  left: Int,
  right: Int,
  y: Int = border,
  frame: List<Mark> = [],
}

// Whether every flagged piece has a box with a red corner, and no other box has one.
spec fn shows_flags(drawn: [PieceBox], variant: Variant) -> Bool {
  (every box in drawn { has_its_flag(box, variant) }) and every i, piece in variant.layout.pieces {
    variant.flag_on(piece) is none or any box in drawn { box.piece == i }
  }
}

spec fn has_its_flag(box: PieceBox, variant: Variant) -> Bool {
  variant.layout.pieces.get(box.piece) is some(piece)
    and box.has_red_corner() == (variant.flag_on(piece) is not none)
}

pub fn drawing_of(title: Str, variant: Variant, format: Format) -> Drawing {
  claim shows_flags(result.boxes, variant)

  bit_width = max(usual_width / format.row_bits, narrowest_bit)
  shown = figure.figure_of(title, variant, format, columns => {
    Font.label.characters_in(columns * bit_width - 4)
  })

  left = border + margin_width(shown, format)
  var pen = Pen { format, bit_width, left, right: left + bit_width * format.row_bits }

  pen.frame.append(pen.paragraph(shown.title, :title))
  pen.frame.append(pen.paragraph(shown.subtitle, :subtitle))
  pen.ruler()
  boxes = pen.grid(shown, variant)
  pen.y += 10
  key = shown.key.map(entry => pen.key_line(entry))
  if variant.layout.pieces.any(piece => piece.part.pin is not none) { pen.pin_legend() }
  Drawing { width: pen.right + border, height: pen.y + border / 2, boxes, key, frame: pen.frame }
}

// Everything in the drawing, from the back to the front.
pub fn Drawing.marks(self) -> List<Mark> {
  @boxes.flat_map(box => box.marks) + @key.flat_map(line => line.marks) + @frame
}

fn margin_width(shown: Figure, format: Format) -> Int {
  starts = shown.rows.flat_map(row => figure.margin_of(row, format)).map(text => text?.size else 0)
  markers = shown.key.map(entry => entry.marker.size)
  Font.key.pixels_for(max((starts + markers).max() else 0, format.margin.heading.size)) + 10
}

fn Pen.x_of(self, column: Int) -> Int { @left + column * @bit_width }

fn Pen.paragraph(edit self, text: Str, font: Font) -> List<Mark> {
  var lines = List<Mark>()
  if text.is_empty() { return lines }
  room = font.characters_in(@bit_width * @format.row_bits)
  for line in direction.wrapped(text, room) {
    lines.push(:words(@left, @y + font.size, line, font))
    @right = max(@right, @left + font.pixels_for(unicode.display_width(line)))
    @y += font.size + 6
  }

  lines
}

fn Pen.ruler(edit self) {
  @y += ruler_height
  heading = @format.margin.heading
  if not heading.is_empty() { @frame.push(:words(@left - 10, @y - 8, heading, :margin)) }

  var ticks = ""
  for column in 0..=@format.row_bits {
    x = @x_of(column)
    ticks.add(marks.line_through([(x, @y - if column % 8 == 0 { 18 } else { 4 }), (x, @y)]))

    // Sixty-four numbers would run together, so there only the ends of each byte have one.
    is_numbered = @bit_width > narrowest_bit or column % 8 is 0 | 7
    if column < @format.row_bits and is_numbered {
      @frame.push(:words(x + @bit_width / 2, @y - 8, "{@format.bit_number(column)}", :ruler))
    }
  }

  @frame.push(:path(ticks, :tick))
}

fn Pen.grid(edit self, shown: Figure, variant: Variant) -> List<PieceBox> {
  proved require grid.has_every_box(shown.rows, variant.layout.pieces)
  claim shows_flags(result, variant)

  pieces = variant.layout.pieces
  var tiles = Map<Size, List<Tile>>()
  for i, row in shown.rows {
    invariant are_by_piece(tiles)
    invariant every done in shown.rows[..i] {
      every cell in done.cells { tiles.has(cell.piece) }
    }

    top = @y
    @row_margin(row, pieces)
    for j, cell in row.cells {
      invariant are_by_piece(tiles)
      invariant every done in shown.rows[..i] {
        every other in done.cells { tiles.has(other.piece) }
      }

      invariant every done in row.cells[..j] { tiles.has(done.piece) }

      caption: read Caption? = shown.captions[i].first_where(caption => caption.cell == cell)
      (left, right) = (@x_of(cell.column), @x_of(cell.end()))
      tile = Tile { cell, row, caption, left, top, right, bottom: @y }
      tiles.get_or_insert(cell.piece, []).push(tile)
    }
  }

  drawn = boxes_for(tiles, variant, @format.has_color)
  @frame.push(:path(drawn.map(box => box.walls).join(""), :wall))
  for box in drawn {
    if variant.flag_on(pieces[box.piece]) is not none { @frame.push(:path(box.walls, :moved_wall)) }
  }

  @brackets(pieces, tiles)
  drawn
}

spec fn are_by_piece(tiles: Map<Size, List<Tile>>) -> Bool {
  every piece, its_tiles in tiles {
    every tile in its_tiles { tile.cell.piece == piece }
  }
}

fn boxes_for(tiles: Map<Size, List<Tile>>, variant: Variant, has_color: Bool) -> List<PieceBox> {
  proved require are_by_piece(tiles)
  proved require every i, piece in variant.layout.pieces { piece.part.pin is none or tiles.has(i) }
  claim shows_flags(result, variant)

  var drawn = List<PieceBox>()
  for i, its_tiles in tiles {
    invariant every index, _ in tiles {
      _rest.has(index) or any box in drawn { box.piece == index }
    }

    invariant every box in drawn { has_its_flag(box, variant) }

    piece = variant.layout.pieces[i]
    drawn.push(boxes.box_for(piece, its_tiles, has_color, variant.flag_on(piece) is not none))
  }

  drawn
}

// Writes a row's offsets, ticks off its bits, and moves down past it.
fn Pen.row_margin(edit self, row: Row, pieces: [Piece]) {
  known = row.cells.filter(cell => pieces[cell.piece].exact_bits() is not none)
  var ticks = ""
  for column in 1..(known.last()?.end() else 0) {
    x = @x_of(column)
    ticks.add(marks.line_through([(x, @y), (x, @y + if column % 8 == 0 { 6 } else { 3 })]))
  }

  if not ticks.is_empty() { @frame.push(:path(ticks, :tick)) }
  for start in figure.margin_of(row, @format) {
    @frame.push(:words(@left - 10, @y + row_height / 2 + 4, start else ":", :margin))
    @y += row_height
  }
}

// A bracket to the right of each folded group, from its entry down to the row for all the others.
fn Pen.brackets(edit self, pieces: [Piece], tiles: Map<Size, List<Tile>>) {
  // How far out each is, by its group's last piece. It goes outside those of the groups within.
  var levels = List.filled(pieces.size, 0)
  for i, piece in pieces {
    :later_entries(fold) = piece.part.role else continue
    levels[i] = 1 + (levels[fold.first_piece..i].max() else 0)
    (top, bottom) = (first_tile(tiles, fold.first_piece).top + 2, first_tile(tiles, i).bottom - 2)
    x = @x_of(@format.row_bits) + bracket_gap * levels[i] + 4
    @frame.push(
      :path(marks.line_through([(x - 5, top), (x, top), (x, bottom), (x - 5, bottom)]), :wall)
    )
    @right = max(@right, x)
  }
}

// The first tile of this piece, or of the next one that has any.
fn first_tile(tiles: Map<Size, List<Tile>>, piece: Size) -> Tile {
  if tiles.get(piece) is some(found) { found[0] } else { first_tile(tiles, piece + 1) }
}

fn Pen.key_line(edit self, entry: KeyEntry) -> KeyLine {
  var line: List<Mark> = [:words(@left - 10, @y + Font.key.size, entry.marker, :key_marker)]
  line.append(@paragraph(entry.text, if entry.kind.is_warning() { :warning } else { :key }))
  KeyLine { piece: entry.piece, marks: line }
}

fn Pen.pin_legend(edit self) {
  @frame.push(boxes.pin_flag(@left - 19, @y + 3, false))
  @frame.append(@paragraph("Pinned to its offset", :legend))
}
