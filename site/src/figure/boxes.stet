// Draws one piece's box, which may run over several rows.
import ../rules/layout { Piece }
import ./captions { Caption }
import ./grid { Cell, Row }
import ./marks { Font, Mark, Paint, Point }
import ./wording

const line_height = 12
const tooth = 4
const hatch_gap = 7

// A cell, with its edges in pixels.
pub data Tile {
  cell: Cell,
  row: Row,
  caption: Caption?,
  left: Int,
  top: Int,
  right: Int,
  bottom: Int,
}

// `area` is the shape that the box fills, and `walls` is the line around it.
pub data PieceBox { piece: Size, area: Text, walls: Text, marks: List<Mark> }

// A torn side shows a length that varies, a broken one that rows are left out, and a pointed one
// that the field goes on in another row.
type Side = straight | torn | broken | pointed

pub spec fn PieceBox.has_red_corner(self) -> Bool {
  any mark in @marks { mark is :path(_, :moved_pin) }
}

pub fn box_for(piece: Piece, tiles: [Tile], has_color: Bool, has_moved: Bool) -> PieceBox {
  claim tiles.size > 0 and result.piece == tiles[0].cell.piece
  claim result.has_red_corner() == (has_moved and piece.part.pin is not none)

  var area = "", walls = ""
  for i, tile in tiles {
    (left, right) = sides_of(piece, tiles, i)
    down = points_along(right, tile.right, tile, inward: -tooth)
    up = points_along(left, tile.left, tile, inward: tooth).reversed()
    area.add(marks.shape_through(down + up))
    walls.add(marks.line_through(down) + marks.line_through(up))
    walls.add(level_wall(tile, tile.top, tiles.get(i - 1)))
    walls.add(level_wall(tile, tile.bottom, tiles.get(i + 1)))
  }

  var drawn: List<Mark> = [:path(area, if has_color { fill_for(piece, has_moved) } else { :blank })]
  if piece.part.role is :padding { drawn.push(:path(tiles.map(hatching).join(""), :hatching)) }
  if piece.part.pin is not none { drawn.push(pin_flag(tiles[0].left, tiles[0].top, has_moved)) }

  for tile in tiles {
    drawn.append(words_in(tile, piece, is_split: is_split(tiles)))
  }

  PieceBox { piece: tiles[0].cell.piece, area, walls, marks: drawn }
}

fn is_split(tiles: [Tile]) -> Bool { tiles is [head, tail] and not head.cell.overlaps(tail.cell) }

fn sides_of(piece: Piece, tiles: [Tile], i: Size) -> (Side, Side) {
  if piece.exact_bits() is none {
    return (if tiles[i].cell.column == 0 { :torn } else { :straight }, :torn)
  }

  if tiles[i].row.is_shortened() { return (:broken, :broken) }
  if not is_split(tiles) { return (:straight, :straight) }
  if i == 0 { (:straight, :pointed) } else { (:pointed, :straight) }
}

// Runs from the top of a side to its bottom.
fn points_along(side: Side, x: Int, tile: Tile, inward: Int = 0) -> List<Point> {
  (height, y) = (tile.bottom - tile.top, (tile.top + tile.bottom) / 2)
  between: List<Point> = match side {
    :straight => []
    :torn => List.filled_by(7, i => (x + inward * (1 - i % 2), tile.top + height * (i + 1) / 8))
    :broken => [(x, y - 9), (x + 6, y - 4), (x - 6, y + 4), (x, y + 9)]
    :pointed => [(x, y - 7), (x + 6, y), (x, y + 7)]
  }

  ends: (List<Point>, List<Point>) = ([(x, tile.top)], [(x, tile.bottom)])
  ends.0 + between + ends.1
}

// The top or the bottom of a tile, apart from where it touches another tile of the same box.
fn level_wall(tile: Tile, y: Int, neighbor: read Tile?) -> Text {
  var stretches: List<(Int, Int)> = [(tile.left, tile.right)]
  if neighbor is some(other) and other.cell.overlaps(tile.cell) {
    stretches = [(tile.left, other.left), (other.right, tile.right)]
  }

  stretches
    .filter(((from, to)) => from < to)
    .map(((from, to)) => marks.line_through([(from, y), (to, y)]))
    .join("")
}

fn fill_for(piece: Piece, has_moved: Bool) -> Paint {
  if has_moved { return :trouble }
  match (piece.part.role, piece.part.zone) {
    (:unreadable, _) => :trouble
    (:padding, _) => :blank
    (:earlier_entries(_) | :later_entries(_), _) | (_, :group) => :group
    (_, :common) => :common
    (_, :type_field) => :type_field
    (_, :variant) => :variant
  }
}

// The lines are drawn one by one, since some word processors lose an SVG's patterns. They follow
// the same diagonals in every tile, so that they meet.
fn hatching(tile: Tile) -> Text {
  var lines = ""
  first = ((tile.left + tile.top) / hatch_gap + 1) * hatch_gap
  for sum in first..tile.right + tile.bottom by hatch_gap {
    (from, to) = (max(tile.left, sum - tile.bottom), min(tile.right, sum - tile.top))
    lines.add(marks.line_through([(from, sum - from), (to, sum - to)]))
  }

  lines
}

pub fn pin_flag(x: Int, y: Int, has_moved: Bool) -> Mark {
  corner = [(x, y), (x + 10, y), (x, y + 10)]
  :path(marks.shape_through(corner), if has_moved { :moved_pin } else { :pin })
}

fn words_in(tile: Tile, piece: Piece, is_split: Bool = false) -> List<Mark> {
  claim every mark in result { mark is :words(_, _, _, _) }

  caption = tile.caption else return []
  font: Font = if caption.is_marker { :marker } else { :label }
  var lines = caption.lines.map(line => (Text(line), font))
  if detail_for(tile, piece, is_split) is some(detail) and not caption.is_marker {
    if Font.detail.pixels_for(detail.size) < tile.right - tile.left {
      lines.push((detail, :detail))
    }
  }

  x = (tile.left + tile.right) / 2
  first = (tile.top + tile.bottom - (lines.size - 1) * line_height) / 2 + 5
  List.filled_by(lines.size, i => Mark.words(x, first + i * line_height, lines[i].0, lines[i].1))
}

// Under a label is the field's width, or for half of a split field, which of its bits those are.
fn detail_for(tile: Tile, piece: Piece, is_split: Bool) -> Text? {
  bits = try piece.exact_bits()
  if piece.part.role is :padding or tile.row.is_shortened() { return none }
  if not is_split {
    return if piece.part.unit is :bytes { wording.amount_of(bits, :bytes) } else { "{bits}" }
  }

  highest = bits - 1 - tile.cell.bits_before
  "[{highest}:{highest + 1 - tile.cell.columns}]"
}
