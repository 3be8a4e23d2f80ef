// What it does to point at a piece, or to press it, wherever it's shown.
import ./caret
import ./selection

// This marks the line, but leaves the caret alone. Otherwise a nudge of the mouse while someone is
// typing would make them type over another line.
pub fn point_at(piece: Size) {
  if selection.is_pointing and selection.piece == piece { return }
  selection.point_at(piece)
  caret.show_line()
}

pub fn choose(piece: Size) {
  selection.choose_piece(piece)
  caret.show_line()
}

// A finger doesn't go to the text, where the keyboard would come up and cover the readout.
pub fn press(piece: Size, is_touch: Bool = false) {
  choose(piece)
  if selection.line is some(line) and not is_touch { caret.select_line(line) }
}
