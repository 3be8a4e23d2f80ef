// Which variant is shown, and which piece of it is being looked at.
import ../language/analysis { Variant }
import ../language/choosing
import ../language/pick { Pick }
import ./draft

// A line, and which of the pieces that it makes, since a line in a group makes several.
data Spot { line: Int, nth: Size = 0 }

var wishes = List<Pick>()
var chosen: Spot? = none
var pointed_at: Spot? = none

pub live variant_index = choosing.closest(draft.analyzed.variants, @wishes)
pub live variant: Variant? = @variant_index.map(i => draft.analyzed.variants[i])

// The pointer comes first, for as long as it's on a box.
pub live is_pointing = @pointed_at is not none
live spot: Spot? = if @is_pointing { @pointed_at } else { @chosen }
pub live is_chosen = @spot == @chosen
pub live line: Int? = @spot?.line
pub live piece: Size? = piece_at(@spot)

pub fn show_variant(index: Size) {
  if draft.analyzed.variants.get(index) is some(wanted) { @wishes = wanted.picks }
}

pub fn clear() { (@wishes, @chosen, @pointed_at) = ([], none, none) }

pub fn point_at(index: Size) { @pointed_at = spot_of(index) }

pub fn stop_pointing() { @pointed_at = none }

pub fn choose_piece(index: Size) {
  @chosen = spot_of(index)
  @pointed_at = none
}

// Also shows a variant that has the line, if the one that's shown doesn't.
pub fn choose_line(number: Int) {
  if @chosen?.line != number {
    @chosen = Spot { line: number }
    show_box()
  }

  @pointed_at = none
  if @variant?.has_line(number) != true {
    if choosing.closest(draft.analyzed.variants, @wishes, line: number) is some(i) {
      show_variant(i)
    }
  }
}

pub fn show_box() { Window.scroll_into_view("selected-box") }

fn spot_of(index: Size) -> Spot? {
  pieces = (try @variant).layout.pieces
  number = (try pieces.get(index)).part.line
  Spot { line: number, nth: pieces[..index].count(other => other.part.line == number) }
}

fn piece_at(wanted: Spot?) -> Size? {
  target = try wanted
  var last: Size? = none, seen = 0
  for i, candidate in (try @variant).layout.pieces {
    if candidate.part.line != target.line or seen > target.nth { continue }
    last = i
    seen += 1
  }

  last
}
