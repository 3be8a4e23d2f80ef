// Finds the least value that each formula needs its field to have.
import ./layout { Layout, Piece }
import ./part { Counter }

pub data Need { piece: Size, counter: Counter, least: Size }

// It leaves out the formulas that any value will do for.
pub fn of(layout: Layout) -> List<Need> {
  var found = List<Need>()
  if layout.pieces.all(piece => piece.part.formula is none) { return found }

  before = fixed_bits_before(layout.pieces)
  for i, piece in layout.pieces {
    formula = piece.part.formula else continue
    if piece.part.role is :later_entries(_) { continue }
    least = formula.sum.least_for(before[i] - before[formula.origin else i])
    if least > 0 { found.push(Need { piece: i, counter: formula.counter, least }) }
  }

  found
}

// Adds up the fixed lengths before each piece. An entry that's drawn for a whole group counts for
// nothing once the group has ended, since the group may have none.
fn fixed_bits_before(pieces: [Piece]) -> List<Int> {
  var totals = List<Int>(), total = 0
  // How much of the total is in each entry that has begun, from the outermost.
  var in_entries = List<Size>()
  for piece in pieces {
    totals.push(total)
    match (piece.part.role, piece.exact_bits()) {
      (_, some(bits)) => {
        total += bits
        if edit in_entries.last() is some(innermost) { innermost += bits }
      }
      (:earlier_entries(_), none) => in_entries.push(0)
      (:later_entries(_), none) => total -= in_entries.pop() else panic("a fold has two ends")
      else => {}
    }
  }

  totals
}

// The greatest need of each field, by the field's piece.
pub fn strictest(needs: [Need]) -> Map<Size, Need> {
  var by_field = Map<Size, Need>()
  for need in needs {
    edit kept = by_field.get_or_insert(need.counter.piece, need)
    if need.least > kept.least { kept = need }
  }

  by_field
}
