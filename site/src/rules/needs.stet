// Finds the least value that each formula needs its field to have.
import ./layout { Layout, Piece, is_on_the_wire }
import ./part { Counter }

pub data Need { piece: Size, counter: Counter, least: Size }

// Where each piece starts in a message that has the entries drawn, and the value of one field.
pub spec data Sample { starts: [Int], value: Size }

// Whether a piece's formula isn't negative with this value, and nothing above overruns its `until`.
spec fn is_real(layout: Layout, i: Size, sample: Sample) -> Bool {
  formula = layout.pieces.get(i)?.part.formula else return false
  origin = formula.origin else i
  is_on_the_wire(layout, sample.starts)
    and origin <= i
    and sample.starts[origin] + formula.sum.factor * sample.value + formula.sum.constant
      >= sample.starts[i]
}

// Whether a need is that of its piece's own field, and rules out no real message.
pub spec fn Need.is_true(self, layout: Layout) -> Bool {
  layout.pieces.get(@piece)?.part.formula?.counter == @counter and every sample: Sample {
    if is_real(layout, @piece, sample) { sample.value >= @least }
  }
}

// It leaves out the formulas that any value will do for.
pub fn of(layout: Layout) -> List<Need> {
  claim every need in result { need.is_true(layout) }

  var found = List<Need>()
  if layout.pieces.all(piece => piece.part.formula is none) { return found }

  before = fixed_bits_before(layout.pieces)
  for i, piece in layout.pieces {
    formula = piece.part.formula else continue
    if piece.part.role is :later_entries(_) { continue }
    least = formula.sum.least_for(before[i] - before[formula.origin else i])
    need = Need { piece: i, counter: formula.counter, least }
    prove every sample: Sample {
      if is_real(layout, i, sample) { sample.value >= least }
    } by {
      if is_real(layout, i, sample) {
        covers_no_more_than_is_sent(layout, before, sample.starts, formula.origin else i, i)
      }
    }

    if least > 0 { found.push(need) }
  }

  found
}

// Adds up the fixed lengths before each piece. An entry that's drawn for a whole group counts for
// nothing once the group has ended, since the group may have none.
fn fixed_bits_before(pieces: [Piece]) -> List<Int> {
  claim result.size == pieces.size and counts_only_fixed_bits(result, pieces)

  var totals = List<Int>(), total = 0
  for piece in pieces {
    totals.push(total)
    if piece.exact_bits() is some(bits) {
      total += bits
    } else if piece.part.role is :later_entries(fold) {
      in_entry: Size = total - totals[fold.first_piece]
      total -= in_entry
    }
  }

  totals
}

spec fn counts_only_fixed_bits(totals: [Int], pieces: [Piece]) -> Bool {
  totals.size <= pieces.size and every i in 1..totals.size {
    totals[i] <= totals[i - 1] + (pieces[i - 1].exact_bits() else 0)
  }
}

proof fn covers_no_more_than_is_sent(
  drawn: Layout,
  totals: [Int],
  starts: [Int],
  from: Size,
  to: Size,
) {
  require is_on_the_wire(drawn, starts) and counts_only_fixed_bits(totals, drawn.pieces)
  require from <= to < totals.size
  claim totals[to] - totals[from] <= starts[to] - starts[from]

  if from < to {
    covers_no_more_than_is_sent(drawn, totals, starts, from, to - 1)
    layout.lengths_are_true(drawn, starts, to - 1)
  }
}

// The greatest need of each field, by the field's piece.
pub fn strictest(needs: [Need]) -> Map<Size, Need> {
  claim every field, need in result { needs.has(need) and need.counter.piece == field }
  claim every need in needs {
    result.get(need.counter.piece) is some(kept) and kept.least >= need.least
  }

  var by_field = Map<Size, Need>()
  for need in needs {
    edit kept = by_field.get_or_insert(need.counter.piece, need)
    if need.least > kept.least { kept = need }
  }

  by_field
}
