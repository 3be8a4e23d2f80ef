// Finds the values that a length's field can't have, since a width or a count would be negative or
// something would overrun its `until`.
import ../rules/capacity
import ../rules/layout { Layout, Piece }
import ../rules/needs { Need }
import ../rules/part { Counter }
import ./options { Options }
import ./pick { Pick }

pub data Least { counter: Counter, value: Size }

// A line that needs more than its field can be. The obstacle is such as "2 bits can't hold that".
pub data Shortfall { need: Need, obstacle: Text }

pub data Bounds {
  // For each field whose small values are ruled out, by its piece.
  least: Map<Size, Least> = Map(),
  // By line. If a line has several boxes, this is for the one that needs the most.
  shortfalls: Map<Int, Shortfall> = Map(),
}

pub fn of(layout: Layout, options: Options, picks: [Pick]) -> Bounds {
  // No least value rules out a real message that has the entries drawn.
  claim every _, least in result.least {
    any need: Need {
      need.is_true(layout)
        and need.counter.piece == least.counter.piece
        and need.least == least.value
    }
  }

  found = needs.of(layout)
  var shortfalls = Map<Int, Shortfall>()
  for need in found {
    line = layout.pieces[need.piece].part.line
    if need.least <= (shortfalls.get(line)?.need.least else 0) { continue }
    if obstacle_to(need.least, layout.pieces[need.counter.piece], options, picks)
        is some(obstacle) {
      shortfalls[line] = Shortfall { need, obstacle }
    }
  }

  Bounds { least: named_apart(needs.strictest(found), layout), shortfalls }
}

fn obstacle_to(least: Size, field: Piece, options: Options, picks: [Pick]) -> Text? {
  if field.exact_bits() is some(bits) and least >= capacity.of(bits) {
    return "{bits.with_noun("bit")} can't hold that"
  }

  pick = try picks.first_where(pick => pick.field.line == field.part.line)
  if pick.value is :number(value) {
    return if value < least { "it's {value}" } else { none }
  }

  greatest = options.greatest_other(pick.field, picks)
  if greatest < least { "no other value is over {greatest}" } else { none }
}

// A least value stands by itself, with no nearest field above it. So a field whose label isn't its
// own is given with its offset.
fn named_apart(strictest: Map<Size, Need>, layout: Layout) -> Map<Size, Least> {
  if strictest.is_empty() { return Map() }
  var uses = Map<Text, Int>()
  for piece in layout.pieces {
    if piece.part.role is :field | :varying_field { uses.get_or_insert(piece.part.label, 0) += 1 }
  }

  Map.of(strictest.values().sorted_by(need => need.counter.piece), need => {
    field = layout.pieces[need.counter.piece]
    is_shared = (uses.get("{need.counter.name}{need.counter.indexes}") else 0) > 1
    counter = Counter { ..need.counter, hidden_at: if is_shared { field.start } else { none } }
    (counter.piece, Least { counter, value: need.least })
  })
}
