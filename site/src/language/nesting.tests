// Holds the variants of `when` blocks that are nested in any way, with their names, lengths and
// flags, to a slow model that tries every message.
import ./analysis
import ./options { Options }
import ./parser
import ./variants

type Field = Int where 0 <= it <= 2
type Value = Int where 0 <= it <= 3

// The fields are called T0, T1 and T2. The narrow ones can run out of values for `other`.
const widths = [8, 2, 1]
const header = "T0: 8\nT1: 2\nT2: 1\n"

// A `when` with no value is for `other`. It goes inside this many of the blocks that are open.
data Stroke { field: Field, value: Value?, depth: Value, is_named: Bool }

// Its block begins with a field whose width is 2 to the power of its id, so that a variant's length
// says which blocks it took.
data When { id: Int, value: Int?, is_named: Bool, runs: List<Run> = [] }

data Run { field: Int, whens: List<When> }

fn add(edit runs: List<Run>, stroke: Stroke, depth: Int, id: Int) {
  if depth > 0 and edit runs.last() is some(run) {
    return add(edit run.whens[run.whens.size - 1].runs, stroke, depth - 1, id)
  }

  value = stroke.value.map(number => number % (1 << widths[stroke.field]))
  when = When { id, value, is_named: stroke.is_named }
  if edit runs.last() is some(run)
      and run.field == stroke.field
      and run.whens.all(other => other.value != value) {
    return run.whens.push(when)
  }

  runs.push(Run { field: stroke.field, whens: [when] })
}

fn runs_from(strokes: [Stroke]) -> List<Run> {
  var runs = List<Run>()
  for id, stroke in strokes[..min(strokes.size, 14)] { add(edit runs, stroke, stroke.depth, id) }
  runs
}

// The `pad 0` ends a run, even if the next is on the same field.
fn text_of(runs: [Run], indent: Str) -> Text {
  var text = ""
  for run in runs {
    for when in run.whens {
      value = when.value.map(number => "{number}") else "other"
      name = if when.is_named { ": N{when.id}" } else { "" }
      text.add("{indent}when T{run.field} = {value}{name}\n{indent} F: {1 << when.id}\n")
      text.add(text_of(when.runs, "{indent} "))
    }

    text.add("{indent}pad 0\n")
  }

  text
}

// One message's way through the text. It has the values that are listed in the runs that it comes
// to, and the blocks that it takes, for each field in the order that they're first tested.
data Trip {
  listed: Map<Int, Set<Int?>> = Map(),
  taken: Map<Int, List<When>> = Map(),
  bits: Int = 11,
}

fn Trip.follow(edit self, runs: [Run], values: [Int]) {
  for run in runs {
    for when in run.whens { @listed.get_or_insert(run.field, Set()).add(when.value) }
    block = run.whens.first_where(when => when.value == values[run.field])
      else run.whens.first_where(when => when.value is none)
      else continue
    @taken.get_or_insert(run.field, []).push(block)
    @bits += 1 << block.id
    @follow(block.runs, values)
  }
}

// There's none if the text doesn't describe a message with these values.
fn Trip.name(self, values: [Int]) -> Text? {
  var parts = List<Text>()
  for field, listed in @listed {
    is_listed = listed.has(values[field])
    if not is_listed and not listed.has(none) and listed.size > 1 { return none }

    unlisted = (1 << widths[field]) - listed.count(value => value is not none)
    condition = "T{field} = {if is_listed or unlisted == 1 { "{values[field]}" } else { "other" }}"
    value: Int? = if is_listed { values[field] } else { none }
    named = @taken.get(field)?.first_where(when => when.is_named and when.value == value)
    parts.push(if named is some(when) { "N{when.id} ({condition})" } else { condition })
  }

  parts.join(", ")
}

// No `when` has a value over 3, so 4 will do for the rest of T0's.
fn messages() -> List<List<Int>> { List.filled_by(5 * 4 * 2, n => [n / 8, n / 2 % 4, n % 2]) }

// Each variant's name and where it ends.
fn modeled(runs: [Run]) -> List<(Text, Int)> {
  var found = Set<(Text, Int)>()
  for values in messages() {
    var trip = Trip {}
    trip.follow(runs, values)
    if trip.name(values) is some(name) { found.add((name, trip.bits)) }
  }

  found.map(variant => variant).sorted()
}

test "the variants are those of the messages that the text describes, named by their own blocks" (
  strokes: List<Stroke>,
) {
  runs = runs_from(strokes)
  wanted = modeled(runs)
  pin = wanted[0].1
  analyzed = analysis.analyze("{header}{text_of(runs, "")}CRC: 8 @ {pin}")
  drawn = analyzed.variants.map(variant => {
    crc = variant.layout.pieces[variant.layout.pieces.size - 1]
    expect (variant.flag_on(crc) is none) == (crc.start.bits == pin)
    (variant.name(), Int(crc.start.bits))
  })

  expect drawn.sorted() == wanted
}

// The proofs are about the messages that pass this, so they'd say nothing of a variant that didn't.
test "a variant's values are allowed, whichever of its picks are known" (strokes: List<Stroke>) {
  items = parser.parse("{header}{text_of(runs_from(strokes), "")}").items
  options = Options(items)
  for picks in variants.of(options, items) {
    for lines in 0..8 {
      known = picks.filter(pick => (lines >> (pick.field.line - 1)) % 2 == 1)
      expect picks.all(pick => options.of(pick.field.line, known).has(pick.value))
    }
  }
}
