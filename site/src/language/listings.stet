// The values that one type field can have. A `when` gives its value only to the variants that take
// the blocks around it, so they depend on what other type fields have.
import ./message { Source, Value }

// A `when` and what's under it. `run` is the first line of its run, which lists these values.
pub data Block { field: Source, value: Value, run: Int, listed: Frozen<Set<Value>> }

pub fn Block.is_for(self, value: Value) -> Bool {
  value == @value or (@value is :other and not @listed.has(value))
}

// The values that are listed from some line on, for the variants that take these blocks.
data Listing { line: Int, around: List<Block>, values: Set<Value> = Set() }

pub type Listings { bits: Int, all: List<Listing> = [] }

pub fn Listings.new(field: Source) -> Listings { Listings { bits: field.bits } }

// Runs are added in the order of the text.
pub fn Listings.add(edit self, line: Int, around: [Block], values: [Value]) {
  if @all.last()?.around != around { @all.push(Listing { line, around }) }
  for value in values { @all[@all.size - 1].values.add(value) }
}

pub fn Listings.around(self, run: Int) -> [Block] {
  @all.last_where(listing => listing.line <= run)?.around else panic("every run was added")
}

// `is_taken` gives none for a block that isn't decided yet, and then these are all the values that
// the field could turn out to have.
//
// A lone `when` makes its block optional, so the message is drawn without it too. `other` is left
// out if there's no value for it to stand for, and is spelled out if there's just one.
pub fn Listings.values(self, is_taken: fn(Block) -> Bool?) -> List<Value> {
  var possible = Set<Value>(), sure = Set<Value>()
  for listing in @all {
    if listing.around.any(block => is_taken(block) == false) { continue }
    is_sure = listing.around.all(block => is_taken(block) == true)
    for value in listing.values {
      possible.add(value)
      if is_sure and value is :number(_) { sure.add(value) }
    }
  }

  var values = possible.map(value => value).filter(value => value is :number(_))
  if sure.size > 1 and not possible.has(:other) { return values }
  if @bits > 16 { return values + [Value.other] }

  room = 1 << @bits
  if room - values.size == 1 {
    all = List.filled_by(room, number => Value.number(number))
    values.append(all.filter(value => not possible.has(value)))
  }

  if room - sure.size > 1 { values.push(:other) }
  values
}
