// Finds the values that each type field can have. A `when` gives its value only to the variants
// that take the blocks around it, so they depend on what other type fields have.
import ../rules/capacity
import ../rules/span { Bits }
import ./message { Choice, Item, Source, Value }
import ./pick { Pick, pick_for }

// What a variant needs in a type field to get into a block. `run` is the first line of the block's
// run, which has `listed` all these values.
data Condition { field: Source, value: Value, run: Int, listed: Frozen<Set<Value>> }

fn Condition.is_met_by(self, value: Value) -> Bool {
  value == @value or (@value is :other and not @listed.has(value))
}

// The values that are listed from some line on, for the variants that meet these conditions.
data Listing { line: Int, around: List<Condition>, values: Set<Value> = Set() }

data TypeField { bits: Bits, listings: List<Listing> = [] }

// Both of these go by a type field's line.
pub type Options {
  fields: Map<Int, TypeField> = Map(),
  // The type fields whose values depend on it.
  dependents: Map<Int, Set<Source>> = Map(),
}

pub fn Options.new(items: [Item]) -> Options {
  var options = Options {}
  options.add(items, [], [])
  options
}

// `groups` has the line of each group around these items.
fn Options.add(edit self, items: [Item], around: [Condition], groups: [Int]) {
  for item in items {
    if item.kind is :repeat(group) { @add(group.body, around, groups + [item.line]) }
    :choice(Choice { field, cases }) = item.kind else continue
    values = cases.map(case => case.value)
    @add_run(field, item.line, deciding(around, field, groups), values)

    listed = Frozen.of(Set.of(values))
    for case in cases {
      condition = Condition { field, value: case.value, run: item.line, listed }
      @add(case.body, around + [condition], groups)
    }
  }
}

// Which of the conditions around a `when` decide whether its value counts. Those around its field
// too needn't. And a field that's above a group has one value for all the entries, any of which may
// take any block of its own type fields, so nothing is decided from there in.
fn deciding(around: [Condition], field: Source, groups: [Int]) -> List<Condition> {
  group = groups.first_where(line => line > field.line)
  first_own = around.find_where(condition => group is some(line) and condition.field.line > line)
  around[..first_own else around.size].filter(condition => condition.run > field.line)
}

// Runs are added in the order of the text.
fn Options.add_run(edit self, field: Source, line: Int, around: [Condition], values: [Value]) {
  @fields.get_or_insert(field.line, TypeField { bits: field.bits }).add(line, around, values)
  for condition in around {
    @dependents.get_or_insert(condition.field.line, Set()).add(field)
  }
}

fn TypeField.add(edit self, line: Int, around: [Condition], values: [Value]) {
  if @listings.last()?.around != around { @listings.push(Listing { line, around }) }
  for value in values { @listings[@listings.size - 1].values.add(value) }
}

fn Options.field(self, line: Int) -> read TypeField {
  @fields.get(line) else panic("every type field has options")
}

// The values that a field can have in a variant with these picks. More picks never add to them.
pub fn Options.of(self, line: Int, picks: [Pick]) -> List<Value> { @field(line).values(picks, []) }

// The same, in a variant that also comes to this run.
pub fn Options.at(self, choice: Choice, picks: [Pick]) -> List<Value> {
  field = @field(choice.field.line)
  listing = field.listings.last_where(listing => listing.line <= choice.cases[0].line)
    else panic("every run was added")
  field.values(picks, listing.around)
}

// Only a type field is limited to some values.
pub spec fn Options.allows(self, line: Int, value: Value, picks: [Pick]) -> Bool {
  not @fields.has(line) or @of(line, picks).has(value)
}

// The greatest value that `other` stands for.
pub fn Options.greatest_other(self, field: Source, picks: [Pick]) -> Int {
  values = @of(field.line, picks)
  var value = capacity.of(field.bits) - 1
  while values.has(:number(value)) { value -= 1 }
  value
}

// A field may have been given a value from a block that the latest pick now leads away from.
pub fn Options.rules_out_a_pick(self, latest: Source, picks: [Pick]) -> Bool {
  claim if result {
    any pick in picks { not @allows(pick.field.line, pick.value, picks) }
  }

  for field in @dependents.get(latest.line) else return false {
    pick = pick_for(picks, field) else continue
    if not @of(field.line, picks).has(pick.value) { return true }
  }

  false
}

// There's no answer until its field has been picked, unless its run is among those that the variant
// is known to be `inside`.
fn Condition.is_met(self, picks: [Pick], inside: [Condition]) -> Bool? {
  if inside.first_where(met => met.run == @run) is some(met) { return met.value == @value }
  @is_met_by((try pick_for(picks, @field)).value)
}

// While some conditions have no answer, these are all the values that it could turn out to have.
//
// A lone `when` makes its block optional, so the message is drawn without it too. `other` is left
// out if there's no value for it to stand for, and is spelled out if there's just one.
fn TypeField.values(self, picks: [Pick], inside: [Condition]) -> List<Value> {
  var possible = Set<Value>(), sure = Set<Value>()
  for listing in @listings {
    if listing.around.any(condition => condition.is_met(picks, inside) == false) { continue }
    is_sure = listing.around.all(condition => condition.is_met(picks, inside) == true)
    for value in listing.values {
      possible.add(value)
      if is_sure and value is :number(_) { sure.add(value) }
    }
  }

  var values = possible.map(value => value).filter(value => value is :number(_))
  if sure.size > 1 and not possible.has(:other) { return values }

  room = capacity.of(@bits)
  if room - values.size == 1 {
    all = List.filled_by(room, number => Value.number(number))
    values.append(all.filter(value => not possible.has(value)))
  }

  if room - sure.size > 1 { values.push(:other) }
  values
}
