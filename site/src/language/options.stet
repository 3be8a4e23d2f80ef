// Finds the values that each type field can have. A `when` gives its value only to the variants
// that take the blocks around it, so they depend on what other type fields have.
import ../rules/capacity
import ../rules/span { Bits }
import ./message { Choice, Item, Source, Value }
import ./pick { Pick, pick_for }

part proofs/options

// What a variant needs in a type field to get into a block. `run` is the first line of the block's
// run, which has `listed` all these values.
data Condition { field: Source, value: Value, run: Int, listed: Frozen<Set<Value>> }

fn Condition.is_met_by(self, value: Value) -> Bool {
  value == @value or (@value is :other and not @listed.has(value))
}

// The values that are listed from some line on, for the variants that meet these conditions.
data Listing { line: Int, around: List<Condition>, values: Set<Value> = Set() }

data TypeField { bits: Bits, listings: List<Listing> = [] }

// Both of these go by a type field's line.
pub type Options {
  fields: Map<Int, TypeField> = Map(),
  // The type fields whose values depend on it.
  dependents: Map<Int, Set<Source>> = Map(),
}
  // No type fields wait on each other for their values.
  claim is_in_order(@fields)

pub fn Options.new(items: [Item]) -> Options {
  var options = Options {}
  options.add(items, [], [])
  options
}

// `groups` has the line of each group around these items.
fn Options.add(edit self, items: [Item], around: [Condition], groups: [Int]) {
  proved require is_path(@fields, around)
  claim keeps_listings(old @fields, @fields)

  for item in items {
    invariant keeps_listings(old @fields, @fields) and is_path(@fields, around)

    if item.kind is :repeat(group) { @add(group.body, around, groups + [item.line]) }
    :choice(Choice { field, cases }) = item.kind else continue
    values = cases.map(case => case.value)
    conditions = deciding(around, field, groups)
    proof conditions_are_in_order(@fields, around, field.line, conditions)
    @add_run(field, item.line, conditions, values)
    spec with_run = @fields

    listed = Frozen.of(Set.of(values))
    for case in cases {
      invariant keeps_listings(old @fields, @fields) and keeps_listings(with_run, @fields)

      condition = Condition { field, value: case.value, run: item.line, listed }
      proof one_more_block(@fields, around, conditions, condition)
      @add(case.body, around + [condition], groups)
    }
  }
}

// Which of the conditions around a `when` decide whether its value counts. Those around its field
// too needn't. And a field that's above a group has one value for all the entries, any of which may
// take any block of its own type fields, so nothing is decided from there in.
fn deciding(around: [Condition], field: Source, groups: [Int]) -> List<Condition> {
  claim are_from_path(result, around, field.line)

  group = groups.first_where(line => line > field.line)
  first_own = around.find_where(condition => group is some(line) and condition.field.line > line)
  around[..first_own else around.size].filter(condition => condition.run > field.line)
}

// Runs are added in the order of the text.
fn Options.add_run(edit self, field: Source, line: Int, around: [Condition], values: [Value]) {
  proved require can_be_decided(@fields, field.line, around)
  claim keeps_listings(old @fields, @fields)
  claim every plan: Plan {
    every value in values {
      if plan.enters(around) { plan.lists(@fields, field.line, value) }
    }
  }

  @fields.get_or_insert(field.line, TypeField { bits: field.bits }).add(line, around, values)
  for condition in around {
    @dependents.get_or_insert(condition.field.line, Set()).add(field)
  }
}

fn TypeField.add(edit self, line: Int, around: [Condition], values: [Value]) {
  claim every plan: Plan {
    every value: Value {
      if old @surely_lists(plan, value) or (plan.enters(around) and values.has(value)) {
        @surely_lists(plan, value)
      }
    }
  }

  claim every listing in @listings {
    listing.around == around or any earlier in old @listings { earlier.around == listing.around }
  }

  if @listings.last()?.around != around { @listings.push(Listing { line, around }) }
  for value in values { @listings[@listings.size - 1].values.add(value) }
}

fn Options.field(self, line: Int) -> read TypeField {
  @fields.get(line) else panic("every type field has options")
}

// The values that a field can have in a variant with these picks. More picks never add to them.
pub fn Options.of(self, line: Int, picks: [Pick]) -> List<Value> {
  claim every plan: Plan {
    if plan.settles(picks) and plan.is_sound(@fields) { result.has(plan.setting.value(line)) }
  }

  @field(line).values(picks, [])
}

// The same, in a variant that also comes to this run.
pub fn Options.at(self, choice: Choice, picks: [Pick]) -> List<Value> {
  field = @field(choice.field.line)
  listing = field.listings.last_where(listing => listing.line <= choice.cases[0].line)
    else panic("every run was added")
  field.values(picks, listing.around)
}

// Only a type field is limited to some values.
pub spec fn Options.allows(self, line: Int, value: Value, picks: [Pick]) -> Bool {
  if @fields.has(line) and @of(line, picks) returns values { values.has(value) }
}

// One value for each type field, by its line. Any that's left out is `other`.
pub spec data Setting { values: SpecMap<Int, Value> }

pub spec fn Setting.value(self, line: Int) -> Value { @values.get(line) else :other }

pub spec fn Setting.has(self, picks: [Pick]) -> Bool {
  every pick in picks { @value(pick.field.line) == pick.value }
}

// Whether each field's value is allowed, whichever of the others are known.
pub spec fn Options.allows_all(self, setting: Setting) -> Bool {
  every picks: List<Pick> {
    every line: Int {
      if setting.has(picks) { @allows(line, setting.value(line), picks) }
    }
  }
}

// The greatest value that `other` stands for.
pub fn Options.greatest_other(self, field: Source, picks: [Pick]) -> Int {
  values = @of(field.line, picks)
  var value = capacity.of(field.bits) - 1
  while values.has(:number(value)) { value -= 1 }
  value
}

// A field may have been given a value from a block that the latest pick now leads away from.
pub fn Options.rules_out_a_pick(self, latest: Source, picks: [Pick]) -> Bool {
  claim if result {
    any pick in picks { not @allows(pick.field.line, pick.value, picks) }
  }

  for field in @dependents.get(latest.line) else return false {
    pick = pick_for(picks, field) else continue
    if not @of(field.line, picks).has(pick.value) { return true }
  }

  false
}

// There's no answer until its field has been picked, unless its run is among those that the variant
// is known to be `inside`.
fn Condition.is_met(self, picks: [Pick], inside: [Condition]) -> Bool? {
  if inside.first_where(met => met.run == @run) is some(met) { return met.value == @value }
  @is_met_by((try pick_for(picks, @field)).value)
}

// The values that a variant could turn out to have listed, and the numbers that it's sure to.
data Listed { possible: Set<Value> = Set(), sure: Set<Value> = Set() }

fn TypeField.listed(self, picks: [Pick], inside: [Condition]) -> Listed {
  claim every plan: Plan {
    if plan.settles(picks) and inside.is_empty() { result.fits(@listings, plan) }
  }

  var listed = Listed {}
  for i, listing in @listings {
    invariant every plan: Plan {
      if plan.settles(picks) and inside.is_empty() { listed.fits(@listings[..i], plan) }
    }

    if listing.around.any(condition => condition.is_met(picks, inside) == false) { continue }
    is_sure = listing.around.all(condition => condition.is_met(picks, inside) == true)
    listed.add(listing.values, is_sure)
  }

  listed
}

fn Listed.add(edit self, values: Set<Value>, is_sure: Bool) {
  claim every value: Value {
    @possible.has(value) == (old @possible.has(value) or values.has(value))
  }

  claim every value: Value {
    @sure.has(value)
      == (old @sure.has(value) or (is_sure and value is :number(_) and values.has(value)))
  }

  for value in values {
    @possible.add(value)
    if is_sure and value is :number(_) { @sure.add(value) }
  }
}

// While some conditions have no answer, these are all the values that it could turn out to have.
fn TypeField.values(self, picks: [Pick], inside: [Condition]) -> List<Value> {
  claim every plan: Plan {
    every value: Value {
      if plan.settles(picks) and inside.is_empty() and @is_safe(plan, value) { result.has(value) }
    }
  }

  listed = @listed(picks, inside)
  numbers = listed.possible.map(value => value).filter(value => value is :number(_))
  proof safe_values_are_kept(self, listed, numbers)
  listed.completed(numbers, capacity.of(@bits))
}

// A lone `when` makes its block optional, so the message is drawn without it too. `other` is left
// out if there's no value for it to stand for, and is spelled out if there's just one.
fn Listed.completed(self, numbers: [Value], room: Int) -> List<Value> {
  claim every value in numbers { result.has(value) }
  claim if @keeps_other(room) { result.has(:other) }
  claim if @spells_out_zero(numbers, room) { result.has(zero) }

  var values: List<Value> = numbers
  if @sure.size > 1 and not @possible.has(:other) { return values }
  if room - numbers.size <= 1 {
    for number in 0..room {
      if not @possible.has(:number(number)) { values.push(:number(number)) }
    }
  }

  if room - @sure.size > 1 { values.push(:other) }
  values
}
