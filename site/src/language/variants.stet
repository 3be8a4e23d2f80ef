// Lists the variants of a message. Each is one value for every type field that it meets.
import ./listings { Block, Listings }
import ./message { Choice, Item, Source, Value }
import ./pick { Pick, pick_for }
import ./wire { Wire }

pub const most_variants = 128

pub type TooManyVariants {}

// The values to draw for each type field. Both of these go by that field's line.
pub type Options {
  by_line: Map<Int, Listings> = Map(),
  // The type fields whose values depend on it.
  dependents: Map<Int, Set<Source>> = Map(),
}

pub fn Options.new(items: [Item]) -> Options {
  var options = Options {}
  options.add(items, [], [])
  options
}

// `groups` has the line of each group around these items.
fn Options.add(edit self, items: [Item], around: [Block], groups: [Int]) {
  for item in items {
    if item.kind is :repeat(group) { @add(group.body, around, groups + [item.line]) }
    :choice(Choice { field, cases }) = item.kind else continue
    (values, blocks) = (cases.map(case => case.value), deciding(around, field, groups))
    @by_line.get_or_insert(field.line, Listings(field)).add(item.line, blocks, values)
    for block in blocks {
      @dependents.get_or_insert(block.field.line, Set()).add(field)
    }

    listed = Frozen.of(Set.of(values))
    for case in cases {
      @add(case.body, around + [Block { field, value: case.value, run: item.line, listed }], groups)
    }
  }
}

// Which of the blocks around a `when` decide whether its value counts. Those around its field too
// needn't. And a field that's above a group has one value for all the entries, any of which may
// take any block of its own type fields, so nothing is decided from there in.
fn deciding(around: [Block], field: Source, groups: [Int]) -> List<Block> {
  group = groups.first_where(line => line > field.line)
  first_own = around.find_where(block => group is some(line) and block.field.line > line)
  around[..first_own else around.size].filter(block => block.run > field.line)
}

fn Options.listings(self, line: Int) -> read Listings {
  @by_line.get(line) else panic("every type field has options")
}

// The values that a field can have in a variant with these picks. More picks never add to them.
pub fn Options.of(self, line: Int, picks: [Pick]) -> List<Value> {
  @listings(line).values(block => is_taken(block, picks))
}

// The same, in a variant that also comes to this run.
pub fn Options.at(self, choice: Choice, picks: [Pick]) -> List<Value> {
  listings = @listings(choice.field.line)
  around = listings.around(choice.cases[0].line)
  listings.values(block => match around.first_where(taken => taken.run == block.run) {
    some(taken) => taken.value == block.value
    none => is_taken(block, picks)
  })
}

fn is_taken(block: Block, picks: [Pick]) -> Bool? {
  block.is_for((try pick_for(picks, block.field)).value)
}

// Only a type field is limited to some values.
pub spec fn Options.allows(self, line: Int, value: Value, picks: [Pick]) -> Bool {
  not @by_line.has(line) or @of(line, picks).has(value)
}

// The greatest value that `other` stands for, unless the field is too wide for that to matter.
pub fn Options.greatest_other(self, field: Source, picks: [Pick]) -> Int? {
  if field.bits >= 56 { return none }
  values = @of(field.line, picks)
  var value = (1 << field.bits) - 1
  while values.has(:number(value)) { value -= 1 }
  value
}

// Whether every real message that has these picks is one of these variants.
pub spec fn covers(options: Options, picks: [Pick], found: [List<Pick>]) -> Bool {
  every real: Wire {
    if real.takes(options, picks) {
      any variant in found { real.takes(options, variant) }
    }
  }
}

pub fn Options.variants(self, items: [Item]) -> List<List<Pick>> fails TooManyVariants {
  claim if succeeds { result.size > 0 and covers(self, [], result) }

  found = @continued([], items)
  if found.is_empty() {
    panic("a message can always take the first value that it comes to")
  }

  found
}

// Every way to get through these items, given what has been picked already.
pub fn Options.continued(self, picks: [Pick], items: [Item]) -> List<List<Pick>>
    fails TooManyVariants {
  claim if succeeds { covers(self, picks, result) }

  var found: List<List<Pick>> = [picks]
  for item in items {
    if item.kind is not :repeat(_) | :choice(_) { continue }
    var longer = List<List<Pick>>()
    for i, so_far in found {
      invariant every done in found[..i] { covers(self, done, longer) }

      longer.append(@through(so_far, item))
      if longer.size > most_variants { fail TooManyVariants {} }
    }

    found = longer
  }

  found
}

// Every way to get through one item.
fn Options.through(self, picks: [Pick], item: Item) -> List<List<Pick>> fails TooManyVariants {
  claim if succeeds { covers(self, picks, result) }

  match item.kind {
    :repeat(group) => @continued(picks, group.body)
    :choice(choice) => @branches(picks, choice)
    else => [picks]
  }
}

fn Options.branches(self, picks: [Pick], choice: Choice) -> List<List<Pick>> fails TooManyVariants {
  claim if succeeds { covers(self, picks, result) }

  if pick_for(picks, choice.field) is some(pick) {
    return @continued(picks, choice.body_for(pick.value))
  }

  values = @of(choice.field.line, picks)
  var found = List<List<Pick>>()
  for i, value in values {
    invariant every done in values[..i] {
      covers(self, picks + [Pick { field: choice.field, value: done }], found)
    }

    longer = picks + [Pick { field: choice.field, value }]
    if @rules_out_a_pick(choice.field, longer) { continue }
    found.append(@continued(longer, choice.body_for(value)))
    if found.size > most_variants { fail TooManyVariants {} }
  }

  prove every real: Wire {
    if real.takes(self, picks) { values.has(real.value(choice.field.line)) }
  }

  found
}

// A field may have been given a value from a block that this one's pick now leads away from.
fn Options.rules_out_a_pick(self, latest: Source, picks: [Pick]) -> Bool {
  claim if result { covers(self, picks, []) }

  for field in @dependents.get(latest.line) else return false {
    pick = pick_for(picks, field) else continue
    if not @of(field.line, picks).has(pick.value) { return true }
  }

  false
}
