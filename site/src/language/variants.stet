// Lists the variants of a message. Each is one value for every type field that it meets.
import ./message { Choice, Item, Source }
import ./statement { Value }
import ./wire { Wire }

pub const most_variants = 128

pub type TooManyVariants {}

// One value of a type field, with the name that a `when` gave it, if any did.
pub data Pick { field: Source, value: Value, name: Text = "" }

// The values to draw for each type field, by that field's line.
pub type Options { by_line: Map<Int, List<Pick>> }
  claim every line, picks in @by_line { picks.size > 0 and are_for(picks, line) }

spec fn are_for(picks: [Pick], line: Int) -> Bool {
  every pick in picks { pick.field.line == line }
}

pub spec fn Options.listed(self, line: Int) -> [Pick] { @by_line.get(line) else [] }

pub fn Options.new(items: [Item]) -> Options {
  var by_line = Map<Int, List<Pick>>()
  for choice in message.choices_in(items) {
    invariant every line, picks in by_line { are_for(picks, line) }

    edit listed = by_line.get_or_insert(choice.field.line, [])
    for case in choice.cases {
      match listed.find_where(pick => pick.value == case.value) {
        some(i) => if listed[i].name == "" { listed[i].name = case.name }
        none => listed.push(Pick { field: choice.field, value: case.value, name: case.name })
      }
    }
  }

  for _, edit listed in by_line {
    invariant every line, picks in by_line { are_for(picks, line) }
    invariant every line, picks in by_line { _rest.has(line) or picks.size > 0 }

    listed = completed(listed)
  }

  Options { by_line }
}

pub fn Options.of(self, field: Source) -> [Pick] {
  @by_line.get(field.line) else panic("every type field has options")
}

// The greatest value that `other` stands for, unless the field is too wide for that to matter.
pub fn Options.greatest_other(self, field: Source) -> Int? {
  if field.bits >= 56 { return none }
  var value = (1 << field.bits) - 1
  while @of(field).any(pick => pick.value == :number(value)) { value -= 1 }
  value
}

// A lone `when` makes its block optional, so the message is drawn without it too. `other` is left
// out if there's no value for it to stand for, and is spelled out if there's just one.
fn completed(listed: [Pick]) -> List<Pick> {
  claim result.size > 0
  claim if are_for(listed, listed[0].field.line) { are_for(result, listed[0].field.line) }

  field = listed[0].field
  numbered = listed.filter(pick => pick.value is :number(_))
  if numbered.size == listed.size and listed.size > 1 { return numbered }

  other = listed.first_where(pick => pick.value is :other) else Pick { field, value: :other }
  if field.bits > 16 or (1 << field.bits) - numbered.size > 1 { return numbered + [other] }
  for number in 0..(1 << field.bits) {
    if numbered.all(pick => pick.value != :number(number)) {
      return numbered + [Pick { ..other, value: :number(number) }]
    }
  }

  numbered
}

pub fn pick_for(picks: [Pick], field: Source) -> read Pick? {
  picks.first_where(pick => pick.field.line == field.line)
}

// Whether every real message that has these picks is one of these variants.
pub spec fn covers(options: Options, picks: [Pick], found: [List<Pick>]) -> Bool {
  every real: Wire {
    if real.takes(options, picks) {
      any variant in found { real.takes(options, variant) }
    }
  }
}

pub fn Options.variants(self, items: [Item]) -> List<List<Pick>> fails TooManyVariants {
  claim if succeeds { result.size > 0 and covers(self, [], result) }

  @continued([], items)
}

// Every way to get through these items, given what has been picked already.
pub fn Options.continued(self, picks: [Pick], items: [Item]) -> List<List<Pick>>
    fails TooManyVariants {
  claim if succeeds { result.size > 0 and covers(self, picks, result) }

  var found: List<List<Pick>> = [picks]
  for item in items {
    if item.kind is not :repeat(_) | :choice(_) { continue }
    var longer = List<List<Pick>>()
    for i, so_far in found {
      invariant every done in found[..i] { covers(self, done, longer) }

      longer.append(@through(so_far, item))
      if longer.size > most_variants { fail TooManyVariants {} }
    }

    found = longer
  }

  found
}

// Every way to get through one item.
fn Options.through(self, picks: [Pick], item: Item) -> List<List<Pick>> fails TooManyVariants {
  claim if succeeds { result.size > 0 and covers(self, picks, result) }

  match item.kind {
    :repeat(group) => @continued(picks, group.body)
    :choice(choice) => @branches(picks, choice)
    else => [picks]
  }
}

fn Options.branches(self, picks: [Pick], choice: Choice) -> List<List<Pick>> fails TooManyVariants {
  claim if succeeds { result.size > 0 and covers(self, picks, result) }

  if pick_for(picks, choice.field) is some(pick) {
    return @continued(picks, choice.body_for(pick.value))
  }

  listed = @of(choice.field)
  var found = List<List<Pick>>()
  for i, pick in listed {
    invariant every done in listed[..i] { covers(self, picks + [done], found) }

    found.append(@continued(picks + [pick], choice.body_for(pick.value)))
    if found.size > most_variants { fail TooManyVariants {} }
  }

  found
}

pub fn Pick.value_text(self) -> Text {
  if @value is :number(number) { "{number}" } else { "other" }
}

// Such as "Setup (Type = 1)", or just "Type = 1".
pub fn Pick.text(self) -> Text {
  condition = "{@field.name} = {@value_text()}"
  if @name.is_empty() { condition } else { "{@name} ({condition})" }
}
