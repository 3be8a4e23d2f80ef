// Lists the variants of a message. Each is one value for every type field that it meets.
import ./message { Choice, Item, Source }
import ./statement { Value }

pub const most_variants = 128

pub type TooManyVariants {}

// One value of a type field, with the name that a `when` gave it, if any did.
pub data Pick { field: Source, value: Value, name: Text = "" }

// The values to draw for each type field, by that field's line.
pub type Options { by_line: Map<Int, List<Pick>> }

pub fn Options.new(items: [Item]) -> Options {
  var by_line = Map<Int, List<Pick>>()
  for choice in message.choices_in(items) {
    edit listed = by_line.get_or_insert(choice.field.line, [])
    for case in choice.cases {
      if listed.any(pick => pick.value == case.value) { continue }
      listed.push(Pick { field: choice.field, value: case.value, name: case.name })
    }
  }

  for _, edit listed in by_line { listed = completed(listed) }
  Options { by_line }
}

pub fn Options.of(self, field: Source) -> [Pick] {
  @by_line.get(field.line) else panic("every type field has options")
}

// A lone `when` makes its block optional, so the message is drawn without it too. `other` is left
// out if there's no value for it to stand for, and is spelled out if there's just one.
fn completed(listed: [Pick]) -> List<Pick> {
  field = listed[0].field
  numbered = listed.filter(pick => pick.value is :number(_))
  if numbered.size == listed.size and listed.size > 1 { return numbered }

  other = listed.first_where(pick => pick.value is :other) else Pick { field, value: :other }
  if field.bits > 16 or (1 << field.bits) - numbered.size > 1 { return numbered + [other] }
  for number in 0..(1 << field.bits) {
    if numbered.all(pick => pick.value != :number(number)) {
      return numbered + [Pick { ..other, value: :number(number) }]
    }
  }

  numbered
}

pub fn pick_for(picks: [Pick], field: Source) -> read Pick? {
  picks.first_where(pick => pick.field.line == field.line)
}

pub fn Options.variants(self, items: [Item]) -> List<List<Pick>> fails TooManyVariants {
  @continued([], items)
}

// Every way to get through these items, given what has been picked already.
pub fn Options.continued(self, picks: [Pick], items: [Item]) -> List<List<Pick>>
    fails TooManyVariants {
  var found: List<List<Pick>> = [picks]
  for item in items {
    match item.kind {
      :repeat(group) => found = found.flat_map(so_far => @continued(so_far, group.body))
      :choice(choice) => found = found.flat_map(so_far => @branches(so_far, choice))
      else => continue
    }

    if found.size > most_variants { fail TooManyVariants {} }
  }

  found
}

fn Options.branches(self, picks: [Pick], choice: Choice) -> List<List<Pick>> fails TooManyVariants {
  if pick_for(picks, choice.field) is some(pick) {
    return @continued(picks, choice.body_for(pick.value))
  }

  @of(choice.field).flat_map(pick => @continued(picks + [pick], choice.body_for(pick.value)))
}

pub fn Pick.value_text(self) -> Text {
  if @value is :number(number) { "{number}" } else { "other" }
}

// Such as "Setup (Type = 1)", or just "Type = 1".
pub fn Pick.text(self) -> Text {
  condition = "{@field.name} = {@value_text()}"
  if @name.is_empty() { condition } else { "{@name} ({condition})" }
}
