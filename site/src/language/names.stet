// What one variant calls the values of its type fields. The names come from just the `when` lines
// that it takes.
import ./message { Case, Source, Value }
import ./pick { Pick }

// It goes by a field's line and a `when`'s value. A `when` with no name has an empty one.
pub type Names { given: Map<(Int, Value), Text> = Map() }

pub fn Names.new() -> Names { Names {} }

// A value keeps the first name that it's given.
pub fn Names.add(edit self, field: Source, case: Case) {
  edit name = @given.get_or_insert((field.line, case.value), "")
  if name.is_empty() { name = case.name }
}

// Such as "Setup". A number that has no `when` of its own is the one that `other` stands for.
pub fn Names.of(self, pick: Pick) -> Text {
  @given.get((pick.field.line, pick.value)) else @given.get((pick.field.line, :other)) else ""
}

// Such as "Setup", or "Type = 1" if it has no name.
pub fn Names.short(self, pick: Pick) -> Text {
  name = @of(pick)
  if name.is_empty() { @full(pick) } else { name }
}

// Such as "Setup (Type = 1)", or just "Type = 1".
pub fn Names.full(self, pick: Pick) -> Text { @full_with(pick, name => name) }

// The same, with the value's name and the field's each put through `shown`.
pub fn Names.full_with(self, pick: Pick, shown: fn(Str) -> Text) -> Text {
  (name, condition) = (@of(pick), "{shown(pick.field.name)} = {pick.value_text()}")
  if name.is_empty() { condition } else { "{shown(name)} ({condition})" }
}
