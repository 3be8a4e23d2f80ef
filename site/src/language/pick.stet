import ./message { Source, Value }

// One value of a type field. A variant has one for each type field that it meets.
pub data Pick { field: Source, value: Value }

pub fn pick_for(picks: [Pick], field: Source) -> read Pick? {
  picks.first_where(pick => pick.field.line == field.line)
}

pub fn Pick.value_text(self) -> Text {
  if @value is :number(number) { "{number}" } else { "other" }
}
