// A row of buttons for each type field.
import icons { Icon }
import ../language/choosing { Alternative }
import ./draft
import ./selection

pub view VariantPicker() {
  if selection.variant_index is some(shown) {
    rows = choosing.alternatives(draft.analyzed, shown)
    if not rows.is_empty() {
      <div class="pickers">
        for i, row in rows key i { <TypeField alternatives={row}/> }
      </div>
    }
  }
}

view TypeField(alternatives: [Alternative]) {
  name = alternatives[0].pick.field.name

  <div class="picker" role="group" aria-label="Variants by {name}">
    <span class="field-name">{name}</span>
    for i, alternative in alternatives key i {
      <button
        class="small"
        aria-label={alternative.full_name}
        aria-pressed={alternative.is_shown}
        on.click={selection.show_variant(alternative.variant)}
      >
        <span class="value">{alternative.pick.value_text()}</span>
        {alternative.name}
        if alternative.has_problem {
          <span class="danger flag" title="This has a problem">
            <Icon name={icons.triangle_alert}/>
          </span>
        }
      </button>
    }
  </div>
}
