// Which variant is shown.
import ../language/analysis { Variant }
import ../language/choosing
import ../language/variants { Pick }
import ./draft

var wishes = List<Pick>()

pub live variant_index = choosing.closest(draft.analyzed.variants, @wishes)

pub live variant: Variant? = if @variant_index is some(i) {
  draft.analyzed.variants[i]
} else {
  none
}

pub fn show_variant(index: Size) {
  if draft.analyzed.variants.get(index) is some(wanted) { @wishes = wanted.picks }
}
