// Chooses which variant to show. The choice is remembered by names and values, and not by lines,
// so that it lasts while the text is edited.
import ./analysis { Analysis, Variant }
import ./pick { Pick }

// One value that a type field could be switched to, the variant that would then show, and what
// that one calls it.
pub data Alternative {
  pick: Pick,
  name: Text,
  full_name: Text,
  variant: Size,
  is_shown: Bool,
  has_problem: Bool,
}

// The variant that's most like what was wished for, out of those that have this line, if one is
// given.
pub fn closest(variants: [Variant], wishes: [Pick], line: Int? = none) -> Size? {
  List
    .filled_by(variants.size, i => i)
    .filter(i => if line is some(number) { variants[i].has_line(number) } else { true })
    .max_by(i => {
      picks = variants[i].picks
      shared = picks.count(pick => wishes.any(wish => is_same(pick, wish)))
      (shared_start(picks, wishes), shared, -i)
    })
}

// A list for each type field of the variant that's shown.
pub fn alternatives(analysis: Analysis, shown: Size) -> List<List<Alternative>> {
  List.filled_by(
    analysis.variants[shown].picks.size,
    depth => alternatives_at(analysis, shown, depth),
  )
}

fn alternatives_at(analysis: Analysis, shown: Size, depth: Size) -> List<Alternative> {
  current = analysis.variants[shown].picks
  troubled = Set.of(analysis.findings.flat_map(finding => finding.variants))
  var found = List<Alternative>()
  for i, variant in analysis.variants {
    if shared_start(variant.picks, current) < depth { continue }
    pick = variant.picks[depth]
    if found.last()?.pick != pick {
      wishes = current[..depth] + [pick] + current[depth + 1..]
      nearest = closest(analysis.variants, wishes) else i
      names = analysis.variants[nearest].names
      found.push(Alternative {
        pick,
        name: names.of(pick),
        full_name: names.full(pick),
        variant: nearest,
        is_shown: pick == current[depth],
        has_problem: false,
      })
    }

    if troubled.has(i) { found[found.size - 1].has_problem = true }
  }

  found
}

fn is_same(a: Pick, b: Pick) -> Bool { a.field.name == b.field.name and a.value == b.value }

fn shared_start(a: [Pick], b: [Pick]) -> Size {
  var count = 0
  while count < min(a.size, b.size) and is_same(a[count], b[count]) { count += 1 }
  count
}
