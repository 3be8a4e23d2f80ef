// Lists the variants of a message. Each is one value for every type field that it meets.
import ./message { Choice, Item }
import ./options { Options }
import ./pick { Pick, pick_for }
import ./wire { Wire }

pub const most_variants = 128

pub type TooManyVariants {}

// Whether every real message that has these picks is one of these variants.
pub spec fn covers(options: Options, picks: [Pick], found: [List<Pick>]) -> Bool {
  every real: Wire {
    if real.takes(options, picks) {
      any variant in found { real.takes(options, variant) }
    }
  }
}

pub fn of(options: Options, items: [Item]) -> List<List<Pick>> fails TooManyVariants {
  claim if succeeds { result.size > 0 and covers(options, [], result) }

  proof wire.some_message_is_real(options)
  continued(options, [], items)
}

// Every way to get through these items, given what has been picked already.
pub fn continued(options: Options, picks: [Pick], items: [Item]) -> List<List<Pick>>
    fails TooManyVariants {
  claim if succeeds { covers(options, picks, result) }

  var found: List<List<Pick>> = [picks]
  for item in items {
    if item.kind is not :repeat(_) | :choice(_) { continue }
    var longer = List<List<Pick>>()
    for i, so_far in found {
      invariant every done in found[..i] { covers(options, done, longer) }

      longer.append(through(options, so_far, item))
      if longer.size > most_variants { fail TooManyVariants {} }
    }

    found = longer
  }

  found
}

// Every way to get through one item.
fn through(options: Options, picks: [Pick], item: Item) -> List<List<Pick>> fails TooManyVariants {
  claim if succeeds { covers(options, picks, result) }

  match item.kind {
    :repeat(group) => continued(options, picks, group.body)
    :choice(choice) => branches(options, picks, choice)
    else => [picks]
  }
}

fn branches(options: Options, picks: [Pick], choice: Choice) -> List<List<Pick>>
    fails TooManyVariants {
  claim if succeeds { covers(options, picks, result) }

  if pick_for(picks, choice.field) is some(pick) {
    return continued(options, picks, choice.body_for(pick.value))
  }

  values = options.of(choice.field.line, picks)
  var found = List<List<Pick>>()
  for i, value in values {
    invariant every done in values[..i] {
      covers(options, picks + [Pick { field: choice.field, value: done }], found)
    }

    longer = picks + [Pick { field: choice.field, value }]
    if options.rules_out_a_pick(choice.field, longer) { continue }
    found.append(continued(options, longer, choice.body_for(value)))
    if found.size > most_variants { fail TooManyVariants {} }
  }

  prove every real: Wire {
    if real.takes(options, picks) { values.has(real.value(choice.field.line)) }
  }

  found
}
