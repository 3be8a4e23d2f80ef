// Shows that the type fields can all be given values that the others leave them.
//
// It isn't enough to take each field's first value, since a later pick may rule that out. A number
// is safe once a run that's sure to be reached lists it. But `other` is dropped if the blocks that
// it leads to use up the field's values. So a field that only has `other` is first narrowed to "0
// or other", which is enough to choose its blocks, and is settled once its listings are decided.
part of options

// A setting that's being worked out. A field that isn't settled yet is either free to have any
// value, or else narrowed.
spec data Plan { setting: Setting, unsettled: SpecSet<Int>, free: SpecSet<Int> }

const zero = Value.number(0)

// There's no answer if that depends on how the plan is finished.
spec fn Plan.meets(self, condition: Condition) -> Bool? {
  line = condition.field.line
  if not @unsettled.has(line) { return condition.is_met_by(@setting.value(line)) }
  if @free.has(line) or condition.is_met_by(zero) != condition.is_met_by(:other) { return none }
  condition.is_met_by(:other)
}

spec fn Plan.enters(self, around: [Condition]) -> Bool {
  every condition in around { @meets(condition) == true }
}

spec fn Plan.avoids(self, around: [Condition]) -> Bool {
  any condition in around { @meets(condition) == false }
}

spec fn Plan.decides(self, around: [Condition]) -> Bool { @enters(around) or @avoids(around) }

spec fn Plan.settles(self, picks: [Pick]) -> Bool { @unsettled.is_empty() and @setting.has(picks) }

spec fn TypeField.surely_lists(self, plan: Plan, value: Value) -> Bool {
  any listing in @listings { plan.enters(listing.around) and listing.values.has(value) }
}

spec fn TypeField.may_list(self, plan: Plan, value: Value) -> Bool {
  any listing in @listings {
    not plan.avoids(listing.around) and listing.values.has(value)
  }
}

spec fn Plan.lists(self, fields: Map<Int, TypeField>, line: Int, value: Value) -> Bool {
  fields.get(line) is some(field) and field.surely_lists(self, value)
}

// Whether all the values of a condition's run are sure to be listed.
spec fn Plan.comes_to(self, fields: Map<Int, TypeField>, condition: Condition) -> Bool {
  every value: Value {
    if value == condition.value or condition.listed.has(value) {
      @lists(fields, condition.field.line, value)
    }
  }
}

spec fn keeps_listings(before: Map<Int, TypeField>, after: Map<Int, TypeField>) -> Bool {
  every plan: Plan {
    every line: Int {
      every value: Value {
        if plan.lists(before, line, value) { plan.lists(after, line, value) }
      }
    }
  }
}

// What holds a listing up is either a field above its own, or a run that the plan has come to.
spec fn Plan.waits_for(self, fields: Map<Int, TypeField>, line: Int, condition: Condition) -> Bool {
  @meets(condition) is none and (condition.field.line < line or @comes_to(fields, condition))
}

spec fn can_be_decided(fields: Map<Int, TypeField>, line: Int, around: [Condition]) -> Bool {
  every plan: Plan {
    plan.decides(around) or any condition in around { plan.waits_for(fields, line, condition) }
  }
}

// So the first field that isn't settled can always get on, and no fields wait for each other.
spec fn is_in_order(fields: Map<Int, TypeField>) -> Bool {
  every line, field in fields {
    every listing in field.listings { can_be_decided(fields, line, listing.around) }
  }
}

spec fn Plan.enters_below(self, around: [Condition], line: Int) -> Bool {
  every condition in around { condition.run <= line or @meets(condition) == true }
}

// Whether a plan comes to each of these blocks' runs, if it enters the blocks around that run.
spec fn is_path(fields: Map<Int, TypeField>, around: [Condition]) -> Bool {
  every i, condition in around {
    every plan: Plan {
      if plan.enters_below(around[..i], condition.field.line) { plan.comes_to(fields, condition) }
    }
  }
}

// What `deciding` keeps of a path.
spec fn are_from_path(conditions: [Condition], around: [Condition], line: Int) -> Bool {
  any end in 0..=around.size {
    conditions == around[..end].filter(condition => condition.run > line)
  }
}

// The outermost condition that has no answer is the one that's waited for.
proof fn conditions_are_in_order(
  fields: Map<Int, TypeField>,
  around: [Condition],
  line: Int,
  conditions: [Condition],
) {
  require is_path(fields, around) and are_from_path(conditions, around, line)
  claim can_be_decided(fields, line, conditions)

  prove every plan: Plan {
    plan.decides(conditions)
      or any condition in conditions { plan.waits_for(fields, line, condition) }
  } by {
    if around.find_where(condition => condition.run > line and plan.meets(condition) != true)
        is some(i) {
      prove around[i].field.line < line or plan.enters_below(around[..i], around[i].field.line)
      prove plan.decides(conditions) or conditions.has(around[i])
    }
  }
}

proof fn one_more_block(
  fields: Map<Int, TypeField>,
  around: [Condition],
  conditions: [Condition],
  condition: Condition,
) {
  require is_path(fields, around) and are_from_path(conditions, around, condition.field.line)
  require every plan: Plan {
    if plan.enters(conditions) { plan.comes_to(fields, condition) }
  }

  claim is_path(fields, around + [condition])
}

spec data Numbers { all: [Value] }

// Whether these would leave `other` at most one value to stand for. The field is then crowded.
spec fn TypeField.is_nearly_filled_by(self, numbers: Numbers) -> Bool {
  numbers.all.all_distinct(value => value)
    and numbers.all.size >= capacity.of(@bits) - 1
    and every value in numbers.all { value is :number(_) }
}

spec fn TypeField.is_surely_crowded(self, plan: Plan) -> Bool {
  any numbers: Numbers {
    @is_nearly_filled_by(numbers) and every value in numbers.all { @surely_lists(plan, value) }
  }
}

spec fn TypeField.may_be_crowded(self, plan: Plan) -> Bool {
  any numbers: Numbers {
    @is_nearly_filled_by(numbers) and every value in numbers.all { @may_list(plan, value) }
  }
}

spec fn TypeField.has_no_numbers(self, plan: Plan) -> Bool {
  every value: Value { value is :other or not @may_list(plan, value) }
}

// Whether the field is sure to be left this value, however the plan is finished.
spec fn TypeField.is_safe(self, plan: Plan, value: Value) -> Bool {
  if value is :other {
    @has_no_numbers(plan) or (@surely_lists(plan, :other) and not @may_be_crowded(plan))
  } else {
    @surely_lists(plan, value)
      or (value == zero and @surely_lists(plan, :other) and @is_surely_crowded(plan))
  }
}

// However few of a finished plan's picks are known, what it lists is possible, and what's sure is
// listed.
spec fn Listed.fits(self, listings: [Listing], plan: Plan) -> Bool {
  (every listing in listings {
    every value: Value {
      if plan.enters(listing.around) and listing.values.has(value) { @possible.has(value) }
    }
  })
    and every value: Value {
      if @sure.has(value) {
        value is :number(_)
          and any listing in listings { plan.enters(listing.around) and listing.values.has(value) }
      }
    }
}

spec fn Listed.keeps_other(self, room: Int) -> Bool {
  (@sure.size <= 1 or @possible.has(:other)) and room - @sure.size > 1
}

spec fn Listed.spells_out_zero(self, numbers: [Value], room: Int) -> Bool {
  @possible.has(:other) and not @possible.has(zero) and 0 < room <= numbers.size + 1
}

spec fn Listed.keeps(self, numbers: [Value], room: Int, value: Value) -> Bool {
  numbers.has(value)
    or (value is :other and @keeps_other(room))
    or (value == zero and @spells_out_zero(numbers, room))
}

proof fn safe_values_are_kept(field: TypeField, listed: Listed, numbers: [Value]) {
  require every value: Value {
    if value is :number(_) and listed.possible.has(value) { numbers.has(value) }
  }

  claim every plan: Plan {
    every value: Value {
      if listed.fits(field.listings, plan) and field.is_safe(plan, value) {
        listed.keeps(numbers, capacity.of(field.bits), value)
      }
    }
  }

  prove every plan: Plan {
    every value: Value {
      if listed.fits(field.listings, plan) and field.is_safe(plan, value) {
        listed.keeps(numbers, capacity.of(field.bits), value)
      }
    }
  } by {
    safe_value_is_kept(field, plan, listed, numbers, value)
  }
}

proof fn safe_value_is_kept(
  field: TypeField,
  plan: Plan,
  listed: Listed,
  numbers: [Value],
  value: Value,
) {
  require every other: Value {
    if other is :number(_) and listed.possible.has(other) { numbers.has(other) }
  }

  require listed.fits(field.listings, plan) and field.is_safe(plan, value)
  claim listed.keeps(numbers, capacity.of(field.bits), value)

  if value is :other {
    sure = Numbers { all: listed.sure.keys() }
    prove every number in sure.all { number is :number(_) and field.may_list(plan, number) }
    prove not field.is_nearly_filled_by(sure)
    prove if field.has_no_numbers(plan) { sure.all.size == 0 }
  } else {
    prove every crowd: Numbers {
      if field.is_nearly_filled_by(crowd)
          and every number in crowd.all { field.surely_lists(plan, number) } {
        crowd.all.size <= numbers.size
      }
    } by {
      pigeonhole(crowd.all, number => number, numbers)
    }
  }
}

// A narrowed field has a `when` for `other`, and a settled one has a safe value.
spec fn Plan.suits(self, line: Int, field: TypeField) -> Bool {
  if @unsettled.has(line) {
    @free.has(line) or field.surely_lists(self, :other)
  } else {
    field.is_safe(self, @setting.value(line))
  }
}

spec fn Plan.is_sound(self, fields: Map<Int, TypeField>) -> Bool {
  (every line: Int {
    if @unsettled.has(line) { fields.has(line) }
  }) and every line, field in fields { @suits(line, field) }
}

// Whether it keeps every answer that an earlier plan gave.
spec fn Plan.follows(self, earlier: Plan) -> Bool {
  every condition: Condition {
    earlier.meets(condition) is none or @meets(condition) == earlier.meets(condition)
  }
}

proof fn stays_safe(field: TypeField, plan: Plan, next: Plan) {
  require next.follows(plan)
  claim every value: Value {
    if field.surely_lists(plan, value) { field.surely_lists(next, value) }
  }

  claim every value: Value {
    if field.may_list(next, value) { field.may_list(plan, value) }
  }

  claim every value: Value {
    if field.is_safe(plan, value) { field.is_safe(next, value) }
  }
}

spec fn Plan.settled(self, line: Int, value: Value) -> Plan {
  Plan {
    ..self,
    setting: Setting { values: @setting.values.with_entry(line, value) },
    unsettled: @unsettled.without(line),
  }
}

spec fn Plan.work_left(self) -> Int { @unsettled.size() + @free.size() }

spec fn Plan.can_go_on(self, fields: Map<Int, TypeField>) -> Bool {
  any next: Plan { next.is_sound(fields) and next.work_left() < @work_left() }
}

proof fn settle(fields: Map<Int, TypeField>, plan: Plan, line: Int, value: Value) {
  require plan.is_sound(fields) and plan.unsettled.has(line)
  require plan.free.has(line) or value == zero or value is :other
  require fields.get(line) is some(own) and own.is_safe(plan, value)
  claim plan.can_go_on(fields)

  next = plan.settled(line, value)
  prove every other, field in fields { next.suits(other, field) } by {
    stays_safe(field, plan, next)
  }
}

proof fn narrow(fields: Map<Int, TypeField>, plan: Plan, line: Int) {
  require plan.is_sound(fields) and plan.unsettled.has(line) and plan.free.has(line)
  require plan.lists(fields, line, :other)
  claim plan.can_go_on(fields)

  next = Plan { ..plan, free: plan.free.without(line) }
  prove every other, field in fields { next.suits(other, field) } by {
    stays_safe(field, plan, next)
  }
}

// A run that the plan has come to gives its field a value, or narrows it.
proof fn answer(fields: Map<Int, TypeField>, plan: Plan, condition: Condition) {
  require plan.is_sound(fields)
    and plan.meets(condition) is none
    and plan.comes_to(fields, condition)
  claim plan.can_go_on(fields)

  line = condition.field.line
  if not plan.free.has(line) {
    settle(fields, plan, line, zero)
  } else if condition.value is :other {
    narrow(fields, plan, line)
  } else {
    settle(fields, plan, line, condition.value)
  }
}

// Once all of a field's listings are decided, it's known whether `other` has room.
proof fn conclude(fields: Map<Int, TypeField>, plan: Plan, line: Int, field: TypeField) {
  require plan.is_sound(fields)
    and plan.unsettled.has(line)
    and identical(fields.get(line), some(field))
  require every listing in field.listings { plan.decides(listing.around) }
  claim plan.can_go_on(fields)

  if not plan.free.has(line) {
    settle(fields, plan, line, if field.may_be_crowded(plan) { zero } else { :other })
  } else if field.has_no_numbers(plan) {
    settle(fields, plan, line, :other)
  } else {
    prove every value: Value {
      if value is :number(_) and field.may_list(plan, value) { plan.can_go_on(fields) }
    } by {
      settle(fields, plan, line, value)
    }
  }
}

spec fn earliest(lines: [Int]) -> Int {
  require lines.size > 0
  claim lines.has(result) and every line in lines { result <= line }

  if lines.size == 1 { lines[0] } else { min(lines[0], earliest(lines[1..])) }
}

proof fn one_step(fields: Map<Int, TypeField>, plan: Plan) {
  require is_in_order(fields) and plan.is_sound(fields) and not plan.unsettled.is_empty()
  claim plan.can_go_on(fields)

  line = earliest(plan.unsettled.keys())
  if fields.get(line) is some(field) {
    if field.listings.first_where(listing => not plan.decides(listing.around)) is some(listing) {
      if listing.around.first_where(condition => plan.waits_for(fields, line, condition))
          is some(condition) {
        answer(fields, plan, condition)
      }
    } else {
      conclude(fields, plan, line, field)
    }
  }
}

spec fn can_be_settled(fields: Map<Int, TypeField>) -> Bool {
  any done: Plan { done.is_sound(fields) and done.unsettled.is_empty() }
}

proof fn all_steps(fields: Map<Int, TypeField>, plan: Plan, most: Int) {
  require is_in_order(fields) and plan.is_sound(fields) and plan.work_left() <= most
  claim can_be_settled(fields)

  if not plan.unsettled.is_empty() {
    one_step(fields, plan)
    prove every next: Plan {
      if next.is_sound(fields) and next.work_left() < plan.work_left() { can_be_settled(fields) }
    } by {
      all_steps(fields, next, most - 1)
    }
  }
}

pub proof fn some_setting_is_allowed(options: Options) {
  claim any setting: Setting { options.allows_all(setting) }

  lines = SpecSet.of(options.fields.keys())
  start = Plan { setting: Setting { values: SpecMap<Int, Value>() }, unsettled: lines, free: lines }
  all_steps(options.fields, start, start.work_left())

  // `Options.of` claims to keep each value of a finished plan.
  prove every done: Plan {
    if done.is_sound(options.fields) and done.unsettled.is_empty() {
      options.allows_all(done.setting)
    }
  }
}
