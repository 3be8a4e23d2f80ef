// What a description means: where its fields are in a real message. This is only for the proofs,
// which hold the variants, the lengths of groups, the layouts and the flags to it.
import ./message { Choice, Group, Item, Value }
import ./options { Options, Setting }
import ./pick { Pick }

part proofs/wire

// Which entry of the groups around a line is being sent. Each one after the first has type fields
// of its own, which are those below the group's line.
pub spec type Entry = first | later(outer: Entry, line: Int, start: Int)

// A message. It has any number at all for each line and offset, which decides a count or a length,
// and any value for each type field of each entry. Entries have no end, so those that it doesn't
// list all have the usual values.
pub spec data Wire {
  numbers: SpecMap<(Int, Int), Int>,
  values: SpecMap<(Int, Entry), Value>,
  usual: Setting,
  entry: Entry = :first,
}

spec fn Wire.number(self, line: Int, at: Int) -> Int {
  claim result >= 0

  max(@numbers.get((line, at)) else 0, 0)
}

// The entry that a type field belongs to, going by just the groups that begin above it.
spec fn owner(entry: Entry, line: Int) -> Entry {
  match entry {
    :first => :first
    :later(outer, group_line, start) if line > group_line =>
      :later(owner(outer, group_line), group_line, start)
    :later(outer, _, _) => owner(outer, line)
  }
}

pub spec fn Wire.value(self, line: Int) -> Value {
  @values.get((line, owner(@entry, line))) else @usual.value(line)
}

spec fn Wire.has(self, picks: [Pick]) -> Bool {
  every pick in picks { @value(pick.field.line) == pick.value }
}

// Whether each type field has one of the values that the others leave it.
spec fn Wire.keeps_to(self, options: Options) -> Bool {
  opaque
  every picks: List<Pick> {
    every line: Int {
      if @has(picks) { options.allows(line, @value(line), picks) }
    }
  }
}

// A message is a real one if that's so in every entry.
spec fn Wire.is_real(self, options: Options) -> Bool {
  every entry: Entry { Wire { ..self, entry }.keeps_to(options) }
}

// Whether it's a real message that has these values in its type fields.
pub spec fn Wire.takes(self, options: Options, picks: [Pick]) -> Bool {
  @is_real(options) and @has(picks)
}

// The block for the field's value, or else the one for `other`.
pub spec fn Wire.case_in(self, choice: Choice) -> Int? {
  claim if result is some(i) { 0 <= i < choice.cases.size }

  value = @value(choice.field.line)
  if choice.cases.find_where(case => case.value == value) is some(i) { return i }
  choice.cases.find_where(case => case.value is :other)
}

pub spec fn Wire.in_entry(self, line: Int, index: Int, start: Int) -> Wire {
  if index == 0 { self } else { Wire { ..self, entry: :later(@entry, line, start) } }
}

// Where some items end, if they start at `at`.
pub spec fn Wire.end_of(self, items: [Item], at: Int) -> Int {
  if items.size == 0 { return at }
  @item_end(items[items.size - 1], @end_of(items[..items.size - 1], at))
}

pub spec fn Wire.item_end(self, item: Item, at: Int) -> Int {
  match item.kind {
    :field(_, :fixed(bits), _) => at + bits
    :field(_, :measured(_), _) | :pad_until(_) => at + @number(item.line, at)
    :field(_, :open(unit), _) => at + unit * @number(item.line, at)
    :pad(bits) => at + bits
    :pad_to(offset) => max(at, offset)
    :align(boundary) => at + (boundary - at % boundary) % boundary
    :unreadable(_) => at + @number(item.line, at)
    :choice(choice) => if @case_in(choice) is some(i) {
      @end_of(choice.cases[i].body, at)
    } else {
      at
    }
    :repeat(group) => {
      count = if group.count is :fixed(number) { Int(number) } else { @number(item.line, at) }
      @entries_end(group, item.line, count, at)
    }
  }
}

pub spec fn Wire.entries_end(self, group: Group, line: Int, count: Int, at: Int) -> Int {
  if count <= 0 { return at }
  start = @entries_end(group, line, count - 1, at)
  @in_entry(line, count - 1, start).end_of(group.body, start)
}

// The same, if every entry takes the first one's variants, as it does in a figure.
pub spec fn Wire.alike_end(self, group: Group, count: Int, at: Int) -> Int {
  if count <= 0 { at } else { @end_of(group.body, @alike_end(group, count - 1, at)) }
}

// A field of a real message, and where it starts.
pub spec data SentField { line: Int, pin: Size?, start: Int }

// The fields among some items that start at `at`. For a group, they're those of its first entry.
pub spec fn Wire.fields_in(self, items: [Item], at: Int) -> [SentField] {
  if items.size == 0 { return [] }
  earlier = items[..items.size - 1]
  @fields_in(earlier, at) + @item_fields(items[items.size - 1], @end_of(earlier, at))
}

pub spec fn Wire.item_fields(self, item: Item, at: Int) -> [SentField] {
  match item.kind {
    :field(_, _, pin) => [SentField { line: item.line, pin, start: at }]
    :choice(choice) => if @case_in(choice) is some(i) {
      @fields_in(choice.cases[i].body, at)
    } else {
      []
    }
    :repeat(group) => @fields_in(group.body, at)
    else => []
  }
}

// Whether every `when` among these items is on a type field that's no further down than this line.
pub spec fn chooses_above(items: [Item], line: Int) -> Bool {
  every item in items { item_chooses_above(item, line) }
}

pub spec fn item_chooses_above(item: Item, line: Int) -> Bool {
  match item.kind {
    :repeat(group) => chooses_above(group.body, line)
    :choice(choice) => choice.field.line <= line
      and every case in choice.cases { chooses_above(case.body, line) }
    else => true
  }
}

// Any message, and any offset in it.
pub spec data Place { real: Wire, at: Int }
