// Everything that follows from the text: each variant's layout, and all that's wrong in any of
// them.
import ../rules/layout { Layout, Piece }
import ../rules/pins
import ./bounds { Bounds, Shortfall }
import ./box_limit
import ./expansion { Expander }
import ./message { Item, Message, Problem }
import ./moved_pins
import ./names { Names }
import ./options { Options }
import ./parser
import ./pick { Pick }
import ./variants { most_variants }
import ./wire { SentField, Wire }

part proofs/analysis

pub data Variant {
  picks: List<Pick>,
  layout: Layout,
  // The line of each `when` that it takes.
  whens: List<Int>,
  names: Names,
  // The fields that aren't at their pins, by line, as the first entry of any group has them.
  moved: Map<Int, Piece>,
  bounds: Bounds,
}

// A problem, and the variants that have it. There are none if it's about the text as a whole. If
// it's about a pin, `pinned` is the field as the first of those variants has it.
pub data Finding { line: Int, message: Text, variants: List<Int> = [], pinned: Piece? = none }

// A message that's too large to draw has no variants.
pub data Analysis {
  title: Text,
  items: List<Item>,
  variants: List<Variant>,
  findings: List<Finding>,
}

// Variants that have the same problem share a finding, which is looked up by its line and words.
type Analyst { variants: List<Variant> = [], findings: Map<(Int, Text), Finding> = Map() }
  claim every key, finding in @findings { finding.line == key.0 }
  claim every variant in @variants {
    every line, _ in variant.moved { is_reported(@findings, line) }
  }
  claim every variant in @variants {
    every line, _ in variant.bounds.shortfalls { is_reported(@findings, line) }
  }

// Whether each pinned field that a message has somewhere else has a flag on its box.
pub spec fn Variant.flags_what_moved(self, fields: [SentField]) -> Bool {
  every field in fields {
    if field.pin is some(pin) and field.start != pin {
      any piece in @layout.pieces {
        piece.part.line == field.line and @flag_on(piece) is not none
      }
    }
  }
}

// Whether each flag is for a pinned field, and any number that it gives is where that field is.
pub spec fn Variant.has_true_flags(self, fields: [SentField]) -> Bool {
  every piece in @layout.pieces {
    if @flag_on(piece) is some(judged) {
      judged.part.line == piece.part.line
        and pins.has_moved(judged)
        and any field in fields { expansion.stands_for(judged, field) }
    }
  }
}

// Whether a variant is true of every real message that has its picks.
pub spec fn Variant.is_true(self, options: Options, items: [Item]) -> Bool {
  opaque
  expansion.is_true(@layout, options, items, @picks) and every real: Wire {
    if real.takes(options, @picks) {
      @flags_what_moved(real.fields_in(items, 0)) and @has_true_flags(real.fields_in(items, 0))
    }
  }
}

pub fn analyze(text: Str) -> Analysis {
  spec items = parser.parse(text).items
  spec options = Options(items)
  claim identical(result.items, items)

  // Unless it's too large to draw, every real message is one of the variants, which is true of it.
  claim result.variants.is_empty()
    or variants.covers(options, [], result.variants.map(variant => variant.picks))
  claim every variant in result.variants { variant.is_true(options, items) }

  // A message that's refused has had no pin checked, so it's never said to have no problems.
  claim if result.variants.is_empty() { not result.findings.is_empty() }

  // A field that's flagged in any variant is among the problems.
  claim every variant in result.variants {
    every piece in variant.layout.pieces {
      variant.flag_on(piece) is none
        or any finding in result.findings { finding.line == piece.part.line }
    }
  }

  // So is a line that needs more than its field can be.
  claim every variant in result.variants {
    every line, _ in variant.bounds.shortfalls {
      any finding in result.findings { finding.line == line }
    }
  }

  parsed = parser.parse(text)
  var analyst = Analyst {}
  if box_limit.problem_with(parsed.items) is some(problem) {
    analyst.add(problem)
  } else {
    for problem in parsed.problems { analyst.add(problem) }
    analyst.lay_out(parsed)
  }

  findings = analyst.findings.values().sorted_by(finding => finding.line)
  Analysis { title: parsed.title, items: parsed.items, variants: analyst.variants, findings }
}

// The offset at which a box can be pinned. A pin in a group is about the first entry, so the others
// can't be given one.
pub fn Analysis.pin_for(self, variant: Variant, piece: Piece) -> Size? {
  if not piece.part.is_first_box { return none }
  if piece.start.is_fixed() { piece.start.bits } else { @first_offset(variant, piece.part.line) }
}

// Where a line's field is in the first entry of each group around it, if that's a fixed number.
// It's only worked out when it's asked for, since it takes a layout of its own.
fn Analysis.first_offset(self, variant: Variant, line: Int) -> Size? {
  // Every real message of the variant has the field there.
  claim every real: Wire {
    if result is some(offset) and real.takes(Options(@items), variant.picks) {
      any field in real.fields_in(@items, 0) { field.line == line and field.start == offset }
    }
  }

  options = Options(@items)
  var expander = Expander(options)
  firsts = expander.first_entries(@items, variant.picks)
  first =
    try firsts.pieces.first_where(piece => piece.part.is_first_box and piece.part.line == line)
  if first.start.is_fixed() { first.start.bits } else { none }
}

// Such as "Setup (Type = 1), Flag = other".
pub fn Variant.name(self) -> Text { @name_with(name => name) }

pub fn Variant.name_with(self, shown: fn(Str) -> Text) -> Text {
  @picks.map(pick => @names.full_with(pick, shown)).join(", ")
}

// Such as "Setup Flag = other", for the name of a file.
pub fn Variant.short_name(self) -> Text { @picks.map(pick => @names.short(pick)).join(" ") }

pub fn Variant.has_line(self, line: Int) -> Bool {
  @whens.has(line) or @layout.pieces.any(piece => piece.part.line == line)
}

// If a piece of the layout is to be flagged, this is its field as the pin was judged.
pub fn Variant.flag_on(self, piece: Piece) -> read Piece? {
  if piece.part.pin is none { none } else { @moved.get(piece.part.line) }
}

fn Analyst.add(edit self, problem: Problem) {
  finding = Finding { line: problem.line, message: problem.message }
  @findings[(finding.line, finding.message)] = finding
}

fn Analyst.lay_out(edit self, parsed: Message) {
  proved require @variants.is_empty()
  claim if @variants.is_empty() { @findings.size > 0 }
  claim @variants.is_empty()
    or variants.covers(Options(parsed.items), [], @variants.map(variant => variant.picks))
  claim every variant in @variants { variant.is_true(Options(parsed.items), parsed.items) }

  options = Options(parsed.items)
  cases = message.choices_in(parsed.items).flat_map(choice => choice.cases.map(case => case.line))
  all_picks = variants.of(options, parsed.items) catch _ {
    message = "There are more than {most_variants} variants. Split this into several messages."
    return @add(Problem { line: cases.max() else 1, message })
  }

  var expander = Expander(options)
  for i, picks in all_picks {
    invariant @variants.map(variant => variant.picks) == all_picks[..i]

    @add_variant(parsed.items, picks, edit expander)
  }

  taken = Set.of(@variants.flat_map(variant => variant.whens))
  for line in cases {
    if not taken.has(line) {
      @add(Problem { line, message: "No variant has this block." })
    }
  }
}

fn Analyst.add_variant(edit self, items: [Item], picks: [Pick], edit expander: Expander) {
  claim @variants.size == old @variants.size + 1
  claim @variants == old @variants + [@variants[old @variants.size]]
  claim @variants[old @variants.size].picks == picks
  claim @variants[old @variants.size].is_true(expander.lengths.options, items)

  expanded = expander.expand(items, picks)
  for problem in expanded.problems {
    @add_for_next_variant(Finding { line: problem.line, message: problem.message })
  }

  // A fixed offset has no folded group before it or around it, so it's the first entry's already.
  judged = if pins_are_fixed(expanded.layout) {
    expanded.layout
  } else {
    expander.first_entries(items, picks)
  }

  limits = bounds.of(expanded.layout, expander.lengths.options, picks)
  @report_shortfalls(limits.shortfalls)
  moved = @judge_pins(judged)
  variant = Variant {
    picks,
    layout: expanded.layout,
    whens: expanded.whens,
    names: expanded.names,
    moved,
    bounds: limits,
  }

  proof flags_are_true(variant, judged, expander.lengths.options, items)
  @variants.push(variant)
}

fn Analyst.report_shortfalls(edit self, shortfalls: Map<Int, Shortfall>) {
  claim every line, _ in shortfalls { is_reported(@findings, line) }

  for line, Shortfall { need, obstacle } in shortfalls {
    invariant every done, _ in shortfalls { _rest.has(done) or is_reported(@findings, done) }

    message = "This needs {need.counter.name} to be at least {need.least}, but {obstacle}."
    @add_for_next_variant(Finding { line, message })
  }
}

fn pins_are_fixed(layout: Layout) -> Bool {
  layout.pieces.all(piece => piece.part.pin is none or piece.start.is_fixed())
}

fn Analyst.judge_pins(edit self, first_entries: Layout) -> Map<Int, Piece> {
  // No pin is flagged only because its entry is drawn to stand for any.
  proved require expansion.skips_no_entries(first_entries)
    or every piece in first_entries.pieces { piece.part.pin is none or piece.start.is_fixed() }
  claim has_just_the_moved(result, first_entries)
  claim every line, _ in result { is_reported(@findings, line) }
  claim every key, _ in old @findings { @findings.has(key) }

  var moved = Map<Int, Piece>()
  causes = moved_pins.causes_of_letters(first_entries)
  found = pins.moved(first_entries)
  for i, piece in found {
    invariant every line, judged in moved { found.has(judged) and judged.part.line == line }
    invariant every done in found[..i] { moved.has(done.part.line) }
    invariant every line, _ in moved { is_reported(@findings, line) }

    message = moved_pins.how_it_moved(piece, causes)
    @add_for_next_variant(Finding { line: piece.part.line, message, pinned: piece })
    moved[piece.part.line] = piece
  }

  moved
}

fn Analyst.add_for_next_variant(edit self, finding: Finding) {
  @findings.get_or_insert((finding.line, finding.message), finding).variants.push(@variants.size)
}
