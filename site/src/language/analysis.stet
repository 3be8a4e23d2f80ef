// Everything that follows from the text: each variant's layout, and all that's wrong in any of
// them.
import ../rules/layout { Layout, Piece }
import ../rules/pins
import ./expansion { Expanded, Expander }
import ./message { Item, Message, Problem }
import ./parser
import ./variants { Options, Pick, most_variants }

// The figure is redrawn at each keystroke, so there's a limit to how much is written out.
const most_parts = 2000

// `cases` has the line of each `when` that leads to it.
pub data Variant { picks: List<Pick>, layout: Layout, cases: List<Int> }

// A problem, and the variants that have it. There are none if it's about the text as a whole. If
// it's about a pin, `pinned` is the field as the first of those variants has it.
pub data Finding { line: Int, message: Text, variants: List<Int> = [], pinned: Piece? = none }

// A message that's too large to draw has no variants.
pub data Analysis { title: Text, variants: List<Variant>, findings: List<Finding> }

// Variants that have the same problem share a finding, which is looked up by its line and words.
type Analyst { variants: List<Variant> = [], findings: Map<(Int, Text), Finding> = Map() }

pub fn analyze(text: Str) -> Analysis {
  parsed = parser.parse(text)
  var analyst = Analyst {}
  if oversize(parsed.items) is some(problem) {
    analyst.add(problem)
  } else {
    for problem in parsed.problems { analyst.add(problem) }
    analyst.lay_out(parsed)
  }

  findings = analyst.findings.values().sorted_by(finding => finding.line)
  Analysis { title: parsed.title, variants: analyst.variants, findings }
}

pub fn Variant.name(self) -> Text { @picks.map(pick => pick.text()).join(", ") }

pub fn Variant.has_line(self, line: Int) -> Bool {
  @cases.has(line) or @layout.pieces.any(piece => piece.part.line == line)
}

fn Analyst.add(edit self, problem: Problem) {
  finding = Finding { line: problem.line, message: problem.message }
  @findings[(finding.line, finding.message)] = finding
}

fn Analyst.lay_out(edit self, parsed: Message) {
  options = Options(parsed.items)
  cases = message.choices_in(parsed.items).flat_map(choice => choice.cases.map(case => case.line))
  all_picks = options.variants(parsed.items) catch _ {
    message = "There are more than {most_variants} variants. Split this into several messages."
    return @add(Problem { line: cases.max() else 1, message })
  }

  var expander = Expander(options)
  for picks in all_picks { @add_variant(picks, expander.expand(parsed.items, picks)) }

  taken = Set.of(@variants.flat_map(variant => variant.cases))
  for line in cases {
    if not taken.has(line) {
      @add(Problem { line, message: "No variant has this block." })
    }
  }
}

fn Analyst.add_variant(edit self, picks: [Pick], take expanded: Expanded) {
  for problem in expanded.problems {
    @add_for_next_variant(Finding { line: problem.line, message: problem.message })
  }

  for piece in pins.moved(expanded.layout) {
    message = how_it_moved(piece, expanded.layout)
    @add_for_next_variant(Finding { line: piece.part.line, message, pinned: piece })
  }

  @variants.push(Variant { picks, layout: expanded.layout, cases: expanded.cases_taken })
}

fn Analyst.add_for_next_variant(edit self, finding: Finding) {
  @findings.get_or_insert((finding.line, finding.message), finding).variants.push(@variants.size)
}

fn how_it_moved(piece: Piece, layout: Layout) -> Text {
  pin = piece.part.pin else panic("only a pinned field can move")
  pinned = "{piece.part.name} is pinned at bit {pin}"
  if piece.start.is_fixed() {
    distance = (piece.start.bits - pin).abs().with_noun("bit")
    direction = if piece.start.bits > pin { "later" } else { "earlier" }
    return "{pinned}, but would start at bit {piece.start.text()}, {distance} {direction}."
  }

  cause = layout.pieces.first_where(earlier => earlier.exact_bits() is none)
    else panic("an offset is fixed until a length varies")
  match cause.part.role {
    :unreadable => "{pinned}, which can't be checked while line {cause.part.line} has a mistake."
    else => "{pinned}, but has no fixed offset, since the length of {cause.part.name} varies."
  }
}

fn oversize(items: [Item]) -> Problem? {
  var total = 0
  for item in items {
    total += part_count(item)
    if total > most_parts {
      message = "This makes over {most_parts.with_commas()} boxes. Draw a long array as one field, "
        + "or count it by a field."
      return Problem { line: item.line, message }
    }
  }

  none
}

// Counts the parts of all variants together, as far as just past the limit.
fn part_count(item: Item) -> Int {
  parts = match item.kind {
    :choice(choice) => choice.cases.sum(case => 1 + case.body.sum(inner => part_count(inner)))
    :repeat(group) => {
      entry = group.body.sum(inner => part_count(inner))
      if group.count is :fixed(count) { entry * min(count, most_parts + 1) } else { entry + 2 }
    }
    else => 1
  }

  min(parts, most_parts + 1)
}
