// The text is saved before it's analyzed, so one that hung the page would hang it at each reload
// too, with the draft out of reach.
import tasks
import ./analysis
import ./variants

// It's over twice what 128 variants of 2,000 pinned fields need.
const allowance = tasks.Limits { cpu: :total(5s), memory: 512 << 20 }

fn variant_count(text: Text) -> Int {
  tasks.isolated(limits: allowance, () => analysis.analyze(text).variants.size)
}

// They make the most variants that there can be.
fn flags(indent: Str) -> Text { "{indent}F: 1\n{indent}when F = 1\n\n".repeat(7) }

fn whens(indent: Str, count: Size) -> Text {
  List.filled_by(count, value => "{indent}when T = {value}\n").join("")
}

test "blocks for other, one inside the next, are laid out at once" {
  nested = List.filled_by(5, depth => "{" ".repeat(depth + 1)}when T = other\n").join("")
  expect variant_count("repeat G * any\n T: 8\n{nested}      X: 8\n{whens(" ", 100)}") == 101
}

test "far too many variants are refused at once" {
  expect variant_count("{flags("")}T: 8\nwhen T = other\n{flags(" ")}X: 8\n{whens("", 100)}") == 0
}

test "a file of some other kind, and a very long sum, are read at once" {
  log = List.filled_by(5000, i => "event {i}: done on 2027-01-09 by user{i}\n").join("")
  expect variant_count(log) == 0
  expect variant_count("N: 8\nD: N{" + 1 - 1".repeat(20_000)} bits") == 1
}

// The lines that open a block.
table Opening   | lines: Str {
  counted_group | "repeat G * any"
  summed_group  | "align 1024|pad 3|repeat G * 2 * T + 1"
  until_group   | "L: 8|align 1024|repeat G * until L bytes from L"
  fixed_group   | "repeat G * 2"
  aligned_group | "align 1024|repeat G * any"
  other         | "when T = other"
  listed        | "when T = 1"
  own_type      | "U: 8|when U = 1|when U = other"
}

// Blocks as deep as they may go, around a type field with as many values as it may have.
data Tower { around: Opening?, inside: [Opening; 5], flags_above: Bool, flags_inside: Bool }

fn Tower.text(self) -> Text {
  var text = if @flags_above { flags("") } else { "" }
  text.add("T: 8\n")
  if @around is some(opening) { text.add("{opening.lines.replace("|", "\n")}\n T: 8\n") }
  base = if @around is none { 0 } else { 1 }
  for depth, opening in @inside {
    for line in opening.lines.split('|') { text.add("{" ".repeat(base + depth)}{line}\n") }
  }

  innermost = " ".repeat(base + 5)
  if @flags_inside { text.add(flags(innermost)) }
  "{text}{innermost}X: 3\n{" ".repeat(base)}Y: 8\n{whens(" ".repeat(base), 100)}"
}

test "any tower of blocks is laid out or refused at once" (tower: Tower) {
  expect variant_count(tower.text()) <= variants.most_variants
}
