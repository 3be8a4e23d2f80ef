// The text is saved before it's analyzed, so one that hung the page would hang it at each reload
// too, with the draft out of reach.
import tasks
import ./analysis

// It's several times what the largest message that's accepted needs.
const allowance = tasks.Limits { cpu: :total(5s), memory: 512 << 20 }

fn variant_count(text: Text) -> Int {
  tasks.isolated(limits: allowance, () => analysis.analyze(text).variants.size)
}

fn whens(margin: Str, count: Size) -> Text {
  List.filled_by(count, value => "{margin}when T = {value}\n").join("")
}

test "blocks for other, one inside the next, are laid out at once" {
  nested = List.filled_by(5, depth => "{" ".repeat(depth + 1)}when T = other\n").join("")
  expect variant_count("repeat G * any\n T: 8\n{nested}      X: 8\n{whens(" ", 100)}") == 101
}

test "far too many variants are refused at once" {
  flags = "F: 1\nwhen F = 1\n".repeat(7)
  inner = " G: 1\n when G = 1\n".repeat(7)
  expect variant_count("{flags}T: 8\nwhen T = other\n{inner}X: 8\n{whens("", 100)}") == 0
}
