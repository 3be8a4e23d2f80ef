import ./analysis { analyze }

test "a message that is too large has a finding and no variants" {
  expect analyze("repeat Sample * 1000\n  I: 9\n  Q: 9").variants[0].layout.end().text() == "18000"
  for text in [
    "repeat Sample * 1001\n  I: 9\n  Q: 9",
    "repeat A * 9999999999999\n  repeat B * 9999999999999\n    I: 9",
    "F: 1\nwhen F = 1\n\n".repeat(8),
    "A line from some other file\n".repeat(2001),
  ] {
    analysis = analyze(text)
    expect analysis.variants.is_empty() and analysis.findings.size == 1
  }
}

fn filler(boxes: Int) -> Text { "repeat Filler * {boxes}\n  F: 8" }

test "how much each kind of line counts toward the limit" {
  (text, boxes) = each(
    ("title None\n# Nor this\n", 0),
    ("A: 8\npad 0\npad to 16\nalign 8\nOops", 5),
    ("T: 8\nwhen T = 1\n  A: 8\nwhen T = 2\n  B: 8", 5),
    ("repeat G * any\n  A: 8\n  B: 8", 4),
    ("repeat G * 10\n  T: 8\n  when T = 1\n    A: 8", 30),
  )
  expect not analyze("{text}\n{filler(2000 - boxes)}").variants.is_empty()
  expect analyze("{text}\n{filler(2001 - boxes)}").variants.is_empty()
}

test "a line counts once toward the limit, however many variants share it" {
  set_time_limit(120s)
  flags = "F: 1\nwhen F = 1\n\n".repeat(7)
  expect analyze(flags + filler(1986)).variants.map(variant => variant.layout.pieces.size)
    == List.filled(128, 1993)
  expect analyze(flags + filler(1987)).variants.is_empty()
}
