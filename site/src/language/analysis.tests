fn findings_in(text: Str) -> List<Text> {
  analyze(text).findings.map(finding => "{finding.line}: {finding.message}")
}

test "a pin is quiet until an edit above moves its field" {
  expect findings_in("Type: 8\nLength: 8 @ 8").is_empty()
  expect findings_in("Type: 9\nLength: 8 @ 8")
    == ["2: Length is pinned at bit 8, but would start at bit 9, 1 bit later."]
  expect findings_in("Type: 4\nLength: 8 @ 1 byte")
    == ["2: Length is pinned at bit 8, but would start at bit 4, 4 bits earlier."]
}

test "a pin after a variable length is flagged, even if the number happens to match" {
  expect findings_in("Name: any bytes\nID: 8\nCRC: 8 @ 8")
    == ["3: CRC is pinned at bit 8, but has no fixed offset, since the length of Name varies."]
  expect findings_in("Na\nCRC: 8 @ 0")[1]
    == "2: CRC is pinned at bit 0, which can't be checked while line 1 has a mistake."
}

test "a pin is checked in every variant" {
  analysis = analyze("""
    Type: 8
    when Type = 1
      ID: 8
    when Type = 2
      ID: 4
    when Type = 3
    when Type = 4
      ID: 4
    CRC: 8 @ 16
    """)
  expect analysis.findings.map(finding => (finding.line, finding.variants))
    == [(9, [1, 3]), (9, [2])]
}

test "a pin in a group is about its first entry" {
  expect findings_in("ID: 8\nrepeat Port * 3\n  Gain: 8 @ 8").is_empty()
  expect findings_in("ID: 7\nrepeat Port * 3\n  Gain: 8 @ 8").size == 1
  expect findings_in("N: 8\nrepeat Port * N\n  Gain: 8 @ 8").is_empty()
  expect findings_in("N: 7\nrepeat Port * N\n  Gain: 8 @ 8").size == 1
}

test "a pin is about the first entry of every group around it" {
  nested = "N: 8\nrepeat Cell * N\n  M: 8\n  repeat Beam * M\n    repeat Tap * 2\n      W: 4 @ "
  expect findings_in("{nested}16").is_empty()
  expect findings_in("{nested}20") == [
    "6: Cell[0].Beam[0].Tap[0].W is pinned at bit 20, but would start at bit 16, 4 bits earlier.",
  ]
}

test "padding that varies from entry to entry is known in the first" {
  expect findings_in("N: 8\nrepeat Cell * N\n  align 32\n  ID: 4 @ 32").is_empty()

  // Whether the ports come out even depends on where their cell starts.
  expect findings_in("""
    N: 16
    repeat Cell * N
      repeat Port * 2
        M: 4
        when M = 1
          X: 8
        align 16
      ID: 1 @ 48
    """)
    .is_empty()
}

test "a pin after a group blames the group, and one inside it blames what varies there" {
  expect findings_in("repeat G * any\n  V: any bits\n  X: 8 @ 0\nCRC: 8 @ 8") == [
    "3: G[0].X is pinned at bit 0, but has no fixed offset, since the length of G[0].V varies.",
    "4: CRC is pinned at bit 8, but has no fixed offset, since the length of G varies.",
  ]
  expect findings_in("V: any bits\nrepeat G * any\n  X: 8 @ 0")
    == ["3: G[0].X is pinned at bit 0, but has no fixed offset, since the length of V varies."]
}

test "a block that no variant can reach is reported" {
  expect findings_in("T: 4\nwhen T = 1\n  when T = 2\n    ID: 8")
    == ["3: No variant has this block."]
}

test "a message that is too large has a finding and no variants" {
  expect analyze("repeat Sample * 1000\n  I: 9\n  Q: 9").variants[0].layout.end().text() == "18000"
  for text in [
    "repeat Sample * 1001\n  I: 9\n  Q: 9",
    "repeat A * 9999999999999\n  repeat B * 9999999999999\n    I: 9",
    "F: 1\nwhen F = 1\n\n".repeat(8),
    "A line from some other file\n".repeat(2001),
  ] {
    analysis = analyze(text)
    expect analysis.variants.is_empty() and analysis.findings.size == 1
  }
}

fn filler(boxes: Int) -> Text { "repeat Filler * {boxes}\n  F: 8" }

test "how much each kind of line counts toward the limit" {
  (text, boxes) = each(
    ("title None\n# Nor this\n", 0),
    ("A: 8\npad 0\npad to 16\nalign 8\nOops", 5),
    ("T: 8\nwhen T = 1\n  A: 8\nwhen T = 2\n  B: 8", 5),
    ("repeat G * any\n  A: 8\n  B: 8", 4),
    ("repeat G * 10\n  T: 8\n  when T = 1\n    A: 8", 30),
  )
  expect not analyze("{text}\n{filler(2000 - boxes)}").variants.is_empty()
  expect analyze("{text}\n{filler(2001 - boxes)}").variants.is_empty()
}

test "a line counts once toward the limit, however many variants share it" {
  set_time_limit(120s)
  flags = "F: 1\nwhen F = 1\n\n".repeat(7)
  expect analyze(flags + filler(1986)).variants.map(variant => variant.layout.pieces.size)
    == List.filled(128, 1993)
  expect analyze(flags + filler(1987)).variants.is_empty()
}

test "a title may have a colon, and a field may begin with Title" {
  analyzed = analyze("title length: 8\nTitle length: 8")
  expect analyzed.title == "length: 8" and analyzed.findings.is_empty()
  expect analyzed.variants[0].layout.end().text() == "8"
}

test "a second title is a mistake" {
  text = "title One\ntitle Two\nID: 8"
  expect findings_in(text) == ["2: The message already has a title."]
  expect analyze(text).title == "One"
  expect analyze(text).variants[0].layout.pieces.last()?.start.text() == "A"
}
