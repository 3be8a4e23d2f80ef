pub fn findings_in(text: Str) -> List<Text> {
  analyze(text).findings.map(finding => "{finding.line}: {finding.message}")
}

test "a pin is checked in every variant" {
  analysis = analyze("""
    Type: 8
    when Type = 1
      ID: 8
    when Type = 2
      ID: 4
    when Type = 3
    when Type = 4
      ID: 4
    CRC: 8 @ 16
    """)
  expect analysis.findings.map(finding => (finding.line, finding.variants))
    == [(9, [1, 3]), (9, [2])]
}

test "a pin in a group is about its first entry" {
  expect findings_in("ID: 8\nrepeat Port * 3\n  Gain: 8 @ 8").is_empty()
  expect findings_in("ID: 7\nrepeat Port * 3\n  Gain: 8 @ 8").size == 1
  expect findings_in("N: 8\nrepeat Port * N\n  Gain: 8 @ 8").is_empty()
  expect findings_in("N: 7\nrepeat Port * N\n  Gain: 8 @ 8").size == 1
}

test "a pin is about the first entry of every group around it" {
  nested = "N: 8\nrepeat Cell * N\n  M: 8\n  repeat Beam * M\n    repeat Tap * 2\n      W: 4 @ "
  expect findings_in("{nested}16").is_empty()
  expect findings_in("{nested}20") == [
    "6: Cell[0].Beam[0].Tap[0].W is pinned at bit 20, but would start at bit 16, 4 bits earlier.",
  ]
}

test "padding that varies from entry to entry is known in the first" {
  expect findings_in("N: 8\nrepeat Cell * N\n  align 32\n  ID: 4 @ 32").is_empty()

  // Whether the ports come out even depends on where their cell starts.
  expect findings_in("""
    N: 16
    repeat Cell * N
      repeat Port * 2
        M: 4
        when M = 1
          X: 8
        align 16
      ID: 1 @ 48
    """)
    .is_empty()
}

test "a block that no variant can reach is reported" {
  expect findings_in("T: 4\nwhen T = 1\n  when T = 2\n    ID: 8")
    == ["3: No variant has this block."]
}

test "a title may have a colon, and a field may begin with Title" {
  analyzed = analyze("title length: 8\nTitle length: 8")
  expect analyzed.title == "length: 8" and analyzed.findings.is_empty()
  expect analyzed.variants[0].layout.end().text() == "8"
}

test "a second title is a mistake" {
  text = "title One\ntitle Two\nID: 8"
  expect findings_in(text) == ["2: The message already has a title."]
  expect analyze(text).title == "One"
  expect analyze(text).variants[0].layout.pieces.last()?.start.text() == "A"
}
