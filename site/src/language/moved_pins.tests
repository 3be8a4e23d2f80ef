import ./analysis { findings_in }

test "a pin is quiet until an edit above moves its field" {
  expect findings_in("Type: 8\nLength: 8 @ 8").is_empty()
  expect findings_in("Type: 9\nLength: 8 @ 8")
    == ["2: Length is pinned at bit 8, but would start at bit 9, 1 bit later."]
  expect findings_in("Type: 4\nLength: 8 @ 1 byte")
    == ["2: Length is pinned at bit 8, but would start at bit 4, 4 bits earlier."]
}

test "a pin after a variable length is flagged, even if the number happens to match" {
  expect findings_in("Name: any bytes\nID: 8\nCRC: 8 @ 8")
    == ["3: CRC is pinned at bit 8, but has no fixed offset, since the length of Name varies."]
  expect findings_in("Na\nCRC: 8 @ 0")[1]
    == "2: CRC is pinned at bit 0, which can't be checked while line 1 has a mistake."
}

test "a pin after a group blames the group, and one inside it blames what varies there" {
  expect findings_in("repeat G * any\n  V: any bits\n  X: 8 @ 0\nCRC: 8 @ 8") == [
    "3: G[0].X is pinned at bit 0, but has no fixed offset, since the length of G[0].V varies.",
    "4: CRC is pinned at bit 8, but has no fixed offset, since the length of G varies.",
  ]
  expect findings_in("V: any bits\nrepeat G * any\n  X: 8 @ 0")
    == ["3: G[0].X is pinned at bit 0, but has no fixed offset, since the length of V varies."]
}
