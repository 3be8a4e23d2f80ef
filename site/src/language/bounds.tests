import ./analysis

// For each variant.
fn least_in(text: Str) -> List<Text> {
  analysis.analyze(text).variants.map(variant => {
    variant.bounds.least
      .map((_, least) => "{least.counter.name}{least.counter.indexes} {least.value}")
      .join(", ")
  })
}

fn findings_by_variant(text: Str) -> List<Text> {
  analysis.analyze(text).findings.map(finding => {
    "{finding.line} in {finding.variants.map(index => "{index}").join(" ")}: {finding.message}"
  })
}

test "a field's least value is that of its strictest line" {
  expect least_in("N: 8\nD: N + 1 bytes\nE: N bytes") == [""]
  expect least_in("N: 8\nD: N - 2 bytes\nE: 2 * N - 9\nrepeat G * N - 3\n  X: 8") == ["N 5"]
  expect least_in("N: 8\nM: 8\nD: M - 1 bits\nrepeat G * N - 3\n  X: 8") == ["N 3, M 1"]
  expect least_in("N: 8\nT: 1\nwhen T = 1\n  D: N - 4 bytes") == ["N 4", ""]
}

test "an until needs room for the fixed lengths that it covers, and for nothing else" {
  (covered, least) = each(
    ("pad 3\nalign 16", "N 16"),
    ("repeat G * 3\n  X: 4\n  V: N + 9 bits", "N 20"),
    ("V: any bytes\nX: 3\nalign 8\nalign 32", "N 16"),
    ("repeat G * N + 1\n  X: 4\n  repeat H * any\n    Y: 4\n  Z: 4\nW: 1", "N 9"),
    ("Oops\nX: 1", "N 9"),
  )
  expect least_in("N: 8\n{covered}\npad until N bits") == [least]
}

test "an until in an entry covers what the entry has" {
  expect least_in(
    "repeat G * any\n  T: 8\n  N: 8\n  when T = 1\n    X: 8\n  V: until N bytes from T"
  ) == ["N[i] 3", "N[i] 2"]
  expect least_in("pad 8\nrepeat G * 2\n  N: 8\n  align 32\n  V: until N * 32 - 8 from N")
    == ["N[0] 1, N[1] 2"]
  expect least_in("N: 8\nrepeat G * until N bytes\n  X: 32") == ["N 1"]
}

test "a line is a problem if its field is too narrow for it" {
  expect findings_by_variant("N: 2\nD: N - 3 bytes\nE: N - 4 bytes\nF: N - 5 bytes") == [
    "3 in 0: This needs N to be at least 4, but 2 bits can't hold that.",
    "4 in 0: This needs N to be at least 5, but 2 bits can't hold that.",
  ]
  expect findings_by_variant("N: 64\nM: 500\nD: N - 1048576 bits\nE: M - 1 bits").is_empty()
  expect findings_by_variant("N:\nD: N - 9 bytes").size == 1
}

test "a line is a problem in a variant that gives its field too little" {
  expect findings_by_variant("N: 8\nD: N - 2 bytes\nwhen N = 1\nwhen N = 2\nwhen N = other")
    == ["2 in 0: This needs N to be at least 2, but it's 1."]
  expect findings_by_variant("N: 2\nD: N - 2 bytes\nwhen N = 2\nwhen N = 3\nwhen N = other")
    == ["2 in 2: This needs N to be at least 2, but no other value is over 1."]
  expect findings_by_variant("N: 2\nD: N - 2 bytes\nwhen N = 3").is_empty()
}

test "a line with several boxes is one problem in each variant" {
  expect findings_by_variant("T: 1\nwhen T = 1\n  repeat G * 3\n    N: 1\n    D: N - 2 bytes")
    == ["5 in 0: This needs N to be at least 2, but 1 bit can't hold that."]
}
