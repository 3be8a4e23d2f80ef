import ./language/analysis

test "no example has a problem" {
  for example in all { expect analysis.analyze(example.text).findings.is_empty() }
}
