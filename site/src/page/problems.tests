import test_tabs { css }
import ./steps { labels, margin, open_with, problems }

with test_tabs

test "a line with a mistake is drawn as a gap, and no offset after it is a number" {
  tab = open_with("Size: 32\nBody: Szie bytes\nCRC: 40")
  expect problems(tab)
    == ["Line 2 There's no field called Szie above this line, in this block or around it."]
  expect tab.texts(css(".editor .is-marked")) == ["Body", ":", "Szie", "bytes"]
  expect labels(tab)[1] == "? Body: Szie bytes" and margin(tab) == ["0", "32", "A", "A+32"]
}

test "a long list of problems is cut short" {
  set_time_limit(120s)
  tab = open_with("repeat Bit * 2\n  X: 1\n{"?\n".repeat(53)}")
  expect problems(tab)[50..] == ["And 3 more."]
}
