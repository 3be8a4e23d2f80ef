import test_tabs { css, open_tab }
import ../language/analysis

test "every sample can be typed as it stands" {
  for topic in topics { expect analysis.analyze(topic.sample).findings.is_empty() }
}

test "the sheet opens and closes" with test_tabs {
  tab = open_tab("/")
  tab.click("Notation")
  expect tab.count(css("dialog section")) == 8
  tab.click("Close")
  expect tab.count(css("dialog")) == 0
}
