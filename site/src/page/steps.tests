// What the page tests share.
import test_tabs { BrowserTab, css, open_tab }

pub const description = "Message description"

pub fn open_with(text: Str) -> BrowserTab {
  tab = open_tab("/")
  tab.type(description, text)
  tab
}

pub fn labels(tab: BrowserTab) -> List<Text> { tab.texts(css(".font-label, .font-marker")) }

pub fn margin(tab: BrowserTab) -> List<Text> { tab.texts(css(".font-margin")) }

pub fn box(name: Str) -> Text { css(".box[aria-label=\"{name}\"]") }
