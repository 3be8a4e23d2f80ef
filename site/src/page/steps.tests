// What the page tests share.
import test_tabs { BrowserTab, css, open_tab }

pub const description = "Message description"

pub const control_text = """
  title Cell Control
  Type: 8
  when Type = 1: Setup
    Cell: 16
  when Type = 2: Release
    Cause: 8
  CRC: 16
  """

pub fn open_with(text: Str) -> BrowserTab {
  tab = open_tab("/")
  tab.type(description, text)
  tab
}

pub fn labels(tab: BrowserTab) -> List<Text> { tab.texts(css(".font-label, .font-marker")) }

pub fn margin(tab: BrowserTab) -> List<Text> { tab.texts(css(".font-margin")) }

pub fn box(name: Str) -> Text { css(".box[aria-label=\"{name}\"]") }
