// What the page tests share.
import test_tabs { BrowserTab, becomes_true, css, open_tab }

pub const description = "Message description"

pub const control_text = """
  title Cell Control
  Type: 8
  when Type = 1: Setup
    Cell: 16
  when Type = 2: Release
    Cause: 8
  CRC: 16
  """

pub fn open_with(text: Str) -> BrowserTab {
  tab = open_tab("/")
  tab.type(description, text)
  tab
}

pub fn set_width(tab: BrowserTab, width: Int) {
  tab.resize(width, 800)
  expect becomes_true(1s, () => tab.count(css(".stacked")) == if width <= 860 { 1 } else { 0 })
}

// Chooses from the menu under New.
pub fn start_new(tab: BrowserTab, item: Str) {
  tab.click("New")
  tab.click(item)
}

pub fn open_file(tab: BrowserTab, name: Str, contents: [u8]) {
  tab.add_file(name, "text/plain", contents)
  tab.type(css("input[type=file]"), name)
}

// Chooses from the menu of exports.
pub fn export(tab: BrowserTab, item: Str) {
  tab.click("More ways to export")
  tab.click(item)
}

pub fn copied(tab: BrowserTab) -> Text { tab.copied() else panic("nothing was copied") }

pub fn copied_text(tab: BrowserTab) -> Text {
  tab.click("Copy text")
  copied(tab)
}

pub fn copied_markdown(tab: BrowserTab) -> Text {
  export(tab, "Copy the table as Markdown")
  copied(tab)
}

// Each has its line, its words and the labels of its buttons.
pub fn problems(tab: BrowserTab) -> List<Text> { tab.texts(css(".problems li")) }

pub fn heading(tab: BrowserTab) -> Text { tab.texts(css(".font-subtitle")).join(" ") }

pub fn key(tab: BrowserTab) -> List<Text> { tab.texts(css(".font-key")) }

pub fn warnings(tab: BrowserTab) -> List<Text> { tab.texts(css(".font-warning")) }

pub fn labels(tab: BrowserTab) -> List<Text> { tab.texts(css(".font-label, .font-marker")) }

pub fn margin(tab: BrowserTab) -> List<Text> { tab.texts(css(".font-margin")) }

pub fn box(name: Str) -> Text { css(".box[aria-label=\"{name}\"]") }
