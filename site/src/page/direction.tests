// Finds where the browser puts a right-to-left name and the number after it, from the pixels that
// change when either does.
import test_tabs { BrowserTab, becomes_true, css }
import ./bitmap { Bitmap }
import ./steps { box, copied_markdown, copied_text, description, export, key, open_with }

with test_tabs

const length = "אורך"

// It's as wide, with only its first two letters swapped.
const misspelled = "וארך"

fn message(name: Str, less: Int) -> Text { "{name}: 8\nData: {name} * 4 - {less} bytes" }

// The colors down each column of the PNG, across the words that a selector finds.
fn columns_of(tab: BrowserTab, text: Str, selector: Str) -> List<List<Text>> {
  tab.type(description, text)
  earlier = tab.downloads().size
  export(tab, "Download PNG")
  expect becomes_true(5s, () => tab.downloads().size > earlier)
  png = Bitmap(tab.downloads()[earlier].body)
  (whole, words) = (tab.bounding_box(css(".diagram")), tab.bounding_boxes(css(selector))[0])
  middle = (words.y + words.height / 2.0 - whole.y) * F64(png.width) / whole.width
  y = middle.to_int() else panic("it's on the screen")
  List.filled_by(png.width, x => List.filled_by(12, i => png.color_at(x, y - 6 + i)))
}

fn first_difference(a: [List<Text>], b: [List<Text>]) -> Int {
  List.filled_by(a.size, x => x).first_where(x => a[x] != b[x]) else panic("they differ")
}

test "in the PNG, what's taken away comes after a right-to-left name" {
  set_time_limit(120s)
  selector = each(".font-key", ".box[aria-label=Data] .font-label")
  tab = open_with("")
  usual = columns_of(tab, message(length, 2), selector)
  expect first_difference(usual, columns_of(tab, message(misspelled, 2), selector))
    < first_difference(usual, columns_of(tab, message(length, 3), selector))
}

test "the drawing, the SVG, the readout and the table set the name apart" {
  name = "\u{2068}{length}\u{2069}"
  (width, end) = ("{name} * 4 - 2 bytes", "= 8 + 32 * {name} - 16, the end of Data")
  tab = open_with(message(length, 2))
  expect tab.texts(css(".font-label")) == [name, "Data ({width})"]
  expect key(tab) == [end, "{name} is at least 1"]
  export(tab, "Download SVG")
  expect tab.downloads()[0].text().contains(">{end}</text>")

  tab.click(box("Data"))
  expect tab.texts(css(".readout .width b")) == [width]
  tab.click("Fields")
  expect tab.texts(css("tbody tr"))[1] == "Data 8 {width}"
  expect tab.texts(css(".anchor")) == ["A {end}"]
}

test "the copied text and Markdown have no invisible marks" {
  tab = open_with(message(length, 2))
  for copied in [copied_text(tab), copied_markdown(tab)] {
    expect copied.contains("A = 8 + 32 * {length} - 16, the end of Data")
    expect copied.contains("{length} * 4 - 2 bytes")
    expect copied.chars.all(c => c == '\n' or not c.is_unsafe_to_print())
  }
}
