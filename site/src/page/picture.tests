// Holds the PNG's pixels to the drawing, as the browser has laid that out on the page.
import test_tabs { BrowserTab, becomes_true, css }
import ./bitmap { Bitmap }
import ./steps { open_with }

with test_tabs

const dark = "#1e2a3b"
const gray = "#526075"
const red = "#c02a1d"

// In the PNG's pixels.
data Area { left: Int, top: Int, right: Int, bottom: Int }

fn Area.inset(self, by: Int) -> Area {
  Area { left: @left + by, top: @top + by, right: @right - by, bottom: @bottom - by }
}

fn Area.holds(self, other: Area) -> Bool {
  @left <= other.left and other.right <= @right and @top <= other.top and other.bottom <= @bottom
}

data Export { tab: BrowserTab, png: Bitmap }

fn Export.new(text: Str, margin: Str = "Bits") -> Export {
  tab = open_with(text)
  tab.type("Margin", margin)
  steps.export(tab, "Download PNG")
  expect becomes_true(5s, () => tab.downloads().size == 1)
  Export { tab, png: Bitmap(tab.downloads()[0].body) }
}

// Where the PNG should have each of the drawing's elements that match.
fn Export.areas_of(self, selector: Str) -> List<Area> {
  whole = @tab.bounding_box(css(".diagram"))
  @tab.bounding_boxes(css(".diagram {selector}")).map(found => {
    (x, y) = (found.x - whole.x, found.y - whole.y)
    edges = [x, y, x + found.width, y + found.height].map(edge => {
      (edge * F64(@png.width) / whole.width).round().to_int() else panic("it's on the screen")
    })

    Area { left: edges[0], top: edges[1], right: edges[2], bottom: edges[3] }
  })
}

fn Export.part_of(self, box: Str, selector: Str) -> Area {
  @areas_of(".box[aria-label='{box}'] {selector}")[0]
}

// The least area that has all of this one's pixels of some color.
fn Export.ink_in(self, area: Area, color: Str) -> Area? {
  var xs = List<Int>(), ys = List<Int>()
  for y in area.top..area.bottom {
    for x in area.left..area.right {
      if not @png.is_inked(x, y, color) { continue }
      xs.push(x)
      ys.push(y)
    }
  }

  Area { left: try xs.min(), top: try ys.min(), right: try xs.max(), bottom: try ys.max() }
}

// Ink has to come within half a character of each end of the words.
fn Export.has_words(self, words: Area, color: Str) -> Bool {
  ink = @ink_in(words, color) else return false
  ink.left - words.left <= 8 and words.right - ink.right <= 8
}

// The colors along a box's left, top, right and bottom, away from its corners.
fn Export.walls_of(self, name: Str) -> List<Text> {
  box = @part_of(name, "path")
  Area { left, top, right, bottom } = box.inset(4)
  [
    List.filled_by(bottom - top, i => @png.color_at(box.left, top + i)),
    List.filled_by(right - left, i => @png.color_at(left + i, box.top)),
    List.filled_by(bottom - top, i => @png.color_at(box.right, top + i)),
    List.filled_by(right - left, i => @png.color_at(left + i, box.bottom)),
  ].map(colors => Set.of(colors).map(color => color).join(" and "))
}

const moved_crc = "ID: 4\nCRC: 8 @ 8"

test "the PNG has each label inside its own box" {
  export = Export(moved_crc)
  for name in ["ID", "CRC"] {
    label = export.part_of(name, ".font-label")
    inside = export.part_of(name, "path").inset(4)
    expect export.ink_in(inside, dark) is some(ink) and label.holds(ink)
    expect export.has_words(label, dark)
  }
}

test "the PNG has the walls where the drawing has them, and a flagged box in red" {
  export = Export(moved_crc)
  expect export.walls_of("ID") == [dark, dark, red, dark]
  expect export.walls_of("CRC") == [red, red, red, red]

  (id, crc) = (export.part_of("ID", "path"), export.part_of("CRC", "path"))
  expect export.png.color_at(id.left + 8, id.bottom - 8) == "#eef2f7"
  expect export.png.color_at(crc.left + 8, crc.bottom - 8) == "#fde0dd"
  expect export.png.color_at(crc.left + 6, crc.top + 6) == red
  expect export.png.color_at(crc.right + 8, crc.bottom - 8) == "#ffffff"
}

test "the PNG has the title, the variant's heading, the numbers and the warning" {
  export = Export("title Cell Control\nT: 4\nwhen T = 1: Setup\n  CRC: 8 @ 8")
  for (font, color) in [
    ("title", dark),
    ("subtitle", gray),
    ("ruler", gray),
    ("margin", gray),
    ("detail", gray),
    ("warning", red),
  ] {
    for words in export.areas_of(".font-{font}") {
      expect (font, export.has_words(words, color)) == (font, true)
    }
  }
}

test "the PNG has the margin's octets and their heading" {
  export = Export("Key: 100 bytes", margin: "Octets")
  expect export.tab.texts(css(".font-margin")) == ["Octet", "1", ":", "97"]
  for i, words in export.areas_of(".font-margin") {
    expect (i, export.has_words(words, gray)) == (i, true)
  }
}
