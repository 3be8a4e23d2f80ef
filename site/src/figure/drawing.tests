import ../language/analysis
import ../language/sketches { Stroke }
import ./svg

fn drawn(text: Str, format: Format = Format {}) -> Drawing {
  analyzed = analysis.analyze(text)
  drawing_of(analyzed.title, analyzed.variants[0], format)
}

fn words_of(all: [Mark], wanted: Font) -> List<Text> {
  all.filter_map(mark => if mark is :words(_, _, text, font) and font == wanted {
    some(text)
  } else {
    none
  })
}

// In these, the grid begins at (34, 64) or (41, 64), a bit is 22 pixels wide and a row 42 high.
test "a box is as wide as its bits" {
  expect drawn("A: 3\nB: 5").boxes.map(box => box.area)
    == ["M100 64L100 106L34 106L34 64Z", "M210 64L210 106L100 106L100 64Z"]
}

test "a box has no wall between its rows" {
  expect drawn("pad 16\nLong: 40").boxes[1].walls
    == "M745 64L745 106M393 106L393 64M393 64L745 64M569 106L745 106"
      + "M569 106L569 148M41 148L41 106M41 106L393 106M41 148L569 148"
}

test "the halves of a split field say which of its bits they have" {
  box = drawn("pad 24\nCell: 20").boxes[1]
  expect words_of(box.marks, :label) == ["Cell", "Cell (cont.)"]
  expect words_of(box.marks, :detail) == ["[19:12]", "[11:0]"]
}

test "the margin has no number after a varying length" {
  expect words_of(drawn("A: 40\nB: any bytes\nC: 40").frame, :margin)
    == ["0", "32", ":", "A", "A+32"]
}

test "the ruler counts from either end" {
  format = Format { row_bits: 8, numbering: :lsb_first }
  expect words_of(drawn("A: 8", format: format).frame, :ruler).join("") == "76543210"
}

test "names are escaped in the file" {
  file = svg.file_of(drawn("title R&D\n<b>: 32"))
  expect file.contains(">R&amp;D</text>") and file.contains(">&lt;b&gt;</text>")
}

test "no text runs off the drawing" (strokes: List<Stroke>, format: Format, letters: u8) {
  name = "N".repeat(Int(letters) + 1)
  picture = drawn("title {name}\n{name}: 1\n{sketches.text_of(strokes)}", format: format)
  for mark in picture.marks() {
    :words(x, y, text, font) = mark else continue
    width = font.pixels_for(text.size)
    left = x - match font.align {
      "start" => 0
      "middle" => width / 2
      else => width
    }

    expect 0 <= left and left + width <= picture.width and font.size <= y <= picture.height
  }
}

fn paths_of(all: [Mark], wanted: marks.Paint) -> List<Text> {
  all.filter_map(mark => if mark is :path(outline, paint) and paint == wanted {
    some(outline)
  } else {
    none
  })
}

test "a pin marks its box's corner, in red if it has moved" {
  picture = drawn("A: 3 @ 0\nB: 5 @ 4")
  expect paths_of(picture.boxes[0].marks, :pin) == ["M34 64L44 64L34 74Z"]
  expect paths_of(picture.boxes[1].marks, :moved_pin) == ["M100 64L110 64L100 74Z"]
  expect paths_of(picture.frame, :moved_wall) == [picture.boxes[1].walls]
}

test "a length that varies has a torn side" {
  expect drawn("A: 8\nB: any bits").boxes[1].area.starts_with("M738 64L734 69L738 74L734 79")
}

test "a bracket runs from a group's entry to the row for the others, outside any inner one" {
  picture = drawn("N: 8\nrepeat A * N\n  X: 8\n  repeat B * N\n    Y: 8")
  expect paths_of(picture.frame, :wall)[1..]
    == ["M746 150L751 150L751 230L746 230", "M755 108L760 108L760 272L755 272"]
}
