// A drawing is only paths and lines of text. That keeps the three things that show one, which are
// the page, the SVG file and the PNG, small enough to agree.

// Every character of these fonts is at most this share of the font's size across, so a label that
// fits here still fits in whatever document the figure is pasted into.
pub const font_family: Literal = "Menlo, Consolas, 'DejaVu Sans Mono', 'Liberation Mono', monospace"
const character_share = 0.605

pub table Paint | fill: Literal | stroke: Literal | width: F64 {
  blank         | "#ffffff"     | "none"          | 0.0
  common        | "#eef2f7"     | "none"          | 0.0
  type_field    | "#fdeab5"     | "none"          | 0.0
  variant       | "#d7ebfb"     | "none"          | 0.0
  group         | "#d8f2e2"     | "none"          | 0.0
  trouble       | "#fde0dd"     | "none"          | 0.0
  hatching      | "none"        | "#c9d0da"       | 1.0
  tick          | "none"        | "#8793a5"       | 1.0
  wall          | "none"        | "#1e2a3b"       | 1.2
  pin           | "#1e2a3b"     | "none"          | 0.0
  moved_pin     | "#c02a1d"     | "none"          | 0.0
  moved_wall    | "none"        | "#c02a1d"       | 2.4
}

pub table Font | size: Int | color: Literal | weight: Int | align: Literal {
  title        | 16        | "#1e2a3b"      | 700         | "start"
  subtitle     | 12        | "#526075"      | 400         | "start"
  ruler        | 10        | "#526075"      | 400         | "middle"
  margin       | 11        | "#526075"      | 400         | "end"
  label        | 12        | "#1e2a3b"      | 400         | "middle"
  detail       | 10        | "#526075"      | 400         | "middle"
  marker       | 12        | "#1e2a3b"      | 700         | "middle"
  key_marker   | 12        | "#1e2a3b"      | 700         | "end"
  key          | 12        | "#1e2a3b"      | 400         | "start"
  legend       | 12        | "#526075"      | 400         | "start"
  warning      | 12        | "#c02a1d"      | 700         | "start"
}

pub fn Font.character_width(self) -> F64 { F64(@size) * character_share }

pub fn Font.characters_in(self, pixels: Int) -> Int {
  (F64(pixels) / @character_width()).floor().to_int() else panic("a width is a plain number")
}

pub fn Font.pixels_for(self, characters: Int) -> Int {
  (F64(characters) * @character_width()).ceil().to_int() else panic("a width is a plain number")
}

// `y` is the baseline of the text.
pub type Mark = path(outline: Text, paint: Paint) | words(x: Int, y: Int, text: Text, font: Font)

pub type Point = (Int, Int)

pub fn line_through(points: [Point]) -> Text { "M{points.map(((x, y)) => "{x} {y}").join("L")}" }

pub fn shape_through(points: [Point]) -> Text { "{line_through(points)}Z" }
