// Paints a drawing as a PNG, which is what word processors and wikis take from the clipboard.
import browser
import ../figure/drawing { Drawing }
import ../figure/marks { Mark, font_family }

// Twice the size on the screen stays sharp in print.
const scale = 2

// It fails if the drawing is taller than a canvas can be.
pub fn png_of(drawing: Drawing) -> Blob fails BrowserError {
  canvas = OffscreenCanvas(drawing.width * scale, drawing.height * scale)
  pen = canvas.get_context("2d") else panic("a new canvas has a 2D context")
  pen.scale(scale, scale)
  pen.fill_style = "#ffffff"
  pen.fill_rect(0, 0, drawing.width, drawing.height)
  pen.line_cap = :square
  for mark in drawing.marks() { paint(pen, mark) }
  await canvas.convert_to_blob(type: "image/png")
}

fn paint(pen: OffscreenCanvasRenderingContext2D, mark: Mark) {
  match mark {
    :path(outline, ink) if ink.stroke == "none" => {
      pen.fill_style = ink.fill
      pen.fill(Path2D(outline))
    }
    :path(outline, ink) => {
      pen.stroke_style = ink.stroke
      pen.line_width = ink.width
      pen.stroke(Path2D(outline))
    }
    :words(x, y, text, font) => {
      pen.font = "{font.weight} {font.size}px {font_family}"
      pen.fill_style = font.color
      pen.text_align = match font.align {
        "middle" => :center
        "end" => :end
        else => :start
      }

      pen.fill_text(text, x, y)
    }
  }
}
