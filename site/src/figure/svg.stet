// Writes a drawing as an SVG file that needs nothing else to be shown.
import markup
import ./drawing { Drawing }
import ./marks { Mark, font_family }

pub fn file_of(drawing: Drawing) -> Text {
  (width, height) = (drawing.width, drawing.height)
  elements = drawing.marks().map(mark => element_for(mark))
  file: Html = """
    <svg xmlns="http://www.w3.org/2000/svg" width="{width}" height="{height}" viewBox="0 0 {width} {height}" font-family="{font_family}" stroke-linecap="square">
    <rect width="{width}" height="{height}" fill="#ffffff"></rect>
    {elements}</svg>

    """
  file.xml()
}

fn element_for(mark: Mark) -> Html {
  match mark {
    :path(outline, paint) => """
      <path d="{outline}" fill="{paint.fill}" stroke="{paint.stroke}" stroke-width="{paint.width}"></path>

      """
    :words(x, y, text, font) => """
      <text x="{x}" y="{y}" font-size="{font.size}" font-weight="{font.weight}" fill="{font.color}" text-anchor="{font.align}">{text}</text>

      """
  }
}
