// The drawing, on its sheet of paper.
import ../figure/drawing
import ../figure/marks { Mark, font_family }
import ../language/analysis { Variant }
import ./draft

pub view Diagram(variant: Variant) {
  live picture = drawing.drawing_of(draft.analyzed.title, variant, draft.format)

  <svg
    class="diagram"
    viewBox="0 0 {@picture.width} {@picture.height}"
    style.max-width="{@picture.width * 5 / 4}px"
    style.min-width="{@picture.width * 3 / 4}px"
    font-family={font_family}
    stroke-linecap="square"
    role="group"
    aria-label="Drawing"
  >
    for box in @picture.boxes key box.piece { <g class="box"><Marks marks={box.marks}/></g> }
    for i, line in @picture.key key i { <g class="key-line"><Marks marks={line.marks}/></g> }
    <g class="frame"><Marks marks={@picture.frame}/></g>
  </svg>
}

view Marks(marks: [Mark]) {
  for i, mark in marks key i {
    match mark {
      :path(outline, paint) => <path
        d={outline}
        fill={paint.fill}
        stroke={paint.stroke}
        stroke-width={paint.width}
      />
      :words(x, y, text, font) => <text
        class="font-{font.name}"
        x={x}
        y={y}
        font-size={font.size}
        font-weight={font.weight}
        fill={font.color}
        text-anchor={font.align}
      >
        {text}
      </text>
    }
  }
}
