// The drawing, on its sheet of paper.
import ../figure/drawing
import ../figure/marks { Mark, font_family }
import ../language/analysis { Variant }
import ./draft
import ./pointing
import ./selection

pub view Diagram(variant: Variant) {
  live picture = drawing.drawing_of(draft.analyzed.title, variant, draft.format)

  // Moves to the next box or the one before, for the arrow keys.
  fn step(by: Int) {
    all = @picture.boxes.map(box => box.piece)
    current = selection.piece else -1
    next = if by > 0 {
      all.first_where(piece => piece > current)
    } else {
      all.last_where(piece => piece < current)
    }

    if next is some(piece) {
      pointing.choose(piece)
      selection.show_box()
    }
  }

  <svg
    class="diagram"
    viewBox="0 0 {@picture.width} {@picture.height}"
    style.--natural-width="{@picture.width}px"
    font-family={font_family}
    stroke-linecap="square"
    role="group"
    aria-label="Bit diagram"
    tabindex="0"
    on.keydown.left.prevent={step(-1)}
    on.keydown.right.prevent={step(1)}
    on.keydown.enter.prevent={if selection.piece is some(piece) { pointing.press(piece) }}
  >
    for box in @picture.boxes key box.piece {
      <g class="box" role="img" aria-label={variant.layout.pieces[box.piece].part.name}>
        <Target piece={box.piece} marks={box.marks}/>
      </g>
    }
    for i, line in @picture.key key i {
      <g class="key-line"><Target piece={line.piece} marks={line.marks}/></g>
    }
    <g class="frame"><Marks marks={@picture.frame}/></g>
    // All the boxes that come from the selected line glow, and the selected one has a ring.
    <g class="highlight">
      for box in @picture.boxes
          if variant.layout.pieces[box.piece].part.line == selection.line
          key box.piece {
        <path class="glow" d={box.area}/>
        if box.piece == selection.piece { <path id="selected-box" class="ring" d={box.walls}/> }
      }
    </g>
  </svg>
}

// It waits for the pointer to move, since boxes also slide under one that's at rest. The keyboard
// gets here by way of the drawing as a whole.
view Target(piece: Size, marks: [Mark]) {
  <g
    role="presentation"
    on.pointermove={if not event.touch { pointing.point_at(piece) }}
    on.pointerleave={selection.stop_pointing()}
    on.click={pointing.press(piece, is_touch: event.touch)}
  >
    <Marks marks={marks}/>
  </g>
}

view Marks(marks: [Mark]) {
  for i, mark in marks key i {
    match mark {
      :path(outline, paint) => <path
        d={outline}
        fill={paint.fill}
        stroke={paint.stroke}
        stroke-width={paint.width}
      />
      :words(x, y, text, font) => <text
        class="font-{font.name}"
        x={x}
        y={y}
        font-size={font.size}
        font-weight={font.weight}
        fill={font.color}
        text-anchor={font.align}
      >
        {text}
      </text>
    }
  }
}
