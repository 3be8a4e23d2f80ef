// The side of the page where the message is typed.
import browser
import extra/code_view
import ../language/lines { indentation_of }
import ./caret
import ./draft
import ./file_bar { FileBar }
import ./history
import ./problems { Problems }
import ./selection

pub view Editor() {
  // CodeField needs a var of its own to edit.
  var typed = draft.text

  task follow_draft {
    restart on draft.text

    @typed = draft.text
  }

  <section
    class="editor"
    aria-label="Description"
    on.mount={document.on_selectionchange(_ => caret.follow())}
  >
    <FileBar/>
    <div id="lines" class="scroller">
      // YAML's colors suit the notation, which also has numbers and comments after a #.
      <code_view.CodeField
        id="description"
        aria-label="Message description"
        language="yaml"
        marks={marks_for_findings()}
        value={edit @typed}
        on.beforeinput={history.expect_input(kind_of(event.handle))}
        on.input={
          history.take_input(kind_of(event.handle), value)
          @typed = draft.text
        }
      />
      if selection.line is some(line) and line <= draft.text.lines().size + 1 {
        <div
          id="current-line"
          style.top="calc(var(--first-line) + {line - 1} * var(--line-height))"
        ></div>
      }
    </div>
    <Problems/>
  </section>
}

fn kind_of(handle: EventHandle) -> Text {
  browser.event_of(handle)?.as<InputEvent>()?.input_type else ""
}

fn marks_for_findings() -> List<code_view.Mark> {
  lines = draft.text.lines()
  draft.analyzed.findings.map(finding => {
    code = lines[finding.line - 1].cut('#').0.trim_end()
    code_view.Mark { line: finding.line, start: indentation_of(code).size, end: code.size }
  })
}
