// The side of the page where the message is typed.
import extra/code_view
import ./draft

pub view Editor() {
  // CodeField needs a var of its own to edit.
  var typed = draft.text

  task follow_draft {
    restart on draft.text

    @typed = draft.text
  }

  <section class="editor" aria-label="Description">
    <div class="scroller">
      // YAML's colors suit the notation, which also has numbers and comments after a #.
      <code_view.CodeField
        id="description"
        aria-label="Message description"
        language="yaml"
        value={edit @typed}
        on.input={draft.set_text(value)}
      />
    </div>
  </section>
}
