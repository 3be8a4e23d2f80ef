import site
import extra/panes { Pane, Panes }
import widgets/dialog
import widgets/toasts
import widgets/tooltips
import ./page/editor { Editor }
import ./page/export_buttons { ExportButtons }
import ./page/history
import ./page/preview { Preview }

const config = site.Config { base: "./" }

const side_by_side: [Pane] = [
  Pane { label: "Description", size: 440, least: 280 },
  Pane { label: "Figure", least: 480 },
]

const text_alone: [Pane] = [Pane { label: "Description" }]

const narrow_screen = "(max-width: 860px)"

var is_narrow = Window.matches_media(narrow_screen)

task follow_window {
  loop {
    await Window.wait_for(["resize"])
    @is_narrow = Window.matches_media(narrow_screen)
  }
}

view Page() {
  <div class="app" class.stacked={@is_narrow} on.keydown={history.take_key(event)}>
    <header class="top-bar">
      <img src="logo.svg" alt="" width="28" height="28"/>
      <h1>"Message Bit Layout Writer"</h1>
      <ExportButtons/>
    </header>
    <main>
      if @is_narrow { <Preview/> }
      // The editor stays in its pane at any width, so that it keeps its focus and its caret.
      <Panes panes={if @is_narrow { text_alone } else { side_by_side }}>
        view pane(index) {
          if index == 0 { <Editor/> } else { <Preview/> }
        }
      </Panes>
    </main>
    <dialog.ConfirmDialog/>
    <toasts.ToastList/>
    <tooltips.Tooltips/>
  </div>
}
