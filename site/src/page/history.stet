// Undo and Redo, which step through whole texts. A browser's own replay edits on whatever the field
// now has, and can make a text that nobody wrote.
import extra/undo
import widgets/shortcuts
import ./caret
import ./draft

type Direction = undo | redo

// The browser's name for a kind of edit, and the selection that it starts from or leaves.
data Keystroke { kind: Text, start: Int, end: Int }

// There's none for an edit that isn't typing. An input method selects what it's about to replace.
fn keystroke(kind: Str) -> Keystroke? {
  (start, end) = caret.range()
  match kind {
    "insertText" | "deleteContentBackward" | "deleteContentForward" => Keystroke {
      kind,
      start,
      end,
    }
    "insertCompositionText" => Keystroke { kind, start: end, end }
    else => none
  }
}

var steps = undo.History<Text>.new()

// The text as the latest edit, Undo or Redo left it.
var held = draft.text

// Typing or deleting is one step, for as long as each key goes on from where the last left off.
var last_key: Keystroke? = none
var next_key: Keystroke? = none

// Any other text is another message, such as one from another tab.
task follow_draft {
  restart on draft.text

  if draft.text != @held { forget() }
}

pub fn forget() {
  @steps.clear()
  (@held, @last_key) = (draft.text, none)
}

// The browser gives no such notice of a pin button's edit, so that's a step by itself.
pub fn expect_input(kind: Str) { @next_key = keystroke(kind) }

// An Undo or a Redo from the browser's menu comes this way too, and its text isn't used.
pub fn take_input(kind: Str, text: Str) {
  match kind {
    "historyUndo" => step(:undo, text)
    "historyRedo" => step(:redo, text)
    else => if text != @held { record(kind, text) }
  }

  @next_key = none
}

pub fn take_key(key: KeyEvent) {
  direction: Direction = match shortcuts.keys_of(key) else "" {
    "mod+z" => :undo
    "mod+shift+z" => :redo
    "mod+y" if key.ctrl => :redo
    else => return
  }

  key.prevent_default()
  step(direction, draft.text)
}

fn record(kind: Str, text: Str) {
  is_typed = @next_key?.kind == kind
  if not is_typed or @next_key != @last_key { @steps.record(@held) }
  @last_key = if is_typed { keystroke(kind) } else { none }
  @held = text
  draft.set_text(text)
  caret.show_edit()
}

fn step(direction: Direction, in_field: Str) {
  before = @held
  if direction is :undo { @steps.undo(edit @held) } else { @steps.redo(edit @held) }
  if @held == before and in_field == before { return }
  @last_key = none
  draft.set_text(@held)
  caret.go_to_change(before, @held)
}
