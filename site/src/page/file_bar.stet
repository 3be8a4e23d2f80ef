// The bar above the text, for starting another message and for keeping this one in a file.
import browser
import icons { Icon }
import uploads
import widgets/dialog
import widgets/menus { Menu, MenuItem }
import widgets/toasts
import ../examples
import ../figure/format { Format }
import ./draft
import ./history
import ./notation { NotationButton }
import ./selection

// A description at the limit of 2,000 boxes is well under this.
const largest_file = 500_000

// This message's text as it was opened, if it came from a file.
var as_opened: Text? = none

pub view FileBar() {
  <div class="file-bar">
    <Menu class="ghost">
      view label() { <Icon name={icons.file_plus}/>"New" }
      <MenuItem on.click={start_over("", draft.format)}>"Blank message"</MenuItem>
      for example in examples.all key example.name {
        <MenuItem
          on.click={start_over(example.text, Format {
            ..example.format,
            margin: draft.format.margin,
            has_color: draft.format.has_color,
          })}
        >
          {example.name}
        </MenuItem>
      }
    </Menu>
    <uploads.FileButton
      class="ghost"
      multiple={false}
      on.files={for file in value { open_file(file) }}
    >
      <Icon name={icons.folder_open}/>"Open"
    </uploads.FileButton>
    <button class="ghost" on.click={save_file()}><Icon name={icons.save}/>"Save"</button>
    <NotationButton/>
  </div>
}

action start_over(text: Text, format: Format) {
  skip if running

  if await may_replace_text() { replace_draft(text, format) }
}

action open_file(file: File) {
  skip if running

  name = Files.name(file)
  if is_too_large(file) {
    return toasts.show("{name} is too large to be a message's description.", kind: :error)
  }

  text =
    await Files.read_text(file) else return toasts.show("{name} isn't UTF-8 text.", kind: :error)
  if await may_replace_text() {
    // A text field has only one kind of line break, and the lines have to be counted as it does.
    replace_draft(text.replace("\r\n", "\n").replace("\r", "\n"), draft.format)
    @as_opened = draft.text
  }
}

fn save_file() {
  file = File([draft.text], "{draft.file_stem("")}.txt", type: "text/plain")
  Files.download(file)
  if is_too_large(file) {
    warning = "{Files.name(file)} has the whole text, but Open won't take it, "
      + "since it's over {largest_file.with_commas()} bytes."
    toasts.show(warning, kind: :warning)
  }
}

fn is_too_large(file: File) -> Bool { Files.size(file) > largest_file }

// It asks after a Save too, since the page can't know whether a download was kept.
fn may_replace_text() -> Bool {
  text = draft.text
  if text.is_blank() or @as_opened == text or examples.all.any(example => example.text == text) {
    return true
  }

  await dialog.confirm(
    "Replace this message?",
    detail: "The page keeps one message at a time, and can't tell whether a Save went through. "
      + "If you don't have this one in a file yet, cancel and press Save.",
    accept: "Replace",
    is_destructive: true,
  )
}

fn replace_draft(text: Str, format: Format) {
  draft.set_text(text)
  draft.set_format(format)
  @as_opened = none
  history.forget()
  selection.clear()
  Window.scroll("lines", 0, 0)
}
