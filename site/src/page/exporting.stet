// Gets the figure out of the page, by the clipboard or as a file.
import browser
import widgets/toasts
import ../figure/drawing { Drawing }
import ../figure/markdown { markdown_of }
import ../figure/svg
import ../figure/typed
import ../language/analysis { Variant }
import ./draft
import ./picture
import ./selection

pub live has_figure = selection.variant?.layout.pieces.is_empty() == false

fn shown() -> Variant {
  selection.variant else panic("there's only a button if there's a figure")
}

fn shown_drawing() -> Drawing {
  drawing.drawing_of(draft.analyzed.title, shown(), draft.format)
}

fn text_of(variant: Variant) -> Text { typed.text_of(draft.analyzed.title, variant, draft.format) }

pub fn copy_text() { copy_out(text_of(shown()), "the figure as text") }

pub fn copy_all_text() {
  copy_out(
    draft.analyzed.variants.map(variant => text_of(variant)).join("\n\n"),
    "every variant as text",
  )
}

pub fn copy_svg() { copy_out(svg.file_of(shown_drawing()), "the drawing as SVG") }

pub fn copy_table() {
  markdown = markdown_of(draft.analyzed.title, shown(), draft.format)
  copy_out(markdown, "the table as Markdown")
}

action copy_out(text: Text, what: Text) {
  queue if running

  if await Clipboard.write(text) { announce("Copied {what}") } else { announce_refusal() }
}

pub action copy_picture() {
  skip if running

  png = await picture.png_of(shown_drawing()) catch _ { return announce_too_tall() }
  if not ClipboardItem.supports("image/png") { return announce_refusal() }
  await navigator.clipboard.write([ClipboardItem([("image/png", png)])]) catch _ {
    return announce_refusal()
  }

  announce("Copied the drawing")
}

pub fn download_svg() {
  name = file_name("svg")
  Files.download(File([svg.file_of(shown_drawing())], name, type: "image/svg+xml"))
  announce("Downloaded {name}")
}

pub action download_picture() {
  skip if running

  name = file_name("png")
  png = await picture.png_of(shown_drawing()) catch _ { return announce_too_tall() }
  Files.download(File([png], name, type: "image/png"))
  announce("Downloaded {name}")
}

fn file_name(extension: Str) -> Text { "{draft.file_stem(shown().short_name())}.{extension}" }

// A figure with a problem can still be taken, but not without a word.
fn announce(done: Str) {
  problems = draft.analyzed.findings.size
  if problems == 0 { return toasts.show("{done}.", kind: :success) }
  toasts.show("{done}, but the message has {problems.with_noun("problem")}.", kind: :warning)
}

fn announce_refusal() {
  toasts.show("The browser wouldn't copy that. You can download the drawing instead.", kind: :error)
}

fn announce_too_tall() {
  toasts.show("This drawing is too large for a PNG. Take it as SVG instead.", kind: :error)
}
