// The list of problems under the text.
import icons { Icon }
import ../language/analysis { Finding }
import ./caret
import ./draft
import ./pin_buttons { PinFixes }
import ./selection

// Nobody reads more than this, and drawing thousands would slow down typing.
const most_listed = 50

pub view Problems() {
  <div class="problems" role="status" tabindex="-1">
    if draft.analyzed.findings.is_empty() {
      <p class="all-clear"><Icon name={icons.circle_check}/>{all_clear()}</p>
    } else {
      <ul>
        for i, finding in draft.analyzed.findings if i < most_listed key i {
          <Problem finding={finding}/>
        }
        unlisted = draft.analyzed.findings.size - most_listed
        if unlisted > 0 { <li>"And {unlisted.with_commas()} more."</li> }
      </ul>
    }
  </div>
}

fn all_clear() -> Text {
  variants = draft.analyzed.variants
  has_pins = variants.any(variant => variant.layout.pieces.any(piece => piece.part.pin is not none))
  if not has_pins { return "No problems." }
  if variants.size == 1 {
    "Every pin holds."
  } else {
    "Every pin holds in all {variants.size} variants."
  }
}

view Problem(finding: Finding) {
  <li>
    <Icon name={icons.triangle_alert}/>
    <div>
      <button class="link" on.click={show(finding)}>"Line {finding.line}"</button>
      " "
      <span class="message">{finding.message}{which_variants(finding)}</span>
      if finding.pinned is some(piece) { <PinFixes piece={piece} variants={finding.variants}/> }
    </div>
  </li>
}

fn show(finding: Finding) {
  if finding.variants.first() is some(index) { selection.show_variant(index) }
  caret.select_line(finding.line)
}

// It says nothing if all of them have the problem.
fn which_variants(finding: Finding) -> Text {
  all = draft.analyzed.variants
  first = finding.variants.first() else return ""
  others = finding.variants.size - 1
  if others == all.size - 1 { return "" }
  rest = if others == 0 { "" } else { ", and {others.with_noun("other variant")}" }
  " That's in {all[first].name()}{rest}."
}
