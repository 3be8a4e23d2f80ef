import icons { Icon }
import widgets/floating
import widgets/menus { Menu, MenuItem }
import ./draft
import ./exporting

pub view ExportButtons() {
  <button
    aria-label="Copy text"
    disabled={not exporting.has_figure}
    on.click={exporting.copy_text()}
  >
    <Icon name={icons.clipboard_type}/>
    <span class="wide-only">"Copy text"</span>
  </button>
  <button
    class="primary"
    aria-label="Copy drawing"
    disabled={not exporting.has_figure}
    on.click={exporting.copy_picture()}
  >
    <Icon name={icons.copy_icon}/>
    <span class="wide-only">"Copy drawing"</span>
  </button>
  <Menu
    class="icon"
    aria-label="More ways to export"
    data-tip="More ways to export"
    disabled={not exporting.has_figure}
    placement={floating.Placement { align: :end }}
  >
    view label() { <Icon name={icons.download}/> }
    <MenuItem on.click={exporting.download_svg()}>"Download SVG"</MenuItem>
    <MenuItem on.click={exporting.download_picture()}>"Download PNG"</MenuItem>
    <MenuItem on.click={exporting.copy_svg()}>"Copy SVG markup"</MenuItem>
    <MenuItem on.click={exporting.copy_table()}>"Copy the table as Markdown"</MenuItem>
    if draft.analyzed.variants.size > 1 {
      <MenuItem on.click={exporting.copy_all_text()}>"Copy every variant as text"</MenuItem>
    }
  </Menu>
}
