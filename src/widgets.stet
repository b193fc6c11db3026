// What the pages and the dialogs both draw.
import extra/term_ui as ui
import extra/tui { Run, Style }

pub fn key_line(keys: [(Str, Str)]) {
  ui.row(gap: 2, () => {
    for (key, action) in keys {
      runs = [
        Run { text: key, style: Style { bold: true } },
        Run { text: " {action}", style: Style { dim: true } },
      ]
      ui.styled_text(runs, wraps: false)
    }
  })
}
