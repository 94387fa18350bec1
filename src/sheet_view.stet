// Shows the printable sheet.
import extra/term_ui as ui
import ./app { App }

pub fn show(edit app: App) {
  lines = app.sheet()
  ui.scroll_list("sheet {Int(app.day)}", lines.size, row => ui.label(lines[row]))
}
