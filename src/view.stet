// The frame around every screen, and the keys that work on all of them. A view runs again after
// every key, so it changes the state only inside a handler, such as `if ui.is_pressed(…)`.
import extra/term_ui as ui
import extra/tui { Style }
import ./app { App }
import ./form_view
import ./roster_view

pub fn show(edit app: App) {
  // A notice lasts until the next key.
  ui.intercept_keys(_ => {
    app.notice = :nothing
    false
  })

  roster_view.show(edit app)
  notice_line(app)
  if ui.is_pressed(:char('q'), help: "quit") { ui.quit() }
  ui.key_help()
  form_view.show(edit app)
}

fn notice_line(app: App) {
  match app.notice {
    :nothing => ui.label("")
    :done(text) => ui.text(text, style: Style { color: :green })
    :problem(text) => ui.text(text, style: Style { color: :red, bold: true })
  }
}
