// The frame around every screen, and the keys that work on all of them. A view runs again after
// every key, so it changes the state only inside a handler, such as `if ui.is_pressed(…)`.
import extra/term_ui as ui
import extra/tui { Style }
import ./app { App, Screen }
import ./board_view
import ./form
import ./form_view
import ./roster_view
import ./words

pub fn show(edit app: App) {
  // A notice lasts until the next key.
  ui.intercept_keys(_ => {
    app.notice = :nothing
    false
  })

  title_bar(edit app)
  match app.screen {
    :board => board_view.show(edit app)
    :workers => roster_view.show(edit app)
  }

  if ui.is_pressed(:char('w'), help: "add worker") { app.form = form.add_worker() }
  if ui.is_pressed(:char('q'), help: "quit") { ui.quit() }
  notice_line(app)
  ui.key_help()
  form_view.show(edit app)
}

fn title_bar(edit app: App) {
  ui.row(gap: 1, () => {
    ui.label(words.long_date(app.hall.today.date), Style { bold: true }, width: :fill)
    for screen in Screen.all {
      ui.label(" {screen.key} {screen.title} ", Style { reverse: screen == app.screen })
      if ui.is_pressed(:char(screen.key)) { app.screen = screen }
    }
  })

  ui.separator()
}

fn notice_line(app: App) {
  match app.notice {
    :nothing => ui.label("")
    :done(text) => ui.text(text, style: Style { color: :green })
    :problem(text) => ui.text(text, style: Style { color: :red, bold: true })
  }
}
