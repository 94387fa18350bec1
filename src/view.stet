// The frame around every screen, and the keys that work on all of them. A view runs again after
// every key, so it changes the state only inside a handler, such as `if ui.is_pressed(…)`.
import time { Date }
import extra/term_ui as ui
import extra/tui { Style }
import ./app { App, Screen }
import ./board_view
import ./card_view
import ./form
import ./form_view
import ./help_view
import ./roster_view
import ./sheet_view
import ./words

// The tests read keys by these too, so that they get the same ones as the program.
pub const options = ui.Options { uses_alt: true }

pub fn show(edit app: App, calendar_date: Date) {
  ui.intercept_keys(event => is_ignored(event, app))

  // A notice lasts until the next key.
  ui.intercept_keys(_ => {
    app.notice = :nothing
    false
  })

  title_bar(edit app)
  day_warning(app, calendar_date)
  match app.screen {
    :board => board_view.show(edit app, calendar_date)
    :workers => roster_view.show(edit app)
    :sheet => sheet_view.show(edit app)
  }

  if app.screen is not :workers { paging_and_print_keys(edit app) }
  if not app.is_on_today() and ui.is_pressed(:char('t')) { app.show_day(app.hall.today_id()) }

  if ui.is_pressed(:char('w')) { app.form = form.add_worker(app.hall) }
  if ui.is_pressed(:char('s')) { app.form = form.settings(app.hall.settings) }
  if ui.is_pressed(:char('q')) { ui.quit() }
  notice_line(app)
  help_view.show(app)
  card_view.show(edit app)
  form_view.show(edit app, calendar_date)
}

// An Alt key may move over a word or delete one in a form, and does nothing else.
fn is_ignored(event: tui.Event, app: App) -> Bool {
  :key(key, mods) = event else return false
  is_typing = app.form is not none and app.question is none
  edits_word = mods is :alt and key is :backspace | :char('b' | 'd' | 'f')
  mods.has_alt and not (is_typing and edits_word)
}

fn title_bar(edit app: App) {
  ui.row(gap: 1, () => {
    date = words.long_date(app.hall.day(app.day).date)
    ui.label("{date} - {app.hall.settings.hall_name}", Style { bold: true }, width: :fill)
    for screen in Screen.all {
      ui.label(" {screen.key} {screen.title} ", Style { reverse: screen == app.screen })
      if ui.is_pressed(:char(screen.key)) { app.screen = screen }
    }
  })
}

// It would be easy to give out this morning's work on yesterday's board.
fn day_warning(app: App, calendar_date: Date) {
  // The date can change while nobody is pressing keys, so the view runs on a timer too.
  _ = ui.every("calendar", 1m)

  style = Style { color: :yellow, bold: true }
  is_ahead = app.hall.today.date > calendar_date
  if not app.is_on_today() {
    ahead = if is_ahead { ", which is ahead of the calendar" } else { "" }
    ui.label("This day is closed. Press t for the open day{ahead}.", style)
  } else if is_ahead {
    ui.label("This day is ahead of the calendar, which says {calendar_date}.", style)
  } else if calendar_date > app.hall.today.date {
    ui.label("It's now {calendar_date}. Press n on the board to start a new day.", style)
  } else {
    ui.separator()
  }
}

fn paging_and_print_keys(edit app: App) {
  if ui.is_pressed(:char('p')) { app.save_sheet() }
  if ui.is_pressed(:char('[')) { app.show_day(app.day - 1) }
  if ui.is_pressed(:char(']')) { app.show_day(app.day + 1) }
}

fn notice_line(app: App) {
  match app.notice {
    :nothing => ui.label("")
    :done(text) => ui.text(text, style: Style { color: :green })
    :problem(text) => ui.text(text, style: Style { color: :red, bold: true })
  }
}
