// The board's screen, and its keys.
import time { Date }
import extra/term_ui as ui
import extra/tui { Key }
import ./app { App }
import ./board { Board, Cursor }
import ./form { Form }
import ./grid_view
import ./hall { Hall }
import ./line
import ./refusal { Refusal }
import ./rules { Mark }
import ./terms { JobId }
import ./words

const mark_keys: List<(Char, Mark)> = [
  ('a', :accepted),
  ('r', :refused),
  ('x', :absent),
  ('e', :excused),
]

// Each key, and how far down and to the right it moves the cursor.
const moves: List<(Key, Int, Int)> = [
  (:up, -1, 0),
  (:down, 1, 0),
  (:left, 0, -1),
  (:right, 0, 1),
  (:page_up, -10, 0),
  (:page_down, 10, 0),
]

pub fn show(edit app: App, calendar_date: Date) {
  shown = board.of(app.hall, app.day)
  selected = shown.selected(app.cursor)
  ui.canvas((edit frame) => grid_view.draw(edit frame, app.hall, shown, app.cursor))
  ui.separator()
  ui.text(if selected is some(cursor) { explain(app.hall, shown, cursor) } else { advice(app) })

  for (key, down, right) in moves {
    if ui.is_pressed(key) { app.cursor = shown.moved(app.cursor, down, right) }
  }

  if selected is some(cursor) { record_keys(edit app, cursor) }
  if app.is_on_today() {
    if selected is some(cursor) { cell_keys(edit app, cursor) }
    job_keys(edit app, shown.columns.get(shown.position(app.cursor).1))
    open_day_keys(edit app, calendar_date)
  } else {
    closed_day_keys(edit app)
  }
}

fn closed_day_keys(edit app: App) {
  if ui.is_pressed(:char('o')) {
    app.notice = :problem("A no-show can't be recorded on a closed day. Correct its hours with c.")
  }

  if ui.is_pressed(:char('k')) {
    app.notice = :problem("A job can't be cancelled on a closed day.")
  }
}

// These work on closed days too.
fn record_keys(edit app: App, cursor: Cursor) {
  if ui.is_pressed(:char('h')) { app.open_card = cursor.worker }
  if ui.is_pressed(:char('g')) {
    app.form = form.correct_gang(app.hall, cursor.worker, app.day, cursor.job)
    if app.form is none { app.notice = :problem(Refusal.not_accepted.message()) }
  }

  worker = app.hall.worker(cursor.worker)
  entry = worker.card.entry(app.day, cursor.job) else return
  if ui.is_pressed(:char('c')) {
    app.form = form.correct(cursor.worker, worker.profile.name, app.day, entry)
  }
}

fn job_keys(edit app: App, selected: JobId?) {
  if ui.is_pressed(:char('j')) { app.form = form.add_job() }
  job = selected else return
  if ui.is_pressed(:enter) {
    open_job_form(edit app, job, form.edit_job(job, app.hall.job(job)))
  }

  if ui.is_pressed(:char('k')) {
    open_job_form(edit app, job, form.cancel_job(job, app.hall.job(job)))
  }
}

fn open_job_form(edit app: App, job: JobId, take opened: Form) {
  if app.hall.today.is_cancelled(job) {
    app.notice = :problem(Refusal.job_cancelled.message())
  } else {
    app.form = opened
  }
}

fn open_day_keys(edit app: App, calendar_date: Date) {
  date = app.hall.today.date
  if ui.is_pressed(:char('n')) {
    app.form =
      form.start_day(if calendar_date > date { calendar_date } else { date.plus_days(1) else date })
  }

  if ui.is_pressed(:char('d')) { app.form = form.set_date(date) }
  if ui.is_pressed(:char('u')) { app.take_back() }
}

fn cell_keys(edit app: App, cursor: Cursor) {
  for (key, mark) in mark_keys {
    if ui.is_pressed(:char(key)) { app.mark(cursor, mark) }
  }

  if ui.is_pressed(:char('o')) { app.record_no_show(cursor) }
  if ui.is_pressed(:char('b')) { app.toggle_back(cursor.worker) }
  if ui.is_pressed(:tab) {
    is_on_offer = app.hall.offer(cursor.job) == cursor.worker
    app.go_to_offer(if is_on_offer { cursor.job + 1 } else { cursor.job })
  }
}

fn advice(app: App) -> Text {
  if not app.is_on_today() { return "Nobody was marked on this day." }
  if app.hall.workers.is_empty() { return "There are no workers yet. Press w to add one." }
  if app.hall.standings().is_empty() { return "Every worker is retired. Press w to add one." }
  "There are no jobs on this board. Press j to add one."
}

// Says in full what the selected cell stands for.
fn explain(hall: Hall, shown: Board, cursor: Cursor) -> Text {
  worker = hall.worker(cursor.worker)
  day = hall.day(shown.day)
  job = day.jobs[Int(cursor.job)]
  since = "waiting since {hall.day(worker.card.waiting_since.day).date}"
  detail = match shown.cells(hall, cursor.job)[shown.position(cursor).0] {
    :marked(entry, charge) => {
      is_back = entry.whereabouts is :came_back
      back = if is_back { ", and has since come back to the hall" } else { "" }
      corrected = if entry.is_corrected { " (corrected)" } else { "" }
      outcome = words.outcome(entry.mark, entry.sequel)
      "{outcome}, charged {words.short(charge)} hours{corrected}{back}"
    }
    :offered => "first in line, {since}"
    :in_line(place) => "number {place} in line, {since}"
    :left_out(obstacle) => words.reason(obstacle, line.lacking(worker.profile, job), day)
    :not_reached => "not asked"
  }

  "{worker.profile.name}, for {job.title}: {detail}."
}
