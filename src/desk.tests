// A dispatcher's desk, for tests that type keys and read the screen. A Session runs the view with
// no terminal, and each file of tests provides a FakeDisk for the records.
import io
import time { Date }
import unicode
import extra/term_ui as ui
import extra/tui
import ./app { App }
import ./board { Cursor }
import ./hall { Change }
import ./samples { january, sample_journal }
import ./terms { JobId, WorkerId }
import ./view

pub const up = "\x1b[A"
pub const down = "\x1b[B"
pub const left = "\x1b[D"
pub const right = "\x1b[C"
pub const escape = "\x1b"
pub const alt_y = "\x1by"
pub const clear = "\x15"  // Ctrl-U empties a field.

pub fn pasted(text: Str) -> Text { "\x1b[200~{text}\x1b[201~" }

// The sample hall's last job, which needs no qualifications.
pub const lines_job = JobId(3)

pub data Desk { app: App, session: ui.Session, calendar_date: Date = january(6) }

// Opens the records, or starts new ones on 6 January.
pub fn opened() -> App { App.open("hall", january(6)) }

pub fn opened_after(changes: [Change]) -> App {
  var app = opened()
  for change in changes { expect app.submit(change) }
  app
}

pub fn Desk.new() -> Desk { Desk.after([]) }

pub fn Desk.after(changes: [Change]) -> Desk {
  Desk { app: opened_after(changes), session: ui.Session.new((80, 24)) }
}

// The sample hall, whose first job is Pier 7 lashing.
pub fn Desk.sample() -> Desk {
  io.make_folders("hall")
  io.save("hall/journal.jsonl", sample_journal)
  Desk.new()
}

// The same, with the calendar well past its open day.
pub fn Desk.sample_in_march() -> Desk {
  var desk = Desk.sample()
  desk.calendar_date = Date.of(2027, 3, 1) else panic("that's a date")
  desk
}

// A hall whose journal has these lines, after those in `before`.
pub fn Desk.from_lines(lines: [Str], before: [u8] = sample_journal) -> Desk {
  io.make_folders("hall")
  io.save("hall/journal.jsonl", concat([before, lines.join("\n"), "\n"]))
  Desk.new()
}

pub fn Desk.frame(edit self) -> tui.Frame {
  @session.render((edit provider) => with ui.View = edit provider {
    view.show(edit @app, @calendar_date)
  })
}

// Types the keys, and returns the screen with each run of spaces made into one.
pub fn Desk.press(edit self, keys: Str) -> Text {
  @session.send_keys(keys, view.options.uses_alt)
  @frame().text().lines().map(line => unicode.words(line).join(" ")).join("\n")
}

// Types the keys with the cursor on this worker's cell for a job.
pub fn Desk.press_on(edit self, name: Str, keys: Str, job: JobId = JobId(0)) -> Text {
  @app.cursor = Cursor { worker: @id_of(name), job }
  @press(keys)
}

// Types the keys on the Workers screen, with this worker selected.
pub fn Desk.press_for(edit self, name: Str, keys: Str) -> Text {
  @app.roster_worker = @id_of(name)
  @press("2{keys}")
}

fn Desk.id_of(self, name: Str) -> WorkerId {
  at = @app.hall.workers.find_where(worker => worker.profile.name.starts_with(name))
    else panic("there's no such worker")
  WorkerId(at)
}

// The sheet as one line, with each run of spaces made into one.
pub fn Desk.sheet(edit self) -> Text { unicode.words(@app.sheet().join(" ")).join(" ") }

pub fn Desk.restarted(take self) -> Desk {
  _ = take self
  Desk.new()
}
