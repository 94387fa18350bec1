// The state of the interface, and the one path by which it changes the hall.
import io
import time { Date }
import ./board { Cursor }
import ./dispatch
import ./form { Form }
import ./hall { Change, Hall }
import ./journal { Journal }
import ./message
import ./question { Question, is_ahead }
import ./refusal { Refusal }
import ./rules { Mark }
import ./sheet
import ./terms { DayId, JobId, WorkerId }
import ./words
import ./worker { Profile }

pub type App {
  pub readonly hall: Hall,
  pub readonly journal: Journal,
  pub screen: Screen = :board,
  // The day that's being looked at.
  pub readonly day: DayId,
  pub cursor: Cursor = Cursor {},
  pub form: Form? = none,
  // What has to be answered before the open form's change is made.
  pub readonly question: Question? = none,
  // Who is selected in the list of workers.
  pub roster_worker: WorkerId = WorkerId(0),
  pub open_card: WorkerId? = none,
  // The sheet for `day`, if it has been written since the last change.
  sheet_lines: List<Text>? = none,
  // What came of the last key.
  pub notice: Notice = :nothing,
}

pub table Screen | key: Char | title: Str {
  board          | '1'       | "Board"
  workers        | '2'       | "Workers"
  sheet          | '3'       | "Sheet"
}

pub type Notice = nothing | done(Text) | problem(Text)

pub fn App.open(folder: Path, today: Date) -> App {
  records = journal.open(folder, today)
  current = records.replay(records.changes.size)
  var app = App { day: current.today_id(), hall: current, journal: records }
  app.go_to_offer(JobId(0))

  // Damage to the last few lines can look just like a crash, so only the dispatcher can tell.
  if app.journal.torn_size > 0 {
    size = app.journal.torn_size.with_noun("byte", "bytes")
    app.notice = :problem(
      "The end of journal.jsonl ({size}) can't be read, and is left out. A crash can do that. "
        + "If any entries are missing, quit and restore a backup."
    )
  }

  app
}

// Makes and saves the change and says what it did, or else shows why not and returns false.
pub fn App.submit(edit self, change: Change) -> Bool {
  claim if result { Journal.add returned _ }
  claim @journal.changes
    == if result { old @journal.changes + [change] } else { old @journal.changes }
  claim result or Hall.apply failed or Journal.add failed
  claim (@notice is :done(_)) == result

  // Only what the rules allow is saved, and a sheet from before the change isn't shown again.
  claim before Journal.add(_, saved) { Hall.apply(change: saved) returned _ }
  claim if result { @sheet_lines is none }

  was = message.before(change, @hall)
  @hall.apply(change) catch refusal {
    @notice = :problem(refusal.message())
    return false
  }

  @journal.add(change) catch e {
    @hall = @hall_after(@journal.changes.size)
    @notice = :problem("That wasn't recorded: {e}")
    return false
  }

  @sheet_lines = none
  @notice = :done(message.after(change, was, @hall))
  true
}

fn App.hall_after(self, count: Size) -> Hall {
  @journal.replay(count) catch _ { panic("the hall has accepted these changes before") }
}

// Closes the form if its change was made. Otherwise it stays open, and says what's wrong or asks.
pub fn App.submit_form(edit self, calendar_date: Date) {
  claim before App.submit(_, saved) { not is_ahead(saved, calendar_date) }

  var open = @form.take() else return
  change = open.change(@hall) catch mistake {
    @form = Form { ..open, problem: mistake.message }
    return
  }

  @question = question.about(change, @hall, calendar_date) catch refusal {
    @form = Form { ..open, problem: refusal.message() }
    return
  }

  if @question is none { @save_form(open, change) } else { @form = Form { ..open, problem: "" } }
}

// A no leaves the form open, as it was typed.
pub fn App.answer(edit self, is_yes: Bool) {
  claim if not is_yes { App.submit never called }

  asked = @question.take() else return
  if is_yes {
    @save_form(@form.take() else panic("a question is about a form"), asked.change)
  }
}

fn App.save_form(edit self, take open: Form, change: Change) {
  if @submit(change) {
    @follow(change)
  } else if replace(edit @notice, :nothing) is :problem(problem) {
    @form = Form { ..open, problem }
  }
}

// Brings the selection, the day and the cursor up to date after a form's change.
fn App.follow(edit self, change: Change) {
  if change is :add_worker(_, _) { @roster_worker = WorkerId(@hall.workers.size - 1) }
  if change is :start_day(_) { @show_day(@hall.today_id()) }
  if @is_on_today() { @go_to_offer(@cursor.job) }
}

pub fn App.is_on_today(self) -> Bool { @day == @hall.today_id() }

// Does nothing if there's no such day.
pub fn App.show_day(edit self, day: DayId) {
  if not DayId(0) <= day <= @hall.today_id() { return }
  @day = day
  @sheet_lines = none
  @cursor = Cursor {}
  if @is_on_today() { @go_to_offer(JobId(0)) }
}

pub fn App.go_to_offer(edit self, from: JobId) {
  if board.next_offer(@hall, from) is some(offer) { @cursor = offer }
}

pub fn App.mark(edit self, cell: Cursor, mark: Mark) {
  @submit_for_cell(cell, :mark(cell.worker, cell.job, mark))
}

pub fn App.record_no_show(edit self, cell: Cursor) {
  @submit_for_cell(cell, :no_show(cell.worker, cell.job))
}

// Makes the change, and moves on to whoever is to be asked next.
fn App.submit_for_cell(edit self, cell: Cursor, change: Change) {
  if not @submit(change) { return }
  @cursor = cell
  @go_to_offer(cell.job)
}

// Leaves the cursor on what was taken back.
pub fn App.take_back(edit self) {
  cell = match @hall.latest_setback() {
    some(:no_show(worker, job)) => Cursor { worker, job }
    some(:cancellation(cancellation)) => Cursor { ..@cursor, job: cancellation.job }
    none =>
      @hall.latest_mark().map(((worker, entry)) => Cursor { worker, job: entry.job }) else @cursor
  }

  if @submit(:take_back) { @cursor = cell }
}

pub fn App.toggle_back(edit self, id: WorkerId) {
  claim before App.submit(_, change) { change is not :set_back(_, true) }

  is_in_hall = @hall.worker(id).location() is :in_hall
  _ = @submit(if is_in_hall { :set_back(id, false) } else { :come_back(id) })
}

pub fn App.toggle_leave(edit self, id: WorkerId) {
  // A leave is never ended by an edit, which would skip the raise.
  claim before App.submit(_, change) {
    if change is :edit_worker(_, edited) { edited.is_on_leave }
  }

  profile = @hall.worker(id).profile
  if profile.is_on_leave {
    _ = @submit(:end_leave(id))
  } else {
    _ = @submit(:edit_worker(id, Profile { ..profile, is_on_leave: true }))
  }
}

pub fn App.toggle_retired(edit self, id: WorkerId) {
  _ = @submit(:set_retired(id, not @hall.worker(id).is_retired()))
}

// The sheet for the day that's being looked at.
pub fn App.sheet(edit self) -> List<Text> {
  if @sheet_lines is some(lines) { return lines }
  (first, end) = @journal.span_of(@day)
  lines = sheet.lines(dispatch.of(@hall_after(first), @journal.changes[first..end]), @hall)
  @sheet_lines = lines
  lines
}

pub fn App.save_sheet(edit self) {
  path: Path = "{@journal.folder}/sheet-{@hall.day(@day).date}.txt"
  io.save(path, @sheet().join("\n") + "\n") catch e {
    @notice = :problem("The sheet wasn't saved: {e}")
    return
  }

  @notice = :done("The sheet is ready to print, in {path.display()}")
}
