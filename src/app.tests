import sim
import system { FakeDisk, FakeLog }
import ./desk { opened, opened_after }
import ./line { Job, Obstacle }
import ./page { Entry }
import ./rules { Charges, Settings }
import ./samples { all_hours, ann, bo, cancels, fix, fix_gang, january, lashing, morning, two_jobs }
import ./worker { Worker }

with Fs, Disk, FileInfo, FileControl = FakeDisk.new(), Log = FakeLog.new()

const two_days: List<Change> = [
  :mark(ann, lashing, :refused),
  :mark(bo, lashing, :accepted),
  :take_back,
  :start_day(january(7)),
  fix(ann, lashing, :excused, 8),
]

const file = "hall/journal.jsonl"

fn saved() -> List<Change> { opened().journal.changes }

test "whatever the disk does, the board is what has been saved, and a power cut loses none of it" {
  var app = opened_after(morning()), failed_since = List<Change>()
  simulate(() => {
    for change in two_days {
      before = copy app.hall
      if app.submit(change, "") {
        failed_since.clear()
      } else {
        failed_since.push(change)
        expect app.hall == before
      }

      expect app.hall == app.journal.replay(app.journal.changes.size)
    }
  })

  shown = copy app.journal.changes
  _ = take app
  Disk.restart(Sim.below(9))

  // A failing disk may also fail to remove a line again, and then nothing is added after it.
  found = saved()
  expect found == shown or failed_since.any(change => found == shown + [change])
}

test "however often it's killed, a power cut loses no change that was shown" {
  _ = opened_after(morning())
  first = morning().size + 1
  simulate(() => sim.with_crashes(() => {
    var app = opened() catch _ { return }
    loop {
      made = app.journal.changes.size - first
      Log.line("{made}")
      if made == two_days.size or not app.submit(two_days[made], "") { break }
    }
  }))

  Disk.restart(Sim.below(9))
  found = saved()
  shown = Log.lines.filter_map(line => line.to_int()).max() else 0
  expect found.size >= first + shown and found[first..] == two_days[..found.size - first]
}

fn gang_sent() -> App {
  opened_after(morning() + [:mark(ann, lashing, :accepted), :mark(bo, lashing, :accepted)])
}

// Each of these changes leaves both of the gang with 3 hours for the job.
fn gang_changes() -> List<Change> { [cancels(lashing, 3), fix_gang(ann, lashing, 3)] }

test "a power cut leaves a cancellation or a gang's hours saved for all of the gang or for none" {
  var app = gang_sent()
  Disk.power_loss_after = each(0..8)
  is_shown = app.submit(gang_changes()[each(0, 1)], "")
  expect all_hours(app.hall) == if is_shown { [13, 15, 14] } else { [18, 20, 14] }
  _ = take app

  Disk.restart(each(0..10))
  found = all_hours(opened().hall)
  expect found == [13, 15, 14] or (found == [18, 20, 14] and not is_shown)
}

test "a cancellation or a gang's hours that's torn at any byte changes nobody" {
  var app = gang_sent()
  (before, first) = (copy app.hall, Fs.files[file].size)
  expect app.submit(gang_changes()[each(0, 1)], "")
  (after, records) = (copy app.hall, copy Fs.files[file])
  _ = take app

  // The line is whole even without its line break.
  for size in first..=records.size {
    Fs.files[file] = copy records[..size]
    expect opened().hall == if size < records.size - 1 { before } else { after }
  }
}

test "the dispatcher is told if the journal's last lines have turned to zeros" {
  _ = opened_after(morning() + two_days)
  expect opened().notice is :nothing
  size = Fs.files[file].size
  for at in size - 200..size { Fs.files[file][at] = 0 }
  expect opened().notice is :problem(text) and text.contains("can't be read")
}

type Damage =
  | overwritten(from: u16, count: u16, Filler)
  | line_breaks_lost(from: u16, becomes_cr: Bool)

table Filler | byte: u8 {
  zero       | 0
  letter     | 'x'
  quote      | '"'
  not_utf8   | 0xff
}

fn damaged(records: [u8], damage: Damage) -> List<u8> {
  match damage {
    :overwritten(from, count, filler) => {
      first = Int(from) % records.size
      end = min(first + Int(count), records.size)
      concat([records[..first], List.filled(end - first, filler.byte), records[end..]])
    }
    :line_breaks_lost(from, becomes_cr) => {
      first = Int(from) % records.size
      concat([records[..first], records[first..].replace("\n", if becomes_cr { "\r" } else { "" })])
    }
  }
}

test "damage never hides a change without a warning, or gets a whole one erased" (damage: Damage) {
  count = opened_after(morning() + two_days).journal.changes.size
  lines = Fs.files[file].utf8_lossy().lines().map(line => Text(line))
  found = damaged(Fs.files[file], damage)
  Fs.files[file] = found

  var app = opened() catch _ {
    expect Fs.files[file] == found
    return
  }

  expect app.journal.changes.size == count or app.notice is :problem(_)
  expect app.submit(:start_day(january(9)), "")

  // Zeros before the last line are just what a power cut can leave while that line is written.
  for line in lines[..count - 1] {
    expect Fs.files[file].contains(line) or not found.contains(line)
  }
}

test "each day's sheet is the one that a new window would show" {
  var app = opened_after(morning()), sheets = List<List<Text>>()
  for change in two_days {
    _ = app.sheet()
    expect app.submit(change, "")
  }

  sheets.push(app.sheet())
  app.show_day(DayId(1))
  sheets.push(app.sheet())
  _ = take app

  var fresh = opened()
  for day in reverse 0..2 {
    fresh.show_day(DayId(day))
    expect fresh.sheet() == sheets[day]
  }
}

test "a closed day's sheet has its first change and its last, and none of the next day's" {
  var app = opened_after(morning() + [:mark(ann, lashing, :refused)])
  first = app.sheet()
  for change in [Change.start_day(january(7))] + two_jobs() { expect app.submit(change, "") }
  expect app.submit(:mark(bo, lashing, :accepted), "") and app.sheet() == first

  app.show_day(DayId(1))
  second = app.sheet()
  expect second.has("Bo        12.00  SENT, charged 8.") and second != first
  expect app.submit(:start_day(january(8)), "") and app.sheet() == second
}

type Member = Int where 0 <= it < 3
type JobNumber = Int where 0 <= it < 2

type Step =
  | answer(JobNumber, Mark)
  | send_away(Member, JobNumber, is_excused: Bool)
  | toggle_back(Member)
  | correct(Member, JobNumber, Mark)
  | no_show(Member, JobNumber)
  | cancel(JobNumber)
  | undo

fn App.run(edit self, step: Step) {
  match step {
    :answer(job, mark) => if @hall.offer(JobId(job)) is some(worker) {
      @mark(Cursor { worker, job: JobId(job) }, mark)
    }
    :send_away(who, job, is_excused) => {
      cell = Cursor { worker: WorkerId(who), job: JobId(job) }
      @mark(cell, if is_excused { :excused } else { :absent })
    }
    :toggle_back(who) => @toggle_back(WorkerId(who))
    :correct(who, job, mark) => _ = @submit(fix(WorkerId(who), JobId(job), mark, 7), "")
    :no_show(who, job) => @record_no_show(Cursor { worker: WorkerId(who), job: JobId(job) })
    :cancel(job) => _ = @submit(cancels(JobId(job), 1), "")
    :undo => @take_back()
  }
}

fn is_waiting_in_hall(worker: Worker, hall: Hall, job: JobId) -> Bool {
  entries = worker.card.today.entries
  is_out = entries.last() is some(latest)
    and latest.mark is not :refused
    and latest.whereabouts is :as_marked
    and latest.sequel is not :stood_down(_)
  has_had_turn = entries.any(entry => entry.job == job and not entry.is_early)
  is_qualified = hall.job(job).skills.all(skill => worker.profile.skills.has(skill))
  is_qualified and not is_out and not has_had_turn
}

test "no offer goes past someone in the hall who hasn't had their turn" (steps: List<Step>) {
  // With absences free, they can be entered in advance too.
  var app =
    opened_after(morning() + [:set_settings(Settings { charges: Charges { absences: false } })])
  for step in steps {
    app.run(step)
    for job in [JobId(0), JobId(1)].filter(id => app.hall.has_place(id)) {
      waiting = app.hall.workers.filter(worker => is_waiting_in_hall(worker, app.hall, job))
      fewest = waiting.map(worker => worker.card.hours).min()
      expect app.hall.offer(job).map(id => app.hall.worker(id).card.hours) == fewest
    }
  }
}

// The hall once the dispatcher has used the form to correct this entry to an excuse.
fn after_excusing(take hall: Hall, id: WorkerId, entry: Entry) -> Hall {
  var filled = form.correct(id, "", hall.today_id(), entry)
  filled.fields[0].chosen = filled.fields[0].choices.find("excused") else panic("that's a choice")
  filled.fields[2].value = "doctor"
  hall.apply(filled.change(hall))
  hall
}

// What keeps each worker from a job that anyone could take.
fn whereabouts(hall: Hall) -> List<Obstacle?> {
  hall.workers.map(worker => line.obstacle(worker, JobId(2), Job { title: "Sweep", hours: 4 }))
}

test "excusing a refusal moves nobody, even once later marks are taken back" (steps: List<Step>) {
  var app = opened_after(morning() + [:mark(ann, lashing, :refused)])
  for step in steps { app.run(step) }
  for at, worker in app.hall.workers {
    for refusal in worker.card.today.entries.filter(entry => entry.mark is :refused) {
      var refused = copy app.hall, excused = after_excusing(app.hall, WorkerId(at), refusal)
      loop {
        expect whereabouts(excused) == whereabouts(refused)
        excused.apply(:take_back) catch _ { break }
        refused.apply(:take_back)
      }
    }
  }
}
