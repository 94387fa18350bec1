import sim
import system { FakeDisk, FakeLog }
import ./desk { opened, opened_after }
import ./samples { all_hours, ann, bo, cancels, fix, fix_gang, january, lashing, morning, two_jobs }

with Fs, Disk, FileInfo, FileControl = FakeDisk.new(), Log = FakeLog.new()

const two_days: List<Change> = [
  :mark(ann, lashing, :refused),
  :mark(bo, lashing, :accepted),
  :take_back,
  :start_day(january(7)),
  fix(ann, lashing, :excused, 8),
]

const file = "hall/journal.jsonl"

fn saved() -> List<Change> { opened().journal.changes }

test "whatever the disk does, the board is what has been saved, and a power cut loses none of it" {
  var app = opened_after(morning()), failed_since = List<Change>()
  simulate(() => {
    for change in two_days {
      before = copy app.hall
      if app.submit(change) {
        failed_since.clear()
      } else {
        failed_since.push(change)
        expect app.hall == before
      }

      expect app.hall == app.journal.replay(app.journal.changes.size)
    }
  })

  shown = copy app.journal.changes
  _ = take app
  Disk.restart(Sim.below(9))

  // A failing disk may also fail to remove a line again, and then nothing is added after it.
  found = saved()
  expect found == shown or failed_since.any(change => found == shown + [change])
}

test "however often it's killed, a power cut loses no change that was shown" {
  _ = opened_after(morning())
  first = morning().size + 1
  simulate(() => sim.with_crashes(() => {
    var app = opened() catch _ { return }
    loop {
      made = app.journal.changes.size - first
      Log.line("{made}")
      if made == two_days.size or not app.submit(two_days[made]) { break }
    }
  }))

  Disk.restart(Sim.below(9))
  found = saved()
  shown = Log.lines.filter_map(line => line.to_int()).max() else 0
  expect found.size >= first + shown and found[first..] == two_days[..found.size - first]
}

fn gang_sent() -> App {
  opened_after(morning() + [:mark(ann, lashing, :accepted), :mark(bo, lashing, :accepted)])
}

// Each of these changes leaves both of the gang with 3 hours for the job.
fn gang_changes() -> List<Change> { [cancels(lashing, 3), fix_gang(ann, lashing, 3)] }

test "a power cut leaves a cancellation or a gang's hours saved for all of the gang or for none" {
  var app = gang_sent()
  Disk.power_loss_after = each(0..8)
  is_shown = app.submit(gang_changes()[each(0, 1)])
  expect all_hours(app.hall) == if is_shown { [13, 15, 14] } else { [18, 20, 14] }
  _ = take app

  Disk.restart(each(0..10))
  found = all_hours(opened().hall)
  expect found == [13, 15, 14] or (found == [18, 20, 14] and not is_shown)
}

test "a cancellation or a gang's hours that's torn at any byte changes nobody" {
  var app = gang_sent()
  (before, first) = (copy app.hall, Fs.files[file].size)
  expect app.submit(gang_changes()[each(0, 1)])
  (after, records) = (copy app.hall, copy Fs.files[file])
  _ = take app

  // The line is whole even without its line break.
  for size in first..=records.size {
    Fs.files[file] = copy records[..size]
    expect opened().hall == if size < records.size - 1 { before } else { after }
  }
}

test "the dispatcher is told if the journal's last lines have turned to zeros" {
  _ = opened_after(morning() + two_days)
  expect opened().notice is :nothing
  size = Fs.files[file].size
  for at in size - 200..size { Fs.files[file][at] = 0 }
  expect opened().notice is :problem(text) and text.contains("can't be read")
}

type Damage =
  | overwritten(from: u16, count: u16, Filler)
  | line_breaks_lost(from: u16, becomes_cr: Bool)

table Filler | byte: u8 {
  zero       | 0
  letter     | 'x'
  quote      | '"'
  not_utf8   | 0xff
}

fn damaged(records: [u8], damage: Damage) -> List<u8> {
  match damage {
    :overwritten(from, count, filler) => {
      first = Int(from) % records.size
      end = min(first + Int(count), records.size)
      concat([records[..first], List.filled(end - first, filler.byte), records[end..]])
    }
    :line_breaks_lost(from, becomes_cr) => {
      first = Int(from) % records.size
      concat([records[..first], records[first..].replace("\n", if becomes_cr { "\r" } else { "" })])
    }
  }
}

test "damage never hides a change without a warning, or gets a whole one erased" (damage: Damage) {
  count = opened_after(morning() + two_days).journal.changes.size
  lines = Fs.files[file].utf8_lossy().lines().map(line => Text(line))
  found = damaged(Fs.files[file], damage)
  Fs.files[file] = found

  var app = opened() catch _ {
    expect Fs.files[file] == found
    return
  }

  expect app.journal.changes.size == count or app.notice is :problem(_)
  expect app.submit(:start_day(january(9)))

  // Zeros before the last line are just what a power cut can leave while that line is written.
  for line in lines[..count - 1] {
    expect Fs.files[file].contains(line) or not found.contains(line)
  }
}

test "each day's sheet is the one that a new window would show" {
  var app = opened_after(morning()), sheets = List<List<Text>>()
  for change in two_days {
    _ = app.sheet()
    expect app.submit(change)
  }

  sheets.push(app.sheet())
  app.show_day(DayId(1))
  sheets.push(app.sheet())
  _ = take app

  var fresh = opened()
  for day in reverse 0..2 {
    fresh.show_day(DayId(day))
    expect fresh.sheet() == sheets[day]
  }
}

test "a closed day's sheet has its first change and its last, and none of the next day's" {
  var app = opened_after(morning() + [:mark(ann, lashing, :refused)])
  first = app.sheet()
  for change in [Change.start_day(january(7))] + two_jobs() { expect app.submit(change) }
  expect app.submit(:mark(bo, lashing, :accepted)) and app.sheet() == first

  app.show_day(DayId(1))
  second = app.sheet()
  expect second.has("Bo        12.00  SENT, charged 8.") and second != first
  expect app.submit(:start_day(january(8))) and app.sheet() == second
}
