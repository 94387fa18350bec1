import system { FakeDisk }
import ./samples { january, joins }

with Fs, Disk, FileInfo, FileControl = FakeDisk.new()

const file = "hall/journal.jsonl"

fn save(names: [Str]) {
  var journal = open("hall", january(6))
  for name in names { journal.add(joins(Text(name))) }
}

fn saved_names() -> List<Text> {
  journal = open("hall", january(6))
  journal.replay(journal.changes.size).workers.map(worker => Text(worker.profile.name))
}

test "changes are read back in order" {
  save(["Ann", "Bo"])
  save(["Cy"])
  expect saved_names() == ["Ann", "Bo", "Cy"]
}

test "only one dispatcher has the records open" {
  _first = open("hall", january(6))
  expect open("hall", january(6)) fails Fault.in_use
}

test "a torn last line is left out, and the next change takes its place" {
  save(["Ann"])
  torn = each(`{"add_wor`, "\{\"add\0\0\0]}\n")
  Fs.files[file].extend(torn)
  save(["Bo"])
  expect saved_names() == ["Ann", "Bo"]
}

test "a whole last line is kept even without its line break" {
  save(["Ann"])
  _ = Fs.files[file].pop()
  save(["Bo"])
  expect saved_names() == ["Ann", "Bo"]
}

test "a damaged line is reported, and nothing is skipped" {
  save(["Ann"])
  Fs.files[file].extend("shopping list\n")
  expect open("hall", january(6)) fails Fault.damaged(3)
}

test "records that have lost their line breaks aren't taken for one torn line" {
  save(["Ann", "Bo"])
  records = Fs.files[file].replace("\n", "\r")
  Fs.files[file] = records
  expect open("hall", january(6)) fails Fault.damaged(1)
  expect Fs.files[file] == records
}

test "a whole change with junk in place of its line break isn't taken for a torn line" {
  save(["Ann"])
  _ = Fs.files[file].pop()
  Fs.files[file].extend("xxx")
  expect open("hall", january(6)) fails Fault.damaged(2)
}

test "a line that the hall would have refused is damage too" {
  save(["Ann", "Ann"])
  expect saved_names() fails Fault.damaged(3)
}

test "nothing is added to a file that someone else has edited" {
  var journal = open("hall", january(6))
  journal.add(joins("Ann"))
  io.save(file, "")
  expect journal.add(joins("Bo")) fails Fault.edited
}

test "a power cut loses no change that was saved" {
  save(["Ann"])
  Disk.power_loss_after = each(0..8)
  var saved: List<Text> = ["Ann"]
  {
    var journal = open("hall", january(6))
    for name in ["Bo", "Cy"] {
      journal.add(joins(Text(name)))
      saved.push(name)
    }
  } catch _ {}

  Disk.restart(each(0..10))
  found = saved_names()
  expect found.first_items(saved.size) == saved and found.size <= saved.size + 1
}

fn saved_changes(today: Date) -> List<Change> { open("hall", today).changes }

test "a change that a kill interrupted is safe from a power cut once it has been shown" {
  Disk.snapshot_at = each(0..20)
  save(["Ann", "Bo"])
  with Fs, Disk, FileInfo, FileControl = Disk.at_snapshot() {
    shown = saved_changes(january(7))
    Disk.restart(each(0..6))
    expect saved_changes(january(8)) == shown
  }
}

test "a power cut loses nothing while the journal's end is being mended" {
  save(["Ann"])
  match each(0..4) {
    0 => _ = Fs.files[file].pop()
    1 => Fs.files[file].extend(`{"add_wor`)
    2 => Fs.files[file].extend("\{\"add_worker{"\0".repeat(90)}]}\n")
    else => Fs.files[file].extend("{"\0".repeat(9)}{"x".repeat(900)}]}\n")
  }

  Disk.power_loss_after = each(0..12)
  is_saved = {
    save(["Bo"])
    true
  } catch _ {
    false
  }

  Disk.restart(each(0..30))
  found = saved_names()
  expect found == ["Ann", "Bo"] or (found == ["Ann"] and not is_saved)
  save(["Cy"])
  expect saved_names() == found + ["Cy"]
}

test "any change is read back as it was written" (change: Change) {
  {
    var journal = open("hall", january(6))
    journal.add(change)
  }

  expect saved_changes(january(6)) == [:start_day(january(6)), change]
}

test "a line can be torn at any byte, and the records still open" (change: Change) {
  save(["Zoë"])
  before = saved_changes(january(6))
  records = copy Fs.files[file]
  line = json.encode(change)
  for size in 0..line.size {
    Fs.files[file] = concat([records, line.bytes[..size]])
    expect saved_changes(january(7)) == before
  }
}
