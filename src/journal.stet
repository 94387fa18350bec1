// The hall's records on disk: a file with a line of JSON for each change, which is only added to.
// The hall is whatever those changes come to when they're made in order.
import io
import json
import time { Date }
import ./hall { Change, Hall }
import ./terms { DayId }

pub type Journal {
  pub readonly folder: Path,
  // Every change that has been saved.
  pub readonly changes: List<Change>,
  // How many bytes at the end of the file weren't a change when it was opened.
  pub readonly torn_size: Int,
  bookmark: io.Bookmark? = none,
  // Two dispatchers with separate boards could send the same worker to two jobs.
  _lock: io.Lock,
}

pub type Fault = in_use | damaged(line: Int) | edited

Fault is Shown {
  fn text(self) -> LogLine {
    match self {
      :in_use => "these records are already open in another window"
      :damaged(line) => "line {line} of journal.jsonl is damaged"
      :edited => "journal.jsonl has changed on disk, so quit and start again"
    }
  }
}

fn file_in(folder: Path) -> Path { "{folder}/journal.jsonl" }

// Opens the records in `folder`, or starts new ones whose first day is `today`.
pub fn open(folder: Path, today: Date) -> Journal {
  claim if succeeds { io.sync returned _ }
  claim before io.read(path) { io.sync(path) returned _ }

  io.make_folders(folder)
  lock = io.lock("{folder}/", 0s) catch io.Error { reason: :busy, .. } { fail Fault.in_use }

  // A kill can leave a line that was written and never synced, and it's about to be shown.
  io.sync(file_in(folder))
  io.sync_parent(file_in(folder))
  contents = io.read(file_in(folder)) catch io.Error { reason: :missing, .. } { [] }
  (changes, end) = parse(contents)
  var journal = Journal { folder, changes, torn_size: contents.size - end, _lock: lock }
  if journal.changes.is_empty() { journal.add(:start_day(today)) }
  journal
}

// Returns the changes, and where the last of them ends.
fn parse(contents: [u8]) -> (List<Change>, Size) {
  var changes = List<Change>(), end: Size = 0
  while end < contents.size {
    (line, rest) = contents[end..].cut('\n')
    is_last = rest is none or rest == ""

    // A power cut can leave zeros where a write was to go, even straight after a whole line.
    (written, after_zero) = if is_last { line.cut(0) } else { (line, none) }
    change = json.decode_saved<Change>(written) catch _ {
      // A crash can cut the last line short too. That change was never shown as made.
      if (rest is none or after_zero is not none) and is_unfinished(written) { break }
      fail Fault.damaged(changes.size + 1)
    }

    changes.push(change)
    if after_zero is not none { return (changes, end + written.size) }
    end += line.size + if rest is none { 0 } else { 1 }
  }

  (changes, end)
}

// The bytes are the start of one JSON value, which is all that an interrupted write can have left.
fn is_unfinished(written: [u8]) -> Bool {
  if written.is_empty() { return true }
  text = written.trim_partial_char().utf8() else return false
  json.complete_partial(text) is some(finished) and not text.starts_with(finished)
}

// Returns the hall as it was after the first `count` changes.
pub fn Journal.replay(self, count: Size) -> Hall {
  [:start_day(first_date), ..] = @changes[..count] else fail Fault.damaged(1)
  var hall = Hall.new(first_date)
  for at in 1..count {
    hall.apply(@changes[at]) catch _ { fail Fault.damaged(at + 1) }
  }

  hall
}

// The positions of a day's changes, after the one that started it.
pub fn Journal.span_of(self, day: DayId) -> (Size, Size) {
  var starts = List<Size>()
  for at, change in @changes {
    if change is :start_day(_) { starts.push(at) }
  }

  (starts[Int(day)] + 1, starts.get(Int(day) + 1) else @changes.size)
}

// Once this returns, the change will survive a power cut.
pub fn Journal.add(edit self, change: Change) {
  claim @changes == if succeeds { old @changes + [change] } else { old @changes }
  claim if succeeds { io.Appender.sync returned _ }

  // It's this change that was written, and nothing is left unsynced.
  claim if succeeds { io.Appender.into_bookmark called }
  claim before io.Appender.into_bookmark(log) {
    log.synced_size == log.size and log.added.ends_with(json.encode(change) + "\n")
  }

  var log = io.open_appender(file_in(@folder), @bookmark.take(), wait: 2s)
  var line = json.encode(change) + "\n"
  if log.change is not :same {
    contents = log.file.read_all()
    (found, end) = parse(contents)
    if found != @changes { fail Fault.edited }
    if end > 0 and contents[end - 1] != '\n' { line.insert(0, "\n") }

    // Without this sync, a power cut could bring back part of a torn line, after the new one.
    log.cut_to(end)
    log.sync()
  }

  log.add(line)
  log.sync()
  @bookmark = log.into_bookmark()
  @changes.push(change)
}
