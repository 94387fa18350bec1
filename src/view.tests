// What all the screens and forms share. Tests of one subject are in the file that's named for it.
import system { FakeDisk }
import ./desk { Desk, clear, down, escape, left, lines_job, right, up }
import ./rules { Charges, Settings }
import ./samples { morning, sample_journal }
import ./terms { JobId }

with Fs, Disk, FileInfo, FileControl = FakeDisk.new()

// Each key with Alt, as terminals send it. Esc is left out, since that's read as two of them.
fn alt_keys() -> List<Text> {
  typed = List.filled_by(128, code => Text("{Char(u8(code))}")).filter(key => key != escape)
  named = [up, down, left, right, "\x1b[H", "\x1b[F", "\x1b[Z", "\x1b[3~", "\x1b[5~", "\x1b[6~"]
  encoded = [
    "1;3A", "1;3B", "1;3C", "1;3D", "1;3H", "1;3F", "3;3~", "5;3~", "6;3~", "13;3u", "27;3u",
  ]
  (typed + ["é"]).map(key => escape + key)
    + named.map(key => "{escape}{key}")
    + encoded.map(key => "{escape}[{key}")
}

// --- Every screen ---

test "a screen of any size can be drawn" (columns: u8, rows: u8, screen: Screen) {
  var desk = Desk.after(morning())
  desk.session.resize((Int(columns), Int(rows)))
  _ = desk.press("{screen.key}")
  _ = desk.press("w")
}

test "the help has the keys of each screen, and a closed day's has no marks" {
  var desk = Desk.after(morning())
  expect desk.press("").contains("a accepted r refused x absent e excused")
  expect desk.press("2").contains("l leave r retire")
  screen = desk.press("1an\ry[")
  expect screen.contains("c correct") and not screen.contains("r refused")
}

test "whatever keys are pressed, the board is what has been saved" (choices: List<u8>) {
  set_time_limit(120s)
  var desk = Desk.after(morning())
  _ = desk.frame()
  for choice in choices {
    events = desk.session.active_events().filter(event => event is not :key(:char('q'), _))
    desk.session.send_event(events[choice % events.size])
    _ = desk.frame()
  }

  saved = desk.app.journal.replay(desk.app.journal.changes.size)
  expect saved == desk.app.hall
  expect Fs.files["hall/journal.jsonl"].count(byte => byte == '\n') == desk.app.journal.changes.size
}

test "outside a form, no Alt key does anything" {
  set_time_limit(120s)
  var desk = Desk.sample()
  desk.session.resize((80, 16))
  _ = desk.press(each("a", "[", "2{down}", "3{down}", "h", "n\r"))
  (screen, selected) = (desk.press(""), ui.highlighted_text(desk.frame()))
  saved = copy Fs.files
  for key in alt_keys() {
    expect desk.press(key) == screen and ui.highlighted_text(desk.frame()) == selected
    expect Fs.files == saved and not desk.session.has_quit()
  }
}

// --- Forms ---

test "a form with a mistake stays open, and Esc cancels it" {
  var desk = Desk.new()
  expect desk.press("2w \r\r\r").contains("Name: this can't be blank.")
  _ = desk.press(escape)
  expect desk.press("2wAnn\r\r1.234\r").contains("type hours such as")
  expect desk.press("{clear}-1\r").contains("hours go from 0")
  expect desk.press(escape).contains("no workers yet")
}

test "a change that can't be saved isn't made, and can be tried again" {
  var desk = Desk.new()
  Fs.free_bytes = 0
  expect desk.press("2wAnn\r\r\r").contains("That wasn't recorded")
  expect desk.app.hall.workers.is_empty()
  Fs.free_bytes = 1 << 30
  expect desk.press("\r").contains("Ann 0.00")
}

test "every typed figure but a corrected starting one starts at 0" {
  var desk = Desk.sample()
  keys = each(
    "jSweep\r\r-1\r\r",
    "k-1\rfog\r",
    "s\r\r{clear}-1\r\r\r\r\r",
    "s\r\r\r\r\r\r-1\r",
    "[c\r{clear}-1\rrain\r",
    "[g-1\rrain\r",
  )
  expect desk.press(keys).contains("hours go from 0")
  expect Fs.files["hall/journal.jsonl"] == sample_journal
}

test "in a form, an Alt key does no more than edit the text" {
  set_time_limit(120s)
  var desk = Desk.sample()
  _ = desk.press(each("wMaria Gonzales", "s\r", "n", "k\rno ship", "r[c", "2c\rmisread"))
  (before, focus) = (copy desk.app.form else panic("no form is open"), desk.session.focused_name())
  saved = copy Fs.files
  for key in alt_keys() {
    _ = desk.press(key)
    expect desk.app.form is some(open)
      and open.purpose == before.purpose
      and open.problem.is_empty()
      and open.fields.map(field => field.chosen) == before.fields.map(field => field.chosen)
    expect desk.session.focused_name() == focus and desk.app.question is none
    expect Fs.files == saved and not desk.session.has_quit()
  }

  _ = desk.press(escape)
  expect desk.app.form is none
}

test "each setting can be changed, and the form opens on what was saved" {
  var desk = Desk.after(morning())
  expect desk.press(
    "s{clear}Local 9\r{right}\r{clear}4\r{left}\r{right}\r{right}{right}{right}\r40\r"
  ).contains("- Local 9")
  charges = Charges { refusals: :all_count, free_below: 4, absences: false, excuses: true }
  wanted = Settings { hall_name: "Local 9", charges, newcomer: :fixed(40) }
  expect desk.app.hall.settings == wanted
  expect desk.press("s\r\r\r\r\r\r\r").contains("Saved.") and desk.app.hall.settings == wanted
}

test "once work has been marked, the settings decide a newcomer's hours and new charges wait" {
  var desk = Desk.after(morning())
  expect desk.press("aw").contains("starts with 14.67 hours")
  expect desk.press("Di\r\r").contains("Di 14.67 #3 unqualified")
  expect desk.press("s\r{right}\r\r\r\r\r\r").contains("start with the next day")
}

// --- The sheet and the history ---

test "the sheet follows the board, and each day's can be saved for printing" {
  var desk = Desk.after(morning())
  expect desk.press("3").contains("Ann 10.00 Next in line")
  expect desk.press("1r3").contains("Ann 10.00 Refused, charged 8.")
  expect not desk.press("1n\ry3").contains("Refused")
  expect desk.press("[p").contains("ready to print, in hall/sheet-2027-01-06.txt")
  expect Fs.files["hall/sheet-2027-01-06.txt"].contains("Refused, charged 8.")

  Fs.free_bytes = 0
  expect desk.press("]p").contains("The sheet wasn't saved")
}

test "after two jobs are renamed, the sheet's reasons name each by the title in its heading" {
  var desk = Desk.sample()
  sweep = JobId(4)
  _ = desk.press("jSweep\r\r4\r\r")
  _ = desk.press_on("Eli", "a", lines_job)
  _ = desk.press_on("Eli", "oa", lines_job)
  expect desk.press_on("Bo", "a", sweep).contains("Bo Lindqvist is marked accepted for Sweep.")
  _ = desk.press_on("Bo", "\r{clear}Berth 3\r\r\r\r", lines_job)
  _ = desk.press_on("Bo", "\r{clear}Lines\r\r\r\r", sweep)
  if each(false, true) { _ = desk.press("n\ry[") }
  expect desk.app.sheet().join("\n").contains("""
    Lines (4 hours): 1 of 1 sent
    ------------------------------------------------------------------------------
    Worker          Hours  What happened
    Eli Brandt     102.00  Passed over: a no-show for Berth 3.
    Dev Patel      110.00  Passed over: already sent to Berth 3.
    Bo Lindqvist   112.00  SENT, charged 4.
    """)
}

test "a worker's history shows how their hours add up" {
  var desk = Desk.after(morning())
  screen = desk.press("an\ry[c\r{clear}6\rrain\rh")
  expect screen.contains("Ann: 16.00 hours") and screen.contains("10.00 starting figure")
  expect screen.contains("2027-01-06 +6 accepted Lashing") and screen.contains("Reason: rain")
  expect not desk.press(escape).contains("starting figure")
}
