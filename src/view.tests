import system { FakeDisk }
import ./desk { Desk, alt_y, clear, down, escape, left, lines_job, pasted, right, up }
import ./rules { Charges, Settings }
import ./samples { ann, bo, goes_on_leave, january, lashing, morning, sample_journal, two_jobs }
import ./terms { JobId, WorkerId }

with Fs, Disk, FileInfo, FileControl = FakeDisk.new()

test "a form with a mistake stays open, and Esc cancels it" {
  var desk = Desk.new()
  expect desk.press("2w \r\r\r").contains("Name: this can't be blank.")
  _ = desk.press(escape)
  expect desk.press("2wAnn\r\r1.234\r").contains("type hours such as")
  expect desk.press("{clear}-1\r").contains("hours go from 0")
  expect desk.press(escape).contains("no workers yet")
}

test "a change that can't be saved isn't made, and can be tried again" {
  var desk = Desk.new()
  Fs.free_bytes = 0
  expect desk.press("2wAnn\r\r\r").contains("That wasn't recorded")
  expect desk.app.hall.workers.is_empty()
  Fs.free_bytes = 1 << 30
  expect desk.press("\r").contains("Ann 0.00")
}

test "each mark reorders the board, and moves the cursor to the next offer" {
  var desk = Desk.after(morning())
  expect desk.press("")
    .contains("Ann 10.00 > OFFER > OFFER\nBo 12.00 #2 unqualified\nCy 14.00 #3 #2")
  expect desk.press("r")
    .contains("Bo 12.00 > OFFER unqualified\nCy 14.00 #2 > OFFER\nAnn 18.00 refused +8 #2")
  screen = desk.press("aa")
  expect screen.contains("2/2 full 0/1 sent") and screen.contains("Ann, for Gantry: first in line")
  expect desk.press("e").contains("2/2 full 0/1 short")
}

test "a cell can't be marked out of turn, and says why its worker is left out" {
  var desk = Desk.after(morning())
  expect desk.press("{down}a").contains("Ann is ahead in line")
  expect desk.press(right).contains("Bo, for Gantry: not qualified (needs crane).")
  expect desk.press("\t").contains("Ann, for Gantry: first in line")
  expect desk.press("\t").contains("Ann, for Lashing: first in line")
}

test "each kind of reason is shown in the cell, and in full below the board" {
  var desk = Desk.after(morning())
  expect desk.press("a").contains("Ann 18.00 accepted +8 working")
  expect desk.press("{down}{down}{right}").contains("Ann, for Gantry: already sent to Lashing.")
  expect desk.press("ux").contains("Ann 18.00 absent +8 away")
  expect desk.press("{down}{down}{right}").contains("Ann, for Gantry: absent from the hall.")
  expect desk.press("ue").contains("Ann 10.00 excused away")
  expect desk.press("{up}{right}").contains("Ann, for Gantry: excused from the hall.")
  screen = desk.press("u2l1")
  expect screen.contains("Ann 10.00 on leave on leave")
  expect screen.contains("Ann, for Lashing: on leave.")
}

test "a job is added, edited and called off" {
  var desk = Desk.new()
  expect desk.press("wAnn\r\r\rjPier 4\r\r\r\r").contains("Pier 4\n8h\nWorker Hours 0/1 sent")
  expect desk.press("\r\rCrane\r.5\r{clear}x\r").contains("type a whole number")
  expect desk.press("{clear}3\r").contains("8.5h crane\nWorker Hours 0/3 short")
  expect desk.press("\r\r\r\r{clear}0\r").contains("no jobs on this board")
}

test "a job that's called off after an answer keeps its column, and its place on the sheet" {
  var desk = Desk.sample_in_march()
  screen = desk.press("r\r\r\r\r{clear}0\r")
  expect screen.contains("Hours called off") and screen.contains("Hana Mori 116.00 - ")
  expect screen.contains("Bo Lindqvist 120.00 refused +8")
  expect desk.app.sheet().join("\n").contains("""
    Pier 7 lashing (8 hours, needs lasher): called off
    ------------------------------------------------------------------------------
    Worker          Hours  What happened
    Eli Brandt     100.00  Passed over: not qualified (needs lasher).
    Dev Patel      108.00  Passed over: not qualified (needs lasher).
    Bo Lindqvist   112.00  Refused, charged 8.
    Nobody further down the line was reached.
    """)
}

test "the board follows the cursor across more jobs than fit" {
  var desk = Desk.sample_in_march()
  expect desk.press("jSweep\r\r4\r1\rjTally\r\r4\r1\r").contains("Jobs 1-4 of 6")
  screen = desk.press(right.repeat(5))
  expect screen.contains("Jobs 3-6 of 6")
  expect screen.contains("Bo Lindqvist, for Tally: number 3 in line, waiting since 2027-01-05.")
}

test "a screen of any size can be drawn" (columns: u8, rows: u8, screen: Screen) {
  var desk = Desk.after(morning())
  desk.session.resize((Int(columns), Int(rows)))
  _ = desk.press("{screen.key}")
  _ = desk.press("w")
}

test "u takes back the latest mark" {
  var desk = Desk.after(morning())
  screen = desk.press("au")
  expect screen.contains("Taken back: Ann, accepted") and screen.contains("Ann 10.00 > OFFER")
  expect desk.press("u").contains("Nothing has been marked today")
}

test "a board that's out of date says so, and n starts the calendar's day" {
  var desk = Desk.after(morning())
  desk.calendar_date = january(11)
  expect desk.press("a").contains("It's now 2027-01-11")
  screen = desk.press("n\r")
  expect screen.contains("Monday 11 January 2027") and screen.contains("no jobs on this board")
  expect desk.press("d{clear}2027-01-06\r").contains("has to be after 2027-01-06")
  expect desk.press("{clear}2027-01-12\ry").contains("Tuesday 12 January")
}

test "n and Enter don't close the day while the calendar is still on it" {
  var desk = Desk.sample()
  asked = desk.press("n\r")
  expect desk.app.hall.today.date == january(6)
  expect asked.contains("2027-01-07 is 1 day ahead") and asked.contains("has 6 unfilled places")
  expect asked.contains("Closing the open day is final")

  // The key isn't typed into the form, and doesn't close it.
  form_again = desk.press(each(stray_keys.filter(key => key != alt_y)[..]))
  expect form_again.contains("Date 2027-01-07 ") and not form_again.contains("ahead")
  expect Fs.files["hall/journal.jsonl"] == sample_journal

  screen = desk.press("\ry")
  expect screen.contains("Thursday 7 January") and not screen.contains("Date")
  expect screen.contains("This day is ahead of the calendar, which says 2027-01-06.")
  expect desk.press("[").contains("the open day, which is ahead of the calendar.")
}

test "the calendar's date, or an earlier one, needs no question" {
  var desk = Desk.sample()
  desk.calendar_date = january(each(7, 9))
  screen = desk.press(each("n\r", "n{clear}2027-01-07\r", "d{clear}2027-01-07\r"))
  expect screen.contains("Saved.") and not screen.contains("ahead")
}

test "the question counts just the places that are still unfilled" {
  var desk = Desk.after(morning())
  expect desk.press("aan\r").contains("has 1 unfilled place.")
  _ = desk.press(escape)
  _ = desk.press(escape)
  screen = desk.press("an\r")
  expect screen.contains("is final") and not screen.contains("unfilled")
}

test "a date that the hall would refuse is refused with no question" {
  var desk = Desk.after([:start_day(january(10)), :start_day(january(20))])
  screen = desk.press("t{each("n", "d")}{clear}2027-01-09\r")
  expect screen.contains("The date has to be after") and not screen.contains("days ahead")
}

test "a date that was agreed to and can't be saved goes back to its form" {
  var desk = Desk.sample()
  Fs.free_bytes = 0
  expect desk.press("n\ry").contains("That wasn't recorded")
  Fs.free_bytes = 1 << 30
  expect desk.press("\r").contains("1 day ahead")
  expect desk.press("y").contains("Thursday 7 January")
}

test "a mistyped year isn't taken without a word" {
  var desk = Desk.sample()
  asked = desk.press("d{clear}2072-01-07\r")
  expect desk.app.hall.today.date == january(6)
  expect asked.contains("2072-01-07 is 16,437 days ahead")
  expect not asked.contains("unfilled") and not asked.contains("final")
  expect desk.press("y").contains("This day is ahead of the calendar")
  screen = desk.press("d{clear}2027-01-06\r")
  expect screen.contains("Wednesday 6 January 2027") and not screen.contains("ahead")
}

type Ahead = Int where -2 <= it <= 400
type Stray = Int where 0 <= it < 12
type Slip = next_day | typed(starts_day: Bool, Ahead) | key(Stray) | night_passes
type Slips = List<Slip> where it.size <= 20

const stray_keys = [
  "\r",
  escape,
  "\t",
  " ",
  "n",
  "d",
  "Y",
  "a",
  "\x7f",
  down,
  alt_y,
  "\x1b[200~y\x1b[201~",
]

test "without a y, no day is ever dated after the calendar" (slips: Slips) {
  set_time_limit(120s)
  var desk = Desk.after(morning())
  for slip in slips {
    match slip {
      :next_day => _ = desk.press("n\r")
      :typed(starts_day, ahead) => {
        date = desk.calendar_date.plus_days(ahead) else panic("that's a date")
        _ = desk.press("{if starts_day { "n" } else { "d" }}{clear}{date}\r")
      }
      :key(which) => _ = desk.press(stray_keys[which])
      :night_passes =>
        desk.calendar_date = desk.calendar_date.plus_days(1) else panic("that's a date")
    }

    expect desk.app.hall.today.date <= desk.calendar_date
  }
}

test "a closed day can be looked at, but not marked" {
  var desk = Desk.after(morning())
  screen = desk.press("ran\ry[[")
  expect screen.contains("This day is closed") and screen.contains("1/2 short 0/1 short")
  expect screen.contains("Ann 18.00 refused +8 -\nBo 20.00 accepted +8 -")
  expect desk.press("aubj") == screen
  expect desk.press("t]").contains("Thursday 7 January")
}

test "each setting can be changed, and the form opens on what was saved" {
  var desk = Desk.after(morning())
  expect desk.press(
    "s{clear}Local 9\r{right}\r{clear}4\r{left}\r{right}\r{right}{right}{right}\r40\r"
  ).contains("- Local 9")
  charges = Charges { refusals: :all_count, free_below: 4, absences: false, excuses: true }
  wanted = Settings { hall_name: "Local 9", charges, newcomer: :fixed(40) }
  expect desk.app.hall.settings == wanted
  expect desk.press("s\r\r\r\r\r\r\r").contains("Saved.") and desk.app.hall.settings == wanted
}

test "once work has been marked, the settings decide a newcomer's hours and new charges wait" {
  var desk = Desk.after(morning())
  expect desk.press("aw").contains("starts with 14.67 hours")
  expect desk.press("Di\r\r").contains("Di 14.67 #3 unqualified")
  expect desk.press("s\r{right}\r\r\r\r\r\r").contains("start with the next day")
}

test "the sheet follows the board, and each day's can be saved for printing" {
  var desk = Desk.after(morning())
  expect desk.press("3").contains("Ann 10.00 Next in line")
  expect desk.press("1r3").contains("Ann 10.00 Refused, charged 8.")
  expect not desk.press("1n\ry3").contains("Refused")
  expect desk.press("[p").contains("ready to print, in hall/sheet-2027-01-06.txt")
  expect Fs.files["hall/sheet-2027-01-06.txt"].contains("Refused, charged 8.")

  Fs.free_bytes = 0
  expect desk.press("]p").contains("The sheet wasn't saved")
}

test "a worker's history shows how their hours add up" {
  var desk = Desk.after(morning())
  screen = desk.press("an\ry[c\r{clear}6\rrain\rh")
  expect screen.contains("Ann: 16.00 hours") and screen.contains("10.00 starting figure")
  expect screen.contains("2027-01-06 +6 accepted Lashing") and screen.contains("Reason: rain")
  expect not desk.press(escape).contains("starting figure")
}

test "whatever keys are pressed, the board is what has been saved" (choices: List<u8>) {
  set_time_limit(120s)
  var desk = Desk.after(morning())
  _ = desk.frame()
  for choice in choices {
    events = desk.session.active_events().filter(event => event is not :key(:char('q'), _))
    desk.session.send_event(events[choice % events.size])
    _ = desk.frame()
  }

  saved = desk.app.journal.replay(desk.app.journal.changes.size)
  expect saved == desk.app.hall
  expect Fs.files["hall/journal.jsonl"].count(byte => byte == '\n') == desk.app.journal.changes.size
}

test "the help has the keys of each screen, and a closed day's has no marks" {
  var desk = Desk.after(morning())
  expect desk.press("").contains("a accepted r refused x absent e excused")
  expect desk.press("2").contains("l leave r retire")
  screen = desk.press("1an\ry[")
  expect screen.contains("c correct") and not screen.contains("r refused")
}

// Each key with Alt, as terminals send it. Esc is left out, since that's read as two of them.
fn alt_keys() -> List<Text> {
  typed = List.filled_by(128, code => Text("{Char(u8(code))}")).filter(key => key != escape)
  named = [up, down, left, right, "\x1b[H", "\x1b[F", "\x1b[Z", "\x1b[3~", "\x1b[5~", "\x1b[6~"]
  encoded = [
    "1;3A", "1;3B", "1;3C", "1;3D", "1;3H", "1;3F", "3;3~", "5;3~", "6;3~", "13;3u", "27;3u",
  ]
  (typed + ["é"]).map(key => escape + key)
    + named.map(key => "{escape}{key}")
    + encoded.map(key => "{escape}[{key}")
}

test "outside a form, no Alt key does anything" {
  set_time_limit(120s)
  var desk = Desk.sample()
  desk.session.resize((80, 16))
  _ = desk.press(each("a", "[", "2{down}", "3{down}", "h", "n\r"))
  (screen, selected) = (desk.press(""), ui.highlighted_text(desk.frame()))
  saved = copy Fs.files
  for key in alt_keys() {
    expect desk.press(key) == screen and ui.highlighted_text(desk.frame()) == selected
    expect Fs.files == saved and not desk.session.has_quit()
  }
}

test "in a form, an Alt key does no more than edit the text" {
  set_time_limit(120s)
  var desk = Desk.sample()
  _ = desk.press(each("wMaria Gonzales", "s\r", "n", "k\rno ship", "r[c", "2c\rmisread"))
  (before, focus) = (copy desk.app.form else panic("no form is open"), desk.session.focused_name())
  saved = copy Fs.files
  for key in alt_keys() {
    _ = desk.press(key)
    expect desk.app.form is some(open)
      and open.purpose == before.purpose
      and open.problem.is_empty()
      and open.fields.map(field => field.chosen) == before.fields.map(field => field.chosen)
    expect desk.session.focused_name() == focus and desk.app.question is none
    expect Fs.files == saved and not desk.session.has_quit()
  }

  _ = desk.press(escape)
  expect desk.app.form is none
}

test "after two jobs are renamed, the sheet's reasons name each by the title in its heading" {
  var desk = Desk.sample()
  sweep = JobId(4)
  _ = desk.press("jSweep\r\r4\r\r")
  _ = desk.press_on("Eli", "a", lines_job)
  _ = desk.press_on("Eli", "oa", lines_job)
  expect desk.press_on("Bo", "a", sweep).contains("Bo Lindqvist is marked accepted for Sweep.")
  _ = desk.press_on("Bo", "\r{clear}Berth 3\r\r\r\r", lines_job)
  _ = desk.press_on("Bo", "\r{clear}Lines\r\r\r\r", sweep)
  if each(false, true) { _ = desk.press("n\ry[") }
  expect desk.app.sheet().join("\n").contains("""
    Lines (4 hours): 1 of 1 sent
    ------------------------------------------------------------------------------
    Worker          Hours  What happened
    Eli Brandt     102.00  Passed over: a no-show for Berth 3.
    Dev Patel      110.00  Passed over: already sent to Berth 3.
    Bo Lindqvist   112.00  SENT, charged 4.
    """)
}

test "every other typed figure still starts at 0" {
  var desk = Desk.sample()
  keys = each(
    "jSweep\r\r-1\r\r",
    "k-1\rfog\r",
    "s\r\r{clear}-1\r\r\r\r\r",
    "s\r\r\r\r\r\r-1\r",
    "[c\r{clear}-1\rrain\r",
    "[g-1\rrain\r",
  )
  expect desk.press(keys).contains("hours go from 0")
  expect Fs.files["hall/journal.jsonl"] == sample_journal
}
