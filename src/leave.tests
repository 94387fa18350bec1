// Going on leave, and the raise at the end of a long one, as the dispatcher sees them.
import system { FakeDisk }
import ./desk { Desk, clear, escape, right }
import ./hall { Change }
import ./rules { Settings }
import ./samples { ann, goes_on_leave, january, lashing, morning, two_jobs }

with Fs, Disk, FileInfo, FileControl = FakeDisk.new()

// The sample hall, with these members on leave since 6 January. The calendar is well past that.
fn Desk.with_leave(names: [Str]) -> Desk {
  var desk = Desk.sample_in_march()
  for name in names { expect desk.press_for(name, "l").contains("is on leave.") }
  desk
}

fn Desk.start_day(edit self, day: Int) {
  expect @press("1n{clear}{january(day)}\r").contains("Saved.")
}

// Ann started at 0, and was raised to Bo's 8 hours since 5 December was typed as the 15th.
fn Desk.with_mistaken_raise() -> Desk {
  var desk = Desk.new()
  _ = desk.press("d{clear}2026-12-01\rwAnn\r\r0\rwBo\r\r0\r")
  _ = desk.press_for("Ann", "l1jPier 4\r\r8\r\ran{clear}2026-12-15\r")
  expect desk.press_for("Ann", "l").contains("+8 hours, now 8.00.")
  expect desk.press("1d{clear}2026-12-05\r").contains("Saved.")
  desk
}

test "a worker is edited, and goes on leave and comes back" {
  var desk = Desk.new()
  expect desk.press("2wAnn\r\r\rl\r B\rcrane\r").contains("Ann B (on leave) 0.00 crane")
  expect desk.press("l").contains("Ann B 0.00 crane")
}

test "after 14 days of leave a member is raised, and the message, history and sheet say so" {
  var desk = Desk.with_leave(["Eli"])
  desk.start_day(20)
  expect desk.press_for("Eli", "l")
    .contains("Eli Brandt is back from leave: +18.64 hours, now 118.64.")
  for _ in 0..2 {
    expect desk.press("1").contains("Fatou Sow 116.50\nEli Brandt 118.64\nAnn Okafor 120.00")
    expect desk.press_for("Eli", "h").contains("2027-01-20 +18.64 back from leave")
    expect desk.sheet().contains("- Eli Brandt: back from leave. Hours +18.64,")
    expect desk.sheet().contains("Eli Brandt 100.00 118.64")
    desk = desk.restarted()
  }
}

test "a leave of 13 days just ends, and doesn't add to the next" {
  var desk = Desk.with_leave(["Eli"])
  for day in [19, 20] {
    desk.start_day(day)
    screen = desk.press_for("Eli", "l")
    expect screen.contains("Eli Brandt is back from leave.") and screen.contains("Brandt 100.00")
    expect desk.press("l").contains("Eli Brandt is on leave.")
    expect not desk.sheet().contains("back from leave")
  }
}

test "a member who has more than a newcomer keeps it, and nothing is listed" {
  var desk = Desk.with_leave(["Carmen"])
  desk.start_day(20)
  expect desk.app.hall.newcomer_start() == 114.36
  screen = desk.press_for("Carmen", "l")
  expect screen.contains("Díaz is back from leave.") and screen.contains("Carmen Díaz 130.00")
  expect not desk.press("h").contains("back from leave")
  expect not desk.sheet().contains("back from leave")
}

test "two members who are raised to the same figure are in the order of their waits" {
  var desk = Desk.with_leave(["Eli", "Dev"])
  desk.start_day(20)
  for name in ["Dev", "Eli"] { expect desk.press_for(name, "l").contains("now 120.42.") }
  expect desk.press("1").contains("Eli Brandt 120.42\nDev Patel 120.42")
}

test "an edit doesn't restart a leave, and later settings don't alter the raise" {
  var desk = Desk.with_leave(["Eli"])
  next_newcomer_rule = "s\r\r\r\r\r{right}\r\r"
  _ = desk.press(next_newcomer_rule)
  desk.start_day(13)
  expect desk.press_for("Eli", "\r\rlasher\r").contains("Eli Brandt (on leave) 100.00 lasher")
  desk.start_day(20)
  expect desk.press_for("Eli", "l").contains("+8 hours, now 108.00.")
  expect desk.press("1").contains("Eli Brandt 108.00\nDev Patel 108.00")
  expect desk.press(next_newcomer_rule).contains("Eli Brandt 108.00\nDev Patel 108.00")
  expect desk.app.hall.settings.newcomer is :highest
}

test "a raise in mid-morning reorders the offers, and u doesn't take it back" {
  var desk = Desk.with_leave(["Eli"])
  desk.start_day(20)
  expect desk.press("jSweep\r\r4\r2\ra").contains("Dev Patel 112.00 accepted +4")
  _ = desk.press_for("Eli", "l")
  screen = desk.press("1")
  expect screen.contains("Bo Lindqvist 112.00 > OFFER")
  expect screen.contains("Hana Mori 116.00 #2\nFatou Sow 116.50 #3\nEli Brandt 119.21 #4")
  expect desk.sheet().contains("Eli Brandt 100.00 Passed over: on leave.")

  undone = desk.press("u")
  expect undone.contains("Dev Patel 108.00 > OFFER") and undone.contains("Eli Brandt 119.21")
  expect desk.press("u").contains("Nothing has been marked today.")
}

test "a raise is in the history, between the entries that came before it and after it" {
  var desk = Desk.after(
    morning()
      + [Change.mark(ann, lashing, :refused), goes_on_leave(ann, "Ann"), :start_day(january(20))]
      + [Change.set_settings(Settings { newcomer: :fixed(20) }), :end_leave(ann)]
      + two_jobs()
      + [Change.mark(ann, lashing, :excused)]
      + if each(false, true) { [Change.start_day(january(21))] } else { [] }
  )
  screen = desk.press("2h")
  rows = ["10.00 starting figure", "06 +8 refused", "2027-01-20 +2 back from leave", "+0 excused"]
  expect screen.contains("Ann: 20.00 hours")
  expect rows.map(row => screen.find_bytes(row) else panic("{row} is missing")).is_sorted()
}

test "reinstating raises nobody" {
  var desk = Desk.with_leave([])
  _ = desk.press_for("Eli", "r")
  desk.start_day(20)
  screen = desk.press_for("Eli", "r")
  expect screen.contains("Eli Brandt is reinstated.") and screen.contains("Eli Brandt 100.00")
}

test "a retired member whose long leave is ended is raised, and stays retired" {
  var desk = Desk.with_leave(["Eli"])
  expect desk.press_for("Eli", "r").contains("Eli Brandt is retired.")
  desk.start_day(20)
  expect desk.press("[").contains("Nobody was marked on this day.")
  expect desk.press("t2").contains("Eli Brandt (retired) 100.00")
  screen = desk.press_for("Eli", "l")
  expect screen.contains("Eli Brandt is back from leave: +18.64 hours, now 118.64.")
  expect screen.contains("Eli Brandt (retired) 118.64")
}

test "a leave whose end can't be saved goes on, with no raise" {
  var desk = Desk.with_leave(["Eli"])
  desk.start_day(20)
  Fs.free_bytes = 0
  screen = desk.press_for("Eli", "l")
  expect screen.contains("That wasn't recorded") and screen.contains("(on leave) 100.00")
  Fs.free_bytes = 1 << 30
  expect desk.press("l").contains("now 118.64.")
}

test "a mistaken raise is offset by a starting figure below 0, and both stay on the record" {
  var desk = Desk.with_mistaken_raise()
  expect desk.press_for("Ann", "c{clear}-8.01\rwrong date\r").contains("from -8 to 1,000,000")
  _ = desk.press(escape)
  expect desk.press("c{clear}-8\rwrong date\r").contains("Ann: -8 hours, now 0.00.")

  correction = "Ann: starting figure, from 0 to -8. Hours -8."
  for _ in 0..2 {
    history = desk.press_for("Ann", "h")
    expect history.contains("Ann: 0.00 hours") and history.contains("-8.00 starting figure")
    expect history.contains("2026-12-05 +8 back from leave") and history.contains(correction)
    sheet = desk.sheet()
    expect sheet.contains("- Ann: back from leave. Hours +8,") and sheet.contains(correction)
    expect sheet.contains("Ann 0.00 0.00")
    desk = desk.restarted()
  }

  expect desk.press_for("Bo", "c{clear}-1\rwhy not\r").contains("from 0 to 1,000,000")
  expect samples.all_hours(desk.app.hall) == [0, 8]
}
