// Starting a day and changing its date, and the question about one that's ahead of the calendar.
import system { FakeDisk }
import ./desk { Desk, alt_y, clear, down, escape }
import ./samples { january, morning, sample_journal }

with Fs, Disk, FileInfo, FileControl = FakeDisk.new()

type Ahead = Int where -2 <= it <= 400
type Stray = Int where 0 <= it < 12
type Slip = next_day | typed(starts_day: Bool, Ahead) | key(Stray) | night_passes
type Slips = List<Slip> where it.size <= 20

const stray_keys = [
  "\r",
  escape,
  "\t",
  " ",
  "n",
  "d",
  "Y",
  "a",
  "\x7f",
  down,
  alt_y,
  "\x1b[200~y\x1b[201~",
]

test "a board that's out of date says so, and n starts the calendar's day" {
  var desk = Desk.after(morning())
  desk.calendar_date = january(11)
  expect desk.press("a").contains("It's now 2027-01-11")
  screen = desk.press("n\r")
  expect screen.contains("Monday 11 January 2027") and screen.contains("no jobs on this board")
  expect desk.press("d{clear}2027-01-06\r").contains("has to be after 2027-01-06")
  expect desk.press("{clear}2027-01-12\ry").contains("Tuesday 12 January")
}

test "n and Enter don't close the day while the calendar is still on it" {
  var desk = Desk.sample()
  asked = desk.press("n\r")
  expect desk.app.hall.today.date == january(6)
  expect asked.contains("2027-01-07 is 1 day ahead") and asked.contains("has 6 unfilled places")
  expect asked.contains("Closing the open day is final")

  // The key isn't typed into the form, and doesn't close it.
  form_again = desk.press(each(stray_keys.filter(key => key != alt_y)[..]))
  expect form_again.contains("Date 2027-01-07 ") and not form_again.contains("ahead")
  expect Fs.files["hall/journal.jsonl"] == sample_journal

  screen = desk.press("\ry")
  expect screen.contains("Thursday 7 January") and not screen.contains("Date")
  expect screen.contains("This day is ahead of the calendar, which says 2027-01-06.")
  expect desk.press("[").contains("the open day, which is ahead of the calendar.")
}

test "the calendar's date, or an earlier one, needs no question" {
  var desk = Desk.sample()
  desk.calendar_date = january(each(7, 9))
  screen = desk.press(each("n\r", "n{clear}2027-01-07\r", "d{clear}2027-01-07\r"))
  expect screen.contains("Saved.") and not screen.contains("ahead")
}

test "the question counts just the places that are still unfilled" {
  var desk = Desk.after(morning())
  expect desk.press("aan\r").contains("has 1 unfilled place.")
  _ = desk.press(escape)
  _ = desk.press(escape)
  screen = desk.press("an\r")
  expect screen.contains("is final") and not screen.contains("unfilled")
}

test "a date that the hall would refuse is refused with no question" {
  var desk = Desk.after([:start_day(january(10)), :start_day(january(20))])
  screen = desk.press("t{each("n", "d")}{clear}2027-01-09\r")
  expect screen.contains("The date has to be after") and not screen.contains("days ahead")
}

test "a date that was agreed to and can't be saved goes back to its form" {
  var desk = Desk.sample()
  Fs.free_bytes = 0
  expect desk.press("n\ry").contains("That wasn't recorded")
  Fs.free_bytes = 1 << 30
  expect desk.press("\r").contains("1 day ahead")
  expect desk.press("y").contains("Thursday 7 January")
}

test "a mistyped year isn't taken without a word" {
  var desk = Desk.sample()
  asked = desk.press("d{clear}2072-01-07\r")
  expect desk.app.hall.today.date == january(6)
  expect asked.contains("2072-01-07 is 16,437 days ahead")
  expect not asked.contains("unfilled") and not asked.contains("final")
  expect desk.press("y").contains("This day is ahead of the calendar")
  screen = desk.press("d{clear}2027-01-06\r")
  expect screen.contains("Wednesday 6 January 2027") and not screen.contains("ahead")
}

test "without a y, no day is ever dated after the calendar" (slips: Slips) {
  set_time_limit(120s)
  var desk = Desk.after(morning())
  for slip in slips {
    match slip {
      :next_day => _ = desk.press("n\r")
      :typed(starts_day, ahead) => {
        date = desk.calendar_date.plus_days(ahead) else panic("that's a date")
        _ = desk.press("{if starts_day { "n" } else { "d" }}{clear}{date}\r")
      }
      :key(which) => _ = desk.press(stray_keys[which])
      :night_passes =>
        desk.calendar_date = desk.calendar_date.plus_days(1) else panic("that's a date")
    }

    expect desk.app.hall.today.date <= desk.calendar_date
  }
}
