import system { FakeDisk }
import ./desk { Desk, clear, escape, left, lines_job, right }
import ./samples { lashing, sample_journal }

with Fs, Disk, FileInfo, FileControl = FakeDisk.new()

// --- No-shows ---

test "a no-show keeps their hours and is away, and their place goes to the first in line" {
  var desk = Desk.sample()
  _ = desk.press("aa")
  screen = desk.press_on("Bo", "o")
  expect screen.contains("Bo Lindqvist 120.00 no-show +8 unqualified unqualified away")
  expect screen.contains("Hours 1/2 sent") and screen.contains("Fatou Sow 116.50 > OFFER")
  filled = desk.press("a")
  expect filled.contains("Fatou Sow 124.50 accepted +8") and filled.contains("Hours 2/2 full")
  expect desk.press_on("Bo", "", lines_job).contains("for Lines: a no-show for Pier 7 lashing.")

  sheet = desk.sheet()
  expect sheet.contains("Pier 7 lashing (8 hours, needs lasher): 2 of 2 sent")
  expect sheet.contains("Bo Lindqvist 112.00 SENT, but was a no-show, charged 8. Hana")
  expect sheet.contains("Fatou Sow 116.50 SENT, charged 8.")
  expect sheet.contains("Bo Lindqvist 112.00 120.00 no-show Pier 7 lashing")

  expect desk.press_on("Bo", "b").contains("""
    Ann Okafor 120.00 - unqualified > OFFER #3
    Bo Lindqvist 120.00 no-show +8 unqualified unqualified #4
    """)
  expect desk.press("h").contains("2027-01-06 +8 no-show Pier 7 lashing")
}

test "u takes back a no-show, unless that would overfill the job" {
  var desk = Desk.sample()
  _ = desk.press("aa")
  expect desk.press_on("Bo", "ou").contains("Taken back: Bo Lindqvist, no-show for Pier 7")
  for _ in 0..2 {
    screen = desk.press("")
    expect screen.contains("Bo Lindqvist 120.00 accepted +8 unqualified unqualified working")
    expect screen.contains("Hours 2/2 full")
    expect desk.sheet().contains("- Bo Lindqvist, no-show for Pier 7 lashing. The board after")
    desk = desk.restarted()
  }

  refused = desk.press_on("Bo", "o\r\r\r\r{clear}1\ru")
  expect refused.contains("more workers than places") and refused.contains("120.00 no-show +8")
}

test "a return stands when the no-show before it is taken back" {
  var desk = Desk.sample_in_march()
  _ = desk.press("jSweep\r\r4\r1\r")
  _ = desk.press_on("Eli", "a", lines_job)
  _ = desk.press_on("Eli", "o", lines_job)
  screen = desk.press_on("Eli", "bu", lines_job)
  expect screen.contains("Eli Brandt 102.00 unqualified unqualified accepted +2 > OFFER")
  expect screen.contains("Hours 0/1 sent 0/1 sent 1/2 sent 0/1 sent")
}

test "o and g are refused on a cell that isn't accepted" {
  var desk = Desk.sample()
  _ = desk.press("ar")
  _ = desk.press_on("Bo", "o")
  count = desk.app.journal.changes.size
  expect desk.press_on(each("Bo", "Hana", "Fatou", "Eli"), each("o", "g")).contains("says accepted")
  expect desk.app.journal.changes.size == count
}

test "o and k are refused on a closed day" {
  var desk = Desk.sample()
  _ = desk.press("[")
  expect desk.press_on("Bo", each("o", "k")).contains("on a closed day")
  expect Fs.files["hall/journal.jsonl"] == sample_journal
}

test "a no-show's hours are corrected, and it still says no-show" {
  var desk = Desk.sample()
  _ = desk.press("a")
  _ = desk.press_on("Bo", "o")
  expect desk.press_on("Bo", "c").contains("Mark no-show")
  expect desk.press("{right}\r{clear}0\rsick\r").contains("Bo Lindqvist 112.00 no-show* ")
  expect desk.sheet().contains("no-show, charged 8. Corrected below, to 0 in the end.")
  expect desk.sheet().contains("from no-show (8h) to no-show (0h). Hours -8.")
}

// --- Cancellations ---

test "a cancelled job's gang are back in line, and u sends them out again" {
  var desk = Desk.sample()
  _ = desk.press("ara")
  screen = desk.press_on("Bo", "k\rship diverted\r")
  expect screen.contains("Hours cancelled") and screen.contains("""
    Bo Lindqvist 112.00 stood down unqualified unqualified #3
    Fatou Sow 116.50 stood down #2 unqualified #4
    Ann Okafor 120.00 - unqualified > OFFER #5
    Hana Mori 124.00 refused +8 unqualified unqualified #6
    """)
  expect desk.app.hall.offer(lashing) is none
  expect desk.sheet()
    .contains("Fatou Sow 116.50 SENT, then stood down, not charged. Nobody further")
  expect desk.press("n\r").contains("has 4 unfilled places")
  _ = desk.press(escape)
  _ = desk.press(escape)

  undone = desk.press("u")
  expect undone.contains("Bo Lindqvist 120.00 accepted +8 unqualified unqualified working")
  expect undone.contains("Fatou Sow 124.50 accepted +8 working unqualified working")
  expect desk.sheet()
    .contains("taken back {"-".repeat(78)} - The cancellation of Pier 7 lashing (ship diverted).")
}

test "show-up hours are charged with the old wait, and can be corrected" {
  var desk = Desk.sample()
  _ = desk.press("aa")
  expect desk.press_on("Bo", "k8.01\rfog\r").contains("Show-up hours go from 0 to the job's 8.")
  _ = desk.press(escape)
  expect desk.press("k4\r\r").contains("Reason: this can't be blank.")
  screen = desk.press("fog\r")
  expect screen.contains("Bo Lindqvist 116.00 stood down +4")
  expect screen.contains(
    "Hana Mori 120.00 stood down +4 unqualified unqualified #5\nAnn Okafor 120.00"
  )
  expect desk.press_on("Bo", "c\r{clear}2\rleft\r").contains("Bo Lindqvist: -2 hours, now 114.00.")
  expect desk.press("u").contains("has been corrected")

  _ = desk.press("n\ry")
  desk = desk.restarted()
  expect desk.press("").contains("Hana Mori 120.00\nAnn Okafor 120.00")
  expect desk.press("[").contains("Hours now cancelled")
  sheet = desk.sheet()
  expect sheet.contains("Pier 7 lashing (8 hours, needs lasher): cancelled. Reason: fog")
  expect sheet.contains(
    "Bo Lindqvist 112.00 SENT, then stood down, charged 4. Corrected below, to 2 in the end."
  )
  expect sheet.contains("Hana Mori 116.00 SENT, then stood down, charged 4. Nobody")
  expect sheet.contains("from stood down (4h) to stood down (2h). Hours -2.")
  expect sheet.contains("Hana Mori 116.00 120.00 stood down Pier 7 lashing")
  expect desk.press_on("Hana", "h").contains("2027-01-06 +4 stood down Pier 7 lashing")
}

test "someone who is stood down after taking another job stays on that one" {
  var desk = Desk.sample()
  desk.session.resize((100, 24))
  _ = desk.press_on("Eli", "a", lines_job)
  _ = desk.press_on("Eli", "bjSweep\r\r4\r\r")
  expect desk.press_on("Eli", "a", JobId(4)).contains("Eli Brandt 106.00")
  screen = desk.press_on("Eli", "k\rno ship\r", lines_job)
  expect screen.contains(
    "Eli Brandt 104.00 unqualified unqualified unqualified stood down accepted +4"
  )
  expect desk.press("jTally\r\r\r\r").contains("Saved.")
  expect desk.press_on("Eli", "", JobId(5)).contains("already sent to Sweep")
  expect desk.press_on("Eli", "b", JobId(5)).contains("first in line, waiting since 2027-01-06")
}

test "a no-show is charged even if absences are free, and a cancellation leaves them as they are" {
  var desk = Desk.sample()
  _ = desk.press("s\r\r\r{left}\r\r\r\raa")
  expect not desk.app.hall.today.charges.absences
  no_show = "Bo Lindqvist 120.00 no-show +8 unqualified unqualified away"
  expect desk.press_on("Bo", "o").contains(no_show)
  screen = desk.press("k\rfog\r")
  expect screen.contains("Hana Mori 116.00 stood down") and screen.contains(no_show)
  expect desk.press_on("Bo", "c\r{clear}0\rsick\r").contains("Bo Lindqvist 112.00 no-show* ")
}

test "a cancellation and the no-show before it are taken back in turn, and each step says so" {
  var desk = Desk.sample_in_march()
  no_show_rule = "A no-show keeps the hours that accepting gave them."
  _ = desk.press("a")
  expect desk.press_on("Bo", "o").contains("Bo Lindqvist is a no-show for Pier 7 lashing.")
  expect desk.sheet().contains(no_show_rule)
  expect desk.press_on("Bo", "k2.5\rfog\r").contains("Pier 7 lashing is cancelled.")
  expect desk.press("u").contains("Taken back: The cancellation of Pier 7 lashing (fog).")
  expect desk.press("u").contains("Bo Lindqvist 120.00 accepted +8")
  expect not desk.sheet().contains(no_show_rule)
}

test "a cancelled job can't be marked, edited or cancelled again" {
  var desk = Desk.sample()
  _ = desk.press("k\rfog\r")
  screen = desk.press_on("Bo", each("a", "e", "\r", "k"))
  expect screen.contains("This job has been cancelled.") and not screen.contains("Esc cancels")
}

test "a cancellation is taken back even on a board with no workers" {
  var desk = Desk.new()
  expect desk.press("jPier 4\r\r\r\rk\rfog\r").contains("Hours cancelled")
  expect desk.press("u").contains("Hours 0/1 short")
}
