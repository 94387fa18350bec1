import system { FakeDisk }
import ./desk { Desk, clear, down, escape, right }
import ./samples { morning }

with Fs, Disk, FileInfo, FileControl = FakeDisk.new()

test "a closed day's refusal is corrected to an excuse, with a reason" {
  var desk = Desk.after(morning())
  expect desk.press("ran\ry[c{right}{right}\r\r\r").contains("Reason: this can't be blank")
  screen = desk.press("doctor's note\r")
  expect screen.contains("Ann 10.00 excused* -") and screen.contains("Ann: -8 hours, now 10.00.")
}

test "work can only have its hours corrected" {
  var desk = Desk.after(morning())
  expect not desk.press("an\ry[c").contains("refused")
  expect desk.press("{right}\r{clear}6.5\rrain\r").contains("Ann 16.50 accepted* +6.5")
}

test "g corrects a closed day's gang, and both sheets list each correction" {
  var desk = Desk.sample()
  _ = desk.press("[")
  expect desk.press_on("Bo", "g").contains("Correct the hours of 2 workers on Pier 4 lashing")
  expect desk.press("10.5\r\r").contains("Reason: this can't be blank.")
  screen = desk.press("overtime\r")
  expect screen.contains("Each of the gang: +2.5 hours.") and screen.contains("8h lasher")
  expect screen.contains("Bo Lindqvist 114.50") and screen.contains("Ann Okafor 122.50")
  expect screen.contains("Fatou Sow 116.50 refused +8")
  expect desk.press("g10.5\ragain\r").contains("That's what the entry says already.")
  _ = desk.press(escape)

  correction = "from accepted (8h) to accepted (10.5h). Hours +2.5. Reason: overtime"
  expect desk.sheet().count(correction) == 2
  _ = desk.press("t")
  expect desk.sheet().count(correction) == 2
}

test "g leaves out a no-show, and someone whose hours were corrected" {
  var desk = Desk.sample()
  _ = desk.press("\r\r\r\r{clear}3\raaa")
  _ = desk.press_on("Bo", "oa")
  _ = desk.press_on("Hana", "c\r{clear}4\rleft early\r")
  expect desk.press_on("Fatou", "g").contains("of 2 workers")
  screen = desk.press("10\rovertime\r")
  expect screen.contains("Fatou Sow 126.50") and screen.contains("Ann Okafor 130.00")
  expect screen.contains("Hana Mori 120.00") and screen.contains("Bo Lindqvist 120.00")
  expect desk.press_on("Hana", "g").contains("of 1 worker on")
}

test "a starting figure is corrected from the list of workers" {
  var desk = Desk.after(morning())
  expect desk.press("2{down}c0\rmisread\r").contains("Bo: +108 hours, now 120.00.")
}
