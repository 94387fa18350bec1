import system { FakeDisk }
import ./desk { Desk, clear, down, right, up }
import ./samples { morning }

with Fs, Disk, FileInfo, FileControl = FakeDisk.new()

const readme: [u8] = embed "../README.md"

test "each mark reorders the board, and moves the cursor to the next offer" {
  var desk = Desk.after(morning())
  expect desk.press("")
    .contains("Ann 10.00 > OFFER > OFFER\nBo 12.00 #2 unqualified\nCy 14.00 #3 #2")
  expect desk.press("r")
    .contains("Bo 12.00 > OFFER unqualified\nCy 14.00 #2 > OFFER\nAnn 18.00 refused +8 #2")
  screen = desk.press("aa")
  expect screen.contains("2/2 full 0/1 sent") and screen.contains("Ann, for Gantry: first in line")
  expect desk.press("e").contains("2/2 full 0/1 short")
}

test "the README's example is the whole board that its keys lead to" {
  var desk = Desk.sample()
  _ = desk.press("ar")
  rows = desk.frame().text().lines().map(row => row.trim_end())
  expect readme.contains("```\n{rows[2..14].join("\n")}\n```") and rows[14].is_empty()
}

test "a cell can't be marked out of turn, and says why its worker is left out" {
  var desk = Desk.after(morning())
  expect desk.press("{down}a").contains("Ann is ahead in line")
  expect desk.press(right).contains("Bo, for Gantry: not qualified (needs crane).")
  expect desk.press("\t").contains("Ann, for Gantry: first in line")
  expect desk.press("\t").contains("Ann, for Lashing: first in line")
}

test "each kind of reason is shown in the cell, and in full below the board" {
  var desk = Desk.after(morning())
  expect desk.press("a").contains("Ann 18.00 accepted +8 working")
  expect desk.press("{down}{down}{right}").contains("Ann, for Gantry: already sent to Lashing.")
  expect desk.press("ux").contains("Ann 18.00 absent +8 away")
  expect desk.press("{down}{down}{right}").contains("Ann, for Gantry: absent from the hall.")
  expect desk.press("ue").contains("Ann 10.00 excused away")
  expect desk.press("{up}{right}").contains("Ann, for Gantry: excused from the hall.")
  screen = desk.press("u2l1")
  expect screen.contains("Ann 10.00 on leave on leave")
  expect screen.contains("Ann, for Lashing: on leave.")
}

test "u takes back the latest mark" {
  var desk = Desk.after(morning())
  screen = desk.press("au")
  expect screen.contains("Taken back: Ann, accepted") and screen.contains("Ann 10.00 > OFFER")
  expect desk.press("u").contains("Nothing has been marked today")
}

test "a job is added, edited and called off" {
  var desk = Desk.new()
  expect desk.press("wAnn\r\r\rjPier 4\r\r\r\r").contains("Pier 4\n8h\nWorker Hours 0/1 sent")
  expect desk.press("\r\rCrane\r.5\r{clear}x\r").contains("type a whole number")
  expect desk.press("{clear}3\r").contains("8.5h crane\nWorker Hours 0/3 short")
  expect desk.press("\r\r\r\r{clear}0\r").contains("no jobs on this board")
}

test "a job that's called off after an answer keeps its column, and its place on the sheet" {
  var desk = Desk.sample_in_march()
  screen = desk.press("r\r\r\r\r{clear}0\r")
  expect screen.contains("Hours called off") and screen.contains("Hana Mori 116.00 - ")
  expect screen.contains("Bo Lindqvist 120.00 refused +8")
  expect desk.app.sheet().join("\n").contains("""
    Pier 7 lashing (8 hours, needs lasher): called off
    ------------------------------------------------------------------------------
    Worker          Hours  What happened
    Eli Brandt     100.00  Passed over: not qualified (needs lasher).
    Dev Patel      108.00  Passed over: not qualified (needs lasher).
    Bo Lindqvist   112.00  Refused, charged 8.
    Nobody further down the line was reached.
    """)
}

test "the board follows the cursor across more jobs than fit" {
  var desk = Desk.sample_in_march()
  expect desk.press("jSweep\r\r4\r1\rjTally\r\r4\r1\r").contains("Jobs 1-4 of 6")
  screen = desk.press(right.repeat(5))
  expect screen.contains("Jobs 3-6 of 6")
  expect screen.contains("Bo Lindqvist, for Tally: number 3 in line, waiting since 2027-01-05.")
}

test "a closed day can be looked at, but not marked" {
  var desk = Desk.after(morning())
  screen = desk.press("ran\ry[[")
  expect screen.contains("This day is closed") and screen.contains("1/2 short 0/1 short")
  expect screen.contains("Ann 18.00 refused +8 -\nBo 20.00 accepted +8 -")
  expect desk.press("aubj") == screen
  expect desk.press("t]").contains("Thursday 7 January")
}
