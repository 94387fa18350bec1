import system { FakeDisk }
import ./desk { Desk, clear, down, escape, pasted, right }
import ./samples { crane, morning }

with Fs, Disk, FileInfo, FileControl = FakeDisk.new()

test "a worker is added with their qualifications and hours" {
  var desk = Desk.new()
  expect desk.press("").contains("no workers yet")
  expect desk.press("2wAnn\rCrane,  deck   Boss ,crane,\r12.5\r")
    .contains("Ann 12.50 crane, deck boss")
}

test "workers are listed by name, and a new one is selected" {
  var desk = Desk.after(morning())
  expect desk.press("2wbea\r\r\rl").contains("Ann 10.00 crane\nbea (on leave) 12.00\nBo 12.00")
}

// --- Names and qualifications ---

test "two workers can't have the same name" {
  var desk = Desk.new()
  expect desk.press("2wÉva\r\r\rw éVA\r\r\r").contains("Another worker has that name")
  _ = desk.press(escape)
  expect desk.press("wZoe\r\r\r\r{clear}éva\r\r").contains("Another worker has that name")
}

test "a second space doesn't make a different name" {
  var desk = Desk.new()
  expect desk.press("wAnn Lee\r\r\rwAnn  Lee\r\r\r").contains("Another worker has that name")
}

test "a worker can be renamed to their own name in capitals, but not to another's" {
  var desk = Desk.sample_in_march()
  renamed = desk.press_for("Ann", "\r{clear}ANN OKAFOR\r\r")
  expect renamed.contains("Saved.") and renamed.contains("ANN OKAFOR 120.00")
  expect desk.press("\r{clear}BO LİNDQVİST\r\r")
    .contains("Another worker has that name. Add an initial or a book number.")
  expect desk.app.form is not none
}

test "a qualification that was pasted with a zero-width space is still the job's" {
  var desk = Desk.new()
  _ = desk.press("wAnn\r{pasted("crane\u{200b}")}\r\r")
  expect desk.press("jGantry\rcrane\r\r\r").contains("Ann 0.00 > OFFER")
}

test "wherever it's entered, text that reads the same is the same name or qualification" {
  gap = each(" ", "   ", "\u{a0}", " \u{3000}")
  unseen = each("", "\u{ad}", "\u{200b}", "\u{2060}", "\u{feff}")
  odd = pasted("{unseen} DE{unseen}CK{gap}{unseen}boss")
  (first, second) = each((odd, "Deck Boss"), ("Deck Boss", odd))

  var desk = Desk.new()
  _ = desk.press("w{first}\r{first}\r\r")
  expect desk.press("jLines\r{second}\r\r\r").contains("> OFFER")
  expect desk.press("w{second}\r\r\r").contains("Another worker has that name")
  _ = desk.press(escape)
  expect desk.press("wDeckboss\r\r\r").contains("Saved.")
  expect desk.press("2\r{clear}{second}\r\r").contains("Another worker has that name")
}

test "case doesn't count in Turkish names and qualifications" {
  var desk = Desk.new()
  expect desk.press("2wIşık\rvinç, yıkama\r0\r").contains("Işık 0.00 vinç, yıkama")
  expect desk.press("wIŞIK\r\r\r").contains("Another worker has that name")
  _ = desk.press(escape)
  expect desk.press("1jGantry\rVİNÇ, YIKAMA\r\r\r").contains("Işık 0.00 > OFFER")
}

// --- Retiring ---

test "for the rest of the day, a worker who is retired is passed over as retired" {
  var desk = Desk.sample()
  expect desk.press("2{down.repeat(4)}r").contains("Eli Brandt (retired) 100.00")
  screen = desk.press_on("Eli", "1")
  expect screen.contains("Eli Brandt 100.00 retired retired retired retired")
  expect screen.contains("Dev Patel 108.00 unqualified > OFFER unqualified > OFFER")
  expect desk.press("e").contains("This worker is retired.")

  sheet = desk.app.sheet().join("\n")
  expect sheet.contains("""
    Lines (2 hours): 0 of 2 sent
    ------------------------------------------------------------------------------
    Worker          Hours  What happened
    Eli Brandt     100.00  Passed over: retired.
    """)
  expect sheet.contains("Eli Brandt     100.00   100.00  retired\n")
  expect desk.press("w").contains("starts with 118.64 hours")
}

test "from the next day a retired worker has no row, but can be corrected and reinstated" {
  var desk = Desk.sample()
  screen = desk.press("2{down.repeat(4)}r1n\ryjSweep\r\r\r\r")
  expect screen.contains("Dev Patel 108.00 > OFFER") and not screen.contains("Eli")
  expect not desk.app.sheet().any(row => row.contains("Eli"))
  expect desk.press("2h").contains("2027-01-05 +4 absent Shed sweep")
  expect desk.press(escape).contains("Eli Brandt (retired) 100.00")

  expect desk.press("1[[{down}{down}{right}{right}c{right}\r\rsick\r")
    .contains("Eli Brandt: -4 hours, now 96.00.")
  correction = "Eli Brandt: Shed sweep on 2027-01-05, from absent (4h) to"
  expect desk.app.sheet().any(row => row.contains(correction))
  expect not desk.press("t").contains("Eli")
  expect desk.app.sheet().filter(row => row.contains("Eli")) is [row] and row.contains(correction)

  expect desk.press("2r1").contains("Eli Brandt 96.00 > OFFER")
}

test "a board whose workers have all retired says so" {
  var desk = Desk.new()
  expect desk.press("wAnn\r\r\r2r1n\ryjSweep\r\r\r\r").contains("Every worker is retired.")
}

test "a worker who is retired while on leave is still on leave when they're reinstated" {
  var desk = Desk.after(morning())
  expect desk.press("2lr").contains("Ann (retired) 10.00")
  expect desk.press("1").contains("Ann 10.00 retired retired")
  expect desk.press("2r").contains("Ann (on leave) 10.00")
}

test "a long name doesn't hide that its worker is retired" {
  var desk = Desk.new()
  expect desk.press("2w{"N".repeat(40)}\r\r\rr").contains("… (retired) 0.00")
}
