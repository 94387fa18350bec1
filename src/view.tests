// A Session runs the view with no terminal.
import system { FakeDisk }
import unicode
import ./samples { january }

with Fs, Disk, FileInfo, FileControl = FakeDisk.new()

const down = "\x1b[B"
const escape = "\x1b"
const clear = "\x15"  // Ctrl-U empties a field.

type Desk { app: App, session: ui.Session }

fn Desk.new() -> Desk {
  Desk { app: App.open("hall", january(6)), session: ui.Session.new((80, 24)) }
}

fn Desk.frame(edit self) -> tui.Frame {
  @session.render((edit provider) => with ui.View = edit provider { show(edit @app) })
}

// Types the keys, and returns the screen with each run of spaces made into one.
fn Desk.press(edit self, keys: Str) -> Text {
  @session.send_keys(keys)
  @frame().text().lines().map(line => unicode.words(line).join(" ")).join("\n")
}

test "a worker is added with their qualifications and hours" {
  var desk = Desk.new()
  expect desk.press("").contains("no workers yet")
  expect desk.press("aAnn\rCrane,  deck   Boss ,crane,\r12.5\r")
    .contains("Ann 12.50 crane, deck boss")
}

test "a form with a mistake stays open, and Esc cancels it" {
  var desk = Desk.new()
  expect desk.press("a \r\r\r").contains("Name: this can't be blank.")
  _ = desk.press(escape)
  expect desk.press("aAnn\r\r1.234\r").contains("type hours such as")
  expect desk.press("{clear}-1\r").contains("hours go from 0")
  expect desk.press(escape).contains("no workers yet")
}

test "two workers can't have the same name" {
  var desk = Desk.new()
  expect desk.press("aÉva\r\r\ra éVA\r\r\r").contains("Another worker has that name")
  _ = desk.press(escape)
  expect desk.press("aZoe\r\r\r{down}e{clear}éva\r\r").contains("Another worker has that name")
}

test "a worker is edited, and goes on leave and comes back" {
  var desk = Desk.new()
  expect desk.press("aAnn\r\r\rle B\rcrane\r").contains("Ann B (on leave) 0.00 crane")
  expect desk.press("l").contains("Ann B 0.00 crane")
}

test "a change that can't be saved isn't made, and can be tried again" {
  var desk = Desk.new()
  Fs.free_bytes = 0
  expect desk.press("aAnn\r\r\r").contains("That wasn't recorded")
  expect desk.app.hall.workers.is_empty()
  Fs.free_bytes = 1 << 30
  expect desk.press("\r").contains("Ann 0.00")
}
