// These tests run the real main on a fake terminal. Time is simulated, so waiting takes no time.
import sockets { FakeSignals }
import system { FakeDisk, FakeEnv, FakeLog, FakeStdin, FakeStdout }
import unix { FakeTerminal }
import ./samples { sample_journal }

with Env = FakeEnv.new(),
  Fs, Disk, FileInfo, FileControl = FakeDisk.new(),
  Log = FakeLog.new(),
  Signals = FakeSignals.new(),
  Stdin = FakeStdin { input: [], stays_open: true },
  Stdout, Console = FakeStdout.new(),
  Terminal = FakeTerminal.new()

test "q quits, and the terminal is put back" {
  // If the q were lost, the program would rightly keep running.
  run_as_written()
  Stdin.after(2s, "q")
  expect main() == 0 and Terminal.mode is :normal
  expect Stdout.out.contains("workers")
}

test "a board that's left on overnight warns of the new day before any key is pressed" {
  run_as_written()
  Signals.after(20h, :term)
  _ = main()
  expect Stdout.out.contains("It's now 2027-03-02")
}

test "whatever is left on the screen, the warning comes within a minute or two of midnight" {
  run_as_written()
  Stdin.after(1s, each("1", "2", "3", "s", "wAnn\r\r\r2h"))

  // The simulated clock starts just after 09:00.
  left_for = each(14h + 58m, 15h + 2m)
  Signals.after(left_for, :term)
  _ = main()
  expect Stdout.out.contains("It's now") == (left_for > 15h)
}

test "Ctrl-C isn't a success" {
  run_as_written()
  Stdin.after(1s, each("\x03", "n\r\x03"))
  expect main() == 130
}

test "the terminal is put back after SIGTERM" {
  run_as_written()  // If the signal were lost, the program would rightly keep running.
  Signals.after(1s, :term)
  _ = main()
  expect Terminal.mode is :normal and Signals.exit_signal == :term
}

test "it says so if there's no terminal" {
  Terminal.attached = false
  expect main() == 1 and Log.lines.any(line => line.contains("can't use the terminal"))
}

test "damaged records are left alone" {
  Fs.files["hall-records/journal.jsonl"] = copy "shopping list\n".bytes
  Stdin.after(1s, "q")
  expect main() == 1 and Log.lines.any(line => line.contains("line 1 of journal.jsonl"))
  expect Fs.files["hall-records/journal.jsonl"] == "shopping list\n"
}

const journal_file = "hall-records/journal.jsonl"

// Types each of these into the sample hall, a second apart, and returns the lines that were saved.
fn saved_by(bursts: [Str]) -> List<Text> {
  run_as_written()
  Fs.files[journal_file] = copy sample_journal
  for at, keys in bursts { Stdin.after(1s * (at + 1), keys) }
  Signals.after(1m, :term)
  _ = main()
  Fs.files[journal_file][sample_journal.size..].utf8_lossy().lines().map(line => Text(line))
}

test "Alt-Backspace leaves a form open, so what's typed next isn't run as commands" {
  eli_away = "2{"\x1b[B".repeat(4)}l1n\x152027-01-20\r2"
  retyped = "{eli_away}wMaria Gonzales\x1b\x7fGonzalez"
  if each(true, false) {
    expect saved_by([retyped, "\x1b"]) is [leave, _] and leave.contains("Eli Brandt")
  } else {
    expect saved_by([retyped, "\r\r"]) is [_, _, added] and added.contains(`"Maria Gonzalez"`)
  }
}

test "Alt-B doesn't mark a worker as back, in a correction or on the board" {
  typed = "a{"\x1b[B".repeat(3)}c\r\x156\rleft early\x1bb"
  accepted = `{"mark":[1,0,"accepted"]}`
  if each(true, false) {
    expect saved_by([typed, "\x1b", "\x1bb"]) == [accepted]
  } else {
    expect saved_by([typed, "\r"]) is [_, correction] and correction.contains(`"left early"`)
  }
}
