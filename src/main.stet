// hall [FOLDER]
//
// Shows the hiring hall's hours board on the terminal, and keeps its records in FOLDER.
import cli
import io
import screen_io { ScreenIo }
import system
import terminal
import time { Date }
import zone { Zone }
import extra/term_ui as ui
import ./app { App }
import ./view

// Offers dock work to the qualified people with the fewest hours.
data Options {
  folder: cli.File?,  // where the records are kept (default: hall-records)
}

Options is cli.Cli { folder as "FOLDER" }

// How long the program has to finish after a signal such as SIGTERM.
const time_to_stop = 5s

fn date_now(local: Zone) -> Date { local.to_local(Clock.now()).date }

// Takes over the terminal, runs the view until it ends, and then puts the terminal back.
fn run_on_screen(edit app: App, local: Zone) -> ui.Ending {
  // Undoing an event that panicked would leave the board behind the journal. Every change is saved
  // as it's made, so it's safer to stop.
  (ending, received) = terminal.full_screen(time_to_stop, screen => with ScreenIo = screen.io() {
    ui.run_without_undo(view.options, (edit provider) => {
      with ui.View = edit provider { view.show(edit app, date_now(local)) }
    })
  })

  // If a signal stopped the program, it exits by that signal once main has returned.
  if received is some(signal) { Signals.exit_with_signal(signal) }
  ending
}

fn main() -> u8 {
  options = cli.read<Options>("hall") catch e { return cli.report(e) }
  folder: Path = if options.folder is some(given) { given.path() } else { "hall-records" }
  local = zone.local(system.time_zone()) catch e { return io.report(2, "hall: {e}") }
  var app = App.open(folder, date_now(local)) catch e {
    return io.report(1, "hall: can't open the records: {e}")
  }

  ending = run_on_screen(edit app, local) catch e {
    return io.report(1, "hall: can't use the terminal: {e}")
  }

  match ending {
    :quit => 0
    :interrupted => 130  // as a shell reports Ctrl-C
  }
}
