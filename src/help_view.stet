// The keys that work now, at the foot of the screen. The library's own list would break a key from
// its meaning at the end of a row.
import extra/term_ui as ui
import extra/tui { Run, Style }
import ./app { App }

const marking = ["a accepted", "r refused", "x absent", "e excused", "u undo", "Tab next offer"]
const setbacks = ["o no-show", "k cancel job"]
const planning = ["j add job", "Enter edit job", "b back in hall", "n new day", "d date"]
const records = ["c correct", "g gang hours", "h history"]
const roster = ["Enter edit", "l leave", "r retire or reinstate", "h history", "c correct start"]
const days = ["[ earlier", "] later", "p print"]
const everywhere = ["w add worker", "s settings", "q quit"]

fn keys(app: App) -> List<Str> {
  var all = List<Str>()
  match app.screen {
    :board => {
      if app.is_on_today() {
        all.extend(marking)
        all.extend(setbacks)
        all.extend(planning)
      }

      all.extend(records)
      all.extend(days)
    }
    :workers => all.extend(roster)
    :sheet => all.extend(days)
  }

  all.extend(everywhere)
  all
}

pub fn show(app: App) {
  var runs = List<Run>()
  for item in keys(app) {
    (key, meaning) = item.cut(' ')
    unbroken = " {meaning else ""}".replace(" ", "\u{a0}")
    runs.push(Run { text: key, style: Style { bold: true } })
    runs.push(Run { text: "{unbroken}  ", style: Style { dim: true } })
  }

  ui.styled_text(runs)
}
