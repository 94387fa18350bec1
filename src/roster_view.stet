// The list of the hall's workers.
import unicode
import extra/term_ui as ui
import extra/tui { Style }
import ./app { App }
import ./form
import ./terms { WorkerId }
import ./worker { Worker }

const max_name_width = 30
const retired_tag = " (retired)"

const columns = [
  ui.TableColumn { title: "Worker", width: :at_most(max_name_width) },
  ui.TableColumn { title: "Hours", width: :fixed(10), align: :right },
  ui.TableColumn { title: "Qualified as" },
]

pub fn show(edit app: App) {
  workers = app.hall.workers
  if workers.is_empty() {
    ui.text("There are no workers yet. Press w to add one.")
    return ui.spacer()
  }

  by_name = List
    .filled_by(workers.size, at => WorkerId(at))
    .sorted_by(id => unicode.name_key(workers[Int(id)].profile.name))
  was = by_name.find(app.roster_worker) else panic("workers are never removed")
  selected = ui.table_list("workers", columns, by_name.size, was, (row, column) => {
    cell(workers[Int(by_name[row])], column)
  })

  app.roster_worker = by_name[selected]
  worker_keys(edit app, by_name[selected])
}

fn cell(worker: Worker, column: Size) {
  profile = worker.profile
  style = Style { dim: not worker.is_active() }
  match column {
    0 => ui.label(tagged_name(worker), style)
    1 => ui.label("{worker.card.hours}", style, align: :right)
    else => ui.label(profile.skills.join(", "), style)
  }
}

fn tagged_name(worker: Worker) -> Text {
  name = worker.profile.name
  if worker.is_retired() {
    return unicode.truncate(name, max_name_width - retired_tag.size) + retired_tag
  }

  name + if worker.profile.is_on_leave { " (on leave)" } else { "" }
}

fn worker_keys(edit app: App, id: WorkerId) {
  profile = app.hall.worker(id).profile
  if ui.is_pressed(:enter) { app.form = form.edit_worker(id, profile) }
  if ui.is_pressed(:char('h')) { app.open_card = id }
  if ui.is_pressed(:char('c')) {
    app.form = form.correct_start(id, profile.name, app.hall.worker(id).card.start)
  }

  if ui.is_pressed(:char('l')) { app.toggle_leave(id) }
  if ui.is_pressed(:char('r')) { app.toggle_retired(id) }
}
