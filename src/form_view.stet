// Draws the form that's open, if there is one, and any question about it.
import time { Date }
import extra/term_ui as ui
import extra/tui { Style }
import ./app { App }
import ./form { Form }

type Outcome = open | submitted | canceled

pub fn show(edit app: App, calendar_date: Date) {
  edit form = app.form else return
  match dialog(edit form) {
    :open => {}
    :submitted => app.submit_form(calendar_date)
    :canceled => app.form = none
  }

  ask(edit app)
}

fn ask(edit app: App) {
  asked = app.question else return
  title = "Use this date?"
  ui.dialog(title, title, width: :fixed(72), () => ui.column(padding: (1, 1), () => {
    for text in asked.lines { ui.text(text, style: Style { color: :yellow, bold: true }) }
    ui.label("")
    ui.label("y goes ahead. Any other key returns to the form.", style: Style { dim: true })
    if ui.is_pressed(:char('y')) { app.answer(is_yes: true) }
  }))

  // Ctrl-C and Ctrl-Z still quit and suspend.
  ui.intercept_keys(event => {
    is_no = event is not :key(:char('y'), :plain) | :key(:char('c' | 'z'), :ctrl)
    if is_no { app.answer(is_yes: false) }
    is_no
  })
}

fn dialog(edit form: Form) -> Outcome {
  var outcome = Outcome.open
  title = copy form.title
  ui.dialog(title, title, width: :fixed(72), () => ui.column(padding: (1, 1), () => {
    for at in 0..form.fields.size {
      if not field_row(edit form.fields[at]) { continue }
      if form.fields.get(at + 1) is some(next) {
        ui.focus(next.title)
      } else {
        outcome = :submitted
      }
    }

    ui.label("")
    arrows = if form.fields.any(field => field.choices.size > 1) { " ←→ choose." } else { "" }
    if not form.problem.is_empty() {
      ui.text(form.problem, style: Style { color: :red, bold: true })
    }

    ui.label("Enter goes on, and saves at the last line.{arrows} Esc cancels.", style: Style {
      dim: true,
    })

    if ui.is_pressed(:escape) { outcome = :canceled }
  }))

  outcome
}

// Returns true when Enter is pressed in the field.
fn field_row(edit field: form.Field) -> Bool {
  var is_entered = false
  ui.row(gap: 1, () => {
    ui.label(field.title, Style { bold: ui.has_focus(field.title) }, width: :fixed(22))
    if field.choices.is_empty() {
      is_entered = ui.text_input(field.title, edit field.value, placeholder: field.hint)
    } else {
      ui.tabs(field.title, field.choices.map(choice => choice[..]), edit field.chosen)
      is_entered = ui.has_focus(field.title) and ui.is_pressed(:enter)
    }
  })

  is_entered
}
