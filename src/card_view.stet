// A worker's card, which shows how their hours add up.
import extra/term_ui as ui
import ./app { App }
import ./hall { Hall }
import ./page { Page }
import ./sheet
import ./terms { WorkerId }
import ./words

pub fn show(edit app: App) {
  id = app.open_card else return
  worker = app.hall.worker(id)
  title = "{worker.profile.name}: {worker.card.hours} hours"
  rows = lines(app.hall, id)
  ui.dialog("card", title, width: :percent(95), height: :percent(80), () => {
    ui.scroll_list("entries", rows.size, follows_end: true, row => ui.text(rows[row]))
    if ui.is_pressed(:escape, help: "close") { app.open_card = none }
    ui.key_help()
  })
}

fn lines(hall: Hall, id: WorkerId) -> List<Text> {
  card = hall.worker(id).card
  var rows: List<Text> = [row("", "{card.start}", "starting figure")]
  for page in card.past { rows.append(page_lines(hall, page)) }
  rows.append(page_lines(hall, card.today))

  corrections = hall.adjustments.filter(each => each.worker == id)
  if not corrections.is_empty() { rows.push("\nCorrections, which the figures above include:") }
  for each in corrections {
    rows.push("{hall.day(each.made_on).date}  {sheet.correction_text(hall, each)}")
  }

  rows
}

fn page_lines(hall: Hall, page: Page) -> List<Text> {
  day = hall.day(page.day)
  List.filled_by(page.entries.size, at => {
    row("{day.date}", words.signed(page.charge_at(at)), words.entry(page.entries[at], day))
  })
}

fn row(date: Str, hours: Str, what: Str) -> Text {
  "{date.pad_end(10)} {hours.pad_start(9)}  {what}"
}
