// A worker's card, which shows how their hours add up.
import extra/term_ui as ui
import ./app { App }
import ./card { Raise }
import ./hall { Hall }
import ./page { Page }
import ./terms { WorkerId }
import ./words

pub fn show(edit app: App) {
  id = app.open_card else return
  worker = app.hall.worker(id)
  title = "{worker.profile.name}: {worker.card.hours} hours"
  rows = lines(app.hall, id)
  ui.dialog("card", title, width: :percent(95), height: :percent(80), () => {
    ui.scroll_list("entries", rows.size, follows_end: true, row => ui.text(rows[row]))
    if ui.is_pressed(:escape, help: "close") { app.open_card = none }
    ui.key_help()
  })
}

fn lines(hall: Hall, id: WorkerId) -> List<Text> {
  card = hall.worker(id).card

  // A raise comes before its day's entries, since the worker was on leave until then.
  var dated = card.raises.map(raise => (raise.day, raise_lines(hall, raise)))
  for page in card.past { dated.push((page.day, page_lines(hall, page))) }
  dated.push((card.today.day, page_lines(hall, card.today)))
  dated.sort_by(each => each.0)

  var rows: List<Text> = [row("", "{card.start}", "starting figure")]
  for (_, part) in dated { rows.extend(part) }

  corrections = hall.adjustments.filter(each => each.worker == id)
  if not corrections.is_empty() { rows.push("\nCorrections, which the figures above include:") }
  for each in corrections {
    rows.push("{hall.day(each.made_on).date}  {words.correction(each, hall)}")
  }

  rows
}

fn raise_lines(hall: Hall, raise: Raise) -> List<Text> {
  [row("{hall.day(raise.day).date}", words.signed(raise.amount), "back from leave")]
}

fn page_lines(hall: Hall, page: Page) -> List<Text> {
  day = hall.day(page.day)
  List.filled_by(page.entries.size, at => {
    row("{day.date}", words.signed(page.charge_at(at)), words.entry(page.entries[at], day))
  })
}

fn row(date: Str, hours: Str, what: Str) -> Text {
  "{date.pad_end(10)} {hours.pad_start(9)}  {what}"
}
