// The printable sheet that explains a day's dispatch to the members. It's plain text.
import unicode
import unicode/wrapping
import ./correction { Adjustment }
import ./dispatch { Answer, Dispatch, Pass, Undo }
import ./hall { Day, Hall }
import ./page { Entry }
import ./rules { Charges, Newcomer }
import ./terms { Hours, JobId, WorkerId }
import ./words { short, signed }

const page_width = 78
const max_name_width = 22
const hours_width = 9
const order_rule = "Each job is offered to the available, qualified worker with the fewest hours."
const tie_rule = "A tie goes to whoever has waited longest since their last job."

type Writer {
  name_width: Int,
  lines: List<Text> = [],
  // Everyone who has been shown as passed over so far.
  passed: Set<WorkerId> = Set(),
}

// A line of a job's table, before it's laid out. A pass's text is just its reason.
data Row { worker: WorkerId, hours: Hours, text: Text, is_pass: Bool = false }

// `current` is the hall as it is now, which may have corrected this day since.
pub fn lines(day: Dispatch, current: Hall) -> List<Text> {
  // Whatever has happened since can only add to the foot of the sheet.
  claim own_part(day).lines.is_prefix_of(result)

  var out = own_part(day)
  id = day.hall.today_id()
  later = current.adjustments.filter(each => {
    each.made_on > id and each.subject is :entry(about, _, _, _, _) and about == id
  })

  out.list("Later corrections to this day, which aren't in the figures above", later.map(each => {
    "On {current.day(each.made_on).date}, {correction_text(current, each)}"
  }))

  out.lines
}

// All that the day itself has to say. This isn't given the hall as it is now, so that a closed day
// can't be told with today's names, hours or settings.
fn own_part(day: Dispatch) -> Writer {
  then = day.hall
  shown = then.standings()
  widest = shown.map(id => unicode.display_width(then.worker(id).profile.name)).max() else 0
  var out = Writer { name_width: widest.clamp("Worker".size, max_name_width) }

  out.paragraph("{then.settings.hall_name}: dispatch for {words.long_date(then.today.date)}")
  out.lines.push("=".repeat(page_width))
  out.paragraph("{order_rule} {tie_rule}")
  out.paragraph(
    "{charging(then.today.charges)} A newcomer starts with {starting(then.settings.newcomer)}."
  )
  if then.today.setbacks.any(noted => noted.setback is :no_show(_, _)) {
    out.paragraph("A no-show keeps the hours that accepting gave them.")
  }

  for at in 0..then.today.jobs.size { out.job(day, JobId(at)) }

  out.list("Marks that were taken back", day.taken_back.map(undo => undo_text(then, undo)))

  id = then.today_id()
  made = then.adjustments.filter(each => each.made_on == id)
  out.list("Corrections made on this day", made.map(each => correction_text(then, each)))
  out.list("Hours that were evened up after a long leave", raise_texts(then))
  out.standings(day)
  out
}

fn charging(charges: Charges) -> Text {
  long_enough = if charges.free_below > 0 {
    " of a job of {short(charges.free_below)} hours or more"
  } else {
    ""
  }

  var charged = List<Text>()
  match charges.refusals {
    :free => {}
    :first => charged.push("the day's first refusal{long_enough}")
    :all_count => charged.push("every refusal{long_enough}")
  }

  if charges.absences { charged.push("an absence") }
  if charges.excuses { charged.push("an excuse") }
  if charged.is_empty() { return "Only work is charged." }
  "These count as the job's hours too: {charged.join(", ")}."
}

fn starting(rule: Newcomer) -> Text {
  match rule {
    :average => "the hall's average"
    :lowest => "the hall's lowest hours"
    :highest => "the hall's highest hours"
    :fixed(figure) => "{short(figure)} hours"
  }
}

fn Writer.job(edit self, day: Dispatch, id: JobId) {
  then = day.hall
  job = then.job(id)
  is_answered = day.answers.any(answer => answer.job == id)
  if job.places == 0 and not is_answered and not then.today.is_cancelled(id) { return }

  needs = if job.skills.is_empty() { "" } else { ", needs {job.skills.join(", ")}" }
  progress = if then.today.cancellation(id) is some(cancellation) {
    "cancelled. Reason: {cancellation.reason}"
  } else if job.places == 0 {
    "called off"
  } else {
    "{then.filled(id)} of {job.places} sent"
  }

  @heading("{job.title} ({short(job.hours)} hours{needs}): {progress}")
  @row("Worker", ["Hours"], "What happened")
  for row in job_rows(day, id) {
    text = if row.is_pass { "Passed over: {row.text}." } else { row.text }
    @row(then.worker(row.worker).profile.name, ["{row.hours}"], text)
    if row.is_pass { @passed.add(row.worker) }
  }

  if not then.has_place(id) {
    @paragraph("Nobody further down the line was reached.")
  } else if then.offer(id) is none {
    @paragraph("Nobody else could be offered this job.")
  }
}

// What happened to each worker that the job came to or went past, in order.
fn job_rows(day: Dispatch, id: JobId) -> List<Row> {
  claim every answer in day.answers {
    if answer.job == id { tells_of(result, answer.passed, day.hall.today) }
  }

  claim not day.hall.has_place(id) or tells_of(result, day.passed_over(id), day.hall.today)

  then = day.hall
  var rows = List<Row>()
  for answer in day.answers {
    if answer.job != id { continue }
    rows.append(answer.passed.map(pass => pass_row(pass, then.today)))
    rows.push(Row {
      worker: answer.worker,
      hours: answer.hours_before,
      text: answer_text(then, answer),
    })
  }

  if not then.has_place(id) { return rows }
  rows.append(day.passed_over(id).map(pass => pass_row(pass, then.today)))
  if then.offer(id) is some(next) {
    hours = then.worker(next).card.hours
    rows.push(Row { worker: next, hours, text: "Next in line. No answer was entered." })
  }

  rows
}

// Each of these workers has a row with their own hours and their own reason, which calls a job by
// the title that it has on `day`.
spec fn tells_of(rows: [Row], passed: [Pass], day: Day) -> Bool {
  every pass in passed {
    any row in rows {
      row.worker == pass.worker
        and row.hours == pass.hours
        and row.is_pass
        and words.says(row.text, pass.obstacle, pass.lacking, day)
    }
  }
}

fn pass_row(pass: Pass, day: Day) -> Row {
  text = words.reason(pass.obstacle, pass.lacking, day)
  Row { worker: pass.worker, hours: pass.hours, text, is_pass: true }
}

fn answer_text(then: Hall, answer: Answer) -> Text {
  what = match answer.mark {
    :accepted => "SENT"
    :refused => "Refused"
    :absent => "Absent"
    :excused => "Excused"
  }

  early = if answer.is_early { " in advance" } else { "" }
  entry = then.worker(answer.worker).card.today.entries[answer.position]
  text = "{what}{early}, {sequel_text(then, answer, entry)}"
  if entry.is_withdrawn {
    return "{text} Later came back, which withdrew this mark. Answers given meanwhile stand."
  }

  other = answer.tied_with else return text
  tie = "Tied with {then.worker(other).profile.name}, but had waited longer"
  "{text} {tie} (since {then.day(answer.waiting_since).date})."
}

// What followed an answer, and what it cost. Corrections are listed with their own amounts, so a
// charge here mustn't include them, or a member who adds up the sheet would count them twice.
fn sequel_text(then: Hall, answer: Answer, entry: Entry) -> Text {
  match entry.sequel {
    :nothing => "{charged(answer.charge)}."
    :no_show => "but was a no-show, {charged(answer.charge)}.{in_the_end(answer.charge, entry)}"
    :stood_down(hours_before) => {
      cancellation = then.today.cancellation(answer.job) else panic("this job was cancelled")
      undone = answer.charge - hours_before
      earlier = if undone == 0 {
        ""
      } else {
        " Hours {signed(undone)}, to undo what was corrected before that."
      }

      later = in_the_end(cancellation.show_up, entry)
      "then stood down, {charged(cancellation.show_up)}.{earlier}{later}"
    }
  }
}

fn charged(hours: Hours) -> Text {
  if hours == 0 { "not charged" } else { "charged {short(hours)}" }
}

fn in_the_end(charge: Hours, entry: Entry) -> Text {
  if entry.hours == charge { "" } else { " Corrected below, to {short(entry.hours)} in the end." }
}

// The sheet has no row for a mark that was taken back, so only hours that didn't cancel are shown.
fn undo_text(then: Hall, undo: Undo) -> Text {
  match undo {
    :setback(setback) => "{words.setback(setback, then)}."
    :answer(Answer { worker, job, mark, charge, .. }, refund) => {
      what = "{then.worker(worker).profile.name}, {mark.name} for {then.job(job).title}."
      if refund == charge { return what }
      why = "a correction had changed its charge from {short(charge)} to {short(refund)}"
      "{what} Hours {signed(charge - refund)}, since {why}."
    }
  }
}

pub fn correction_text(hall: Hall, adjustment: Adjustment) -> Text {
  what = match adjustment.subject {
    :start(was, now) => "starting figure, from {short(was)} to {short(now)}"
    :entry(id, job, was, now, sequel) => {
      day = hall.day(id)
      (from, to) = (words.outcome(was.0, sequel), words.outcome(now.0, sequel))
      change = "from {from} ({short(was.1)}h) to {to} ({short(now.1)}h)"
      "{day.jobs[Int(job)].title} on {day.date}, {change}"
    }
  }

  name = hall.worker(adjustment.worker).profile.name
  "{name}: {what}. Hours {signed(adjustment.amount)}. Reason: {adjustment.reason}"
}

// The open day's raises, including any for a retired worker who has no row.
fn raise_texts(then: Hall) -> List<Text> {
  then.workers.flat_map(worker => {
    worker.card.raises.filter(raise => raise.day == then.today_id()).map(raise => {
      amount = "Hours {signed(raise.amount)}, to the newcomer's figure of {raise.figure}"
      "{worker.profile.name}: back from leave. {amount}."
    })
  })
}

// Everyone on the board is here, so that each member can find their own name.
fn Writer.standings(edit self, day: Dispatch) {
  @heading("The board after this dispatch, first in line at the top")
  @row("Worker", ["Before", "After"], "This day")
  for id in day.hall.standings() {
    worker = day.hall.worker(id)
    before = day.opening_hours[Int(id)]
    arrival = if Int(id) >= day.opening_count {
      "joined; "
    } else if day.opening_retired.has(id) {
      "reinstated; "
    } else {
      ""
    }

    entries = worker.card.today.entries.map(entry => words.entry(entry, day.hall.today))
    outcome = if not entries.is_empty() {
      entries.join("; ")
    } else if worker.is_retired() {
      "retired"
    } else if worker.profile.is_on_leave {
      "on leave"
    } else if @passed.has(id) {
      "passed over, as shown above"
    } else {
      "not reached; waiting since {day.hall.day(worker.card.waiting_since.day).date}"
    }

    @row(worker.profile.name, ["{before}", "{worker.card.hours}"], arrival + outcome)
  }
}

fn wrap(text: Str, width: Int) -> List<Text> {
  rows = wrapping.at_spaces(text, F64(width), word => F64(unicode.display_width(word)))
  rows.flat_map(row => split_to_fit(row, width))
}

// One word can be wider than a row, as in a language that's written without spaces.
fn split_to_fit(text: Str, width: Int) -> List<Text> {
  var rows = List<Text>(), row = "", used = 0
  for letter in unicode.graphemes(text) {
    needed = unicode.display_width(letter)
    if used + needed > width {
      rows.push(replace(edit row, ""))
      used = 0
    }

    row.add(letter)
    used += needed
  }

  rows + [row]
}

fn Writer.paragraph(edit self, text: Str) { @lines.append(wrap(text, page_width)) }

fn Writer.heading(edit self, title: Str) {
  @lines.push("")
  @paragraph(title)
  @lines.push("-".repeat(page_width))
}

// Writes `text` after `margin`, and indents the rest of its lines to match.
fn Writer.hanging(edit self, margin: Str, text: Str) {
  indent = unicode.display_width(margin)
  for at, part in wrap(text, page_width - indent) {
    @lines.push(if at == 0 { "{margin}{part}" } else { " ".repeat(indent) + part })
  }
}

fn Writer.list(edit self, title: Str, items: [Text]) {
  if not items.is_empty() { @heading(title) }
  for item in items { @hanging("- ", item) }
}

// A name is never cut short. One that's too long for its column gets a line of its own.
fn Writer.row(edit self, name: Str, figures: [Text], text: Str) {
  fits = unicode.display_width(name) <= @name_width
  if not fits { @paragraph(name) }
  var margin = unicode.pad_end(if fits { name } else { "" }, @name_width)
  for figure in figures { margin.add(" " + figure.pad_start(hours_width - 1)) }
  @hanging("{margin}  ", text)
}
