// The printable sheet that explains a day's dispatch to the members. This is what it says, and
// layout.stet fits that to the page.
import ./dispatch { Answer, Dispatch, Pass, Undo }
import ./hall { Day, Hall }
import ./layout { Writer }
import ./page { Entry }
import ./rules { Charges, Newcomer }
import ./terms { Hours, JobId, WorkerId }
import ./words { short, signed }

const name_title = "Worker"
const order_rule = "Each job is offered to the available, qualified worker with the fewest hours."
const tie_rule = "A tie goes to whoever has waited longest since their last job."

// A line of a job's table, before it's laid out. Its text is printed as it is.
data Row { worker: WorkerId, hours: Hours, text: Text, is_pass: Bool = false }

// `current` is the hall as it is now, which may have corrected this day since.
pub fn lines(day: Dispatch, current: Hall) -> List<Text> {
  // Whatever has happened since can only add to the foot of the sheet.
  claim own_part(day).lines.is_prefix_of(result)

  var out = own_part(day)
  id = day.hall.today_id()
  later = current.adjustments.filter(each => {
    each.made_on > id and each.subject is :entry(about, _, _, _, _) and about == id
  })

  out.list("Later corrections to this day, which aren't in the figures above", later.map(each => {
    "On {current.day(each.made_on).date}, {words.correction(each, current)}"
  }))

  out.lines
}

// All that the day itself has to say. This isn't given the hall as it is now, so that a closed day
// can't be told with today's names, hours or settings.
fn own_part(day: Dispatch) -> Writer {
  then = day.hall
  var names = then.standings().map(id => then.worker(id).profile.name[..])
  names.push(name_title)
  var out = Writer.new(names)

  out.title("{then.settings.hall_name}: dispatch for {words.long_date(then.today.date)}")
  out.paragraph("{order_rule} {tie_rule}")
  out.paragraph(
    "{charging(then.today.charges)} A newcomer starts with {starting(then.settings.newcomer)}."
  )
  if then.today.setbacks.any(noted => noted.setback is :no_show(_, _)) {
    out.paragraph("A no-show keeps the hours that accepting gave them.")
  }

  var passed = Set<WorkerId>()
  for at in 0..then.today.jobs.size { write_job(edit out, edit passed, day, JobId(at)) }

  out.list("Marks that were taken back", day.taken_back.map(undo => undo_text(then, undo)))

  id = then.today_id()
  made = then.adjustments.filter(each => each.made_on == id)
  out.list("Corrections made on this day", made.map(each => words.correction(each, then)))
  out.list("Hours that were evened up after a long leave", raise_texts(then))
  write_standings(edit out, day, passed)
  out
}

fn charging(charges: Charges) -> Text {
  long_enough = if charges.free_below > 0 {
    " of a job of {short(charges.free_below)} hours or more"
  } else {
    ""
  }

  var charged = List<Text>()
  match charges.refusals {
    :free => {}
    :first => charged.push("the day's first refusal{long_enough}")
    :all_count => charged.push("every refusal{long_enough}")
  }

  if charges.absences { charged.push("an absence") }
  if charges.excuses { charged.push("an excuse") }
  if charged.is_empty() { return "Only work is charged." }
  "These count as the job's hours too: {charged.join(", ")}."
}

fn starting(rule: Newcomer) -> Text {
  match rule {
    :average => "the hall's average"
    :lowest => "the hall's lowest hours"
    :highest => "the hall's highest hours"
    :fixed(figure) => "{short(figure)} hours"
  }
}

// Adds everyone who is shown as passed over to `passed`.
fn write_job(edit out: Writer, edit passed: Set<WorkerId>, day: Dispatch, id: JobId) {
  then = day.hall
  job = then.job(id)
  is_answered = day.answers.any(answer => answer.job == id)
  if job.places == 0 and not is_answered and not then.today.is_cancelled(id) { return }

  needs = if job.skills.is_empty() { "" } else { ", needs {job.skills.join(", ")}" }
  progress = if then.today.cancellation(id) is some(cancellation) {
    "cancelled. Reason: {cancellation.reason}"
  } else if job.places == 0 {
    "called off"
  } else {
    "{then.filled(id)} of {job.places} sent"
  }

  out.heading("{job.title} ({short(job.hours)} hours{needs}): {progress}")
  out.row(name_title, ["Hours"], "What happened")
  for row in job_rows(day, id) {
    out.row(then.worker(row.worker).profile.name, ["{row.hours}"], row.text)
    if row.is_pass { passed.add(row.worker) }
  }

  if not then.has_place(id) {
    out.paragraph("Nobody further down the line was reached.")
  } else if then.offer(id) is none {
    out.paragraph("Nobody else could be offered this job.")
  }
}

// What happened to each worker that the job came to or went past, in order.
fn job_rows(day: Dispatch, id: JobId) -> List<Row> {
  claim every answer in day.answers {
    if answer.job == id { tells_of(result, answer.passed, day.hall.today) }
  }

  claim not day.hall.has_place(id) or tells_of(result, day.passed_over(id), day.hall.today)

  then = day.hall
  var rows = List<Row>()
  for answer in day.answers {
    if answer.job != id { continue }
    rows.append(answer.passed.map(pass => pass_row(pass, then.today)))
    rows.push(Row {
      worker: answer.worker,
      hours: answer.hours_before,
      text: answer_text(then, answer),
    })
  }

  if not then.has_place(id) { return rows }
  rows.append(day.passed_over(id).map(pass => pass_row(pass, then.today)))
  if then.offer(id) is some(next) {
    hours = then.worker(next).card.hours
    rows.push(Row { worker: next, hours, text: "Next in line. No answer was entered." })
  }

  rows
}

// Each of these workers has a row that says "Passed over", with their own hours and their own
// reason, which calls a job by the title that it has on `day`.
spec fn tells_of(rows: [Row], passed: [Pass], day: Day) -> Bool {
  every pass in passed {
    any row in rows {
      row.worker == pass.worker
        and row.hours == pass.hours
        and row.is_pass
        and words.wording(pass.obstacle, pass.lacking, day) is some(reason)
        and row.text == "Passed over: {reason}."
    }
  }
}

fn pass_row(pass: Pass, day: Day) -> Row {
  text = "Passed over: {words.reason(pass.obstacle, pass.lacking, day)}."
  Row { worker: pass.worker, hours: pass.hours, text, is_pass: true }
}

fn answer_text(then: Hall, answer: Answer) -> Text {
  what = match answer.mark {
    :accepted => "SENT"
    :refused => "Refused"
    :absent => "Absent"
    :excused => "Excused"
  }

  early = if answer.is_early { " in advance" } else { "" }
  entry = then.worker(answer.worker).card.today.entries[answer.position]
  text = "{what}{early}, {sequel_text(then, answer, entry)}"
  if entry.is_withdrawn {
    return "{text} Later came back, which withdrew this mark. Answers given meanwhile stand."
  }

  other = answer.tied_with else return text
  tie = "Tied with {then.worker(other).profile.name}, but had waited longer"
  "{text} {tie} (since {then.day(answer.waiting_since).date})."
}

// What followed an answer, and what it cost. Corrections are listed with their own amounts, so a
// charge here mustn't include them, or a member who adds up the sheet would count them twice.
fn sequel_text(then: Hall, answer: Answer, entry: Entry) -> Text {
  match entry.sequel {
    :nothing => "{charged(answer.charge)}."
    :no_show => "but was a no-show, {charged(answer.charge)}.{in_the_end(answer.charge, entry)}"
    :stood_down(hours_before) => {
      cancellation = then.today.cancellation(answer.job) else panic("this job was cancelled")
      undone = answer.charge - hours_before
      earlier = if undone == 0 {
        ""
      } else {
        " Hours {signed(undone)}, to undo what was corrected before that."
      }

      later = in_the_end(cancellation.show_up, entry)
      "then stood down, {charged(cancellation.show_up)}.{earlier}{later}"
    }
  }
}

fn charged(hours: Hours) -> Text {
  if hours == 0 { "not charged" } else { "charged {short(hours)}" }
}

fn in_the_end(charge: Hours, entry: Entry) -> Text {
  if entry.hours == charge { "" } else { " Corrected below, to {short(entry.hours)} in the end." }
}

// The sheet has no row for a mark that was taken back, so only hours that didn't cancel are shown.
fn undo_text(then: Hall, undo: Undo) -> Text {
  match undo {
    :setback(setback) => "{words.setback(setback, then)}."
    :answer(Answer { worker, job, mark, charge, .. }, refund) => {
      what = "{then.worker(worker).profile.name}, {mark.name} for {then.job(job).title}."
      if refund == charge { return what }
      why = "a correction had changed its charge from {short(charge)} to {short(refund)}"
      "{what} Hours {signed(charge - refund)}, since {why}."
    }
  }
}

// The open day's raises, including any for a retired worker who has no row.
fn raise_texts(then: Hall) -> List<Text> {
  then.workers.flat_map(worker => {
    worker.card.raises.filter(raise => raise.day == then.today_id()).map(raise => {
      amount = "Hours {signed(raise.amount)}, to the newcomer's figure of {raise.figure}"
      "{worker.profile.name}: back from leave. {amount}."
    })
  })
}

// Everyone on the board is here, so that each member can find their own name.
fn write_standings(edit out: Writer, day: Dispatch, passed: Set<WorkerId>) {
  out.heading("The board after this dispatch, first in line at the top")
  out.row(name_title, ["Before", "After"], "This day")
  for id in day.hall.standings() {
    worker = day.hall.worker(id)
    before = day.opening_hours[Int(id)]
    arrival = if Int(id) >= day.opening_count {
      "joined; "
    } else if day.opening_retired.has(id) {
      "reinstated; "
    } else {
      ""
    }

    entries = worker.card.today.entries.map(entry => words.entry(entry, day.hall.today))
    outcome = if not entries.is_empty() {
      entries.join("; ")
    } else if worker.is_retired() {
      "retired"
    } else if worker.profile.is_on_leave {
      "on leave"
    } else if passed.has(id) {
      "passed over, as shown above"
    } else {
      "not reached; waiting since {day.hall.day(worker.card.waiting_since.day).date}"
    }

    out.row(worker.profile.name, ["{before}", "{worker.card.hours}"], arrival + outcome)
  }
}
