// What the dispatcher is asked before a day is given a date that's after the calendar's.
import time { Date }
import ./hall { Change, Hall }
import ./terms { JobId }

// The change is only made if the answer is yes.
pub data Question { change: Change, lines: List<Text> }

// Fails with a Refusal if the hall wouldn't take the date anyway.
pub fn about(change: Change, hall: Hall, calendar_date: Date) -> Question? {
  claim (succeeds and result is none) == not is_ahead(change, calendar_date)
  claim if succeeds and result is some(asked) { asked.change == change }

  if change is :start_day(date) | :set_date(date) and date > calendar_date {
    var trial = copy hall
    trial.apply(change)

    days = date.day_number() - calendar_date.day_number()
    var lines: List<Text> = ["{date} is {days.with_noun("day")} ahead of the calendar."]
    if change is :start_day(_) { lines.append(closing_lines(hall)) }
    return Question { change, lines }
  }

  none
}

pub spec fn is_ahead(change: Change, calendar_date: Date) -> Bool {
  change is :start_day(date) | :set_date(date) and date > calendar_date
}

fn closing_lines(hall: Hall) -> List<Text> {
  var unfilled = 0, lines = List<Text>()
  for at, job in hall.today.jobs {
    if hall.has_place(JobId(at)) { unfilled += job.places - hall.filled(JobId(at)) }
  }

  if unfilled > 0 {
    lines.push("The open day has {unfilled.with_noun("unfilled place")}.")
  }

  lines + ["Closing the open day is final."]
}
