// Wording that the screens and the printed sheet share.
import time { Date }
import ./correction { Adjustment }
import ./hall { Day, Hall }
import ./line { Obstacle }
import ./page { Entry }
import ./rules { Mark }
import ./setback { Cancellation, Sequel, Setback }
import ./terms { Hours, Label }

const weekdays = ["Monday", "Tuesday", "Wednesday", "Thursday", "Friday", "Saturday", "Sunday"]

pub fn long_date(date: Date) -> Text {
  "{weekdays[date.weekday() - 1]} {date.day} {time.month_names[date.month - 1]} {date.year}"
}

// As in "8" or "7.25".
pub fn short(hours: Hours) -> Text { hours.text().without_trailing_zeros() }

pub fn signed(hours: Hours) -> Text {
  if hours < 0 { short(hours) } else { "+{short(hours)}" }
}

// What a cell says: its mark, unless something followed.
pub fn outcome(mark: Mark, sequel: Sequel) -> Str {
  match sequel {
    :nothing => mark.name
    :no_show => "no-show"
    :stood_down(_) => "stood down"
  }
}

// As in "accepted Pier 4".
pub fn entry(marked: Entry, day: Day) -> Text {
  withdrawn = if marked.is_withdrawn { " (withdrawn)" } else { "" }
  "{outcome(marked.mark, marked.sequel)} {day.jobs[Int(marked.job)].title}{withdrawn}"
}

// One of the open day's setbacks, as in "Bo, no-show for Pier 4".
pub fn setback(noted: Setback, hall: Hall) -> Text {
  match noted {
    :no_show(worker, job) => "{hall.worker(worker).profile.name}, no-show for {hall.job(job).title}"
    :cancellation(Cancellation { job, reason, .. }) =>
      "The cancellation of {hall.job(job).title} ({reason})"
  }
}

// As in "Bo: starting figure, from 10 to 12. Hours +2. Reason: misread".
pub fn correction(adjustment: Adjustment, hall: Hall) -> Text {
  what = match adjustment.subject {
    :start(was, now) => "starting figure, from {short(was)} to {short(now)}"
    :entry(id, job, was, now, sequel) => {
      day = hall.day(id)
      (from, to) = (outcome(was.0, sequel), outcome(now.0, sequel))
      change = "from {from} ({short(was.1)}h) to {to} ({short(now.1)}h)"
      "{day.jobs[Int(job)].title} on {day.date}, {change}"
    }
  }

  name = hall.worker(adjustment.worker).profile.name
  "{name}: {what}. Hours {signed(adjustment.amount)}. Reason: {adjustment.reason}"
}

// What a member reads for each obstacle. A job is named by its title, and a worker who isn't
// qualified is told just what they lack.
pub spec fn wording(obstacle: Obstacle, lacking: [Label], day: Day) -> Str? {
  match obstacle {
    :answered(mark) => "already marked {mark.name}"
    :retired => "retired"
    :on_leave => "on leave"
    :working(other) => "already sent to {(try day.jobs.get(Int(other))).title}"
    :no_show(other) => "a no-show for {(try day.jobs.get(Int(other))).title}"
    :absent => "absent from the hall"
    :excused => "excused from the hall"
    :unqualified => "not qualified (needs {lacking.join(", ")})"
  }
}

// Why a worker isn't offered a job.
pub fn reason(obstacle: Obstacle, lacking: [Label], day: Day) -> Text {
  claim wording(obstacle, lacking, day) is some(text) and result == text

  match obstacle {
    :answered(mark) => "already marked {mark.name}"
    :retired => "retired"
    :on_leave => "on leave"
    :working(other) => "already sent to {day.jobs[Int(other)].title}"
    :no_show(other) => "a no-show for {day.jobs[Int(other)].title}"
    :absent => "absent from the hall"
    :excused => "excused from the hall"
    :unqualified => "not qualified (needs {lacking.join(", ")})"
  }
}
