// Wording that the screens and the printed sheet share.
import time { Date }
import ./hall { Day }
import ./line { Job, Obstacle }
import ./terms { Hours }
import ./worker { Profile }

const weekdays = ["Monday", "Tuesday", "Wednesday", "Thursday", "Friday", "Saturday", "Sunday"]

pub fn long_date(date: Date) -> Text {
  "{weekdays[date.weekday() - 1]} {date.day} {time.month_names[date.month - 1]} {date.year}"
}

// As in "8" or "7.25".
pub fn short(hours: Hours) -> Text { hours.text().without_trailing_zeros() }

pub fn signed(hours: Hours) -> Text {
  if hours < 0 { short(hours) } else { "+{short(hours)}" }
}

// Why this worker isn't offered this job.
pub fn reason(obstacle: Obstacle, profile: Profile, job: Job, day: Day) -> Text {
  match obstacle {
    :answered(mark) => "already marked {mark.name}"
    :on_leave => "on leave"
    :working(other) => "already sent to {day.jobs[Int(other)].title}"
    :absent => "absent from the hall"
    :excused => "excused from the hall"
    :unqualified => {
      missing = job.skills.filter(skill => not profile.skills.has(skill))
      "not qualified (needs {missing.join(", ")})"
    }
  }
}
