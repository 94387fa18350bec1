// Shorthand for the tests of several modules. Its changes go by today's rules, as a form's do.
import time { Date }
import ./compatibility { with_todays_rules }
import ./correction { Correction, GangHours }
import ./hall { Change, Hall }
import ./line { Job }
import ./rules { Mark }
import ./setback { Cancellation }
import ./terms { DayId, Figure, Hours, JobId, Label, WorkerId }
import ./worker { Profile }

pub const ann = WorkerId(0)
pub const bo = WorkerId(1)
pub const cy = WorkerId(2)
pub const lashing = JobId(0)
pub const crane = JobId(1)

pub const sample_journal: [u8] = embed "../sample/journal.jsonl"

pub fn january(day: Int) -> Date { Date.of(2027, 1, day) else panic("that's a date") }

pub fn joins(name: Label, hours: Figure? = none, skills: List<Label> = []) -> Change {
  with_todays_rules(:add_worker(Profile { name, skills }, hours))
}

// This takes away any qualifications, too.
pub fn goes_on_leave(worker: WorkerId, name: Label) -> Change {
  with_todays_rules(:edit_worker(worker, Profile { name, is_on_leave: true }))
}

// Two places at 8 hours that anyone can take, and one at 6 for a crane driver.
pub fn two_jobs() -> List<Change> {
  [
    with_todays_rules(:add_job(Job { title: "Lashing", hours: 8, places: 2 })),
    with_todays_rules(:add_job(Job { title: "Gantry", skills: ["crane"], hours: 6 })),
  ]
}

// Ann has 10 hours, Bo 12 and Cy 14. Ann and Cy drive cranes.
pub fn morning() -> List<Change> {
  [joins("Ann", 10, ["crane"]), joins("Bo", 12), joins("Cy", 14, ["crane"])] + two_jobs()
}

pub fn hall_after(changes: [Change]) -> Hall {
  var hall = Hall.new(january(6))
  for change in changes { hall.apply(change) }
  hall
}

// Corrects an entry, of the first day unless another is given.
pub fn fix(
  worker: WorkerId,
  job: JobId,
  mark: Mark,
  hours: Figure,
  day: DayId = DayId(0),
) -> Change {
  with_todays_rules(:correct(Correction { worker, day, job, mark, hours, reason: "ticket 7" }))
}

// Corrects the hours of this worker's gang, on the first day unless another is given.
pub fn fix_gang(worker: WorkerId, job: JobId, hours: Figure, day: DayId = DayId(0)) -> Change {
  :correct_gang(GangHours { worker, day, job, hours, reason: "ticket 7" })
}

pub fn cancels(job: JobId, show_up: Figure) -> Change {
  :cancel_job(Cancellation { job, show_up, reason: "no ship" })
}

pub fn all_hours(hall: Hall) -> List<Hours> { hall.workers.map(worker => worker.card.hours) }
