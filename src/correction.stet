// Corrections: what the dispatcher asks for, and what the hall keeps to show for it.
import ./rules { Mark }
import ./setback { Sequel }
import ./terms { DayId, Figure, Hours, JobId, Label, WorkerId }

// What one worker's entry for one job should have said.
pub data Correction {
  worker: WorkerId,
  day: DayId,
  job: JobId,
  mark: Mark,
  hours: Figure,
  reason: Label,
  // If this excuses a refusal, the worker stays where they are. See compatibility.stet.
  keeps_whereabouts: Bool = false,
}

// The hours that this worker should have for a job, and so should the rest of their gang.
pub data GangHours { worker: WorkerId, day: DayId, job: JobId, hours: Figure, reason: Label }

pub type Subject =
  | start(was: Hours, now: Hours)
  | entry(day: DayId, job: JobId, was: (Mark, Figure), now: (Mark, Figure), sequel: Sequel)

// A correction that has been made. `amount` is what it added to the worker's hours.
pub data Adjustment {
  made_on: DayId,
  worker: WorkerId,
  subject: Subject,
  amount: Hours,
  reason: Label,
}
