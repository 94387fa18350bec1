// Corrects an entry, a gang's hours or a starting figure, and keeps each correction.
part of hall

fn Hall.correct(edit self, correction: Correction) {
  Correction { worker, day, job, mark, hours, reason, .. } = correction
  @check_worker(worker)
  was = @worker(worker).card.entry(day, job) else fail Refusal.no_such_entry
  hours_before = @worker(worker).card.hours
  @workers[Int(worker)].card.correct(correction)
  @adjustments.push(Adjustment {
    made_on: @today_id(),
    worker,
    subject: :entry(day, job, (was.mark, was.hours), (mark, hours), was.sequel),
    amount: @worker(worker).card.hours - hours_before,
    reason,
  })
}

// Everyone who worked the job and has the same hours for it as this worker, in the order that they
// were first marked. It's empty unless this worker worked it.
pub fn Hall.gang(self, id: WorkerId, day: DayId, job: JobId) -> List<WorkerId> {
  claim every at in 0..@workers.size {
    result.has(WorkerId(at)) == is_in_gang(self, WorkerId(at), id, day, job)
  }

  claim every at, member in result {
    0 <= Int(member) < @workers.size and every earlier in 0..at { result[earlier] != member }
  }

  hours = @worker(id).card.hours_worked(day, job) else return []

  // Looking through every card would be slow, since most have no page for a given day.
  marked = Set.of(@day(day).marked).keys()

  // Everyone who has an entry is among them. Without these steps, the proof needs a longer search.
  prove every at, worker in @workers {
    if worker.card.entry(day, job) is not none { @day(day).marked.has(WorkerId(at)) }
  }

  prove every at in 0..@workers.size {
    marked.has(WorkerId(at)) == @day(day).marked.has(WorkerId(at))
  }

  prove every at, worker in @workers {
    is_in_gang(self, WorkerId(at), id, day, job) == (worker.card.hours_worked(day, job) == hours)
  }

  prove every at, member in marked {
    every earlier in 0..at { marked[earlier] != member }
  }

  marked.filter(each => @worker(each).card.hours_worked(day, job) == hours)
}

fn Hall.correct_gang(edit self, gang_hours: GangHours) {
  claim if fails { identical(self, old self) }
  claim identical(self, Hall { ..old self, workers: @workers, adjustments: @adjustments })
  claim if succeeds {
    has_gang_hours(
      old @workers,
      @workers,
      (old self).gang(gang_hours.worker, gang_hours.day, gang_hours.job),
      gang_hours,
    )
      and has_gang_records(
        old self,
        self,
        (old self).gang(gang_hours.worker, gang_hours.day, gang_hours.job),
        gang_hours,
      )
  }

  GangHours { worker, day, job, hours, reason } = gang_hours
  @check_worker(worker)
  was = @worker(worker).card.hours_worked(day, job) else fail Refusal.not_accepted
  if hours == was { fail Refusal.no_difference }
  members = @gang(worker, day, job)
  for done, member in members {
    invariant has_gang_hours(old @workers, @workers, members[..done], gang_hours)
    invariant has_gang_records(old self, self, members[..done], gang_hours)

    @correct(Correction { worker: member, day, job, mark: :accepted, hours, reason }) catch _ {
      panic("work can always be given other hours")
    }
  }
}

fn Hall.correct_start(edit self, worker: WorkerId, start: Hours, reason: Label) {
  @check_worker(worker)
  was = @worker(worker).card.start
  if start == was { fail Refusal.no_difference }
  @workers[Int(worker)].card.correct_start(start)
  @adjustments.push(Adjustment {
    made_on: @today_id(),
    worker,
    subject: :start(was, start),
    amount: start - was,
    reason,
  })
}
