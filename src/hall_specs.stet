// The terms that the claims in hall.stet are written in. None of this is built into the program.
part of hall

pub spec fn is_next(hall: Hall, id: WorkerId, job_id: JobId) -> Bool {
  worker = hall.workers.get(Int(id)) else return false
  job = hall.today.jobs.get(Int(job_id)) else return false
  sent = hall.workers.count(each => each.card.today.has_worked(job_id))
  sent < job.places
    and not hall.today.is_cancelled(job_id)
    and can_be_offered(worker, job_id, job)
    and every other in hall.workers {
      not (can_be_offered(other, job_id, job) and has_priority(other, worker))
    }
}

// The rule leaves no choice: this worker has priority over each other one who could be asked.
spec fn is_ahead_of_the_rest(hall: Hall, id: WorkerId, job_id: JobId) -> Bool {
  worker = hall.workers.get(Int(id)) else return false
  job = hall.today.jobs.get(Int(job_id)) else return false
  every at, other in hall.workers {
    if at != Int(id) and can_be_offered(other, job_id, job) { has_priority(worker, other) }
  }
}

spec fn has_shortest_wait(hall: Hall, id: WorkerId) -> Bool {
  worker = hall.workers.get(Int(id)) else return false
  since = worker.card.waiting_since
  Int(since.day) == hall.closed_days.size and every at, other in hall.workers {
    at == Int(id) or other.card.waiting_since.turn < since.turn
  }
}

// The change is to this worker's card.
spec fn is_about(hall: Hall, change: Change, id: WorkerId) -> Bool {
  member = hall.workers.get(Int(id)) else return false
  today = member.card.today
  match change {
    :mark(worker, _, _) | :set_back(worker, _) | :correct_start(worker, _, _) => worker == id
    :come_back(worker) | :no_show(worker, _) => worker == id
    :correct(correction) => correction.worker == id
    :correct_gang(fix) => is_in_gang(hall, id, fix.worker, fix.day, fix.job)
    :cancel_job(cancellation) => today.has_worked(cancellation.job)
    :take_back => match hall.latest_setback() {
      none => hall.today.marked.last() == id
      some(:no_show(worker, _)) => worker == id
      some(:cancellation(cancellation)) => today.stood_down_entry(cancellation.job) is not none
    }
    else => false
  }
}

// Both workers worked the job, and have the same hours for it.
spec fn is_in_gang(hall: Hall, id: WorkerId, selected: WorkerId, day: DayId, job: JobId) -> Bool {
  one = hall.workers.get(Int(id)) else return false
  other = hall.workers.get(Int(selected)) else return false
  one.card.entry(day, job) is some(a)
    and other.card.entry(day, job) is some(b)
    and a.mark is :accepted
    and a.sequel is :nothing
    and b.mark is :accepted
    and b.sequel is :nothing
    and a.hours == b.hours
}

spec fn is_record_of(kept: Adjustment, change: Change, was: Hall, now: Hall) -> Bool {
  before = was.workers.get(Int(kept.worker)) else return false
  after = now.workers.get(Int(kept.worker)) else return false
  Int(kept.made_on) == was.closed_days.size
    and kept.amount == after.card.hours - before.card.hours
    and match change {
      :correct_start(worker, start, reason) => kept.worker == worker
        and kept.reason == reason
        and kept.subject == :start(before.card.start, start)
      :correct(fix) => kept.worker == fix.worker
        and kept.reason == fix.reason
        and before.card.entry(fix.day, fix.job) is some(entry)
        and kept.subject == :entry(
          fix.day,
          fix.job,
          (entry.mark, entry.hours),
          (fix.mark, fix.hours),
          entry.sequel,
        )
      else => false
    }
}

spec fn is_new_card(card: Card, carried_over: Figure?, hall: Hall) -> Bool {
  counted = hall.workers.filter(each => each.retired_on is none and not each.profile.is_on_leave)
  others = counted.map(each => each.card.hours)
  card.past.is_empty() and card.today.entries.is_empty() and match carried_over {
    some(figure) => card.start == figure
    none => newcomer.follows(hall.settings.newcomer, others, card.start)
  }
}

spec fn keeps_answered_jobs(was: Hall, now: Hall) -> Bool {
  every worker in was.workers {
    every entry in worker.card.today.entries {
      was.today.jobs.get(Int(entry.job)) is some(offered)
        and now.today.jobs.get(Int(entry.job)) is some(job)
        and job.hours == offered.hours
        and job.skills == offered.skills
    }
  }
}
