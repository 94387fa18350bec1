// The terms that the hall's claims are written in, under the headings of hall_claims.stet. None of
// this is built into the program.
part of hall

// --- Marks ---

pub spec fn is_next(hall: Hall, id: WorkerId, job_id: JobId) -> Bool {
  worker = hall.workers.get(Int(id)) else return false
  job = hall.today.jobs.get(Int(job_id)) else return false
  sent = hall.workers.count(each => each.card.today.has_worked(job_id))
  sent < job.places
    and not is_cancelled_in(hall.today.setbacks, job_id)
    and can_be_offered(worker, job_id, job)
    and every other in hall.workers {
      not (can_be_offered(other, job_id, job) and has_priority(other, worker))
    }
}

// The rule leaves no choice: this worker has priority over each other one who could be asked.
spec fn is_ahead_of_the_rest(hall: Hall, id: WorkerId, job_id: JobId) -> Bool {
  worker = hall.workers.get(Int(id)) else return false
  job = hall.today.jobs.get(Int(job_id)) else return false
  every at, other in hall.workers {
    if at != Int(id) and can_be_offered(other, job_id, job) { has_priority(worker, other) }
  }
}

spec fn has_shortest_wait(hall: Hall, id: WorkerId) -> Bool {
  worker = hall.workers.get(Int(id)) else return false
  since = worker.card.waiting_since
  Int(since.day) == hall.closed_days.size and every at, other in hall.workers {
    at == Int(id) or other.card.waiting_since.turn < since.turn
  }
}

// --- Setbacks ---

spec fn is_cancelled_in(setbacks: [NotedSetback], job: JobId) -> Bool {
  any noted in setbacks { noted.setback is :cancellation(found) and found.job == job }
}

spec fn job_of(setback: Setback) -> JobId {
  match setback {
    :no_show(_, job) => job
    :cancellation(cancellation) => cancellation.job
  }
}

spec fn has_setbacks_after(change: Change, was: Hall, now: [NotedSetback]) -> Bool {
  before = was.today.setbacks
  match change {
    :start_day(_) => now.is_empty()
    :no_show(worker, job) => has_noted(was.today, now, :no_show(worker, job))
    :cancel_job(cancellation) => has_noted(was.today, now, :cancellation(cancellation))
    :take_back if before.last() is some(latest) and latest.marks_before == was.today.marked.size =>
      before == now + [latest]
    else => now == before
  }
}

spec fn has_noted(was: Day, now: [NotedSetback], setback: Setback) -> Bool {
  now.last() is some(latest)
    and now == was.setbacks + [latest]
    and latest.setback == setback
    and latest.marks_before == was.marked.size
}

// --- Corrections ---

spec fn is_record_of(kept: Adjustment, change: Change, was: Hall, now: Hall) -> Bool {
  before = was.workers.get(Int(kept.worker)) else return false
  after = now.workers.get(Int(kept.worker)) else return false
  Int(kept.made_on) == was.closed_days.size
    and kept.amount == after.card.hours - before.card.hours
    and match change {
      :correct_start(worker, start, reason) => kept.worker == worker
        and kept.reason == reason
        and kept.subject == :start(before.card.start, start)
      :correct(fix) => kept.worker == fix.worker
        and kept.reason == fix.reason
        and before.card.entry(fix.day, fix.job) is some(entry)
        and kept.subject == :entry(
          fix.day,
          fix.job,
          (entry.mark, entry.hours),
          (fix.mark, fix.hours),
          entry.sequel,
        )
      else => false
    }
}

spec fn excuses_refusal(hall: Hall, fix: Correction) -> Bool {
  worker = hall.workers.get(Int(fix.worker)) else return false
  fix.mark is :excused and worker.card.entry(fix.day, fix.job) is some(was) and was.mark is :refused
}

// Both workers worked the job, and have the same hours for it.
spec fn is_in_gang(hall: Hall, id: WorkerId, selected: WorkerId, day: DayId, job: JobId) -> Bool {
  one = hall.workers.get(Int(id)) else return false
  other = hall.workers.get(Int(selected)) else return false
  one.card.entry(day, job) is some(a)
    and other.card.entry(day, job) is some(b)
    and a.mark is :accepted
    and a.sequel is :nothing
    and b.mark is :accepted
    and b.sequel is :nothing
    and a.hours == b.hours
}

// What a gang's hours come to for one of its members.
spec fn correction_for(worker: WorkerId, fix: GangHours) -> Correction {
  GangHours { day, job, hours, reason, .. } = fix
  Correction { worker, day, job, mark: :accepted, hours, reason }
}

// Just these workers have been given the gang's hours, which changed nobody's work or wait.
spec fn has_gang_hours(was: [Worker], now: [Worker], members: [WorkerId], fix: GangHours) -> Bool {
  now.size == was.size and every at, before in was {
    if members.has(WorkerId(at)) {
      is_exactly_corrected(before.card, now[at].card, correction_for(WorkerId(at), fix))
        and same_work(before.card.today, now[at].card.today)
        and keeps_past_work(before.card, now[at].card)
        and now[at].card.waiting_since == before.card.waiting_since
        and is_same_apart_from_card(before, now[at])
    } else {
      identical(now[at], before)
    }
  }
}

// Each of these workers has had one ordinary correction kept, and nothing else has been.
spec fn has_gang_records(was: Hall, now: Hall, members: [WorkerId], fix: GangHours) -> Bool {
  count = was.adjustments.size
  was.adjustments.is_prefix_of(now.adjustments)
    and now.adjustments.size == count + members.size
    and every at, member in members {
      is_record_of(now.adjustments[count + at], :correct(correction_for(member, fix)), was, now)
    }
}

// --- The roster ---

// The card has no entries, and starts with the figure that was typed or that the settings give.
spec fn is_new_card(card: Card, carried_over: Figure?, hall: Hall) -> Bool {
  card.past.is_empty()
    and card.today.entries.is_empty()
    and card.raises.is_empty()
    and match carried_over {
      some(figure) => card.start == figure
      none => is_newcomer_figure(hall, card.start)
    }
}

spec fn is_newcomer_figure(hall: Hall, figure: Hours) -> Bool {
  counted = hall.workers.filter(each => each.retired_on is none and not each.profile.is_on_leave)
  newcomer.follows(hall.settings.newcomer, counted.map(each => each.card.hours), figure)
}

// --- Leave ---

// The worker's leave began on a day that's dated 14 days or more before the open one.
spec fn has_had_long_leave(hall: Hall, id: WorkerId) -> Bool {
  worker = hall.workers.get(Int(id)) else return false
  began = worker.on_leave_since else return false
  day = hall.closed_days.get(Int(began)) else return false
  day.date.day_number() + 14 <= hall.today.date.day_number()
}

// --- Days, jobs and settings ---

spec fn keeps_answered_jobs(was: Hall, now: Hall) -> Bool {
  every worker in was.workers {
    every entry in worker.card.today.entries {
      was.today.jobs.get(Int(entry.job)) is some(offered)
        and now.today.jobs.get(Int(entry.job)) is some(job)
        and job.hours == offered.hours
        and job.skills == offered.skills
    }
  }
}

// --- What a change leaves alone ---

// The change is to this worker's card.
spec fn is_about(hall: Hall, change: Change, id: WorkerId) -> Bool {
  member = hall.workers.get(Int(id)) else return false
  today = member.card.today
  match change {
    :mark(worker, _, _) | :set_back(worker, _) | :correct_start(worker, _, _) => worker == id
    :come_back(worker) | :no_show(worker, _) | :end_leave(worker) => worker == id
    :correct(correction) => correction.worker == id
    :correct_gang(fix) => is_in_gang(hall, id, fix.worker, fix.day, fix.job)
    :cancel_job(cancellation) => today.has_worked(cancellation.job)
    :take_back => match hall.latest_setback() {
      none => hall.today.marked.last() == id
      some(:no_show(worker, _)) => worker == id
      some(:cancellation(cancellation)) => today.stood_down_entry(cancellation.job) is not none
    }
    else => false
  }
}

// Everything but the card is as it was. The card may or may not be.
spec fn is_same_apart_from_card(was: Worker, now: Worker) -> Bool {
  now.profile == was.profile
    and now.retired_on == was.retired_on
    and now.on_leave_since == was.on_leave_since
}
