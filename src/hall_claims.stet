// What each kind of change does, and what it leaves alone, in the terms of hall_specs.stet.
part of hall

// Makes the change, or else fails with a Refusal.
pub fn Hall.apply(edit self, change: Change) {
  claim if fails { identical(self, old self) }

  // --- Marks ---

  // Only the first in line can accept, refuse or get any other mark that could be charged.
  claim if succeeds and change is :mark(worker, job, mark) {
    is_next(old self, worker, job)
      or (mark is :absent and not (old @today.charges).absences)
      or (mark is :excused and not (old @today.charges).excuses)
  }

  // Even a mark that's entered early is for a worker who could be asked, and a job with a place.
  claim if succeeds and change is :mark(worker, job, _) {
    can_be_offered((old self).worker(worker), job, (old self).job(job))
      and (old self).has_place(job)
  }

  // The one who holds the offer can always answer it.
  claim if change is :mark(worker, job, _)
      and 0 <= Int(job) < (old @today.jobs).size
      and (old self).offer(job) == worker {
    succeeds
  }

  // A mark goes on that worker's card, with the job's hours and the day's settings.
  claim if succeeds and change is :mark(worker, job, mark) {
    @worker(worker).card.today.charges == old @today.charges
      and @worker(worker).card.today.entries.last() is some(entry)
      and entry.job == job
      and entry.mark == mark
      and entry.hours == (old self).job(job).hours
      and entry.is_early == not is_next(old self, worker, job)
      and not entry.is_withdrawn
      and entry.whereabouts is :as_marked
      and not entry.is_corrected
  }

  claim if succeeds and change is :mark(id, _, _) {
    @today.marked == old @today.marked + [id]
      and has_one_more_entry((old self).worker(id).card, @worker(id).card)
  }

  // Whoever has just been sent out has waited less than everyone else.
  claim if succeeds and change is :mark(worker, _, :accepted) { has_shortest_wait(self, worker) }

  // An undo removes the day's latest mark, and nothing else.
  claim if succeeds and change is :take_back and (old self).latest_setback() is none {
    (old @today.marked).last() is some(id)
      and old @today.marked == @today.marked + [id]
      and has_one_more_entry(@worker(id).card, (old self).worker(id).card)
  }

  // Coming back to the hall, or going out again, changes nothing else on the card.
  claim if succeeds and change is :come_back(id) {
    has_come_back((old self).worker(id).card, @worker(id).card)
  }

  claim if succeeds and change is :set_back(id, is_back) {
    is_marked_back((old self).worker(id).card, @worker(id).card, is_back)
  }

  // Only a return from an older journal leaves a worker in the hall with an advance mark standing.
  claim if change is not :set_back(_, true) {
    every at, was in old @workers {
      if has_no_stale_mark(was.card.today) { has_no_stale_mark(@workers[at].card.today) }
    }
  }

  // --- Setbacks ---

  // A no-show is recorded for anyone who was sent, and for nobody else.
  claim if change is :no_show(id, job) {
    succeeds == ((old @workers).get(Int(id)) is some(was) and was.card.today.has_worked(job))
  }

  claim if succeeds and change is :no_show(id, job) {
    is_no_show((old self).worker(id).card, @worker(id).card, job)
  }

  // A job is cancelled once, for no more than its hours, and everyone who was sent is stood down.
  claim if change is :cancel_job(cancellation) {
    succeeds
      == ((old @today.jobs).get(Int(cancellation.job)) is some(job)
        and cancellation.show_up <= job.hours
        and not is_cancelled_in(old @today.setbacks, cancellation.job))
  }

  claim if succeeds and change is :cancel_job(Cancellation { job, show_up, .. }) {
    every at, was in old @workers {
      if was.card.today.has_worked(job) { is_stood_down(was.card, @workers[at].card, job, show_up) }
    }
  }

  // A cancelled job can't be edited or marked.
  claim if change is :edit_job(job, _) | :mark(_, job, _)
      and is_cancelled_in(old @today.setbacks, job) {
    fails
  }

  // An undo of a setback gives back every place that it took, and loses no correction.
  claim if succeeds and change is :take_back and (old self).latest_setback() is some(setback) {
    @today.marked == old @today.marked and every at, was in old @workers {
      if is_about(old self, change, WorkerId(at)) {
        is_sent_again(was.card, @workers[at].card, job_of(setback))
      }
    }
  }

  // A setback is kept in its place among the marks, until it's taken back or the day is closed.
  claim if succeeds { has_setbacks_after(change, old self, @today.setbacks) }

  // --- Corrections ---

  // A correction moves the worker's hours by just the difference that it makes.
  claim if succeeds and change is :correct(fix) {
    is_exactly_corrected((old self).worker(fix.worker).card, @worker(fix.worker).card, fix)
  }

  // A gang's hours are an ordinary correction for each of the gang, and for nobody else.
  claim if succeeds and change is :correct_gang(fix) {
    has_gang_hours(old @workers, @workers, (old self).gang(fix.worker, fix.day, fix.job), fix)
  }

  // A starting figure can be lowered until it offsets all of the worker's raises, and no further.
  claim if change is :correct_start(id, start, _) {
    succeeds
      == ((old @workers).get(Int(id)) is some(was)
        and start != was.card.start
        and start + was.card.raises.sum(raise => raise.amount) >= 0
        and start <= 1_000_000)
  }

  claim if succeeds and change is :correct_start(id, start, _) {
    has_new_start((old self).worker(id).card, @worker(id).card, start)
  }

  // Each correction is kept with its reason and its true amount, and nothing else is kept as one.
  claim if succeeds and change is :correct(_) | :correct_start(_, _, _) {
    @adjustments.last() is some(kept)
      and @adjustments == old @adjustments + [kept]
      and is_record_of(kept, change, old self, self)
  } else if succeeds and change is :correct_gang(fix) {
    has_gang_records(old self, self, (old self).gang(fix.worker, fix.day, fix.job), fix)
  } else {
    @adjustments == old @adjustments
  }

  // --- The roster ---

  // A newcomer has no entries, and starts with the figure that was typed or that the settings give.
  claim if succeeds and change is :add_worker(profile, carried_over) {
    @workers.size == (old @workers).size + 1
      and @workers.last() is some(worker)
      and worker.profile == profile
      and worker.retired_on is none
      and is_new_card(worker.card, carried_over, old self)
  } else {
    @workers.size == (old @workers).size
  }

  claim if succeeds and change is :add_worker(_, _) {
    has_shortest_wait(self, WorkerId((old @workers).size))
  }

  // Hours can't be typed in once anyone has an entry, on whatever day.
  claim if succeeds and change is :add_worker(_, some(_)) {
    every worker in old @workers {
      worker.card.past.is_empty() and worker.card.today.entries.is_empty()
    }
  }

  // A name, a qualification or a leave only changes when that worker is edited or their leave ends.
  claim every at, was in old @workers {
    @workers[at].profile
      == if succeeds and change is :edit_worker(id, profile) and Int(id) == at {
        profile
      } else if succeeds and change is :end_leave(id) and Int(id) == at {
        Profile { ..was.profile, is_on_leave: false }
      } else {
        was.profile
      }
  }

  // A worker is retired from the day on which that's entered, until they're reinstated.
  claim every at, was in old @workers {
    if succeeds and change is :set_retired(id, is_retired) and Int(id) == at {
      if is_retired {
        @workers[at].retired_on == @today_id()
      } else {
        @workers[at].retired_on is none
      }
    } else {
      @workers[at].retired_on == was.retired_on
    }
  }

  // --- Leave ---

  // Any leave can be ended. After a long one, a worker with less gets the newcomer's figure.
  claim if change is :end_leave(id) {
    succeeds == ((old @workers).get(Int(id)) is some(was) and was.profile.is_on_leave)
  }

  claim if succeeds and change is :end_leave(id) {
    if has_had_long_leave(old self, id)
        and (old self).worker(id).card.hours < (old self).newcomer_start() {
      is_raised_to((old self).worker(id).card, @worker(id).card, (old self).newcomer_start())
    } else {
      @worker(id).card == (old self).worker(id).card
    }
  }

  // No other change makes a raise, alters one or takes one back.
  claim if change is not :end_leave(_) {
    every at, was in old @workers { @workers[at].card.raises == was.card.raises }
  }

  // A leave counts from the day on which it began, whatever happens while it lasts.
  claim every at, worker in @workers {
    if worker.profile.is_on_leave {
      if (old @workers).get(at) is some(was) and was.profile.is_on_leave {
        worker.on_leave_since == was.on_leave_since
      } else {
        worker.on_leave_since == @today_id()
      }
    }
  }

  // --- Days, jobs and settings ---

  // Starting a day files each worker's entries as they stood, and moves nobody's hours or wait.
  claim if succeeds and change is :start_day(_) {
    @closed_days == old @closed_days + [old @today]
      and every at, was in old @workers { is_carried_forward(was.card, @workers[at].card) }
  }

  // No change of any kind alters who worked on a closed day.
  claim (old @workers).size <= @workers.size and every at in 0..(old @workers).size {
    keeps_past_work((old @workers)[at].card, @workers[at].card)
  }

  // A closed day's date, jobs and settings never change.
  claim (old @closed_days).is_prefix_of(@closed_days)

  // New settings are saved as they're given, and apply to the first day that has no mark yet.
  claim @settings == if change is :set_settings(given) { given } else { old @settings }
  claim if succeeds {
    @today.charges == if @today.marked.is_empty() { @settings.charges } else { old @today.charges }
  }

  // The open day's jobs and date are as they were entered, and no other change touches them.
  claim if succeeds {
    @today.jobs == match change {
      :start_day(_) => []
      :add_job(job) => old @today.jobs + [job]
      :edit_job(id, job) => (old @today.jobs).with_item_at(Int(id), job)
      else => old @today.jobs
    }
  }

  claim if succeeds {
    @today.date == if change is :start_day(date) | :set_date(date) { date } else { old @today.date }
  }

  // Once a job has been answered, its hours and qualifications are fixed.
  claim if change is not :start_day(_) { keeps_answered_jobs(old self, self) }

  // --- What a change leaves alone ---

  // A change only touches the hours, the wait or the entries of those that it's about.
  claim if change is not :start_day(_) {
    every at, was in old @workers {
      if not is_about(old self, change, WorkerId(at)) { @workers[at].card == was.card }
    }
  }

  // --- Harms ---
  // These follow from several of the claims above, and repeat them on purpose. They say what must
  // never happen to a member, so they'd catch a slip that the code and its own claim shared.

  // A no-show changes nobody's hours or wait.
  claim if succeeds and change is :no_show(_, _) {
    every at, was in old @workers {
      @workers[at].card.hours == was.card.hours
        and @workers[at].card.waiting_since == was.card.waiting_since
    }
  }

  // A correction doesn't alter who is working today, anyone's wait, or anyone else's card.
  claim if change is :correct(correction) {
    every at in 0..(old @workers).size {
      same_work((old @workers)[at].card.today, @workers[at].card.today)
        and (old @workers)[at].card.waiting_since == @workers[at].card.waiting_since
        and (at == Int(correction.worker) or (old @workers)[at] == @workers[at])
    }
  }

  // Excusing a refusal takes nobody out of line for a job, and puts nobody in.
  claim if change is :correct(fix) and fix.keeps_whereabouts and excuses_refusal(old self, fix) {
    every at, was in old @workers {
      every number, job in @today.jobs {
        can_be_offered(@workers[at], JobId(number), job) == can_be_offered(was, JobId(number), job)
      }
    }
  }

  // Ending a leave lowers nobody's hours, raises only that worker's and never past the newcomer's
  // figure, and changes nobody's wait.
  claim if succeeds and change is :end_leave(id) {
    every at, was in old @workers {
      @workers[at].card.waiting_since == was.card.waiting_since
        and (@workers[at].card.hours == was.card.hours
          or (at == Int(id)
            and was.card.hours < @workers[at].card.hours <= (old self).newcomer_start()))
    }
  }

  // Together, the helpers are too long for the prover to look inside unless it's asked to.
  proof {
    unfold Hall.make
    unfold Hall.start_day
    unfold Hall.set_date
    unfold Hall.add_worker
    unfold Hall.edit_worker
    unfold Hall.end_leave
    unfold Hall.set_retired
    unfold Hall.edit_job
    unfold Hall.mark
    unfold Hall.no_show
    unfold Hall.cancel_job
    unfold Hall.take_back
    unfold Hall.take_back_mark
    unfold Hall.take_back_no_show
    unfold Hall.take_back_cancellation
    unfold Hall.come_back
    unfold Hall.set_back
    unfold Hall.correct
    unfold Hall.correct_start
  }

  @make(change)
}
