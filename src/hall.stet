// The hall's whole state, and the changes that the dispatcher can make to it. There are no ports
// here, so the same changes always give the same hall.
part hall_corrections, hall_leave, hall_marks, hall_roster, hall_setbacks, hall_specs

import json { Json }
import time { Date }
import unicode
import ./card {
  Card, has_come_back, has_new_start, has_one_more_entry, is_carried_forward, is_exactly_corrected,
  is_no_show, is_raised_to, is_sent_again, is_stood_down, is_marked_back, keeps_past_work,
  waits_began_by, waits_differ,
}
import ./correction { Adjustment, Correction, GangHours }
import ./line { Job, awaits_turn, can_be_offered, has_priority }
import ./newcomer
import ./page { Entry, has_no_stale_mark, holds_place, same_work }
import ./refusal { Refusal }
import ./rules { Charges, Mark, Settings }
import ./setback { Cancellation, Setback }
import ./terms { DayId, Figure, Hours, JobId, Label, Since, WorkerId }
import ./worker { Profile, Worker }

pub data Day {
  date: Date,
  charges: Charges = Charges {},
  jobs: List<Job> = [],
  // Whose cells were marked, in order. The entries themselves are on the workers' cards.
  marked: List<WorkerId> = [],
  setbacks: List<NotedSetback> = [],
}

// Marks and setbacks are taken back latest first, so each setback knows its place among the marks.
pub data NotedSetback { setback: Setback, marks_before: Size }

pub fn Day.cancellation(self, job: JobId) -> read Cancellation? {
  for noted in @setbacks {
    if noted.setback is :cancellation(found) and found.job == job { return found }
  }

  none
}

pub fn Day.is_cancelled(self, job: JobId) -> Bool {
  claim result == is_cancelled_in(@setbacks, job)

  @cancellation(job) is not none
}

pub type Hall {
  pub readonly settings: Settings = Settings {},
  pub readonly workers: List<Worker> = [],
  pub readonly closed_days: List<Day> = [],
  // The open day, which is the only one on which work is given out.
  pub readonly today: Day,
  pub readonly adjustments: List<Adjustment> = [],
  turn: Int = 0,
}
  // Every entry is for one of the day's jobs, and no job has more workers than places.
  claim every worker in @workers {
    every entry in worker.card.today.entries { 0 <= Int(entry.job) < @today.jobs.size }
  }

  claim every at, job in @today.jobs {
    @workers.count(worker => worker.card.today.has_worked(JobId(at))) <= job.places
  }

  // Only a cancelled job has anyone stood down, and it has room for them all if that's taken back.
  claim every worker in @workers {
    every entry in worker.card.today.entries {
      if entry.sequel is :stood_down(_) { is_cancelled_in(@today.setbacks, entry.job) }
    }
  }

  claim every at, job in @today.jobs {
    @workers.count(worker => holds_place(worker.card.today, JobId(at))) <= job.places
  }

  // The cards agree with the days about what was marked, and everyone is charged by the same
  // settings for a day.
  claim every id in @today.marked { 0 <= Int(id) < @workers.size }
  claim every at, worker in @workers {
    worker.card.today.entries.size == @today.marked.count_of(WorkerId(at))
  }

  claim every worker in @workers {
    Int(worker.card.today.day) == @closed_days.size
      and (worker.card.today.entries.is_empty() or worker.card.today.charges == @today.charges)
  }

  claim every at, worker in @workers {
    every page in worker.card.past {
      @closed_days.get(Int(page.day)) is some(day)
        and day.marked.has(WorkerId(at))
        and page.charges == day.charges
    }
  }

  // Every leave, and nothing else, has a day on which it began.
  claim every worker in @workers {
    match worker.on_leave_since {
      some(day) => worker.profile.is_on_leave and 0 <= Int(day) <= @closed_days.size
      none => not worker.profile.is_on_leave
    }
  }

  // No two workers have waited equally long, so a tie on hours always has one winner. That stays so
  // if marks are taken back.
  claim every worker in @workers { waits_began_by(worker.card, @turn) }
  claim every at, worker in @workers {
    every other_at, other in @workers { at == other_at or waits_differ(worker.card, other.card) }
  }

pub type Change =
  | start_day(Date)
  | set_date(Date)
  | set_settings(Settings)
  | add_worker(profile: Profile, carried_over: Figure?)
  // Only older journals end a leave with this, which raises nobody.
  | edit_worker(worker: WorkerId, profile: Profile)
  | end_leave(WorkerId)
  | set_retired(worker: WorkerId, is_retired: Bool)
  | add_job(Job)
  | edit_job(id: JobId, job: Job)
  | mark(worker: WorkerId, job: JobId, mark: Mark)
  | no_show(worker: WorkerId, job: JobId)
  | cancel_job(Cancellation)
  | take_back
  | come_back(WorkerId)
  // Marks a worker out. Only older journals have it with true, which withdraws no marks.
  | set_back(worker: WorkerId, is_back: Bool)
  | correct(Correction)
  | correct_gang(GangHours)
  | correct_start(worker: WorkerId, start: Hours, reason: Label)

// The journal is a list of these, so a change must always mean what it meant when it was saved.
pub Change is Json { is_saved = true }

pub fn Hall.new(date: Date) -> Hall { Hall { today: Day { date } } }

pub fn Hall.worker(self, id: WorkerId) -> read Worker { @workers[Int(id)] }

pub fn Hall.today_id(self) -> DayId { DayId(@closed_days.size) }

pub fn Hall.day(self, id: DayId) -> read Day {
  if id == @today_id() { @today } else { @closed_days[Int(id)] }
}

// A retired worker stays on the board and the sheet until the end of the day that they retired on.
pub fn Hall.is_on_board(self, worker: Worker) -> Bool {
  worker.retired_on is none or worker.retired_on == @today_id()
}

// The workers who are on the board, in the order that they're asked.
pub fn Hall.standings(self) -> List<WorkerId> {
  line.order(@workers).filter(id => @is_on_board(@worker(id)))
}

// One of today's jobs.
pub fn Hall.job(self, id: JobId) -> read Job { @today.jobs[Int(id)] }

// How many workers have been sent to one of today's jobs.
pub fn Hall.filled(self, id: JobId) -> Size {
  @workers.count(worker => worker.card.today.has_worked(id))
}

pub fn Hall.is_full(self, id: JobId) -> Bool { @filled(id) >= @job(id).places }

// Someone else can still be sent to the job.
pub fn Hall.has_place(self, id: JobId) -> Bool { not @today.is_cancelled(id) and not @is_full(id) }

// Who the job is being offered to. One worker can hold several offers, and chooses among them.
pub fn Hall.offer(self, id: JobId) -> WorkerId? {
  claim if result is some(worker) { is_next(self, worker, id) }
  claim if result is some(worker) { is_ahead_of_the_rest(self, worker, id) }
  claim if result is none and not @today.is_cancelled(id) and @filled(id) < @job(id).places {
    every worker in @workers { not can_be_offered(worker, id, @job(id)) }
  }

  // While there's a place, the offer never goes past someone who is waiting for their turn.
  claim every waiting in @workers {
    if awaits_turn(waiting, id, @job(id))
        and has_no_stale_mark(waiting.card.today)
        and @has_place(id) {
      result is some(first) and not has_priority(waiting, @worker(first))
    }
  }

  if @has_place(id) { line.first_in_line(@workers, id, @job(id)) } else { none }
}

// Makes the change, or else fails with a Refusal.
pub fn Hall.apply(edit self, change: Change) {
  claim if fails { identical(self, old self) }

  // --- Marks ---

  // Only the first in line can accept, refuse or get any other mark that could be charged.
  claim if succeeds and change is :mark(worker, job, mark) {
    is_next(old self, worker, job)
      or (mark is :absent and not (old @today.charges).absences)
      or (mark is :excused and not (old @today.charges).excuses)
  }

  // Even a mark that's entered early is for a worker who could be asked, and a job with a place.
  claim if succeeds and change is :mark(worker, job, _) {
    can_be_offered((old self).worker(worker), job, (old self).job(job))
      and (old self).has_place(job)
  }

  // The one who holds the offer can always answer it.
  claim if change is :mark(worker, job, _)
      and 0 <= Int(job) < (old @today.jobs).size
      and (old self).offer(job) == worker {
    succeeds
  }

  // A mark goes on that worker's card, with the job's hours and the day's settings.
  claim if succeeds and change is :mark(worker, job, mark) {
    @worker(worker).card.today.charges == old @today.charges
      and @worker(worker).card.today.entries.last() is some(entry)
      and entry.job == job
      and entry.mark == mark
      and entry.hours == (old self).job(job).hours
      and entry.is_early == not is_next(old self, worker, job)
      and not entry.is_withdrawn
      and entry.whereabouts is :as_marked
      and not entry.is_corrected
  }

  claim if succeeds and change is :mark(id, _, _) {
    @today.marked == old @today.marked + [id]
      and has_one_more_entry((old self).worker(id).card, @worker(id).card)
  }

  // Whoever has just been sent out has waited less than everyone else.
  claim if succeeds and change is :mark(worker, _, :accepted) { has_shortest_wait(self, worker) }

  // An undo removes the day's latest mark, and nothing else.
  claim if succeeds and change is :take_back and (old self).latest_setback() is none {
    (old @today.marked).last() is some(id)
      and old @today.marked == @today.marked + [id]
      and has_one_more_entry(@worker(id).card, (old self).worker(id).card)
  }

  // Coming back to the hall, or going out again, changes nothing else on the card.
  claim if succeeds and change is :come_back(id) {
    has_come_back((old self).worker(id).card, @worker(id).card)
  }

  claim if succeeds and change is :set_back(id, is_back) {
    is_marked_back((old self).worker(id).card, @worker(id).card, is_back)
  }

  // Only a return from an older journal leaves a worker in the hall with an advance mark standing.
  claim if change is not :set_back(_, true) {
    every at, was in old @workers {
      if has_no_stale_mark(was.card.today) { has_no_stale_mark(@workers[at].card.today) }
    }
  }

  // --- Setbacks ---

  // A no-show is recorded for anyone who was sent, and for nobody else.
  claim if change is :no_show(id, job) {
    succeeds == ((old @workers).get(Int(id)) is some(was) and was.card.today.has_worked(job))
  }

  claim if succeeds and change is :no_show(id, job) {
    is_no_show((old self).worker(id).card, @worker(id).card, job)
  }

  // A job is cancelled once, for no more than its hours, and everyone who was sent is stood down.
  claim if change is :cancel_job(cancellation) {
    succeeds
      == ((old @today.jobs).get(Int(cancellation.job)) is some(job)
        and cancellation.show_up <= job.hours
        and not is_cancelled_in(old @today.setbacks, cancellation.job))
  }

  claim if succeeds and change is :cancel_job(Cancellation { job, show_up, .. }) {
    every at, was in old @workers {
      if was.card.today.has_worked(job) { is_stood_down(was.card, @workers[at].card, job, show_up) }
    }
  }

  // A cancelled job can't be edited or marked.
  claim if change is :edit_job(job, _) | :mark(_, job, _)
      and is_cancelled_in(old @today.setbacks, job) {
    fails
  }

  // An undo of a setback gives back every place that it took, and loses no correction.
  claim if succeeds and change is :take_back and (old self).latest_setback() is some(setback) {
    @today.marked == old @today.marked and every at, was in old @workers {
      if is_about(old self, change, WorkerId(at)) {
        is_sent_again(was.card, @workers[at].card, job_of(setback))
      }
    }
  }

  // A setback is kept in its place among the marks, until it's taken back or the day is closed.
  claim if succeeds { has_setbacks_after(change, old self, @today.setbacks) }

  // --- Corrections ---

  // A correction moves the worker's hours by just the difference that it makes.
  claim if succeeds and change is :correct(fix) {
    is_exactly_corrected((old self).worker(fix.worker).card, @worker(fix.worker).card, fix)
  }

  // A gang's hours are an ordinary correction for each of the gang, and for nobody else.
  claim if succeeds and change is :correct_gang(fix) {
    has_gang_hours(old @workers, @workers, (old self).gang(fix.worker, fix.day, fix.job), fix)
  }

  // A starting figure can be lowered until it offsets all of the worker's raises, and no further.
  claim if change is :correct_start(id, start, _) {
    succeeds
      == ((old @workers).get(Int(id)) is some(was)
        and start != was.card.start
        and start + was.card.raises.sum(raise => raise.amount) >= 0
        and start <= 1_000_000)
  }

  claim if succeeds and change is :correct_start(id, start, _) {
    has_new_start((old self).worker(id).card, @worker(id).card, start)
  }

  // Each correction is kept with its reason and its true amount, and nothing else is kept as one.
  claim if succeeds and change is :correct(_) | :correct_start(_, _, _) {
    @adjustments.last() is some(kept)
      and @adjustments == old @adjustments + [kept]
      and is_record_of(kept, change, old self, self)
  } else if succeeds and change is :correct_gang(fix) {
    has_gang_records(old self, self, (old self).gang(fix.worker, fix.day, fix.job), fix)
  } else {
    @adjustments == old @adjustments
  }

  // --- The roster ---

  // A newcomer has no entries, and starts with the figure that was typed or that the settings give.
  claim if succeeds and change is :add_worker(profile, carried_over) {
    @workers.size == (old @workers).size + 1
      and @workers.last() is some(worker)
      and worker.profile == profile
      and worker.retired_on is none
      and is_new_card(worker.card, carried_over, old self)
  } else {
    @workers.size == (old @workers).size
  }

  claim if succeeds and change is :add_worker(_, _) {
    has_shortest_wait(self, WorkerId((old @workers).size))
  }

  // Hours can't be typed in once anyone has an entry, on whatever day.
  claim if succeeds and change is :add_worker(_, some(_)) {
    every worker in old @workers {
      worker.card.past.is_empty() and worker.card.today.entries.is_empty()
    }
  }

  // A name, a qualification or a leave only changes when that worker is edited or their leave ends.
  claim every at, was in old @workers {
    @workers[at].profile
      == if succeeds and change is :edit_worker(id, profile) and Int(id) == at {
        profile
      } else if succeeds and change is :end_leave(id) and Int(id) == at {
        Profile { ..was.profile, is_on_leave: false }
      } else {
        was.profile
      }
  }

  // A worker is retired from the day on which that's entered, until they're reinstated.
  claim every at, was in old @workers {
    if succeeds and change is :set_retired(id, is_retired) and Int(id) == at {
      if is_retired {
        @workers[at].retired_on == @today_id()
      } else {
        @workers[at].retired_on is none
      }
    } else {
      @workers[at].retired_on == was.retired_on
    }
  }

  // --- Leave ---

  // Any leave can be ended. After a long one, a worker with less gets the newcomer's figure.
  claim if change is :end_leave(id) {
    succeeds == ((old @workers).get(Int(id)) is some(was) and was.profile.is_on_leave)
  }

  claim if succeeds and change is :end_leave(id) {
    if has_had_long_leave(old self, id)
        and (old self).worker(id).card.hours < (old self).newcomer_start() {
      is_raised_to((old self).worker(id).card, @worker(id).card, (old self).newcomer_start())
    } else {
      @worker(id).card == (old self).worker(id).card
    }
  }

  // No other change makes a raise, alters one or takes one back.
  claim if change is not :end_leave(_) {
    every at, was in old @workers { @workers[at].card.raises == was.card.raises }
  }

  // A leave counts from the day on which it began, whatever happens while it lasts.
  claim every at, worker in @workers {
    if worker.profile.is_on_leave {
      if (old @workers).get(at) is some(was) and was.profile.is_on_leave {
        worker.on_leave_since == was.on_leave_since
      } else {
        worker.on_leave_since == @today_id()
      }
    }
  }

  // --- Days, jobs and settings ---

  // Starting a day files each worker's entries as they stood, and moves nobody's hours or wait.
  claim if succeeds and change is :start_day(_) {
    @closed_days == old @closed_days + [old @today]
      and every at, was in old @workers { is_carried_forward(was.card, @workers[at].card) }
  }

  // No change of any kind alters who worked on a closed day.
  claim (old @workers).size <= @workers.size and every at in 0..(old @workers).size {
    keeps_past_work((old @workers)[at].card, @workers[at].card)
  }

  // A closed day's date, jobs and settings never change.
  claim (old @closed_days).is_prefix_of(@closed_days)

  // New settings are saved as they're given, and apply to the first day that has no mark yet.
  claim @settings == if change is :set_settings(given) { given } else { old @settings }
  claim if succeeds {
    @today.charges == if @today.marked.is_empty() { @settings.charges } else { old @today.charges }
  }

  // The open day's jobs and date are as they were entered, and no other change touches them.
  claim if succeeds {
    @today.jobs == match change {
      :start_day(_) => []
      :add_job(job) => old @today.jobs + [job]
      :edit_job(id, job) => (old @today.jobs).with_item_at(Int(id), job)
      else => old @today.jobs
    }
  }

  claim if succeeds {
    @today.date == if change is :start_day(date) | :set_date(date) { date } else { old @today.date }
  }

  // Once a job has been answered, its hours and qualifications are fixed.
  claim if change is not :start_day(_) { keeps_answered_jobs(old self, self) }

  // --- Everyone else's cards ---

  // A change only touches the hours, the wait or the entries of those that it's about.
  claim if change is not :start_day(_) {
    every at, was in old @workers {
      if not is_about(old self, change, WorkerId(at)) { @workers[at].card == was.card }
    }
  }

  // --- Harms ---
  // These follow from several of the claims above, and repeat them on purpose. They say what must
  // never happen to a member, so they'd catch a slip that the code and its own claim shared.

  // A no-show changes nobody's hours or wait.
  claim if succeeds and change is :no_show(_, _) {
    every at, was in old @workers {
      @workers[at].card.hours == was.card.hours
        and @workers[at].card.waiting_since == was.card.waiting_since
    }
  }

  // A correction doesn't alter who is working today, anyone's wait, or anyone else's card.
  claim if change is :correct(correction) {
    every at in 0..(old @workers).size {
      same_work((old @workers)[at].card.today, @workers[at].card.today)
        and (old @workers)[at].card.waiting_since == @workers[at].card.waiting_since
        and (at == Int(correction.worker) or (old @workers)[at] == @workers[at])
    }
  }

  // Excusing a refusal takes nobody out of line for a job, and puts nobody in.
  claim if change is :correct(fix) and fix.keeps_whereabouts and excuses_refusal(old self, fix) {
    every at, was in old @workers {
      every number, job in @today.jobs {
        can_be_offered(@workers[at], JobId(number), job) == can_be_offered(was, JobId(number), job)
      }
    }
  }

  // Ending a leave lowers nobody's hours, raises only that worker's and never past the newcomer's
  // figure, and changes nobody's wait.
  claim if succeeds and change is :end_leave(id) {
    every at, was in old @workers {
      @workers[at].card.waiting_since == was.card.waiting_since
        and (@workers[at].card.hours == was.card.hours
          or (at == Int(id)
            and was.card.hours < @workers[at].card.hours <= (old self).newcomer_start()))
    }
  }

  // Together, the helpers are too long for the prover to look inside unless it's asked to.
  proof {
    unfold Hall.start_day
    unfold Hall.set_date
    unfold Hall.add_worker
    unfold Hall.edit_worker
    unfold Hall.end_leave
    unfold Hall.set_retired
    unfold Hall.edit_job
    unfold Hall.mark
    unfold Hall.no_show
    unfold Hall.cancel_job
    unfold Hall.take_back
    unfold Hall.take_back_mark
    unfold Hall.take_back_no_show
    unfold Hall.take_back_cancellation
    unfold Hall.come_back
    unfold Hall.set_back
    unfold Hall.correct
    unfold Hall.correct_start
  }

  match change {
    :start_day(date) => @start_day(date)
    :set_date(date) => @set_date(date)
    :set_settings(settings) => @settings = settings
    :add_worker(profile, carried_over) => @add_worker(profile, carried_over)
    :edit_worker(id, profile) => @edit_worker(id, profile)
    :end_leave(id) => @end_leave(id)
    :set_retired(id, is_retired) => @set_retired(id, is_retired)
    :add_job(job) => @today.jobs.push(job)
    :edit_job(id, job) => @edit_job(id, job)
    :mark(worker, job, mark) => @mark(worker, job, mark)
    :no_show(worker, job) => @no_show(worker, job)
    :cancel_job(cancellation) => @cancel_job(cancellation)
    :take_back => @take_back()
    :come_back(worker) => @come_back(worker)
    :set_back(worker, is_back) => @set_back(worker, is_back)
    :correct(correction) => @correct(correction)
    :correct_gang(gang_hours) => @correct_gang(gang_hours)
    :correct_start(worker, start, reason) => @correct_start(worker, start, reason)
  }

  // Everyone is charged by the same settings for a day, so they're fixed by its first mark.
  if @today.marked.is_empty() { @today.charges = @settings.charges }
}

fn Hall.next_turn(edit self) -> Since {
  @turn += 1
  Since { turn: @turn, day: @today_id() }
}

fn Hall.check_worker(self, id: WorkerId) {
  if not 0 <= Int(id) < @workers.size { fail Refusal.no_such_entry }
}

// A job can only be marked, edited or cancelled until it has been cancelled.
fn Hall.check_job(self, id: JobId) {
  if not 0 <= Int(id) < @today.jobs.size { fail Refusal.no_such_entry }
  if @today.is_cancelled(id) { fail Refusal.job_cancelled }
}

fn Hall.start_day(edit self, date: Date) {
  if date <= @today.date { fail Refusal.date_not_after(@today.date) }
  @closed_days.push(replace(edit @today, Day { date }))
  day = DayId(@closed_days.size)
  for edit worker in @workers { worker.card.start_day(day) }
}

fn Hall.set_date(edit self, date: Date) {
  if @closed_days.last() is some(last) and date <= last.date {
    fail Refusal.date_not_after(last.date)
  }

  @today.date = date
}

// Those who have answered did so on the job's terms, so those stay as they were.
fn Hall.edit_job(edit self, id: JobId, job: Job) {
  @check_job(id)
  was = @job(id)
  is_marked = @workers.any(worker => worker.card.today.entries.any(entry => entry.job == id))
  if is_marked and (job.hours != was.hours or job.skills != was.skills) {
    fail Refusal.job_already_offered
  }

  if job.places < @filled(id) { fail Refusal.already_sent(@filled(id)) }
  @today.jobs[Int(id)] = job
}
