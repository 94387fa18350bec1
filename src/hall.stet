// The hall's whole state, and the changes that the dispatcher can make to it. There are no ports
// here, so the same changes always give the same hall.
part hall_corrections, hall_leave, hall_marks, hall_roster, hall_setbacks
part hall_claims, hall_specs

import json { Json }
import time { Date }
import ./card {
  Card, has_come_back, has_new_start, has_one_more_entry, is_carried_forward, is_exactly_corrected,
  is_no_show, is_raised_to, is_sent_again, is_stood_down, is_marked_back, keeps_past_work,
  waits_began_by, waits_differ,
}
import ./correction { Adjustment, Correction, GangHours }
import ./line { Job, awaits_turn, can_be_offered, has_priority }
import ./names
import ./newcomer
import ./page { Entry, has_no_stale_mark, holds_place, same_work }
import ./refusal { Refusal }
import ./rules { Charges, Mark, Settings }
import ./setback { Cancellation, Setback }
import ./terms { DayId, Figure, Hours, JobId, Label, Since, WorkerId }
import ./worker { Profile, Worker }

pub data Day {
  date: Date,
  charges: Charges = Charges {},
  jobs: List<Job> = [],
  // Whose cells were marked, in order. The entries themselves are on the workers' cards.
  marked: List<WorkerId> = [],
  setbacks: List<NotedSetback> = [],
}

// Marks and setbacks are taken back latest first, so each setback knows its place among the marks.
pub data NotedSetback { setback: Setback, marks_before: Size }

pub fn Day.cancellation(self, job: JobId) -> read Cancellation? {
  for noted in @setbacks {
    if noted.setback is :cancellation(found) and found.job == job { return found }
  }

  none
}

pub fn Day.is_cancelled(self, job: JobId) -> Bool {
  claim result == is_cancelled_in(@setbacks, job)

  @cancellation(job) is not none
}

pub type Hall {
  pub readonly settings: Settings = Settings {},
  pub readonly workers: List<Worker> = [],
  pub readonly closed_days: List<Day> = [],
  // The open day, which is the only one on which work is given out.
  pub readonly today: Day,
  pub readonly adjustments: List<Adjustment> = [],
  turn: Int = 0,
}
  // Every entry is for one of the day's jobs, and no job has more workers than places.
  claim every worker in @workers {
    every entry in worker.card.today.entries { 0 <= Int(entry.job) < @today.jobs.size }
  }

  claim every at, job in @today.jobs {
    @workers.count(worker => worker.card.today.has_worked(JobId(at))) <= job.places
  }

  // Only a cancelled job has anyone stood down, and it has room for them all if that's taken back.
  claim every worker in @workers {
    every entry in worker.card.today.entries {
      if entry.sequel is :stood_down(_) { is_cancelled_in(@today.setbacks, entry.job) }
    }
  }

  claim every at, job in @today.jobs {
    @workers.count(worker => holds_place(worker.card.today, JobId(at))) <= job.places
  }

  // The cards agree with the days about what was marked, and everyone is charged by the same
  // settings for a day.
  claim every id in @today.marked { 0 <= Int(id) < @workers.size }
  claim every at, worker in @workers {
    worker.card.today.entries.size == @today.marked.count_of(WorkerId(at))
  }

  claim every worker in @workers {
    Int(worker.card.today.day) == @closed_days.size
      and (worker.card.today.entries.is_empty() or worker.card.today.charges == @today.charges)
  }

  claim every at, worker in @workers {
    every page in worker.card.past {
      @closed_days.get(Int(page.day)) is some(day)
        and day.marked.has(WorkerId(at))
        and page.charges == day.charges
    }
  }

  // Every leave, and nothing else, has a day on which it began.
  claim every worker in @workers {
    match worker.on_leave_since {
      some(day) => worker.profile.is_on_leave and 0 <= Int(day) <= @closed_days.size
      none => not worker.profile.is_on_leave
    }
  }

  // No two workers have waited equally long, so a tie on hours always has one winner. That stays so
  // if marks are taken back.
  claim every worker in @workers { waits_began_by(worker.card, @turn) }
  claim every at, worker in @workers {
    every other_at, other in @workers { at == other_at or waits_differ(worker.card, other.card) }
  }

pub type Change =
  | start_day(Date)
  | set_date(Date)
  | set_settings(Settings)
  | add_worker(profile: Profile, carried_over: Figure?)
  // This begins a leave too, but only older journals end one with it.
  | edit_worker(worker: WorkerId, profile: Profile)
  | end_leave(WorkerId)
  | set_retired(worker: WorkerId, is_retired: Bool)
  | add_job(Job)
  | edit_job(id: JobId, job: Job)
  | mark(worker: WorkerId, job: JobId, mark: Mark)
  | no_show(worker: WorkerId, job: JobId)
  | cancel_job(Cancellation)
  | take_back
  | come_back(WorkerId)
  // Marks a worker out. Only older journals have it with true.
  | set_back(worker: WorkerId, is_back: Bool)
  | correct(Correction)
  | correct_gang(GangHours)
  | correct_start(worker: WorkerId, start: Hours, reason: Label)

// The journal is a list of these, so a change must always mean what it meant when it was saved.
// compatibility.stet lists what those of older versions mean.
pub Change is Json { is_saved = true }

pub fn Hall.new(date: Date) -> Hall { Hall { today: Day { date } } }

pub fn Hall.worker(self, id: WorkerId) -> read Worker { @workers[Int(id)] }

pub fn Hall.today_id(self) -> DayId { DayId(@closed_days.size) }

pub fn Hall.day(self, id: DayId) -> read Day {
  if id == @today_id() { @today } else { @closed_days[Int(id)] }
}

// A retired worker stays on the board and the sheet until the end of the day that they retired on.
pub fn Hall.is_on_board(self, worker: Worker) -> Bool {
  worker.retired_on is none or worker.retired_on == @today_id()
}

// The workers who are on the board, in the order that they're asked.
pub fn Hall.standings(self) -> List<WorkerId> {
  line.order(@workers).filter(id => @is_on_board(@worker(id)))
}

// One of today's jobs.
pub fn Hall.job(self, id: JobId) -> read Job { @today.jobs[Int(id)] }

// How many workers have been sent to one of today's jobs.
pub fn Hall.filled(self, id: JobId) -> Size {
  @workers.count(worker => worker.card.today.has_worked(id))
}

pub fn Hall.is_full(self, id: JobId) -> Bool { @filled(id) >= @job(id).places }

// Someone else can still be sent to the job.
pub fn Hall.has_place(self, id: JobId) -> Bool { not @today.is_cancelled(id) and not @is_full(id) }

// Who the job is being offered to. One worker can hold several offers, and chooses among them.
pub fn Hall.offer(self, id: JobId) -> WorkerId? {
  claim if result is some(worker) { is_next(self, worker, id) }
  claim if result is some(worker) { is_ahead_of_the_rest(self, worker, id) }
  claim if result is none and not @today.is_cancelled(id) and @filled(id) < @job(id).places {
    every worker in @workers { not can_be_offered(worker, id, @job(id)) }
  }

  // While there's a place, the offer never goes past someone who is waiting for their turn.
  claim every waiting in @workers {
    if awaits_turn(waiting, id, @job(id))
        and has_no_stale_mark(waiting.card.today)
        and @has_place(id) {
      result is some(first) and not has_priority(waiting, @worker(first))
    }
  }

  if @has_place(id) { line.first_in_line(@workers, id, @job(id)) } else { none }
}

// The body of `Hall.apply`, which is in hall_claims.stet with all that's claimed of a change.
fn Hall.make(edit self, change: Change) {
  match change {
    :start_day(date) => @start_day(date)
    :set_date(date) => @set_date(date)
    :set_settings(settings) => @settings = settings
    :add_worker(profile, carried_over) => @add_worker(profile, carried_over)
    :edit_worker(id, profile) => @edit_worker(id, profile)
    :end_leave(id) => @end_leave(id)
    :set_retired(id, is_retired) => @set_retired(id, is_retired)
    :add_job(job) => @today.jobs.push(job)
    :edit_job(id, job) => @edit_job(id, job)
    :mark(worker, job, mark) => @mark(worker, job, mark)
    :no_show(worker, job) => @no_show(worker, job)
    :cancel_job(cancellation) => @cancel_job(cancellation)
    :take_back => @take_back()
    :come_back(worker) => @come_back(worker)
    :set_back(worker, is_back) => @set_back(worker, is_back)
    :correct(correction) => @correct(correction)
    :correct_gang(gang_hours) => @correct_gang(gang_hours)
    :correct_start(worker, start, reason) => @correct_start(worker, start, reason)
  }

  // Everyone is charged by the same settings for a day, so they're fixed by its first mark.
  if @today.marked.is_empty() { @today.charges = @settings.charges }
}

fn Hall.next_turn(edit self) -> Since {
  @turn += 1
  Since { turn: @turn, day: @today_id() }
}

fn Hall.check_worker(self, id: WorkerId) {
  if not 0 <= Int(id) < @workers.size { fail Refusal.no_such_entry }
}

// A job can only be marked, edited or cancelled until it has been cancelled.
fn Hall.check_job(self, id: JobId) {
  if not 0 <= Int(id) < @today.jobs.size { fail Refusal.no_such_entry }
  if @today.is_cancelled(id) { fail Refusal.job_cancelled }
}

fn Hall.start_day(edit self, date: Date) {
  if date <= @today.date { fail Refusal.date_not_after(@today.date) }
  @closed_days.push(replace(edit @today, Day { date }))
  day = DayId(@closed_days.size)
  for edit worker in @workers { worker.card.start_day(day) }
}

fn Hall.set_date(edit self, date: Date) {
  if @closed_days.last() is some(last) and date <= last.date {
    fail Refusal.date_not_after(last.date)
  }

  @today.date = date
}

// Those who have answered did so on the job's terms, so those stay as they were.
fn Hall.edit_job(edit self, id: JobId, job: Job) {
  @check_job(id)
  was = @job(id)
  is_marked = @workers.any(worker => worker.card.today.entries.any(entry => entry.job == id))
  if is_marked and (job.hours != was.hours or job.skills != was.skills) {
    fail Refusal.job_already_offered
  }

  if job.places < @filled(id) { fail Refusal.already_sent(@filled(id)) }
  @today.jobs[Int(id)] = job
}
