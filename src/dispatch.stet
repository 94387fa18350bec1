// The story of one day's dispatch: each answer, and who was passed over to reach it. The hall
// doesn't keep that, so it's found by making the day's changes again and watching.
import ./hall { Change, Hall, is_next }
import ./line { Obstacle, can_be_offered, has_priority, is_true_of }
import ./rules { Mark }
import ./setback { Setback }
import ./terms { DayId, Hours, JobId, Label, WorkerId }
import ./worker { Worker }

// A worker who was further up the line, with their hours, the reason and any of the job's skills
// that they lacked, as they were then. It isn't put into words here, since a job can still be
// renamed.
pub data Pass { worker: WorkerId, hours: Hours, obstacle: Obstacle, lacking: List<Label> }

pub data Answer {
  worker: WorkerId,
  job: JobId,
  mark: Mark,
  // Its position among the worker's entries for the day.
  position: Size,
  is_early: Bool,
  hours_before: Hours,
  waiting_since: DayId,
  charge: Hours,
  // The next in line, if they had the same hours and lost on the wait.
  tied_with: WorkerId?,
  // Leaves out anyone who's already listed under this job for the same reason.
  passed: List<Pass>,
}

// What was taken back. The hours that came off with an answer differ from its charge if a
// correction to another of the worker's entries has changed which refusal is the day's first.
pub type Undo = answer(Answer, refund: Hours) | setback(Setback)

pub type Dispatch {
  // The hall at the end of the day, or as it is now if the day is still open.
  pub readonly hall: Hall,
  // By worker: their hours when the day was started, or when they joined during it.
  pub readonly opening_hours: List<Hours>,
  // How many workers there were when the day was started.
  pub readonly opening_count: Size,
  // Those who had retired by then, and so began the day off the board.
  pub readonly opening_retired: Set<WorkerId>,
  pub readonly answers: List<Answer> = [],
  pub readonly taken_back: List<Undo> = [],
  listed: Set<(JobId, WorkerId, Obstacle)> = Set(),
}
  // Nobody is left out as already listed unless they are, even after marks are taken back.
  claim every key in @listed { lists(@answers, key.0, key.1, key.2) }

// One of this job's answers says that the worker was passed over for this reason.
pub spec fn lists(answers: [Answer], job: JobId, worker: WorkerId, obstacle: Obstacle) -> Bool {
  any answer in answers { answer.job == job and names(answer.passed, worker, obstacle) }
}

spec fn names(passed: [Pass], worker: WorkerId, obstacle: Obstacle) -> Bool {
  any pass in passed { pass.worker == worker and pass.obstacle == obstacle }
}

// The worker is on the board, and ahead of everyone who could be offered the job.
spec fn is_passed_over(hall: Hall, worker: Worker, id: JobId) -> Bool {
  job = hall.today.jobs.get(Int(id)) else return false
  hall.is_on_board(worker) and every other in hall.workers {
    not can_be_offered(other, id, job) or has_priority(worker, other)
  }
}

// The worker is passed over, and the hours and the reason are theirs.
spec fn is_truthful(pass: Pass, hall: Hall, id: JobId) -> Bool {
  worker = hall.workers.get(Int(pass.worker)) else return false
  job = hall.today.jobs.get(Int(id)) else return false
  is_passed_over(hall, worker, id)
    and pass.hours == worker.card.hours
    and is_true_of(pass.obstacle, worker, id, job)
    and pass.lacking == job.skills.filter(skill => not line.has_skill(worker.profile, job, skill))
}

// The worker has answered this job, or else what keeps them from it is in `passed` or is listed
// under the job already.
spec fn is_explained(day: Dispatch, passed: [Pass], who: WorkerId, id: JobId) -> Bool {
  worker = day.hall.workers.get(Int(who)) else return false
  job = day.hall.today.jobs.get(Int(id)) else return false
  why = line.obstacle(worker, id, job) else return false
  why is :answered(_) or lists(day.answers, id, who, why) or names(passed, who, why)
}

// All that the answer says is true of the hall as it `was` before the mark, and is `now`.
spec fn is_true_account(answer: Answer, was: Hall, now: Hall) -> Bool {
  before = was.workers.get(Int(answer.worker)) else return false
  after = now.workers.get(Int(answer.worker)) else return false
  answer.position == before.card.today.entries.size
    and answer.hours_before == before.card.hours
    and answer.waiting_since == before.card.waiting_since.day
    and answer.charge == after.card.hours - before.card.hours
    and answer.is_early == not is_next(was, answer.worker, answer.job)
    and (every pass in answer.passed { is_truthful(pass, was, answer.job) })
    and if answer.tied_with is some(other) { lost_tie(was, other, answer.worker, answer.job) }
}

// Both have the same hours, and the loser could have been offered the job but has waited less.
spec fn lost_tie(hall: Hall, loser: WorkerId, winner: WorkerId, id: JobId) -> Bool {
  lost = hall.workers.get(Int(loser)) else return false
  won = hall.workers.get(Int(winner)) else return false
  job = hall.today.jobs.get(Int(id)) else return false
  can_be_offered(lost, id, job)
    and lost.card.hours == won.card.hours
    and lost.card.waiting_since.turn > won.card.waiting_since.turn
}

// `hall` is as it was when the day was started, and has accepted `changes` before.
pub fn of(take hall: Hall, changes: [Change]) -> Dispatch {
  opening_hours = hall.workers.map(worker => worker.card.hours)
  var opening_retired = Set<WorkerId>()
  for at, worker in hall.workers {
    if not hall.is_on_board(worker) { _ = opening_retired.add(WorkerId(at)) }
  }

  var dispatch = Dispatch {
    opening_count: opening_hours.size,
    opening_hours,
    opening_retired,
    hall,
  }

  for change in changes {
    match change {
      :mark(worker, job, mark) => dispatch.watch_mark(worker, job, mark)
      :take_back => dispatch.watch_take_back()
      :add_worker(_, _) => dispatch.watch_newcomer(change)
      else => dispatch.apply(change)
    }
  }

  dispatch
}

fn Dispatch.apply(edit self, change: Change) {
  @hall.apply(change) catch _ { panic("the hall has accepted these changes before") }
}

fn Dispatch.watch_newcomer(edit self, change: Change) {
  id = WorkerId(@hall.workers.size)
  @apply(change)
  @opening_hours.push(@hall.worker(id).card.hours)
}

fn Dispatch.watch_mark(edit self, worker: WorkerId, job: JobId, mark: Mark) {
  claim @answers.last() is some(answer)
    and @answers == old @answers + [answer]
    and (answer.worker, answer.job, answer.mark) == (worker, job, mark)
    and is_true_account(answer, old @hall, @hall)

  // Unless the mark was entered early, nobody who is higher on the board goes unexplained.
  claim if @answers.last() is some(answer) and not answer.is_early {
    every at, other in (old @hall).workers {
      if (old @hall).is_on_board(other) and has_priority(other, (old @hall).worker(worker)) {
        is_explained(old self, answer.passed, WorkerId(at), job)
      }
    }
  }

  is_early = @hall.offer(job) != worker
  passed: List<Pass> = if is_early { [] } else { @passed_over(job) }
  tied_with = if is_early { none } else { @tied_with(worker, job) }
  position = @hall.worker(worker).card.today.entries.size
  hours_before = @hall.worker(worker).card.hours
  waiting_since = @hall.worker(worker).card.waiting_since.day
  @apply(:mark(worker, job, mark))
  charge = @hall.worker(worker).card.hours - hours_before
  for pass in passed { @listed.add((job, pass.worker, pass.obstacle)) }
  @answers.push(Answer {
    worker,
    job,
    mark,
    position,
    is_early,
    hours_before,
    waiting_since,
    charge,
    tied_with,
    passed,
  })
}

fn Dispatch.watch_take_back(edit self) {
  if @hall.latest_setback() is some(setback) {
    @apply(:take_back)
    return @taken_back.push(:setback(setback))
  }

  answer = @answers.pop() else panic("only a mark of this day can be taken back")
  for pass in answer.passed {
    _ = @listed.swap_remove((answer.job, pass.worker, pass.obstacle))
  }

  hours_before = @hall.worker(answer.worker).card.hours
  @apply(:take_back)
  refund = hours_before - @hall.worker(answer.worker).card.hours
  @taken_back.push(:answer(answer, refund))
}

// Those who are above the first in line and aren't yet listed under this job. If nobody is in line,
// that's everyone on the board who hasn't answered.
pub fn Dispatch.passed_over(self, id: JobId) -> List<Pass> {
  claim every pass in result { is_truthful(pass, @hall, id) }
  claim every at, worker in @hall.workers {
    if is_passed_over(@hall, worker, id) { is_explained(self, result, WorkerId(at), id) }
  }

  job = @hall.job(id)
  var passed = List<Pass>()
  order = line.order(@hall.workers)
  for at, each in order {
    invariant every pass in passed { is_truthful(pass, @hall, id) }
    invariant every earlier in order[..at] {
      if @hall.is_on_board(@hall.worker(earlier)) { is_explained(self, passed, earlier, id) }
    }

    worker = @hall.worker(each)
    obstacle = line.obstacle(worker, id, job) else break
    if not @hall.is_on_board(worker) { continue }
    if obstacle is :answered(_) or @listed.has((id, each, obstacle)) { continue }
    lacking = line.lacking(worker.profile, job)
    pass = Pass { worker: each, hours: worker.card.hours, obstacle, lacking }

    // Without these steps, the proof needs the longer search.
    prove is_passed_over(@hall, worker, id)
    prove is_truthful(pass, @hall, id)
    passed.push(pass)
  }

  passed
}

fn Dispatch.tied_with(self, first: WorkerId, job: JobId) -> WorkerId? {
  proved require @hall.offer(job) == first
  claim if result is some(other) { lost_tie(@hall, other, first, job) }

  next = try line.order(@hall.workers).first_where(id => {
    id != first and line.obstacle(@hall.worker(id), job, @hall.job(job)) is none
  })

  if @hall.worker(next).card.hours == @hall.worker(first).card.hours { next } else { none }
}
