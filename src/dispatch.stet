// The story of one day's dispatch: each answer, and who was passed over to reach it. The hall
// doesn't keep that, so it's found by making the day's changes again and watching.
import ./hall { Change, Hall }
import ./line { Obstacle }
import ./rules { Mark }
import ./terms { DayId, Hours, JobId, WorkerId }
import ./words

// A worker who was further up the line, with their hours and the reason as they were then.
pub data Pass { worker: WorkerId, hours: Hours, obstacle: Obstacle, reason: Text }

pub data Answer {
  worker: WorkerId,
  job: JobId,
  mark: Mark,
  is_early: Bool,
  hours_before: Hours,
  waiting_since: DayId,
  charge: Hours,
  // The next in line, if they had the same hours and lost on the wait.
  tied_with: WorkerId?,
  // Leaves out anyone who's already listed under this job for the same reason.
  passed: List<Pass>,
}

pub type Dispatch {
  // The hall at the end of the day, or as it is now if the day is still open.
  pub readonly hall: Hall,
  // By worker. Those who joined during the day aren't in it.
  pub readonly opening_hours: List<Hours>,
  pub readonly answers: List<Answer> = [],
  pub readonly taken_back: List<Answer> = [],
  listed: Set<(JobId, WorkerId, Obstacle)> = Set(),
}

// `hall` is as it was when the day was started, and has accepted `changes` before.
pub fn of(take hall: Hall, changes: [Change]) -> Dispatch {
  opening_hours = hall.workers.map(worker => worker.card.hours)
  var dispatch = Dispatch { hall, opening_hours }
  for change in changes {
    match change {
      :mark(worker, job, mark) => dispatch.watch_mark(worker, job, mark)
      :take_back => dispatch.watch_take_back()
      else => dispatch.apply(change)
    }
  }

  dispatch
}

fn Dispatch.apply(edit self, change: Change) {
  @hall.apply(change) catch _ { panic("the hall has accepted these changes before") }
}

fn Dispatch.watch_mark(edit self, worker: WorkerId, job: JobId, mark: Mark) {
  is_early = @hall.offer(job) != worker
  passed: List<Pass> = if is_early { [] } else { @passed_over(job) }
  tied_with = if is_early { none } else { @tied_with(worker, job) }
  for pass in passed { @listed.add((job, pass.worker, pass.obstacle)) }

  hours_before = @hall.worker(worker).card.hours
  waiting_since = @hall.worker(worker).card.waiting_since.day
  @apply(:mark(worker, job, mark))
  charge = @hall.worker(worker).card.hours - hours_before
  @answers.push(Answer {
    worker,
    job,
    mark,
    is_early,
    hours_before,
    waiting_since,
    charge,
    tied_with,
    passed,
  })
}

fn Dispatch.watch_take_back(edit self) {
  @apply(:take_back)
  answer = @answers.pop() else panic("only a mark of this day can be taken back")
  for pass in answer.passed {
    _ = @listed.swap_remove((answer.job, pass.worker, pass.obstacle))
  }

  @taken_back.push(answer)
}

// Those who are above the first in line and aren't yet listed under this job. If nobody is in line,
// that's everyone who hasn't answered.
pub fn Dispatch.passed_over(self, id: JobId) -> List<Pass> {
  job = @hall.job(id)
  var passed = List<Pass>()
  for each in line.order(@hall.workers) {
    worker = @hall.worker(each)
    obstacle = line.obstacle(worker, id, job) else break
    if obstacle is :answered(_) or @listed.has((id, each, obstacle)) { continue }
    reason = words.reason(obstacle, worker.profile, job, @hall.today)
    passed.push(Pass { worker: each, hours: worker.card.hours, obstacle, reason })
  }

  passed
}

fn Dispatch.tied_with(self, first: WorkerId, job: JobId) -> WorkerId? {
  next = try line.order(@hall.workers).first_where(id => {
    id != first and line.obstacle(@hall.worker(id), job, @hall.job(job)) is none
  })

  if @hall.worker(next).card.hours == @hall.worker(first).card.hours { next } else { none }
}
