// Who is in line for a job, and in what order.
import ./compatibility
import ./page { Entry }
import ./rules { Mark }
import ./spelling
import ./terms { Figure, Hours, JobId, Label, WorkerId }
import ./worker { Profile, Worker }

// A job with no places has been called off. A worker needs all of its skills.
pub data Job {
  title: Label,
  skills: List<Label> = [],
  hours: Figure,
  places: Size = 1,
  // I, i, İ and ı count as one letter in these skills. See compatibility.stet.
  folds_i: Bool = false,
}

// Why a job isn't offered to a worker.
pub type Obstacle =
  | answered(Mark)
  | retired
  | on_leave
  | working(JobId)
  | no_show(JobId)
  | absent
  | excused
  | unqualified

// The worker is qualified for the job, is in the hall, and has no mark that stands for it.
pub spec fn can_be_offered(worker: Worker, id: JobId, job: Job) -> Bool {
  entries = worker.card.today.entries
  is_out = left_by(worker) is some(latest) and latest.mark is not :refused
  worker.retired_on is none
    and not worker.profile.is_on_leave
    and not is_out
    and (every skill in job.skills { has_skill(worker.profile, job, skill) })
    and (every entry in entries { entry.job != id or entry.is_withdrawn })
}

// The member is qualified and in the hall, and the job hasn't come to them, whatever was marked.
pub spec fn awaits_turn(worker: Worker, id: JobId, job: Job) -> Bool {
  worker.retired_on is none
    and not worker.profile.is_on_leave
    and (if left_by(worker) is some(latest) { latest.mark is :refused })
    and (every skill in job.skills { has_skill(worker.profile, job, skill) })
    and (every entry in worker.card.today.entries { entry.job != id or entry.is_early })
}

// The hall's rule: `a` has fewer hours than `b`, or as many and has waited longer.
pub spec fn has_priority(a: Worker, b: Worker) -> Bool {
  a.card.hours < b.card.hours
    or (a.card.hours == b.card.hours and a.card.waiting_since.turn < b.card.waiting_since.turn)
}

// The obstacle is a fact about this worker.
pub spec fn is_true_of(why: Obstacle, worker: Worker, id: JobId, job: Job) -> Bool {
  entries = worker.card.today.entries
  match why {
    :answered(mark) => any entry in entries {
      entry.job == id and entry.mark == mark and not entry.is_withdrawn
    }
    :retired => worker.retired_on is not none
    :on_leave => worker.profile.is_on_leave
    :unqualified => any skill in job.skills { not has_skill(worker.profile, job, skill) }
    :working(other) => left_by(worker) is some(entry)
      and entry.mark is :accepted
      and entry.sequel is :nothing
      and entry.job == other
    :no_show(other) =>
      left_by(worker) is some(entry) and entry.sequel is :no_show and entry.job == other
    :absent => left_by(worker) is some(entry) and entry.mark is :absent
    :excused => left_by(worker) is some(entry) and entry.mark is :excused
  }
}

// The worker's latest entry of the day, unless they stayed, came back or were stood down.
spec fn left_by(worker: Worker) -> Entry? {
  latest = try worker.card.today.entries.last()
  if latest.whereabouts is :kept | :came_back or latest.sequel is :stood_down(_) {
    none
  } else {
    latest
  }
}

pub fn obstacle(worker: Worker, id: JobId, job: Job) -> Obstacle? {
  // So there's a reason for everyone who can't be offered the job, and for nobody else.
  claim (result is none) == can_be_offered(worker, id, job)
  claim if result is some(why) { is_true_of(why, worker, id, job) }

  today = worker.card.today
  if today.find(id) is some(at) { return :answered(today.entries[at].mark) }
  if worker.is_retired() { return :retired }
  if worker.profile.is_on_leave { return :on_leave }
  if not job.skills.all(skill => has_skill(worker.profile, job, skill)) { return :unqualified }
  match worker.location() {
    :never_left | :in_hall => none
    :working(other) => :working(other)
    :no_show(other) => :no_show(other)
    :absent => :absent
    :excused => :excused
  }
}

// Whether the worker has this one of the job's skills.
pub fn has_skill(profile: Profile, job: Job, skill: Label) -> Bool {
  // Whoever was qualified by the older rule still is, and in an older journal nobody else is.
  claim if profile.skills.has(skill) { result }
  claim if result and not profile.folds_i and not job.folds_i { profile.skills.has(skill) }

  folds_i = compatibility.folds_i(profile, job)
  profile.skills.any(own => own == skill or (folds_i and spelling.is_alike(own, skill)))
}

// The job's skills that the worker doesn't have.
pub fn lacking(profile: Profile, job: Job) -> List<Label> {
  job.skills.filter(skill => not has_skill(profile, job, skill))
}

// The lower this is, the sooner the worker is asked. No two workers have the same turn.
pub fn rank(worker: Worker) -> (Hours, Int) { (worker.card.hours, worker.card.waiting_since.turn) }

// Every worker, in the order that they're asked.
pub fn order(workers: [Worker]) -> List<WorkerId> {
  claim result.size == workers.size and every id in result { 0 <= Int(id) < workers.size }
  claim every at in 0..workers.size { result.has(WorkerId(at)) }
  claim every later in 0..result.size {
    every earlier in 0..later {
      not has_priority(workers[Int(result[later])], workers[Int(result[earlier])])
    }
  }

  List.filled_by(workers.size, at => WorkerId(at)).sorted_by(id => rank(workers[Int(id)]))
}

pub fn first_in_line(workers: [Worker], id: JobId, job: Job) -> WorkerId? {
  claim if result is none {
    every worker in workers { not can_be_offered(worker, id, job) }
  }

  claim if result is some(first) {
    0 <= Int(first) < workers.size
      and can_be_offered(workers[Int(first)], id, job)
      and every other in workers {
        not (can_be_offered(other, id, job) and has_priority(other, workers[Int(first)]))
      }
  }

  var best: Size? = none
  for at, worker in workers {
    if best is some(leader) and rank(workers[leader]) <= rank(worker) { continue }
    if obstacle(worker, id, job) is none { best = at }
  }

  WorkerId(try best)
}
