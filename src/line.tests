import ./card { Card }
import ./rules { Charges }
import ./terms { DayId, Since }
import ./worker { Profile }

const crane = Job { title: "Crane", skills: ["crane", "radio"], hours: 8 }

fn member(hours: Hours, turn: Int, skills: List<Label> = ["radio", "crane"]) -> Worker {
  Worker {
    profile: Profile { name: "W", skills },
    card: Card.new(hours, Since { turn, day: DayId(0) }),
  }
}

fn marked(mark: Mark, job: Int) -> Worker {
  var worker = member(0, 0)
  made = Since { turn: 9, day: DayId(0) }
  worker.card.add(Entry { job: JobId(job), mark, hours: 8, made }, Charges {})
  worker
}

test "the fewest hours go first, and then the longest wait" {
  workers = [member(8.01, 0), member(8, 2), member(8, 1)]
  expect order(workers) == [WorkerId(2), WorkerId(1), WorkerId(0)]
  expect first_in_line(workers, JobId(0), crane) == WorkerId(2)
}

test "a worker needs every one of the job's skills" {
  workers = [member(0, 0, ["crane"]), member(99, 1)]
  expect obstacle(workers[0], JobId(0), crane) == :unqualified
  expect first_in_line(workers, JobId(0), crane) == WorkerId(1)
  expect first_in_line(workers[..1], JobId(0), crane) is none
}

test "a refusal is for one job, and the other marks take the worker out of the hall" {
  expect obstacle(marked(:refused, 0), JobId(0), crane) == :answered(:refused)
  expect obstacle(marked(:refused, 1), JobId(0), crane) is none
  expect obstacle(marked(:accepted, 1), JobId(0), crane) == :working(JobId(1))
  expect obstacle(marked(:absent, 1), JobId(0), crane) == :absent
  expect obstacle(marked(:excused, 1), JobId(0), crane) == :excused
}

test "a new day keeps the hours, and puts the worker back in line" {
  var worker = marked(:accepted, 0)
  worker.card.start_day(DayId(1))
  expect worker.card.hours == 8 and obstacle(worker, JobId(0), crane) is none
}
