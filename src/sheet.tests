import unicode
import ./hall { Change }
import ./layout { page_width }
import ./line { Job }
import ./rules { Mark, Settings }
import ./samples {
  ann, bo, cancels, crane, cy, fix, fix_gang, goes_on_leave, hall_after, january, joins, lashing,
  morning, two_jobs,
}
import ./terms { Label }
import ./worker { Profile }

fn sheet_for(changes: [Change], later: [Change] = []) -> Text {
  current = hall_after(morning() + changes + later)
  lines(dispatch.of(hall_after(morning()), changes), current).join("\n")
}

test "a whole sheet" {
  text = sheet_for(
    [
      joins("Di", 12),
      joins("Ed", 50),
      :mark(ann, lashing, :accepted),
      :mark(cy, crane, :accepted),
      :take_back,
      :mark(cy, crane, :refused),
      :mark(bo, lashing, :accepted),
      fix(cy, crane, :excused, 6),
    ],
    [:start_day(january(7)), fix(ann, lashing, :accepted, 5)],
  )
  expect text == """
    Hiring Hall: dispatch for Wednesday 6 January 2027
    ==============================================================================
    Each job is offered to the available, qualified worker with the fewest hours.
    A tie goes to whoever has waited longest since their last job.
    These count as the job's hours too: the day's first refusal, an absence. A
    newcomer starts with the hall's average.

    Lashing (8 hours): 2 of 2 sent
    ------------------------------------------------------------------------------
    Worker    Hours  What happened
    Ann       10.00  SENT, charged 8.
    Bo        12.00  SENT, charged 8. Tied with Di, but had waited longer (since
                     2027-01-06).
    Nobody further down the line was reached.

    Gantry (6 hours, needs crane): 0 of 1 sent
    ------------------------------------------------------------------------------
    Worker    Hours  What happened
    Bo        12.00  Passed over: not qualified (needs crane).
    Di        12.00  Passed over: not qualified (needs crane).
    Cy        14.00  Refused, charged 6.
    Ann       18.00  Passed over: already sent to Lashing.
    Ed        50.00  Passed over: not qualified (needs crane).
    Nobody else could be offered this job.

    Marks that were taken back
    ------------------------------------------------------------------------------
    - Cy, accepted for Gantry.

    Corrections made on this day
    ------------------------------------------------------------------------------
    - Cy: Gantry on 2027-01-06, from refused (6h) to excused (6h). Hours -6.
      Reason: ticket 7

    The board after this dispatch, first in line at the top
    ------------------------------------------------------------------------------
    Worker   Before    After  This day
    Di        12.00    12.00  joined; passed over, as shown above
    Cy        14.00    14.00  excused Gantry
    Ann       10.00    18.00  accepted Lashing
    Bo        12.00    20.00  accepted Lashing
    Ed        50.00    50.00  joined; passed over, as shown above

    Later corrections to this day, which aren't in the figures above
    ------------------------------------------------------------------------------
    - On 2027-01-07, Ann: Lashing on 2027-01-06, from accepted (8h) to accepted
      (5h). Hours -3. Reason: ticket 7
    """
}

test "an open job shows who is next, and the others are shown as not reached" {
  text = sheet_for([:mark(bo, lashing, :excused)])
  expect text.contains(
    "Bo        12.00  Excused in advance, not charged.\nAnn       10.00  Next in line."
  )
  expect text.contains("Cy        14.00    14.00  not reached; waiting since 2027-01-06")
}

test "each kind of reason is given to the worker that it's true of" {
  text = sheet_for([
    joins("Di", 1, ["radio"]),
    joins("Ed", 2, ["crane", "radio"]),
    joins("Flo", 40, ["crane", "radio"]),
    :edit_worker(cy, Profile { name: "Cy", skills: ["crane", "radio"], is_on_leave: true }),
    :edit_worker(ann, Profile { name: "Ann", skills: ["crane", "radio"] }),
    :edit_worker(bo, Profile { name: "Bo", skills: ["crane", "radio"] }),
    :edit_job(crane, Job { title: "Gantry", skills: ["crane", "radio"], hours: 6 }),
    :mark(WorkerId(3), lashing, :refused),
    :mark(WorkerId(4), lashing, :excused),
    :mark(ann, lashing, :absent),
    :mark(bo, lashing, :accepted),
    :mark(WorkerId(5), crane, :accepted),
  ])
  expect text.contains("""
    Ed         2.00  Passed over: excused from the hall.
    Di         9.00  Passed over: not qualified (needs crane).
    Cy        14.00  Passed over: on leave.
    Ann       18.00  Passed over: absent from the hall.
    Bo        20.00  Passed over: already sent to Lashing.
    Flo       40.00  SENT, charged 6.
    """)
}

test "the standings say that a worker was reinstated, as earlier jobs have no row for them" {
  opening = morning() + [:set_retired(ann, true), :start_day(january(7))] + two_jobs()
  changes: List<Change> = [:mark(cy, crane, :accepted), :set_retired(ann, false)]
  text = lines(dispatch.of(hall_after(opening), changes), hall_after(opening + changes)).join("\n")
  expect text.contains("What happened\nBo        12.00  Passed over: not qualified")
  expect text.contains("Ann       10.00    10.00  reinstated; ")
}

test "a long name is kept whole, and still fits the page" {
  name = "Wolfeschlegelsteinhausenbergerdorff, Hubert Blaine"
  text = sheet_for([joins(name, 0), :mark(WorkerId(3), lashing, :accepted)])
  expect text.contains("{name}\n") and text.lines().all(row => row.size <= page_width)
}

test "text without spaces fits the page, and none of it is lost" {
  (letter, count) = each(("雨", 45), ("Q", 90))
  long: Label = letter.repeat(count)
  text = sheet_for([
    :set_settings(Settings { hall_name: long }),
    :edit_job(lashing, Job { title: long, hours: 8 }),
    :mark(ann, lashing, :accepted),
    :correct_start(bo, 0, long),
    joins(long, none, ["crane"]),
  ])
  expect text.lines().all(row => unicode.display_width(row) <= page_width)

  // It's in the title, the job's heading, the reason, Ann's standing and two rows of the
  // newcomer's.
  expect text.count(letter) == 6 * count
}

const strict = Settings {
  hall_name: "Local 9",
  charges: Charges { refusals: :all_count, excuses: true },
  newcomer: :highest,
}

test "a closed day's sheet stays as it was when the settings, the names and the hours change" {
  day: List<Change> = [:mark(ann, lashing, :refused), :mark(cy, crane, :accepted)]
  later = [
    Change.start_day(january(7)),
    :set_settings(strict),
    :edit_worker(bo, Profile { name: "Robert", skills: ["crane"], is_on_leave: true }),
    :correct_start(ann, 0, "misread"),
    :set_retired(cy, true),
    joins("Di"),
  ]
  expect sheet_for(day, later) == sheet_for(day)
}

test "a sheet gives the charges that its day's first mark fixed" {
  refuses = Change.mark(ann, lashing, :refused)
  expect sheet_for([refuses, :set_settings(strict)])
    .contains("the day's first refusal, an absence.")
  expect sheet_for([:set_settings(strict), refuses])
    .contains("every refusal, an absence, an excuse.")
}

test "the sheet puts each setting into words" {
  nothing = Charges { refusals: :free, free_below: 4, absences: false }
  these = "These count as the job's hours too:"
  expect charging(nothing) == "Only work is charged."
  expect charging(Charges { ..nothing, absences: true }) == "{these} an absence."
  expect charging(Charges { ..nothing, excuses: true }) == "{these} an excuse."
  expect charging(Charges { ..nothing, refusals: :first })
    == "{these} the day's first refusal of a job of 4 hours or more."
  expect charging(Charges { ..nothing, refusals: :all_count })
    == "{these} every refusal of a job of 4 hours or more."
}

test starting {
  :average     => "the hall's average"
  :lowest      => "the hall's lowest hours"
  :highest     => "the hall's highest hours"
  :fixed(40.5) => "40.5 hours"
}

test "a correction is on the sheets of the day that made it and the day that it corrects, alone" {
  first = morning() + [:mark(ann, lashing, :accepted)]
  var changes = first + [:start_day(january(7))]
  second = dispatch.of(hall_after(changes), [])
  changes.push(:start_day(january(8)))
  third = dispatch.of(hall_after(changes), [fix(ann, lashing, :accepted, 5)])
  changes.append([fix(ann, lashing, :accepted, 5), :start_day(january(9))])
  fourth = dispatch.of(hall_after(changes), [])

  days = [dispatch.of(hall_after([]), first), second, third, fourth]
  mentions = days.map(day => lines(day, hall_after(changes)).join(" ").count("ticket"))
  expect mentions == [1, 0, 1, 0]
}

test "a figure that's corrected on the day of joining is in Before as it first was" {
  di = WorkerId(3)
  text =
    sheet_for([joins("Di", 1), :mark(di, lashing, :accepted), :correct_start(di, 100, "misread")])
  expect text.contains("Di         1.00  SENT, charged 8.") and text.contains("Hours +99.")
  expect text.contains("Di         1.00   108.00  joined;")
}

test "an undo says what it did to the hours, if a correction had changed that mark's charge" {
  text = sheet_for([
    :mark(ann, lashing, :refused),
    :mark(cy, crane, :refused),
    :mark(ann, crane, :refused),
    fix(ann, lashing, :excused, 8),
    :take_back,
  ])
  expect text.contains("Ann       10.00  Refused, charged 8.") and text.contains("Hours -2.")
  expect text.contains("- Ann, refused for Gantry. Hours -6, since")
  expect text.contains("Ann       10.00    10.00")
}

test "a stood-down worker's row allows for corrections made before and after the cancellation" {
  text = sheet_for([
    :mark(ann, lashing, :accepted),
    fix(ann, lashing, :accepted, 10),
    cancels(lashing, 4),
    fix(ann, lashing, :accepted, 3),
  ])
  expect text.contains("""
    Ann       10.00  SENT, then stood down, charged 4. Hours -2, to undo what was
                     corrected before that. Corrected below, to 3 in the end.
    """)
  expect text.contains("Ann       10.00    13.00  stood down Lashing")
}

test "a raise is listed on its own day's sheet alone, even for a retired worker" {
  is_retired = each(false, true)
  away = morning()
    + [goes_on_leave(ann, "Ann")]
    + if is_retired { [Change.set_retired(ann, true)] } else { [] }
  opening = hall_after(away + [:start_day(january(20))])
  next = hall_after(away + [:start_day(january(20)), :end_leave(ann), :start_day(january(21))])

  text = lines(dispatch.of(opening, [:end_leave(ann)]), next).join("\n")
  expect text.contains("""
    Hours that were evened up after a long leave
    ------------------------------------------------------------------------------
    - Ann: back from leave. Hours +3, to the newcomer's figure of 13.00.

    The board after
    """)
  expect text.contains("Ann       10.00    13.00") == not is_retired
  for other in [hall_after(away), next] {
    expect not lines(dispatch.of(other, []), next).any(row => row.contains("back from leave"))
  }
}

type Two = Int where 0 <= it < 2

type Step =
  | join
  | answer(job: Two, Mark)
  | refuse_both
  | no_show(worker: Two, job: Two)
  | cancel(job: Two, show_up: Two)
  | undo
  | correct(job: Two, Mark)
  | correct_gang(job: Two)
  | correct_start(worker: Two, start: u8)
  | end_leave

fn changes_for(step: Step, hall: Hall) -> List<Change> {
  match step {
    :join => [joins("New{hall.workers.size}", none, ["crane"])]
    :answer(job, mark) => [:mark(hall.offer(JobId(job)) else ann, JobId(job), mark)]
    :refuse_both => [:mark(ann, lashing, :refused), :mark(ann, crane, :refused)]
    :no_show(worker, job) => [:no_show(WorkerId(worker), JobId(job))]
    :cancel(job, show_up) => [cancels(JobId(job), Hours(show_up))]
    :undo => [:take_back]
    :correct(job, mark) => [fix(ann, JobId(job), mark, 7, hall.today_id())]
    :correct_gang(job) => [fix_gang(ann, JobId(job), 9, hall.today_id())]
    :correct_start(worker, start) => [
      :correct_start(WorkerId(worker), Hours(Int(start)), "misread"),
    ]
    :end_leave => [:end_leave(ann)]
  }
}

// The words of each row or item that's about this worker, with those of the lines that continue it.
fn rows_about(name: Str, sheet: [Text]) -> List<List<Text>> {
  var rows = List<List<Text>>()
  for text in sheet {
    if not text.starts_with(" ") { rows.push([]) }
    rows[rows.size - 1].append(text.trim_prefix("- ").words().map(word => word.trim_chars(marks)))
  }

  rows.filter(row => row.first() == name)
}

const marks = ascii_set(",.:")

fn amounts_in(row: [Text]) -> List<Hours> {
  List.filled_by(row.size - 1, at => at).filter_map(at => {
    if row[at] is "charged" | "Hours" { Hours.read(row[at + 1]) } else { none }
  })
}

test "each member can add up the sheet, from the hours that they came with" (steps: List<Step>) {
  var opening = hall_after([joins("Ann", 10, ["crane"])] + two_jobs())
  if each(false, true) {
    opening.apply(:edit_worker(ann, Profile { name: "Ann", skills: ["crane"], is_on_leave: true }))
    for change in [Change.start_day(january(20))] + two_jobs() { opening.apply(change) }
  }

  var hall = copy opening, changes: List<Change> = [joins("Bo", 50)]
  var came_with: List<Hours> = [10, 50]
  hall.apply(changes[0])
  for step in steps {
    for change in changes_for(step, hall) {
      hall.apply(change) catch _ { continue }
      changes.push(change)
    }

    if step is :join { came_with.push(hall.workers[came_with.size].card.hours) }
  }

  sheet = lines(dispatch.of(opening, changes), hall)
  for at, worker in hall.workers {
    var rows = rows_about(worker.profile.name, sheet)
    standing = rows.pop() else panic("everyone is in the standings")
    expect standing[1..3] == ["{came_with[at]}", "{worker.card.hours}"]
    expect came_with[at] + rows.flat_map(row => amounts_in(row)).sum() == worker.card.hours
  }
}

// Ann has the fewest hours even after a job, so each later offer goes past her.
fn hall_with_jobs(titles: [Label]) -> Hall {
  workers = [joins("Ann", 0, ["crane"]), joins("Bo", 50, ["crane"]), joins("Cy", 60, ["crane"])]
  hall_after(workers + titles.map(title => Change.add_job(Job { title, hours: 8, places: 2 })))
}

type Move = step(Step) | accept(job: Two) | rename(job: Two, title: Two)

test "a sheet is as it would be if each job had had its last title all day" (moves: List<Move>) {
  titles: List<Label> = ["Lines", "Sweep"]
  var hall = hall_with_jobs(["Lashing", "Gantry"]), changes = List<Change>()
  for move in moves {
    attempts: List<Change> = match move {
      :step(step) => changes_for(step, hall)
      :accept(job) => changes_for(:answer(job, :accepted), hall)
      :rename(job, title) => [
        :edit_job(JobId(job), Job { ..hall.job(JobId(job)), title: titles[title] }),
      ]
    }

    for change in attempts {
      hall.apply(change) catch _ { continue }
      changes.push(change)
    }
  }

  renamed = dispatch.of(hall_with_jobs(["Lashing", "Gantry"]), changes)
  never_renamed = dispatch.of(
    hall_with_jobs(hall.today.jobs.map(job => job.title)),
    changes.filter(change => change is not :edit_job(_, _)),
  )
  expect lines(renamed, hall) == lines(never_renamed, hall)
}
