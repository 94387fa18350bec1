import ./rules { Newcomer }
import ./samples {
  all_hours, ann, bo, cancels, crane, cy, fix, fix_gang, goes_on_leave, hall_after, january, joins,
  lashing, morning, two_jobs,
}

const lenient = Settings { charges: Charges { refusals: :free, absences: false } }

// Ann refused both jobs, and Bo worked.
fn next_morning() -> Hall {
  hall_after(
    morning() + [
      :mark(ann, lashing, :refused),
      :mark(cy, crane, :refused),
      :mark(ann, crane, :refused),
      :mark(bo, lashing, :accepted),
      :start_day(january(7)),
    ]
  )
}

// Ann was sent to the one place on the gantry.
fn ann_sent() -> Hall { hall_after(morning() + [:mark(ann, crane, :accepted)]) }

// Ann has been on leave since 6 January, with 10 hours. Bo has 12, and Cy 14.
fn ann_away_until(day: Int) -> Hall {
  hall_after(morning() + [goes_on_leave(ann, "Ann"), :start_day(january(day))])
}

fn hours_and_waits(hall: Hall) -> List<(Hours, Since)> {
  hall.workers.map(worker => (worker.card.hours, worker.card.waiting_since))
}

// --- Marks ---

test "the offer moves down the line as each worker answers" {
  var hall = hall_after(morning())
  expect hall.offer(lashing) == ann and hall.offer(crane) == ann
  hall.apply(:mark(ann, lashing, :accepted))
  expect hall.offer(lashing) == bo and hall.offer(crane) == cy
  hall.apply(:mark(bo, lashing, :absent))
  hall.apply(:mark(cy, lashing, :accepted))
  expect hall.offer(lashing) is none and hall.offer(crane) is none
  expect all_hours(hall) == [18, 20, 22]
}

test "a charged refusal sends the worker down the line for the other jobs" {
  hall = hall_after(morning() + [:mark(ann, lashing, :refused)])
  expect hall.offer(crane) == cy
}

test "nobody answers out of turn, but a free excuse can be entered early" {
  var hall = hall_after(morning())
  mark = each(Mark.accepted, Mark.refused, Mark.absent)
  expect hall.apply(:mark(bo, lashing, mark)) fails Refusal.out_of_turn("Ann")
  hall.apply(:mark(bo, lashing, :excused))
  hall.apply(:mark(ann, lashing, :accepted))
  expect hall.offer(lashing) == cy and all_hours(hall) == [18, 12, 14]
}

test "nobody is sent to a full job, one they aren't qualified for, or a second one" {
  var hall = hall_after(morning() + [:mark(ann, crane, :accepted)])
  expect hall.apply(:mark(cy, crane, :accepted)) fails Refusal.job_full
  expect hall.apply(:mark(ann, lashing, :accepted)) fails Refusal.not_in_line(:working(_))
  hall.apply(:edit_job(crane, Job { ..hall.job(crane), places: 2 }))
  expect hall.apply(:mark(bo, crane, :accepted)) fails Refusal.not_in_line(:unqualified)
}

test "a tie goes to whoever worked longest ago, and a refusal doesn't restart the wait" {
  hall = hall_after(
    [joins("Ann", 0), joins("Bo", 0), joins("Cy", 8)]
      + two_jobs()
      + [:mark(ann, lashing, :accepted), :mark(bo, lashing, :refused), :start_day(january(7))]
      + two_jobs()
  )
  expect all_hours(hall) == [8, 8, 8] and line.order(hall.workers) == [bo, cy, ann]
}

test "taking marks back restores the hours, the wait and the offer" {
  before = hall_after(morning())
  var hall = hall_after(morning() + [:mark(ann, lashing, :refused), :mark(bo, lashing, :accepted)])
  hall.apply(:take_back)
  hall.apply(:take_back)
  expect hall.workers == before.workers and hall.offer(lashing) == ann
  expect hall.apply(:take_back) fails Refusal.nothing_to_take_back
}

test "a closed day's marks can't be taken back" {
  var hall = hall_after(morning() + [:mark(ann, lashing, :accepted), :start_day(january(7))])
  expect hall.apply(:take_back) fails Refusal.nothing_to_take_back
}

test "someone who comes back is in line for the other jobs, and keeps their charge" {
  var hall = hall_after(morning() + [:mark(ann, lashing, :absent), :mark(cy, crane, :refused)])
  expect hall.offer(crane) is none
  hall.apply(each(Change.come_back(ann), Change.set_back(ann, true)))
  expect hall.offer(crane) == ann and hall.worker(ann).card.hours == 18
  stayed = each(bo, cy)
  expect hall.apply(:come_back(stayed)) fails Refusal.never_left
  expect hall.apply(:set_back(stayed, true)) fails Refusal.never_left
}

test "coming back withdraws each advance mark, corrected or not, and the cells can be marked again" {
  var hall = hall_after(
    morning() + [
      :mark(cy, lashing, :excused),
      fix(cy, lashing, :excused, 3),
      :set_back(cy, true),
      :mark(cy, crane, :excused),
      :mark(ann, lashing, :absent),
      :mark(bo, lashing, :accepted),
    ]
  )
  expect hall.offer(lashing) is none and hall.offer(crane) is none
  hall.apply(:come_back(cy))
  expect hall.offer(lashing) == cy and hall.offer(crane) == cy and all_hours(hall) == [18, 20, 14]
  expect hall.apply(fix(cy, lashing, :excused, 4)) fails Refusal.no_such_entry
  hall.apply(:mark(cy, lashing, :refused))
  expect hall.offer(lashing) is none and all_hours(hall) == [18, 20, 22]
}

test "a withdrawn mark still fixes its job's terms, and can be taken back" {
  var hall = hall_after(morning() + [:mark(cy, lashing, :excused), :come_back(cy)])
  shorter = Change.edit_job(lashing, Job { ..hall.job(lashing), hours: 5 })
  expect hall.apply(shorter) fails Refusal.job_already_offered
  hall.apply(:take_back)
  expect hall.workers == hall_after(morning()).workers
  hall.apply(shorter)
}

// --- Setbacks ---

test "a no-show keeps their hours and wait, loses that job, and is away until they're back" {
  var hall = ann_sent()
  wait = hall.worker(ann).card.waiting_since
  hall.apply(:no_show(ann, crane))
  expect all_hours(hall) == [16, 12, 14] and hall.worker(ann).card.waiting_since == wait
  expect hall.filled(crane) == 0 and hall.offer(crane) == cy
  expect hall.apply(:mark(ann, lashing, :excused)) fails Refusal.not_in_line(:no_show(_))
  hall.apply(:come_back(ann))
  hall.apply(:mark(cy, crane, :refused))
  expect hall.offer(crane) is none
  hall.apply(:mark(bo, lashing, :accepted))
  expect hall.offer(lashing) == ann
}

test "someone who was marked back before their no-show was recorded stays in the hall" {
  var hall = ann_sent()
  for change in [Change.come_back(ann), :no_show(ann, crane)] { hall.apply(change) }
  expect line.obstacle(hall.worker(ann), lashing, hall.job(lashing)) is none
}

test "only an acceptance on the open day can become a no-show" {
  var hall = ann_sent()
  hall.apply(:mark(bo, lashing, each(Mark.refused, Mark.absent, Mark.excused)))
  expect hall.apply(:no_show(each(ann, bo, cy), lashing)) fails Refusal.not_accepted
  hall.apply(each(Change.no_show(ann, crane), Change.start_day(january(7))))
  expect hall.apply(:no_show(ann, crane)) fails Refusal.not_accepted
}

test "a no-show is taken back in its turn among the marks" {
  var hall = ann_sent()
  for change in [Change.no_show(ann, crane), :mark(cy, crane, :accepted), :take_back] {
    hall.apply(change)
  }

  expect hall.offer(crane) == cy
  hall.apply(:take_back)
  expect hall.workers == ann_sent().workers and hall.today == ann_sent().today
}

test "a no-show isn't taken back if that would overfill the job" {
  var hall = ann_sent()
  hall.apply(:no_show(ann, crane))
  hall.apply(:edit_job(crane, Job { ..hall.job(crane), places: 0 }))
  expect hall.apply(:take_back) fails Refusal.would_overfill
}

test "only a correction made since a no-show stops it from being taken back" {
  var hall = ann_sent()
  for change in [fix(ann, crane, :accepted, 5), :no_show(ann, crane), :take_back] {
    hall.apply(change)
  }

  expect hall.is_full(crane) and all_hours(hall) == [15, 12, 14]
  expect hall.apply(:take_back) fails Refusal.already_corrected
  hall.apply(:no_show(ann, crane))
  expect hall.apply(fix(ann, crane, :absent, 0)) fails Refusal.rewrites_work
  hall.apply(fix(ann, crane, :accepted, 0))
  expect not hall.is_full(crane) and all_hours(hall) == [10, 12, 14]
  expect hall.apply(:take_back) fails Refusal.already_corrected
}

test "a cancellation stands the gang down, with their old waits, and ends the job" {
  var hall = hall_after(morning() + [:mark(ann, lashing, :accepted), :mark(bo, lashing, :accepted)])
  expect hall.apply(cancels(lashing, 8.01)) fails Refusal.show_up_too_long(8)
  hall.apply(cancels(lashing, 0))
  expect hours_and_waits(hall) == hours_and_waits(hall_after(morning()))
  expect hall.offer(lashing) is none and hall.offer(crane) == ann
  refused = each(
    Change.mark(cy, lashing, :excused),
    Change.edit_job(lashing, Job { ..hall.job(lashing), places: 3 }),
    cancels(lashing, 1),
  )
  expect hall.apply(refused) fails Refusal.job_cancelled
  expect hall.apply(:no_show(ann, lashing)) fails Refusal.not_accepted
  expect hall.apply(
    each(Change.come_back(ann), Change.set_back(ann, false))
  ) fails Refusal.never_left
}

test "someone who is stood down from an earlier job stays as their later answer left them" {
  var hall = hall_after(morning() + [:mark(ann, crane, :accepted), :come_back(ann)])
  for change in [Change.mark(bo, lashing, :refused), :mark(cy, lashing, :refused)] {
    hall.apply(change)
  }

  hall.apply(:mark(ann, lashing, each(Mark.accepted, Mark.absent, Mark.excused)))
  hall.apply(:add_job(Job { title: "Lines", hours: 2 }))
  before = copy hall.worker(ann)
  hall.apply(cancels(crane, 6))
  lines = JobId(2)
  expect line.obstacle(hall.worker(ann), lines, hall.job(lines)) is some(why)
    and why == line.obstacle(before, lines, hall.job(lines))
  expect hall.worker(ann).card.hours == before.card.hours

  // With the later job gone too, neither acceptance is left to have restarted the wait.
  hall.apply(cancels(lashing, 0))
  expect hall.worker(ann).card.waiting_since == before.card.joined
}

test "a cancellation replaces corrected hours, and an undo brings them back" {
  var hall = ann_sent()
  hall.apply(fix(ann, crane, :accepted, 5))
  if each(false, true) { hall.apply(:come_back(ann)) }
  before = copy hall
  hall.apply(cancels(crane, 2))
  expect all_hours(hall) == [12, 12, 14]
  hall.apply(:take_back)
  expect hall == before
}

test "only a correction to an entry that it changed stops a cancellation from being taken back" {
  var hall = ann_sent()
  for change in [Change.no_show(ann, crane), :mark(cy, crane, :accepted), cancels(crane, 2)] {
    hall.apply(change)
  }

  hall.apply(fix(ann, crane, :accepted, 0))
  hall.apply(:take_back)
  expect all_hours(hall) == [10, 12, 20]
  hall.apply(cancels(crane, 2))
  expect hall.apply(fix(cy, crane, :excused, 2)) fails Refusal.rewrites_work
  hall.apply(fix(cy, crane, :accepted, 1))
  expect all_hours(hall) == [10, 12, 15] and hall.filled(crane) == 0
  expect hall.apply(:take_back) fails Refusal.already_corrected
}

test "cancelling a job that nobody has answered isn't the first mark" {
  var hall = hall_after(morning() + [cancels(crane, 0), :set_settings(lenient), joins("Di", 5)])
  expect hall.today.charges == lenient.charges
  hall.apply(:take_back)
  expect hall.offer(crane) == ann
}

// --- Corrections ---

test "correcting a job's hours moves the worker's total by the difference" {
  var hall = next_morning()
  hall.apply(fix(bo, lashing, :accepted, 5.25))
  expect all_hours(hall) == [18, 17.25, 20] and hall.adjustments[0].amount == -2.75
  hall.apply(fix(bo, lashing, :accepted, 8))
  expect all_hours(hall) == [18, 20, 20]
}

test "excusing the day's first refusal makes the second one count" {
  var hall = next_morning()
  hall.apply(fix(ann, lashing, :excused, 8))
  expect all_hours(hall) == [16, 20, 20] and hall.adjustments[0].amount == -2
}

test "a correction can't give work or take it away" {
  var hall = next_morning()
  expect hall.apply(fix(ann, lashing, :accepted, 8)) fails Refusal.rewrites_work
  expect hall.apply(fix(bo, lashing, :absent, 8)) fails Refusal.rewrites_work
  expect hall.apply(fix(cy, lashing, :absent, 8)) fails Refusal.no_such_entry
}

test "a correction can't charge for a job that never reached the worker" {
  var hall = hall_after(morning() + [:mark(cy, lashing, :excused)])
  expect hall.apply(fix(cy, lashing, :absent, 8)) fails Refusal.never_offered
}

test "a corrected mark can't be taken back" {
  var hall = hall_after(morning() + [:mark(ann, crane, :accepted), fix(ann, crane, :accepted, 1)])
  expect hall.apply(:take_back) fails Refusal.already_corrected
}

test "a correction is charged by the settings of its own day" {
  var hall = next_morning()
  hall.apply(:set_settings(lenient))
  hall.apply(fix(cy, crane, :absent, 7))
  expect all_hours(hall) == [18, 20, 21]
}

test "a gang's hours are one ordinary correction for each, even with two marks or once retired" {
  day = morning() + [
    Change.mark(ann, crane, :refused),
    :mark(bo, lashing, :accepted),
    :mark(cy, lashing, :refused),
    :mark(ann, lashing, :accepted),
    :set_retired(bo, true),
    each(Change.come_back(ann), Change.start_day(january(7))),
  ]
  var hall = hall_after(day)
  expect hall.apply(fix_gang(ann, lashing, 8)) fails Refusal.no_difference
  expect hall.apply(fix_gang(each(ann, bo, cy), crane, 9)) fails Refusal.not_accepted
  hall.apply(fix_gang(bo, lashing, 9))
  expect hall == hall_after(day + [fix(ann, lashing, :accepted, 9), fix(bo, lashing, :accepted, 9)])
}

test "a starting figure is corrected without touching the entries" {
  var hall = next_morning()
  hall.apply(:correct_start(ann, 100, "misread"))
  expect all_hours(hall) == [108, 20, 20] and hall.adjustments[0].amount == 90
}

test "a starting figure that's out of range is refused with the lowest, however far out it is" {
  var hall = ann_away_until(20)
  hall.apply(:end_leave(ann))
  start = each(Hours.units(Int.min_value()), -3.01, 1_000_000.01, Hours.units(Int.max_value()))
  expect hall.apply(:correct_start(ann, start, "misread")) fails Refusal.start_out_of_range(-3)
}

// --- The roster ---

test "a newcomer starts by the settings, without those on leave or retired, and loses ties" {
  (newcomer, start): (Newcomer, Hours) =
    each((:average, 15), (:lowest, 12), (:highest, 18), (:fixed(3), 3))
  var hall = hall_after(
    morning() + [
      :mark(ann, lashing, :accepted),
      each(
        Change.edit_worker(cy, Profile { name: "Cy", is_on_leave: true }),
        Change.set_retired(cy, true),
      ),
      :set_settings(Settings { newcomer }),
    ]
  )
  expect hall.apply(joins("Di", 0)) fails Refusal.too_late_to_carry_over
  hall.apply(joins("Di"))
  expect all_hours(hall) == [18, 12, 14, start]
  expect hall.offer(lashing) == if start < 12 { WorkerId(3) } else { bo }
}

test "hours are carried over until the hall's first mark, and on no morning after it" {
  var hall = hall_after(morning() + [:start_day(january(7)), joins("Di", 5)] + two_jobs())
  hall.apply(:mark(WorkerId(3), lashing, :excused))
  for day in 8..=9 {
    hall.apply(:start_day(january(day)))
    expect hall.apply(joins("Ed", 0)) fails Refusal.too_late_to_carry_over
  }
}

test "a retired worker's marks stand and their name stays taken, and an edit doesn't reinstate" {
  var hall = hall_after(morning() + [:mark(ann, crane, :accepted), :set_retired(ann, true)])
  expect hall.is_full(crane) and all_hours(hall) == [16, 12, 14]
  expect hall.apply(joins("ann")) fails Refusal.name_taken
  expect hall.apply(:set_retired(ann, true)) fails Refusal.no_difference
  hall.apply(:take_back)
  hall.apply(:edit_worker(ann, Profile { name: "Ann B" }))
  expect hall.apply(:mark(ann, lashing, :accepted)) fails Refusal.not_in_line(:retired)
}

// --- Leave ---

test "a long leave ends with the newcomer's figure, if that's more, and with the same wait" {
  (newcomer, hours): (Newcomer, Hours) = each(
    (:average, 13),
    (:lowest, 12),
    (:highest, 14),
    (:fixed(10.01), 10.01),
    (:fixed(10), 10),
    (:fixed(3), 10),
  )
  var hall = ann_away_until(each(20, 31))
  hall.apply(:set_settings(Settings { newcomer }))
  hall.apply(:end_leave(ann))
  card = hall.worker(ann).card
  expect all_hours(hall) == [hours, 12, 14] and card.raises.is_empty() == (hours == 10)
  expect card.waiting_since == card.joined and hall.worker(ann).is_active()
  expect hall.apply(:end_leave(each(ann, bo))) fails Refusal.not_on_leave
}

test "a leave is measured between its days' dates, as they stand when it ends" {
  (began, ended, hours): (Int, Int, Hours) = each((6, 19, 10), (5, 19, 13), (7, 20, 10))
  var hall = hall_after(morning() + [goes_on_leave(ann, "Ann"), :set_date(january(began))])
  for change in [Change.start_day(january(25)), :set_date(january(ended)), :end_leave(ann)] {
    hall.apply(change)
  }

  hall.apply(:set_date(january(each(8, 31))))
  expect all_hours(hall) == [hours, 12, 14]
}

test "editing or retiring a member doesn't restart their leave, and reinstating doesn't end it" {
  var hall = ann_away_until(20)
  for change in [goes_on_leave(ann, "Ann B"), :set_retired(ann, true)] { hall.apply(change) }
  if each(false, true) { hall.apply(:set_retired(ann, false)) }
  expect all_hours(hall) == [10, 12, 14]
  hall.apply(:end_leave(ann))
  expect all_hours(hall) == [13, 12, 14]
}

test "with nobody else to go by, a long leave just ends" {
  var hall = ann_away_until(20)
  for change in [goes_on_leave(bo, "Bo"), :set_retired(cy, true), :end_leave(ann)] {
    hall.apply(change)
  }

  expect all_hours(hall) == [10, 12, 14] and hall.worker(ann).card.raises.is_empty()
}

test "a correction after a raise moves the hours by just its own amount" {
  var hall = ann_away_until(20)
  for change in [Change.end_leave(ann), :correct_start(ann, 11, "misread")] { hall.apply(change) }
  hall.apply(:correct_start(bo, 0, "misread"))
  expect all_hours(hall) == [14, 0, 14]
}

// --- Days, jobs and settings ---

test "a job's terms are fixed once it has been offered" {
  var hall = hall_after(morning())
  hall.apply(:edit_job(lashing, Job { title: "Lashing", hours: 4, places: 2 }))
  hall.apply(:mark(ann, lashing, :accepted))
  job = copy hall.job(lashing)
  expect hall.apply(:edit_job(lashing, Job { ..job, hours: 5 })) fails Refusal.job_already_offered
  expect hall.apply(:edit_job(lashing, Job { ..job, places: 0 })) fails Refusal.already_sent(1)
}

test "any answer fixes that job's qualifications, but not its title, its places or another job" {
  var hall = hall_after(morning() + [:mark(ann, crane, each(Mark.all))])
  job = copy hall.job(crane)
  skills: List<Label> = each([], ["radio"], ["crane", "radio"])
  expect hall.apply(:edit_job(crane, Job { ..job, skills })) fails Refusal.job_already_offered
  hall.apply(:edit_job(crane, Job { ..job, title: "Gantry 2", places: 3 }))
  hall.apply(:edit_job(lashing, Job { title: "Lashing", skills, hours: 1 }))
}

test "days go forward, and a mistyped date can be put right" {
  var hall = hall_after([:start_day(january(30))])
  expect hall.apply(:start_day(january(30))) fails Refusal.date_not_after(_)
  expect hall.apply(:set_date(january(6))) fails Refusal.date_not_after(_)
  hall.apply(:set_date(january(7)))
  hall.apply(:start_day(january(8)))
}

test "new charges apply at once if nothing is marked, and otherwise from the next day" {
  refuses = Change.mark(ann, lashing, :refused)
  expect all_hours(hall_after(morning() + [:set_settings(lenient), refuses])) == [10, 12, 14]

  var hall = hall_after(morning() + [refuses, :set_settings(lenient), :mark(bo, lashing, :refused)])
  expect all_hours(hall) == [18, 20, 14]
  hall.apply(:start_day(january(7)))
  expect hall.today.charges == lenient.charges
}
