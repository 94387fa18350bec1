import ./samples { ann, bo, crane, cy, hall_after, joins, lashing, morning, two_jobs }
import ./words

fn Dispatch.reasons(self, passed: [Pass]) -> List<(WorkerId, Text)> {
  passed.map(pass => (pass.worker, words.reason(pass.obstacle, pass.lacking, @hall.today)))
}

test "each answer has those who were passed over to reach it" {
  day = of(hall_after(morning()), [:mark(ann, lashing, :accepted), :mark(cy, crane, :refused)])
  expect day.answers[0].passed.is_empty() and day.answers[0].charge == 8
  expect day.reasons(day.answers[1].passed) == [(bo, "not qualified (needs crane)")]

  // Nobody is left to ask.
  expect day.reasons(day.passed_over(crane)) == [(ann, "already sent to Lashing")]
}

test "a worker is listed once for a job, even after a mark is taken back" {
  day = of(
    hall_after(
      [joins("Ann", 0), joins("Bo", 1, ["crane"]), joins("Cy", 2, ["crane"])] + two_jobs()
    ),
    [
      :mark(bo, crane, :accepted),
      :take_back,
      :mark(bo, crane, :refused),
      :mark(cy, crane, :accepted),
    ],
  )
  expect day.answers.map(answer => answer.passed.size) == [1, 0] and day.taken_back.size == 1
}

test "a tie names the one who lost it, and an early excuse passes nobody over" {
  day = of(hall_after([joins("Ann"), joins("Bo"), joins("Cy")] + two_jobs()), [
    :mark(bo, lashing, :excused),
    :mark(ann, lashing, :accepted),
  ])
  expect day.answers[0].is_early and day.answers[0].passed.is_empty()
  expect day.answers[1].tied_with == cy
}
