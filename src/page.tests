fn charges_for(charges: Charges, marks: [(Mark, Figure)]) -> List<Hours> {
  made = Since { turn: 0, day: DayId(0) }
  entries = List.filled_by(marks.size, at => {
    Entry { job: JobId(at), mark: marks[at].0, hours: marks[at].1, made }
  })

  page = Page.new(DayId(0), charges, entries)
  each_charge = List.filled_by(marks.size, at => page.charge_at(at))
  expect each_charge.sum() == page.charged
  each_charge
}

const two_refusals: List<(Mark, Figure)> = [(:refused, 4), (:refused, 8), (:accepted, 6.25)]

test "the settings say which refusals count" {
  expect charges_for(Charges { refusals: :free }, two_refusals) == [0, 0, 6.25]
  expect charges_for(Charges { refusals: :first }, two_refusals) == [4, 0, 6.25]
  expect charges_for(Charges { refusals: :all_count }, two_refusals) == [4, 8, 6.25]
}

test "refusing a short job is free, and doesn't use up the first refusal" {
  expect charges_for(Charges { free_below: 4.01 }, two_refusals) == [0, 8, 6.25]
  expect charges_for(Charges { free_below: 4 }, two_refusals) == [4, 0, 6.25]
}

test "absences and excuses each have a setting" {
  away: List<(Mark, Figure)> = [(:absent, 8), (:excused, 5)]
  expect charges_for(Charges {}, away) == [8, 0]
  expect charges_for(Charges { absences: false, excuses: true }, away) == [0, 5]
}

test "a mark that needn't wait for its turn is never charged" (charges: Charges, mark: Mark) {
  if not charges.needs_turn(mark) { expect charges_for(charges, [(mark, 8)]) == [0] }
}
