import ./rules { Settings }
import ./samples { ann, goes_on_leave, hall_after, joins }

// Ann has had a long leave for each of these, and a newcomer would then have had that figure.
fn hall_with_raises(start: Figure, figures: [Figure]) -> Hall {
  var hall = hall_after([joins("Ann", start)])
  for figure in figures {
    later = hall.today.date.plus_days(14) else panic("that's a date")
    rule = Change.set_settings(Settings { newcomer: :fixed(figure) })
    for change in [goes_on_leave(ann, "Ann"), :start_day(later), rule, :end_leave(ann)] {
      hall.apply(change)
    }
  }

  hall
}

fn type_start(edit hall: Hall, start: Hours) {
  var filled = correct_start(ann, "Ann", hall.worker(ann).card.start)
  (filled.fields[0].value, filled.fields[1].value) = ("{start}", "wrong date")
  hall.apply(filled.change(hall))
}

test "any raises can be offset, down to 0 hours and no further" (
  start: Figure,
  figures: List<Figure>,
) {
  var hall = hall_with_raises(start, figures)
  raises = copy hall.worker(ann).card.raises
  lowest = start - hall.worker(ann).card.hours
  expect type_start(edit hall, lowest - 0.01) fails _
  if lowest != start { expect type_start(edit hall, lowest) succeeds }
  expect hall.worker(ann).card.hours == 0 and hall.worker(ann).card.raises == raises
}
