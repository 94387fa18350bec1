// A member of the hall.
import ./card { Card }
import ./terms { DayId, Label }
import ./whereabouts { Location }

// What the dispatcher may change about a worker at any time.
pub data Profile {
  name: Label,
  skills: List<Label> = [],
  is_on_leave: Bool = false,
  // I, i, İ and ı count as one letter in these skills. See compatibility.stet.
  folds_i: Bool = false,
}

pub data Worker {
  profile: Profile,
  card: Card,
  retired_on: DayId? = none,
  // The day on which their leave began, while they're on one.
  on_leave_since: DayId? = none,
}

pub fn Worker.is_retired(self) -> Bool { @retired_on is not none }

pub fn Worker.location(self) -> Location { whereabouts.locate(@card.today.entries) }

// They can be offered work, and their hours count toward a newcomer's.
pub fn Worker.is_active(self) -> Bool { not @profile.is_on_leave and not @is_retired() }
