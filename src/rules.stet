// The hall's own settings.
import ./terms { Figure, Label }

// What came of an offer.
pub type Mark = accepted | refused | absent | excused

pub table RefusalRule | words: Str {
  free                | "none"
  first               | "first of the day"
  all_count           | "all"
}

// What counts as hours worked, besides work. A charge is the hours of the job that was offered.
pub data Charges {
  refusals: RefusalRule = :first,
  // Refusing a job that's shorter than this is free, and isn't the first refusal of the day.
  free_below: Figure = 0,
  absences: Bool = true,
  excuses: Bool = false,
}

// What a new worker starts with: one of these, of the other workers' hours, or a fixed figure.
pub type Newcomer = average | lowest | highest | fixed(Figure)

// A journal relies on these defaults, and on those of Charges, until its first change of settings.
pub data Settings {
  hall_name: Label = "Hiring Hall",
  charges: Charges = Charges {},
  newcomer: Newcomer = :average,
}

// Whether a mark has to wait until the job reaches the worker. One that can be charged does, since
// nobody should pay for a job that never came to them.
pub fn Charges.needs_turn(self, mark: Mark) -> Bool {
  match mark {
    :accepted | :refused => true
    :absent => @absences
    :excused => @excuses
  }
}
