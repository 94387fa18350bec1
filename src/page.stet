// One worker's entries for one day, and what they're charged for them.
import ./rules { Charges, Mark }
import ./terms { DayId, Figure, Hours, JobId, Since }

pub data Entry {
  job: JobId,
  mark: Mark,
  // The hours that were worked, or else offered.
  hours: Figure,
  // When the wait that this entry belongs to began, in case the entry is taken back.
  waiting_since: Since,
  // It was entered before the job had reached this worker.
  is_early: Bool = false,
  // The worker has since come back to the hall.
  is_back: Bool = false,
  is_corrected: Bool = false,
}

pub type Page {
  pub readonly day: DayId,
  // A page keeps its day's settings, so that a correction is charged as it would have been then.
  pub readonly charges: Charges = Charges {},
  pub readonly entries: List<Entry> = [],
  pub readonly charged: Hours = 0,
}
  claim @charged == owed(@charges, @entries)

// What the settings say that a day's entries come to.
pub spec fn owed(charges: Charges, entries: [Entry]) -> Hours {
  in_full = entries.sum(entry => if is_always_charged(charges, entry) { entry.hours } else { 0 })
  if charges.refusals is not :first { return in_full }
  at = entries.find_where(entry => entry.mark is :refused and entry.hours >= charges.free_below)
    else return in_full
  in_full + entries[at].hours
}

spec fn is_always_charged(charges: Charges, entry: Entry) -> Bool {
  entry.mark is :accepted
    or (entry.mark is :absent and charges.absences)
    or (entry.mark is :excused and charges.excuses)
    or (entry.mark is :refused
      and charges.refusals is :all_count
      and entry.hours >= charges.free_below)
}

fn total(charges: Charges, entries: [Entry]) -> Hours {
  claim result == owed(charges, entries)

  // Whatever the settings, work is charged in full, and nobody is charged more than was offered.
  claim result >= entries.sum(entry => if entry.mark is :accepted { entry.hours } else { 0 })
  claim result <= entries.sum(entry => entry.hours)

  var sum: Hours = 0, has_refused = false
  for at, entry in entries {
    invariant sum == owed(charges, entries[..at])
    invariant has_refused
      == entries[..at].any(e => e.mark is :refused and e.hours >= charges.free_below)

    is_refusal = entry.mark is :refused and entry.hours >= charges.free_below
    is_charged = match entry.mark {
      :accepted => true
      :absent => charges.absences
      :excused => charges.excuses
      :refused => is_refusal and match charges.refusals {
        :free => false
        :first => not has_refused
        :all_count => true
      }
    }

    if is_charged { sum += entry.hours }
    if is_refusal { has_refused = true }
  }

  sum
}

pub fn Page.new(day: DayId, charges: Charges, take entries: List<Entry>) -> Page {
  Page { day, charges, charged: total(charges, entries), entries }
}

pub fn Page.blank(day: DayId) -> Page { Page { day } }

// What the entry at this position added to the day's charge.
pub fn Page.charge_at(self, at: Size) -> Hours {
  require at < @entries.size

  total(@charges, @entries[..at + 1]) - total(@charges, @entries[..at])
}

// A worker is asked about each job at most once.
pub fn Page.find(self, job: JobId) -> Int? { @entries.find_where(entry => entry.job == job) }

pub fn Page.has_worked(self, job: JobId) -> Bool {
  @entries.any(entry => entry.job == job and entry.mark is :accepted)
}
