// One worker's entries for one day, and what they're charged for them.
import ./correction { Correction }
import ./refusal { Refusal }
import ./rules { Charges, Mark }
import ./setback { Sequel }
import ./terms { DayId, Figure, Hours, JobId, Since }
import ./whereabouts { Whereabouts }

pub data Entry {
  job: JobId,
  mark: Mark,
  // The hours that were worked or allowed for showing up, or else offered.
  hours: Figure,
  made: Since,
  // It was entered before the job had reached this worker.
  is_early: Bool = false,
  // It was early, and coming back to the hall withdrew it, so it isn't the worker's answer.
  is_withdrawn: Bool = false,
  whereabouts: Whereabouts = :as_marked,
  is_corrected: Bool = false,
  sequel: Sequel = :nothing,
  // A correction came after the sequel, which can then no longer be taken back.
  is_corrected_since_sequel: Bool = false,
}

// The worker accepted the job, and still has a place on it.
pub fn Entry.is_work(self) -> Bool { @mark is :accepted and @sequel is :nothing }

// Being stood down gives a worker back their wait, but not turning up doesn't.
pub fn Entry.restarts_wait(self) -> Bool { @mark is :accepted and @sequel is not :stood_down(_) }

pub type Page {
  pub readonly day: DayId,
  // A page keeps its day's settings, so that a correction is charged as it would have been then.
  pub readonly charges: Charges = Charges {},
  pub readonly entries: List<Entry> = [],
  pub readonly charged: Hours = 0,
}
  claim @charged == owed(@charges, @entries)
  claim @charged >= 0
  claim is_fair(@charges, @entries)

// What's true of any worker's day, after whatever undos and corrections.
pub spec fn is_fair(charges: Charges, entries: [Entry]) -> Bool {
  every at, entry in entries {
    // Nobody pays for a job that never came to them.
    (not entry.is_early
        or (entry.mark is :absent | :excused and not is_always_charged(charges, entry)))
      // An answer that was given in its turn stands.
      and (entry.is_early or not entry.is_withdrawn)
      // Only an excuse that was a refusal, and so came in its turn, keeps a worker in the hall.
      and (entry.whereabouts is not :kept or (entry.mark is :excused and not entry.is_early))
      // Only an acceptance can go wrong.
      and (entry.sequel is :nothing or entry.mark is :accepted)
      // Nobody is asked about a job twice, or while they're out on another.
      and every earlier in 0..at {
        (entries[earlier].job != entry.job or entries[earlier].is_withdrawn)
          and (entries[earlier].mark is not :accepted
            or entries[earlier].whereabouts is :came_back
            or entries[earlier].sequel is :stood_down(_))
      }
  }
}

// An advance mark only stands while the worker is away on it.
pub spec fn has_no_stale_mark(page: Page) -> Bool {
  every at, entry in page.entries {
    not entry.is_early
      or entry.is_withdrawn
      or (at == page.entries.size - 1 and entry.whereabouts is not :came_back)
  }
}

// What the settings say that a day's entries come to.
pub spec fn owed(charges: Charges, entries: [Entry]) -> Hours {
  in_full = entries.sum(entry => if is_always_charged(charges, entry) { entry.hours } else { 0 })
  if charges.refusals is not :first { return in_full }
  at = entries.find_where(entry => entry.mark is :refused and entry.hours >= charges.free_below)
    else return in_full
  in_full + entries[at].hours
}

spec fn is_always_charged(charges: Charges, entry: Entry) -> Bool {
  entry.mark is :accepted
    or (entry.mark is :absent and charges.absences)
    or (entry.mark is :excused and charges.excuses)
    or (entry.mark is :refused
      and charges.refusals is :all_count
      and entry.hours >= charges.free_below)
}

pub proof fn same_marks_same_charge(charges: Charges, a: [Entry], b: [Entry]) {
  require a.size == b.size
  require every at in 0..a.size { a[at].mark == b[at].mark and a[at].hours == b[at].hours }
  claim owed(charges, a) == owed(charges, b)

  if a.size > 0 {
    same_marks_same_charge(charges, a[..a.size - 1], b[..b.size - 1])
  }
}

// An acceptance is charged its own hours, and makes no difference to what else is charged.
pub proof fn acceptance_stands_apart(charges: Charges, entries: [Entry], at: Int) {
  require 0 <= at < entries.size, entries[at].mark is :accepted
  claim owed(charges, entries) == owed(charges, without(entries, at)) + entries[at].hours
}

pub spec fn without(entries: [Entry], at: Int) -> [Entry] {
  if 0 <= at < entries.size { entries[..at] + entries[at + 1..] } else { entries }
}

fn total(charges: Charges, entries: [Entry]) -> Hours {
  claim result == owed(charges, entries)

  // Whatever the settings, work is charged in full, and nobody is charged more than was offered.
  claim result >= entries.sum(entry => if entry.mark is :accepted { entry.hours } else { 0 })
  claim result <= entries.sum(entry => entry.hours)

  var sum: Hours = 0, has_refused = false
  for at, entry in entries {
    invariant sum == owed(charges, entries[..at])
    invariant has_refused
      == entries[..at].any(e => e.mark is :refused and e.hours >= charges.free_below)

    is_refusal = entry.mark is :refused and entry.hours >= charges.free_below
    is_charged = match entry.mark {
      :accepted => true
      :absent => charges.absences
      :excused => charges.excuses
      :refused => is_refusal and match charges.refusals {
        :free => false
        :first => not has_refused
        :all_count => true
      }
    }

    if is_charged { sum += entry.hours }
    if is_refusal { has_refused = true }
  }

  sum
}

pub fn Page.new(day: DayId, charges: Charges, take entries: List<Entry>) -> Page {
  proved require is_fair(charges, entries)

  Page { day, charges, charged: total(charges, entries), entries }
}

pub fn Page.blank(day: DayId) -> Page { Page { day } }

// What the entry at this position added to the day's charge.
pub fn Page.charge_at(self, at: Size) -> Hours {
  require at < @entries.size

  total(@charges, @entries[..at + 1]) - total(@charges, @entries[..at])
}

// The mark that stands for this job. There's at most one, after any that were withdrawn.
pub fn Page.find(self, job: JobId) -> Int? {
  @entries.find_where(entry => entry.job == job and not entry.is_withdrawn)
}

pub fn Page.has_worked(self, job: JobId) -> Bool {
  @entries.any(entry => entry.job == job and entry.is_work())
}

// The worker has a place on the job, or would have it again if its cancellation were taken back.
pub spec fn holds_place(page: Page, job: JobId) -> Bool {
  any entry in page.entries {
    entry.job == job and entry.mark is :accepted and entry.sequel is not :no_show
  }
}

pub fn Page.stood_down_entry(self, job: JobId) -> Entry? {
  entry = @entries[try @find(job)]
  if entry.sequel is :stood_down(_) { entry } else { none }
}

// When the worker's wait began, given when it had begun as the day was started.
pub fn Page.waiting_since(self, opening: Since) -> Since {
  claim result == last_job_in(@entries, opening)

  var since = opening
  for entry in @entries {
    if entry.restarts_wait() { since = entry.made }
  }

  since
}

// When the last job among these entries was accepted, or `otherwise` if none was. One that the
// worker was stood down from doesn't count.
pub spec fn last_job_in(entries: [Entry], otherwise: Since) -> Since {
  claim result == otherwise or any entry in entries { result == entry.made }

  latest = entries.last() else return otherwise
  if latest.mark is :accepted and latest.sequel is not :stood_down(_) {
    latest.made
  } else {
    last_job_in(entries[..entries.size - 1], otherwise)
  }
}

// The same, over several days.
pub spec fn last_job_on(pages: [Page], otherwise: Since) -> Since {
  latest = pages.last() else return otherwise
  last_job_in(latest.entries, last_job_on(pages[..pages.size - 1], otherwise))
}

// Both pages are for the same day, and agree on which jobs were offered, when, which were accepted
// and what followed.
pub spec fn same_work(a: Page, b: Page) -> Bool {
  a.day == b.day and a.entries.size == b.entries.size and every at in 0..a.entries.size {
    a.entries[at].job == b.entries[at].job
      and a.entries[at].made == b.entries[at].made
      and (a.entries[at].mark is :accepted) == (b.entries[at].mark is :accepted)
      and a.entries[at].sequel == b.entries[at].sequel
  }
}

pub proof fn stood_down_same_wait(entries: [Entry], at: Int, otherwise: Since) {
  require 0 <= at < entries.size, entries[at].sequel is :stood_down(_)
  claim last_job_in(entries, otherwise) == last_job_in(without(entries, at), otherwise)

  if at < entries.size - 1 {
    stood_down_same_wait(entries[..entries.size - 1], at, otherwise)
  }
}

// Only work restarts a wait, so pages that agree about that agree about the wait.
pub proof fn same_work_same_wait(a: Page, b: Page, count: Int, otherwise: Since) {
  require same_work(a, b), 0 <= count <= a.entries.size
  claim last_job_in(a.entries[..count], otherwise) == last_job_in(b.entries[..count], otherwise)

  if count > 0 { same_work_same_wait(a, b, count - 1, otherwise) }
}

pub proof fn same_days_same_wait(a: [Page], b: [Page], otherwise: Since) {
  require a.size == b.size, every at in 0..a.size { same_work(a[at], b[at]) }
  claim last_job_on(a, otherwise) == last_job_on(b, otherwise)

  if a.size > 0 {
    last = a.size - 1
    same_days_same_wait(a[..last], b[..last], otherwise)
    same_work_same_wait(a[last], b[last], a[last].entries.size, last_job_on(a[..last], otherwise))
  }
}

// `now` is `was` with a new mark and hours for one job, and the same settings and other entries.
pub spec fn is_corrected_copy(now: Page, was: Page, correction: Correction) -> Bool {
  Correction { job, mark, hours, .. } = correction
  target = was.find(job) else return false
  now.charges == was.charges
    and now.entries.size == was.entries.size
    and every at in 0..was.entries.size {
      if at == target {
        now.entries[at] == Entry {
          ..was.entries[at],
          mark,
          hours,
          whereabouts: corrected_whereabouts(was.entries[at], correction),
          is_corrected: true,
          is_corrected_since_sequel: was.entries[at].sequel is not :nothing,
        }
      } else {
        now.entries[at] == was.entries[at]
      }
    }
}

spec fn corrected_whereabouts(was: Entry, correction: Correction) -> Whereabouts {
  stays = correction.mark is :excused
    and (was.whereabouts is :kept or (correction.keeps_whereabouts and was.mark is :refused))
  if was.whereabouts is :came_back { :came_back } else if stays { :kept } else { :as_marked }
}

// The whole day is charged again, since excusing one refusal can make another the day's first.
pub fn Page.corrected(self, correction: Correction) -> Page {
  claim if succeeds {
    same_work(self, result) and is_corrected_copy(result, self, correction)
  }

  // Whether it was worked or not, an entry that was made in its turn can have its hours changed.
  claim if @find(correction.job) is some(at)
      and @entries[at].mark == correction.mark
      and @entries[at].hours != correction.hours
      and not @entries[at].is_early {
    succeeds
  }

  Correction { job, mark, hours, .. } = correction
  at = @find(job) else fail Refusal.no_such_entry
  was = @entries[at]
  if (mark is :accepted) != (was.mark is :accepted) { fail Refusal.rewrites_work }
  if was.is_early and @charges.needs_turn(mark) { fail Refusal.never_offered }
  if mark == was.mark and hours == was.hours { fail Refusal.no_difference }

  var entries = copy @entries
  is_corrected_since_sequel = was.sequel is not :nothing
  entries[at] = Entry {
    ..was,
    mark,
    hours,
    whereabouts: whereabouts.after_correcting(was, correction),
    is_corrected: true,
    is_corrected_since_sequel,
  }

  Page.new(@day, @charges, entries)
}
