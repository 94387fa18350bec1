// A worker's card: every entry that's been made for them, and the hours that those come to.
import ./correction { Correction }
import ./page {
  Entry, Page, acceptance_stands_apart, owed, stood_down_same_wait, without, is_corrected_copy,
  is_fair, last_job_in, last_job_on, same_days_same_wait, same_marks_same_charge, same_work,
  same_work_same_wait,
}
import ./refusal { Refusal }
import ./rules { Charges }
import ./terms { DayId, Figure, Hours, JobId, Since, max_figure }
import ./whereabouts

// What was added to a worker's hours as a long leave ended, and the figure that it brought them to.
pub data Raise { day: DayId, amount: Hours, figure: Hours }

pub type Card {
  // The figure that the worker joined with.
  pub readonly start: Hours,
  pub readonly hours: Hours,
  pub readonly joined: Since,
  pub readonly waiting_since: Since,
  // What `waiting_since` would be without today's entries.
  opening_wait: Since,
  // The closed days on which they had an entry, oldest first.
  pub readonly past: List<Page> = [],
  pub readonly today: Page,
  pub readonly raises: List<Raise> = [],
}
  claim @hours
    == @start + @past.sum(page => page.charged) + @today.charged + @raises.sum(each => each.amount)

  // Nobody's hours are below 0, and no correction to their entries could take them there.
  claim @hours >= 0 and @start + @raises.sum(each => each.amount) >= 0

  // The wait counts from the last job that they accepted and weren't stood down from, or else from
  // when they joined.
  claim @waiting_since == last_job_in(@today.entries, last_job_on(@past, @joined))
  claim @opening_wait == last_job_on(@past, @joined)

pub fn Card.new(start: Hours, now: Since) -> Card {
  proved require start >= 0

  Card {
    start,
    hours: start,
    joined: now,
    waiting_since: now,
    opening_wait: now,
    today: Page.blank(now.day),
  }
}

pub fn Card.add(edit self, entry: Entry, charges: Charges) {
  proved require is_fair(charges, @today.entries + [entry])
  claim @today.entries == old @today.entries + [entry] and @today.charges == charges
  claim @waiting_since == if entry.restarts_wait() { entry.made } else { old @waiting_since }
  claim @start == old @start and @past == old @past

  @set_today(Page.new(@today.day, charges, @today.entries + [entry]))
}

// Removes today's latest entry, as if it had never been made.
pub fn Card.take_back(edit self) {
  require not @today.entries.is_empty()

  var entries = copy @today.entries
  _ = entries.pop()
  @set_today(Page.new(@today.day, @today.charges, entries))
}

// Says whether the worker has come back to the hall since today's latest entry.
pub fn Card.set_back(edit self, is_back: Bool) {
  require not @today.entries.is_empty()
  claim @hours == old @hours

  var entries = copy @today.entries
  entries[entries.size - 1].whereabouts = whereabouts.after_marking(is_back)
  proof same_marks_same_charge(@today.charges, @today.entries, entries)
  set_page(edit @today, edit @hours, Page.new(@today.day, @today.charges, entries))
}

// Withdraws each of today's marks that was entered before the job had reached the worker.
pub fn Card.withdraw_early_marks(edit self) {
  claim @hours == old @hours

  entries = @today.entries.map(entry => Entry { ..entry, is_withdrawn: entry.is_early })
  proof same_marks_same_charge(@today.charges, @today.entries, entries)
  set_page(edit @today, edit @hours, Page.new(@today.day, @today.charges, entries))
}

pub fn Card.record_no_show(edit self, job: JobId) {
  proved require @today.has_worked(job)
  claim is_no_show(old self, self, job)

  at = @today.find(job) else panic("the worker accepted this job")
  @set_entry(at, Entry { ..@today.entries[at], sequel: :no_show })
}

pub fn Card.stand_down(edit self, job: JobId, show_up: Figure) {
  proved require @today.has_worked(job)
  claim is_stood_down(old self, self, job, show_up)

  at = @today.find(job) else panic("the worker accepted this job")
  was = @today.entries[at]
  @set_entry(at, Entry { ..was, hours: show_up, sequel: :stood_down(was.hours) })
  proof acceptance_stands_apart(@today.charges, @today.entries, at)
  proof acceptance_stands_apart(@today.charges, old @today.entries, at)
  proof stood_down_same_wait(@today.entries, at, @opening_wait)
}

// Makes today's entry for this job a plain acceptance again.
pub fn Card.take_back_sequel(edit self, job: JobId) {
  proved require @today.find(job) is some(found)
    and not @today.entries[found].is_corrected_since_sequel
  claim is_sent_again(old self, self, job)

  at = @today.find(job) else panic("the worker accepted this job")
  was = @today.entries[at]
  if was.sequel is :nothing { panic("something followed this acceptance") }
  if was.whereabouts is not :came_back and at < @today.entries.size - 1 {
    panic("later marks are taken back first")
  }

  hours = if was.sequel is :stood_down(hours_before) { hours_before } else { was.hours }
  @set_entry(at, Entry { ..was, hours, sequel: :nothing })
}

fn Card.set_entry(edit self, at: Size, entry: Entry) {
  proved require at < @today.entries.size
  proved require is_fair(@today.charges, @today.entries.with_item_at(at, entry))

  var entries = copy @today.entries
  entries[at] = entry
  @set_today(Page.new(@today.day, @today.charges, entries))
}

// Replaces today's page with one that may have other work on it, and so another wait.
fn Card.set_today(edit self, take new: Page) {
  @waiting_since = new.waiting_since(@opening_wait)
  set_page(edit @today, edit @hours, new)
}

// Replaces one of a card's pages, and moves the card's hours by the difference.
fn set_page(edit page: Page, edit hours: Hours, take new: Page) {
  hours += new.charged - page.charged
  page = new
}

pub fn Card.start_day(edit self, day: DayId) {
  claim @hours == old @hours and @waiting_since == old @waiting_since
  claim if not (old @today.entries).is_empty() { @past == old @past + [old @today] }

  closed = replace(edit @today, Page.blank(day))
  if not closed.entries.is_empty() { @past.push(closed) }
  @opening_wait = @waiting_since
}

// The page for a day, unless that's a closed day on which the worker had no entry.
pub fn Card.page(self, day: DayId) -> read Page? {
  if day == @today.day { return @today }
  @past.last_where(page => page.day == day)
}

pub fn Card.entry(self, day: DayId, job: JobId) -> Entry? {
  found = try @page(day)
  found.entries[try found.find(job)]
}

// The hours that the worker has for a job, if they worked it.
pub fn Card.hours_worked(self, day: DayId, job: JobId) -> Figure? {
  found = try @entry(day, job)
  if found.is_work() { found.hours } else { none }
}

// `now` has each of the closed days that `was` has, and agrees about the work done on them and
// about when the worker joined.
pub spec fn keeps_past_work(was: Card, now: Card) -> Bool {
  was.joined == now.joined
    and was.past.size <= now.past.size
    and every at in 0..was.past.size { same_work(was.past[at], now.past[at]) }
}

// This holds for each wait that today's entries could leave the worker with, whichever are undone.
pub spec fn waits_began_by(card: Card, turn: Int) -> Bool {
  card.opening_wait.turn <= turn and every entry in card.today.entries { entry.made.turn <= turn }
}

pub spec fn waits_differ(a: Card, b: Card) -> Bool {
  never_waits_from(b, a.opening_wait.turn)
    and every entry in a.today.entries { never_waits_from(b, entry.made.turn) }
}

spec fn never_waits_from(card: Card, turn: Int) -> Bool {
  card.opening_wait.turn != turn and every entry in card.today.entries { entry.made.turn != turn }
}

// `now` is `was` on the next morning.
pub spec fn is_carried_forward(was: Card, now: Card) -> Bool {
  now.start == was.start
    and now.hours == was.hours
    and now.waiting_since == was.waiting_since
    and now.today.entries.is_empty()
    and if was.today.entries.is_empty() {
      now.past == was.past
    } else {
      now.past == was.past + [was.today]
    }
}

// `more` has the same starting figure and entries as `fewer`, and then one more for today.
pub spec fn has_one_more_entry(fewer: Card, more: Card) -> Bool {
  more.start == fewer.start
    and more.past == fewer.past
    and more.today.entries.last() is some(latest)
    and more.today.entries == fewer.today.entries + [latest]
}

// Today's latest entry says whether the worker is back, and that's all that has changed.
pub spec fn is_marked_back(was: Card, now: Card, is_back: Bool) -> Bool {
  latest = was.today.entries.last() else return false
  now.start == was.start
    and now.hours == was.hours
    and now.waiting_since == was.waiting_since
    and now.past == was.past
    and now.today.entries == was.today.entries.with_item_at(was.today.entries.size - 1, Entry {
      ..latest,
      whereabouts: if is_back { :came_back } else { :as_marked },
    })
}

// The worker is back, just today's early marks are withdrawn, and that's all that has changed.
pub spec fn has_come_back(was: Card, now: Card) -> Bool {
  count = was.today.entries.size
  now.start == was.start
    and now.hours == was.hours
    and now.waiting_since == was.waiting_since
    and now.past == was.past
    and now.today.entries.size == count
    and every at, entry in was.today.entries {
      now.today.entries[at] == Entry {
        ..entry,
        is_withdrawn: entry.is_early,
        whereabouts: if at == count - 1 { :came_back } else { entry.whereabouts },
      }
    }
}

// Today's entry at this position is the given one, and the rest of the record is as it was.
spec fn has_new_entry(was: Card, now: Card, at: Int, entry: Entry) -> Bool {
  now.start == was.start
    and now.joined == was.joined
    and now.raises == was.raises
    and now.past == was.past
    and now.today.day == was.today.day
    and now.today.charges == was.today.charges
    and 0 <= at < was.today.entries.size
    and now.today.entries == was.today.entries.with_item_at(at, entry)
}

// The worker had been sent to the job and is now a no-show, with the same hours and the same wait.
pub spec fn is_no_show(was: Card, now: Card, job: JobId) -> Bool {
  at = was.today.find(job) else return false
  entry = was.today.entries[at]
  entry.mark is :accepted
    and entry.sequel is :nothing
    and has_new_entry(was, now, at, Entry { ..entry, sequel: :no_show })
    and now.hours == was.hours
    and now.waiting_since == was.waiting_since
}

// The worker had been sent to the job. Apart from the show-up hours, they now have the hours and
// the wait that their other entries alone come to.
pub spec fn is_stood_down(was: Card, now: Card, job: JobId, show_up: Figure) -> Bool {
  at = was.today.find(job) else return false
  entry = was.today.entries[at]
  others = without(was.today.entries, at)
  entry.mark is :accepted
    and entry.sequel is :nothing
    and has_new_entry(was, now, at, Entry {
      ..entry,
      hours: show_up,
      sequel: :stood_down(entry.hours),
    })
    and now.hours == was.hours - entry.hours + show_up
    and now.today.charged == owed(was.today.charges, others) + show_up
    and now.waiting_since == last_job_in(others, last_job_on(was.past, was.joined))
}

// The entry for the job is work again, with the hours that it had before a cancellation. It hadn't
// been corrected meanwhile.
pub spec fn is_sent_again(was: Card, now: Card, job: JobId) -> Bool {
  at = was.today.find(job) else return false
  entry = was.today.entries[at]
  hours = if entry.sequel is :stood_down(hours_before) { hours_before } else { entry.hours }
  entry.sequel is not :nothing
    and not entry.is_corrected_since_sequel
    and has_new_entry(was, now, at, Entry { ..entry, hours, sequel: :nothing })
}

// The hours have moved by just the difference between the starting figures.
pub spec fn has_new_start(was: Card, now: Card, start: Hours) -> Bool {
  now.start == start
    and now.hours == was.hours + start - was.start
    and now.waiting_since == was.waiting_since
    and now.past == was.past
    and now.today == was.today
}

// The worker now has this figure, the raise is kept with its day and its true amount, and that's
// all that has changed.
pub spec fn is_raised_to(was: Card, now: Card, figure: Hours) -> Bool {
  now.hours == figure
    and now.raises.last() is some(raise)
    and now.raises == was.raises + [raise]
    and raise.day == was.today.day
    and raise.amount == figure - was.hours
    and raise.figure == figure
    and now.start == was.start
    and now.waiting_since == was.waiting_since
    and now.past == was.past
    and now.today == was.today
}

// The entry says what the correction does, and the hours have moved by just the difference that
// this makes to that day's charge. The starting figure and the other days are as they were.
pub spec fn is_exactly_corrected(before: Card, after: Card, correction: Correction) -> Bool {
  before.page(correction.day) is some(was)
    and after.page(correction.day) is some(now)
    and is_corrected_copy(now, was, correction)
    and after.hours == before.hours + now.charged - was.charged
    and after.start == before.start
    and after.raises == before.raises
    and (before.today.day == correction.day or after.today == before.today)
    and after.past.size == before.past.size
    and every at, page in before.past { page.day == correction.day or after.past[at] == page }
}

pub fn Card.correct(edit self, correction: Correction) {
  claim if fails { self == old self }
  claim keeps_past_work(old self, self) and @past.size == (old @past).size
  claim same_work(old @today, @today) and @waiting_since == old @waiting_since
  claim if succeeds { is_exactly_corrected(old self, self, correction) }

  day = correction.day
  if day == @today.day {
    corrected = @today.corrected(correction)

    // A correction leaves the work as it was, so the wait is as it was too.
    proof same_work_same_wait(@today, corrected, @today.entries.size, @opening_wait)
    return set_page(edit @today, edit @hours, corrected)
  }

  at = @past.find_last_where(each => each.day == day) else fail Refusal.no_such_entry
  corrected = @past[at].corrected(correction)
  set_page(edit @past[at], edit @hours, corrected)
  proof same_days_same_wait(old @past, @past, @joined)
}

// The figure may go below 0 to offset the worker's raises, but no further.
pub fn Card.correct_start(edit self, start: Hours) {
  claim if fails { self == old self } else { @start == start }
  claim @past == old @past and @today == old @today

  lowest = -@raises.sum(each => each.amount)
  if not lowest <= start <= max_figure { fail Refusal.start_out_of_range(lowest) }
  @hours += start - @start
  @start = start
}

// Does nothing if the worker already has this figure or more.
pub fn Card.raise_to(edit self, figure: Hours) {
  if @hours >= figure { return }
  @raises.push(Raise { day: @today.day, amount: figure - @hours, figure })
  @hours = figure
}
