// A worker's card: every entry that's been made for them, and the hours that those come to.
import ./page { Entry, Page, same_work }
import ./refusal { Refusal }
import ./rules { Charges, Mark }
import ./terms { DayId, Figure, Hours, JobId, Since }

pub type Card {
  // The figure that the worker joined with.
  pub readonly start: Hours,
  pub readonly hours: Hours,
  // When they last accepted a job, or else when they joined.
  pub readonly waiting_since: Since,
  // The closed days on which they had an entry, oldest first.
  pub readonly past: List<Page> = [],
  pub readonly today: Page,
}
  claim @hours == @start + @past.sum(page => page.charged) + @today.charged

pub fn Card.new(start: Hours, now: Since) -> Card {
  Card { start, hours: start, waiting_since: now, today: Page.blank(now.day) }
}

pub fn Card.add(edit self, entry: Entry, charges: Charges, now: Since) {
  claim @today.entries == old @today.entries + [entry] and @today.charges == charges
  claim @waiting_since == if entry.mark is :accepted { now } else { old @waiting_since }
  claim @start == old @start and @past == old @past

  @set_today(Page.new(@today.day, charges, @today.entries + [entry]))
  if entry.mark is :accepted { @waiting_since = now }
}

// Removes today's latest entry, as if it had never been made.
pub fn Card.take_back(edit self) {
  require not @today.entries.is_empty()

  var entries = copy @today.entries
  latest = entries.pop() else panic("there's an entry")
  @set_today(Page.new(@today.day, @today.charges, entries))
  @waiting_since = latest.waiting_since
}

// Says whether the worker has come back to the hall since today's latest entry.
pub fn Card.set_back(edit self, is_back: Bool) {
  require not @today.entries.is_empty()

  var entries = copy @today.entries
  entries[entries.size - 1].is_back = is_back
  @set_today(Page.new(@today.day, @today.charges, entries))
}

fn Card.set_today(edit self, take page: Page) {
  @hours += page.charged - @today.charged
  @today = page
}

pub fn Card.start_day(edit self, day: DayId) {
  claim @hours == old @hours and @waiting_since == old @waiting_since

  closed = replace(edit @today, Page.blank(day))
  if not closed.entries.is_empty() { @past.push(closed) }
}

// The page for a day, unless that's a closed day on which the worker had no entry.
pub fn Card.page(self, day: DayId) -> read Page? {
  if day == @today.day { return @today }
  @past.last_where(page => page.day == day)
}

pub fn Card.entry(self, day: DayId, job: JobId) -> Entry? {
  found = try @page(day)
  found.entries[try found.find(job)]
}

// `now` has each of the closed days that `was` has, and agrees about the work done on them.
pub spec fn keeps_past_work(was: Card, now: Card) -> Bool {
  was.past.size <= now.past.size
    and every at in 0..was.past.size { same_work(was.past[at], now.past[at]) }
}

pub fn Card.correct(edit self, day: DayId, job: JobId, mark: Mark, hours: Figure) {
  claim if fails { self == old self }
  claim keeps_past_work(old self, self) and @past.size == (old @past).size
  claim same_work(old @today, @today) and @waiting_since == old @waiting_since

  // The hours move by just the difference that the correction makes to that day's charge.
  claim if succeeds {
    (old self).page(day) is some(was)
      and @page(day) is some(now)
      and page.is_corrected_copy(now, was, job, mark, hours)
      and @hours == old @hours + now.charged - was.charged
  }

  if day == @today.day { return @set_today(@today.corrected(job, mark, hours)) }
  at = @past.find_last_where(each => each.day == day) else fail Refusal.no_such_entry
  corrected = @past[at].corrected(job, mark, hours)
  @hours += corrected.charged - @past[at].charged
  @past[at] = corrected
}

pub fn Card.correct_start(edit self, start: Hours) {
  claim @start == start and @past == old @past and @today == old @today

  @hours += start - @start
  @start = start
}
