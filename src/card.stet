// A worker's card: every entry that's been made for them, and the hours that those come to.
import ./page { Entry, Page }
import ./rules { Charges }
import ./terms { DayId, Hours, Since }

pub type Card {
  // The figure that the worker joined with.
  pub readonly start: Hours,
  pub readonly hours: Hours,
  // When they last accepted a job, or else when they joined.
  pub readonly waiting_since: Since,
  // The closed days on which they had an entry, oldest first.
  pub readonly past: List<Page> = [],
  pub readonly today: Page,
}
  claim @hours == @start + @past.sum(page => page.charged) + @today.charged

pub fn Card.new(start: Hours, now: Since) -> Card {
  Card { start, hours: start, waiting_since: now, today: Page.blank(now.day) }
}

pub fn Card.add(edit self, entry: Entry, charges: Charges, now: Since) {
  claim @today.entries == old @today.entries + [entry] and @today.charges == charges
  claim @waiting_since == if entry.mark is :accepted { now } else { old @waiting_since }
  claim @start == old @start and @past == old @past

  @set_today(Page.new(@today.day, charges, @today.entries + [entry]))
  if entry.mark is :accepted { @waiting_since = now }
}

// Removes today's latest entry, as if it had never been made.
pub fn Card.take_back(edit self) {
  require not @today.entries.is_empty()

  var entries = copy @today.entries
  latest = entries.pop() else panic("there's an entry")
  @set_today(Page.new(@today.day, @today.charges, entries))
  @waiting_since = latest.waiting_since
}

// Says whether the worker has come back to the hall since today's latest entry.
pub fn Card.set_back(edit self, is_back: Bool) {
  require not @today.entries.is_empty()

  var entries = copy @today.entries
  entries[entries.size - 1].is_back = is_back
  @set_today(Page.new(@today.day, @today.charges, entries))
}

fn Card.set_today(edit self, take page: Page) {
  @hours += page.charged - @today.charged
  @today = page
}

pub fn Card.start_day(edit self, day: DayId) {
  claim @hours == old @hours and @waiting_since == old @waiting_since

  closed = replace(edit @today, Page.blank(day))
  if not closed.entries.is_empty() { @past.push(closed) }
}

// The page for a day, unless that's a closed day on which the worker had no entry.
pub fn Card.page(self, day: DayId) -> read Page? {
  if day == @today.day { return @today }
  @past.last_where(page => page.day == day)
}
