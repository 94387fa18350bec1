// The small types that the whole program shares.

// Hours are exact, to a hundredth.
pub type Hours = Decimal(2)

// This limit is only there so that totals can't overflow.
pub const max_figure: Hours = 1_000_000

// A number of hours that someone has typed, other than a corrected starting figure.
pub type Figure = Hours where 0 <= it <= max_figure

// A name, a qualification or a reason. It's one line that's safe to print.
pub type Label = Text where is_label(it), "must be one line of text"

// Workers are numbered from 0 in the order that they're added, and are never removed.
pub type WorkerId = distinct Int

// Days are numbered from 0 in the order that they're started.
pub type DayId = distinct Int

// Each day's jobs are numbered from 0.
pub type JobId = distinct Int

// A point in the hall's history. Each mark and each newcomer has a higher turn than the last,
// whatever the clock says.
pub data Since { turn: Int, day: DayId }

fn is_label(text: Str) -> Bool {
  not text.is_blank() and text.chars.all(char => not char.is_unsafe_to_print())
}
