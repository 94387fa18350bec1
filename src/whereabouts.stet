// Whether a worker is in the hall. Their latest entry of the day decides, by its mark, what
// followed the mark and its Whereabouts. The rest of the program asks `locate`.
import ./correction { Correction }
import ./page { Entry }
import ./terms { JobId }

// What an entry says about where its worker is, besides its mark.
pub type Whereabouts =
  // They're wherever the mark put them.
  | as_marked
  // It was a refusal, and the correction that excused it kept them where they were.
  | kept
  // They've since come back to the hall.
  | came_back

pub type Location =
  // They're in the hall, and can't be marked back or out, since no mark has taken them away.
  | never_left
  // They're in the hall in spite of their mark, until they're marked out.
  | in_hall
  | working(JobId)
  | no_show(JobId)
  | absent
  | excused

// Where the worker who has these entries for the open day is.
pub fn locate(entries: [Entry]) -> Location {
  latest = entries.last() else return :never_left
  match (latest.mark, latest.sequel) {
    (:refused, _) | (_, :stood_down(_)) => :never_left
    _ if latest.whereabouts is not :as_marked => :in_hall
    (:accepted, :nothing) => :working(latest.job)
    (:accepted, :no_show) => :no_show(latest.job)
    (:absent, _) => :absent
    (:excused, _) => :excused
  }
}

// Marking a worker back or out replaces `kept`, or one whose refusal was excused could never be
// marked out.
pub fn after_marking(is_back: Bool) -> Whereabouts {
  if is_back { :came_back } else { :as_marked }
}

// A return outlasts any correction, but `kept` only lasts while the entry is an excuse.
pub fn after_correcting(was: Entry, correction: Correction) -> Whereabouts {
  if was.whereabouts is :came_back { return :came_back }
  if correction.mark is not :excused { return :as_marked }
  if was.mark is :refused and correction.keeps_whereabouts { :kept } else { was.whereabouts }
}
