// What the dispatcher is told once a change has been saved. A refusal's message is in refusal.stet.
import ./correction { Correction }
import ./hall { Change, Hall }
import ./terms { Hours, WorkerId }
import ./words { signed }

// What a message has to know that the change itself will erase. Copying the hall would be slow.
pub type Before = nothing | latest_deed(Text) | worker(hours: Hours, is_on_leave: Bool)

// The hall may yet refuse the change.
pub fn before(change: Change, hall: Hall) -> Before {
  match change {
    :take_back => :latest_deed(latest_deed(hall) else return :nothing)
    :edit_worker(id, _) | :end_leave(id) => {
      worker = hall.workers.get(Int(id)) else return :nothing
      :worker(worker.card.hours, worker.profile.is_on_leave)
    }
    else => :nothing
  }
}

// The mark or the setback that an undo would take back.
fn latest_deed(hall: Hall) -> Text? {
  if hall.latest_setback() is some(setback) { return words.setback(setback, hall) }
  (id, entry) = try hall.latest_mark()
  "{name(hall, id)}, {entry.mark.name} for {hall.job(entry.job).title}"
}

// `hall` has just made the change.
pub fn after(change: Change, was: Before, hall: Hall) -> Text {
  match change {
    :mark(id, job, mark) => "{name(hall, id)} is marked {mark.name} for {hall.job(job).title}."
    :no_show(id, job) => "{name(hall, id)} is a no-show for {hall.job(job).title}."
    :cancel_job(cancellation) => "{hall.job(cancellation.job).title} is cancelled."
    :take_back => {
      :latest_deed(deed) = was else panic("something was taken back")
      "Taken back: {deed}."
    }
    :come_back(id) | :set_back(id, true) => "{name(hall, id)} is back in the hall."
    :set_back(id, false) => "{name(hall, id)} is out of the hall."
    :correct(Correction { worker, .. }) | :correct_start(worker, _, _) =>
      "{name(hall, worker)}: {new_hours(hall, worker, latest_amount(hall))}."
    :correct_gang(_) => "Each of the gang: {signed(latest_amount(hall))} hours."
    :set_retired(id, true) => "{name(hall, id)} is retired."
    :set_retired(id, false) => "{name(hall, id)} is reinstated."
    :edit_worker(id, profile) if profile.is_on_leave and was is :worker(_, false) =>
      "{name(hall, id)} is on leave."
    :end_leave(id) => {
      :worker(hours_before, _) = was else panic("a worker's leave was ended")
      raise = hall.worker(id).card.hours - hours_before
      amount = if raise == 0 { "" } else { ": {new_hours(hall, id, raise)}" }
      "{name(hall, id)} is back from leave{amount}."
    }
    :set_settings(settings) if settings.charges != hall.today.charges =>
      "Saved. Today has been marked, so the new charges start with the next day."
    :add_worker(_, _) | :edit_worker(_, _) | :add_job(_) | :edit_job(_, _) => "Saved."
    :start_day(_) | :set_date(_) | :set_settings(_) => "Saved."
  }
}

fn name(hall: Hall, id: WorkerId) -> Str { hall.worker(id).profile.name }

// As in "-8 hours, now 112.00".
fn new_hours(hall: Hall, id: WorkerId, amount: Hours) -> Text {
  "{signed(amount)} hours, now {hall.worker(id).card.hours}"
}

// What the latest correction added to its worker's hours.
fn latest_amount(hall: Hall) -> Hours {
  latest = hall.adjustments.last() else panic("each correction is kept")
  latest.amount
}
