// Ends a leave, and evens up the hours after a long one. A leave begins with `Hall.edit_worker`.
part of hall

// Saved raises are worked out again from this, so another length would need a setting.
const long_leave_days = 14

fn Hall.end_leave(edit self, id: WorkerId) {
  @check_worker(id)
  began = @worker(id).on_leave_since else fail Refusal.not_on_leave
  days = @today.date.day_number() - @day(began).date.day_number()

  // The worker is still on leave here, so their own hours aren't in the figure.
  figure = @newcomer_start()
  edit worker = @workers[Int(id)]
  if days >= long_leave_days { worker.card.raise_to(figure) }
  worker.profile.is_on_leave = false
  worker.on_leave_since = none
}
