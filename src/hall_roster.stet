// Adds, edits, retires and reinstates the hall's workers.
part of hall

// Until the first mark, workers may bring their hours over from the hall's old board.
pub fn Hall.is_being_set_up(self) -> Bool {
  @today.marked.is_empty() and @closed_days.all(day => day.marked.is_empty())
}

pub fn Hall.newcomer_start(self) -> Hours {
  claim is_newcomer_figure(self, result) and result >= 0

  others = @workers.filter_map(worker => if worker.is_active() { worker.card.hours } else { none })
  newcomer.start(@settings.newcomer, others)
}

fn Hall.add_worker(edit self, profile: Profile, carried_over: Figure?) {
  if names.is_taken_as_saved(@workers, profile.name, none) { fail Refusal.name_taken }
  if carried_over is not none and not @is_being_set_up() { fail Refusal.too_late_to_carry_over }
  start: Hours = carried_over else @newcomer_start()
  card = Card.new(start, @next_turn())
  on_leave_since = if profile.is_on_leave { @today_id() } else { none }
  @workers.push(Worker { profile, card, on_leave_since })
}

fn Hall.edit_worker(edit self, id: WorkerId, profile: Profile) {
  @check_worker(id)
  if names.is_taken_as_saved(@workers, profile.name, id) { fail Refusal.name_taken }
  began = @worker(id).on_leave_since else @today_id()
  edit worker = @workers[Int(id)]
  worker.profile = profile
  worker.on_leave_since = if profile.is_on_leave { began } else { none }
}

fn Hall.set_retired(edit self, id: WorkerId, is_retired: Bool) {
  @check_worker(id)
  if @worker(id).is_retired() == is_retired { fail Refusal.no_difference }
  @workers[Int(id)].retired_on = if is_retired { @today_id() } else { none }
}
