// Records a setback on the open day, and takes it back.
part of hall

// The open day's latest setback, unless a cell has been marked since.
pub fn Hall.latest_setback(self) -> Setback? {
  latest = try @today.setbacks.last()
  if latest.marks_before == @today.marked.size { latest.setback } else { none }
}

fn Hall.note(edit self, setback: Setback) {
  @today.setbacks.push(NotedSetback { setback, marks_before: @today.marked.size })
}

fn Hall.no_show(edit self, id: WorkerId, job: JobId) {
  @check_worker(id)
  if not @worker(id).card.today.has_worked(job) { fail Refusal.not_accepted }
  @workers[Int(id)].card.record_no_show(job)
  @note(:no_show(id, job))
}

fn Hall.take_back_no_show(edit self, id: WorkerId, job: JobId) {
  entry = @worker(id).card.entry(@today_id(), job) else panic("a no-show has an entry")
  if entry.is_corrected_since_sequel { fail Refusal.already_corrected }
  if @is_full(job) { fail Refusal.would_overfill }
  @workers[Int(id)].card.take_back_sequel(job)
  _ = @today.setbacks.pop()
}

fn Hall.cancel_job(edit self, cancellation: Cancellation) {
  Cancellation { job, show_up, .. } = cancellation
  @check_job(job)
  if show_up > @job(job).hours { fail Refusal.show_up_too_long(@job(job).hours) }
  for edit worker in @workers {
    if worker.card.today.has_worked(job) { worker.card.stand_down(job, show_up) }
  }

  @note(:cancellation(cancellation))
}

// This can't overfill the job, since nothing could change its places or send anyone meanwhile.
fn Hall.take_back_cancellation(edit self, job: JobId) {
  for worker in @workers {
    if worker.card.today.stood_down_entry(job) is some(entry) and entry.is_corrected_since_sequel {
      fail Refusal.already_corrected
    }
  }

  for edit worker in @workers {
    if worker.card.today.stood_down_entry(job) is not none { worker.card.take_back_sequel(job) }
  }

  _ = @today.setbacks.pop()
}
