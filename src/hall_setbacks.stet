// Records a setback on the open day, and takes it back.
part of hall

// The open day's latest setback, unless a cell has been marked since.
pub fn Hall.latest_setback(self) -> Setback? {
  latest = try @today.setbacks.last()
  if latest.marks_before == @today.marked.size { latest.setback } else { none }
}

fn Hall.note(edit self, setback: Setback) {
  @today.setbacks.push(NotedSetback { setback, marks_before: @today.marked.size })
}

fn Hall.no_show(edit self, id: WorkerId, job: JobId) {
  @check_worker(id)
  if not @worker(id).card.today.has_worked(job) { fail Refusal.not_accepted }
  @workers[Int(id)].card.record_no_show(job)
  @note(:no_show(id, job))
}

fn Hall.take_back_no_show(edit self, id: WorkerId, job: JobId) {
  proved require @latest_setback() == :no_show(id, job)

  entry = @worker(id).card.entry(@today_id(), job) else panic("a no-show has an entry")
  if entry.is_corrected_since_sequel { fail Refusal.already_corrected }
  if not @has_place(job) { fail Refusal.would_overfill }
  @workers[Int(id)].card.take_back_sequel(job)
  _ = @today.setbacks.pop()
}

fn Hall.cancel_job(edit self, cancellation: Cancellation) {
  Cancellation { job, show_up, .. } = cancellation
  @check_job(job)
  if show_up > @job(job).hours { fail Refusal.show_up_too_long(@job(job).hours) }
  @note(:cancellation(cancellation))
  stand_down(edit @workers, job, show_up)
}

fn stand_down(edit workers: List<Worker>, job: JobId, show_up: Figure) {
  claim workers.size == (old workers).size and every at, was in old workers {
    if was.card.today.has_worked(job) {
      is_stood_down(was.card, workers[at].card, job, show_up)
        and is_same_apart_from_card(was, workers[at])
    } else {
      identical(workers[at], was)
    }
  }

  for edit worker in workers {
    if worker.card.today.has_worked(job) { worker.card.stand_down(job, show_up) }
  }
}

// This can't overfill the job, since nothing could change its places or send anyone meanwhile.
fn Hall.take_back_cancellation(edit self, job: JobId) {
  proved require @latest_setback() is some(:cancellation(latest)) and latest.job == job

  is_corrected = @workers.any(worker => {
    worker.card.today.stood_down_entry(job) is some(entry) and entry.is_corrected_since_sequel
  })

  if is_corrected { fail Refusal.already_corrected }

  send_again(edit @workers, job)
  _ = @today.setbacks.pop()

  // The same workers hold each job's places as before, and those who work it are among them.
  prove every at, was in old @workers {
    every other: JobId {
      holds_place(@workers[at].card.today, other) == holds_place(was.card.today, other)
    }
  }

  prove every at in 0..@today.jobs.size {
    @workers.count(worker => holds_place(worker.card.today, JobId(at)))
      == (old @workers).count(worker => holds_place(worker.card.today, JobId(at)))
  }

  prove every at in 0..@today.jobs.size {
    @workers.count(worker => worker.card.today.has_worked(JobId(at)))
      <= @workers.count(worker => holds_place(worker.card.today, JobId(at)))
  }
}

fn send_again(edit workers: List<Worker>, job: JobId) {
  proved require every worker in workers {
    if worker.card.today.stood_down_entry(job) is some(entry) {
      not entry.is_corrected_since_sequel
    }
  }

  claim workers.size == (old workers).size and every at, was in old workers {
    if was.card.today.stood_down_entry(job) is not none {
      is_sent_again(was.card, workers[at].card, job) and is_same_apart_from_card(was, workers[at])
    } else {
      identical(workers[at], was)
    }
  }

  for edit worker in workers {
    if worker.card.today.stood_down_entry(job) is not none { worker.card.take_back_sequel(job) }
  }
}
