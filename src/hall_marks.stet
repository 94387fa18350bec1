// Marks a cell on the open day, takes a mark back, and marks a worker as back in the hall or out.
part of hall

fn Hall.mark(edit self, id: WorkerId, job: JobId, mark: Mark) {
  @check_worker(id)
  @check_job(job)
  if @is_full(job) { fail Refusal.job_full }
  if line.obstacle(@worker(id), job, @job(job)) is some(why) { fail Refusal.not_in_line(why) }

  first = line.first_in_line(@workers, job, @job(job)) else panic("this worker is in line")
  if first != id and @today.charges.needs_turn(mark) {
    fail Refusal.out_of_turn(@worker(first).profile.name)
  }

  made = @next_turn()
  entry = Entry { job, mark, hours: @job(job).hours, made, is_early: first != id }
  @workers[Int(id)].card.add(entry, @today.charges)
  @today.marked.push(id)
}

// The entry in the cell that was marked last on the open day, and whose it is.
pub fn Hall.latest_mark(self) -> (WorkerId, Entry)? {
  id = try @today.marked.last()
  (id, @worker(id).card.today.entries.last() else panic("a marked worker has an entry"))
}

// Only the latest mark can go, since each offer depended on the marks before it.
fn Hall.take_back(edit self) {
  match @latest_setback() {
    none => @take_back_mark()
    some(:no_show(id, job)) => @take_back_no_show(id, job)
    some(:cancellation(cancellation)) => @take_back_cancellation(cancellation.job)
  }
}

fn Hall.take_back_mark(edit self) {
  (id, entry) = @latest_mark() else fail Refusal.nothing_to_take_back
  if entry.is_corrected { fail Refusal.already_corrected }
  @workers[Int(id)].card.take_back()
  _ = @today.marked.pop()
}

fn Hall.come_back(edit self, id: WorkerId) {
  @set_back(id, true)
  @workers[Int(id)].card.withdraw_early_marks()
}

fn Hall.set_back(edit self, id: WorkerId, is_back: Bool) {
  @check_worker(id)
  if @worker(id).location() is :never_left { fail Refusal.never_left }
  @workers[Int(id)].card.set_back(is_back)
}
