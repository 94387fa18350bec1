// The board for one day: a row for each worker, a column for each job, and what's in each cell.
import ./hall { Hall }
import ./line { Obstacle, is_true_of }
import ./page { Entry }
import ./terms { DayId, Hours, JobId, WorkerId }

pub data Board { day: DayId, rows: List<WorkerId>, columns: List<JobId> }

// The cursor holds ids and not positions, since the rows move.
pub data Cursor { worker: WorkerId = WorkerId(0), job: JobId = JobId(0) }

pub type Cell =
  | marked(Entry, charge: Hours)
  | offered
  // The place of the worker who holds the offer is 1.
  | in_line(place: Int)
  | left_out(Obstacle)
  | not_reached

// A closed day's board has just the workers who were marked, in the order that they were.
pub fn of(hall: Hall, day: DayId) -> Board {
  is_open = day == hall.today_id()
  rows = if is_open { hall.standings() } else { Set.of(hall.day(day).marked).keys() }
  jobs = hall.day(day).jobs

  // A job that was called off stays on the board only if someone had answered it, or it's
  // cancelled.
  columns = List.filled_by(jobs.size, at => JobId(at)).filter(job => {
    jobs[Int(job)].places > 0
      or hall.day(day).is_cancelled(job)
      or rows.any(id => marked_cell(hall, day, id, job) is not none)
  })

  Board { day, rows, columns }
}

fn marked_cell(hall: Hall, day: DayId, id: WorkerId, job: JobId) -> Cell? {
  page = try hall.worker(id).card.page(day)
  at = try page.find(job)
  :marked(page.entries[at], page.charge_at(at))
}

// A job's cells, from the top row down.
pub fn Board.cells(self, hall: Hall, job: JobId) -> List<Cell> {
  claim result.size == @rows.size

  // An offer is only shown to the worker who holds it, and a reason only if it's true.
  claim every at, cell in result {
    (cell is not :offered or (@day == hall.today_id() and hall.offer(job) == @rows[at]))
      and if cell is :left_out(why) { is_true_of(why, hall.worker(@rows[at]), job, hall.job(job)) }
  }

  if @day != hall.today_id() {
    return @rows.map(id => marked_cell(hall, @day, id, job) else Cell.not_reached)
  }

  offer = hall.offer(job)
  var cells = List<Cell>(), place = 0
  for id in @rows {
    if marked_cell(hall, @day, id, job) is some(cell) {
      cells.push(cell)
    } else if line.obstacle(hall.worker(id), job, hall.job(job)) is some(obstacle) {
      cells.push(:left_out(obstacle))
    } else if offer is none {
      cells.push(:not_reached)
    } else {
      place += 1
      cells.push(if offer == id { :offered } else { :in_line(place) })
    }
  }

  cells
}

// The cursor's row and column. If its worker or job isn't on this board, it's at the first.
pub fn Board.position(self, cursor: Cursor) -> (Size, Size) {
  (@rows.find(cursor.worker) else 0, @columns.find(cursor.job) else 0)
}

// The cell that the cursor is on, unless the board is empty.
pub fn Board.selected(self, cursor: Cursor) -> Cursor? {
  (row, column) = @position(cursor)
  Cursor { worker: try @rows.get(row), job: try @columns.get(column) }
}

// The cursor stops at the board's edges.
pub fn Board.moved(self, cursor: Cursor, down: Int, right: Int) -> Cursor {
  (row, column) = @position(cursor)
  Cursor {
    worker: nearest(@rows, row + down) else cursor.worker,
    job: nearest(@columns, column + right) else cursor.job,
  }
}

fn nearest<T: Copy>(items: [T], at: Int) -> T? {
  if items.is_empty() { none } else { items[at.clamp(0, items.size - 1)] }
}

// The offer for this job, or else for the next one that has one, going round to the first.
pub fn next_offer(hall: Hall, from: JobId) -> Cursor? {
  count = hall.today.jobs.size
  for step in 0..count {
    job = JobId((Int(from) + step) % count)
    if hall.offer(job) is some(worker) { return Cursor { worker, job } }
  }

  none
}
