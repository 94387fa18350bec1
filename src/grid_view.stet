// Paints a board. Its keys are in board_view.
import unicode
import extra/tui { Frame, Style }
import ./board { Board, Cell, Cursor }
import ./hall { Day, Hall }
import ./line { Obstacle }
import ./rules { Mark }
import ./setback { Sequel }
import ./terms { JobId }
import ./words

const heading_rows = 4
const max_name_width = 20
const hours_width = 10
const min_cell_width = 14
const max_cell_width = 24
const muted = Style { dim: true }

table mark_color(mark: Mark, sequel: Sequel) -> tui.Color {
  _         | :no_show       => :magenta
  _         | :stood_down(_) => :yellow
  :accepted | _              => :green
  :refused  | _              => :red
  :absent   | _              => :magenta
  :excused  | _              => :cyan
}

table obstacle_text(obstacle: Obstacle) -> Str {
  :answered(_)        => "asked"
  :retired            => "retired"
  :on_leave           => "on leave"
  :working(_)         => "working"
  :no_show(_)         => "away"
  :absent or :excused => "away"
  :unqualified        => "unqualified"
}

// The positions that fit in `room`, with the selected one as near the middle as it can be.
fn window(count: Int, selected: Int, room: Int) -> (Int, Int) {
  shown = min(count, max(room, 1))
  first = (selected - shown / 2).clamp(0, count - shown)
  (first, first + shown)
}

pub fn draw(edit frame: Frame, hall: Hall, board: Board, cursor: Cursor) {
  (row, column) = board.position(cursor)
  widest = board.rows.map(id => unicode.display_width(hall.worker(id).profile.name)).max() else 0
  name_width = widest.clamp(8, max_name_width)
  left = name_width + hours_width + 2
  width =
    ((frame.columns - left) / max(board.columns.size, 1)).clamp(min_cell_width, max_cell_width)
  (top, bottom) = window(board.rows.size, row, frame.rows - heading_rows)
  (first, end) = window(board.columns.size, column, (frame.columns - left) / width)

  if end - first < board.columns.size {
    frame.put(0, 0, "Jobs {first + 1}-{end} of {board.columns.size}", muted)
  }

  if bottom - top < board.rows.size {
    frame.put(0, 1, "Rows {top + 1}-{bottom} of {board.rows.size}", muted)
  }

  hours_title = if board.day == hall.today_id() { "Hours" } else { "Hours now" }
  frame.put(0, 2, worker_text("Worker", hours_title, name_width), Style { bold: true })
  frame.put(0, 3, "─".repeat(frame.columns), muted)
  for at in top..bottom {
    worker = hall.worker(board.rows[at])
    text = worker_text(worker.profile.name, "{worker.card.hours}", name_width)
    style = Style { bold: at == row, dim: not worker.is_active() }
    frame.put(0, heading_rows + at - top, text, style)
  }

  for across in first..end {
    x = left + (across - first) * width
    job = board.columns[across]
    cells = board.cells(hall, job)
    for y, (text, style) in heading(hall.day(board.day), job, cells) {
      frame.put(x, y, unicode.fit(text, width - 1), style)
    }

    for at in top..bottom {
      (text, style) = appearance(cells[at])
      is_selected = at == row and across == column
      frame.put(x, heading_rows + at - top, unicode.fit(text, width - 1), Style {
        ..style,
        reverse: is_selected,
      })
    }
  }
}

fn worker_text(name: Str, hours: Str, name_width: Int) -> Text {
  unicode.fit(name, name_width) + hours.pad_start(hours_width)
}

fn heading(day: Day, id: JobId, cells: [Cell]) -> List<(Text, Style)> {
  job = day.jobs[Int(id)]
  sent = cells.count(cell => cell is :marked(entry, _) and entry.is_work())
  progress: (Text, Style) = if day.is_cancelled(id) {
    ("cancelled", muted)
  } else if job.places == 0 {
    ("called off", muted)
  } else if sent >= job.places {
    ("{sent}/{job.places} full", Style { color: :green })
  } else if cells.any(cell => cell is :offered) {
    ("{sent}/{job.places} sent", Style { color: :yellow })
  } else {
    ("{sent}/{job.places} short", Style { color: :red })
  }

  terms = "{words.short(job.hours)}h {job.skills.join(", ")}"
  [(Text(job.title), Style { bold: true }), (terms, Style {}), progress]
}

fn appearance(cell: Cell) -> (Text, Style) {
  match cell {
    :marked(entry, charge) => {
      amount = if charge == 0 { "" } else { " {words.signed(charge)}" }
      star = if entry.is_corrected { "*" } else { "" }
      color = mark_color(entry.mark, entry.sequel)
      ("{words.outcome(entry.mark, entry.sequel)}{star}{amount}", Style { color })
    }
    :offered => ("> OFFER", Style { color: :yellow, bold: true })
    :in_line(place) => ("  #{place}", Style {})
    :left_out(obstacle) => (Text(obstacle_text(obstacle)), muted)
    :not_reached => ("  -", muted)
  }
}
