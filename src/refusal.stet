// Why the hall won't make a change, and how that's put to the dispatcher.
import time { Date }
import ./line { Obstacle }
import ./terms { Hours }
import ./words

pub type Refusal =
  | no_such_entry
  | name_taken
  | too_late_to_carry_over
  | date_not_after(Date)
  | job_already_offered
  | already_sent(Size)
  | job_full
  | not_in_line(Obstacle)
  | out_of_turn(first: Text)
  | nothing_to_take_back
  | never_left
  | rewrites_work
  | never_offered
  | no_difference
  | already_corrected
  | not_accepted
  | would_overfill
  | job_cancelled
  | show_up_too_long(job_hours: Hours)
  | not_on_leave
  | start_out_of_range(lowest: Hours)

pub fn Refusal.message(self) -> Text {
  match self {
    :no_such_entry => "There's no such entry."
    :name_taken => "Another worker has that name. Add an initial or a book number."
    :too_late_to_carry_over => "A newcomer starts with the figure that the settings give."
    :date_not_after(date) => "The date has to be after {date}."
    :job_already_offered => "This job has been offered, so its hours and qualifications are fixed."
    :already_sent(count) => "This job already has {count.with_noun("worker", "workers")}."
    :job_full => "This job is full."
    :not_in_line(:answered(_)) => "This cell is already marked."
    :not_in_line(:retired) => "This worker is retired."
    :not_in_line(:on_leave) => "This worker is on leave."
    :not_in_line(:unqualified) => "This worker isn't qualified for this job."
    :not_in_line(:working(_) | :no_show(_) | :absent | :excused) => "This worker isn't in the hall."
    :out_of_turn(first) => "{first} is ahead in line, and has to be asked first."
    :nothing_to_take_back => "Nothing has been marked today."
    :never_left => "This worker hasn't left the hall."
    :rewrites_work => "A correction can't change who worked."
    :never_offered => "The job hadn't reached this worker, so they can't be charged for it."
    :no_difference => "That's what the entry says already."
    :already_corrected => "The latest mark has been corrected, so it stays on the record."
    :not_accepted => "That only works on a cell that says accepted."
    :would_overfill => "Taking that back would give the job more workers than places."
    :job_cancelled => "This job has been cancelled."
    :show_up_too_long(hours) => "Show-up hours go from 0 to the job's {words.short(hours)}."
    :not_on_leave => "This worker isn't on leave."
    :start_out_of_range(lowest) =>
      "This worker's starting hours go from {words.short(lowest)} to 1,000,000."
  }
}
