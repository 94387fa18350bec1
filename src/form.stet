// The dispatcher's forms: what each one asks, and the change that its answers stand for.
import time { Date }
import unicode
import ./hall { Change }
import ./line { Job }
import ./terms { Figure, Hours, JobId, Label, WorkerId }
import ./words
import ./worker { Profile }

pub data Field { title: Text, value: Text = "", hint: Text = "" }

pub type Purpose =
  | add_worker
  | edit_worker(WorkerId, is_on_leave: Bool)
  | start_day
  | set_date
  | add_job
  | edit_job(JobId)

pub data Form { title: Text, purpose: Purpose, fields: List<Field>, problem: Text = "" }

// An answer that can't be used.
pub data Mistake { message: Text }

const usual_shift: Figure = 8
const skills_hint = "such as: lasher, crane"

pub fn add_worker() -> Form {
  Form {
    title: "Add a worker",
    purpose: :add_worker,
    fields: [
      Field { title: "Name" },
      Field { title: "Qualified as", hint: skills_hint },
      Field { title: "Hours so far", hint: "0" },
    ],
  }
}

pub fn edit_worker(id: WorkerId, profile: Profile) -> Form {
  Form {
    title: "Edit a worker",
    purpose: :edit_worker(id, profile.is_on_leave),
    fields: [
      Field { title: "Name", value: profile.name },
      Field { title: "Qualified as", value: profile.skills.join(", "), hint: skills_hint },
    ],
  }
}

pub fn add_job() -> Form {
  Form {
    title: "Add a job",
    purpose: :add_job,
    fields: [
      Field { title: "Job", hint: "such as: Pier 4 lashing" },
      Field { title: "Qualifications needed", hint: "none" },
      Field { title: "Hours", hint: words.short(usual_shift) },
      Field { title: "Workers needed", hint: "1" },
    ],
  }
}

pub fn edit_job(id: JobId, job: Job) -> Form {
  Form {
    title: "Edit a job (0 workers calls it off)",
    purpose: :edit_job(id),
    fields: [
      Field { title: "Job", value: job.title },
      Field { title: "Qualifications needed", value: job.skills.join(", "), hint: "none" },
      Field { title: "Hours", value: words.short(job.hours), hint: words.short(usual_shift) },
      Field { title: "Workers needed", value: "{job.places}", hint: "1" },
    ],
  }
}

pub fn start_day(date: Date) -> Form {
  Form {
    title: "Close this day, and start the next",
    purpose: :start_day,
    fields: [Field { title: "Date", value: "{date}" }],
  }
}

pub fn set_date(date: Date) -> Form {
  Form { ..start_day(date), title: "Change this day's date", purpose: :set_date }
}

// Fails with a Mistake that names the first field that's wrong.
pub fn Form.change(self) -> Change {
  match @purpose {
    :add_worker => :add_worker(@profile(is_on_leave: false), @fields[2].optional_figure())
    :edit_worker(id, is_on_leave) => :edit_worker(id, @profile(is_on_leave))
    :start_day => :start_day(@fields[0].date())
    :set_date => :set_date(@fields[0].date())
    :add_job => :add_job(@job())
    :edit_job(id) => :edit_job(id, @job())
  }
}

fn Form.profile(self, is_on_leave: Bool) -> Profile {
  Profile { name: @fields[0].label(), skills: @fields[1].skills(), is_on_leave }
}

fn Form.job(self) -> Job {
  Job {
    title: @fields[0].label(),
    skills: @fields[1].skills(),
    hours: @fields[2].optional_figure() else usual_shift,
    places: @fields[3].optional_count() else 1,
  }
}

fn Field.answer(self) -> Str { unicode.trim(@value) }

fn Field.mistake(self, advice: Str) -> Mistake { Mistake { message: "{@title}: {advice}." } }

fn Field.label(self) -> Label {
  if @answer().is_empty() { fail @mistake("this can't be blank") }
  Label.of(Text(@answer())) else fail @mistake("use plain text")
}

// Qualifications are kept in lower case, so that "Crane" and "crane" are the same one.
fn Field.skills(self) -> List<Label> {
  var skills = List<Label>()
  for part in @value.split(',') {
    key = unicode.name_key(unicode.words(part).join(" "))
    if key.is_empty() { continue }
    skills.push_unique(Label.of(key) else fail @mistake("use plain text"))
  }

  skills
}

fn Field.optional_figure(self) -> Figure? {
  if @answer().is_empty() { return none }
  hours = Hours.read(@answer()) else fail @mistake("type hours such as 8 or 7.25")
  Figure.of(hours) else fail @mistake("hours go from 0 to 1,000,000")
}

fn Field.optional_count(self) -> Size? {
  if @answer().is_empty() { return none }
  count = @answer().to_int() else fail @mistake("type a whole number")
  Size.of(count) else fail @mistake("that many isn't possible")
}

fn Field.date(self) -> Date {
  Date.parse(@answer()) else fail @mistake("type a date such as 2027-01-31")
}
