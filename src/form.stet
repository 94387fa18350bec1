// The dispatcher's forms: what each one asks, and the change that its answers stand for.
import time { Date }
import unicode
import ./compatibility
import ./correction { Correction, GangHours }
import ./hall { Change, Hall }
import ./line { Job }
import ./names
import ./page { Entry }
import ./refusal { Refusal }
import ./rules { Charges, Mark, Newcomer, RefusalRule, Settings }
import ./setback { Cancellation }
import ./spelling { is_alike, key_of }
import ./terms { DayId, Figure, Hours, JobId, Label, WorkerId }
import ./words
import ./worker { Profile }

// A field that has choices is answered by picking one, and any other by typing a value.
pub data Field {
  title: Text,
  value: Text = "",
  hint: Text = "",
  choices: List<Text> = [],
  chosen: Size = 0,
}

pub type Purpose =
  | add_worker
  | edit_worker(WorkerId, is_on_leave: Bool)
  | settings
  | start_day
  | set_date
  | add_job
  | edit_job(JobId)
  | cancel_job(JobId)
  | correct(worker: WorkerId, day: DayId, job: JobId, marks: List<Mark>)
  | correct_gang(worker: WorkerId, day: DayId, job: JobId)
  | correct_start(WorkerId)

pub data Form { title: Text, purpose: Purpose, fields: List<Field>, problem: Text = "" }

// An answer that can't be used.
pub data Mistake { message: Text }

const usual_shift: Figure = 8
const skills_hint = "such as: lasher, crane"

pub fn add_worker(hall: Hall) -> Form {
  start = words.short(hall.newcomer_start())
  var fields: List<Field> = [
    Field { title: "Name" },
    Field { title: "Qualified as", hint: skills_hint },
  ]
  if not hall.is_being_set_up() {
    return Form {
      title: "Add a newcomer, who starts with {start} hours",
      purpose: :add_worker,
      fields,
    }
  }

  fields.push(Field { title: "Hours so far", hint: start })
  Form { title: "Add a worker", purpose: :add_worker, fields }
}

pub fn edit_worker(id: WorkerId, profile: Profile) -> Form {
  Form {
    title: "Edit a worker",
    purpose: :edit_worker(id, profile.is_on_leave),
    fields: [
      Field { title: "Name", value: profile.name },
      Field { title: "Qualified as", value: profile.skills.join(", "), hint: skills_hint },
    ],
  }
}

pub fn add_job() -> Form {
  Form {
    title: "Add a job",
    purpose: :add_job,
    fields: [
      Field { title: "Job", hint: "such as: Pier 4 lashing" },
      Field { title: "Qualifications needed", hint: "none" },
      Field { title: "Hours", hint: words.short(usual_shift) },
      Field { title: "Workers needed", hint: "1" },
    ],
  }
}

pub fn edit_job(id: JobId, job: Job) -> Form {
  Form {
    title: "Edit a job (0 workers calls it off)",
    purpose: :edit_job(id),
    fields: [
      Field { title: "Job", value: job.title },
      Field { title: "Qualifications needed", value: job.skills.join(", "), hint: "none" },
      Field { title: "Hours", value: words.short(job.hours), hint: words.short(usual_shift) },
      Field { title: "Workers needed", value: "{job.places}", hint: "1" },
    ],
  }
}

pub fn cancel_job(id: JobId, job: Job) -> Form {
  Form {
    title: "Cancel {job.title} ({words.short(job.hours)} hours)",
    purpose: :cancel_job(id),
    fields: [Field { title: "Show-up hours", hint: "0" }, Field { title: "Reason" }],
  }
}

pub fn start_day(date: Date) -> Form {
  Form {
    title: "Close this day, and start the next",
    purpose: :start_day,
    fields: [Field { title: "Date", value: "{date}" }],
  }
}

pub fn set_date(date: Date) -> Form {
  Form { ..start_day(date), title: "Change this day's date", purpose: :set_date }
}

pub fn correct(id: WorkerId, name: Str, day: DayId, entry: Entry) -> Form {
  marks: List<Mark> = if entry.mark is :accepted {
    [:accepted]
  } else {
    [:refused, :absent, :excused]
  }

  choices = marks.map(mark => Text(words.outcome(mark, entry.sequel)))
  chosen = marks.find(entry.mark) else panic("every mark is in one of those lists")
  Form {
    title: "Correct the entry for {name}",
    purpose: :correct(id, day, entry.job, marks),
    fields: [
      Field { title: "Mark", choices, chosen },
      Field { title: "Hours", value: words.short(entry.hours) },
      Field { title: "Reason" },
    ],
  }
}

// There's no form unless this worker worked the job.
pub fn correct_gang(hall: Hall, id: WorkerId, day: DayId, job: JobId) -> Form? {
  hours = try hall.worker(id).card.hours_worked(day, job)
  count = hall.gang(id, day, job).size.with_noun("worker")
  Form {
    title: "Correct the hours of {count} on {hall.day(day).jobs[Int(job)].title}",
    purpose: :correct_gang(id, day, job),
    fields: [Field { title: "Hours", hint: "now {words.short(hours)}" }, Field { title: "Reason" }],
  }
}

pub fn correct_start(id: WorkerId, name: Str, start: Hours) -> Form {
  Form {
    title: "Correct the starting figure for {name}",
    purpose: :correct_start(id),
    fields: [Field { title: "Hours", value: words.short(start) }, Field { title: "Reason" }],
  }
}

pub fn settings(current: Settings) -> Form {
  charges = current.charges
  (rule, figure): (Size, Text) = match current.newcomer {
    :average => (0, "")
    :lowest => (1, "")
    :highest => (2, "")
    :fixed(hours) => (3, words.short(hours))
  }

  Form {
    title: "The hall's settings",
    purpose: :settings,
    fields: [
      Field { title: "Name of the hall", value: current.hall_name },
      Field {
        title: "Refusals charged",
        choices: RefusalRule.all.map(each => Text(each.words)),
        chosen: Int(charges.refusals),
      },
      Field {
        title: "But not for jobs under",
        value: words.short(charges.free_below),
        hint: "hours",
      },
      yes_or_no("Absences charged", charges.absences),
      yes_or_no("Excuses charged", charges.excuses),
      Field {
        title: "Newcomers start at",
        choices: ["average", "lowest", "highest", "fixed"],
        chosen: rule,
      },
      Field { title: "Fixed figure", value: figure, hint: "0, if fixed is chosen" },
    ],
  }
}

fn yes_or_no(title: Str, is_yes: Bool) -> Field {
  Field { title, choices: ["no", "yes"], chosen: if is_yes { 1 } else { 0 } }
}

// Fails with a Mistake that names the first field that's wrong.
pub fn Form.change(self, hall: Hall) -> Change {
  // Nothing that's entered now goes by the rules of older journals.
  claim if succeeds and result is :correct(fix) { fix.keeps_whereabouts }
  claim if succeeds and result is :add_job(job) | :edit_job(_, job) { job.folds_i }
  claim if succeeds and result is :add_worker(profile, _) | :edit_worker(_, profile) {
    profile.folds_i
  }

  compatibility.with_todays_rules(@typed_change(hall))
}

fn Form.typed_change(self, hall: Hall) -> Change {
  match @purpose {
    :add_worker => {
      profile = @profile(hall, none, is_on_leave: false)
      :add_worker(
        profile,
        if @fields.get(2) is some(field) { field.optional_figure() } else { none },
      )
    }
    :settings => :set_settings(@settings())
    :edit_worker(id, is_on_leave) => :edit_worker(id, @profile(hall, id, is_on_leave))
    :start_day => :start_day(@fields[0].date())
    :set_date => :set_date(@fields[0].date())
    :add_job => :add_job(@job(saved_skills: []))
    :edit_job(id) => :edit_job(id, @job(hall.job(id).skills))
    :cancel_job(job) => :cancel_job(Cancellation {
      job,
      show_up: @fields[0].optional_figure() else 0,
      reason: @fields[1].label(),
    })
    :correct(worker, day, job, marks) => :correct(Correction {
      worker,
      day,
      job,
      mark: marks[@fields[0].chosen],
      hours: @fields[1].figure(),
      reason: @fields[2].label(),
    })
    :correct_gang(worker, day, job) => :correct_gang(GangHours {
      worker,
      day,
      job,
      hours: @fields[0].figure(),
      reason: @fields[1].label(),
    })
    :correct_start(id) => :correct_start(id, @fields[0].hours(), @fields[1].label())
  }
}

fn Form.profile(self, hall: Hall, id: WorkerId?, is_on_leave: Bool) -> Profile {
  name = @fields[0].label()
  if names.is_taken_as_typed(hall.workers, name, id) {
    fail Mistake { message: Refusal.name_taken.message() }
  }

  Profile { name, skills: @fields[1].skills(), is_on_leave }
}

fn Form.job(self, saved_skills: [Label]) -> Job {
  Job {
    title: @fields[0].label(),
    skills: @fields[1].skills(saved_skills),
    hours: @fields[2].optional_figure() else usual_shift,
    places: @fields[3].optional_count() else 1,
  }
}

fn Form.settings(self) -> Settings {
  hall_name = @fields[0].label()
  charges = Charges {
    refusals: RefusalRule.all[@fields[1].chosen],
    free_below: @fields[2].optional_figure() else 0,
    absences: @fields[3].chosen == 1,
    excuses: @fields[4].chosen == 1,
  }

  figure = @fields[6].optional_figure() else 0
  newcomers: [Newcomer; 4] = [:average, :lowest, :highest, :fixed(figure)]
  Settings { hall_name, charges, newcomer: newcomers[@fields[5].chosen] }
}

fn Field.answer(self) -> Str { unicode.trim(@value) }

fn Field.mistake(self, advice: Str) -> Mistake { Mistake { message: "{@title}: {advice}." } }

fn Field.label(self) -> Label {
  if @answer().is_empty() { fail @mistake("this can't be blank") }
  Label.of(Text(@answer())) else fail @mistake("use plain text")
}

// Qualifications are kept as their keys, so that "Crane" and "crane" are the same one. One that's
// only been retyped keeps its `saved` spelling, since an answered job's can't change.
fn Field.skills(self, saved: [Label] = []) -> List<Label> {
  var skills = List<Label>()
  for part in @value.split(',') {
    key = key_of(part)
    if key.is_empty() { continue }
    typed = Label.of(key) else fail @mistake("use plain text")
    if saved.has(typed) {
      skills.push_unique(typed)
    } else if not skills.any(earlier => is_alike(earlier, typed)) {
      skills.push(saved.first_where(known => is_alike(known, typed)) else typed)
    }
  }

  skills
}

fn Field.hours(self) -> Hours {
  if @answer().is_empty() { fail @mistake("this can't be blank") }
  Hours.read(@answer()) else fail @mistake("type hours such as 8 or 7.25")
}

fn Field.figure(self) -> Figure {
  Figure.of(@hours()) else fail @mistake("hours go from 0 to 1,000,000")
}

fn Field.optional_figure(self) -> Figure? {
  if @answer().is_empty() { none } else { @figure() }
}

fn Field.optional_count(self) -> Size? {
  if @answer().is_empty() { return none }
  count = @answer().to_int() else fail @mistake("type a whole number")
  Size.of(count) else fail @mistake("that many isn't possible")
}

fn Field.date(self) -> Date {
  Date.parse(@answer()) else fail @mistake("type a date such as 2027-01-31")
}
