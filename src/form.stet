// The dispatcher's forms: what each one asks, and the change that its answers stand for.
import unicode
import ./hall { Change }
import ./terms { Figure, Hours, Label, WorkerId }
import ./worker { Profile }

pub data Field { title: Text, value: Text = "", hint: Text = "" }

pub type Purpose = add_worker | edit_worker(WorkerId, is_on_leave: Bool)

pub data Form { title: Text, purpose: Purpose, fields: List<Field>, problem: Text = "" }

// An answer that can't be used.
pub data Mistake { message: Text }

const skills_hint = "such as: lasher, crane"

pub fn add_worker() -> Form {
  Form {
    title: "Add a worker",
    purpose: :add_worker,
    fields: [
      Field { title: "Name" },
      Field { title: "Qualified as", hint: skills_hint },
      Field { title: "Hours so far", hint: "0" },
    ],
  }
}

pub fn edit_worker(id: WorkerId, profile: Profile) -> Form {
  Form {
    title: "Edit a worker",
    purpose: :edit_worker(id, profile.is_on_leave),
    fields: [
      Field { title: "Name", value: profile.name },
      Field { title: "Qualified as", value: profile.skills.join(", "), hint: skills_hint },
    ],
  }
}

// Fails with a Mistake that names the first field that's wrong.
pub fn Form.change(self) -> Change {
  match @purpose {
    :add_worker => :add_worker(@profile(is_on_leave: false), @fields[2].optional_figure())
    :edit_worker(id, is_on_leave) => :edit_worker(id, @profile(is_on_leave))
  }
}

fn Form.profile(self, is_on_leave: Bool) -> Profile {
  Profile { name: @fields[0].label(), skills: @fields[1].skills(), is_on_leave }
}

fn Field.answer(self) -> Str { unicode.trim(@value) }

fn Field.mistake(self, advice: Str) -> Mistake { Mistake { message: "{@title}: {advice}." } }

fn Field.label(self) -> Label {
  if @answer().is_empty() { fail @mistake("this can't be blank") }
  Label.of(Text(@answer())) else fail @mistake("use plain text")
}

// Qualifications are kept in lower case, so that "Crane" and "crane" are the same one.
fn Field.skills(self) -> List<Label> {
  var skills = List<Label>()
  for part in @value.split(',') {
    key = unicode.name_key(unicode.words(part).join(" "))
    if key.is_empty() { continue }
    skills.push_unique(Label.of(key) else fail @mistake("use plain text"))
  }

  skills
}

fn Field.optional_figure(self) -> Figure? {
  if @answer().is_empty() { return none }
  hours = Hours.read(@answer()) else fail @mistake("type hours such as 8 or 7.25")
  Figure.of(hours) else fail @mistake("hours go from 0 to 1,000,000")
}
