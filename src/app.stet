// The state of the interface, and the one path by which it changes the hall.
import ./form { Form }
import ./hall { Change, Hall }

pub type App {
  pub readonly hall: Hall,
  pub form: Form? = none,
  // The selected row of the list of workers.
  pub roster_row: Size = 0,
  // What came of the last key.
  pub notice: Notice = :nothing,
}

pub type Notice = nothing | done(Text) | problem(Text)

pub fn App.new() -> App { App { hall: Hall.new() } }

// Makes the change and shows `done`, or else shows why not and returns false.
pub fn App.submit(edit self, change: Change, done: Str) -> Bool {
  @hall.apply(change) catch refusal {
    @notice = :problem(refusal.message())
    return false
  }

  @notice = :done(done)
  true
}

// Closes the form if its change was made. Otherwise it stays open, and says what's wrong.
pub fn App.submit_form(edit self) {
  var open = @form.take() else return
  change = open.change() catch mistake {
    @form = Form { ..open, problem: mistake.message }
    return
  }

  if not @submit(change, "Done.") and replace(edit @notice, :nothing) is :problem(problem) {
    @form = Form { ..open, problem }
  }
}
