import system { FakeDisk }
import ./app { App }
import ./board { Cursor }
import ./desk { Desk, clear, down, left, lines_job, opened_after, right }
import ./form
import ./hall { Hall }
import ./line { Job, Obstacle }
import ./rules { Charges, Mark, Settings }
import ./samples { ann, cancels, fix, lashing, morning }
import ./terms { WorkerId }
import ./worker { Worker }

with Fs, Disk, FileInfo, FileControl = FakeDisk.new()

type Member = Int where 0 <= it < 3
type JobNumber = Int where 0 <= it < 2

type Step =
  | answer(JobNumber, Mark)
  | send_away(Member, JobNumber, is_excused: Bool)
  | toggle_back(Member)
  | correct(Member, JobNumber, Mark)
  | no_show(Member, JobNumber)
  | cancel(JobNumber)
  | undo

fn App.run(edit self, step: Step) {
  match step {
    :answer(job, mark) => if @hall.offer(JobId(job)) is some(worker) {
      @mark(Cursor { worker, job: JobId(job) }, mark)
    }
    :send_away(who, job, is_excused) => {
      cell = Cursor { worker: WorkerId(who), job: JobId(job) }
      @mark(cell, if is_excused { :excused } else { :absent })
    }
    :toggle_back(who) => @toggle_back(WorkerId(who))
    :correct(who, job, mark) => _ = @submit(fix(WorkerId(who), JobId(job), mark, 7))
    :no_show(who, job) => @record_no_show(Cursor { worker: WorkerId(who), job: JobId(job) })
    :cancel(job) => _ = @submit(cancels(JobId(job), 1))
    :undo => @take_back()
  }
}

fn is_waiting_in_hall(worker: Worker, hall: Hall, job: JobId) -> Bool {
  entries = worker.card.today.entries
  is_out = entries.last() is some(latest)
    and latest.mark is not :refused
    and latest.whereabouts is :as_marked
    and latest.sequel is not :stood_down(_)
  has_had_turn = entries.any(entry => entry.job == job and not entry.is_early)
  is_qualified = hall.job(job).skills.all(skill => worker.profile.skills.has(skill))
  is_qualified and not is_out and not has_had_turn
}

// The hall once the dispatcher has used the form to correct this entry to an excuse.
fn after_excusing(take hall: Hall, id: WorkerId, entry: Entry) -> Hall {
  var filled = form.correct(id, "", hall.today_id(), entry)
  filled.fields[0].chosen = filled.fields[0].choices.find("excused") else panic("that's a choice")
  filled.fields[2].value = "doctor"
  hall.apply(filled.change(hall))
  hall
}

// What keeps each worker from a job that anyone could take.
fn obstacles(hall: Hall) -> List<Obstacle?> {
  hall.workers.map(worker => line.obstacle(worker, JobId(2), Job { title: "Sweep", hours: 4 }))
}

// Corrects Bo's refusal of Pier 7 lashing to an excuse.
fn Desk.excuse_bo(edit self) {
  expect @press_on("Bo", "c{right}{right}\r\rdoctor\r").contains("-8 hours, now 112.00.")
}

// --- Coming back ---

test "b brings a worker back to the hall, and sends them out again" {
  var desk = Desk.after(morning())
  expect desk.press("x{down}{down}b").contains("Ann 18.00 absent +8 #2")
  expect desk.press("b").contains("Ann 18.00 absent +8 away")
}

test "b says that a worker is back from a job, and so does the text below the board" {
  var desk = Desk.sample_in_march()
  _ = desk.press("a")
  back = desk.press_on("Bo", "b")
  expect back.contains("Bo Lindqvist is back in the hall.")
  expect back.contains("Bo Lindqvist 120.00 accepted +8 unqualified unqualified #6")
  expect back.replace("\n", " ")
    .contains("accepted, charged 8 hours, and has since come back to the hall.")

  out = desk.press("b")
  expect out.contains("Bo Lindqvist is out of the hall.")
  expect out.contains("Bo Lindqvist 120.00 accepted +8 unqualified unqualified working")
}

test "a worker who was excused in advance and comes back in time gets the offer" {
  var desk = Desk.sample()
  _ = desk.press_on("Hana", "e")
  _ = desk.press_on("Hana", "b")
  expect desk.press_on("Bo", "a").contains("Hana Mori 116.00 > OFFER")
  screen = desk.press("a")
  expect screen.contains("Hana Mori 124.00 accepted +8") and screen.contains("Hours 2/2 full")
  expect desk.press("u").contains("Hana Mori 116.00 > OFFER")

  _ = take desk
  var restarted = Desk.new()
  expect restarted.press("").contains("Hana Mori 116.00 > OFFER")
  out = restarted.press_on("Hana", "b")
  expect out.contains("Hana Mori 116.00 away unqualified unqualified away")
  expect out.contains("Fatou Sow 116.50 > OFFER")
}

test "answers given meanwhile stand, and the sheet has the advance mark and the later answer" {
  var desk = Desk.sample()
  screen = desk.press_on("Hana", "ear")
  expect screen.contains("Fatou Sow 124.50 refused +8")
    and screen.contains("Ann Okafor 120.00 > OFFER")
  expect desk.press_on("Hana", "b").contains("Hana Mori 116.00 > OFFER")
  expect desk.press("a3").contains("""
    Hana Mori 116.00 Excused in advance, not charged. Later came back, which
    withdrew this mark. Answers given meanwhile stand.
    Eli Brandt 100.00 Passed over: not qualified (needs lasher).
    Dev Patel 108.00 Passed over: not qualified (needs lasher).
    Bo Lindqvist 112.00 SENT, charged 8.
    Fatou Sow 116.50 Refused, charged 8.
    Hana Mori 116.00 SENT, charged 8.
    """)
  expect desk.app.sheet().any(row => row.contains("124.00  excused Pier 7 lashing (withdrawn);"))
  expect desk.press_on("Hana", "1c\r{clear}6\rrain\r").contains("Hana Mori 122.00 accepted* +6")
  history = desk.press_on("Hana", "h")
  expect history.contains("+0 excused Pier 7 lashing (withdrawn)")
  expect history.contains("+6 accepted Pier 7 lashing")
}

test "a job that filled meanwhile stays full, and a new place goes to the one who came back" {
  var desk = Desk.sample()
  _ = desk.press_on("Hana", "eaa")
  screen = desk.press_on("Hana", "b")
  expect screen.contains("Hours 2/2 full") and screen.contains("Hana Mori 116.00 - ")
  expect desk.press("\r\r\r\r{clear}3\r").contains("Hana Mori 116.00 > OFFER")
}

test "an excuse that was given in the worker's turn still ends that job for them" {
  var desk = Desk.sample()
  _ = desk.press_on("Bo", "e")
  screen = desk.press_on("Bo", "b")
  expect screen.contains("Hana Mori 116.00 > OFFER")
  expect screen.contains("Bo Lindqvist 112.00 excused unqualified unqualified #3")
}

test "no offer goes past someone in the hall who hasn't had their turn" (steps: List<Step>) {
  // With absences free, they can be entered in advance too.
  var app =
    opened_after(morning() + [:set_settings(Settings { charges: Charges { absences: false } })])
  for step in steps {
    app.run(step)
    for job in [JobId(0), JobId(1)].filter(id => app.hall.has_place(id)) {
      waiting = app.hall.workers.filter(worker => is_waiting_in_hall(worker, app.hall, job))
      fewest = waiting.map(worker => worker.card.hours).min()
      expect app.hall.offer(job).map(id => app.hall.worker(id).card.hours) == fewest
    }
  }
}

// --- Correcting a refusal ---

test "a member whose refusal is excused is still in the hall, until b marks them out" {
  var desk = Desk.sample()
  _ = desk.press("r")
  desk.excuse_bo()
  expect desk.press("").contains("Bo Lindqvist 112.00 excused* unqualified unqualified #3")
  expect desk.press_on("Bo", "").contains("excused, charged 0 hours (corrected).")
  _ = desk.press_on("Eli", "ar", lines_job)

  offered = "Bo Lindqvist 112.00 excused* unqualified unqualified > OFFER"
  expect desk.press("").contains(offered)
  desk = desk.restarted()
  expect desk.press("").contains(offered)

  out = desk.press_on("Bo", "b")
  expect out.contains("Bo Lindqvist 112.00 excused* unqualified unqualified away")
  expect out.contains("Hana Mori 116.00 > OFFER unqualified unqualified > OFFER")
  expect desk.press("b").contains(offered)
}

test "a member who was away when their refusal was excused stays away, and their mark stands" {
  var desk = Desk.sample()
  desk.session.resize((100, 24))
  _ = desk.press("jSweep\r\r4\r\rr")
  _ = desk.press_on("Bo", "e", lines_job)
  desk.excuse_bo()
  expect desk.press("")
    .contains("Bo Lindqvist 112.00 excused* unqualified unqualified excused away")
}

test "a refusal that's corrected to an absence takes the member out of the hall" {
  var desk = Desk.sample()
  _ = desk.press("r")
  was_excused = each(false, true)
  if was_excused { desk.excuse_bo() }
  screen = desk.press_on("Bo", "c{if was_excused { left } else { right }}\r\rnot here\r")
  expect screen.contains("Bo Lindqvist 120.00 absent* +8 unqualified unqualified away")
}

test "once b has marked a member out or back, correcting their excused refusal doesn't move them" {
  var desk = Desk.sample_in_march()
  _ = desk.press("r")
  expect desk.press_on("Bo", "b").contains("This worker hasn't left the hall.")
  desk.excuse_bo()

  excused = "Bo Lindqvist 112.00 excused* unqualified unqualified"
  expect desk.press_on("Bo", "b").contains("{excused} away")
  shorter = desk.press_on("Bo", "c\r{clear}4\rhalf a shift\r")
  expect shorter.contains("Bo Lindqvist: +0 hours, now 112.00.")
  expect shorter.contains("{excused} away")

  expect desk.press_on("Bo", "b").contains("{excused} #3")
  expect desk.press_on("Bo", "c{left}\r\rno note\r")
    .contains("Bo Lindqvist 116.00 absent* +4 unqualified unqualified #4")
}

test "excusing a refusal moves nobody, even once later marks are taken back" (steps: List<Step>) {
  var app = opened_after(morning() + [:mark(ann, lashing, :refused)])
  for step in steps { app.run(step) }
  for at, worker in app.hall.workers {
    for refusal in worker.card.today.entries.filter(entry => entry.mark is :refused) {
      var refused = copy app.hall, excused = after_excusing(app.hall, WorkerId(at), refusal)
      loop {
        expect obstacles(excused) == obstacles(refused)
        excused.apply(:take_back) catch _ { break }
        refused.apply(:take_back)
      }
    }
  }
}
