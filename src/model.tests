// Runs generated days against a slow model, which is written from the spec's words and works
// everything out from one flat list of answers.
import ./board
import ./correction { Correction, GangHours }
import ./dispatch
import ./hall { Change, Hall }
import ./line { Job }
import ./rules { Charges, Mark, Newcomer, RefusalRule, Settings }
import ./samples { cancels, january }
import ./sheet
import ./terms { DayId, Figure, Hours, JobId, Label, WorkerId }
import ./worker { Profile }

const member_count = 5
const job_hours: [Figure; 3] = [8, 4, 4]
const job_places: [Size; 3] = [2, 1, 1]
const crane_job = 2

type Member = Int where 0 <= it < member_count
type JobNumber = Int where 0 <= it < 3
type SmallHours = Int where 0 <= it <= 8
type Places = Int where 1 <= it <= 3
type Start = Int where -9 <= it <= 2
type Gap = Int where 1 <= it <= 15
type BorderlineGap = Int where 13 <= it <= 14

type Step =
  | answer(JobNumber, Mark)
  | accept(JobNumber)
  | refuse(JobNumber)
  | mark_anyone(Member, JobNumber, Mark)
  | no_show(which: u8)
  | cancel(JobNumber, show_up: SmallHours)
  | set_places(JobNumber, Places)
  | undo
  | come_back(Member)
  | set_back(Member, is_back: Bool)
  // As in older records, where an edit also ended a leave.
  | toggle_leave(Member)
  | edit_on_leave(Member)
  | end_leave(Member)
  | set_newcomer(Newcomer)
  | set_date(after_last: Gap)
  | toggle_retired(Member)
  | correct(which: u8, Mark, SmallHours, is_older: Bool)
  | excuse_latest_refusal
  | correct_gang(which: u8, SmallHours)
  | correct_start(Member, Start)
  | next_day(RefusalRule, frees_short_jobs: Bool, absences: Bool, excuses: Bool)

// It has the charges that a new hall has.
const next_usual_day = Step.next_day(:first, false, true, false)

data Skip { who: Int, hours: Hours, reason: Text }

data Raise { day: Int, who: Int, amount: Hours }

data Record {
  day: Int,
  who: Int,
  job: Int,
  mark: Mark,
  hours: Hours,
  was_offered: Bool,
  // Everyone who was further up the line at the time.
  above: List<Int>,
  // Those of them who hadn't answered this job.
  passed: List<Skip>,
  hours_before: Hours,
  first_mark: Mark,
  is_back: Bool = false,
  // It's an excused refusal, and they haven't gone home.
  never_left: Bool = false,
  is_withdrawn: Bool = false,
  corrections: Int = 0,
  is_no_show: Bool = false,
  is_stood_down: Bool = false,
}

// Something that an undo can take back, with the records that it changed as they were before.
type Deed = mark | setback(job: Int, is_cancellation: Bool, before: List<(Int, Record)>)

fn Record.is_work(self) -> Bool {
  @mark is :accepted and not @is_no_show and not @is_stood_down
}

type Model {
  records: List<Record> = [],
  // The settings of each day so far.
  days: List<Charges> = [Charges {}],
  // How many days after the first one each day is dated.
  dates: List<Int> = [0],
  newcomer: Newcomer = :average,
  // Who is on leave, and since which day.
  on_leave: Map<Int, Int> = Map(),
  raises: List<Raise> = [],
  starts: [Hours; member_count] = [0; member_count],
  retired: Set<Int> = Set(),
  // Those of them who have been since an earlier day.
  gone: Set<Int> = Set(),
  // These three are for the open day. A cancelled job has its show-up hours.
  places: [Size; 3] = job_places,
  cancelled: Map<Int, Hours> = Map(),
  deeds: List<Deed> = [],
}

fn drives_crane(who: Int) -> Bool { who % 2 == 0 }

// The members and the jobs are as an older journal has them. Tests that use samples.tests have
// today's.
fn profile(who: Int, is_on_leave: Bool) -> Profile {
  skills: List<Label> = if drives_crane(who) { ["crane"] } else { [] }
  Profile { name: "Member{who}", skills, is_on_leave }
}

fn posted(job: Int, places: Size) -> Job {
  skills: List<Label> = if job == crane_job { ["crane"] } else { [] }
  Job { title: "Job{job}", skills, hours: job_hours[job], places }
}

fn Model.today(self) -> Int { @days.size - 1 }

fn Model.hours(self, who: Int) -> Hours {
  var sum: Hours = 0, refused_on = Set<Int>()
  for record in @records.filter(each => each.who == who) {
    charges = @days[record.day]
    if record.mark is :refused and record.hours >= charges.free_below {
      is_first = refused_on.add(record.day)
      if charges.refusals is :all_count or (charges.refusals is :first and is_first) {
        sum += record.hours
      }
    }

    if record.mark is :accepted or is_charged_away(charges, record.mark) { sum += record.hours }
  }

  @starts[who] + sum + @raised(who)
}

fn Model.raised(self, who: Int) -> Hours {
  @raises.filter(raise => raise.who == who).sum(raise => raise.amount)
}

fn Model.newcomer_figure(self) -> Hours {
  counted = @order().filter(who => not @on_leave.has(who) and not @retired.has(who))
  hours = counted.map(who => @hours(who))
  match @newcomer {
    :fixed(figure) => figure
    _ if hours.is_empty() => 0
    :lowest => hours[0]
    :highest => hours[hours.size - 1]
    :average => hours.sum().div(hours.size, :half_up)
  }
}

fn is_charged_away(charges: Charges, mark: Mark) -> Bool {
  (mark is :absent and charges.absences) or (mark is :excused and charges.excuses)
}

fn is_free(charges: Charges, mark: Mark) -> Bool {
  mark is :absent | :excused and not is_charged_away(charges, mark)
}

fn Model.order(self) -> List<Int> {
  List.filled_by(member_count, who => who).filter(who => not @gone.has(who)).sorted_by(who => {
    last_job = @records.find_last_where(
      each => each.who == who and each.mark is :accepted and not each.is_stood_down
    )
    (@hours(who), last_job else -1, who)
  })
}

fn Model.latest_today(self, who: Int) -> Int? {
  @records.find_last_where(each => each.who == who and each.day == @today())
}

fn Model.has_answered(self, who: Int, job: Int) -> Bool {
  @records.any(
    each => (each.day, each.who, each.job) == (@today(), who, job) and not each.is_withdrawn
  )
}

fn Model.sent(self, job: Int) -> Int {
  @records.count(each => each.day == @today() and each.job == job and each.is_work())
}

fn Model.wants_nobody(self, job: Int) -> Bool { @cancelled.has(job) or @sent(job) == @places[job] }

// Those who could be asked about the job, in order.
fn Model.line(self, job: Int) -> List<Int> {
  if @wants_nobody(job) { return [] }
  @order().filter(who => {
    is_out = @latest_today(who) is some(at)
      and @records[at].mark is not :refused
      and not @records[at].never_left
      and not @records[at].is_back
      and not @records[at].is_stood_down
    is_qualified = job != crane_job or drives_crane(who)
    is_qualified
      and not is_out
      and not @on_leave.has(who)
      and not @retired.has(who)
      and not @has_answered(who, job)
  })
}

fn Model.skips(self, workers: [Int], job: Int) -> List<Skip> {
  unasked = workers.filter(who => not @has_answered(who, job))
  unasked.map(who => Skip { who, hours: @hours(who), reason: @reason(who, job) })
}

fn Model.reason(self, who: Int, job: Int) -> Text {
  if @retired.has(who) { return "retired" }
  if @on_leave.has(who) { return "on leave" }
  if job == crane_job and not drives_crane(who) { return "not qualified (needs crane)" }
  latest = @records[@latest_today(who) else panic("they were passed over for nothing")]
  match latest.mark {
    :accepted if latest.is_no_show => "a no-show for Job{latest.job}"
    :accepted => "already sent to Job{latest.job}"
    :absent => "absent from the hall"
    :excused => "excused from the hall"
    :refused => panic("a refusal is for that job alone")
  }
}

// How each row of the job's table starts. A reason is given once for each worker.
fn Model.rows(self, job: Int) -> List<Text> {
  var rows = List<Text>(), given = Set<(Int, Text)>()
  answers = @records.filter(each => each.day == @today() and each.job == job)
  for record in answers {
    add_skips(edit rows, edit given, record.passed)
    what = match record.first_mark {
      :accepted => "SENT"
      :refused => "Refused"
      :absent => "Absent"
      :excused => "Excused"
    }

    early = if record.was_offered { "" } else { " in advance" }
    back = if record.is_withdrawn { " not charged. Later came back" } else { "" }
    sequel = if record.is_no_show {
      " but was a no-show, charged {job_hours[job].text().without_trailing_zeros()}."
    } else if record.is_stood_down and @cancelled.get(job) is some(show_up) {
      charge = if show_up == 0 {
        "not charged"
      } else {
        "charged {show_up.text().without_trailing_zeros()}"
      }

      " then stood down, {charge}."
    } else {
      ""
    }

    rows.push("Member{record.who} {record.hours_before} {what}{early},{back}{sequel}")
  }

  if @wants_nobody(job) { return rows }
  (order, next) = (@order(), @line(job).first())
  reached = order.find_where(who => who == next) else order.size
  add_skips(edit rows, edit given, @skips(order[..reached], job))
  if next is some(who) { rows.push("Member{who} {@hours(who)} Next in line.") }
  rows
}

fn add_skips(edit rows: List<Text>, edit given: Set<(Int, Text)>, skips: [Skip]) {
  for skip in skips {
    if given.add((skip.who, skip.reason)) {
      rows.push("Member{skip.who} {skip.hours} Passed over: {skip.reason}.")
    }
  }
}

// Each of these returns the change for the hall, and whether it should be accepted.
fn Model.mark(edit self, who: Int, job: Int, mark: Mark) -> (Change, Bool) {
  waiting = @line(job)
  was_offered = waiting.first() == who
  is_allowed = was_offered or (waiting.has(who) and is_free(@days[@today()], mark))
  if is_allowed {
    order = @order()
    above: List<Int> = if was_offered { copy order[..order.find(who) else 0] } else { [] }
    @records.push(Record {
      day: @today(),
      who,
      job,
      mark,
      hours: job_hours[job],
      was_offered,
      passed: @skips(above, job),
      above,
      hours_before: @hours(who),
      first_mark: mark,
    })

    @deeds.push(:mark)
  }

  (:mark(WorkerId(who), JobId(job), mark), is_allowed)
}

// A correction is to a cell, and so to the latest mark in it. In older records, excusing a refusal
// took the member out of the hall.
fn Model.correct(
  edit self,
  which: Int,
  mark: Mark,
  hours: Figure,
  is_older: Bool,
) -> (Change, Bool) {
  at = @in_cell(which)
  was = copy @records[at]
  is_allowed = not was.is_withdrawn
    and (mark is :accepted) == (was.mark is :accepted)
    and (was.was_offered or is_free(@days[was.day], mark))
    and (mark != was.mark or hours != was.hours)
  if is_allowed {
    @records[at] = Record { ..was, mark, hours, corrections: was.corrections + 1 }
    if mark != was.mark {
      @records[at].never_left = was.mark is :refused and mark is :excused and not is_older
    }
  }

  (worker, day, job) = (WorkerId(was.who), DayId(was.day), JobId(was.job))
  fix = Correction {
    worker,
    day,
    job,
    mark,
    hours,
    reason: "test",
    keeps_whereabouts: not is_older,
  }

  (:correct(fix), is_allowed)
}

// The record in the same cell as this one that stands, or else the last one there.
fn Model.in_cell(self, which: Int) -> Int {
  cell = (@records[which].day, @records[which].who, @records[which].job)
  @records.find_last_where(each => (each.day, each.who, each.job) == cell) else which
}

fn Model.correct_gang(edit self, which: Int, hours: Figure) -> (Change, Bool) {
  was = copy @records[@in_cell(which)]
  is_allowed = was.is_work() and hours != was.hours
  for edit record in @records {
    is_alike = (record.day, record.job, record.hours) == (was.day, was.job, was.hours)
    if is_allowed and is_alike and record.is_work() {
      record.hours = hours
      record.corrections += 1
    }
  }

  (worker, day, job) = (WorkerId(was.who), DayId(was.day), JobId(was.job))
  (:correct_gang(GangHours { worker, day, job, hours, reason: "test" }), is_allowed)
}

fn Model.correct_start(edit self, who: Int, start: Hours) -> (Change, Bool) {
  is_allowed = start != @starts[who] and start >= -@raised(who)
  if is_allowed { @starts[who] = start }
  (:correct_start(WorkerId(who), start, "test"), is_allowed)
}

fn Model.no_show(edit self, who: Int, job: Int) -> (Change, Bool) {
  change = Change.no_show(WorkerId(who), JobId(job))
  at = @records.find_where(each => {
    (each.day, each.who, each.job) == (@today(), who, job) and each.is_work()
  }) else return (change, false)

  @deeds.push(:setback(job, false, [(at, @records[at])]))
  @records[at].is_no_show = true
  (change, true)
}

fn Model.cancel(edit self, job: Int, show_up: Figure) -> (Change, Bool) {
  change = cancels(JobId(job), show_up)
  if @cancelled.has(job) or show_up > job_hours[job] { return (change, false) }
  today = @today()
  var before = List<(Int, Record)>()
  for at, edit record in @records {
    if record.day == today and record.job == job and record.is_work() {
      before.push((at, record))
      record.is_stood_down = true
      record.hours = show_up
    }
  }

  @cancelled[job] = show_up
  @deeds.push(:setback(job, true, before))
  (change, true)
}

fn Model.set_places(edit self, job: Int, places: Size) -> (Change, Bool) {
  is_allowed = not @cancelled.has(job) and places >= @sent(job)
  if is_allowed { @places[job] = places }
  (:edit_job(JobId(job), posted(job, places)), is_allowed)
}

fn Model.undo(edit self) -> (Change, Bool) {
  refused = (Change.take_back, false)
  deed = copy @deeds.last() else return refused
  match deed {
    :mark => {
      if @records[@records.size - 1].corrections > 0 { return refused }
      _ = @records.pop()
    }
    :setback(job, is_cancellation, before) => {
      if before.any(((at, was)) => @records[at].corrections > was.corrections) { return refused }
      if @sent(job) + before.size > @places[job] { return refused }
      for (at, was) in before {
        @records[at] = Record { ..was, is_back: @records[at].is_back }
      }

      if is_cancellation { _ = @cancelled.swap_remove(job) }
    }
  }

  _ = @deeds.pop()
  (:take_back, true)
}

fn Model.come_back(edit self, who: Int) -> (Change, Bool) {
  (_, is_allowed) = @set_back(who, true)
  today = @today()
  for edit record in @records {
    if is_allowed and record.who == who and record.day == today and not record.was_offered {
      record.is_withdrawn = true
    }
  }

  (:come_back(WorkerId(who)), is_allowed)
}

fn Model.set_back(edit self, who: Int, is_back: Bool) -> (Change, Bool) {
  change = Change.set_back(WorkerId(who), is_back)
  at = @latest_today(who) else return (change, false)
  if @records[at].mark is :refused or @records[at].is_stood_down { return (change, false) }
  @records[at].is_back = is_back
  @records[at].never_left = false
  (change, true)
}

fn Model.end_leave(edit self, who: Int) -> (Change, Bool) {
  change = Change.end_leave(WorkerId(who))
  began = @on_leave.get(who) else return (change, false)
  amount = @newcomer_figure() - @hours(who)
  if @dates[@today()] - @dates[began] >= 14 and amount > 0 {
    @raises.push(Raise { day: @today(), who, amount })
  }

  _ = @on_leave.swap_remove(who)
  (change, true)
}

// The first day has none before it, and is dated from 1 January.
fn Model.set_date(edit self, after_last: Gap) -> (Change, Bool) {
  date = (@dates.get(@today() - 1) else 0) + after_last
  @dates[@today()] = date
  (:set_date(january(1).plus_days(date) else panic("that's a date")), true)
}

type Trial { model: Model = Model {}, hall: Hall, opening: Hall, changes: List<Change> = [] }

fn Trial.new() -> Trial {
  var hall = Hall.new(january(1))
  for who in 0..member_count { hall.apply(:add_worker(profile(who, false), none)) }
  var trial = Trial { opening: hall, hall }
  trial.open_day()
  trial
}

fn Trial.open_day(edit self) {
  (@opening, @changes) = (@hall, [])
  for job in 0..3 { @make((:add_job(posted(job, job_places[job])), true)) }
}

fn Trial.make(edit self, attempt: (Change, Bool)) {
  (change, is_allowed) = attempt
  if not is_allowed {
    expect @hall.apply(change) fails _
    return
  }

  expect @hall.apply(change) succeeds
  @changes.push(change)
}

fn Trial.answer(edit self, job: Int, mark: Mark) {
  attempt = @model.mark(@model.line(job).first() else 0, job, mark)
  @make(attempt)
}

fn Trial.next_day(edit self, charges: Charges) {
  @check_sheet()
  @hall.apply(:start_day(@hall.today.date.plus_days(1) else panic("it's still 2027")))
  @hall.apply(:set_settings(Settings { charges, newcomer: @model.newcomer }))
  @model.dates.push(@model.dates[@model.today()] + 1)
  @model.days.push(charges)
  @model.gone = @model.retired
  (@model.places, @model.cancelled, @model.deeds) = (job_places, Map(), [])
  @open_day()
}

fn Trial.run(edit self, step: Step) {
  attempt: (Change, Bool) = match step {
    :answer(job, mark) => return @answer(job, mark)
    :accept(job) => return @answer(job, :accepted)
    :refuse(job) => return @answer(job, :refused)
    :next_day(refusals, frees_short_jobs, absences, excuses) => {
      free_below: Figure = if frees_short_jobs { 5 } else { 0 }
      return @next_day(Charges { refusals, free_below, absences, excuses })
    }
    :mark_anyone(who, job, mark) => @model.mark(who, job, mark)
    :no_show(which) => {
      cell = @model.records.get(@model.records.size - 1 - Int(which) % 4) else return
      (who, job) = (cell.who, cell.job)
      @model.no_show(who, job)
    }
    :cancel(job, show_up) => @model.cancel(job, Hours(show_up))
    :set_places(job, places) => @model.set_places(job, places)
    :undo => @model.undo()
    :come_back(who) => @model.come_back(who)
    :set_back(who, is_back) => @model.set_back(who, is_back)
    :toggle_leave(who) => {
      if @model.on_leave.swap_remove(who) is none { @model.on_leave[who] = @model.today() }
      (:edit_worker(WorkerId(who), profile(who, @model.on_leave.has(who))), true)
    }
    :edit_on_leave(who) => {
      if not @model.on_leave.has(who) { @model.on_leave[who] = @model.today() }
      (:edit_worker(WorkerId(who), profile(who, true)), true)
    }
    :end_leave(who) => @model.end_leave(who)
    :set_newcomer(newcomer) => {
      @model.newcomer = newcomer
      (:set_settings(Settings { charges: @model.days[@model.today()], newcomer }), true)
    }
    :set_date(after_last) => @model.set_date(after_last)
    :toggle_retired(who) => {
      if not @model.retired.add(who) { _ = @model.retired.swap_remove(who) }
      _ = @model.gone.swap_remove(who)
      (:set_retired(WorkerId(who), @model.retired.has(who)), true)
    }
    :correct(which, mark, hours, is_older) => {
      if @model.records.is_empty() { return }
      @model.correct(Int(which) % @model.records.size, mark, Hours(hours), is_older)
    }
    :excuse_latest_refusal => {
      at = @model.records.find_last_where(each => each.mark is :refused) else return
      @model.correct(at, :excused, 4, is_older: false)
    }
    :correct_start(who, start) => @model.correct_start(who, Hours(start))
    :correct_gang(which, hours) => {
      if @model.records.is_empty() { return }
      @model.correct_gang(Int(which) % @model.records.size, Hours(hours))
    }
  }

  @make(attempt)
}

fn Trial.check_board(self) {
  for who in 0..member_count { expect @hall.workers[who].card.hours == @model.hours(who) }
  expect board.of(@hall, @hall.today_id()).rows.map(id => Int(id)) == @model.order()
  for job in 0..3 {
    expect @hall.offer(JobId(job)).map(id => Int(id)) == @model.line(job).first()
    expect @hall.filled(JobId(job)) == @model.sent(job) and @model.sent(job) <= @model.places[job]
  }
}

// Under each job, the sheet has a line for everyone who was above someone that it was offered to.
fn Trial.check_sheet(self) {
  lines = sheet.lines(dispatch.of(@opening, @changes), @hall)
  for record in @model.records.filter(each => each.day == @model.today()) {
    section = rows_under(lines, record.job)
    own = section.find_last_where(text => text.starts_with("Member{record.who} "))
      else panic("no line")
    for who in record.above {
      expect section[..own].any(text => text.starts_with("Member{who} "))
    }
  }

  standings =
    lines[lines.find_where(text => text.starts_with("The board after")) else panic("no heading")..]
  names = standings.filter(text => text.starts_with("Member")).map(text => Text(text.cut(' ').0))
  expect names == @model.order().map(who => "Member{who}")

  raised = @model.raises.filter(raise => raise.day == @model.today()).sorted_by(raise => raise.who)
  listed = lines.filter(text => text.contains("back from leave"))
  expect listed.size == raised.size
  for at, raise in raised {
    amount = raise.amount.text().without_trailing_zeros()
    expect listed[at].starts_with("- Member{raise.who}: back from leave. Hours +{amount},")
  }

  // And it has just the rows that the model has, with the same hours and reasons.
  for job in 0..3 {
    (rows, wanted) = (rows_under(lines, job), @model.rows(job))
    expect rows.size == wanted.size
    for at, row in rows {
      expect row.starts_with(wanted[at])
      for news in ["came back", "no-show", "stood down"] {
        expect row.contains(news) == wanted[at].contains(news)
      }
    }
  }
}

// The first line of each row in a job's table, with each run of spaces made into one.
fn rows_under(lines: [Text], job: Int) -> List<Text> {
  first = lines.find_where(text => text.starts_with("Job{job} (")) else panic("no heading")
  section = lines[first..first + (lines[first..].find("") else panic("no end"))]
  section.filter(text => text.starts_with("Member")).map(text => text.words().list().join(" "))
}

// Compares the board after each step, and each day's sheet as the day ends.
fn check_against_model(steps: [Step]) {
  var trial = Trial.new()
  for step in steps {
    trial.run(step)
    trial.check_board()
  }

  trial.check_sheet()
}

test "hours, offers, refusals and the sheet agree with the model" (steps: List<Step>) {
  check_against_model(steps)
}

// Steps of every kind seldom get as far as a gang that's sent, stood down and sent again.
type Mishap =
  | accept(JobNumber)
  | send_gang(JobNumber)
  | come_back(Member)
  | no_show(which: u8)
  | cancel(JobNumber, show_up: SmallHours)
  | set_places(JobNumber, Places)
  | correct(which: u8, SmallHours)
  | correct_gang(which: u8, SmallHours)
  | undo
  | undo_twice

fn steps_for(mishap: Mishap) -> List<Step> {
  match mishap {
    :accept(job) => [:accept(job)]
    :send_gang(job) => [:set_places(job, 3), :accept(job), :accept(job), :accept(job)]
    :come_back(who) => [:come_back(who)]
    :no_show(which) => [:no_show(which)]
    :cancel(job, show_up) => [:cancel(job, show_up)]
    :set_places(job, places) => [:set_places(job, places)]
    :correct(which, hours) => [:correct(which, :accepted, hours, false)]
    :correct_gang(which, hours) => [:correct_gang(which, hours)]
    :undo => [:undo]
    :undo_twice => [:undo, :undo]
  }
}

test "a day that's full of setbacks agrees with the model" (mishaps: List<Mishap>) {
  check_against_model(mishaps.flat_map(mishap => steps_for(mishap)) + [next_usual_day])
}

// Nor do they often get as far as a long leave that ends while others have worked.
type Spell =
  | leave(Member)
  | end_leave(Member)
  | end_every_leave
  | work(JobNumber)
  | days_pass(Gap)
  | away_for(Member, BorderlineGap)
  | correct_start(Member, Start)
  | other(Step)

fn work_and_wait(gap: Gap) -> List<Step> { [:accept(0), next_usual_day, :set_date(gap)] }

fn steps_in(spell: Spell) -> List<Step> {
  match spell {
    :leave(who) => [:edit_on_leave(who)]
    :end_leave(who) => [:end_leave(who)]
    :end_every_leave => List.filled_by(member_count, who => Step.end_leave(who))
    :work(job) => [:accept(job)]
    :days_pass(gap) => work_and_wait(gap)
    :away_for(who, gap) => [Step.edit_on_leave(who)] + work_and_wait(gap) + [Step.end_leave(who)]
    :correct_start(who, start) => [:correct_start(who, start)]
    :other(step) => [step]
  }
}

test "a season that's full of leaves agrees with the model" (spells: List<Spell>) {
  check_against_model(spells.flat_map(spell => steps_in(spell)))
}
