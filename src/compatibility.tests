// Records that older versions saved have to open with the same hours, and print as they did.
import system { FakeDisk }
import ./desk { Desk, clear, escape }
import ./samples { all_hours, ann, bo, goes_on_leave, hall_after, january, lashing, morning }
import ./terms { DayId }
import ./worker { Profile }

with Fs, Disk, FileInfo, FileControl = FakeDisk.new()

// Each way to type the letter, and what older versions saved for it in a qualification.
const i_forms = [("I", "i"), ("i", "i"), ("İ", "i\u{307}"), ("I\u{307}", "i\u{307}"), ("ı", "ı")]

// The lines are as the program wrote them when case counted in Turkish. It kept İ as i and a dot.
fn Desk.older_turkish() -> Desk {
  Desk.from_lines(
    [
      `{"start_day":"2027-01-06"}`,
      `{"add_worker":[{"name":"Işık","skills":["vinç","yıkama"],"is_on_leave":false},0.00]}`,
      `{"add_worker":[{"name":"IŞIK","skills":["vi\u0307nç"],"is_on_leave":false},50.00]}`,
      `{"add_job":{"title":"Gantry","skills":["vi\u0307nç"],"hours":8.00,"places":1}}`,
      `{"mark":[1,0,"accepted"]}`,
    ],
    before: [],
  )
}

// If this fails, a hall's existing records would change their meaning too.
test "the sample hall's records still come to the same hours" {
  expect all_hours(Desk.sample().app.hall) == [120, 112, 130, 108, 100, 116.5, 128, 116]
}

// --- Coming back to the hall ---

// The lines and the sheet are from the program as it was when coming back withdrew nothing.
test "older records, in which coming back left an advance mark standing, print as they did" {
  added = [
    `{"mark":[7,0,"excused"]}`,
    `{"set_back":[7,true]}`,
    `{"mark":[1,0,"accepted"]}`,
    `{"mark":[5,0,"accepted"]}`,
    `{"start_day":"2027-01-07"}`,
  ]

  var desk = Desk.from_lines(added)
  expect all_hours(desk.app.hall) == [120, 120, 130, 108, 100, 124.5, 128, 116]
  desk.app.show_day(DayId(1))
  expect desk.app.sheet().join("\n") == """
    Harbor Local 9: dispatch for Wednesday 6 January 2027
    ==============================================================================
    Each job is offered to the available, qualified worker with the fewest hours.
    A tie goes to whoever has waited longest since their last job.
    These count as the job's hours too: the day's first refusal, an absence. A
    newcomer starts with the hall's average.

    Pier 7 lashing (8 hours, needs lasher): 2 of 2 sent
    ------------------------------------------------------------------------------
    Worker          Hours  What happened
    Hana Mori      116.00  Excused in advance, not charged.
    Eli Brandt     100.00  Passed over: not qualified (needs lasher).
    Dev Patel      108.00  Passed over: not qualified (needs lasher).
    Bo Lindqvist   112.00  SENT, charged 8.
    Fatou Sow      116.50  SENT, charged 8.
    Nobody further down the line was reached.

    Reefer yard (6 hours, needs forklift): 0 of 1 sent
    ------------------------------------------------------------------------------
    Worker          Hours  What happened
    Eli Brandt     100.00  Passed over: not qualified (needs forklift).
    Dev Patel      108.00  Next in line. No answer was entered.

    Gantry 1 (10 hours, needs crane): 0 of 1 sent
    ------------------------------------------------------------------------------
    Worker          Hours  What happened
    Eli Brandt     100.00  Passed over: not qualified (needs crane).
    Dev Patel      108.00  Passed over: not qualified (needs crane).
    Hana Mori      116.00  Passed over: not qualified (needs crane).
    Ann Okafor     120.00  Next in line. No answer was entered.

    Lines (2 hours): 0 of 2 sent
    ------------------------------------------------------------------------------
    Worker          Hours  What happened
    Eli Brandt     100.00  Next in line. No answer was entered.

    The board after this dispatch, first in line at the top
    ------------------------------------------------------------------------------
    Worker         Before    After  This day
    Eli Brandt     100.00   100.00  passed over, as shown above
    Dev Patel      108.00   108.00  passed over, as shown above
    Hana Mori      116.00   116.00  excused Pier 7 lashing
    Ann Okafor     120.00   120.00  not reached; waiting since 2027-01-05
    Bo Lindqvist   112.00   120.00  accepted Pier 7 lashing
    Fatou Sow      116.50   124.50  accepted Pier 7 lashing
    Gus Novak      128.00   128.00  not reached; waiting since 2027-01-05
    Carmen Díaz    130.00   130.00  not reached; waiting since 2027-01-05
    """
}

test "an advance mark that older records left standing is withdrawn by going out and coming back" {
  var desk = Desk.after(morning() + [:mark(bo, lashing, :excused), :set_back(bo, true)])
  expect desk.press("").contains("Bo 12.00 excused")
  expect desk.press_on("Bo", "bb").contains("Bo 12.00 #2")
}

// --- Ending a leave ---

// The lines are as the program wrote them before there were raises.
test "in older records, a leave that ended has no raise, and one that's running counts in full" {
  added = [
    `{"edit_worker":[4,{"name":"Eli Brandt","skills":[],"is_on_leave":true}]}`,
    `{"edit_worker":[3,{"name":"Dev Patel","skills":["forklift"],"is_on_leave":true}]}`,
    `{"start_day":"2027-01-20"}`,
    `{"edit_worker":[4,{"name":"Eli Brandt","skills":[],"is_on_leave":false}]}`,
    `{"add_job":{"title":"Sweep","skills":[],"hours":4.00,"places":1}}`,
    `{"mark":[4,0,"accepted"]}`,
  ]

  var desk = Desk.from_lines(added)
  expect desk.press("").contains("Eli Brandt 104.00 accepted +4")
  expect not desk.sheet().contains("back from leave")
  expect desk.press_for("Dev", "l").contains("+10.07 hours, now 118.07.")
}

test "a leave that older records end with an edit raises nobody, then or at the next leave" {
  var hall = hall_after(morning() + [goes_on_leave(ann, "Ann"), :start_day(january(20))])
  hall.apply(:edit_worker(ann, Profile { name: "Ann" }))
  for change in [goes_on_leave(ann, "Ann"), :end_leave(ann)] { hall.apply(change) }
  expect all_hours(hall) == [10, 12, 14]
}

// --- Excusing a refusal ---

// The lines and the rows are from the program as it was when that took the member out of the hall.
test "older records, in which a member was passed over after an excused refusal, print as they did" {
  added = [
    `{"mark":[1,0,"refused"]}`,
    `{"correct":{"worker":1,"day":1,"job":0,"mark":"excused","hours":8.00,"reason":"doctor"}}`,
    `{"mark":[4,3,"accepted"]}`,
    `{"mark":[3,3,"refused"]}`,
    `{"mark":[7,3,"accepted"]}`,
    `{"start_day":"2027-01-07"}`,
  ]

  var desk = Desk.from_lines(added)
  expect desk.press("").contains("Bo Lindqvist 112.00\nFatou Sow 116.50\nHana Mori 118.00")
  _ = desk.press("[")
  expect desk.app.sheet().join("\n").contains("""
    Lines (2 hours): 2 of 2 sent
    ------------------------------------------------------------------------------
    Worker          Hours  What happened
    Eli Brandt     100.00  SENT, charged 2.
    Dev Patel      108.00  Refused, charged 2.
    Bo Lindqvist   112.00  Passed over: excused from the hall.
    Hana Mori      116.00  SENT, charged 2.
    Nobody further down the line was reached.
    """)
}

// --- The letter i ---

test "older records, in which a Turkish member was passed over, open and print as they did" {
  var desk = Desk.older_turkish()
  expect all_hours(desk.app.hall) == [0, 58]
  expect desk.press("jWash\ryıkama\r\r\r").contains("Işık 0.00 unqualified > OFFER")
  expect desk.press("n\ry[").contains("This day is closed.")
  expect desk.app.sheet().join("\n").contains("""
    Gantry (8 hours, needs vi\u{307}nç): 1 of 1 sent
    ------------------------------------------------------------------------------
    Worker    Hours  What happened
    Işık       0.00  Passed over: not qualified (needs vi\u{307}nç).
    IŞIK      50.00  SENT, charged 8.
    """)
}

test "two saved members whose names now match stay separate, and can go on leave and be edited" {
  var desk = Desk.older_turkish()
  name = each("Işık", "IŞIK")
  expect desk.press_for(name, "l").contains("{name} is on leave.")
  expect desk.press("l\r\r, radio\r").contains("Saved.")
  expect desk.press("\r{clear}işik\r\r").contains("Another worker has that name")
  desk = desk.restarted()
  expect desk.app.hall.workers.map(worker => worker.profile.name) == ["Işık", "IŞIK"]
  expect desk.press("n\ryjGantry\rVİNÇ\r\r\r").contains("Işık 0.00 > OFFER\nIŞIK 58.00 #2")
}

test "an answered job from older records can be edited, and then goes by the new rule" {
  var desk = Desk.older_turkish()
  retyped = each("", "{clear}VİNÇ", "{clear}vinç")
  expect desk.press("\r\r{retyped}\r\r{clear}2\r").contains("Işık 0.00 > OFFER")
  _ = desk.press("a")
  desk = desk.restarted()
  expect all_hours(desk.app.hall) == [8, 58]
}

test "any i that's typed matches any other, wherever and whenever that one was entered" {
  set_time_limit(120s)
  (first, saved) = each(i_forms[..])
  second = each(i_forms[..]).0
  (earlier, later, kept) =
    ("{first}k{first}{first}", "{second}K{second}{first}", "{saved}k{saved}{saved}")
  day = `{"start_day":"2027-01-06"}`
  (is_older, is_worker_first) = (each(false, true), each(false, true))
  old_line = if is_worker_first {
    `{"add_worker":[{"name":"NAME","skills":["SKILL"]},0]}`
  } else {
    `{"add_job":{"title":"Lines","skills":["SKILL"],"hours":8}}`
  }

  var desk = if is_older {
    Desk.from_lines([day, old_line.replace("NAME", earlier).replace("SKILL", kept)], before: [])
  } else {
    Desk.new()
  }

  worker_keys = "w{earlier}\r{if is_worker_first { earlier } else { later }}\r\r"
  job_keys = "jLines\r{if is_worker_first { later } else { earlier }}\r\r\r"
  if not is_older {
    _ = desk.press(if is_worker_first { worker_keys } else { job_keys })
  }

  expect desk.press(if is_worker_first { job_keys } else { worker_keys }).contains("> OFFER")
  expect desk.press("w{later}\r\r\r").contains("Another worker has that name")
  _ = desk.press(escape)

  // Other letters still count, and so does how many there are.
  expect desk.press("w{later}{second}\r{later}{second}, {second}k{second}e\r\r")
    .contains("unqualified")
}

test "a qualification that's typed two ways is kept once, and an older job that has both is editable" {
  job = `{"add_job":{"title":"Gantry","skills":["vinç","vi\u0307nç"],"hours":8}}`
  var desk = Desk.from_lines([`{"start_day":"2027-01-06"}`, job], before: [])
  expect desk.press("2wIşık\ryıkama, VINÇ, YIKAMA\r\r").contains("Işık 0.00 yıkama, vinç\n")
  expect desk.press("1a").contains("Işık 8.00 accepted +8")
  expect desk.press("\r 2\r\r\r\r").contains("Gantry 2")
  expect desk.app.form is none
}
