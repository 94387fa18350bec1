# Hiring Hall Hours Board
A dispatcher's board for the terminal. It offers dock work to the qualified people with the fewest hours, and prints a sheet with the reason for every person passed over.

```
                        Pier 7 lashi… Reefer yard   Gantry 1      Lines
                        8h lasher     6h forklift   10h crane     2h
Worker           Hours  1/2 sent      0/1 sent      0/1 sent      0/2 sent
──────────────────────────────────────────────────────────────────────────
Eli Brandt      100.00  unqualified   unqualified   unqualified   > OFFER
Dev Patel       108.00  unqualified   > OFFER       unqualified     #2
Fatou Sow       116.50  > OFFER         #2          unqualified     #3
Ann Okafor      120.00    #2          unqualified   > OFFER         #4
Bo Lindqvist    120.00  accepted +8   unqualified   unqualified   working
Hana Mori       124.00  refused +8    unqualified   unqualified     #5
```

## Running it
Build it, and try it on a copy of the sample hall. Press `a` and then `r` to get the board above.

    stet build
    cp -r sample tmp/demo
    tmp/main tmp/demo

For your own hall, name a new folder, or name none to use hall-records. Press `s` for the hall's settings, `w` for each worker and `j` for each of the morning's jobs. Every change is saved at once in the folder's journal.jsonl, which is the one file to back up.

| Key | On the board |
|-|-|
| `a` `r` `x` `e` | Mark the cell accepted, refused, absent or excused. The cursor goes on to the next offer |
| arrows, Tab | Move, or jump to the next job's offer. The line below the board explains the cell |
| `o` | This worker accepted and never turned up. They keep the hours, and their place is offered again |
| `k` | Cancel this job, with show-up hours and a reason. Everyone who was sent is stood down |
| `u` | Take back the open day's latest mark, no-show or cancellation |
| `b` | This worker is back in the hall, which withdraws their advance marks, or is out |
| `j`, Enter | Add a job, or edit this one. With 0 workers it's called off |
| `n`, `d` | Close the day and start the next, or change the open day's date. A date that's after the calendar's needs a `y` |
| `[` `]` `t` | Look at an earlier day, a later one or the open one |
| `c`, `h` | Correct this entry, or see how this worker's hours add up |
| `g` | Correct the hours of this worker, and of everyone else who worked the job and has the same hours for it |
| `p` | Save the day's sheet as sheet-DATE.txt in the folder, ready to print |
| `1` `2` `3`, `q` | Show the board, the workers or the sheet, or quit |

Esc cancels a form. Alt-B and Alt-F move over a word in one, Alt-Backspace and Alt-D delete one, and Alt keys do nothing else. A terminal sends an Alt key as Esc and then that key, so Esc and a key that arrive within a twentieth of a second of each other are taken as one Alt key, and the Esc doesn't cancel. Two Escs are always two, so Alt-Esc does cancel.

A closed day can't be reopened or given another date, and every later day has to be dated after it. `o` and `k` only work on the open day, so once it's closed, all that can be done about a no-show or a cancelled ship is to correct the hours, with `c` or `g`.

Correcting a refusal to an excuse leaves the worker where they were. If they then go home, `b` marks them out.

On the Workers screen, `l` puts the selected worker on leave or brings them back, and `r` retires or reinstates them.

When a leave of 14 days or more ends, a member who has fewer hours than a newcomer would get is raised to that figure, so that they don't have first pick for months. The leave runs from the date of the board's day on which it began to that of the day on which it ends, and the figure leaves out the member's own hours. The message, their history and that day's sheet give the amount, as "back from leave". The raise takes effect at once and is final: `u` doesn't take it back, and nor does putting them on leave again. Reinstating and `b` raise nobody. To offset a raise that was a mistake, press `c` on the Workers screen and lower the member's starting figure, which can go as far as minus the total of their raises.

Case doesn't count in names or qualifications. So that this holds in Turkish too, I, i, İ and ı all count as one letter. The limit is that two words which differ only in those, such as Sıla and Sila, are taken as the same: give the second member an initial or a book number. Names are shown as they were typed. If an older version saved both a member and one of the open day's jobs, those two are matched as they were then, until either is saved again with Enter.

The settings say which refusals count as hours (none, the first of the day or all, and not those of short jobs), whether absences and excuses do, and whether a newcomer starts at the average, the lowest, the highest or a fixed figure. [NOTES.md](NOTES.md) has the finer rules.

## What's proved
**Who gets a job**
- A job is offered to the qualified, available worker with the fewest hours, and a tie goes to the longest wait. Available means in the hall, not on leave or retired, and with no mark for that job other than a withdrawn one.
- A member who has each of a job's qualifications, spelled as the job has it, is qualified, whichever version saved them.
- Only the worker who holds the offer can accept or refuse, and the rules never turn down their answer. A job that's full or cancelled has no offer.
- An advance mark is an absence or an excuse that was entered before the job reached the worker. Coming back to the hall withdraws all of their advance marks for the day, and no other marks. So no offer goes past a qualified member with fewer hours who is in the hall and hasn't had their turn at the job.
- A wait counts from the last job that the worker accepted and wasn't stood down from, or else from their joining, even after an undo or a correction. No two workers have the same wait, so a tie has one winner.
- No job has more workers than places, even after an undo. A no-show doesn't count as one.
- Nobody answers a job while they're out on another, and nobody answers one twice unless the earlier mark was withdrawn. Once a job has a mark, its hours and qualifications are fixed.

**Hours**
- A worker's hours are their starting figure plus what each day's settings charge for their entries, plus their raises. They're never below 0.
- Work, a no-show and show-up hours are charged in full. An advance mark is never charged, and nobody is charged more than the hours of their entries.
- Everyone is charged by the same settings for a day, which are those in force at its first mark.
- A newcomer starts with the figure that the settings give, going by those who aren't on leave or retired. A figure can be typed instead, but only while nobody has an entry.
- Correcting an entry or a starting figure moves that worker's hours by exactly the difference that it makes, and is kept with its reason and that amount. It changes nobody's wait and nothing about who worked, or who was a no-show or stood down.
- A starting figure can be corrected to any other from minus the total of that member's raises up to 1,000,000, and to nothing else.
- Correcting a refusal to an excuse takes nobody out of line for any of the open day's jobs, and puts nobody in.
- Correcting a gang's hours makes one such correction for each worker who worked that job and has the same hours for it as the selected one, and for nobody else. If it's refused, nobody is corrected.

**No-shows and cancelled jobs**
- Anyone whose cell says accepted on the open day can be recorded as a no-show, and nobody else can. It changes nobody's hours or wait.
- Any of the open day's jobs can be cancelled, once, with show-up hours up to its own. It then has no offer, and can't be marked or edited.
- A cancellation stands down everyone whose cell for that job says accepted, and changes no other entry, so a no-show stays one. Each has the hours and the wait that they'd have without that acceptance, apart from the show-up hours.
- Taking back a no-show or a cancellation makes each entry that it changed an acceptance again, with the hours that it had. It's refused if one has been corrected since. That it leaves nobody out on two jobs isn't proved, but is checked every time.

**Back from leave**
- Any leave can be ended. After 14 days or more, by the board's dates, a member who has less than a newcomer would get just then is raised to that figure. The raise is kept with its day and its amount. Otherwise their hours stay as they were.
- Ending a leave never lowers the member's hours, and never raises them past the newcomer's figure. It changes nobody's wait, and nobody else's hours.
- Nothing restarts a leave while it lasts. No other change makes a raise, alters one or takes one back.

**What a change leaves alone**
- A worker's hours, wait and entries are only changed by their own mark, no-show, return, raise or correction, by cancelling their job or correcting their gang's hours, or by an undo. An undo takes back just the day's latest mark, no-show or cancellation.
- Starting a day keeps everyone's entries as they stood, and moves nobody's hours or wait.
- Coming back to the hall, retiring and reinstating change nobody's hours, wait or leave, and nothing about who worked. Nothing else retires or reinstates anyone.
- The open day's jobs and date are kept as they were entered, and no other change touches them.
- No change alters who worked on a closed day, its date, its jobs or the settings that it's charged by. A correction can still alter the hours that were charged.
- A change that's refused alters nothing.

**The sheet and the board**
- When a worker answers a job in their turn, everyone above them on the board has a mark for that job, or a "Passed over" row under it on the sheet. While the job has a place, so does everyone above the next in line.
- The reason and the hours in that row were true of that worker when they were passed over. If the reason names a job, it gives the latest title that the job had that day.
- A cell on the board only shows an offer to the worker who holds it, and any reason that it gives for leaving someone out is true. That every offer and reason is shown, and each place in line (#2, #3), are only tested.

**Saving**
- A change is only saved if the rules allow it, and only reported as made once its line has been written to the journal and synced. The journal is synced before it's first shown too.
- A form doesn't save a date that's after the calendar's without asking first, and a no saves nothing. Which keys mean yes and no is only tested.

## Where the proofs stop
- They're about the hall and the changes made to it. That a key or a form makes the change that was meant, and that the screen draws what the board holds, is only tested.
- They take names and qualifications as they were saved. That two ways of typing one count as the same, such as "Crane" and "crane" or "VİNÇ" and "vinç", is only tested.
- Records from older versions keep their old meaning. A return that was saved before coming back withdrew anything leaves its advance mark standing, a leave that ended before there were raises gets none, and a refusal that an older version corrected to an excuse counts as leaving the hall.
- They show that an answer to an offer, a no-show, a cancellation, the end of a leave and a new starting figure go through when they should. For other changes, such as an entry's correction or an undo, that's only tested.
- On the sheet, they cover just the "Passed over" rows, one answer at a time. Finding the day's changes in the journal, going through them all, undos included, and printing the right rows under the right names are only tested. So are the rows for answers, with their charges and ties.
- They show that the writes and syncs are made. That the journal then reads back as the same hall is only tested, on a simulated disk with errors, kills and power cuts, and by killing the built program. So is that a cancellation or a gang's hours, which is one line of the journal, survives a crash whole or not at all.
- They don't rule out the program stopping on an error of its own. Every change until then has been saved.

## What else is only tested
- Generated days are compared with a plain model: everyone's hours, the order of the line, the offers, which changes are refused, who is in a gang, each raise, and each row under each job on the sheet.
- That a closed day's sheet stays the same when names, hours or settings change later, apart from its list of later corrections. The rest of the sheet's wording, its lists of corrections and its standings, that a renamed job has one title throughout, that each member's figures on it add up, and that it fits the page.
- That an Alt key never closes a form or runs a command.
- That a raise is shown in the message, the history and the sheet.
- Who is on the board: that a retired worker has no row on it or on the sheet from the next day, and that everyone else does.
- That records from before coming back withdrew anything open with the same hours, and print the same sheet. That those from before there were raises keep their hours, and that a leave which is still running in them counts in full. That those with an excused refusal, or with a member who was passed over for a Turkish letter, keep their hours and their reasons.
- That an average's half is rounded up, that names are unique and that dates go forward. What the question about a date says, and that the board warns of a new day or of being ahead of the calendar.
- That the board goes back to what was saved when a change can't be, and that only one window can have the records open.
- That a journal with unreadable lines is either refused and left alone, or opened with a warning.

When the records are opened, each saved change is checked against the rules again. The lines have no checksum, so damage that turns one allowed change into another isn't noticed, and nor is a file that has lost whole lines from its end.

With 2,000 workers and five years of 250 marks a day, a mark takes a tenth or two of a second at most, and so does ending a leave, or a cancellation or a gang's hours, even for all 2,000. Starting and showing a sheet each take two or three seconds, since they go through the whole journal.
