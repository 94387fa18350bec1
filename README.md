# Hiring Hall Hours Board
This program helps the dispatcher of a dockworkers' hall to share out work fairly. It offers each job to the qualified worker with the fewest hours, and prints a sheet that tells the members why anyone was passed over. It runs in a terminal.

## Try it
Build the program, and open a copy of the sample hall.

    stet build
    cp -r sample tmp/demo
    tmp/main tmp/demo

Bo holds the offer for Pier 7 lashing. Press `a` to say that he accepts, and then `r` to say that Hana, who is next, refuses. The board now has these rows.

```
                        Pier 7 lashi… Reefer yard   Gantry 1      Lines
                        8h lasher     6h forklift   10h crane     2h
Worker           Hours  1/2 sent      0/1 sent      0/1 sent      0/2 sent
────────────────────────────────────────────────────────────────────────────────
Eli Brandt      100.00  unqualified   unqualified   unqualified   > OFFER
Dev Patel       108.00  unqualified   > OFFER       unqualified     #2
Fatou Sow       116.50  > OFFER         #2          unqualified     #3
Ann Okafor      120.00    #2          unqualified   > OFFER         #4
Bo Lindqvist    120.00  accepted +8   unqualified   unqualified   working
Hana Mori       124.00  refused +8    unqualified   unqualified     #5
Gus Novak       128.00  unqualified   unqualified     #2            #6
Carmen Díaz     130.00  unqualified     #3            #3            #7
```

Press `p` to save the sheet as tmp/demo/sheet-2027-01-06.txt, and `q` to quit.

## Run a morning
For your own hall, name a new folder, or name none to use hall-records. The first time, press `s` to choose which refusals, absences and excuses are charged as hours, and what figure a newcomer starts with. Then press `w` to add each worker. You can type in their hours so far until the hall's first mark.

1. **Start the day** with `n`, if the board still shows an earlier one. That closes the earlier day for good.
2. **Add each job** with `j`, giving its qualifications, its hours and how many workers it needs.
3. **Ask the worker whose cell says OFFER.** Press `a` if they accept, `r` if they refuse, `x` if they're absent or `e` if they're excused. The board reorders, and the cursor goes on to the next offer.
4. **Go on until the jobs are filled.** Tab jumps to the next job's offer, the arrows move, and the text below the board explains the cell.
5. **Press `p` to save the sheet,** and print sheet-DATE.txt from the hall's folder.

Every change is saved at once in the folder's journal.jsonl, which is the one file to back up.

| Key | What it does on the board |
|-|-|
| `u` | It takes back the open day's latest mark, no-show or cancellation. |
| `b` | It marks this worker as back in the hall, or as out of it again. |
| `o` | It records a no-show, who keeps the hours. Their place is offered again. |
| `k` | It cancels this job, with show-up hours and a reason. Those who were sent are stood down. |
| Enter | It edits this job. With 0 workers, the job is called off. |
| `c`, `g` | They correct this entry, or the hours of all who worked the job with the same hours. |
| `h` | It shows how this worker's hours add up. |
| `d` | It changes the open day's date. |
| `[`, `]`, `t` | They show an earlier day, a later one or the open one. |
| `1`, `2`, `3` | They show the Board, Workers or Sheet screen. |

On the Workers screen, Enter edits a worker, `l` starts or ends their leave, `r` retires or reinstates them, and `c` corrects their starting figure. Esc cancels any form.

## What's proved
The compiler proves these rules. Records from older versions keep their old meaning, as the last section explains.

- **Offers.** A job is offered to the qualified, available worker with the fewest hours, and only they can accept or refuse it. A tie goes to the longest wait, counted from joining or from the last job that the worker accepted and wasn't stood down from. Coming back to the hall withdraws any absence or excuse that was entered in advance, so it doesn't cost the member their turn.
- **Places.** No job has more workers than places, even after an undo. Nobody answers a job while they're out on another. Once a job has a mark, its hours and qualifications are fixed.
- **Hours.** A worker's hours are their starting figure, plus what each day's settings charge for their entries, plus any raises after a leave. They're never below 0. A newcomer whose hours aren't typed in gets the figure that the settings give, going by those who aren't on leave or retired.
- **Corrections.** A correction moves a worker's hours by exactly the difference that it makes, and is kept with its reason. It changes nobody's wait, and nothing about who worked. Excusing a refusal takes nobody out of line.
- **No-shows and cancellations.** A no-show changes nobody's hours or wait. A worker who is stood down has the hours and the wait that they'd have without that job, apart from show-up hours. Taking either back restores the acceptances that it changed.
- **Leave.** When a leave of 14 days or more ends, a member who has fewer hours than a newcomer would get is raised to that figure. Ending a leave changes no other hours, and nobody's wait.
- **What's left alone.** A change only touches the hours, waits and entries of the workers that it's about, and one that's refused alters nothing. Nothing alters a closed day's date, jobs or settings, or who worked on it.
- **Reasons.** When a worker answers in their turn, everyone above them has a mark for that job, or a row under it that says "Passed over" with the hours and the reason that were true when they were passed. The board only shows an offer to its holder, and only gives true reasons.
- **Saving.** A change is only saved if the rules allow it, and is only reported as made once it has been written and synced. A form doesn't save a date that's after the calendar's without asking.

## What's only tested
- **The keys and screens** are only tested. That covers whether a key or a form makes the change that was meant, each message, who is on the board, and that it shows every offer, reason and place in line.
- **The rest of the sheet** is only tested, since the proofs cover just the "Passed over" rows, one answer at a time. Tests check that the day's changes are all gone through, that the rows are printed under the right names, that each member's figures add up, and that a closed day's sheet only gains its later corrections.
- **Reading the journal back** is only tested, with disk errors, kills, power cuts, damaged lines, a second window and records from older versions. So is that a cancellation or a gang's hours survives a crash whole or not at all.
- **Typed names and qualifications** are taken by the proofs as they were saved. That "Crane" matches "crane", and that names are unique, is only tested.
- **That an allowed change goes through** is proved for an answer to an offer, a no-show, a cancellation, the end of a leave and a starting figure. For the others, such as an undo, it's only tested. So are that dates go forward, and that an average's half is rounded up.
- **Generated days** are compared with a plain model, for their hours, offers, refused changes and rows on the sheet.

That taking back a no-show or a cancellation leaves nobody out on two jobs isn't proved, but is checked every time. The proofs don't rule out the program stopping on an error of its own, though every change until then has been saved.

## Finer points and limits
[NOTES.md](NOTES.md) has the rest of the hall's rules.

**Days and jobs**
- A closed day can't be reopened or given another date, and every later day has to be dated after it.
- `o` and `k` only work on the open day. After that you can only correct the hours, so a ship that's cancelled after its day closed still restarts the gang's wait.
- A refusal of a job that's then cancelled keeps its charge, unless you correct it.
- For a no-show who turns up, use `u` alone. After `b` and `u`, they're on the job and also in line for others.
- Correcting a refusal to an excuse leaves the worker where they were. If they then go home, `b` marks them out.

**Leave**
- A raise is final, and `u` doesn't take it back. To offset a mistaken one, lower the member's starting figure, which can go as far as minus the total of their raises.
- If the whole hall is on a long leave, the order of ending the leaves sets the hours.
- The Workers screen hides "(on leave)" for a retired member or a very long name, and `l` doesn't ask first.

**Typing**
- Case doesn't count in names or qualifications, and I, i, İ and ı count as one letter. So Sıla and Sila are the same name, and the second needs an initial or a book number.
- Only a plain comma separates qualifications, and the unseen characters U+200C and U+200D count as letters.
- In a form, Alt-B and Alt-F move over a word, and Alt-Backspace and Alt-D delete one. Alt keys do nothing else, except that Alt-Esc cancels a form. Esc and another key within a twentieth of a second are read as an Alt key.

**The journal**
- It has no checksums. Damage that turns one allowed change into another isn't noticed, and nor are whole lines that are lost from its end.
- An emptied or removed journal opens as a new hall, and a blank line at its end counts as damage.
- In records from older versions, a return leaves its advance mark standing, the end of a leave has no raise, and an excused refusal counts as leaving the hall. If an older version saved both a member and a job, I, i, İ and ı are matched as they were then, until either is saved again with Enter.

**Speed**
- With 2,000 workers and five years of 250 marks a day, a mark takes a tenth or two of a second at most. So does ending a leave, a cancellation or a gang's hours.
- Starting and showing a sheet go through the whole journal. On that hall each takes two or three seconds, but they can take much longer. With ten leaves a day, each took about 5 s, or about 20 s with Greek names.
- To reach an old sheet, page back on the board, since the Sheet screen writes each day's sheet on the way.
