# Hiring Hall Hours Board
A dispatcher's board for the terminal. It offers dock work to the qualified people with the fewest hours, and prints a sheet with the reason for every person passed over.

```
                        Pier 7 lashi… Reefer yard   Gantry 1      Lines
                        8h lasher     6h forklift   10h crane     2h
Worker           Hours  1/2 sent      0/1 sent      0/1 sent      0/2 sent
──────────────────────────────────────────────────────────────────────────
Eli Brandt      100.00  unqualified   unqualified   unqualified   > OFFER
Dev Patel       108.00  unqualified   > OFFER       unqualified     #2
Fatou Sow       116.50  > OFFER         #2          unqualified     #3
Ann Okafor      120.00    #2          unqualified   > OFFER         #4
Bo Lindqvist    120.00  accepted +8   unqualified   unqualified   working
Hana Mori       124.00  refused +8    unqualified   unqualified     #5
```

## Running it
Build it, and try it on a copy of the sample hall. Press `a` and then `r` to get the board above.

    stet build
    cp -r sample tmp/demo
    tmp/main tmp/demo

For your own hall, name a new folder, or name none to use hall-records. Press `s` for the hall's settings, `w` for each worker and `j` for each of the morning's jobs. Every change is saved at once in the folder's journal.jsonl, which is the one file to back up.

| Key | On the board |
|-|-|
| `a` `r` `x` `e` | Mark the cell accepted, refused, absent or excused. The cursor goes on to the next offer |
| arrows, Tab | Move, or jump to the next job's offer. The line below the board explains the cell |
| `u` | Take back the open day's latest mark |
| `b` | This worker is back in the hall, or is out again |
| `j`, Enter | Add a job, or edit this one. With 0 workers it's called off |
| `n`, `d` | Close the day and start the next, or change the open day's date |
| `[` `]` `t` | Look at an earlier day, a later one or the open one |
| `c`, `h` | Correct this entry, or see how this worker's hours add up |
| `p` | Save the day's sheet as sheet-DATE.txt in the folder, ready to print |
| `1` `2` `3`, `q` | Show the board, the workers or the sheet, or quit |

The settings say which refusals count as hours (none, the first of the day or all, and not those of short jobs), whether absences and excuses do, and whether a newcomer starts at the average, the lowest, the highest or a fixed figure. [NOTES.md](NOTES.md) has the finer rules.

## What's proved
- A job is only offered to, accepted by or refused by a worker who is qualified and available, while it has a place, and when no other such worker has fewer hours, or the same hours and a longer wait. The rules never turn down an answer from the worker who holds the offer.
- A worker's hours are their starting figure plus what each day's settings charge for their entries. Work is charged in full, and nobody is charged more than the hours of their entries.
- Correcting an entry moves that worker's hours by exactly the difference that it makes to that day's charge. It changes nobody else's card, nobody's wait and nothing about who worked.
- No change of any kind alters who worked on a closed day, and a change that's refused alters nothing.
- A change is only reported as made once the journal has been synced.

## What's only tested
- That the wait is counted from the right job, that undo restores the board, and that the sheet lists everyone who was passed over. Generated days are compared with a plain model for those.
- A newcomer's figure, when new settings start, the sheet's wording, the forms, the screens and the keys.
- Reading the journal back, including after a kill, a power cut or a full disk.

With 2,000 workers and five years of 250 marks a day, a mark takes about a tenth of a second at most. Starting and showing a sheet each take about two seconds, since they go through the whole journal.
