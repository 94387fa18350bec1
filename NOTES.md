# Notes

## Open questions
None.

## Rules that must always hold
1. Nobody is offered a job ahead of an available, qualified worker with fewer charged hours. Ties go to whoever has waited longest. A member who is in the hall and hasn't had their turn at the job is available.
2. My hours are my starting figure plus what the hall's settings charge for my entries, plus any raises after a long leave, no more and no less. A no-show and show-up hours are charged whatever the settings.
3. Correcting an old entry adjusts my hours exactly, and nobody else's. It never rewrites who actually worked.
4. Nobody is sent to a job that's full or cancelled, that they aren't qualified for, or while they're out on another.
5. If I was passed over, the sheet says why.
6. What the board shows has been saved. A crash or a full disk loses none of it.
7. Coming back to the hall with `b`, retiring and reinstating change nobody's hours or wait, and nothing about who worked.
8. Records that are already saved open with the same marks and hours, and their closed days print as before, apart from a renamed job's title.
9. If I'm stood down, I have the hours and the wait that I'd have without that acceptance, apart from show-up hours.
10. Recording a no-show changes nobody's hours or wait, and no job ever has more workers than places, even after an undo.
11. A cancellation or a gang's hours is saved for all of its workers or for none, even through a crash.
12. Ending a leave never lowers my hours, and never raises them past the newcomer's figure.
13. Ending a leave changes nobody's wait, and nobody else's hours.
14. Correcting my refusal to an excuse never takes me out of line for another job.
15. Nobody's hours are ever below 0.

## Other rules
**Marks**
- Each job has one offer at a time, and a worker needs all of its qualifications. One who is first for several jobs holds them all, and the dispatcher marks them in any order.
- A mark made in the worker's turn ends that job for them. A refusal is for that job alone, but any other mark, or a no-show, takes them out of line for the day's other jobs until they're marked back.
- An absence or an excuse may be entered ahead of the worker's turn only if the hall doesn't charge for it, and it can't be corrected into something that's charged.
- Marking a worker back withdraws that day's advance marks, corrected or not. Answers that others gave meanwhile stand, and a full job stays full. Marked out again, they're away for every job.
- A withdrawn mark leaves its cell, so it can't be corrected. It stays on the sheet and in the history, still fixes its job's terms, and can be taken back.
- An advance mark that an older version's return left standing is withdrawn by marking the member out and back. `b` is refused for anyone whose latest entry is a refusal or was stood down, so if they go home, they're marked absent or excused for another job.
- An undo is refused if it would overfill the job, if the mark has been corrected, or if an entry has been corrected since the no-show or the cancellation that changed it.

**Charges**
- A charge is the hours of the job that was offered, and stays if the job is called off. A job can't have fewer places than the workers who were sent.
- The hall may charge no refusals, the day's first or all, and may let off those of short jobs. A newcomer may start at the average, the lowest, the highest or a fixed figure. At first, the day's first refusal and each absence are charged, excuses are free, and a newcomer starts at the average, or at 0 if there's nobody to go by.
- A day's first mark fixes its charges, for its corrections too, and new ones start with the next day. A cancellation isn't a first mark, for this or for typing in hours.
- Hours have two decimal places, and never start again, as at the end of a quarter. A typed figure is from 0 to 1,000,000, apart from a starting figure that offsets a raise.

**No-shows and cancellations**
- Someone who was marked back before their no-show was recorded stays in the hall, or on the job that they've taken since.
- Show-up hours go from 0 to the job's. Everyone who was sent is charged those in place of their entry's hours, even if they're back or were corrected. They're in the hall at once, unless a later mark has taken them out. The job's other entries, no-shows included, and answers to other jobs stand.
- A cancelled job stays on the board, with no offers or unfilled places. It can't be marked, edited or cancelled again, but its entries can be corrected.

**Corrections**
- A correction needs a reason, and has to change something. Work, a no-show and a stood-down entry can only have their hours corrected, and no other mark can become one of them.
- Correcting an entry charges that worker's whole day again, so excusing a first refusal makes the second one count.
- A refusal that becomes an absence, even after being excused, takes the worker out of the hall as any absence does.
- A gang's hours are an ordinary correction for each of the gang, retired or not. No-shows and the job's posted hours are left alone.
- A newcomer's figure or a raise is never worked out again, whatever later happens to the settings, the dates or anyone's hours. A leave's length is judged once, as it ends.

**Leave and retirement**
- A leave runs from the date of the board's day on which it began, as `d` last left it, to that of the day on which it ends. Each leave counts by itself, even one that an older version began, and editing, retiring or reinstating the member doesn't restart it.
- A raise takes effect at once, and its figure leaves out the member's own hours. It's in the message, the history and that day's sheet as "back from leave", even for a retired member. A leave that ends without one isn't listed.
- Workers are never removed. One who is retired is passed over as "retired" for the rest of that day, and their marks stand. From the next day they have no row on the board or the sheet, but they stay on the Workers screen, and their old entries can be corrected.
- Reinstating takes effect at once, and doesn't end a leave. If the worker began the day off the board, its standings say "reinstated".

**The sheet**
- Before is a worker's hours when the day was started or when they joined. The charges and amounts beside their name lead from there to After.
- A plain SENT row gives the first charge, and its corrections are listed below. The row of a no-show, or of someone who was stood down, says which they were, and gives the charge both before the day's corrections and in the end. The standings, the history and the corrections say "no-show" or "stood down" too.
- A job has one title throughout, the one in its heading. The heading doesn't count no-shows as sent, and gives the reason for a cancellation.
- A sheet lists whatever was taken back. A correction is on the sheets of the day that it was made and the day that it corrects.

**Dates, names and records**
- A day only closes when the dispatcher starts the next. The board warns when the calendar has moved on, or while the open day is ahead of it.
- The question about a date that's after the calendar's says how many days ahead it is. For a new day, it also gives any unfilled places, and says that closing is final. Only `y` goes ahead. Any other key returns to the form, except an Alt key, Ctrl-C and Ctrl-Z.
- A retired worker's name stays taken, and extra or unseen spaces don't count in names or qualifications. Saved names that only match by today's rules stay separate, and an edit that leaves a name as it is isn't refused for it.
- A name is shown as it was typed. A qualification is shown in lower case, and once however many ways it was typed. Retyping one of a job's with another kind of i leaves it as it was.
- Only one window can have a hall's records open. A last journal line that's cut short or has zeros in it is dropped, with a warning. Any other line that can't be read, or that breaks the rules, stops the program from starting.
- A change that couldn't be saved is taken off the board. If the disk also fails to remove its line, no more changes are accepted until the program is started again, and then that change is back.
