# Notes

## Open questions
The spec is a short brief. This is the answer that the program gives today, for the hall to confirm.

- **What if the open day's records, saved before coming back withdrew anything, have someone back in the hall with an advance mark?** The mark stands, since saved records have to open with the same marks, and so the job can go past that member. Marking them out and back withdraws it, unless they've since refused a job. The alternative is to withdraw it on opening, which would change the sheet of a day that's over but not yet closed.

## Rules that must always hold
1. Nobody is offered a job ahead of an available, qualified worker with fewer charged hours. Ties go to whoever has waited longest. A member who is in the hall and hasn't had their turn at the job is available.
2. My hours are my starting figure plus what the hall's settings charge for my entries, no more and no less.
3. Correcting an old entry adjusts my hours exactly, and nobody else's. It never rewrites who actually worked.
4. Nobody is sent to a job that's full, that they aren't qualified for, or while they're out on another.
5. If I was passed over, the sheet says why.
6. What the board shows has been saved. A crash or a full disk loses none of it.
7. Coming back, retiring and reinstating change nobody's hours or wait, and nothing about who worked.
8. Records that are already saved open with the same marks and hours, and their closed days print as before.

## Other rules
- Each job has one offer at a time. A worker who is first for several jobs holds them all, and the dispatcher marks them in any order.
- A worker needs all of a job's qualifications, and is asked about each job at most once.
- A refusal is for that job alone. Accepting, or being absent or excused, takes a worker out of line for the day's other jobs until they're marked as back.
- An absence or an excuse may be entered ahead of the worker's turn only if the hall doesn't charge for it. It can't later be corrected into something that's charged.
- Marking a worker back withdraws each absence and excuse that was entered in advance for them that day, corrected or not. They're in line for those jobs by their hours and wait, and the cells can be marked again. Marked out again, they're away for every job.
- A mark made in the worker's turn ends that job for them, even if they come back. Answers that others gave meanwhile stand, and a full job stays full.
- A withdrawn mark leaves its cell, so it can't be corrected, and correcting that cell corrects any later answer. It keeps its row on the sheet, which says that the worker came back, and its line in their history. Undo still takes it back if it's the day's latest mark.
- A charge is the hours of the job that was offered. It stays if the job is then called off, unless it's corrected.
- Until the hall changes them, the day's first refusal and each absence are charged, excuses are free, and a newcomer starts at the average.
- A day's first mark fixes its charges. New ones start with the next day, and a correction is charged by its own day's.
- The open day's marks can be taken back, latest first, and the sheet lists each one that was. Once the next day is started, they can only be corrected.
- A refusal can't be corrected into work, or work into a refusal. Someone who accepted and never turned up has the job's hours corrected to 0, with the reason.
- Correcting an entry charges that worker's whole day again, so excusing a first refusal makes the second one count.
- A correction needs a reason. It's shown on the sheet of the day that it was made and of the day that it corrects. A mark that has been corrected can't be taken back.
- On the sheet, Before is a worker's hours when the day was started or when they joined. The charges and amounts beside their name lead from there to After.
- A correction doesn't change the figure that any newcomer was given. A starting figure has a correction of its own.
- Hours from an old board can be typed in until the hall's first mark. After that the settings decide, going by the workers who aren't on leave or retired, or 0 if there are none. An average is rounded to a hundredth, with halves up.
- A wait counts from the last job that the worker accepted, or from joining if there's been none. A refusal doesn't restart it, even if it's charged.
- Among workers who have never had a job, the one who was added first has waited longest.
- Once a job has a mark, even a withdrawn one, its hours and qualifications are fixed, and it can't have fewer places than the workers who were sent.
- Each day's date is after the last. A day only closes when the dispatcher starts the next, and the board warns when the calendar has moved on, or while the open day is ahead of it.
- An otherwise allowed date that's after the calendar's is asked about first, with how many days ahead it is. For a new day, the question also gives any unfilled places, and says that closing is final. Only `y` goes ahead. Any other key returns to the form and saves nothing, except that Ctrl-C and Ctrl-Z still quit and suspend.
- Workers are put on leave or retired, and never removed. Two can't have the same name, even if one is retired, and case and extra or unseen spaces don't count in names or qualifications.
- For the rest of the day on which they're retired, a worker is treated as on leave, with "retired" as the reason, and their marks stand. From the next day they have no row on the board, under any job on the sheet, or in its standings.
- The Workers screen still lists a retired worker, marked as retired. Their history can be read and their old entries corrected, and such a correction is listed on the sheets as usual.
- Reinstating takes effect at once, with the hours, wait and leave that the worker has. If they began the day off the board, its standings say "reinstated", since the jobs that were answered before then have no row for them.
- Hours never start again, as at the end of a quarter. Someone who comes back from leave keeps theirs, and so may stay first in line for a while.
- Hours have two decimal places, and a typed figure is from 0 to 1,000,000.
- Only one window can have a hall's records open. A last journal line that's cut short or has zeros in it, as a crash can leave it, is dropped, and the board warns of that when it opens. Any other line that can't be read, or that breaks the rules, stops the program from starting.
- The journal has no checksums, so a changed digit, or whole lines lost from its end, changes the hours with no warning.
- A change that couldn't be saved is taken off the board. If the disk also fails to remove its line, no more changes are accepted until the program is started again, and then that change is back.
