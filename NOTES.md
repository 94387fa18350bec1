# Notes

## Open questions
None.

## Rules that must always hold
1. Nobody is offered a job ahead of an available, qualified worker with fewer charged hours. Ties go to whoever has waited longest. A member who is in the hall and hasn't had their turn at the job is available.
2. My hours are my starting figure plus what the hall's settings charge for my entries, plus any raises after a long leave, no more and no less. A no-show and show-up hours are charged whatever the settings.
3. Correcting an old entry adjusts my hours exactly, and nobody else's. It never rewrites who actually worked.
4. Nobody is sent to a job that's full or cancelled, that they aren't qualified for, or while they're out on another.
5. If I was passed over, the sheet says why.
6. What the board shows has been saved. A crash or a full disk loses none of it.
7. Coming back to the hall with `b`, retiring and reinstating change nobody's hours or wait, and nothing about who worked.
8. Records that are already saved open with the same marks and hours, and their closed days print as before, apart from a renamed job's title.
9. If I'm stood down, I have the hours and the wait that I'd have without that acceptance, apart from show-up hours.
10. Recording a no-show changes nobody's hours or wait, and no job ever has more workers than places, even after an undo.
11. A cancellation or a gang's hours is saved for all of its workers or for none, even through a crash.
12. Ending a leave never lowers my hours, and never raises them past the newcomer's figure.
13. Ending a leave changes nobody's wait, and nobody else's hours.
14. Correcting my refusal to an excuse never takes me out of line for another job.
15. Nobody's hours are ever below 0.

## Other rules
- Each job has one offer at a time. A worker who is first for several jobs holds them all, and the dispatcher marks them in any order.
- A worker needs all of a job's qualifications, and is asked about each job at most once.
- A refusal is for that job alone. Accepting, or being absent or excused, takes a worker out of line for the day's other jobs until they're marked as back, unless the excuse was a refusal that's been corrected.
- An absence or an excuse may be entered ahead of the worker's turn only if the hall doesn't charge for it. It can't later be corrected into something that's charged.
- Marking a worker back withdraws each absence and excuse that was entered in advance for them that day, corrected or not. They're in line for those jobs by their hours and wait, and the cells can be marked again. Marked out again, they're away for every job.
- A return that was saved before coming back withdrew anything leaves its advance mark standing, so that job can go past the member. Marking them out and back withdraws it, unless their latest entry is a refusal or was stood down.
- A mark made in the worker's turn ends that job for them, even if they come back. Answers that others gave meanwhile stand, and a full job stays full.
- A withdrawn mark leaves its cell, so it can't be corrected, and correcting that cell corrects any later answer. It keeps its row on the sheet, which says that the worker came back, and its line in their history. Undo still takes it back if it's the day's latest mark.
- A charge is the hours of the job that was offered. It stays if the job is then called off, unless it's corrected.
- A no-show keeps the hours and the wait that they had, and their place is offered to the first in line. They're never offered that job again, and are away for the others, as a no-show, until they're marked back.
- Someone who was marked back before their no-show was recorded stays in the hall, or on the job that they've taken since. If they aren't there, `b` marks them out.
- `b` is refused for someone whose latest entry was stood down, as it is after a refusal. If they go home, they're marked absent or excused for another job.
- Cancelling a job needs a reason, and show-up hours from 0 to the job's. Everyone who was sent is stood down, even if they're back, and is charged those in place of their entry's hours, corrected or not.
- Those who were out on a cancelled job are back in the hall at once. Anyone who has since taken another job, or been marked absent or excused, stays as they are. Its refusals, absences, excuses and no-shows keep their charges, and answers to other jobs stand.
- A cancelled job stays on the board, with no offers or unfilled places. It can't be marked, edited or cancelled again, but its entries can be corrected.
- A gang's hours correct the selected worker, and everyone else who worked that job and whose entry has the same hours, retired or not. Each gets an ordinary correction. No-shows, other marks and the job's posted hours are left alone, and hours that change nothing are refused.
- Until the hall changes them, the day's first refusal and each absence are charged, excuses are free, and a newcomer starts at the average.
- A day's first mark fixes its charges. New ones start with the next day, and a correction is charged by its own day's.
- The open day's marks can be taken back, latest first, and the sheet lists each one that was. Once the next day is started, they can only be corrected.
- A no-show or a cancellation counts as the day's latest mark, and is taken back whole. That's refused if it would overfill the job, or if an entry that it changed has been corrected since. An earlier correction doesn't stop it, and a return made meanwhile stands.
- Cancelling a job isn't a first mark, so it neither fixes the day's charges nor stops hours from being carried over.
- A refusal can't be corrected into work, or work into a refusal. A no-show's or a stood-down entry's hours can be corrected, but no correction turns either into another mark, or another mark into one of them.
- Correcting an entry charges that worker's whole day again, so excusing a first refusal makes the second one count.
- Correcting a refusal to an excuse leaves the worker where they were: in the hall, away or working, even if later marks are then taken back. If they go home, `b` marks them out. If it becomes an absence, then or later, it takes them out of the hall as any absence does.
- A refusal that an older version corrected to an excuse still counts as leaving the hall, until the worker is marked back.
- A correction needs a reason. It's shown on the sheet of the day that it was made and of the day that it corrects. A mark that has been corrected can't be taken back.
- On the sheet, Before is a worker's hours when the day was started or when they joined. The charges and amounts beside their name lead from there to After.
- A plain SENT row gives the first charge, and its corrections are listed below. Only the row of a no-show, or of someone who was stood down, gives what they were charged in the end. It says which of those they were, and if the day's corrections changed the charge, it gives the figure before them too, so that nothing is counted twice.
- A job's heading doesn't count no-shows as sent, and a cancelled job's gives the reason.
- A sheet calls each job by one title throughout, the one in its heading, even on a day that was closed by an older version.
- The standings, a worker's history and the list of corrections say "no-show" or "stood down".
- A correction doesn't change the figure that any newcomer was given. A starting figure has a correction of its own.
- Hours from an old board can be typed in until the hall's first mark. After that the settings decide, going by the workers who aren't on leave or retired, or 0 if there are none. An average is rounded to a hundredth, with halves up.
- A wait counts from the last job that the worker accepted and wasn't stood down from, or from joining if there's been none. A refusal doesn't restart it, even if it's charged.
- Among workers who have never had a job, the one who was added first has waited longest.
- Once a job has a mark, even a withdrawn one, its hours and qualifications are fixed, and it can't have fewer places than the workers who were sent.
- Each day's date is after the last. A day only closes when the dispatcher starts the next, and the board warns when the calendar has moved on, or while the open day is ahead of it.
- An otherwise allowed date that's after the calendar's is asked about first, with how many days ahead it is. For a new day, the question also gives any unfilled places, and says that closing is final. Only `y` goes ahead. Any other key returns to the form and saves nothing, except that an Alt key does nothing, and Ctrl-C and Ctrl-Z still quit and suspend.
- Workers are put on leave or retired, and never removed. Two can't have the same name, even if one is retired, and case and extra or unseen spaces don't count in names or qualifications.
- Saved members whose names only match now that I, i, İ and ı are one letter stay separate. An edit that leaves a name as it is isn't refused for it.
- A qualification is shown in lower case, and once however many ways it was typed. Retyping one of a job's with another kind of i leaves it as it was, so that isn't refused for an answered job.
- For the rest of the day on which they're retired, a worker is treated as on leave, with "retired" as the reason, and their marks stand. From the next day they have no row on the board, under any job on the sheet, or in its standings.
- The Workers screen still lists a retired worker, marked as retired. Their history can be read and their old entries corrected, and such a correction is listed on the sheets as usual.
- Reinstating takes effect at once, with the hours, wait and leave that the worker has. If they began the day off the board, its standings say "reinstated", since the jobs that were answered before then have no row for them.
- When a leave of 14 days or more ends, a member with fewer hours than a newcomer would get just before then is raised to that figure, at once. Later changes to the settings or to others' hours don't alter the raise, and `u` doesn't take it back. Reinstating and `b` raise nobody.
- A leave runs from the date of the board's day on which it began, as `d` last left it, to that of the day on which it ends. Each leave counts by itself, and editing, retiring or reinstating the member doesn't restart it.
- A leave's length is judged once, as it ends. A raise stands if `d` then makes the leave shorter than 14 days, and a later date doesn't bring one. A raise that shouldn't have been made can be offset by correcting the member's starting figure.
- A raise isn't worked out again if the member's own earlier hours are corrected. The correction moves their hours by exactly its own amount, so they can end up above or below the figure that they were raised to.
- A retired member whose leave is ended is raised to that day's figure, and the sheet lists it even if they have no row. To use the figure of the day that they return, reinstate them and end the leave then.
- A raise is in the message after `l`, in the member's history and in a list of its own on that day's sheet, as "back from leave". A leave that ends without one isn't listed.
- A leave whose end was saved before there were raises gets none. One that was still running counts from the day that it began.
- Hours never start again, as at the end of a quarter.
- Hours have two decimal places, and a typed figure is from 0 to 1,000,000. Only a corrected starting figure can be lower, as far as minus the total of that member's raises, which stay in their history.
- Only one window can have a hall's records open. A last journal line that's cut short or has zeros in it, as a crash can leave it, is dropped, and the board warns of that when it opens. Any other line that can't be read, or that breaks the rules, stops the program from starting.
- The journal has no checksums, so a changed digit, or whole lines lost from its end, changes the hours with no warning.
- A change that couldn't be saved is taken off the board. If the disk also fails to remove its line, no more changes are accepted until the program is started again, and then that change is back.
