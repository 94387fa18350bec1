# Reviews

## 2027-01-07, of 837b50f
I typed into the built program on a terminal. I tried raises with corrections, retirement and `d`; odd names, qualifications and figures; pasted text and small screens; a second window, a linked folder, a full disk and a hangup; a journal that was cut, zeroed, doubled, replaced or removed; and 2,000 workers over five years. In 25 runs of 700 random actions nothing crashed, and on their 410 sheets each member's Before was the previous day's After.

### Bugs
1. **A mistaken raise can't be offset if it's more than the member's starting figure.** That's any raise, for a member who started at 0.
   - Input, in a new folder: change the date to 2026-12-01 with `d`. Add Ann and Bo with 0 hours, and put Ann on leave. Add a job of 8 hours, which Bo accepts. Start the next day as 2026-12-15, a slip for 2026-12-05, and end Ann's leave: she gets +8. Put the date right with `d`. On the Workers screen, press `c` on Ann, and enter -8 with a reason.
   - Right answer: Ann can be brought back to 0.00, since her leave lasted 4 days. NOTES.md says "A raise that shouldn't have been made can be offset by correcting the member's starting figure."
   - What it did: "Hours: hours go from 0 to 1,000,000." Her figure is 0 already, she has no entry to correct, and `u` doesn't take a raise back, so she keeps 8.00 for good.
2. **Paging back to an old sheet takes minutes on a large hall.**
   - Input: 2,000 workers and five years of 250 marks a day, the size that README.md gives. Press `3`, then `[` 60 times without waiting, as when it's held down, and then `p`.
   - Right answer: that day's sheet in a few seconds. Pressing `[` 60 times on the board and then `3` and `p` takes 2 s.
   - What it did: took 128 s. A single sheet can also take longer than README.md's "two or three seconds", and so can starting. With ten leaves a day, each took 3.8 s with plain names, 6.7 s with names such as "José Muñoz 12", and 12 s with Greek ones.
3. **Case counts in Turkish names and qualifications, so a qualified member is passed over.**
   - Input, in a new folder: add Işık, qualified as `vinç`, with 0 hours. Add IŞIK, qualified as `VİNÇ`, with 50. Add a job that needs `VİNÇ`, and press `a`.
   - Right answer: the second name is refused, and Işık is offered the job. NOTES.md says that case doesn't count in names or qualifications.
   - What it did: took both names, and sent IŞIK. The sheet says of Işık "Passed over: not qualified (needs vi̇nç)", while the Workers screen shows Işık qualified as "vinç".

### For the owner to decide
I saw each of these. They look deliberate, or are gaps that README.md or NOTES.md names, but they could hurt a member.
- **Excusing a refusal on the open day also sends the member out of the hall.** In the sample, press `r` for Bo and correct it to excused. The message is only "-8 hours, now 112.00", but he's now away for Lines until someone presses `b`.
- **`l` can make a final raise when the screen doesn't show a leave.** The Workers screen has no "(on leave)" for a retired member, or for a name of about 30 letters, whose row is only dimmed. With Eli retired during a 14-day leave, `l` raised him by 18.64 with no question.
- **Correcting an entry from before a raise undoes part of the evening up.** Eli was raised to 118.64. Excusing his absence of 2027-01-05 then left him on 114.64. Had it been excused before the raise, he'd have 118.64.
- **A ship that's cancelled after its day was closed still costs the gang their wait.** `g` with 0 hours gives back the hours, but they're still shown as having worked it, and wait from that day.
- **Damage to the journal can go unannounced.** With Eli's 96.00 changed to 16.00, the board opened with him on 20.00. An emptied journal opened as a new hall. If the journal is removed while the board is open, the advice is to "quit and start again", which gives up the only copy left.
- **A return that an older version saved still loses the member that job.** Hana, on 116.00 and back in the hall, stayed excused for Pier 7 lashing, which was offered to Fatou on 116.50.
- **Only a plain comma separates qualifications.** `crane，lasher`, with the wide comma of a Chinese keyboard, reads as two on the Workers screen, but its member is passed over for a crane job.

## 2027-01-07, a second review, of a85bfd8
The code is as it was for the review above, so its bugs stand, and I looked elsewhere. On a terminal I tried editing keys, Alt and Ctrl keys and Ctrl-Z; jobs that were renamed or corrected after their marks; undos after a return; a whole hall on leave; more ways to type hours, counts, dates and names; ten time zones; and a journal that's a link, or has Windows line ends or a byte order mark. With 2,000 workers and five years, 200 scrolling keys took under a second on each screen, even with Greek names or a sheet of 46,000 lines. In 30 runs of 1,500 random keys, clicks and resizes nothing crashed, and the records opened again each time.

### Bugs
Each starts from a fresh copy of the sample hall.

1. **An Alt key in a form throws the form away, and what's being typed then changes the records.** Alt-Backspace usually deletes a word, and Alt-B goes back one.
   - Input: put Eli on leave, and start 2027-01-20. On the Workers screen, with Eli still selected, press `w`, type `Maria Gonzales`, press Alt-Backspace (the bytes 1b 7f), and type `Gonzalez`.
   - Right answer: the form stays open, and nothing is saved yet. With Ctrl-W in place of Alt-Backspace, the name becomes Maria Gonzalez. The form says only that Esc cancels it.
   - What it did: closed the form, and took the `l` of Gonzalez as a command. That ended Eli's leave and raised him from 100.00 to 118.64, which `u` doesn't take back. The next letter cleared the message.
   - One key is enough. Press `a`, press `c` on Bo's cell, type a reason, and press Alt-B (1b 62). The correction was lost, and Bo was saved as back in the hall, and put in line for Lines while he was out on Pier 7 lashing.
2. **After a job is renamed, the sheet's reason for passing someone over names a job that isn't on it, or the wrong one.**
   - Input: Eli and Dev accept Lines. Add Sweep, with no qualifications, and Bo accepts it. Rename Lines to Berth 3, and press `p`. Then rename Sweep to Lines, as when two titles were mixed up, start the next day, and print 2027-01-06.
   - Right answer: "Passed over: already sent to Berth 3" for Eli and Dev both times, since that's the job's name everywhere else on the sheet. The sheet is there to tell a member why they were passed over.
   - What it did: said "already sent to Lines" both times. The first sheet has no job of that name. The second, which is final, says under Lines that Eli and Dev were already sent to Lines, though only Bo was.
3. **The row where a worker was sent doesn't give what they were charged in the end, unless they were a no-show or stood down.**
   - Input: Bo and Hana accept Pier 7 lashing. Press `g` on Hana's cell, give 10 hours and a reason, and press `p`.
   - Right answer: each row gives both 8 and 10. NOTES.md says that the row gives "what they were charged in the end", and the figure before the day's corrections too. If that's meant only for no-shows and those stood down, it's NOTES.md that's wrong.
   - What it did: "SENT, charged 8." Recording Hana as a no-show then added "Corrected below, to 10 in the end" to her row alone. The list of corrections and the standings were right.

### For the owner to decide
I saw each of these, in the sample hall unless it says otherwise. They follow the rules as written, but they could hurt a member.
- **After a shutdown, the order in which leaves are ended sets everyone's hours for good.** I put all eight on leave for 14 days. With Gus brought back first, Eli went from 100.00 to 128.00, and everyone ended between 128 and 130. With Eli first, he kept 100.00. A newcomer who was added while all were on leave started at 0.00.
- **A late arrival can be sent to two jobs at once.** Eli accepted Lines and was recorded as a no-show. When he turned up I pressed `b`, and then `u` to give him his place back. The return stood, so he held his place on Lines and was offered Sweep too, and could accept it.
- **Refusing a ship that's then cancelled costs more than accepting it.** Bo refused Pier 7 lashing, and kept all 8 hours when it was cancelled. Hana and Fatou got the 2 show-up hours, and both went ahead of him. Each such refusal has to be corrected by hand.
- **Some unseen characters still count.** In a new hall, a member qualified as `crane` followed by U+200C, the half-space of a Persian keyboard, was unqualified for a crane job, though the Workers screen shows "crane". With U+200C or U+200D in the name, a second Ann Okafor could be added to the sample.
