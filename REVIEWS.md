# Reviews

## 2027-01-07, of 837b50f
I typed into the built program on a terminal. I tried raises with corrections, retirement and `d`; odd names, qualifications and figures; pasted text and small screens; a second window, a linked folder, a full disk and a hangup; a journal that was cut, zeroed, doubled, replaced or removed; and 2,000 workers over five years. In 25 runs of 700 random actions nothing crashed, and on their 410 sheets each member's Before was the previous day's After.

### Bugs
1. **A mistaken raise can't be offset if it's more than the member's starting figure.** That's any raise, for a member who started at 0.
   - Input, in a new folder: change the date to 2026-12-01 with `d`. Add Ann and Bo with 0 hours, and put Ann on leave. Add a job of 8 hours, which Bo accepts. Start the next day as 2026-12-15, a slip for 2026-12-05, and end Ann's leave: she gets +8. Put the date right with `d`. On the Workers screen, press `c` on Ann, and enter -8 with a reason.
   - Right answer: Ann can be brought back to 0.00, since her leave lasted 4 days. NOTES.md says "A raise that shouldn't have been made can be offset by correcting the member's starting figure."
   - What it did: "Hours: hours go from 0 to 1,000,000." Her figure is 0 already, she has no entry to correct, and `u` doesn't take a raise back, so she keeps 8.00 for good.
2. **Paging back to an old sheet takes minutes on a large hall.**
   - Input: 2,000 workers and five years of 250 marks a day, the size that README.md gives. Press `3`, then `[` 60 times without waiting, as when it's held down, and then `p`.
   - Right answer: that day's sheet in a few seconds. Pressing `[` 60 times on the board and then `3` and `p` takes 2 s.
   - What it did: took 128 s. A single sheet can also take longer than README.md's "two or three seconds", and so can starting. With ten leaves a day, each took 3.8 s with plain names, 6.7 s with names such as "José Muñoz 12", and 12 s with Greek ones.
3. **Case counts in Turkish names and qualifications, so a qualified member is passed over.**
   - Input, in a new folder: add Işık, qualified as `vinç`, with 0 hours. Add IŞIK, qualified as `VİNÇ`, with 50. Add a job that needs `VİNÇ`, and press `a`.
   - Right answer: the second name is refused, and Işık is offered the job. NOTES.md says that case doesn't count in names or qualifications.
   - What it did: took both names, and sent IŞIK. The sheet says of Işık "Passed over: not qualified (needs vi̇nç)", while the Workers screen shows Işık qualified as "vinç".

### For the owner to decide
I saw each of these. They look deliberate, or are gaps that README.md or NOTES.md names, but they could hurt a member.
- **Excusing a refusal on the open day also sends the member out of the hall.** In the sample, press `r` for Bo and correct it to excused. The message is only "-8 hours, now 112.00", but he's now away for Lines until someone presses `b`.
- **`l` can make a final raise when the screen doesn't show a leave.** The Workers screen has no "(on leave)" for a retired member, or for a name of about 30 letters, whose row is only dimmed. With Eli retired during a 14-day leave, `l` raised him by 18.64 with no question.
- **Correcting an entry from before a raise undoes part of the evening up.** Eli was raised to 118.64. Excusing his absence of 2027-01-05 then left him on 114.64. Had it been excused before the raise, he'd have 118.64.
- **A ship that's cancelled after its day was closed still costs the gang their wait.** `g` with 0 hours gives back the hours, but they're still shown as having worked it, and wait from that day.
- **Damage to the journal can go unannounced.** With Eli's 96.00 changed to 16.00, the board opened with him on 20.00. An emptied journal opened as a new hall. If the journal is removed while the board is open, the advice is to "quit and start again", which gives up the only copy left.
- **A return that an older version saved still loses the member that job.** Hana, on 116.00 and back in the hall, stayed excused for Pier 7 lashing, which was offered to Fatou on 116.50.
- **Only a plain comma separates qualifications.** `crane，lasher`, with the wide comma of a Chinese keyboard, reads as two on the Workers screen, but its member is passed over for a crane job.
