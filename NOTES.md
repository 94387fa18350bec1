# Notes

## Open questions
The spec is a short brief. These are the answers that the program gives today, for the hall to confirm.

- **What does "waited longest" count from?** From the last job that the worker accepted, or from joining if there's been none. A refusal doesn't restart the wait, even if it's charged.
- **Can a refusal be corrected into work, or work into a refusal?** No, since that would rewrite who worked. Someone who accepted and never turned up has the job's hours corrected to 0, with the reason.
- **What about a slip of the finger?** The open day's marks can be taken back, latest first, and the sheet lists each one that was. Once the next day is started, they can only be corrected.
- **Do hours ever start again, as at the end of a quarter?** No. Someone who comes back from leave also keeps their hours, and so may stay first in line for a while.

## Rules that must always hold
1. Nobody is offered a job ahead of an available, qualified worker with fewer charged hours. Ties go to whoever has waited longest.
2. My hours are my starting figure plus what the hall's settings charge for my entries, no more and no less.
3. Correcting an old entry adjusts my hours exactly, and nobody else's. It never rewrites who actually worked.
4. Nobody is sent to a job that's full, that they aren't qualified for, or while they're out on another.
5. If I was passed over, the sheet says why.
6. What the board shows has been saved. A crash or a full disk loses none of it.
