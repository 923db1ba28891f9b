# Reviews

## 2027-01-07, of a6fb280 (rush trays)
I called the released C library from a throwaway program, and tried:
- 77,000 calls in random shifts, with rush marks, expected trays, downtime and overruns. None stopped,
  no promise was broken while the machines ran as planned, and asking again always came to rest.
- 10,000 calls with no rush tray, against the build before the ticket. The plans were the same.
- One rush tray added to a plan, and several with no plan, against plans known to be possible.
- The largest numbers, no machines or shelves, bad numbers in `previous`, a year of downtime, and 1,000
  trays with half of them rush (under 4 s). These all behaved as README.md says.

The cases below use TICKET.md's department unless they say otherwise: 08:00, one machine with three
places, cycles A and B (run 60, cooling 30, test 30), and trays for A that are due at 16:00.

### Bugs
**1. Marking a tray as rush makes it an hour late, when unmarked it's on time.** Plan trays 1 to 11
with no previous plan. None is late. Then add tray 12 as rush, and pass that plan as `previous`.

| Tray | 1 | 2 | 3 | 4 | 5 | 6 | 7 | 8 | 9 | 10 | 11 | 12 |
|-|-|-|-|-|-|-|-|-|-|-|-|-|
| Cycles | A, B | B | A, B | A | A, B | A, B | A | B | B | A, B | A, B | A |
| Due | 12:30 | 12:30 | 11:00 | 11:30 | 13:00 | 13:00 | 11:30 | 11:00 | 12:30 | 12:00 | 10:30 | 10:30 |
| Test | | | | yes | | | | yes | | | | |

- Right: tray 12 is ready by 10:00, and nothing is late. NOTES.md gives a rush tray the soonest place
  that keeps rule 4, and these loads keep it: A [12, 4, 11] at 08:00, B [8, 3, 2] at 09:00, A [7, 10, 1]
  at 10:00, and B [9, 5, 6] at 11:00. The same call gives just that plan if tray 12 isn't marked.
- Got: tray 12 is in the third load, ready at 11:30, and on the late list. Asking again changes nothing.
- README.md allows such a miss only in "a large, overloaded department", and this is neither. With the
  sample's steam and peroxide machines and 40 or 60 trays, most of them overloaded days, I found a
  sooner place that kept rule 4 for 23 of the 93 rush trays that didn't go first. The worst was ready at
  14:05, and could have been at 09:55.

**2. With several rush trays, adding an ordinary tray makes one of them late.** There's no previous
plan, so rule 4 plays no part. Trays 1 to 9 are rush, and tray 10 isn't.

| Tray | 1 | 2 | 3 | 4 | 5 | 6 | 7 | 8 | 9 | 10 |
|-|-|-|-|-|-|-|-|-|-|-|
| Cycles | B | A | A | B | A, B | B | B | A, B | B | B |
| Due | 10:30 | 11:30 | 12:00 | 12:00 | 10:00 | 10:00 | 11:30 | 11:30 | 12:30 | 10:00 |
| Test | yes | | | yes | | | | | | |

- Right: no rush tray is late, since the ticket prefers the fewest of them late, and other trays make
  way. Without tray 10 the program gives B [6, 5, 1] at 08:00, B [7, 4, 9] at 09:00 and A [2, 3, 8] at
  10:00, with none late. Tray 10 can follow at 11:00.
- Got: B [6, 1, 4], A [3, 5, 2], B [7, 9, 8] and B [10]. Rush tray 5 is ready at 10:30, and is late.
  Asking again mends this one.
- This is the lesser bug, since README.md says that a better plan may exist. Ordinary trays left the rush
  trays worse off in about 1% of 19,000 such departments, with 4 to 9 rush trays.

### For the owner to decide
NOTES.md allows each of these, but each could hurt someone.
1. **An on-time tray outranks a rush tray.** Plan the ticket's case 3 without tray 4, then add it and
   pass that plan, as a tracker would. Tray 4 is ready at 10:30, not 09:30. Behind 18 trays with no time
   to spare, marking a tray that's due at 09:29 leaves it at 15:30, which is the ticket's own complaint.
   Its load's reason is still "rush", and nothing says that it was held back.
2. **One second's delay on another machine reverses that.** Trays 1 to 3 are due at 10:00, and rush tray
   4, for B, queues behind them. Machine 2 runs only cycle C, for a tray with no time to spare. If
   machine 2 is free a second late, tray 4 goes first on machine 1, and trays 1 to 3 are late.
3. **Announcing a tray in an earlier call can make a rush tray later,** though the ticket says never.
   - Tray 2, for B and due at 10:00, is announced for 08:20. At 08:20 it's packed, and so is rush tray 1.
     Tray 1 is ready at 10:50. Had tray 2 come unannounced, tray 1 would be ready at 09:50.
   - With a run of 30 minutes, tray 1 is rush, and tray 2 needs a test. Plan, mark tray 2 too, and plan
     again. Tray 2 is ready at 09:30, but at 10:00 if both calls announce a tray for 12:00. Tray 1 gains
     what tray 2 loses.
4. **Clearing a mistaken mark doesn't undo it.** In case 3, with tray 4 due at 09:30, clear the mark
   and plan again at once. Trays 1 to 3 stay late. Had it never been marked, only tray 4 would be.
5. **A corrected weight can make another tray late.** Trays 1 to 3, of 2 kg and due at 10:00, fill a 6 kg
   shelf. Correct tray 1 to 4 kg, and it's tray 3 that is late.
6. **Asking again with nothing changed can give a worse plan overall,** when the search finds a gain for
   the packed trays and the expected ones have to follow. It did in 3 of 3,400 random departments, and
   in one of them an expected tray became late.
