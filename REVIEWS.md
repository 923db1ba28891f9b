# Reviews

## 2027-01-07, of a6fb280 (rush trays)
I called the released C library from a throwaway program, and tried:
- 77,000 calls in random shifts, with rush marks, expected trays, downtime and overruns. None stopped,
  no promise was broken while the machines ran as planned, and asking again always came to rest.
- 10,000 calls with no rush tray, against the build before the ticket. The plans were the same.
- One rush tray added to a plan, and several with no plan, against plans known to be possible.
- The largest numbers, no machines or shelves, bad numbers in `previous`, a year of downtime, and 1,000
  trays with half of them rush (under 4 s). These all behaved as README.md says.

The cases below use TICKET.md's department unless they say otherwise: 08:00, one machine with three
places, cycles A and B (run 60, cooling 30, test 30), and trays for A that are due at 16:00.

### Bugs
**1. Marking a tray as rush makes it an hour late, when unmarked it's on time.** Plan trays 1 to 11
with no previous plan. None is late. Then add tray 12 as rush, and pass that plan as `previous`.

| Tray | 1 | 2 | 3 | 4 | 5 | 6 | 7 | 8 | 9 | 10 | 11 | 12 |
|-|-|-|-|-|-|-|-|-|-|-|-|-|
| Cycles | A, B | B | A, B | A | A, B | A, B | A | B | B | A, B | A, B | A |
| Due | 12:30 | 12:30 | 11:00 | 11:30 | 13:00 | 13:00 | 11:30 | 11:00 | 12:30 | 12:00 | 10:30 | 10:30 |
| Test | | | | yes | | | | yes | | | | |

- Right: tray 12 is ready by 10:00, and nothing is late. NOTES.md gives a rush tray the soonest place
  that keeps rule 4, and these loads keep it: A [12, 4, 11] at 08:00, B [8, 3, 2] at 09:00, A [7, 10, 1]
  at 10:00, and B [9, 5, 6] at 11:00. The same call gives just that plan if tray 12 isn't marked.
- Got: tray 12 is in the third load, ready at 11:30, and on the late list. Asking again changes nothing.
- README.md allows such a miss only in "a large, overloaded department", and this is neither. With the
  sample's steam and peroxide machines and 40 or 60 trays, most of them overloaded days, I found a
  sooner place that kept rule 4 for 23 of the 93 rush trays that didn't go first. The worst was ready at
  14:05, and could have been at 09:55.

**2. With several rush trays, adding an ordinary tray makes one of them late.** There's no previous
plan, so rule 4 plays no part. Trays 1 to 9 are rush, and tray 10 isn't.

| Tray | 1 | 2 | 3 | 4 | 5 | 6 | 7 | 8 | 9 | 10 |
|-|-|-|-|-|-|-|-|-|-|-|
| Cycles | B | A | A | B | A, B | B | B | A, B | B | B |
| Due | 10:30 | 11:30 | 12:00 | 12:00 | 10:00 | 10:00 | 11:30 | 11:30 | 12:30 | 10:00 |
| Test | yes | | | yes | | | | | | |

- Right: no rush tray is late, since the ticket prefers the fewest of them late, and other trays make
  way. Without tray 10 the program gives B [6, 5, 1] at 08:00, B [7, 4, 9] at 09:00 and A [2, 3, 8] at
  10:00, with none late. Tray 10 can follow at 11:00.
- Got: B [6, 1, 4], A [3, 5, 2], B [7, 9, 8] and B [10]. Rush tray 5 is ready at 10:30, and is late.
  Asking again mends this one.
- This is the lesser bug, since README.md says that a better plan may exist. Ordinary trays left the rush
  trays worse off in about 1% of 19,000 such departments, with 4 to 9 rush trays.

### For the owner to decide
NOTES.md allows each of these, but each could hurt someone.
1. **An on-time tray outranks a rush tray.** Plan the ticket's case 3 without tray 4, then add it and
   pass that plan, as a tracker would. Tray 4 is ready at 10:30, not 09:30. Behind 18 trays with no time
   to spare, marking a tray that's due at 09:29 leaves it at 15:30, which is the ticket's own complaint.
   Its load's reason is still "rush", and nothing says that it was held back.
2. **One second's delay on another machine reverses that.** Trays 1 to 3 are due at 10:00, and rush tray
   4, for B, queues behind them. Machine 2 runs only cycle C, for a tray with no time to spare. If
   machine 2 is free a second late, tray 4 goes first on machine 1, and trays 1 to 3 are late.
3. **Announcing a tray in an earlier call can make a rush tray later,** though the ticket says never.
   - Tray 2, for B and due at 10:00, is announced for 08:20. At 08:20 it's packed, and so is rush tray 1.
     Tray 1 is ready at 10:50. Had tray 2 come unannounced, tray 1 would be ready at 09:50.
   - With a run of 30 minutes, tray 1 is rush, and tray 2 needs a test. Plan, mark tray 2 too, and plan
     again. Tray 2 is ready at 09:30, but at 10:00 if both calls announce a tray for 12:00. Tray 1 gains
     what tray 2 loses.
4. **Clearing a mistaken mark doesn't undo it.** In case 3, with tray 4 due at 09:30, clear the mark
   and plan again at once. Trays 1 to 3 stay late. Had it never been marked, only tray 4 would be.
5. **A corrected weight can make another tray late.** Trays 1 to 3, of 2 kg and due at 10:00, fill a 6 kg
   shelf. Correct tray 1 to 4 kg, and it's tray 3 that is late.
6. **Asking again with nothing changed can give a worse plan overall,** when the search finds a gain for
   the packed trays and the expected ones have to follow. It did in 3 of 3,400 random departments, and
   in one of them an expected tray became late.

## 2027-01-07, of 4c9a7b7 (breakdowns, arrivals and packing)
I looked where the review above didn't, again through the released C library. These showed no fault:
- 13,000 random departments, each with its lists shuffled, its clock shifted, its expected trays' rush
  marks flipped, and a tray added that no machine takes. None moved a tray for nothing. No call stopped
  when trays, shelves, cycles, the policy and the clock then changed at random between calls.
- Eight threads using replanner.h at once, with stops, refusals and memory limits among their calls.
  Each got the same plans as one thread alone. A bad enum or bool from C stops only its call.
- Loads of over 100 small trays, loads of one, a month of downtime in hourly pieces, and a cycle too
  long to fit between nightly breaks. The slowest call took about 5 s.

The cases use the same department as above unless they say otherwise, and each tray is 300 mm wide, on
a shelf of 900. None has a rush tray.

### Bugs
**3. After a breakdown, a tray is left for a week on the machine that's down, while others are free.**
Use the trays, machines and policy of `backlog 300 8 6` (hosts/c/backlog.c), with glibc's `srand(71)`
first. The time is 00:00, and the plan has no late tray. Give machine 0 a downtime from now until a week
from now, and pass that plan as `previous`.

- Right: tray 68, due at 05:02, is ready that morning. Every working machine's trays are ready by 07:20,
  so a load of its own after them has it ready before 09:00, and holds up nobody. README.md prefers the
  least total lateness. It says that a better plan may exist, but no owner would accept this one.
- Got: tray 68 is planned on machine 0, and is ready at 01:30 a week later. It's on the late list, with
  that time. Asking again mends this case, but nothing tells the caller to.
- A case with no random numbers: 12 machines and 1,200 trays, with the first machine down for a week in
  the second call. Two trays are planned on it, ready after 169.5 hours. The rest are ready after 37.5.
- It grows with the backlog. With the sample's trays, it happened in 4 of 1,000 departments of 300 trays,
  18 of 500 with 600, and all 10 with 2,000. With `backlog 5000 12 72`, 214 trays were left there, and
  139 still were after asking again. It happens to expected trays too. In one department of 600 it
  happened with no previous plan, and in another a tray was moved there from a working machine.

**4. When two trays arrive between calls, trays that were planned move for nothing.** No tray is
expected. With two machines, plan tray 1, which is for B and needs a test. It's on machine 1. Then add
tray 2 (A or B, due at 10:00) and tray 3 (B, due at 12:00), and pass that plan as `previous`.

- Right: tray 1 stays on machine 1, and trays 2 and 3 go on machine 2. NOTES.md says "A new tray is fitted
  into that plan, and the others move only if that's better than leaving them", and README.md tells
  staff that they can load carts from the plan. The program does just that if both calls also announce
  an unrelated tray for 14:00.
- Got: trays 2 and 3 take machine 1, and tray 1 moves to machine 2. The machines are alike, so every time
  is the same, and staff unload a cart for no gain.
- README.md allows that fitting in several trays "may miss a way", but here there are only three trays.
  With up to nine planned trays, it happened in 165 of 10,000 calls that added two, and 647 of 10,000
  that added three. It never did in 10,000 that added one.
- Once, the move gave a worse plan. With one machine, plan trays 1 to 8, and then add 9 and 10:

| Tray | 1 | 2 | 3 | 4 | 5 | 6 | 7 | 8 | 9 | 10 |
|-|-|-|-|-|-|-|-|-|-|-|
| Cycles | A | A, B | B | A, B | A, B | A | A, B | B | B | A, B |
| Due | 11:00 | 12:00 | 12:00 | 11:00 | 11:00 | 10:00 | 11:00 | 10:00 | 10:00 | 12:00 |
| Test | yes | | | | | | | | yes | |

The first plan is A [6, 1, 4], B [8, 5, 7] and B [3, 2], with tray 8 ready at 10:30. Tray 10 could join
the third load, and tray 9 follow it. The program moves tray 8 there instead, so it's ready at 11:30. No
tray is saved or less late for that, and asking again changes nothing.

### For the owner to decide
README.md or NOTES.md allows each of these.

7. **A tray can be late in a department of seven, when none need be.** The machine has two shelves of
   900 mm. All seven are on time with trays 2 and 1 below 5 and 4 at 08:00, and 3 and 6 below 7 at
   09:00, both in cycle A. The program has tray 1 ready at 10:30, and asking again changes nothing. Of
   12,000 departments built from two such loads, 45 had a late tray. So did over half of those built from five
   loads that fill the sample's steam shelves exactly.

   | Tray | 1 | 2 | 3 | 4 | 5 | 6 | 7 |
   |-|-|-|-|-|-|-|-|
   | Cycles | A | A, B | A, B | A | A | A, B | A |
   | Due | 10:00 | 09:30 | 11:00 | 10:00 | 09:30 | 11:00 | 10:30 |
   | Width | 300 | 450 | 450 | 300 | 450 | 450 | 900 |
   | Bottom shelf only | yes | yes | | | | yes | |

8. **A large plan isn't settled when it's first returned.** With 300 trays on 8 machines, asking again
   with nothing changed sent 11 to 53 trays to other machines, in all four departments that I tried. The
   only gain was in the average ready time, by under three minutes. Staff may have loaded carts by then.
9. **Withdrawing a tray can make an expected tray late,** though there's then less to do. It did in 25 of
   the 13,000 random departments. In the two that I read, a packed tray that was late anyway became less late.
