# Sterilizer load planner
A library for a sterile processing department's tracking program in C. Given the waiting trays and
the machines, it builds loads, decides when a partly full one should start, and returns shelf
positions, ready times and the trays that will be late. It can also plan for trays that are still on
their way, and hold a machine for one. A tray that a surgeon is waiting for can be marked as rush. It
keeps no records and releases nothing.

## Build it and run the sample tracker
```sh
stet release sterilizer.stet --lib c -o dist/c
cc -O2 -iquote dist/c hosts/c/tracker.c dist/c/libsterilizer.a -pthread -o dist/tracker
dist/tracker
```
It plans six times, and [hosts/c/tracker.txt](hosts/c/tracker.txt) has all that it prints:
```
== 07:00
Machine 1, prevacuum: start at 07:10 (another load follows), ready at 08:40
  tray 102 on shelf 1 at 0 mm
  tray 101 on shelf 0 at 0 mm
Machine 1, prevacuum: wait for more trays until 08:40 (a tray has waited long enough), tested and ready at 10:35
  tray 103 on shelf 1 at 0 mm
Machine 2, peroxide: wait for more trays until 08:15 (a tray has waited long enough), tested and ready at 09:32
  tray 104 on shelf 0 at 0 mm
LATE: tray 102, due at 08:00, ready at 08:40
LATE: tray 105, due at 15:00, is in no load: no machine runs its cycles
== 07:20
No new plan, so the last one stands
...
== 08:10
Machine 2: HOLD for tray 107, expected at 08:15
Machine 2, peroxide: start at 08:15 (it's full), tested and ready at 09:32
  tray 107 on shelf 0 at 0 mm (still expected)
...
== 08:15
...
LATE: tray 107, due at 09:45, is in no load: it's overdue
== 09:05
Machine 1, prevacuum: start at 09:05 (rush), ready at 10:35
...
```

## Call it
There's one function, `sterilizer_plan(&request, &previous)`. Start from
[hosts/c/tracker.c](hosts/c/tracker.c). The header, dist/c/sterilizer.h, describes every field.
Units are seconds, grams and millimeters, and times are as `time()` gives them.

1. Fill in a request with the time, the trays that aren't in a machine yet, the machines that are in
   service, and a policy for waiting.
2. Have staff start each load at its `starts_at`, with whichever of its trays are there. Then drop
   those from the request, and set its machine's `free_at`.
3. Plan again whenever anything changes, and **pass the last plan as `previous`** (all zeros the
   first time). While the machines run as planned, a packed tray that was on time then stays on
   time, whatever else arrives or becomes more urgent. Without it, a load that has waited can lose
   its machine to newer trays, and any tray can change places.

To announce a tray that's on its way, set `is_expected`, and give the time when it should be packed as
its `waiting_since`. It's planned like any other, and its place has `is_expected` too. Once it's
packed, clear the mark, give its real time, weight and size, and plan again before its load starts.
If its time comes first, plan again then: it's listed as `overdue`, and no machine is held for it,
until you clear the mark or give a later time.

When someone is waiting for a tray, set `is_rush` and leave its deadline as it is. The mark may be set
or cleared between calls, and does nothing until the tray is packed. The tray then goes first, and its
load starts as soon as it can, with the reason `rush`. **It doesn't make a packed, unchanged tray late
that `previous` had on time,** if following that plan still would, so in a busy department it may
have to queue. To put it first regardless, plan with no previous plan.

A repeated id, or a packed tray whose `waiting_since` is in the future, gives a `Problem` that names
it. A number that's out of range, such as a weight of 0, stops the call, **which ends the process unless
the call is inside `sterilizer_TRY`**. A stop doesn't say which tray or machine had that number.

[hosts/c/replanner.h](hosts/c/replanner.h) makes each call that way and passes it the last plan, so
copy it, or do as it does:
- **Give each call a heap other than the last plan's.** A call that stops frees all of its heap, and
  a plan that was in it would be lost.
- Free the last plan's heap only once there's a new plan. After a stop or a `Problem`, keep the last
  plan, and pass it to the next call.
- **Zero a heap before you use it again,** whether you freed it or its call stopped. Until then, every
  call with it gives `sterilizer_HEAP_LOST`.

A plan that was made outside `sterilizer_TRY` is freed with `sterilizer_drop_Plan`.

## How it chooses
It prefers, in this order:
1. Keeping on time the packed trays that were, and that haven't changed.
2. The fewest late rush trays, and then the least sum of the rush trays' ready times. This comes before
   any tray above that's *stranded*, which means that the last plan can no longer have it on time.
3. Keeping on time the packed trays that were, and that have changed.
4. The fewest late trays, the least total lateness, the most trays with the policy's margin to spare,
   the fewest loads, and the earliest ready times.

The search is a heuristic, so a better plan may exist, but no late tray would be sooner in a load of
its own after some machine's others. After a breakdown or a late start, the trays that it already
knew and the rush trays are planned first, as if no others had arrived, and newcomers get the room that
those can spare. Where on-time trays keep a rush tray from simply going first, it reorders and repacks
their loads to make room.

Rush trays are *worse off* if more of them are late, or as many with a greater sum of ready times. A call
with rush trays also makes these plans of the packed trays, and leaves them no worse off than in any:
- The same call with no tray marked.
- The same call with no previous plan, if that keeps the promise of every tray that isn't stranded.
- If there's no previous plan, the same call with only the rush trays.

The search can still miss, even with about ten trays:
- A plan that's better for rush trays than all of those, as when several loads would have to be repacked.
- The best way to fit several new trays in. Planned trays may then move for a plan that only beats the
  fit that it found.
- Saving stranded trays at another tray's cost, as it would with no tray marked. It gives that up on every
  machine if a rush tray gains by going ahead of any stranded tray that could have been saved.

The packed trays are planned first, as if none were expected. The expected trays are then added under
the same preferences, but may only cost a packed tray time that it has to spare, and a rush tray none.
A machine may be *held* for one, and stand idle even with a full load queued behind.

Staff can load carts from the plan before the start. Trays keep their places from one plan to the
next, expected ones too, and new trays are fitted in around them. They move only for a plan that's
strictly better by those preferences, however slightly, or when staying would break a rule.

A load that isn't full and has no rush tray waits for more trays if it's a machine's last, or if the
next is held. It starts when a tray's deadline, the policy's wait limit, the machine's next downtime or
that held load requires. [NOTES.md](NOTES.md) has the finer rules.

These are the times of one call with the sample backlog, in seconds. A slower computer has taken up to
three times as long.

| Trays | Machines | Rush trays | First plan | With the last plan, and three arrivals | After a breakdown too |
|-:|-:|-:|-:|-:|-:|
| 300 | 8 | 0 | 0.1 | 0.1 | 0.2 |
| 300 | 8 | 1 | 0.2 | 0.4 | 0.8 |
| 300 | 8 | 300 | 0.6 | 0.8 | 1.6 |
| 5,000 | 12 | 0 | 0.2 | 0.2 | 0.8 |
| 5,000 | 12 | 1 to 50 | 0.5 | 0.9 | 3 |
| 5,000 | 12 | 2,500 to 5,000 | 5 | 7 | 14 |
| 5,000 | 2 | 0 | 5 | 4 | 10 |
| 5,000 | 2 | 1 | 11 | 20 | 47 |

It's slow whenever one machine has hundreds of loads, late or not. A year of nightly breaks makes it take
about five times as long, so leave out any downtime that has ended. With expected trays it searches once
more, and takes up to about six times as long. It can take twice as long when most of the trays are new
since the last plan.

## What's proved
These hold for every plan that's returned, for the data that the caller gave.
[planner/rules.stet](planner/rules.stet) has their exact terms.
- A tray is only in a cycle that's listed for it, and that has a test if the tray needs one.
- No load or shelf is over its weight limit. Each tray is inside a shelf that suits its size and
  level, and overlaps no other. No load is empty.
- A ready time is the start, plus the run, the cooling and any test that the cycle or a tray requires.
- A load's *earliest start* is its machine's first chance to run it, after the loads ahead of it and
  once all its trays should be packed. It never starts before that.
- Each place says whether its tray is still expected.
- A load starts at its earliest start if it has a rush tray, is full, or is followed by a load that
  isn't held. Its reason is `rush` exactly when it has a rush tray.
- Any other load waits for more trays until the first of these limits, and its `start_reason` names one
  that it has reached. If one has passed already, it doesn't wait.
  - Each of its trays is ready by its deadline, with the margin to spare.
  - None of its trays is past the wait limit.
  - Its run ends a margin before any downtime that it could have finished before.
  - Its run ends a margin before the next load's earliest start.
- A machine's loads don't overlap each other or its downtime, or start before it's free.
- The late list has exactly the trays that are ready after their deadlines or are in no load. A tray
  in no load is listed as overdue if some machine could take it. Otherwise the list says what stops it,
  in the cycle that comes nearest to taking it.
- **A packed tray that was on time in `previous` stays on time, while that plan can still be followed,**
  whatever trays have arrived or are rush. [planner/course.stet](planner/course.stet) has the exact terms.
  - The plan can be followed if each of its loads that still has a packed tray could run at its planned
    time, plus any delay on its machine. The run has to avoid the downtime, the packed trays have to fit
    their shelves, and those that were on time have to be ready in time.
  - If even one load can't, as after a breakdown, a delay or a corrected weight, this is proved of no
    tray on any machine.
  - A tray that has changed, as NOTES.md defines it, has no such promise, and can't cost another tray its
    promise.
  - If the request has expected trays, the proof relies on the last of the checks below.

Beyond that promise, nothing is proved about which machine a load gets, or how many loads go ahead of
it. So it isn't proved that a rush tray goes first, and the limits on a wait don't limit time in a queue.

Of every call, it's also proved that:
- It gives a `Problem` only for a repeated id, or a packed tray whose `waiting_since` is in the future,
  and names a tray or machine that has that fault. Such a request never gets a plan.
- It doesn't run forever. That sets no limit on its time, and it may end by stopping.

**Checked on every call.** If a bug broke one of these, the call would stop and return no plan. The
ranges of the numbers that C passes in are checked too.
- Each tray is in exactly one load, unless it's overdue or no machine could take it even alone. An
  overdue tray is in none, so a load that starts now has only packed trays.
- A hold keeps to the deadlines, the wait limits and the next downtime of the load's trays that could
  have gone sooner, and ends by the wait limit of each packed tray behind it.
- No late, packed tray would be ready sooner in a load of its own after some machine's last.
- A load with a rush tray isn't held. So it starts at its machine's first chance after the load ahead.
- Each rush tray is ready at the same time, whichever trays are announced.
- Each packed tray is ready with the margin to spare, or no later than the same call would have it with
  the expected trays left out. The same packed trays are late, and by as much, whichever are announced.

The last two compare calls that have the same `previous`. A tray that was announced in an earlier call
can still make a packed tray later, even a rush tray.

**Only tested:**
- That a call with valid numbers never stops, whatever its `previous` holds.
- That a plan can still be followed if staff start each load at its time, over random shifts, and even
  if expected trays come early, late, heavier, wider or never. The same goes for starting late, on
  machines with no downtime, by no more than every on-time tray has to spare.
- That after a breakdown, an overrun or a late start, no more of the trays that were on time are late
  with newcomers than without them, in random departments with no rush trays.
- That rush trays go first. A single one that no on-time tray holds up is as soon as if it were alone.
  On 450 sample departments of up to 10 trays, with and without a previous plan, rush trays do as well
  as in an exhaustive search. But with several of them, or with on-time trays in the way, the search
  sometimes misses a better plan even at about that size.
- That rush trays are no worse off than in the three other plans above.
- That after a delay, a breakdown or a load that no longer fits, a rush mark makes no unchanged, packed
  tray late that the last plan had on time, and still can.
- That no late tray would be sooner after a machine's other loads, even if it's expected, or its leaving
  would take a load off that machine.
- That no expected tray is left late when a load of its own would save it, anywhere that the rules allow
  and that makes no other tray late.
- That trays keep their places, whether or not any is expected. In random departments and shifts,
  each plan leaves them where they were, or beats every way of fitting the new trays in, or a rule ruled
  those out. Fitting in several at once is a search, which may miss a way. Asking again and again comes
  to rest on one plan.
- The order of preferences, against a plain version that tries every place for one packed tray.
- That plans are good. On 150 small departments, they have as few late trays as an exhaustive search,
  and so do 300 with expected trays. On 40 busier ones, the late trays and the loads stay close to
  recorded totals.
- The C programs, and the crossing between C and the library. That includes keeping the last plan
  through a call that stops, is refused or runs out of memory, and leaking nothing.
