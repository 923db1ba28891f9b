# Sterilizer load planner
This is a library for the tracking program of a hospital's sterile processing department. That program,
in C, passes in the instrument trays that are waiting and the machines that can sterilize them. The
library groups the trays into *loads*, each of which is one run of one machine. It returns a *plan*,
which says when each load should start, where its trays go, when they'll be ready, and which trays will
be late. The tracking program keeps the records, and staff release the loads.

The programs that a machine can run are its *cycles*. It's proved that a tray goes only into a cycle that's
approved for it, that no load is over its limits, and that ready times include the cooling and any test of
the load. That the plans are good ones is only tested. [The last section](#what-is-proved-checked-and-tested)
has the details.

## Get a first plan
The library has one function, `sterilizer_plan`. This program asks it to plan three trays on one machine.
Save it as example.c, beside this file.

```c
#include <stdio.h>
#include "sterilizer.h"

#define LIST(array) {.data = (array), .size = sizeof(array) / sizeof *(array)}
#define CLOCK(time) (int)((time) / HOUR), (int)((time) % HOUR / MINUTE)
enum { MINUTE = 60, HOUR = 3600, STEAM = 1 };

int main(void) {
  sterilizer_Cycle cycles[] = {
    {.id = STEAM, .max_grams = 20000, .run_seconds = HOUR, .cooling_seconds = 30 * MINUTE},
  };
  sterilizer_Shelf shelves[] = {
    {.space = {.width_mm = 600, .depth_mm = 650, .height_mm = 300}, .max_grams = 20000},
  };
  sterilizer_Machine machines[] = {{.id = 1, .cycles = LIST(cycles), .shelves = LIST(shelves)}};

  int64_t now = 8 * HOUR, approved[] = {STEAM};
  sterilizer_Space size = {.width_mm = 300, .depth_mm = 580, .height_mm = 150};
  sterilizer_Tray trays[] = {
    {.id = 101, .cycles = LIST(approved), .grams = 4000, .space = size, .waiting_since = now, .deadline = 9 * HOUR},
    {.id = 102, .cycles = LIST(approved), .grams = 6000, .space = size, .waiting_since = now, .deadline = 10 * HOUR},
    {.id = 103, .cycles = LIST(approved), .grams = 5000, .space = size, .waiting_since = now, .deadline = 16 * HOUR},
  };

  sterilizer_Request request = {
    .now = now, .trays = LIST(trays), .machines = LIST(machines),
    .policy = {.max_wait_seconds = 2 * HOUR, .margin_seconds = 10 * MINUTE, .full_percent = 80},
  };
  sterilizer_Plan no_previous_plan = {0};
  sterilizer_PlanOrProblem result = sterilizer_plan(&request, &no_previous_plan);
  if (result.kind != sterilizer_PlanOrProblem_ok) return 1;

  sterilizer_LoadList *loads = &result.ok.queues.data[0].loads;  // Each machine has a queue.
  for (size_t i = 0; i < loads->size; i++) {
    sterilizer_Load *load = &loads->data[i];
    printf("Start at %02d:%02d, ready at %02d:%02d\n", CLOCK(load->starts_at), CLOCK(load->ready_at));
    for (size_t j = 0; j < load->placements.size; j++) {
      sterilizer_Placement *place = &load->placements.data[j];
      printf("  tray %d on shelf %d at %d mm\n", (int)place->tray_id, (int)place->shelf, (int)place->offset_mm);
    }
  }

  for (size_t i = 0; i < result.ok.late.size; i++) printf("Tray %d is late\n", (int)result.ok.late.data[i].tray_id);
  sterilizer_drop_Plan(&result.ok);
}
```

Build the library, and then build and run the program:

```sh
stet release sterilizer.stet --lib c -o dist/c
cc -O2 -iquote dist/c example.c dist/c/libsterilizer.a -pthread -o dist/example
dist/example
```

It prints this:

```text
Start at 08:00, ready at 09:30
  tray 101 on shelf 0 at 0 mm
  tray 102 on shelf 0 at 300 mm
Start at 10:00, ready at 11:30
  tray 103 on shelf 0 at 0 mm
Tray 101 is late
```

The first load fills the shelf, so it starts at once. Tray 101 is due at 09:00, which no plan could meet.
The second load is half empty, so it waits for more trays, until tray 103 has waited for two hours.

## What goes in, and what comes out
The header, dist/c/sterilizer.h, describes the fields. Units are seconds, grams and millimeters, and
times are as `time()` gives them. A *request* has the time now, and these:
- **The machines** that are in service. Each has its shelves and cycles, the time when it's next free, and
  any *downtime*, in which it can't run. A cycle has a weight limit, a run time and a cooling time. It may
  also have a test, which follows the cooling and holds up the whole load.
- **The trays** that aren't in a machine yet. Each has the cycles that it's approved for, a weight, a
  size and a deadline, and may need a test. Its *level* may keep it to the top or bottom shelf. A tray is
  *packed* once it's there to be loaded, and `waiting_since` says when that was.
- **A policy** for loads that could wait for more trays. A load is *full* at `full_percent` of the
  machine's total shelf width, or of the weight that the cycle and the shelves allow, whichever comes first.
  The *wait limit*, `max_wait_seconds`, counts from when a tray was packed. The *margin*, `margin_seconds`,
  is the time that a wait has to leave to spare before a deadline.

The plan lists each machine's loads in order. A load is *ready* once it has run and cooled, and any test
result is in. A tray is *on time* if it's ready at or before its deadline. The plan's *late list* has
every other tray, with its ready time, or else with the reason why it's in no load.

## Plan through a shift
1. Have staff start each load at its `starts_at`, with whichever of its trays are there.
2. Drop those trays from the request, and set the machine's `free_at`.
3. Plan again whenever anything changes, and **pass the last plan as the second argument, `previous`.**

The library remembers nothing, so without `previous` a load that has waited can lose its machine to newer
trays, and any tray can change places. With it, you get two things:
- **A packed tray that was on time stays on time** while the machines run as planned, whatever else
  arrives or becomes more urgent. That's the tray's *promise*. A tray has none if it has *changed*, as
  when it now needs a test that its load doesn't have, or is now due before that load is ready.
- **Trays keep their places,** and new ones are fitted in around them, so staff can load carts from the
  plan. Trays move only for a better plan, however slightly, or when staying would break a rule.

After a delay or a breakdown, the last plan may no longer have a promised tray on time. Such a tray is
*stranded*. It still comes before new trays, but may be late. [NOTES.md](NOTES.md) has the exact rules.

## Handle bad input
One bad record means that there's no new plan for any tray. It ends the call in one of two ways:
- The call is *refused* if an id is repeated, or a packed tray's `waiting_since` is in the future. It
  returns a `Problem` that names the tray or machine.
- The call *stops* if a number is out of range, such as a weight of 0. **That ends the process, unless
  the call is inside the header's `sterilizer_TRY`.** A stop doesn't say which tray or machine was at fault.

`sterilizer_TRY` runs a call in a *heap* that you give it, which holds all the memory of that call and of
its plan. [hosts/c/replanner.h](hosts/c/replanner.h) makes each call that way, and passes it the last
plan. Copy it, or do as it does:
- **Give each call a heap other than the last plan's.** A call that stops frees all of its heap, and
  a plan that was in it would be lost.
- Free the last plan's heap only once there's a new plan. After a stop or a refusal, keep the last
  plan, and pass it to the next call.
- **Zero a heap before you use it again,** whether you freed it or its call stopped. Until then, every
  call with it gives `sterilizer_HEAP_LOST`.

A plan that was made outside `sterilizer_TRY`, as in the example, is freed with `sterilizer_drop_Plan`.

[hosts/c/tracker.c](hosts/c/tracker.c) is a sample tracking program that plans six times in one morning.

```sh
cc -O2 -iquote dist/c hosts/c/tracker.c dist/c/libsterilizer.a -pthread -o dist/tracker
dist/tracker
```

It prints the plans in [hosts/c/tracker.txt](hosts/c/tracker.txt). It also prints a line that begins
"The call stopped" to standard error, and that's on purpose. At 07:20 it passes a tray that nobody has
weighed, to show that the program survives a stop and keeps its last plan.

## Announce a tray that's on its way
To *announce* a tray that isn't packed yet, set `is_expected`, and give the time when it should be packed
as its `waiting_since`. Such an *expected* tray is planned like any other, but has no promise, and its
place has `is_expected` too. Once it's packed, clear the mark, give its real time, weight and size, and
plan again before its load starts.

If its time comes first, plan again then. An expected tray whose time is now or past is *overdue*. It's
in no load, and is on the late list, until you clear the mark or give a later time.

A load is *held* if it could start sooner but for an expected tray. Its machine then stands idle, even
with a full load queued behind. But an expected tray may only cost a packed tray time that it has to spare.

## Mark a tray as rush
When someone is waiting for a tray, set `is_rush`, and leave its deadline as it is. A *rush tray* is a
packed tray with that mark, which may be set or cleared between calls. It gets the machine, cycle and
load that have it ready soonest, whatever its deadline, and an expected tray costs it no time at all.

A rush tray may make a tray late that's new, expected, changed or stranded, and may make a late one
later. **It doesn't break any other tray's promise,** so in a busy department it may have to queue. To
put it first regardless, plan with no previous plan.

## When a load starts
A load's *earliest start* is its machine's first chance to run it, after the loads ahead of it and once
all its trays should be packed. The load starts then if it has a rush tray, is full, or is followed by a
load that isn't held. Its `start_reason` names the first of those that applies.

Any other load waits for more trays, for as long as all of these limits allow, and its `start_reason`
names one that it has reached. If one has passed already, it doesn't wait.
- Each of its trays is ready by its deadline, with the margin to spare.
- None of its trays is past the wait limit.
- Its run ends a margin before any downtime that it could have finished before.
- Its run ends a margin before the next load's earliest start.

The wait limit only ends a wait or a hold. It doesn't limit how long a tray queues behind other loads.

## How it chooses a plan
One plan is better than another if it's better on the first of these in which they differ:
1. It has fewer promised trays late. In a call with rush trays, stranded ones don't count here.
2. It has fewer rush trays late, or else a lower sum of their ready times. Rush trays are *worse off* in
   the other plan.
3. It has fewer stranded trays late.
4. It has fewer trays late that were on time and have changed.
5. It has fewer late trays, or else less total lateness, more trays with the margin to spare, fewer
   loads, or earlier ready times, in that order.

The library searches for a good plan, and doesn't try every one. It plans the packed trays first, as if
none were expected, and then adds the expected ones. After a breakdown or a late start, it plans the rush
trays and the trays that it already knew as if no others had arrived, and new trays get the room that
those can spare. Where promised trays keep a rush tray from simply going first, it reorders and repacks
their loads to make room.

A call with rush trays also makes these *simpler calls* for the packed trays, and leaves the rush trays no
worse off than in any of them:
- It plans with no tray marked.
- It plans with no previous plan. That counts if it keeps the promise of every tray that isn't stranded.
- If there's no previous plan, it plans the rush trays alone.

## Known limits
- **Clearing a mistaken rush mark doesn't undo its harm.** The trays that it made late have no promise in
  the next call, and may stay late. Planning with no previous plan can save them, but may move any tray.
- **Asking again about a large plan can move dozens of trays for a slight gain.** With 300 trays on 8
  machines and nothing changed, 11 to 53 trays went to other machines, to gain under three minutes in the
  average ready time.
- **Withdrawing a tray, or just asking again, can make an expected tray late.** The packed trays' plan
  may get better, and the expected trays have to fit around it.
- **The search can miss an exact packing, even of seven trays.** A tray may then be late when none need be.
- It can miss a plan that's better for rush trays than all the simpler calls', even with about ten trays,
  as when several loads would have to be repacked.
- It can miss the best way to fit several new trays in. Planned trays may then move for a plan that only
  beats the fit that it found.
- It can miss a chance to save stranded trays at another tray's cost, as it would with no tray marked. It
  gives that up on every machine if a rush tray gains by going ahead of any stranded tray that could have
  been saved.
- A tray that was announced in an earlier call has its promise once it's packed. So it can make another
  packed tray later than if it had come unannounced, even a rush tray.

## How long a call takes
These are the times of one call, in seconds, with the trays and machines of
[hosts/c/backlog.h](hosts/c/backlog.h). A slower computer has taken up to three times as long.

| Trays | Machines | Rush trays | First plan | With the last plan, and three arrivals | After a breakdown too |
|-:|-:|-:|-:|-:|-:|
| 300 | 8 | 0 | 0.1 | 0.1 | 0.2 |
| 300 | 8 | 1 | 0.2 | 0.4 | 0.8 |
| 300 | 8 | 300 | 0.6 | 0.8 | 1.6 |
| 5,000 | 12 | 0 | 0.2 | 0.2 | 0.8 |
| 5,000 | 12 | 1 to 50 | 0.5 | 0.9 | 3 |
| 5,000 | 12 | 2,500 to 5,000 | 5 | 7 | 14 |
| 5,000 | 2 | 0 | 5 | 4 | 10 |
| 5,000 | 2 | 1 | 11 | 20 | 47 |

It's slow whenever one machine has hundreds of loads, late or not. A year of nightly breaks makes it take
about five times as long, so leave out any downtime that has ended. With expected trays it searches once
more, and takes up to about six times as long. It can take twice as long when most of the trays are new
since the last plan.

## What is proved, checked and tested
The library is written in Stet, whose compiler proves claims about a program for all inputs. `stet prove`
checks the proofs, and `stet test --scripts` runs the tests.

### Proved
These hold for every plan that's returned, for the data that the caller gave.
[planner/rules.stet](planner/rules.stet) has their exact terms.
- A tray is only in a cycle that's listed for it, and that has a test if the tray needs one.
- No load or shelf is over its weight limit. Each tray is inside a shelf of the size and level that it
  needs, and overlaps no other. No load is empty.
- A ready time is the start, plus the run, the cooling and any test that the cycle or a tray requires.
- A machine's loads don't overlap each other or its downtime, or start before it's free.
- Each load starts at the time, and gives the reason, that [When a load starts](#when-a-load-starts) says.
- Each place says whether its tray is still expected.
- The late list has exactly the trays that are ready after their deadlines or are in no load. A tray
  in no load is listed as overdue if some machine could take it. Otherwise the list says what stops it,
  in the cycle that comes nearest to taking it.
- **A promised tray stays on time while the previous plan can still be followed,** whatever trays have
  arrived, have changed or are rush. [planner/course.stet](planner/course.stet) has the exact terms.
  - The plan can be followed if each of its loads that still has a packed, unchanged tray could run at its
    planned time, plus any delay on its machine. The run has to avoid the downtime, those trays have to
    fit their shelves, and the promised ones have to be ready in time.
  - If even one load can't, as after a breakdown, a delay or a corrected weight, this is proved of no
    tray on any machine.
  - If the request has expected trays, the proof relies on the last of the checks below.

Beyond that promise, nothing is proved about which machine a load gets, or how many loads go ahead of
it. So it isn't proved that a rush tray goes first.

Of every call, it's also proved that:
- It's refused only for a repeated id, or a packed tray whose `waiting_since` is in the future, and it
  names a tray or machine that has that fault. Such a request never gets a plan.
- It doesn't run forever. That sets no limit on its time, and it may end by stopping.

### Checked on each call
If a bug broke one of these, the call would stop and return no plan. The ranges of the numbers that C
passes in are checked too.
- Each tray is in exactly one load, unless it's overdue or no machine could take it even alone. An
  overdue tray is in none, so a load that starts now has only packed trays.
- A hold keeps to the deadlines, the wait limits and the next downtime of the load's trays that could
  have gone sooner, and ends by the wait limit of each packed tray behind it on that machine.
- No late, packed tray would be ready sooner in a load of its own after some machine's last.
- A load with a rush tray isn't held. So it starts at its machine's first chance after the load ahead.
- Each rush tray is ready at the same time, whichever trays are announced.
- Each packed tray is ready with the margin to spare, or no later than the same call would have it with
  the expected trays left out. The same packed trays are late, and by as much, whichever are announced.

The last two compare calls that have the same `previous`.

### Only tested
- A call with valid numbers never stops, whatever its `previous` holds.
- A plan can still be followed if staff start each load at its time, over random shifts, and even if
  expected trays come early, late, heavier, wider or never. The same goes for starting late, on machines
  with no downtime, by no more than every on-time tray has to spare.
- After a breakdown, an overrun or a late start, no more of the trays that were on time are late with new
  trays than without them, in random departments with no rush trays.
- Rush trays go first. A single one that no promised tray holds up is as soon as if it were alone. On 450
  sample departments of up to 10 trays, with and without a previous plan, rush trays do as well as when
  every plan is tried.
- Rush trays are no worse off than in the three simpler calls.
- After a delay, a breakdown or a load that no longer fits, a rush mark makes no promised tray late unless
  it's stranded.
- No late tray would be sooner after a machine's other loads, even if it's expected, or its leaving would
  take a load off that machine.
- No expected tray is left late when a load of its own would save it, anywhere that the rules allow and
  that makes no other tray late.
- Trays keep their places, whether or not any is expected. In random departments and shifts, each plan
  leaves them where they were, or beats every way of fitting the new trays in, or a rule ruled those out.
  Asking again and again comes to rest on one plan.
- Plans are compared in the order given above. That's tested against a plain version that tries every
  place for one packed tray.
- Plans are good. On 150 small departments, they have as few late trays as when every plan is tried, and
  so do 300 with expected trays. On 40 busier ones, the late trays and the loads stay close to recorded
  totals.
- The C programs work, the example above included, and so does the crossing between C and the library.
  That includes keeping the last plan through a call that stops, is refused or runs out of memory, and
  leaking nothing.
