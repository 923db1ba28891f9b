# Notes

## Open questions
SPEC.md is a short brief. These are the choices that the department should confirm.

1. **Does a test hold the whole load?** Assumed yes, since staff release loads and not trays. One
   tray that needs a test holds every tray beside it.
2. **Does the test run while the load cools?** Assumed no: the two times are added, so a ready time
   errs late. A department that overlaps them can pass only the time that the test adds.
3. **Who goes first when not every tray can be on time?** The brief has no priorities, so the planner
   goes for the fewest late trays, and then the least total lateness. A tray that's late anyway can
   therefore be put behind trays that can still be saved.
4. **May a new, urgent tray take the place of one that was on time?** Assumed no, or a load that had
   waited could end up late for it. The newcomer is reported late, and so is a tray whose
   surgery is moved up. To override that in an emergency, the caller plans again with no
   previous plan.
5. **After a breakdown or a long delay, may the stranded trays take the place of a load that has
   waited on a healthy machine?** Assumed yes, if fewer of the trays that were on time then end up
   late, or as many end up less late. The alternative is to protect that load, at the cost of more
   late trays.
6. **Who gives way when a tray's weight, size or level is corrected, and its load no longer fits?**
   A plan doesn't record those, so the planner can't tell which tray changed, and another tray may
   be the one that's late. The alternative is to add them to each `Placement`.
7. **May a load that has waited lose its margin to a newcomer?** Assumed yes, even to one that's late
   anyway and only becomes less late. The load may then have to start on the second. The alternative
   is to keep the margin too, and have more newcomers late.
8. **Should one bad record hold up the whole plan?** Assumed yes: an unweighed tray, or one packed a
   second in the future, means no new plan for any tray. The alternative is to plan the others, and
   list that one as unplanned.

## Rules that must always hold
1. **Approved cycle.** A tray goes only into a cycle that's listed for it.
2. **Limits.** No load is over its weight limit, no shelf is overloaded, and every tray has a place
   of its own on a shelf that suits it.
3. **Ready means ready.** A ready time includes the whole run, the cooling and any required test.
4. **Waiting is harmless.** A load never waits for more trays if that would make one of its own late.
   While staff follow the plan, a tray that was on time and hasn't changed stays on time in the next
   one, whatever arrives, and whatever becomes of other trays' deadlines, cycles and tests. That
   assumes that the machines run as planned, and that each load still fits (questions 5 and 6).
5. **Machines are really free.** A machine runs one load at a time, and none while it's busy or down.
6. **No tray is forgotten.** Each tray is in exactly one load, unless no machine can take it, and
   the late list has exactly the trays that won't be ready when they're needed.

## Other rules
- A load is full at `full_percent` of the machine's total shelf width, or of the weight that the
  cycle and the shelves allow, whichever comes first.
- A load doesn't wait past a downtime that it could finish before. It stops waiting a margin early.
- If several limits end a wait at the same moment, `start_reason` may name any one of them.
- The wait limit only ends a wait. A tray may queue for longer behind other loads, or to share a
  load on a busy machine while another is idle, if that saves a load and it keeps its margin.
- A tray that needs a test never goes into a cycle whose test is `unavailable`.
- A tray that's ready exactly at its deadline is on time.
- On a machine with one shelf, that shelf is both the top and the bottom.
- A load that hasn't started may be regrouped by the next plan, when that gives a better one.
- A tray has *changed* if it's no longer approved for its planned cycle, needs a test that its load
  didn't have, or was on time and is now due before its planned ready time. If it was on time, it
  then comes after the on-time trays that haven't changed, and before all others.
- Whatever in the previous plan no longer matches the request is planned again, with no error.
