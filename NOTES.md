# Notes
README.md explains the terms that these rules use, and gives the planner's order of preferences.
Comments in the code cite the rules by their numbers.

## Rules that must always hold
1. **Approved cycle.** A tray goes only into a cycle that's listed for it.
2. **Limits.** No load is over its weight limit, no shelf is overloaded, and every tray has a place
   of its own on a shelf that suits it.
3. **Ready means ready.** A ready time includes the whole run, the cooling and any required test.
4. **On time stays on time.** A load never waits for more trays, or is held for one, if that would make
   one of its own late. A packed tray that the previous plan had on time, and that hasn't changed, has
   a *promise*, even if it was still expected in that plan.
   - While staff start each load on time with whichever of its trays are there, a promised tray stays
     on time. That's so whatever arrives, whatever becomes of other trays' deadlines, cycles, tests and
     rush marks, and whether expected trays come early, late, heavier or never. It assumes that the
     machines run as planned, and that the trays that were packed still fit their loads.
   - After a delay, a breakdown or a load that no longer fits, a promised tray is *stranded* if following
     the previous plan would no longer have it on time. Following the plan means running its loads in
     order, each as soon as it can, without the trays that have changed. A load's trays go back on their
     shelves in their listed order, as far as they fit.
   - A rush mark never makes a promised tray late unless it's stranded, and a new tray that isn't rush
     never takes the place of any tray that was on time. Either may cost a tray its margin.
   - Stranded trays may take the place of other promised trays, if fewer of the trays that were on time
     then end up late, or as many less late. In a call with rush trays, they may take only the place of
     one that's late with no tray marked too. The rush trays then leave on time every promised tray
     that's on time with none marked, stranded or not. If that leaves the rush trays worse off, the
     stranded trays take no such place.
5. **Machines are really free.** A machine runs one load at a time, and none while it's busy or down.
6. **No tray is forgotten.** Each tray is in exactly one load, unless it's overdue or no machine can
   take it, and the late list has exactly the trays that won't be ready when they're needed.
7. **Trays are really there.** No load is planned to start before all its trays should be packed, and
   one that starts now has only packed trays.
8. **Announcing is harmless.** Compare a call with the same call, and the same previous plan, with the
   expected trays left out. A tray that's rush or late there is ready at exactly the same time, even if
   the search that adds the expected trays comes across a better place for it. Any other packed tray is
   ready no later than there, or else with the margin to spare.
9. **No move for nothing.** Asking again with nothing changed moves no tray, unless the plan gets
   strictly better or a rule requires it. Plans are compared over all their trays, as if no load waited.
   - Whatever has changed, each tray keeps its machine, load, shelf and position, and the loads keep
     their order, if what's left of the previous plan keeps every rule and the new plan isn't strictly
     better than fitting the new trays into that. Times are worked out afresh, and trays slide along a
     shelf when one leaves or changes width.
   - A tray that has changed keeps its place in this way only if the request, or a load of the previous
     plan, has an expected tray.
   - If staying put would break a rule, the expected trays are planned afresh around the packed ones,
     and any tray may move.
10. **Rush doesn't wait.** A load with a rush tray never waits for more trays, and isn't held for one. So
    an expected tray may share it only if that tray should be packed by then.
11. **No tray is left behind.** No late, packed tray would be ready sooner in a load of its own after
    some machine's others, even with the expected trays taken out of the plan. Nor would a late expected
    one, unless its leaving would take a hold past its limits.
12. **Rush trays are no worse off than in a simpler call.** The comparison leaves expected trays out, and
    counts no load's wait for more trays. There are three such calls:
    - The same call with no tray marked.
    - The same call with no previous plan, if its plan would keep every promise that isn't stranded.
    - If there's no previous plan, the same call with only the rush trays.

## Other rules
Loads and waiting:
- On a machine with one shelf, that shelf is both the top and the bottom.
- A tray that's late anyway may be put behind trays that can still be saved, unless it's rush.
- A tray may queue past the wait limit to share a load on a busy machine while another is idle, if that
  saves a load and it keeps its margin.
- Whether a load is held is judged as if the load ahead didn't wait, since that one only waits because
  of the hold. If the held load is what ends that wait, the reason is `another_load_follows`.
- A hold counts as a wait for each of the load's trays that could have gone sooner, packed or expected.
  So it leaves the margin before their deadlines, and before the next downtime.

Trays that have changed:
- A tray has *changed* if it's no longer approved for its planned cycle, needs a test that its load
  didn't have, or was on time and is now due before its planned ready time. Setting or clearing the
  rush mark isn't such a change.
- A tray that was expected has also changed if it was packed after its planned load's start, or if
  that load's packed trays no longer fit on their planned shelves. They may slide along a shelf, and
  those that have changed in another way aren't counted.
- A tray that was packed in time for its load, and that staff left out of it, hasn't changed. That's
  so even if it came too heavy to fit, so another tray may be the one that's late.
- A plan doesn't record a tray's weight, size or level. So if one that was already packed is
  corrected, and its load no longer fits, another tray may be the one that's late.

Between plans:
- A tray that's still expected gets no preference for having been on time.
- After a plan with expected trays, the packed trays' search doesn't have one tray that lacks its
  margin or is rush sooner, and another later, just to save a load or for earlier ready times.
- Whatever in the previous plan no longer matches the request is planned again, with no error.
