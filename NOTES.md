# Notes

## Open questions
None.

## Rules that must always hold
1. **Approved cycle.** A tray goes only into a cycle that's listed for it.
2. **Limits.** No load is over its weight limit, no shelf is overloaded, and every tray has a place
   of its own on a shelf that suits it.
3. **Ready means ready.** A ready time includes the whole run, the cooling and any required test.
4. **Waiting is harmless.** A load never waits for more trays, or is held for one, if that would make
   one of its own late. While staff start each load on time with whichever of its trays are there, a
   packed tray that was on time and hasn't changed stays on time in the next plan. That's so whatever
   arrives, whatever becomes of other trays' deadlines, cycles, tests and rush marks, and whether
   expected trays come early, late, heavier or never. It assumes that the machines run as planned, and
   that the trays that were packed still fit their loads.
5. **Machines are really free.** A machine runs one load at a time, and none while it's busy or down.
6. **No tray is forgotten.** Each tray is in exactly one load, unless it's overdue or no machine can
   take it, and the late list has exactly the trays that won't be ready when they're needed.
7. **Trays are really there.** No load is planned to start before all its trays should be packed, and
   one that starts now has only packed trays.
8. **Announcing is harmless.** Announcing a tray never makes a packed tray late, or later if it's late
   already.
9. **No move for nothing.** Asking again with nothing changed moves no tray, unless the plan gets
   strictly better or a rule requires it.
10. **Rush doesn't wait.** A load with a rush tray never waits for more trays, and isn't held for one.
    A *rush tray* is a packed tray with the rush mark.
11. **Announcing doesn't delay rush.** Announcing a tray never makes a rush tray ready later.
12. **No tray is left behind.** No late, packed tray would be ready sooner in a load of its own after
    some machine's others. Nor would a late expected one, unless its leaving would take a hold past its
    limits.
13. **A mark doesn't backfire.** Rush trays are never worse off than those trays are in the same call
    with no tray marked.
14. **A mark breaks no promise.** A rush mark never makes an unchanged, packed tray late that the
    previous plan had on time, and can still have on time.

Rules 8 and 11, and the finer rules on announcing below, compare calls that have the same previous plan.

## Other rules
Loads and times:
- A test holds the whole load, and runs after the cooling.
- A tray that needs a test never goes into a cycle whose test is `unavailable`.
- A tray that's ready exactly at its deadline is on time.
- A tray that's late anyway may be put behind trays that can still be saved, unless it's rush.
- On a machine with one shelf, that shelf is both the top and the bottom.
- One bad record means no new plan for any tray.

Waiting:
- A load is full at `full_percent` of the machine's total shelf width, or of the weight that the
  cycle and the shelves allow, whichever comes first.
- A load doesn't wait past a downtime that it could finish before. It stops waiting a margin early.
- If several limits end a wait at the same moment, `start_reason` may name any one of them.
- The wait limit only ends a wait or a hold. A tray may queue for longer behind other loads, or to
  share a load on a busy machine while another is idle, if that saves a load and it keeps its margin.

Expected trays:
- An expected tray whose time is now or past is *overdue*, and is in no load. If no machine could
  take it anyway, the late list gives that reason instead.
- A load is *held* if its earliest start would be sooner but for an expected tray. That's judged as
  if the load ahead didn't wait, since it only waits because of the hold.
- For the load's trays that could have gone sooner, packed or expected, a hold is a wait. It keeps to
  their deadlines and the next downtime, both with the margin, and to their wait limits. It also ends
  by the wait limit of every packed tray behind it on that machine.
- A partly full load right ahead of a held one waits too, under the usual limits and one more: its
  run ends a margin before the held load's earliest start. That limit's reason is
  `another_load_follows`.
- Each packed tray is ready either with the margin to spare, or no later than the same call would
  have it with the expected trays left out. One that's late there is exactly as late, even if the
  search that adds the expected trays comes across a better place for it. Rule 12 holds for the packed
  trays even with the expected ones taken out of the plan.
- No expected tray is left late if a load of its own, anywhere in a machine's queue, would save it
  within these rules and make no other tray late.

Rush trays:
- A rush tray gets the machine, cycle and load that have it ready soonest, whatever its deadline. With
  several, the fewest of them are late, and then the sum of their ready times is least. Only the promise to
  an on-time tray comes before that (rules 4 and 14).
- Rush trays are *worse off* if more of them are late, or as many with a greater sum of ready times.
  That leaves expected trays out, and counts no load's wait for more trays.
- They're never worse off than with no previous plan, where that plan would keep every promise.
- With no previous plan, they're never worse off than in the same call with all other trays left out.
- A rush tray may make a tray late that's new, still expected or has changed, and a late one later.
- After a delay, a breakdown or a load that no longer fits, a tray loses its promise against rush trays
  only if following the previous plan would no longer have it on time. Such a tray is *stranded*.
  Following the plan means running its loads in order, each as soon as it can, without the trays that
  have changed. A load's trays go back on their shelves in their listed order, as far as they fit.
- Stranded trays may still make another promised tray late, if it's late with no tray marked too. Rush
  trays then leave on time every promised tray that's on time with none marked, stranded or not. If
  that leaves the rush trays worse off, the stranded trays take no such place.
- A load with a rush tray has the reason `rush`, even if it's full or another load follows.
- A rush tray is ready exactly when the same call would have it with the expected trays left out. An
  expected tray may share its load only if it should be packed by then. Once packed, a tray that was
  announced has its promise as any other does, even against a rush tray that comes later.
- Setting or clearing the mark doesn't make a tray one that has changed, so it keeps its promise.

Between plans:
- A load that hasn't started may be regrouped by the next plan, when that gives a better one. Plans
  are compared over all their trays, as if no load waited for more.
- If what's left of the previous plan keeps every rule, each tray keeps its machine, load, shelf and
  position, and the loads keep their order, unless the new plan is strictly better. Times are worked
  out afresh, and trays slide along a shelf when one leaves or changes width.
- New trays are fitted into that plan, however many there are, and whether or not any is expected. The
  others move only for a plan that's strictly better than that fit, or where a rule requires it.
- After a plan with expected trays, the packed trays' search doesn't have one tray that lacks its
  margin or is rush sooner, and another later, just to save a load or for earlier ready times.
- If staying put would break a rule, the expected trays are planned afresh around the packed ones,
  and any tray may move.
- If no tray is marked as expected in the request or in the previous plan's loads, a tray that has
  changed is given a place afresh, even if its old one was as good.
- A newcomer never takes the place of a tray that was on time, except as a rush tray may. To override
  that in an emergency, the caller plans again with no previous plan. But a load that has waited may
  lose its margin to one.
- After a breakdown or a long delay, the stranded trays may take the place of a load that has waited
  on a healthy machine, if fewer of the trays that were on time then end up late, or as many less late.
- A tray that's still expected has no promise of staying on time, and no preference for having been.
  Once packed, it has the promise of any tray that the last plan had on time.
- A tray has *changed* if it's no longer approved for its planned cycle, needs a test that its load
  didn't have, or was on time and is now due before its planned ready time. If it was on time, it
  then comes after rush trays and the on-time trays that haven't changed, and before all others.
- A tray that was expected has also changed if it was packed after its planned load's start, or if
  that load's packed trays no longer fit on their planned shelves. They may slide along a shelf, and
  those that have changed in another way aren't counted.
- A tray that was packed in time for its load, and that staff left behind, keeps its promise. That's
  so even if it came too heavy to fit, so another tray may be the one that's late.
- A plan doesn't record a tray's weight, size or level. So if one that was already packed is
  corrected, and its load no longer fits, another tray may be the one that's late.
- Whatever in the previous plan no longer matches the request is planned again, with no error.
