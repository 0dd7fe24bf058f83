# Notes

## Open questions for the owner
- **Does a run count if it was done in time, but logged after its window closed?** For now it does,
  and the history marks that period `logged_late` for good. Once a later run has counted, the period
  is missed whatever is logged afterward.
- **How far apart may two readings be, and still show an unbroken load?** SPEC.md doesn't say, so
  it's any distance, unless the administrator gives the requirement a limit.
- **What is a weak test?** For now, a test in or after its window that carried some load for the
  required minutes, but not the required load. A weekly run with no load isn't a weak monthly test,
  and an outage is never weak. Weak tests are counted in a row, so a good one starts the count again.
- **Does a weak test keep the period from being missed?** Some codes say so, if the heavier test
  follows. SPEC.md says that a run counts only if it held the load, so here it doesn't.

## Rules that must always hold
1. A run counts only if it held the required load for enough unbroken minutes.
2. A run that did so, in or after its window, does count, even if it was a real outage, unless the
   requirement rules outages out.
3. A test done too soon never moves the next window.
4. A missed period stays on record however many tests follow it.
5. Too many weak tests add a heavier one, which stays owed until it's done.
6. What was logged and decided is never lost or rewritten.
7. Only an administrator sets requirements, and an inspector changes no records.
