# Notes

## Open questions about the spec
- **Does a tower with a second uplink depend on the first?** The spec counts "the other towers that
  relay through" a site, so it counts toward each of its uplinks, though it might outlast losing one.
- **What did a generator do while nobody logged it?** It's taken to have run, since guessing that it
  was off could leave a tower dry. Operators log a stop as a period with a load of 0.
- **What about a site that can't be reached in time?** It's listed, and a tanker is still sent if
  one can get there within the plan's hours.

## Rules that must always hold
1. A tanker is never scheduled to deliver more liters than it loaded, or to load more than it holds.
2. A new dipstick reading resets the estimate, and how far off the estimate was stays on record.
3. A site's earliest dry time is never after its latest, and urgency always uses the earliest.
4. No tower is counted twice in a site's importance, and none that relays through it is left out.
5. A site that may run dry before a tanker gets there is always listed as unreached.
6. A tanker is never in two places at once.
