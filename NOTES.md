# Notes

## Open questions about the spec
None. REVIEWS.md has the reviews' findings that the owner has let stand.

## Rules that must always hold
1. A tanker is never scheduled to deliver more liters than it loaded, or to load more than it holds.
2. A new dipstick reading resets the estimate, and how far off the estimate was stays on record.
3. A site's earliest dry time is never after its latest, and urgency always uses the earliest.
4. No tower is counted twice in a site's importance, and none that relays through it is left out.
5. An expected return of the grid never hides a site. Each site on its generator that may run dry within
   a plan's full hours, with the fuel that's coming, is in exactly one of `unreached` and `awaiting_grid`.
6. No plan has a tanker in two places at once, and a tanker is only ever out on one run. However late a
   run is, its tanker's later planned runs never begin before the run ahead of them is back.
7. A site's burn rates and sample count are those that it would have if its corrected readings had
   never been sent.
8. A corrected reading and its difference stay on record.
9. A sample in which the tank may have run dry never lowers the fastest burn rate that was known before
   it.
10. A tanker that's out of service has no planned run, and is never loaded.
11. Going back to a missed stop leaves time to drive on from there, and puts the run off no further than
    that takes.
12. A site's levels and burn rates are those that it would have if its unlogged time on the grid were
    logged at a load of 0, in whatever order its grid changes came.
13. A grid change is saved for all of its sites or for none.
14. A site's levels and burn rates are those that it would have if each mended delivery had been reported
    with its present figure.
15. The figure that was first reported for a delivery is never lost.
16. Splitting a log in two, at the same load, changes no estimate.
17. No run is planned to wait between stops for long enough to have gone back and loaded.
18. A new plan never counts on a drive being quicker than the present positions and speed allow.

## Other rules
### Reports
- Reports and logs may come late and in any order, but not from the future or before 2000.
- A site can't have two readings or deliveries at one instant, or one of more than its tank holds.
- A reading or a delivery can't be removed. README.md says how each is put right.
- A reading's difference is from the middle of the range that was expected for its time. Reports that
  come in later don't change it. That range goes by the earlier-dated reports alone, so a reading is
  compared with the estimate that it corrects.
- Any driver may report on any site or run. Readings and deliveries record who did.

### Mended deliveries
- A mend is limited by what the tank holds now. One that repeats the present figure, or goes back to the first,
  still sets `mended_by`. Figures between the first and the present one aren't kept.
- A mend that would have a run deliver more than it loaded gets 409 `not_aboard`, even once the run is finished.
  A mistyped load can't be mended.
- On a run that's underway, each stop that isn't ticked off, even a missed one, gets the liters that it would
  have if the run's deliveries had been reported with their present figures, in the order that they were sent,
  and had ticked off the same stops. So a larger figure may cut it, and what a short load or another delivery
  took stays taken. So does what an older build cut.
- A mend leaves a stop that's ticked off as it is, and all of a finished run. The stops that a finished run
  gave up are no longer scheduled, so they don't limit a mend.

### Grid changes
- A change's `at` is limited like a reading's, and it may share an instant with a reading or a delivery.
- Each holds until the site's next, by `at`, and one for the same site and instant replaces the earlier.
  Before its first change, a site is on its generator.
- A change names 1 to 10,000 sites, not counting repeats. An `expected_back_at` has to be after its `at`,
  and can't come with power on.
- A site shows its latest change's `has_grid_power` and `expected_back_at`, even once that has come due.
- Adding a site with grid power, or a `PATCH` that alters the flag, records a change dated now. A site that
  an older build saved with grid power has it from when this build first starts.
- An `Idempotency-Key` on a grid change is only compared with those on other grid changes.
- A grid change alters no run, no saved plan and no recorded difference.

### Estimates
- A tank that has never been dipped may be empty, so its site is urgent until a reading or a delivery.
- A generator burns a quarter of its full rate just to turn, and the rest in proportion to its load.
- A generator is taken to have run while nobody logged it, unless its site was on the grid, which counts
  as a logged load of 0. A log always wins. Operators log any other stop as a load of 0.
- Other unlogged time, and the future, are between the lightest and heaviest loads that ran in the 7 days
  up to the end of the site's last logged run, if those days have at least 6 hours of logged running.
  Otherwise the load may be anything. A log at a load of 0 isn't a run.
- A burn sample is the time between two readings, with at least 6 hours of running, at least 5% of the
  tank burned, and no more unlogged time than a tenth of the running time.
- The burn rate spans the last three samples, give or take 10%. With one sample it spans the rated burn
  too, and with none it's the rated burn, give or take 25%. Only the last 50 readings are used,
  not counting those that were corrected.
- A good sample doesn't outlast those 50 readings, even if every sample since was left out. The rates then
  go back to the rated burn, which may be lower.
- A dip before pumping only keeps a true sample if the dip ends a sample. Otherwise the sample goes on past
  the delivery, and the usual rule judges it.
- A sample in which fuel appears from nowhere, or whose rate is outside 0.1 to 1,000 liters an hour, is
  left out, and the next begins at the reading that showed it.
- Fuel has appeared from nowhere if a reading exceeds the sample's first, plus the deliveries between them.
  So it has if a reading exceeds the one before it, plus the deliveries between them, by more than 1% of
  the tank. Corrected readings take no part.
- A forecast that an older build saved goes by that build's rules until the site's next report, log or
  `PATCH`, which may be empty.
- A site on the grid has null dry times, and is listed after all the others, by id. It's left out of plans,
  but still counts as a dependent.
- For any other site, neither dry time is before its grid last went from on to off. Dry times are whole
  seconds, so that instant is rounded up. An expected return changes no estimate.

### Plans
- A site's importance is 1, plus its dependents. Its urgency is its importance times the hours of the
  plan that are left after its earliest dry time. A less urgent site never makes a more urgent one late.
- If a site's `expected_back_at` is after the moment of planning, the plan ends for that site 6 hours after
  it, unless the plan itself ends sooner. That end takes the place of the plan's in the site's urgency, in
  whether and until when a stop is booked, and in how much it's sent. One that has come due is ignored.
- A site that would be unreached over the plan's full hours, but whose `dry_at` isn't before its own end, is
  listed in `awaiting_grid` instead. That list is saved with the plan, and is empty for older plans.
- A site is ranked afresh for each visit, by when it would run dry with the fuel that's booked or on the
  road. So a hub's second visit can give way to a lone tower that by then has more service to lose.
- A stop is never moved to another tanker to make room. So a hub can take the only tanker that could save
  a second site, which is then listed, while one that could have saved the hub stays idle.
- A tower with several uplinks counts toward each of them.
- A site that can't be reached in time is listed, and a tanker is still sent if one can get there
  within the plan's hours, with a quarter of what the site would take, and before any fuel that's on the road.
- But where other fuel is coming, an idle tanker needn't go unless it's in time, or saves more tower time
  than its trip takes. So a lone tower may wait for up to the length of that trip.
- A drive is 1.3 times the straight line, at the tanker's speed. Loading takes 30 minutes and a stop
  20. Depots never run out, and drivers never rest.
- The time from leaving a stop to reaching the run's next is less than going by way of the depot and loading
  there. Otherwise the run is planned as two, and other sites may be booked between them.
- A site is sent enough to last 6 hours past the plan's end, if that fits, and a run's spare room then
  fills tanks further. Amounts assume the least fuel, so a tank may take less than was scheduled.
- A new plan cancels every run that hasn't been loaded. It gets 409 if a run was loaded or finished
  while it was being made, or if another plan was saved in that time and any of the data has changed.
- A plan also gets 409 if a tanker that it took to be in service no longer is when it's saved, even one
  that it has no run for. The code is `fleet_changed`, as for a load or a finish.
- A new plan counts on the stops ahead of a run that's underway, unless the run is over an hour behind
  or its tanker is out of service. Then it uses neither those stops nor that tanker.
- It times those stops, and the return, by the positions and speed as they are when planning begins, and
  never earlier than the run shows. The run is behind only once it's late for those times. Its own times stay.
- Such a run drives on from its latest delivery, at that delivery's time. Unless that's after it was due to
  leave the last stop that's ticked off, it also needs time to drive on from that stop. Before any is ticked
  off, that's from where its depot was at the load, once loading was due to end or was reported, if later.
- A run that an older build loaded is taken to have loaded on time, where its depot was when this build first
  started.
- A short load, or a delivery that leaves too little, cuts the run's remaining stops in proportion. A
  late one puts them off. The `unreached` list is as of planning, so plan again after either.
- A run that's put off puts off its tanker's later planned runs in turn, also a newer plan's, even one
  that was being made at the time. Each moves as a whole, only until the run before it is back, and
  even past the plan's end. Lateness is then measured from the new times. Nothing moves earlier.
- A late finish moves no times, since a driver may report it long after getting back.
- A driver may load a tanker's runs out of order. A run that was skipped keeps its times.
- A stop has been missed if a later stop of its run is ticked off. A delivery that ticks off a missed
  stop, or that's none of the run's remaining stops, puts the run off only until there's time to drive
  from there to the next stop that's ahead, or to the depot.
- If a run has several stops at a site, a delivery is the next one that's ahead of the driver, unless
  one that was missed or cut to nothing is nearer to its time.
- A delivery on a run is refused unless the run is underway and has that much left.
