# Notes
These are the rules that must always hold, and then the others that neither SPEC.md nor README.md gives.

## Rules that must always hold
1. A tanker is never scheduled to deliver more liters than it loaded, or to load more than it holds.
2. A new dipstick reading resets the estimate. The reading, and how far off the estimate was, stay on record
   unchanged, even once it's corrected, and whatever is reported or mended later.
3. A site's earliest dry time is never after its latest, and urgency always uses the earliest.
4. No tower is counted twice in a site's importance, and none that relays through it is left out.
5. An expected return of the grid never hides a site. It changes no estimate, and each site on its generator
   that may run dry within a plan's full hours, with the fuel that's coming, is in exactly one of `unreached`
   and `awaiting_grid`.
6. No plan has a tanker in two places at once, and a tanker is only ever out on one run. A new plan never counts
   on a drive being quicker than the present positions and speed allow. However late a run is, its tanker's
   later planned runs never begin before the run ahead of them is back.
7. No run is planned to wait between stops for long enough to have gone back and loaded: from leaving one stop
   to reaching the next takes less time than that would. Otherwise the run is planned as two, and other sites
   may be booked between them.
8. Going back to a missed stop, or delivering anywhere else but a remaining stop, leaves time to drive on from
   there to the next stop that's ahead, or to the depot. It puts the run off no further than that takes.
9. A tanker that's out of service has no planned run, and is never loaded.
10. A site's burn rates and sample count are those that it would have if its corrected readings had never been
    sent.
11. A site's levels and burn rates are those that it would have if its unlogged time on the grid were logged at
    a load of 0, in whatever order its grid changes came.
12. A site's levels and burn rates are those that it would have if each mended delivery had been reported with
    its present figure. The figure that was first reported is never lost.
13. A sample in which the tank may have run dry never lowers the fastest burn rate that was known before it. It's
    left out unless it's faster than that.
14. Splitting a log in two, at the same load, changes no estimate.
15. A grid change is saved for all of its sites or for none.

## Other rules
### Reports and grid changes
- Readings, deliveries, logs and grid changes may come late and in any order, but not from the future or before
  2000.
- A site can't have two readings or deliveries at one instant, or one of more than its tank holds. A grid change
  may share an instant with either.
- Any driver may report on any site or run. Readings and deliveries record who did.
- A reading's expected range goes by the earlier-dated reports alone, so a reading is compared with the estimate
  that it corrects.
- A grid change holds until the site's next, by `at`. Before its first change, a site is on its generator.
- An `expected_back_at` has to be after its change's `at`. A site shows its latest change's `has_grid_power` and
  `expected_back_at`, even once that has come due.
- An `Idempotency-Key` on a grid change is only compared with those on other grid changes.

### Estimates
- A tank that has never been dipped may be empty, so its site is urgent until a reading or a delivery.
- A generator burns a quarter of its full rate just to turn, and the rest in proportion to its load.
- Off the grid, a generator is taken to have run while nobody logged it. A log always wins, even on the grid.
- That unlogged time, and the future, are between the lightest and heaviest loads that ran in the 7 days up to
  the end of the site's last logged run, if those days have at least 6 hours of logged running. Otherwise the
  load may be anything. A log at a load of 0 isn't a run.
- Dry times are whole seconds, so the grid's last loss, which neither may come before, is rounded up. A loss only
  counts for that if the grid was on.

### Burn rates
- A burn sample is the time between two readings, with at least 6 hours of running, at least 5% of the tank
  burned, and no more unlogged time than a tenth of the running time.
- The burn rate spans the last three samples, give or take 10%. With one sample it spans the rated burn too, and
  with none it's the rated burn, give or take 25%.
- A sample in which fuel appears from nowhere, or whose rate is outside 0.1 to 1,000 liters an hour, is left out,
  and the next begins at the reading that showed it.
- Fuel has appeared from nowhere if a reading exceeds the sample's first, plus the deliveries between them. So it
  has if a reading exceeds the one before it, plus the deliveries between them, by more than 1% of the tank.
- To tell whether a tank may have run dry, the liters that a sample burned are shared over its logged running, by
  the usual burn at each load. It may have if that leaves less than 5% of the tank just before one of the
  sample's deliveries, and more than a tenth of the sample's logged running time came before that delivery. So
  may a tank that's empty at the sample's end.

### Plans
- A site's urgency is its importance times the hours of the plan that are left after its earliest dry time. A
  less urgent site never makes a more urgent one late.
- A tower with several uplinks counts toward each of them. One that's on the grid is left out of plans, but still
  counts as a dependent.
- If a site's `expected_back_at` is after the moment of planning, the plan ends for that site 6 hours after it,
  unless the plan itself ends sooner. That end takes the place of the plan's in the site's urgency, in whether
  and until when a stop is booked, and in how much it's sent. A listed site is in `awaiting_grid` if its `dry_at`
  isn't before that end.
- A site is ranked afresh for each visit, by when it would run dry with the fuel that's booked or on the road. So
  a hub's second visit can give way to a lone tower that by then has more service to lose.
- A stop is never moved to another tanker to make room. So a hub can take the only tanker that could save a
  second site, which is then listed, while one that could have saved the hub stays idle.
- A site that can't be reached in time is still sent a tanker, if one can get there within the plan's hours, with
  enough for a stop, and before any fuel that's on the road. But where other fuel is coming, an idle tanker
  needn't go unless it's in time, or saves more tower time than its trip takes. So a lone tower may wait for up
  to the length of that trip.
- A drive is 1.3 times the straight line, at the tanker's speed. Loading takes 30 minutes and a stop 20. Depots
  never run out, and drivers never rest.
- A site is sent enough to last 6 hours past the plan's end, if that fits, and a run's spare room then fills
  tanks further. Amounts assume the least fuel, so a tank may take less than was scheduled.
- A plan gets 409 `fleet_changed` if a run was loaded or finished while it was being made, or if a tanker that it
  took to be in service no longer is, even one that it has no run for. It gets 409 `plan_overtaken` if another
  plan was saved in that time and any of the data has changed.

### What a plan counts on from a run that's underway
- It counts on the stops that are ahead, unless the run is over an hour behind or its tanker is out of service.
  Then it uses neither those stops nor that tanker.
- It times those stops, and the return to where the depot now is, by the positions and speed as they are when
  planning begins, and never earlier than the run shows. The run is behind only once it's late for those times.
- The run drives on from its latest delivery, at that delivery's time. Unless that's after it was due to leave
  the last stop that's ticked off, it also needs time to drive on from that stop. Before any is ticked off,
  that's from where its depot was at the load, once loading was due to end or was reported, if later.

### Runs
- A delivery on a run is refused unless the run is underway and has that much left.
- A short load, or a delivery that leaves too little, cuts the run's remaining stops in proportion.
- A run that's put off puts off its tanker's later planned runs in turn, also a newer plan's, even one that was
  being made at the time. Each moves as a whole, only until the run before it is back, and even past the plan's
  end. Lateness is then measured from the new times. Nothing moves earlier.
- A late finish moves no times, since a driver may report it long after getting back.
- A driver may load a tanker's runs out of order. A run that was skipped keeps its times.
- A stop has been missed if a later stop of its run is ticked off.
- If a run has several stops at a site, a delivery is the next one that's ahead of the driver, unless one that
  was missed or cut to nothing is nearer to its time.

### Mended deliveries
- A mend is limited by what the tank holds now. One that repeats the present figure, or goes back to the first,
  still sets `mended_by`. Figures between the first and the present one aren't kept.
- On a run that's underway, each stop that isn't ticked off, even a missed one, gets the liters that it would
  have if the run's deliveries had been reported with their present figures, in the order that they were sent,
  and had ticked off the same stops. So a larger figure may cut it, and what a short load or another delivery
  took stays taken.
- A finished run doesn't follow a mend. The stops that it gave up are no longer scheduled, so they don't limit
  one.
