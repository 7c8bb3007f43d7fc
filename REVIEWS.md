# Reviews

## 2027-01-07, at 621dc12
Tried on the running server, with Postgres:
- Strangers and wrong roles, odd bodies, names and dates, paging, and repeats under an `Idempotency-Key`.
- 400 drawn fleets, planned before and during a run, against a separate model of the tanks. Their runs took
  about 450 deliveries and 400 mends, some of them racing.
- 500 deliveries and mends from six callers, while the server was killed five times. None was lost or doubled.
- Plans for 10,000 sites and 200 tankers while drivers deliver, and sites with a year of logs.

There are two bugs. None was found in mending.

Below, T is now. Unless it says otherwise, a site is on the equator and off the grid, with a tank of 1,000
liters and a rating of 8, and is read at T. There's one tanker, of 1,000 liters and 40 km/h, at latitude 0,
longitude 0.

### Bug 1: a plan parks a tanker for a day between two stops, while a tower a mile away goes dark
Add these sites, and three more with grid power that relay through Hub. Then `POST /plans {"hours":72}`.

| Site | Longitude | Tank | Rating | Reads | Earliest dry time |
|-|-|-|-|-|-|
| Hub | 0.10 | 1,000 | 16 | 1,000 | T+50h |
| A | 0.11 | 500 | 8 | 20 | T+2h |
| B | 0.12 | 1,000 | 8 | 100 | T+10h |

**Right:** nothing is unreached. Each site is under half an hour from the depot, and Hub needs nothing for two
days. SPEC.md has tankers go where they keep the most service running, and lists the sites that they can't reach
in time. The program itself reaches them all if Hub has two dependents, or if the plan is for 24 hours.

**It did:** the first run is at A at T+54m and at Hub at T+25h, though they're two minutes apart. B is unreached,
and gets fuel at T+26h38m, so it may be dark for over 16 hours. Once that run is loaded and A is served, a new
24-hour plan has no runs at all, and lists B with a null `arrives_at`.

README.md allows that a better plan may exist, but this one leaves the only tanker idle for 23 hours and gains
nothing by it. It isn't rare: in a drawn 72-hour plan for 100 sites and 5 tankers, 2 of 24 runs had over 8 hours
between two stops, and 3 sites were unreached. A 24-hour plan can do it too. Give Hub five dependents, a rating
of 8 and a full tank of 200, have B read 50, and make the tanker 400. It then waits almost 9 hours after A, and B
may be dark for over 6.

### Bug 2: a grid change for 120 sites with long logs gets 500, every time
Give each of 120 sites on the grid a year of hourly logs (8,760) and a reading or two. Then `POST /grid` with
their ids and `"has_grid_power":false`. To save time, I inserted the logs by SQL, as rows that the API accepts.

**Right:** 201. A change may name 10,000 sites, nothing limits a site's logs, and SPEC.md has readings be only
occasional.

**It did:** 500, "this needs more than a request's memory limit of 268435456 bytes". 110 such sites passed, and
each size that I tried from 120 to 200 failed. After three tries with 200, all of them were still on the grid,
where no plan sends fuel. A return of the grid fails in the same way. Sending 100 at a time works.

### For the owner to decide
Each of these follows the ticket or NOTES.md, or isn't ruled out by them. I saw each, and each could hurt.

These make a site look safer than it is, with no warning:
1. **Should a light test run set the load for a blackout?** A site with 100 liters loses the grid at T, and is
   dry at T+10h at the earliest. Give it one log, of 15 minutes at a load of 10, four days ago on the grid. That
   time becomes T+30h46m, and a 24-hour plan neither serves nor lists it.
2. **Should a loss count if it's dated before the site was added?** Add a site with grid power and 20 liters, and
   report a loss at T-1h. That gets 201, but the site stays on the grid and out of plans.
3. **Should a mend put off a stop that it brings back?** Y (longitude 0.5534) reads 35, and its run loads 990. The
   driver reports 990 for 99 at longitude -0.5534, off the list. After the mend, Y's stop is still at T+2h30m,
   though it's a 4-hour drive, and a new plan lists nothing. With 99 from the start, the stop is at T+4h and Y is
   listed. Likewise, a new plan trusts a loaded run's times after its tanker's speed is lowered from 40 to 10.
4. **Should a delivery be attachable to its run later?** In the ticket's case 5, Far's real 150 liters are refused,
   so the driver sends them with no run. Mend Near's 900 to 500, and Far is promised 495 again. A new plan counts
   both, and neither serves nor lists Far, which may be dry at T+18h.
5. **Should a delivery's time or site be mendable?** A driver dips 100, pumps 400, dips 500, and then reports the
   delivery with no `at`. The site shows 900. A run's delivery may also be dated a year before its load. One that's
   sent to the wrong site can only be mended down to 1 liter, and leaves that site's stop ticked off.
6. **Should a new rating set aside the old samples?** With two samples at 8 liters an hour, changing the rating to
   24, as for a larger generator, leaves the fastest rate at 8.80.
7. **Should a learned rate outlast 50 readings?** Fifty that made no sample took a fastest rate of 22 back to 10.

These refuse a true report, or waste a tanker:

8. **Should a load be mendable?** After a load is typed as 100, its delivery can't be mended to 900. This is
   NOTES.md's open question.
9. **Should a finished run take a late delivery?** Any driver can finish another's run. The real delivery then gets
   409, so it can never be recorded on that run.
10. **Should a run that's loaded early move earlier?** A driver loads a tanker's last run, due at T+15h, in place of
    its first. A new plan takes the tanker to be out until T+17h50m, and its site to be dark for 14 hours.
11. **Should a stop move to an idle tanker?** A hub (longitude 0.1, one dependent) reads 30, and a lone site (-0.4)
    reads 21. The lone site is 54 minutes late, while a second tanker at 0.4, which could serve the hub, has no run.

## 2027-01-07, at 969d269
This looked where the review above didn't. The code is the same, so its bugs and questions stand. These held up:
- Upgrades from three older builds (a3f7ebb, 1f62e4c and c86f6f7), each with five drawn fleets in mid-run, and then
  about 2,800 loads, deliveries, mends, finishes, plans and changes of service.
- Two servers on one database, taking about 40,000 racing writes while their connections to it were cut every 5
  seconds. No delivery was lost or doubled, and no forecast was left stale.
- Plans of 24,000 stops, planning again until 38,000 runs were saved, and 10,000 sites in one chain or ring.
- One site with 525,600 logs, and nulls in a `PATCH`. I inserted those logs and the chain by SQL.

Small cases where two rules meet found three more bugs. T, the sites and the tanker are as above, and the numbers
go on from there.

### Bug 3: fuel that appears from nowhere can halve the learned burn rate
Give a site a tank of 5,000, and log it at a load of 100 from T-192h to T. It's read every 24 hours in that time:
1,000, 808, **1,000**, 808, 616, 424, **616**, 424 and 232. So it burns its rated 8 liters an hour, and was twice
topped up with no report.

**Right:** rates of about 7.20 to 8.80, and an earliest dry time no later than T+29h. NOTES.md says that "a sample
in which fuel appears from nowhere" is left out, and the program sees that fuel, since it records differences of
+384 and +341. It gives T+26h if the top-ups are reported, or if the two bold readings are one liter higher.

**It did:** rates of 3.60 to 4.40, from 2 samples, and an earliest dry time of T+52h44m. A 48-hour plan neither
serves nor lists the site, which is dark for the last 19 hours of it.

### Bug 4: after a depot is moved, a new plan has its tanker in two places
A (longitude 0.1) reads 20. Make a 24-hour plan, and load its run. Then `PATCH /tankers/1 {"depot_longitude":2}`,
add B (longitude 2.1), which reads 40 and so may be dry at T+4h, and plan again.

**Right:** B is unreached. The tanker is due at A at T+52m, and the new depot is almost 7 hours from there. Rule 6
in NOTES.md says that no plan has a tanker in two places at once.

**It did:** the new run loads at the new depot at T+1h33m, and is at B at T+2h25m. That's 222 km from A, 73 minutes
after leaving it. Nothing is listed, though B may be dark for about 5 hours. Planning once more after A's delivery
gives the same.

Likewise, if A's longitude is corrected to 1 after the load, a new plan counts on its stop at T+52m, and lists
nothing. It's now a drive of over 3 hours, and A may be dry in 2. Question 3 above has this for a change of speed.

### Bug 5: a tanker with fuel to spare passes by a tower a mile away
A (longitude 2.21) reads 360, and B (2.20) reads 400. Each has a tank of 2,000 and a rating of 32. Make a 24-hour plan.

**Right:** the run stops at both. A needs 840 liters to last 6 hours past the plan's end, and the other 160 would
keep B up for 4 more hours. NOTES.md says that "a tanker is still sent if one can get there within the plan's
hours", and names no smallest delivery. A tanker of 1,050 liters does stop at both.

**It did:** A gets all 1,000. B, which may be dry at T+10h, gets nothing, and is listed with a null `arrives_at`.

It can also list a site that could have been saved. Put two sites at longitudes 1.11 and 1.10, each rated 10 and
reading 100. A 72-hour plan's first run takes 956 liters to one, which needs 875. The other may be dark from T+8h
until the second run comes at T+13h20m, though the spare 125 would have lasted it until T+18h.

### For the owner to decide
Each of these follows README.md or NOTES.md, or isn't ruled out by them. I saw each, and each could hurt.

These make a site look safer than it is, with no warning:

12. **Should a dip of a few liters count as a dry tank?** A site is rated 10, burns that, and is logged at a load of
    100 throughout. Twice it gets 200 liters, stalls, and is dipped at 5 liters 40 hours later, before pumping. Its
    fastest rate becomes 5.50, so 204 liters seem to last 37 hours and not 20, and a 24-hour plan doesn't list it.
    With dips of 0, or none, the rate is 12.50. So the dip that README.md suggests is what does the harm.
13. **Should the last ten logs set the load, however short they are?** A site with 120 liters is logged at a load of
    90 by day and 30 by night. At dawn its earliest dry time is T+13h if each log is 12 hours long. With the same
    time logged by the hour, it's T+25h, and a 24-hour plan doesn't list it. This is question 1, with no test run.
14. **Should a larger tank undo old samples?** Two samples of 200 liters give a fastest rate of 22. Changing the tank
    from 1,000 to 10,000 takes that back to 10, and the earliest dry time from T+9h to T+20h.
15. **Should `unreached` show a second dark spell?** An empty site at longitude 2 is listed with an `arrives_at` of
    T+7h44m. Its tanker holds 100 liters, so it may be dark again from T+17h44m to T+23h, which no list shows.

These lose service that the tanker could have kept:

16. **Should one far tower come before ten near ones?** One site (longitude 1.66) is empty, and ten (0.01 to 0.10)
    read 50. A tanker of 8,000 liters goes to the far one first, and all ten may be dark for 8 to 11 hours, or 95 in
    all. Serving them on the way would have cost the far one under 4.
17. **Should a tower be sent fuel while its only uplink stays dark?** An empty hub (longitude 9) is out of reach. Its
    empty dependent (1.5) is still served first, which restores no service, and a lone site (-1.5) that reads 70
    may be dark for 10 hours.

This one misleads an audit:

18. **Should a first reading have a difference?** A new site's first dip, of 150, is recorded for good as -350 liters,
    which looks like missing fuel.
