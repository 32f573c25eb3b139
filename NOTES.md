# Notes

## Open questions for the owner
None.

## Rules that must always hold
1. A fixed flight never moves, and no flight moves further than I allowed.
2. Every aircraft keeps its turnaround time.
3. No runway gets more flights than its limit.
4. A connection counts only if the wait meets the minimum for its terminals and the detour is within
   the limit.
5. Counted passengers never exceed a city pair's demand or a flight's seats.
6. I'm never asked to change the schedule unless more passengers connect.
7. A trade never breaks a runway limit or a turnaround time, and never moves a fixed flight.
8. Every pair whose passengers change is in exactly one list, so the lists' changes add up to the change
   in the total.
9. Stopping after any stage leaves a schedule that keeps every turnaround time and runway limit, and
   connects more passengers than stopping one stage sooner.
10. A plan never moves more flights than `--max-moved`, or gains less than `--min-gain` for each flight
    moved. Nor does any stage gain less than that.
11. The saved times are exactly those that were printed.
12. A run that fails leaves the `--save` file as it was, and never half written.
13. A round that starts from a saved schedule keeps every turnaround time that the first round had to keep.
14. Saving never changes aircraft.csv, runways.csv, terminals.csv, demand.csv or cities.csv.

## Other rules
- A supplied schedule that already breaks a turnaround time or a runway limit is refused, with a list of
  the short turns, and one crowded span for each limit. The program doesn't repair it.
- Local passengers take no seats: demand to or from the hub is ignored.
- Runway limits are rolling, and not by the clock hour. They count only the flights supplied, so a limit
  has to be this airline's share of the runway.
- Two flights may trade slots whatever the hours of the limit that they share, so slots can also be given
  as one limit each.
- A city pair may lose its last connection, if more passengers connect overall. It's reported.
- Flights move even for one more passenger, once it's certain that the supplied schedule couldn't carry
  them. On a large airline, a gain of a few may be too small to be certain.
- On up to 500 flights, a plan is never worse than the best single move or trade that's certain to gain
  and meets the terms.
- Only a certain gain counts toward `--min-gain`, for a plan or a stage: what it carries beyond the most
  that the schedule before it could. So on a large airline, a move that seems to gain just enough may be
  left out, or join another stage.
- Moves whose gain is too small to be certain join the next stage, or the last one if there's no next.
- No stage gains more for each flight than the one before it. If one would, the two are joined.
- With both `--max-moved` and `--min-gain`, the uncapped plan is the one for the same `--min-gain`, and a
  plan is better or worse than its stages after that much is taken off for each flight moved.
- A cap that the uncapped plan fits changes nothing.
- A sequence is on the day of its first departure. So an aircraft that lands at 23:20, with a `next_day`
  that begins at 23:55, waits 24 hours and 35 minutes, and that flight may move to 23:40.
- Every flight is in exactly one aircraft's sequence, and leaves from where the one before it landed.
- Two aircraft that would fly the same sequence tomorrow are refused. That includes one that repeats its
  own because its `next_day` is blank.
- A sequence's flights all leave within 24 hours of its first. One that doesn't is refused as out of order.
- A city has one code, so a city with two airports is two cities.
- Distances are great circles, and each is rounded to a whole kilometer.
- Only the city pairs in demand.csv have connections. To watch a pair with no demand, list it with 0.
- A passenger who stays with the same aircraft needs the same minimum wait as any other.
- Where connections compete for seats or demand, they're shared out to carry as many passengers as the
  program can find room for. Among sharings that carry as many, it prefers those that change the pairs'
  passengers least. Beyond that, no pair, and no shorter wait, is preferred.
- Both schedules' seats may be shared differently for that, so a pair's passengers in the supplied
  schedule can differ between runs that revise it differently.
- Passengers whom the revised schedule carries on connections that already existed are never reported as
  a gain. So the supplied schedule's count can differ a little between runs that allow different shifts.
- A pair gains or loses when its number of connections changes. One that trades a connection for
  another is listed only if its passengers change, in the third list. A connection counts even if it has
  no seats to offer.
- Codes and names are case-sensitive, and a flight number has no spaces.
- A flight keeps its length when it moves. One that moves past midnight is shown by its new clock time.
- A runway limit for an airport that no flight uses is refused, as a likely misspelling. So is a hub,
  and so is a flight to or from a city that cities.csv doesn't list.
- terminals.csv needs a row for every terminal that has arrivals with every one that has departures.
- A quoted heading can hide a row as any other cell can, and is refused by the same rule. The line that's
  named is the one on which the cell begins.
- The schedule is saved only once the whole plan has been printed. If the output is lost, nothing is saved.
- A turn that would be misread stops a save whether it would seem longer or shorter.
- Every saved time is written as it's printed, even if its flight doesn't move. So 6:00 becomes 06:00, and
  24:00 becomes 00:00.
- A saved `earlier` or `later` is at most 1439, which is the most that flights.csv may give.
- The saved schedule comes from flights.csv as it was when the run began. An edit that's made to the
  `--save` file during the run is replaced too.
