# Notes

## Rules that must always hold
1. No plan, stage or trade of slots moves a fixed flight, moves a flight further than I allowed, shortens an
   aircraft's turnaround time, or gives a runway more flights than its limit. A round that starts from a saved
   schedule keeps every turnaround time that the first round had to keep.
2. A connection counts only if the wait meets the minimum for its terminals and the detour is within
   the limit.
3. Counted passengers never exceed a city pair's demand or a flight's seats.
4. I'm never asked to change the schedule unless more passengers connect. Each stage connects more than
   stopping one stage sooner, and neither a plan nor a stage gains less than `--min-gain` for each flight moved.
5. A plan never moves more flights than `--max-moved`.
6. Every pair whose passengers change is in exactly one list, so the lists' changes add up to the change
   in the total.
7. The saved times are exactly those that were printed.
8. A run that fails leaves the `--save` file as it was, and never half written.
9. Saving never changes aircraft.csv, runways.csv, terminals.csv, demand.csv or cities.csv.

## Other rules
### Reading the files
- Codes and names are case-sensitive, and a flight number has no spaces.
- A city has one code, so a city with two airports is two cities.
- A hub, or a runway limit for an airport, that no flight uses is refused, as a likely misspelling.
- terminals.csv needs a row for every terminal that has arrivals with every one that has departures.
- Each flight in a sequence leaves from where the one before it landed, and within 24 hours of the sequence's
  first flight. One that leaves later is refused as out of order.
- A sequence is on the day of its first departure. So an aircraft that lands at 23:20, with a `next_day`
  that begins at 23:55, waits 24 hours and 35 minutes, and that flight may move to 23:40.
- An aircraft that repeats its own sequence because its `next_day` is blank counts as flying it tomorrow, so no
  other aircraft may name it.
- A quoted heading can hide a row as any other cell can, and is refused by the same rule. The line that's
  named is the one on which the cell begins.
- The refusal of a supplied schedule that already breaks its limits lists the short turns, and one crowded span
  for each runway limit. The program doesn't repair it.

### Moving flights
- A flight keeps its length when it moves. One that moves past midnight is shown by its new clock time.
- A runway limit counts only the flights supplied, so it has to be this airline's share of the runway.
- Two flights may trade slots whatever the hours of the limit that they share, so slots can also be given
  as one limit each.
- A city pair may lose its last connection, if more passengers connect overall.
- Flights move even for one more passenger, once that gain is certain. Only a certain gain counts toward
  `--min-gain` too. So on a large airline, a move that seems to gain just enough may be left out, or join
  another stage.
- On up to 500 flights, a plan is never worse than the best single move or trade that's certain to gain
  and meets `--max-moved` and `--min-gain`.
- A cap that the uncapped plan fits changes nothing.
- With both `--max-moved` and `--min-gain`, the uncapped plan is the one for the same `--min-gain`, and a
  plan is better or worse than its stages after that much is taken off for each flight moved.
- Moves whose gain is too small to be certain join the next stage, or the last one if there's no next.
- No stage gains more for each flight than the one before it. If one would, the two are joined.

### Counting passengers
- Only the city pairs in demand.csv have connections. To watch a pair with no demand, list it with 0.
- Local passengers take no seats: demand to or from the hub is ignored.
- Distances are great circles, and each is rounded to a whole kilometer.
- A passenger who stays with the same aircraft needs the same minimum wait as any other.
- Among the sharings of seats that carry as many and change the pairs as little, no pair, and no shorter wait,
  is preferred. All three lists and `--connections` use the same sharing.
- The supplied schedule's seats are shared again to match the revised one's, and passengers on connections that
  already existed are never reported as a gain. So a pair's passengers in the supplied schedule, and even its
  total, can differ a little between runs that revise it differently.
- A pair gains or loses when its number of connections changes, and a connection counts even if it has no seats
  to offer. A pair that exchanges one connection for another is listed only if its passengers change.

### Saving
- An existing `--save` file is replaced, even if it's a copy of one of the other five inputs.
- Every saved time is written as it's printed, even if its flight doesn't move. So 6:00 becomes 06:00, and
  24:00 becomes 00:00.
- A saved `earlier` or `later` is at most 1439, which is the most that flights.csv may give.
- The saved schedule comes from flights.csv as it was when the run began. An edit that's made to the
  `--save` file during the run is replaced too.
