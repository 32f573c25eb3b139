# hubtime

Nudges an airline's flight times so that more passengers can connect at its hub, within runway limits
and aircraft turnaround times. It prints the revised schedule, the city pairs that gain or lose a
connection, and every other pair whose passengers change. It can split the plan into stages, and limit how
many flights move. It changes no files, unless you ask it to save the revised schedule.

    stet build
    tmp/main example --hub DEL

That prints, in part:

    Revised schedule
    Flight  From  To   Departs  Arrives  Shift
    HT101   BOM   DEL  05:50    08:00      -10
    HT102   DEL   SXR  09:00    10:30      +10
    ...
    City pairs that gain a connection
    From  To   Connections  Passengers  Demand
    BOM   SXR       0 -> 1     0 -> 35      35
    ...
    City pairs that lose a connection
    From  To   Connections  Passengers  Demand
    AMD   GAU       1 -> 0      8 -> 0       8

    Other city pairs whose passengers change
    None

    Flights moved: 12 of 18
    Connecting passengers a day: 63 -> 250 (+187)

| Option | Meaning | Default |
|-|-|-|
| `--hub CODE` | The hub, as the files spell it | Required |
| `--step MINUTES` | Flights move by whole multiples of this | 5 |
| `--max-wait MINUTES` | The longest wait that counts as a connection | 180 |
| `--max-detour PERCENT` | How much longer than the direct distance a trip through the hub may be | 50 |
| `--max-moved FLIGHTS` | The most flights that may move, counting those that are dragged or traded | No cap |
| `--min-gain PASSENGERS` | What moving one flight has to be worth | 0 |
| `--connections` | Also list every connection, with its wait and passengers | |
| `--stages` | Also split the plan into stages that can be adopted in order | |
| `--save FILE` | Also write the revised schedule to FILE, as the next round's flights.csv | |

It exits with 1 for a mistake in the files or a schedule that already breaks its limits, with 2 for a
wrong option or a file that can't be read, and with 3 if the output couldn't be written or the schedule
couldn't be saved.

## The files
The folder holds six CSV files, as example/ does. They're in UTF-8. Columns can be in any order, and
others are ignored, though no two may have the same name. The schedule repeats daily in one time zone, so
flights, waits and limits can run past midnight. Times are written as 06:45, and lengths of time in
minutes.

| File | Columns | Meaning |
|-|-|-|
| flights.csv | flight, from, to, departs, arrives, seats, terminal, earlier, later | `seats` are those open to connecting passengers. `terminal` is the one at the hub, and is blank for other flights. `earlier` and `later` are how far the flight may move, and 0 for both makes it fixed. |
| aircraft.csv | aircraft, turnaround, flights, and optionally next_day | `flights` are the day's flights in order, with spaces between. `next_day` names the aircraft whose sequence this one flies tomorrow. Without it, an aircraft that ends where it began repeats its own. Either way, it keeps its own turnaround overnight, and in every sequence that it goes on to fly. Any other aircraft has no overnight turn, and a warning on standard error says so. |
| runways.csv | airport, movements, from, until, minutes, limit | From `from` up to `until`, at most `limit` `arrivals`, `departures` or `both` in any span of `minutes`. 00:00 to 24:00 is all day, and a limit of 0 is a curfew. Any airport can have several limits, or none. |
| terminals.csv | from, to, minutes | The minimum wait, from the arrival's terminal to the departure's. |
| demand.csv | from, to, passengers | How many people a day would travel through the hub, in that direction. |
| cities.csv | city, latitude, longitude | Every city that a flight or the demand names. The degrees are for measuring detours. |

A file is refused if a quoted cell holds a line break, and also at least as many commas as separate the
file's headings. That's what two ditto marks (`"`) make of the rows between them, which would be lost. Write
the words out, or type the mark as `""""`. Other quoted cells may hold commas and line breaks.

`next_day` always means the day after. So a flight that leaves the evening before belongs at the end of
the previous sequence. If a revised schedule takes a sequence's first flight back across midnight, move
it there before you type that schedule in, or its overnight turn will be misread. `--save` refuses such a
schedule.

## How it chooses
It tries moving flights a few steps, dragging along the same aircraft's other flights. It looks for the
most connecting passengers, and then for the fewest minutes moved. The search is a heuristic, so a better
schedule may exist, but the same input always gives the same answer. Last, it puts back the flights whose
moves turn out to carry nobody extra, though it can miss a few.

It also tries trading slots between any two flights that count toward the same runway limit, at any
airport. Each takes the other's time on the runway, and drags its aircraft's other flights as usual. On
up to 500 flights with crowded runways, it also tries some rings of three or more that all have to move at
once, but it can miss one.

On up to 500 flights, a plan with no cap or least gain leaves no single move, with the flights that it drags, and
no trade, that's certain to carry more. A gain is certain if the count beats the most that the plan could carry,
however its seats were shared. On more than 500 flights, moves and trades are judged only by quicker counts. Those
can miss all of a gain that needs many other passengers to change flights, which can be 50 passengers or more for
one move. The program can then even say that nothing should move.

Sharing seats among connections is a heuristic too. A count is nearly always the best possible, but on a
large airline it can be a few passengers low, and a gain can then be off by that many.

Seats can often be shared in several equally good ways. Among sharings that carry as many, it prefers
those that change the pairs' passengers least, adding up each pair's rise or fall. All three lists and
`--connections` use that sharing. On a small airline the change is nearly always the least possible. On a
large one it needn't be the very least, so a few pairs may be shown changing when they needn't.

## Taking part of a plan
`--stages` adds a section before the totals, and changes nothing else. For example/, it begins:

    Stages
    Stage 1: passengers 63 -> 123 (+60), flights moved 0 -> 1
      Moves: HT101 -10
      Gain a connection: BOM to SXR, BOM to IXL
      Lose a connection: None

Adopt the stages in order, and stop after any of them. Each moved flight is in one stage, with its whole
shift, so moves that need each other share a stage. The next stage is the set of remaining moves that can
be flown and gains the most for each flight in it. Ties go to the fewest flights, and then to those that
come first in flights.csv. Moves whose gain is too small to be certain join another stage.

With `--max-moved`, it looks for the best plan within the cap, which may use other flights or shifts. That's
never worse than stopping the uncapped plan at a stage that fits. With `--min-gain`, it looks for the most
passengers after taking off that many for each flight moved, then for the most passengers, and then for the
fewest minutes moved. Every stage gains at least that much for each of its flights, and printed figures have
nothing taken off.

These are heuristics too, with these limits:
- Every set of moves is weighed once 8 to 12 or fewer are left, on a hub that could have up to 400
  connections. That's about 600 flights, if 1 in 4 uses the hub. With more moves, it weighs each one with
  those that it needs, and as many larger sets as it has time for.
- On a larger hub, it estimates the sets' gains and weighs only the most promising. If a good set turns up
  late, it's joined to the weaker stages before it. So the largest hubs can have stages of 40 flights or more.
- A stage's passengers can be a few low on a large airline, as any count can.
- On airlines of six flights, the plan within a cap or a least gain was the best possible in all but 5 of 3,000 trials.
- On up to 500 flights, a cap of 1 finds the single move with the greatest certain gain.
- A larger cap can fall short of another plan that fits. These were measured on made-up airlines, with caps up to 25:

  | Flights | Compared with | Plans | Share of the best gain | More than a fifth short | Worst |
  |-|-|-|-|-|-|
  | 130 to 450 | What it prints under other options | 200 | Over 99% on average | None | 3% short |
  | 130 to 450 | That, and much longer searches | 600 | Over 99% on average | 3 | 35% short |
  | 550 to 1,150 | The same | 54 | 96% on average | 3 | 38% short |

  Each that was more than a fifth short was on a hub that's held to its slots. There, a gain can take one rare ring
  of flights, so even all of it could be missed. If a cap gains little, try a larger one with `--stages` before you stop.
- On a hub that could have more than 10,000 connections, the search within a cap is rougher, and wasn't measured.
- A weak move can be left in, mostly on a hub that could have more than 10,000 connections.

## Planning in rounds
`--save FILE` writes the whole revised schedule as a flights.csv, even if nothing moves. FILE is replaced,
and may be the flights.csv that was read, so one round can lead to the next:

    cp -R example plan
    tmp/main plan --hub DEL --max-moved 1 --save plan/flights.csv

That moves HT101 10 minutes earlier, and ends with `Connecting passengers a day: 63 -> 123 (+60)`. Its row in
plan/flights.csv changes from the first of these to the second:

    flight,from,to,departs,arrives,seats,terminal,earlier,later
    HT101,BOM,DEL,06:00,08:10,70,T1,15,15
    HT101,BOM,DEL,05:50,08:00,70,T1,5,25

Once that's agreed, bring demand.csv up to date if you like, and carry on from the new times:

    tmp/main plan --hub DEL --max-moved 3 --save plan/flights.csv

This round ends with `Connecting passengers a day: 123 -> 193 (+70)`.

- **A moved flight's `earlier` and `later` change with its times,** so that it can't drift further than you
  allowed over several rounds. HT101 may still leave from 05:45 to 06:15. To allow it more, edit them.
- All times are written as 06:45. Everything else stays as it was written, including your own columns.
- If the schedule can't be saved, as when FILE's folder doesn't exist, the plan is still printed. Standard
  error says why, and the exit code is 3.
- FILE may not be one of the other five files that were read, by any name or link. That exits with 3 too. Copies of
  them elsewhere aren't protected.
- A run that fails leaves FILE as it was, and never half written. The exception is a disk that fails just
  after FILE is replaced, and again as it's put back. Standard error then says that it may have been replaced.
- **A schedule isn't saved if the next round would misread a turn.** The times have no dates. So if a sequence's
  first flight moves across midnight, a turn to or from another sequence can seem a day longer or shorter than it
  is. So can a turn in a sequence that stretches to 24 hours. Standard error names each such turn, and the flights
  to hold back, and the exit code is 3. Lower their `earlier` or `later`, and run again.
  Other moves across midnight are saved.

Saving adds no noticeable time, even for 8,000 flights.

## How long it takes
The time depends mostly on how many connections the hub could have, and on how far flights may move. These
are for made-up airlines with demand between nearly every pair, whose flights may move by up to half an
hour, and whose runways have room outside their busiest times.

| Network | Flights | Cities | Flights to or from the hub | Time |
|-|-|-|-|-|
| Spread out | 2,200 | 90 | 1 in 6 | About 1 second |
| Spread out | 8,000 | 90 | 1 in 6 | About 20 seconds |
| Dense | 2,300 | 30 | Just over half | 15 to 65 seconds, rising with demand |

With two hours' freedom the first takes 7 seconds, and with a whole day's about a minute. Crowded runways add a
second search, with trades. Held to its own slots at the hub, the first takes 2 seconds, and the dense one half a
minute with light demand, or minutes with heavy. If all of 2,500 flights use the hub, allow 10 minutes or more.
Up to 500 flights are searched more thoroughly, which usually takes under 3 seconds. If seats and demand both
run to hundreds of millions, allow 15.

`--stages`, `--max-moved` and `--min-gain` each start from the plain plan, so they add to its time. One alone
usually takes up to about 2.5 times as long, and all three about three times. On a hub that's held to its slots,
whose flights may move by an hour or more, any of them can take ten times as long.

| Network | Flights | No option | `--stages` | All three |
|-|-|-|-|-|
| Spread out | 338 | A quarter of a second | Under half a second | Half a second |
| Spread out | 2,200 | 1 second | 2 seconds | 3 seconds |
| Held to its slots | 2,200 | 2 seconds | 3 seconds | 4 seconds |
| Spread out | 8,000 | 20 seconds | 40 seconds | 1 minute |
| Dense, with very heavy demand | 2,300 | 65 seconds | 100 seconds | 3 minutes |

These were all measured on one machine, and a busy one can take twice as long.

## What's proved and what's tested
These rules are about the files and options as the program read them, and the plan before it's turned into
text. Most of the reading, and the printing, are only tested.

**Proved,** of the plan:
- For a pair in demand.csv, a connection counts exactly when its wait is between its terminals' minimum
  and the maximum, and its detour is within the limit. It's counted once.
- Counted passengers never exceed a pair's demand or a flight's seats.
- No connection has room for one more passenger: one of its flights is full, or its pair's demand is
  met. Another way of sharing the seats might still carry more.
- The reported gain is never more than the passengers on connections that the supplied schedule didn't have.
- The stages start from the supplied schedule and its total, and end at the revised one and its total.
- Every shift is a whole number of steps.
- A pair is listed once as a gain if it has more connections than it had, once as a loss if it has fewer,
  once in the third list if only its passengers change, and otherwise not at all. The connections and
  passengers beside it are the plan's, and the lists' changes add up to the change in the total.
- Once the files are accepted, the supplied schedule is refused exactly when it breaks a turnaround time or
  a runway limit.

**Proved,** of files that are accepted, once they've been split into rows and cells:
- Each aircraft has the turnaround, flights and `next_day` that its row gives, and every flight is in
  exactly one aircraft's sequence, once.
- No two aircraft fly the same sequence tomorrow.
- Both ends of every flight are in cities.csv.

**Proved,** of `--save`:
- The plan that was reported is the one that's saved. It's saved only after the output has been written, and
  to the file that you named. Nothing else writes a file.
- That file is saved only once the system has said that it's none of the five inputs other than flights.csv.
- Once the files are accepted, the exit code is 0 exactly when the schedule has been saved.
- A moved flight's new `earlier` and `later` let it go no further than the old ones did. It's saved as fixed
  only if it was fixed before.

**Checked on every run,** by checks that are proved to match these rules. If one fails, the program stops
before it prints a plan:
- Fixed flights don't move, and no flight moves further than it may.
- Every aircraft keeps its turnaround time between each flight and the next, in every sequence that it goes
  on to fly. That includes the overnight turn, if it has a `next_day` or ends where it began. So an aircraft
  that repeats its day is never needed for two flights at once.
- No runway limit is exceeded.
- Those three rules also hold after each stage, and there are connections, seats and demand for the
  passengers that the stage shows.
- No more flights move than `--max-moved`.
- A flight moves in just one stage, and takes its whole shift.
- Each stage carries more than the schedule before it could, however its seats were shared, and at least
  `--min-gain` more for each of its flights.
- Neither total is lowered when seats are shared again to change the pairs less.

Three more rules are checked in the same way, but end differently if they fail:
- The revised schedule carries more than the supplied one could, however its seats were shared, and at least
  `--min-gain` more for each flight moved. If not, nothing moves. That's of the whole plan, and not of each move.
- The schedule to be saved reads back as the same flights in the same order, each at the plan's times. If not,
  the program stops without saving.
- A round that starts from the saved schedule, with the same aircraft.csv, has to keep exactly the turnaround
  times that this one had to. If not, nothing is saved.

**Only tested:**
- The rest of the reading. That includes the times, seats, limits and demand, each pair's distances, that
  `--hub`, `--max-wait` and `--max-detour` are applied as given, that good files are accepted, and that a
  sequence out of order, or a cell that hides a row, is refused.
- That the search finishes, and that its plan passes the checks above.
- How good the plan is: that no certain move or trade is left on up to 500 flights, that needless or weak moves
  are put back, that a cap of 1 finds the best move, and that a capped plan is no worse than a stage that fits.
- How near the counts are to the best, and how little the pairs' passengers change.
- Which moves make up each stage, the pairs listed under it, and the order of each list.
- The warnings, the other exit codes, and turning the plan into text, and so that the printed times are the
  saved ones.
- That each spelling of an input, or link to it, is known for the same file. That a schedule is refused only if a
  turn would be misread, and which flights are named.
- That a save keeps your own columns. That one which is killed or loses power leaves a whole file, and one
  that fails leaves the old file.

The search, with and without a cap or a least gain, its trades, the stages, the counts and the pairs' changes
are compared with exhaustive ones on small cases. The Python scripts in test/ check the built program's output
against a separate model, up to 2,200 flights. Their smaller airlines also have tight overnight turns, runway
hours that pass midnight, no spare slots at the hub, and other steps, waits and detours. Some are planned in
several rounds, each from the file that the last one saved. slow/capped_gains.py measures the first row of the
table of shortfalls, and takes several minutes.

NOTES.md has the smaller rules.
