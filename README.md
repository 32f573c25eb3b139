# hubtime

An airline loses passengers at its hub when arrivals just miss the flights that they could feed. hubtime reads
the planners' files, and moves flights by a few minutes so that more passengers can connect. It keeps to runway
limits and aircraft turnaround times. It prints the revised schedule and the city pairs that gain or lose, and
it changes no files unless you ask it to save.

## Try it
The folder example/ holds a small airline whose hub is Delhi. Run this from the top of the project:

    stet build
    tmp/main example --hub DEL

The second command prints:

    Revised schedule
    Flight  From  To   Departs  Arrives  Shift
    HT101   BOM   DEL  05:50    08:00      -10
    HT102   DEL   SXR  09:00    10:30      +10
    HT103   SXR   DEL  11:05    12:35      +10
    HT104   DEL   BOM  13:35    15:45      +30
    HT201   MAA   BLR  04:00    05:00      -15
    HT202   BLR   DEL  05:30    08:15      -15
    HT203   DEL   ATQ  09:15    10:25       +5
    HT204   ATQ   DEL  11:00    12:10        0
    HT205   DEL   MAA  12:55    15:45      +10
    HT301   DEL   IXL  09:30    10:50    fixed
    HT302   IXL   DEL  11:30    12:50    fixed
    HT303   DEL   BLR  14:05    16:50      +10
    HT304   BLR   DEL  17:30    20:15      +10
    HT401   HYD   DEL  06:15    08:30      +10
    HT402   DEL   GAU  11:30    13:55    fixed
    HT403   GAU   HYD  14:35    17:10        0
    HT501   AMD   DEL  06:40    08:15      -20
    HT502   DEL   AMD  13:20    14:55        0

    City pairs that gain a connection
    From  To   Connections  Passengers  Demand
    BOM   SXR       0 -> 1     0 -> 35      35
    SXR   BOM       0 -> 1     0 -> 35      35
    BLR   SXR       0 -> 1     0 -> 30      30
    BOM   IXL       0 -> 1     0 -> 25      25
    BLR   ATQ       0 -> 1     0 -> 20      20
    IXL   BLR       0 -> 1     0 -> 20      20
    AMD   SXR       0 -> 1     0 -> 15      15
    ATQ   MAA       0 -> 1     0 -> 15      15

    City pairs that lose a connection
    From  To   Connections  Passengers  Demand
    AMD   GAU       1 -> 0      8 -> 0       8

    Other city pairs whose passengers change
    None

    Flights moved: 12 of 18
    Connecting passengers a day: 63 -> 250 (+187)

A shift is in minutes, and is negative if the flight leaves earlier. Here, HT101 and HT102 move apart, which
gives 35 passengers from BOM time to catch the flight to SXR.

## The files
Your folder needs six CSV files in UTF-8, as example/ has. Columns can be in any order, and your own are ignored,
though no two may have the same name. The schedule repeats daily in one time zone, so flights, waits and limits
can run past midnight. Write times as 06:45, and lengths of time in minutes.

| File | Columns | Meaning |
|-|-|-|
| flights.csv | flight, from, to, departs, arrives, seats, terminal, earlier, later | `seats` are those open to connecting passengers. `terminal` is the one at the hub, and is blank for other flights. `earlier` and `later` are how far the flight may move, and 0 for both makes it fixed. |
| aircraft.csv | aircraft, turnaround, flights, and optionally next_day | `flights` is the aircraft's sequence: its day's flights in order, with spaces between. `next_day` names the aircraft whose sequence this one flies tomorrow. |
| runways.csv | airport, movements, from, until, minutes, limit | From `from` up to `until`, there may be at most `limit` `arrivals`, `departures` or `both` in any span of `minutes`. 00:00 to 24:00 is all day, and a limit of 0 is a curfew. An airport can have several limits, or none. |
| terminals.csv | from, to, minutes | This is the minimum wait, from the arrival's terminal to the departure's. |
| demand.csv | from, to, passengers | This many people a day would travel through the hub, in that direction. |
| cities.csv | city, latitude, longitude | List every city that a flight or the demand names. The degrees are for measuring detours. |

Without a `next_day`, an aircraft that ends where it began repeats its own sequence. Any other has no overnight
turnaround, and a warning says so. `next_day` always means the day after, so a flight that leaves the evening
before belongs at the end of the previous sequence.

## Options
| Option | Meaning | Default |
|-|-|-|
| `--hub CODE` | The hub, as the files spell it | Required |
| `--step MINUTES` | Flights move by whole multiples of this | 5 |
| `--max-wait MINUTES` | The longest wait that counts as a connection | 180 |
| `--max-detour PERCENT` | How much longer than the direct distance a trip through the hub may be | 50 |
| `--max-moved FLIGHTS` | A cap on the flights that move, for any reason | No cap |
| `--min-gain PASSENGERS` | What moving one flight has to be worth | 0 |
| `--connections` | Also list every connection, with its wait and passengers | |
| `--stages` | Also split the plan into stages that can be adopted in order | |
| `--save FILE` | Also write the revised schedule to FILE, as the next round's flights.csv | |

The exit code is 1 for a mistake in the files or a schedule that already breaks its limits, 2 for a wrong option
or a file that can't be read, and 3 if the output couldn't be written or the schedule couldn't be saved.

## How it chooses
The program looks for the most connecting passengers, and then for the fewest minutes moved. The same input always
gives the same answer.

When a flight moves, it *drags* the same aircraft's other flights as far as their turnarounds need. Two flights
that count toward the same runway limit, at any airport, can *trade* slots, so that each takes the other's time.
Three or more can pass their slots round a *ring*.

Seats are shared among connections to carry as many as it can, and then to change the pairs' passengers least. A
gain is *certain* if it beats the most that the schedule before it could carry, however the seats were shared.

## Taking part of a plan
`--stages` adds a section before the totals, and changes nothing else. For example/, it begins:

    Stages
    Stage 1: passengers 63 -> 123 (+60), flights moved 0 -> 1
      Moves: HT101 -10
      Gain a connection: BOM to SXR, BOM to IXL
      Lose a connection: None

Adopt the stages in order, and stop after any of them. Each is the set of remaining moves that can be flown and
gains the most for each flight in it. Ties go to the fewest flights, and then to those that come first in
flights.csv.

`--max-moved` looks for the best plan within its cap, which may use other flights or shifts. That's never worse
than stopping the uncapped plan at a stage that fits. `--min-gain` looks for the most passengers after taking off
that many for each flight moved, then for the most passengers, and then for the fewest minutes moved. The printed
figures have nothing taken off.

## Planning in rounds
`--save` writes the whole revised schedule, even if nothing moves. It may replace the flights.csv that was read, so
one round can lead to the next:

    cp -R example plan
    tmp/main plan --hub DEL --max-moved 1 --save plan/flights.csv
    tmp/main plan --hub DEL --max-moved 3 --save plan/flights.csv

The first round takes the passengers from 63 to 123, and the second to 193. A moved flight's `earlier` and `later`
change with its times, so that it can't drift further than you first allowed. Everything else but the times stays
as it was written, including your own columns.

If the schedule can't be saved, the plan is still printed, FILE stays as it was, and standard error says why. That
happens if FILE's folder doesn't exist, if FILE is one of the other five inputs by any name or link, or if the next
round would misread a turnaround, as the next section explains.

## Limits
### Files
- A misspelled `next_day` heading is ignored, like any column of your own. An aircraft that ends where it began
  then repeats its own day, with no warning.
- An input that's a link to a file outside its folder is refused, so it has to be copied in.
- A file is refused if a quoted cell holds a line break, and at least as many commas as separate the headings. Two
  ditto marks (`"`) make such a cell of the rows between them. Write the words out, or type the mark as `""""`.
- Times have no dates. If a sequence's first flight moves across midnight, or a sequence stretches to 24 hours, a
  turnaround can seem a day longer or shorter than it is. If one would, `--save` refuses, and names it and the
  flights whose `earlier` or `later` to lower. If you type in a schedule whose first flight went back across
  midnight, move that flight to the previous sequence.
- If a disk fails just after FILE is replaced, and again as it's put back, a failed run can leave the new file.
  Standard error says so.

### Plans
The search doesn't try every schedule, so a better one may exist.
- A flight can be moved further than it needs to be. A move that adds nobody, or less than `--min-gain`, can be
  left in too.
- A finer step can gain much less. With four hours' freedom, one made-up airline of 171 flights
  (`SlotAirline(3, 14, 30)` in test/airline.py) gains 122 with `--step 1`, and 201 with `--step 5`.
- On up to 500 flights, a plan with no cap or least gain leaves no single move or trade that's certain to gain, and
  a cap of 1 finds the move with the greatest certain gain. A ring can still be missed. On more flights, a move
  worth 50 passengers or more can be missed, and the program can even say that nothing should move.
- On a large airline, a count or a gain can be off by a few passengers, and a few pairs may be shown changing when
  they needn't.
- Stages are chosen from every set of moves only once about ten are left, on up to about 600 flights of which
  1 in 4 uses the hub. The largest hubs can have stages of 40 flights or more.
- A cap can fall short of another plan that fits. These are for made-up airlines, with caps up to 25:

  | Flights | Plans tried | Average share of the best known gain | More than a fifth short | Worst |
  |-|-|-|-|-|
  | 130 to 450 | 600 | Over 99% | 3 | 35% short |
  | 550 to 1,150 | 54 | 96% | 3 | 38% short |

  All six were on hubs with no spare slots, where even the whole gain could be missed. If a cap gains little, try a
  larger one with `--stages`. On a hub that could have over 10,000 connections, the search within a cap or a least
  gain is rougher, and wasn't measured.

### Time
These are for made-up airlines whose flights may move by half an hour. A busy machine can take twice as long.

| Flights | Those at the hub | No option | With `--stages`, `--max-moved` and `--min-gain` |
|-|-|-|-|
| 338 | About 1 in 4 | A quarter of a second | Half a second |
| 2,200 | 1 in 6 | 1 second | 3 seconds |
| 2,200 | 1 in 6, with no spare slots | 2 seconds | 4 seconds |
| 8,000 | 1 in 6 | 20 seconds | 1 minute |
| 2,300 | Just over half | 15 to 65 seconds, rising with demand | Up to 3 minutes |

- Up to 500 flights usually take under 3 seconds, or 15 if seats and demand both run to hundreds of millions.
- More freedom takes longer. With two hours, the second row takes 7 seconds, and with a whole day, a minute.
- With no spare slots, the last row can take minutes. If all of 2,500 flights use the hub, allow 10 minutes or more.
- On a hub with no spare slots, whose flights may move by an hour or more, any of those three options can take ten
  times as long as none.

## What's proved and what's tested
The proofs are about the files and options as the program read them, and the plan before it's turned into text.

**These rules are proved:**
- In the files that are accepted, each aircraft has the turnaround, flights and `next_day` that its row gives.
  Every flight is in exactly one sequence, once, and both its ends are in cities.csv. No two aircraft fly the same
  sequence tomorrow.
- The supplied schedule is then refused exactly when it breaks a turnaround time or a runway limit.
- For a pair in demand.csv, a connection counts, once, exactly when its wait is between its terminals' minimum and
  the maximum, and its detour is within the limit.
- Counted passengers never exceed a pair's demand or a flight's seats. No connection has room for one more, though
  another way of sharing the seats might carry more.
- The reported gain is never more than the passengers on connections that the supplied schedule didn't have.
- Every shift is a whole number of steps.
- A pair is listed once if its connections or passengers change, in the right list and with the plan's figures, and
  otherwise not at all. The lists' changes add up to the change in the total.
- The stages start from the supplied schedule and its total, and end at the revised one and its total.
- Nothing but `--save` writes a file. It saves the plan that was reported, after the output has been written, to
  the file that you named, once the system has said that this is none of the other five inputs. With `--save` and
  accepted files, the exit code is 0 exactly when the schedule has been saved.
- A moved flight's new `earlier` and `later` let it go no further than the old ones did, and it's saved as fixed
  only if it was fixed before.

**These rules are checked on every run,** by checks that are proved to match them. If one fails, the program stops
before it prints a plan.
- In the plan and after each stage, fixed flights haven't moved, no flight has moved further than it may, and no
  runway limit is exceeded. Every aircraft keeps its turnaround time in every sequence that it goes on to fly,
  including any overnight turnaround, so one that repeats its day is never needed for two flights at once.
- No more flights move than `--max-moved`.
- A flight moves in just one stage, and takes its whole shift. Each stage has the connections, seats and demand for
  its passengers, and a certain gain of at least one passenger, and at least `--min-gain` for each of its flights.
- Neither total is lowered when seats are shared again to change the pairs less.

Three more are checked in the same way, but end differently if they fail.
- Nothing moves unless the whole plan has a certain gain, of at least `--min-gain` for each flight moved.
- Nothing is saved unless it reads back as the same flights in the same order, each at the plan's times.
- Nothing is saved unless the next round, with the same aircraft.csv, would have to keep exactly the turnaround
  times that this one had to.

**The rest is only tested:**
- Most of the reading is only tested. That includes the times, seats, limits, demand and distances, that `--hub`,
  `--max-wait` and `--max-detour` are applied as given, and which other files are accepted or refused.
- So is the search: that it finishes, that its plan passes the checks, how good that plan is, how near the counts
  are to the best, how little the pairs change, and which moves make up each stage.
- So is the printing, including the order of the lists, the pairs under each stage, the warnings, the other exit
  codes, and that the printed times are the saved ones.
- So is the rest of saving: that every name for an input is recognized, that a schedule is refused for its
  turnarounds only if one would be misread, that your own columns are kept, that a failed save leaves the old
  file, and that a kill or a power cut leaves a whole one.

The tests compare the search, the stages and the counts with exhaustive ones on small cases, and check the built
program against a separate model on up to 2,200 flights.

NOTES.md has the smaller rules, and ARCHITECTURE.md maps the code.
