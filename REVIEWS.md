# Reviews

## 2027-01-09, of 283884a
Two bugs, both in the options for taking part of a plan. No run broke a turnaround time, a runway limit or a
count of seats in the files that it was given, and none panicked.

### What was tried
- Over 800 small made-up airlines, checked by the model in test/, with stages, caps and least gains. They had
  seats from 0 to a billion, tiny and huge demand, one-sided and whole-day shifts, and flights past midnight.
- About 120 airlines of up to about 450 flights, comparing the plans for seven caps and two least gains. About
  80 more, of up to 860 flights, were timed. The largest sizes in README.md weren't run again.
- `--save` on 805 spellings of flights.csv, with a byte-order mark, CRLF, blank rows, shuffled columns, and
  quotes, line breaks, formulas and Hindi in extra columns. Every saved cell was right.
- Saving through links, over an input and to devices; files cut short or with their rows twice; each numeric
  option at an extreme; and two rounds across midnight. Kills and disk faults were left to the project's tests.

### Bugs
To make the inputs, run this from the project's top. Then run `tmp/main tmp/NAME --hub DEL` with the options below.

    python3 -B - <<'END'
    import sys; sys.path.insert(0, "test")
    from airline import DenseAirline, SlotAirline
    DenseAirline(0, 14, 70).write("tmp/dense432")
    DenseAirline(50, 20, 55).write("tmp/dense320")
    SlotAirline(29, 20, 25).write("tmp/slots158")
    for name, airline in [("slots245", SlotAirline(9, 20, 45)), ("slots577", SlotAirline(4, 20, 100))]:
        for flight in airline.flights:
            if flight["earlier"]: flight["earlier"] = flight["later"] = 60
        airline.write("tmp/" + name)
    END

**1. `--max-moved` can miss far more of the gain than README.md allows, and even all of it.** README.md says
that on 300 flights or more, a capped plan "can gain up to a fifth less than another that fits". So the right
answer gains at least four fifths of the last column, which the program itself prints under other options.

| Input | `--max-moved` | What it gave | Another plan that fits |
|-|-|-|-|
| dense432 | 6 | +84, moving 4 | +139, moving 6, from `--max-moved 10` |
| dense432 | 3 | +48, moving 2 | +86, moving 3: stages 1 and 2 of `--min-gain 8 --stages` |
| dense320 | 2 | +34, moving 2 | +63, moving 2: stages 1 and 2 of `--min-gain 8 --stages` |
| dense320 | 1 | +27, by F137 +25 | +36, by F218 -20 alone: stage 1 of the same |
| slots158 | 6 | Nothing moves | +17, moving 6, from `--max-moved 7` |

The first four are 25% to 46% short. The last is under 300 flights, where README.md gives no bound, but it tells
the planner that there's nothing to gain. Ten of the 120 airlines had a cap that fell over a fifth short, and
seven of those had 300 flights or more.

**2. On a hub that's held to its slots, `--stages`, `--max-moved` and `--min-gain` can take ten times as long as
the plain run.** README.md says that one alone "takes up to about 2.5 times as long". In these inputs, a flight
that isn't fixed may move by an hour.

| Input | Option | Plain run | Right time, at most about | What it took |
|-|-|-|-|-|
| slots245 | `--stages` | 6 seconds | 15 seconds | 57 seconds, for a plan of 30 moves |
| slots245 | `--max-moved 5` | 6 seconds | 15 seconds | 57 seconds |
| slots245 | `--min-gain 2` | 6 seconds | 15 seconds | 74 seconds |
| slots577 | `--stages` | 46 seconds | 2 minutes | 3 minutes |

With `--stages`, 5 of 35 such airlines took about four times as long or more. Some did with two hours' freedom
too, but none with half an hour's.

### For the owner to decide
These are known or may be deliberate, but each could hurt a planner. The worst is first.

1. **A second round can leave a turn too short, and say nothing** (question 2 in NOTES.md). An aircraft that needs
   30 minutes lands at 23:20, and its `next_day` begins at 00:00 with a flight that may leave 30 minutes earlier.
   Round one moved that to 23:55, warned, saved and exited with 0. Round two, on the saved file, moved it to 23:35,
   which leaves 15 minutes, and gave no warning. Should such a save be refused until the files can give a day?
2. **A misspelled `next_day` heading is ignored.** Add a column `next day` to example/aircraft.csv, with VT-HTA in
   every row. Spelled rightly, that's refused. As it is, each aircraft is taken to repeat its own day, with no
   warning, so the overnight turns that the planner meant aren't kept.
3. **`--save plan/demand.csv` replaces the demand with the schedule,** and exits with 0. The ticket says that an
   existing file is replaced, but the other five inputs could be protected from a slip.
4. **Allowing more can gain much less.** `SlotAirline(3, 14, 30)`, with four hours' freedom, gains 201 with
   `--step 5` and 80 with `--step 1`. `SlotAirline(95, 20, 40)` gains 20 with no options and 56 with `--min-gain 1`.
   README.md says that a better schedule may exist, but not that it may gain over twice as much.
5. **An input that's a link to a file outside the folder is refused,** as when several plans share one cities.csv.
   It exits with 2 and "access is denied", after advice about package.stet that a planner can't use.

## 2027-01-09, second review, of 4dabaaa
The code is the same as in the review above, so its two bugs are still open. This one found one more, in the plain
run with no options.

### What was tried
- About 1,100 made-up airlines, some with every flight at the hub or most flights fixed, and 17,000 of up to 8
  flights. Their plans were compared with each move of one flight, counted by a separate, exact solver. On 400
  of them, so were the totals and the choice of stages. One total was 2 low. Three airlines had a weaker stage
  than was possible, each with a needless move in the plan. On 300 more, held to their slots, trades were checked.
- On 300 airlines: flights.csv reversed, a second round, and a billion for "unlimited" seats or demand. No stage
  gained more for each flight than the one before, and a cap that the plan fitted changed nothing.
- About 90 odd spellings of the six files and the options. Only paired quotes, as below, were misread.
- 190 saves with a disk error or a kill injected at a system call, and 40 saves of one file at once. The file was
  always whole. After exit code 3 it was the old one, except for the double failure that README.md names.
- The times for 2,200, 8,000 and a dense 2,300 flights, which match README.md's. Nothing panicked.

### Bug
To make the inputs, run this from the project's top. Then run `tmp/main tmp/NAME --hub DEL`. The warnings about
overnight turns for `six` play no part.

    python3 -B - <<'END'
    import random, shutil, sys; sys.path.insert(0, "test")
    from airline import HUB, Airline, DenseAirline, RoundTheClockAirline, SlotAirline
    shutil.copytree("example", "tmp/six", dirs_exist_ok=True)
    for name, rows in {
        "flights": """flight,from,to,departs,arrives,seats,terminal,earlier,later
            F0,BOM,DEL,06:00,08:00,70,T1,0,0   F1,DEL,IXL,08:40,10:40,30,T1,10,10
            F2,BLR,DEL,05:00,07:00,80,T1,0,0   F3,DEL,SXR,09:00,11:00,50,T1,0,0
            F4,DEL,ATQ,09:00,11:00,60,T1,0,0   F5,DEL,ATQ,09:00,11:00,70,T1,0,0""",
        "demand": "from,to,passengers BOM,SXR,50 BOM,ATQ,40 BOM,IXL,30 BLR,SXR,60 BLR,ATQ,40",
        "aircraft": "aircraft,turnaround,flights " + " ".join(f"A{n},30,F{n}" for n in range(6)),
        "runways": "airport,movements,from,until,minutes,limit",
    }.items():
        with open(f"tmp/six/{name}.csv", "w") as file: print(*rows.split(), sep="\n", file=file)
    class Spokes(Airline):
        def pick_city(self, *excluded): return super().pick_city(*excluded) if HUB in excluded else HUB
    airline, rng = Spokes(1487, 14, 37), random.Random(1)
    for flight in airline.flights:
        if rng.random() > 0.3: flight["earlier"] = flight["later"] = 0
    airline.write("tmp/spokes224")
    RoundTheClockAirline(341, 14, 23).write("tmp/clock338")
    SlotAirline(220, 14, 32).write("tmp/slots213")
    DenseAirline(233, 10, 20).write("tmp/dense124")
    END

**It can say that nothing should move, when one flight's small move connects many more.** In `six`, only F1 may
move, and F0's passengers miss it by five minutes. The right answer is F1 +5, for 130 -> 150, which fills every
seat on both arrivals. The program prints `Flights moved: 0 of 6` and `130 -> 130 (0)`.

The search is a heuristic, but this is the very case that SPEC.md describes, and there are just four moves to try.
NOTES.md says that flights move even for one more passenger, once that's certain. These gains are certain, since
the program prints the first two itself when it's asked for more, with `--min-gain 1`.

| Input | What it gave | What it missed | With `--min-gain 1` |
|-|-|-|-|
| six | Nothing moves, 130 | F1 +5 alone carries 150 | +20, moving 1 |
| spokes224 | Nothing moves, 4042 | F140 +10 alone carries 4098 | +66, moving 2 |
| clock338 | 2445 -> 2620 | That plan and F75 +10 carries 2639 | |
| slots213 | 3423 -> 3462 | That plan and a trade, F115 +10 with F208 -10, carries 3474 | |

To confirm a row, put those times in flights.csv, and the program counts that many as supplied. README.md warns
of missed trades only at a very large hub. In all, 18 of the 1,100 airlines were left with a single move that
pays, and 4 of those were told to move nothing. Of the 300 on slots, 3 were left with a trade that pays.

### For the owner to decide
1. **Ditto marks in a column of your own can hide a runway limit, with no warning.** In CSV, everything from one
   `"` to the next is one cell, so the second row with a ditto mark is lost. With this as the example's
   runways.csv, HT101 is moved to 05:50, inside BOM's curfew. With `AAI` written out, it stays at 06:00. Rows of
   demand.csv vanish in the same way. A spreadsheet would quote the marks safely, so it takes a file that's typed
   by hand. Should a cell that holds what looks like another row get a warning?

       airport,movements,from,until,minutes,limit,source
       DEL,arrivals,00:00,24:00,15,2,AAI
       DEL,departures,00:00,24:00,15,1,"
       BOM,departures,22:00,06:00,1,0,"

2. **Flights are often moved further than they need to be.** In dense124, F110 moves +25, and +5 carries the same
   1287. About 1 plan in 10 had such a flight. README.md says that it looks for the fewest minutes moved, and warns
   only of moves that carry nobody extra.
