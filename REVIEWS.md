# Reviews

## 2027-01-09, of 283884a
Two bugs, both in the options for taking part of a plan. No run broke a turnaround time, a runway limit or a
count of seats in the files that it was given, and none panicked.

### What was tried
- Over 800 small made-up airlines, checked by the model in test/, with stages, caps and least gains. They had
  seats from 0 to a billion, tiny and huge demand, one-sided and whole-day shifts, and flights past midnight.
- About 120 airlines of up to about 450 flights, comparing the plans for seven caps and two least gains. About
  80 more, of up to 860 flights, were timed. The largest sizes in README.md weren't run again.
- `--save` on 805 spellings of flights.csv, with a byte-order mark, CRLF, blank rows, shuffled columns, and
  quotes, line breaks, formulas and Hindi in extra columns. Every saved cell was right.
- Saving through links, over an input and to devices; files cut short or with their rows twice; each numeric
  option at an extreme; and two rounds across midnight. Kills and disk faults were left to the project's tests.

### Bugs
To make the inputs, run this from the project's top. Then run `tmp/main tmp/NAME --hub DEL` with the options below.

    python3 -B - <<'END'
    import sys; sys.path.insert(0, "test")
    from airline import DenseAirline, SlotAirline
    DenseAirline(0, 14, 70).write("tmp/dense432")
    DenseAirline(50, 20, 55).write("tmp/dense320")
    SlotAirline(29, 20, 25).write("tmp/slots158")
    for name, airline in [("slots245", SlotAirline(9, 20, 45)), ("slots577", SlotAirline(4, 20, 100))]:
        for flight in airline.flights:
            if flight["earlier"]: flight["earlier"] = flight["later"] = 60
        airline.write("tmp/" + name)
    END

**1. `--max-moved` can miss far more of the gain than README.md allows, and even all of it.** README.md says
that on 300 flights or more, a capped plan "can gain up to a fifth less than another that fits". So the right
answer gains at least four fifths of the last column, which the program itself prints under other options.

| Input | `--max-moved` | What it gave | Another plan that fits |
|-|-|-|-|
| dense432 | 6 | +84, moving 4 | +139, moving 6, from `--max-moved 10` |
| dense432 | 3 | +48, moving 2 | +86, moving 3: stages 1 and 2 of `--min-gain 8 --stages` |
| dense320 | 2 | +34, moving 2 | +63, moving 2: stages 1 and 2 of `--min-gain 8 --stages` |
| dense320 | 1 | +27, by F137 +25 | +36, by F218 -20 alone: stage 1 of the same |
| slots158 | 6 | Nothing moves | +17, moving 6, from `--max-moved 7` |

The first four are 25% to 46% short. The last is under 300 flights, where README.md gives no bound, but it tells
the planner that there's nothing to gain. Ten of the 120 airlines had a cap that fell over a fifth short, and
seven of those had 300 flights or more.

**2. On a hub that's held to its slots, `--stages`, `--max-moved` and `--min-gain` can take ten times as long as
the plain run.** README.md says that one alone "takes up to about 2.5 times as long". In these inputs, a flight
that isn't fixed may move by an hour.

| Input | Option | Plain run | Right time, at most about | What it took |
|-|-|-|-|-|
| slots245 | `--stages` | 6 seconds | 15 seconds | 57 seconds, for a plan of 30 moves |
| slots245 | `--max-moved 5` | 6 seconds | 15 seconds | 57 seconds |
| slots245 | `--min-gain 2` | 6 seconds | 15 seconds | 74 seconds |
| slots577 | `--stages` | 46 seconds | 2 minutes | 3 minutes |

With `--stages`, 5 of 35 such airlines took about four times as long or more. Some did with two hours' freedom
too, but none with half an hour's.

### For the owner to decide
These are known or may be deliberate, but each could hurt a planner. The worst is first.

1. **A second round can leave a turn too short, and say nothing** (question 2 in NOTES.md). An aircraft that needs
   30 minutes lands at 23:20, and its `next_day` begins at 00:00 with a flight that may leave 30 minutes earlier.
   Round one moved that to 23:55, warned, saved and exited with 0. Round two, on the saved file, moved it to 23:35,
   which leaves 15 minutes, and gave no warning. Should such a save be refused until the files can give a day?
2. **A misspelled `next_day` heading is ignored.** Add a column `next day` to example/aircraft.csv, with VT-HTA in
   every row. Spelled rightly, that's refused. As it is, each aircraft is taken to repeat its own day, with no
   warning, so the overnight turns that the planner meant aren't kept.
3. **`--save plan/demand.csv` replaces the demand with the schedule,** and exits with 0. The ticket says that an
   existing file is replaced, but the other five inputs could be protected from a slip.
4. **Allowing more can gain much less.** `SlotAirline(3, 14, 30)`, with four hours' freedom, gains 201 with
   `--step 5` and 80 with `--step 1`. `SlotAirline(95, 20, 40)` gains 20 with no options and 56 with `--min-gain 1`.
   README.md says that a better schedule may exist, but not that it may gain over twice as much.
5. **An input that's a link to a file outside the folder is refused,** as when several plans share one cities.csv.
   It exits with 2 and "access is denied", after advice about package.stet that a planner can't use.
