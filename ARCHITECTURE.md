# A map of the code
A run reads the files, searches for shifts, checks them, prints the plan and perhaps saves it. The search only
proposes. src/plan.stet and src/plan_in_stages.stet check what it proposes, and have the main claims.

## Words
- A **shift** is how many minutes a flight is from its supplied time. A schedule is a list of them.
- A **move** gives one flight a shift. A **draft** is a schedule that's being searched, with its passengers.
- A **turn** is an aircraft's stay on the ground between two flights.
- A **market** is a city pair in demand.csv, and a **change** is what a plan does to one.
- A **route** is an arrival and a departure that would serve a market. It's a **connection** if their times suit.
- A **pool** is a flight's seats or a market's demand. A **limit** is a runway's.
- A pool's **price** is how many passengers one more place in it would add.
- The **terms** are `--max-moved` and `--min-gain`.
- A **stop** is a schedule with only some of a plan's moves. Those that are worth stopping at end **stages**.

## Modules in src/
| Job | Module | What it does |
|-|-|-|
| The command | main | Reads the options and the files, and chooses the exit code |
| | report, changes | Word what's printed, and find the city pairs that gain or lose |
| | saving, next_round | Take the steps of a save, and make the text that's saved |
| Reading | input | Turns the six files into a Network |
| | sheet, rotations, markets | Read any CSV file, aircraft.csv, and demand.csv with cities.csv |
| The rules | network, clock, terms | Hold what the planners supply and ask for |
| | rules, turns | Say whether a schedule can be flown |
| | connections | Finds the routes, and says which connect |
| Deciding | plan | Runs the search, and checks and counts its plan |
| | plan_within_terms | Brings a plan within the terms |
| | plan_in_stages | Joins stops into stages, and checks them |
| | stopping_points | Makes a plan's moves a group at a time, and counts each stop |
| | move_groups | Picks the group of moves to make next |
| Counting | pools, ledger | Number the pools, and keep bookings within them |
| | seating, chains | Share out the places by exchanging passengers |
| | relaxation, ceiling | Share them in fractions, and prove from its prices that no sharing carries more |
| | alignment | Shares two schedules' places so that the pairs change least |
| Trying moves | draft, draft_counts | Try moves, and count their passengers in one of four ways |
| | timetable | Drags flights, and undoes that |
| | runway_load, slots | Keep count of the runways, and find trades |
| Searching | search | Says in what order the methods below are tried |
| | search/effort | Says which of them an airline gets, and for how long |
| | search/climbing | Keeps each move that's better |
| | search/annealing, search/draws | Keep some random moves that are worse, too |
| | search/reannealing | Anneals a plan again, for rings or within the terms |
| | search/polishing | Puts back the moves that don't pay |
| | search/exact_pass, search/best_choice | Weigh every single move and trade by a fresh count |

## Tests
- x.tests tests x.stet. They share src/samples.tests for networks, and src/models.tests for slow, plain answers.
- src/main.tests and src/scenes/ run the whole command on a simulated machine.
- The scripts in test/ run the built program. airline.py makes up airlines, program.py runs the program and reads
  its report, and audit.py has the separate model that the others check it with.
- slow/capped_gains.py measures how far capped plans fall short. It takes several minutes, so the gate doesn't run it.
