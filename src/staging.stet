// Looks for the group of a plan's remaining moves that gains the most for each flight in it. It
// only proposes an order for the moves, and src/stages decides.
import ./draft { Draft }
import ./network { Shift }
import ./timetable { Move }

// Flights, in the order of flights.csv, and the passengers that their moves would add.
data Group { flights: List<Size>, gain: Int }

// Ties go to the fewest flights, and then to those that are listed first.
fn Group.beats(self, other: Group) -> Bool {
  lead = i128(@gain) * other.flights.size - i128(other.gain) * @flights.size
  if lead != 0 { return lead > 0 }
  (@flights.size, @flights[..]) < (other.flights.size, other.flights[..])
}

// Every group is tried once no more moves than this are left.
const max_moves_to_try_all = 12

// Before that, a plan's stages share this many tries, though each gets one for each move that's
// left.
const tries_per_plan = 15_000

// Following chains for each group would take too long on a hub with more routes than this. There,
// they're only followed for the few groups that the running count likes best.
const max_routes_for_chained_groups = 10_000
const chained_finalists = 8

// Gives the best group that it finds its shifts in the plan. The draft's step has to be a minute,
// and each of its flights either has its shift in the plan or hasn't moved.
pub fn adopt_best_group(edit draft: Draft, plan: [Shift]) {
  require draft.timetable.step == 1 and draft.timetable.shifts != plan

  var search = GroupSearch(draft, plan)
  for flight in copy search.remaining { search.try_with(edit draft, [flight]) }
  search.grow(edit draft, only_partners: true)
  search.grow(edit draft, only_partners: false)
  search.add(edit draft, copy search.remaining)

  var finalists = best_first(search.groups)
  finalists.truncate(chained_finalists)
  for edit group in finalists { group.gain = gain_of(edit draft, plan, group.flights, true) }
  best = best_first(finalists)[0]
  _ = draft.attempt(moves_of(plan, best.flights), _ => true, follows_chains: true)
}

type GroupSearch {
  plan: List<Shift>,
  remaining: List<Size>,
  partners: Set<(Size, Size)>,
  tries_left: Int,
  max_ways: Size,  // How many ways of making room on the runways each try may take.
  tried: Set<List<Size>> = Set(),
  found: Set<List<Size>> = Set(),
  groups: List<Group> = [],
}

fn GroupSearch.new(draft: Draft, plan: [Shift]) -> GroupSearch {
  flights = List.filled_by(plan.size, flight => Size(flight))
  remaining = flights.filter(flight => draft.timetable.shifts[flight] != plan[flight])
  share = tries_per_plan / plan.count(shift => shift != 0)
  tries = if remaining.size <= max_moves_to_try_all { 1 << remaining.size } else { share }
  GroupSearch {
    plan,
    remaining,
    partners: find_partners(draft, plan),
    tries_left: remaining.size + tries,
    max_ways: 1 + tries / remaining.size,
  }
}

// Two flights are partners if moving both opens a route that neither move does, or keeps one that
// either move would close. Each pair is there in both orders.
fn find_partners(draft: Draft, plan: [Shift]) -> Set<(Size, Size)> {
  var partners = Set<(Size, Size)>(), shifts = copy draft.timetable.shifts
  for route in draft.routes {
    (arrival, departure) = (route.arrival, route.departure)
    if shifts[arrival] == plan[arrival] or shifts[departure] == plan[departure] { continue }
    var together = Int(route.connects(draft.network, shifts))
    together += Int(route.connects(draft.network, plan))
    for alone in [arrival, departure] {
      shifts[alone] = plan[alone]
      together -= Int(route.connects(draft.network, shifts))
      shifts[alone] = 0
    }

    if together > 0 {
      partners.extend([(arrival, departure), (departure, arrival)])
    }
  }

  partners
}

// Tries each group with one more flight, and then the same for the groups which that finds.
fn GroupSearch.grow(edit self, edit draft: Draft, only_partners: Bool) {
  var grown = 0
  while grown < @groups.size {
    level = best_first(@groups[grown..])
    grown = @groups.size
    for group in level {
      for flight in copy @remaining {
        if @tries_left <= 0 { return }
        if group.flights.has(flight) { continue }
        if only_partners and not group.flights.any(member => @partners.has((member, flight))) {
          continue
        }

        @try_with(edit draft, (group.flights + [flight]).sorted())
      }
    }
  }
}

fn GroupSearch.try_with(edit self, edit draft: Draft, flights: [Size]) {
  if not @tried.add(flights) { return }
  for group in draft.groups_with(@plan, flights, @max_ways) { @add(edit draft, group) }
}

fn GroupSearch.add(edit self, edit draft: Draft, flights: [Size]) {
  if not @found.add(flights) { return }
  @tries_left -= 1
  follows_chains = draft.routes.size <= max_routes_for_chained_groups
  @groups.push(Group { flights, gain: gain_of(edit draft, @plan, flights, follows_chains) })
}

fn gain_of(edit draft: Draft, plan: [Shift], flights: [Size], follows_chains: Bool) -> Int {
  score = draft.score_with(moves_of(plan, flights), follows_chains)
  score.passengers - draft.score().passengers
}

fn moves_of(plan: [Shift], flights: [Size]) -> List<Move> {
  flights.map(flight => Move { flight, shift: plan[flight] })
}

fn best_first(groups: [Group]) -> List<Group> {
  var sorted = copy groups
  sorted.sort_with((one, other) => one.beats(other))
  sorted
}
