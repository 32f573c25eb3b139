// Looks for the group of a plan's remaining moves that gains the most for each flight in it. It
// only proposes an order for the moves, and src/plan_in_stages decides.
//
// The running count can miss most of what one move gains, so groups are weighed by the relaxation.
import ./draft { Draft }
import ./network { Network, Shift }
import ./relaxation { Precision, relax_near, surplus_of }
import ./timetable { Move }

// Flights, in the order of flights.csv, and the passengers that their moves would add.
data Group { flights: List<Size>, gain: F64 }

// Ties go to the fewest flights, and then to those that are listed first.
fn Group.beats(self, other: Group) -> Bool {
  lead = @gain * F64(other.flights.size) - other.gain * F64(@flights.size)
  if lead != 0.0 { return lead > 0.0 }
  (@flights.size, @flights[..]) < (other.flights.size, other.flights[..])
}

fn best_first(groups: [Group]) -> List<Group> {
  var sorted = copy groups
  sorted.sort_with((one, other) => one.beats(other))
  sorted
}

// Weighing every group would take too long on a hub with more routes than this. There, their gains
// are estimated, and only the most promising few are weighed, and less precisely.
const max_routes_to_weigh_all = 400

fn max_finalists(routes: Size) -> Size { max(20_000 / routes, 2) }

// A plan that's being adopted. Each flight either has its shift in the plan, or hasn't moved.
pub type GroupPicker {
  pub readonly draft: Draft,
  pub readonly prices: List<F64>,  // The relaxation's, for the draft as it is now.
  plan: List<Shift>,
  letdowns: Map<List<Size>, F64> = Map(),  // By how much a group last fell short of its hopes.
}
  claim @draft.timetable.step == 1

// Begins as the supplied schedule. The plan has to be one that can be flown.
pub fn GroupPicker.new(network: Network, plan: [Shift]) -> GroupPicker {
  // Flights only take their whole shifts, so the step plays no part.
  draft = Draft(network, 1)
  GroupPicker { prices: draft.fresh_prices(), draft, plan }
}

pub fn GroupPicker.has_moved(self, flight: Size) -> Bool { @draft.timetable.shifts[flight] != 0 }

fn GroupPicker.weighs_all(self) -> Bool { @draft.routes.size <= max_routes_to_weigh_all }

// Gives the best group that it finds its shifts in the plan.
pub fn GroupPicker.adopt_best_group(edit self) {
  require @draft.timetable.shifts != @plan

  var search = GroupSearch(@draft, @plan)
  for flight in copy search.remaining { @try_with(edit search, [flight]) }
  @grow(edit search, only_partners: true)
  @grow(edit search, only_partners: false)

  var ranked = best_first(search.groups)
  if not @weighs_all() { ranked = @weigh_finalists(ranked) }
  moves = ranked[0].flights.map(flight => Move { flight, shift: @plan[flight] })
  if not @draft.make(moves) { panic("every group can be flown") }
  @prices = @draft.reshare(@prices, if @weighs_all() { :full } else { :fair })
}

type GroupSearch {
  remaining: List<Size>,
  partners: Set<(Size, Size)>,
  tries_left: Int,
  max_ways: Size,  // How many ways of making room on the runways each try may take.
  tried: Set<List<Size>> = Set(),
  found: Set<List<Size>> = Set(),
  groups: List<Group> = [],
}

// Each stage has a try for each remaining move and each pair of partners. Beyond that, a plan's
// stages share this many, which are quicker on a smaller hub.
fn tries_per_plan(routes: Size) -> Int { max(500_000 / max(routes, 30), 1500) }

fn GroupSearch.new(draft: Draft, plan: [Shift]) -> GroupSearch {
  flights = List.filled_by(plan.size, flight => Size(flight))
  remaining = flights.filter(flight => draft.timetable.shifts[flight] != plan[flight])
  partners = find_partners(draft, plan)

  // Once few enough moves are left, every group of them is tried.
  budget = tries_per_plan(draft.routes.size)
  tries = if Int(2).checked_pow(remaining.size) is some(all) and all <= budget / 4 {
    all
  } else {
    budget / plan.count(shift => shift != 0)
  }

  GroupSearch {
    remaining,
    partners,
    tries_left: remaining.size + partners.size / 2 + tries,
    max_ways: 1 + tries / remaining.size,
  }
}

// Two flights are partners if moving both opens a route that neither move does, or keeps one that
// either move would close. Each pair is there in both orders.
fn find_partners(draft: Draft, plan: [Shift]) -> Set<(Size, Size)> {
  var partners = Set<(Size, Size)>(), shifts = copy draft.timetable.shifts
  for route in draft.routes {
    (arrival, departure) = (route.arrival, route.departure)
    if shifts[arrival] == plan[arrival] or shifts[departure] == plan[departure] { continue }
    var together = Int(route.connects(draft.network, shifts))
    together += Int(route.connects(draft.network, plan))
    for alone in [arrival, departure] {
      shifts[alone] = plan[alone]
      together -= Int(route.connects(draft.network, shifts))
      shifts[alone] = 0
    }

    if together > 0 {
      partners.extend([(arrival, departure), (departure, arrival)])
    }
  }

  partners
}

// Tries each group with one more flight, and then the same for the groups which that finds.
fn GroupPicker.grow(edit self, edit search: GroupSearch, only_partners: Bool) {
  var grown = 0
  while grown < search.groups.size {
    level = best_first(search.groups[grown..])
    grown = search.groups.size
    for group in level {
      for at in 0..search.remaining.size {
        if search.tries_left <= 0 { return }
        flight = search.remaining[at]
        if group.flights.has(flight) { continue }
        if not only_partners or group.flights.any(member => search.partners.has((member, flight))) {
          @try_with(edit search, (copy group.flights + [flight]).sorted())
        }
      }
    }
  }
}

fn GroupPicker.try_with(edit self, edit search: GroupSearch, wanted: [Size]) {
  if not search.tried.add(wanted) { return }
  for flights in @draft.groups_with(@plan, wanted, search.max_ways) {
    if not search.found.add(flights) { continue }
    search.tries_left -= 1
    gain = if @weighs_all() {
      @weigh(flights, :fine)
    } else {
      @hoped_gain(flights) - (@letdowns.get(flights) else 0.0)
    }

    search.groups.push(Group { flights, gain })
  }
}

// Weighs the groups in order, until one gains more than the next is expected to.
fn GroupPicker.weigh_finalists(edit self, ranked: [Group]) -> List<Group> {
  var finalists = List<Group>()
  for group in ranked.first_items(max_finalists(@draft.routes.size)) {
    if finalists.any(finalist => finalist.beats(group)) { break }
    gain = @weigh(group.flights, :rough)
    @letdowns[group.flights] = @hoped_gain(group.flights) - gain
    finalists.push(Group { ..group, gain })
  }

  best_first(finalists)
}

// Passengers are whole, but the relaxation can stop this far short of a whole one.
const shortfall = 0.25

fn GroupPicker.weigh(self, flights: [Size], precision: Precision) -> F64 {
  bookings = @draft.bookings_for(@shifts_with(flights))
  total = relax_near(@draft.network, bookings, @prices, precision).passengers.sum()
  (total + shortfall).floor() - F64(@draft.score().passengers)
}

// What the new connections would add at today's prices. It leaves out the ones that are lost.
fn GroupPicker.hoped_gain(self, flights: [Size]) -> F64 {
  network = @draft.network
  shifts = @shifts_with(flights)
  var total = 0.0
  for flight in flights {
    var gain = 0.0
    for route in @draft.routes_of(flight) {
      is_counted = flight == route.departure and flights.has(route.arrival)
      if is_counted or route.connects(network, @draft.timetable.shifts) { continue }
      if route.connects(network, shifts) { gain += surplus_of(network, route, @prices) }
    }

    total += min(gain, F64(network.flights[flight].seats))
  }

  total.round()
}

fn GroupPicker.shifts_with(self, flights: [Size]) -> List<Shift> {
  var shifts = copy @draft.timetable.shifts
  for flight in flights { shifts[flight] = @plan[flight] }
  shifts
}
