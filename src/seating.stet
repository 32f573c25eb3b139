// Shares out seats and demand among connections.
//
// A passenger needs a seat on two flights and a place in a market's demand. Finding the very best
// way to share those is NP-hard, so this fills the connections in turn, and then has each one give
// way to its rivals, which are the others that draw on one of its flights or on its market.
import ./connections { Route, find_connections, is_connection }
import ./ledger { Booking, Ledger, passengers_in_market, passengers_on_flight }
import ./network { Network, Shift }

// Routes are named by their positions in the ledger. Only open ones get passengers.
pub type Seating {
  pub readonly ledger: Ledger,
  pub readonly is_open: List<Bool>,
  open_by_flight: List<List<Size>>,
  open_by_market: List<List<Size>>,
  // The routes that were opened or closed since the last `keep` or `undo`.
  toggled: List<Size> = [],
}

// Begins with every route closed.
pub fn Seating.new(network: Network, routes: [Route]) -> Seating {
  Seating {
    ledger: Ledger(network, routes),
    is_open: List.filled(routes.size, false),
    open_by_flight: List.filled(network.flights.size, List<Size>()),
    open_by_market: List.filled(network.markets.size, List<Size>()),
  }
}

pub fn Seating.open(edit self, at: Size) {
  require not @is_open[at]

  @toggle(at)
  @toggled.push(at)
  fill(edit @ledger, at)
}

pub fn Seating.close(edit self, at: Size) {
  require @is_open[at]

  @toggle(at)
  @toggled.push(at)
  @hand_to_rivals(at)
}

pub fn Seating.keep(edit self) {
  @ledger.keep()
  @toggled.clear()
}

pub fn Seating.undo(edit self) {
  @ledger.undo()
  while @toggled.pop() is some(at) { @toggle(at) }
}

fn Seating.toggle(edit self, at: Size) {
  route = @ledger.bookings[at].route
  @is_open[at] = not @is_open[at]
  toggle_member(edit @open_by_flight[route.arrival], at)
  toggle_member(edit @open_by_flight[route.departure], at)
  toggle_member(edit @open_by_market[route.market], at)
}

fn toggle_member(edit members: List<Size>, member: Size) {
  if members.find(member) is some(position) {
    _ = members.remove(position)
  } else {
    members.push(member)
  }
}

fn fill(edit ledger: Ledger, at: Size) {
  room = ledger.room(at)
  if room > 0 { ledger.book(at, room) }
}

// Empties a route, and lets its rivals take what they can of the seats and demand that it had.
fn Seating.hand_to_rivals(edit self, at: Size) {
  Booking { route, passengers } = @ledger.bookings[at]
  if passengers == 0 { return }
  @ledger.book(at, -passengers)
  for rival in @open_by_flight[route.arrival] {
    if rival != at { fill(edit @ledger, rival) }
  }

  for rival in @open_by_flight[route.departure] {
    if rival != at { fill(edit @ledger, rival) }
  }

  for rival in @open_by_market[route.market] {
    if rival != at { fill(edit @ledger, rival) }
  }
}

// Each passenger that a rival takes costs this route at most one, so the total never falls. It
// rises when one passenger makes way for two. Even exchanges are kept, since they lead to those.
fn Seating.give_way(edit self, at: Size) {
  @hand_to_rivals(at)
  fill(edit @ledger, at)
}

// Has a route's rivals give way on whichever of its flights and its market are full.
pub fn Seating.make_room_for(edit self, at: Size) {
  route = @ledger.bookings[at].route
  for flight in [route.arrival, route.departure] {
    if @ledger.seats_left[flight] > 0 { continue }
    for k in 0..@open_by_flight[flight].size { @give_way(@open_by_flight[flight][k]) }
  }

  if @ledger.demand_left[route.market] > 0 { return }
  for k in 0..@open_by_market[route.market].size { @give_way(@open_by_market[route.market][k]) }
}

const patience_rounds = 20

// Has every route give way, until many rounds in a row have gained nothing. It can't be undone.
pub fn Seating.settle(edit self) {
  var idle_rounds = 0
  while idle_rounds < patience_rounds {
    before = @ledger.total
    for at in 0..@ledger.bookings.size {
      if @is_open[at] { @give_way(at) }
    }

    @keep()
    idle_rounds = if @ledger.total > before { 0 } else { idle_rounds + 1 }
  }
}

// Whether these are exactly the schedule's connections, with no more passengers than seats or
// demand.
pub spec fn is_fair_count(network: Network, shifts: [Shift], bookings: [Booking]) -> Bool {
  (every route: Route {
    bookings.any(booking => booking.route == route) == is_connection(network, shifts, route)
  })
    and (every i, flight in network.flights { passengers_on_flight(bookings, i) <= flight.seats })
    and (every i, market in network.markets { passengers_in_market(bookings, i) <= market.demand })
}

// Returns each connection that the schedule offers, with the passengers who are counted on it.
pub fn count_passengers(network: Network, shifts: [Shift]) -> List<Booking> {
  require shifts.size == network.flights.size
  claim is_fair_count(network, shifts, result)

  connections = find_connections(network, shifts)
  var seating = Seating(network, connections)
  for at in 0..connections.size { seating.open(at) }
  seating.settle()
  seating.ledger.bookings
}
