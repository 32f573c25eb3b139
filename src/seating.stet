// Shares out seats and demand among connections.
//
// A passenger needs a seat on two flights and a place in a market's demand. Finding the very best
// way to share those is NP-hard, so this rounds the best sharing in fractions of passengers. Then
// it has each connection try to displace its rivals, which are the others that draw on one of its
// pools, and last it follows longer chains of exchanges.
part chains

import random
import ./connections { Route, find_connections, has_no_repeats, is_connection, is_route }
import ./ledger { Booking, Ledger, passengers_in_market, passengers_on_flight }
import ./network { Network, Shift }
import ./pools { Pools }
import ./relaxation { relax }

// Routes are named by their positions in the ledger. Only open ones get passengers.
pub type Seating {
  pub readonly ledger: Ledger,
  pub readonly is_open: List<Bool>,
  pub readonly prices: List<F64> = [],  // The relaxation's, for the routes that it began with.
  open_by_pool: List<List<Size>>,
  // The routes that were opened or closed since the last `keep` or `undo`.
  pub readonly toggled: List<Size> = [],
}

// Begins with the routes open that connect after these shifts, and the seats shared among them.
pub fn Seating.new(network: Network, routes: [Route], shifts: [Shift]) -> Seating {
  var seating = Seating {
    ledger: Ledger(network, routes),
    is_open: List.filled(routes.size, false),
    open_by_pool: List.filled(Pools(network).count(), List<Size>()),
  }

  positions = List.filled_by(routes.size, at => Size(at))
  seating.open_all(network, positions.filter(at => routes[at].connects(network, shifts)))
  seating
}

pub fn Seating.open(edit self, at: Size) {
  require not @is_open[at]

  @toggle(at)
  @toggled.push(at)
  fill(edit @ledger, at)
}

pub fn Seating.close(edit self, at: Size) {
  require @is_open[at]

  @toggle(at)
  @toggled.push(at)
  @ledger.book(at, -@ledger.bookings[at].passengers)
  @fill_rivals(at)
}

pub fn Seating.keep(edit self) {
  @ledger.keep()
  @toggled.clear()
}

pub fn Seating.undo(edit self) {
  @ledger.undo_to(0)
  while @toggled.pop() is some(at) { @toggle(at) }
}

fn Seating.toggle(edit self, at: Size) {
  @is_open[at] = not @is_open[at]
  for pool in @ledger.pools_of(at) { toggle_member(edit @open_by_pool[pool], at) }
}

fn toggle_member(edit members: List<Size>, member: Size) {
  if members.find(member) is some(position) {
    _ = members.remove(position)
  } else {
    members.push(member)
  }
}

fn fill(edit ledger: Ledger, at: Size) {
  room = ledger.room(at)
  if room > 0 { ledger.book(at, room) }
}

fn Seating.fill_rivals(edit self, at: Size) {
  for pool in @ledger.pools_of(at) {
    for rival in @open_by_pool[pool] {
      if rival != at { fill(edit @ledger, rival) }
    }
  }
}

// Takes passengers off one rival for each of the route's pools that's full, gives their places to
// the route, and fills the gaps. That's undone if it loses passengers. An even exchange is kept,
// since it may open the way to a gain.
pub fn Seating.displace_rivals(edit self, at: Size) {
  var displaced = List<Size>()
  for pool in @ledger.pools_of(at) {
    invariant every i in 0..displaced.size {
      every j in 0..i { displaced[i] != displaced[j] }
    }

    if @ledger.places_left[pool] > 0 { continue }
    _ = displaced.push_unique(@loaded_rival(@open_by_pool[pool], at) else return)
  }

  before = @ledger.total
  checkpoint = @ledger.checkpoint()
  fewest = displaced.map(rival => @ledger.bookings[rival].passengers).min() else return
  for i, rival in displaced {
    invariant every j in i..displaced.size {
      displaced[j] < @ledger.bookings.size and @ledger.bookings[displaced[j]].passengers >= fewest
    }

    @ledger.book(rival, -fewest)
  }

  fill(edit @ledger, at)
  for rival in displaced { @fill_rivals(rival) }
  for rival in displaced { fill(edit @ledger, rival) }
  if @ledger.total < before { @ledger.undo_to(checkpoint) }
}

fn Seating.loaded_rival(self, rivals: [Size], at: Size) -> Size? {
  rivals.first_where(rival => rival != at and @ledger.bookings[rival].passengers > 0)
}

// Opens these routes together, and shares out the seats among them. It can't be undone.
fn Seating.open_all(edit self, network: Network, positions: [Size]) {
  relaxed = relax(network, positions.map(at => @ledger.bookings[at].route))
  @prices = relaxed.prices
  for at in book_shares(edit @ledger, positions, relaxed.passengers) { @open(at) }
  @settle()
  @follow_chains()
  @keep()
}

// Shares the seats again, from a share for each open route, unless that carries fewer passengers.
pub fn Seating.reshare(edit self, shares: [F64]) {
  before = @ledger.total
  positions = List.filled_by(@is_open.size, at => Size(at)).filter(at => @is_open[at])
  for at in positions { @ledger.book(at, -@ledger.bookings[at].passengers) }
  for at in book_shares(edit @ledger, positions, shares) { fill(edit @ledger, at) }
  @follow_chains()
  if @ledger.total < before { @undo() } else { @keep() }
}

// Books each route's share, rounded down. What's left over should go first to the routes that lost
// most by that, so they're returned in that order.
fn book_shares(edit ledger: Ledger, positions: [Size], shares: [F64]) -> List<Size> {
  for i, at in positions {
    whole = shares[i].to_int_clamped(0, ledger.room(at))
    ledger.book(at, whole)
  }

  order = List.filled_by(positions.size, i => i).sorted_by(i => shares[i].floor() - shares[i])
  order.map(i => positions[i])
}

const patience_rounds = 20

// Has every route displace its rivals, until many rounds in a row have gained nothing. Shuffling
// the rivals keeps it from repeating the same exchanges, and the seed is fixed so that the same
// connections always get the same count.
fn Seating.settle(edit self) {
  var rng = random.new(1), idle_rounds = 0
  while idle_rounds < patience_rounds {
    before = @ledger.total
    for edit rivals in @open_by_pool { rng.shuffle(edit rivals) }
    for at in 0..@ledger.bookings.size {
      if @is_open[at] { @displace_rivals(at) }
    }

    @keep()
    idle_rounds = if @ledger.total > before { 0 } else { idle_rounds + 1 }
  }
}

// Whether these are exactly the schedule's connections, once each, with no more passengers than
// seats or demand, and with no room for one more on any of them.
pub spec fn is_fair_count(network: Network, shifts: [Shift], bookings: [Booking]) -> Bool {
  (every route: Route {
    bookings.any(booking => booking.route == route) == is_connection(network, shifts, route)
  })
    and has_no_repeats(bookings.map(booking => booking.route))
    and is_within_capacity(network, bookings)
    and (every booking in bookings { is_full(network, bookings, booking.route) })
}

// Whether the schedule has the connections, the seats and the demand for these passengers.
pub spec fn can_carry(network: Network, shifts: [Shift], bookings: [Booking]) -> Bool {
  (every booking in bookings { is_connection(network, shifts, booking.route) })
    and is_within_capacity(network, bookings)
}

pub spec fn is_within_capacity(network: Network, bookings: [Booking]) -> Bool {
  (every i, flight in network.flights { passengers_on_flight(bookings, i) <= flight.seats })
    and (every i, market in network.markets { passengers_in_market(bookings, i) <= market.demand })
}

spec fn is_full(network: Network, bookings: [Booking], route: Route) -> Bool {
  network.flights.get(route.arrival)?.seats == passengers_on_flight(bookings, route.arrival)
    or network.flights.get(route.departure)?.seats
      == passengers_on_flight(bookings, route.departure)
    or network.markets.get(route.market)?.demand == passengers_in_market(bookings, route.market)
}

// Returns each connection that the schedule offers, with the passengers who are counted on it.
pub fn count_passengers(network: Network, shifts: [Shift]) -> List<Booking> {
  require shifts.size == network.flights.size
  claim is_fair_count(network, shifts, result)

  connections = find_connections(network, shifts)
  finish_count(network, shifts, Seating(network, connections, shifts).ledger)
}

// How many of these passengers could make the same connections in this schedule.
pub spec fn still_connecting(network: Network, shifts: [Shift], bookings: [Booking]) -> Int {
  bookings.sum(booking => if is_connection(network, shifts, booking.route) {
    booking.passengers
  } else {
    0
  })
}

// Counts a schedule's passengers, beginning with those of another schedule who can still connect.
pub fn count_from(network: Network, shifts: [Shift], other: [Booking]) -> List<Booking> {
  require shifts.size == network.flights.size
  proved require every booking in other { is_route(network, booking.route) }
  proved require has_no_repeats(other.map(booking => booking.route))
  proved require is_within_capacity(network, other)
  claim is_fair_count(network, shifts, result)
  claim result.sum(booking => booking.passengers) >= still_connecting(network, shifts, other)

  finish_count(network, shifts, carry_over(network, shifts, other))
}

// Whether the ledger has the network's seats and demand, and each of the schedule's connections
// once.
pub spec fn is_ledger_of(network: Network, shifts: [Shift], ledger: Ledger) -> Bool {
  routes = ledger.bookings.map(booking => booking.route)
  ledger.pools.flight_count == network.flights.size
    and ledger.places
      == network.flights.map(flight => flight.seats) + network.markets.map(market => market.demand)
    and has_no_repeats(routes)
    and every route: Route { routes.has(route) == is_connection(network, shifts, route) }
}

// Returns a ledger for the schedule, with just those of these passengers who can connect in it.
pub fn carry_over(network: Network, shifts: [Shift], other: [Booking]) -> Ledger {
  require shifts.size == network.flights.size
  proved require every booking in other { is_route(network, booking.route) }
  proved require has_no_repeats(other.map(booking => booking.route))
  proved require is_within_capacity(network, other)
  claim is_ledger_of(network, shifts, result)
  claim result.total == still_connecting(network, shifts, other)

  kept = other.filter(booking => booking.route.connects(network, shifts))

  prove is_within_capacity(network, kept)
  kept_routes = kept.map(booking => booking.route)
  seen = Set.of(kept_routes)
  others = find_connections(network, shifts).filter(route => not seen.has(route))
  routes = kept_routes + others
  prove has_no_repeats(routes)
  var ledger = Ledger(network, routes)
  for at, booking in kept {
    invariant ledger.total == kept[..at].sum(each => each.passengers)
    invariant every i in 0..network.flights.size {
      passengers_on_flight(ledger.bookings, i) == passengers_on_flight(kept[..at], i)
    }

    invariant every i in 0..network.markets.size {
      passengers_in_market(ledger.bookings, i) == passengers_in_market(kept[..at], i)
    }

    prove is_within_capacity(network, kept[..at + 1])
    ledger.book(at, booking.passengers)
  }

  prove ledger.bookings.map(booking => booking.route) == routes
  ledger.keep()
  ledger
}

// Fills any room that's left. A Seating is meant to leave none, but no count depends on that.
pub fn finish_count(network: Network, shifts: [Shift], take ledger: Ledger) -> List<Booking> {
  proved require is_ledger_of(network, shifts, ledger)
  claim is_fair_count(network, shifts, result)
  claim result.sum(booking => booking.passengers) >= (old ledger).total

  for at in 0..ledger.bookings.size {
    invariant every done in 0..at { ledger.room(done) == 0 }

    fill(edit ledger, at)
  }

  ledger.bookings
}
