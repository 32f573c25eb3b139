// A timetable together with the passengers it carries. A move updates only what it touches.
part draft_counts

import random
import ./connections { Route, find_routes }
import ./ledger { Booking }
import ./network { Network, Shift }
import ./relaxation { Precision, relax, relax_near, surplus_of }
import ./seating { Seating }
import ./slots { Slots }
import ./terms { Terms }
import ./timetable { Move, Step, Timetable, is_whole_steps }

// `charge` is what the moved flights have to be worth, and `over_cap` is how many too many they
// are.
pub data Score { passengers: Int, minutes_moved: Int, charge: i128 = 0, over_cap: Int = 0 }

pub fn score_under(terms: Terms, passengers: Int, flights_moved: Int, minutes_moved: Int) -> Score {
  Score {
    passengers,
    minutes_moved,
    charge: terms.charge_for(flights_moved),
    over_cap: terms.flights_over_cap(flights_moved),
  }
}

// Within the cap, passengers come first, with the charge taken off and then without. Between
// schedules that carry as many, the one that's changed less wins.
pub fn Score.beats(self, other: Score) -> Bool { @rank() > other.rank() }

fn Score.rank(self) -> (Int, i128, Int, Int) {
  (-@over_cap, @passengers - @charge, @passengers, -@minutes_moved)
}

// Returns how many passengers it would take, or none if no number would do.
pub fn Score.passengers_to_beat(self, other: Score) -> Int? {
  if @over_cap != other.over_cap {
    return if @over_cap < other.over_cap { 0 } else { none }
  }

  level = try Int.of(max(other.passengers - other.charge + @charge, 0))
  if (Score { ..self, passengers: level }).beats(other) { level } else { level.checked_add(1) }
}

// What some moves would do. The routes are positions, in order, and the score has today's
// passengers.
pub data Preview { opened: List<Size>, closed: List<Size>, score: Score }

// Why moves can't be flown. It's `too_far` if a flight would have to move further than it may.
pub type Obstacle = too_far | runway_full

// What came of an attempt.
pub type Outcome = kept | turned_down | blocked(Obstacle)

pub type Draft {
  pub readonly network: read Network,
  terms: Terms,
  pub readonly timetable: Timetable,
  pub readonly routes: List<Route>,
  routes_by_flight: List<List<Size>>,
  seating: Seating,
  slots: Slots,
}

// Begins as the supplied schedule.
pub fn Draft.new(network: Network, step: Step, terms: Terms = Terms {}) -> Draft {
  claim result.timetable.step == step

  timetable = Timetable(network, step)
  routes = find_routes(network).filter(route => route.could_connect(network))
  var routes_by_flight = List.filled(network.flights.size, List<Size>())
  for at, route in routes {
    routes_by_flight[route.arrival].push(at)
    routes_by_flight[route.departure].push(at)
  }

  seating = Seating(network, routes, timetable.shifts)
  Draft { network, terms, timetable, routes, routes_by_flight, seating, slots: Slots(network) }
}

// Returns each route that would connect after these shifts, with the passengers that it has now.
pub fn Draft.bookings_for(self, shifts: [Shift]) -> List<Booking> {
  @seating.ledger.bookings.filter(booking => booking.route.connects(@network, shifts))
}

pub fn Draft.score(self) -> Score {
  score_under(@terms, @seating.ledger.total, @timetable.flights_moved, @timetable.minutes_moved)
}

pub fn Draft.routes_of(self, flight: Size) -> List<Route> {
  @routes_by_flight[flight].map(at => @routes[at])
}

pub fn Draft.has_routes(self, flight: Size) -> Bool { not @routes_by_flight[flight].is_empty() }

// Returns the moves of other flights that would each make this move a trade of runway slots.
pub fn Draft.counter_moves(self, move: Move) -> List<Move> {
  @slots.counter_moves(@network, @timetable, move)
}

pub fn Draft.moves_to_restore(edit self, flight: Size, max_moves: Size? = none) -> List<Move> {
  @timetable.moves_to_restore(@network, flight, max_moves)
}

pub fn Draft.with_room_made(edit self, moves: [Move], edit rng: random.Rng) -> List<Move>? {
  proved require every move in moves { is_whole_steps(move.shift, @timetable.step) }
  claim @timetable.step == old @timetable.step
  claim if result is some(all) {
    every move in all { is_whole_steps(move.shift, @timetable.step) }
  }

  @timetable.with_room_made(@network, moves, edit rng)
}

pub fn Draft.groups_with(
  edit self,
  plan: [Shift],
  flights: [Size],
  max_groups: Size,
) -> List<List<Size>> {
  proved require every shift in plan { is_whole_steps(shift, @timetable.step) }

  @timetable.groups_with(@network, plan, flights, max_groups)
}

// Makes the moves together, and keeps them if they can be flown and `accept` likes the new score.
pub fn Draft.attempt(
  edit self,
  moves: [Move],
  counting: Counting,
  accept: fn(Score) -> Bool,
) -> Outcome {
  proved require every move in moves { is_whole_steps(move.shift, @timetable.step) }
  claim @timetable.step == old @timetable.step

  if @drag_all(moves) is some(obstacle) {
    @undo()
    return :blocked(obstacle)
  }

  @count_moves(counting, accept)
  if accept(@score()) {
    @keep()
    :kept
  } else {
    @undo()
    :turned_down
  }
}

// Makes the moves whatever they score. If they can't be flown, it returns false and changes
// nothing.
pub fn Draft.make(edit self, moves: [Move]) -> Bool {
  proved require every move in moves { is_whole_steps(move.shift, @timetable.step) }
  claim @timetable.step == old @timetable.step

  can_be_flown = @drag_all(moves) is none
  if can_be_flown {
    @reseat()
    @keep()
  } else {
    @undo()
  }

  can_be_flown
}

// The schedule has to be one that can be flown.
pub fn Draft.go_to(edit self, shifts: [Shift]) {
  proved require every shift in shifts { is_whole_steps(shift, @timetable.step) }
  claim @timetable.step == old @timetable.step

  moves = List.filled_by(shifts.size, flight => Move { flight, shift: shifts[flight] })
  if not @make(moves) { panic("the schedule can be flown") }
}

// Returns none if the moves can be flown together. No flight or passenger ends up moved.
pub fn Draft.obstacle_to(edit self, moves: [Move]) -> Obstacle? {
  proved require every move in moves { is_whole_steps(move.shift, @timetable.step) }
  claim @timetable.step == old @timetable.step

  obstacle = @drag_all(moves)

  // The answer doesn't need this, but undoing it leaves the routes' rivals in another order. Later
  // counts go by that order, so some plans would be different without it.
  if obstacle is none { @reseat() }
  @undo()
  obstacle
}

// Returns none if the moves can't be flown together.
pub fn Draft.preview(edit self, moves: [Move]) -> Preview? {
  proved require every move in moves { is_whole_steps(move.shift, @timetable.step) }
  claim @timetable.step == old @timetable.step

  var preview: Preview? = none
  if @drag_all(moves) is none {
    var stale = List<Size>()
    @for_each_stale_route((edit _, at) => stale.push(at))
    stale.sort()
    stale.dedup()
    preview = Preview {
      opened: stale.filter(at => not @seating.is_open[at]),
      closed: stale.filter(at => @seating.is_open[at]),
      score: @score(),
    }
  }

  @undo()
  preview
}

// Returns each route that would then connect, with the passengers that it has now.
pub fn Draft.bookings_after(self, preview: Preview) -> List<Booking> {
  var is_open = copy @seating.is_open, bookings = List<Booking>()
  for at in preview.opened { is_open[at] = true }
  for at in preview.closed { is_open[at] = false }
  for at, booking in @seating.ledger.bookings {
    if is_open[at] { bookings.push(booking) }
  }

  bookings
}

// Moves the flights in the timetable, and leaves the seating as it was. The caller then has to
// `keep` or `undo`.
fn Draft.drag_all(edit self, moves: [Move]) -> Obstacle? {
  proved require every move in moves { is_whole_steps(move.shift, @timetable.step) }
  claim @timetable.step == old @timetable.step

  if not moves.all(move => @timetable.drag(@network, move.flight, move.shift)) { return :too_far }
  if @timetable.fits_runways() { none } else { :runway_full }
}

// After flights have been dragged, visits each of their routes that's open though it no longer
// connects, or closed though it does. One that's left that way may be visited again.
fn Draft.for_each_stale_route(edit self, visit: fn(edit Seating, Size)) {
  for record in @timetable.undo_log {
    for at in @routes_by_flight[record.flight] {
      if @routes[at].connects(@network, @timetable.shifts) != @seating.is_open[at] {
        visit(edit @seating, at)
      }
    }
  }
}

fn Draft.keep(edit self) {
  @timetable.keep()
  @seating.keep()
}

fn Draft.undo(edit self) {
  @timetable.undo()
  @seating.undo()
}
