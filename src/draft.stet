// A timetable together with the passengers it carries. A move updates only what it touches.
import random
import ./connections { Route, find_routes }
import ./ledger { Booking }
import ./network { Network, Shift }
import ./relaxation { Precision, relax, relax_near, surplus_of }
import ./seating { Seating }
import ./slots { Slots }
import ./terms { Terms }
import ./timetable { Move, Step, Timetable, is_whole_steps }

// `charge` is what the moved flights have to be worth, and `over_cap` is how many too many they
// are.
pub data Score { passengers: Int, minutes_moved: Int, charge: i128 = 0, over_cap: Int = 0 }

pub fn score_under(terms: Terms, passengers: Int, flights_moved: Int, minutes_moved: Int) -> Score {
  Score {
    passengers,
    minutes_moved,
    charge: terms.charge_for(flights_moved),
    over_cap: terms.flights_over_cap(flights_moved),
  }
}

// Within the cap, passengers come first, with the charge taken off and then without. Between
// schedules that carry as many, the one that's changed less wins.
pub fn Score.beats(self, other: Score) -> Bool { @rank() > other.rank() }

fn Score.rank(self) -> (Int, i128, Int, Int) {
  (-@over_cap, @passengers - @charge, @passengers, -@minutes_moved)
}

// Returns how many passengers it would take, or none if no number would do.
pub fn Score.passengers_to_beat(self, other: Score) -> Int? {
  if @over_cap != other.over_cap {
    return if @over_cap < other.over_cap { 0 } else { none }
  }

  level = try Int.of(max(other.passengers - other.charge + @charge, 0))
  if (Score { ..self, passengers: level }).beats(other) { level } else { level.checked_add(1) }
}

// What some moves would do. The routes are positions, in order, and the score has today's
// passengers.
pub data Preview { opened: List<Size>, closed: List<Size>, score: Score }

// What came of an attempt. It's `too_far` if a flight would have to move further than it may.
pub type Outcome = kept | turned_down | runway_full | too_far

pub type Draft {
  pub readonly network: read Network,
  terms: Terms,
  pub readonly timetable: Timetable,
  pub readonly routes: List<Route>,
  routes_by_flight: List<List<Size>>,
  seating: Seating,
  slots: Slots,
}

// Begins as the supplied schedule.
pub fn Draft.new(network: Network, step: Step, terms: Terms = Terms {}) -> Draft {
  claim result.timetable.step == step

  timetable = Timetable(network, step)
  routes = find_routes(network).filter(route => route.could_connect(network))
  var routes_by_flight = List.filled(network.flights.size, List<Size>())
  for at, route in routes {
    routes_by_flight[route.arrival].push(at)
    routes_by_flight[route.departure].push(at)
  }

  seating = Seating(network, routes, timetable.shifts)
  Draft { network, terms, timetable, routes, routes_by_flight, seating, slots: Slots(network) }
}

// The running count only makes short exchanges, so after many moves it's a little low.
pub fn Draft.recount(edit self) { @seating = Seating(@network, @routes, @timetable.shifts) }

// Returns the relaxation's prices for the draft as it is now.
pub fn Draft.fresh_prices(self) -> List<F64> {
  relax(@network, @bookings_for(@timetable.shifts).map(booking => booking.route)).prices
}

// Returns the prices with which it was last counted afresh, which takes no time.
pub fn Draft.counted_prices(self) -> List<F64> { @seating.prices }

// A quicker way to raise the running count, given the prices of a similar schedule. Returns its
// own.
pub fn Draft.reshare(edit self, prices: [F64], precision: Precision) -> List<F64> {
  relaxed = relax_near(@network, @bookings_for(@timetable.shifts), prices, precision)
  @seating.reshare(relaxed.passengers)
  relaxed.prices
}

// Returns each route that would connect after these shifts, with the passengers that it has now.
pub fn Draft.bookings_for(self, shifts: [Shift]) -> List<Booking> {
  @seating.ledger.bookings.filter(booking => booking.route.connects(@network, shifts))
}

pub fn Draft.score(self) -> Score {
  score_under(@terms, @seating.ledger.total, @timetable.flights_moved, @timetable.minutes_moved)
}

pub fn Draft.routes_of(self, flight: Size) -> List<Route> {
  @routes_by_flight[flight].map(at => @routes[at])
}

pub fn Draft.has_routes(self, flight: Size) -> Bool { not @routes_by_flight[flight].is_empty() }

// Returns the moves of other flights that would each make this move a trade of runway slots.
pub fn Draft.counter_moves(self, move: Move) -> List<Move> {
  @slots.counter_moves(@network, @timetable, move)
}

pub fn Draft.moves_to_restore(edit self, flight: Size, max_moves: Size? = none) -> List<Move> {
  @timetable.moves_to_restore(@network, flight, max_moves)
}

pub fn Draft.with_room_made(edit self, moves: [Move], edit rng: random.Rng) -> List<Move>? {
  proved require every move in moves { is_whole_steps(move.shift, @timetable.step) }
  claim @timetable.step == old @timetable.step
  claim if result is some(all) {
    every move in all { is_whole_steps(move.shift, @timetable.step) }
  }

  @timetable.with_room_made(@network, moves, edit rng)
}

pub fn Draft.groups_with(
  edit self,
  plan: [Shift],
  flights: [Size],
  max_groups: Size,
) -> List<List<Size>> {
  proved require every shift in plan { is_whole_steps(shift, @timetable.step) }

  @timetable.groups_with(@network, plan, flights, max_groups)
}

// Makes the moves together, and keeps them if they can be flown and `accept` likes the new score.
// Following chains makes that score more exact, but takes a look at the whole hub. Given the prices
// of a similar schedule, it takes that look only if they show that it could matter.
pub fn Draft.attempt(
  edit self,
  moves: [Move],
  accept: fn(Score) -> Bool,
  follows_chains: Bool = false,
  prices: [F64]? = none,
) -> Outcome {
  proved require every move in moves { is_whole_steps(move.shift, @timetable.step) }
  claim @timetable.step == old @timetable.step

  is_in_reach = moves.all(move => @timetable.drag(@network, move.flight, move.shift))
  outcome: Outcome = if not is_in_reach {
    :too_far
  } else if not @timetable.fits_runways() {
    :runway_full
  } else {
    before = @seating.ledger.total
    @reseat()
    if follows_chains or (prices is some(known) and @is_count_in_doubt(before, known, accept)) {
      @seating.follow_chains()
    }

    if accept(@score()) { :kept } else { :turned_down }
  }

  if outcome is :kept {
    @timetable.keep()
    @seating.keep()
  } else {
    @timetable.undo()
    @seating.undo()
  }

  outcome
}

// Whether the moves may carry more than the running count shows, and may be kept. Their new routes
// can only add their surplus to the passengers that there were before.
fn Draft.is_count_in_doubt(self, before: Int, prices: [F64], accept: fn(Score) -> Bool) -> Bool {
  var surplus = 0.0
  for at in @seating.toggled {
    if @seating.is_open[at] { surplus += surplus_of(@network, @routes[at], prices) }
  }

  score = @score()
  hoped = Score {
    ..score,
    passengers: before + surplus.to_int_clamped(0, Int.max_value() - before),
  }

  hoped.passengers > score.passengers
    and (accept(score) or (hoped.passengers > before and accept(hoped)))
}

// Returns none if the moves can't be flown together.
pub fn Draft.preview(edit self, moves: [Move]) -> Preview? {
  proved require every move in moves { is_whole_steps(move.shift, @timetable.step) }
  claim @timetable.step == old @timetable.step

  var preview: Preview? = none
  if moves.all(move => @timetable.drag(@network, move.flight, move.shift))
      and @timetable.fits_runways() {
    var toggled = List<Size>()
    for record in @timetable.undo_log {
      for at in @routes_by_flight[record.flight] {
        if @routes[at].connects(@network, @timetable.shifts) != @seating.is_open[at] {
          toggled.push(at)
        }
      }
    }

    toggled.sort()
    toggled.dedup()
    preview = Preview {
      opened: toggled.filter(at => not @seating.is_open[at]),
      closed: toggled.filter(at => @seating.is_open[at]),
      score: @score(),
    }
  }

  @timetable.undo()
  preview
}

// Returns each route that would then connect, with the passengers that it has now.
pub fn Draft.bookings_after(self, preview: Preview) -> List<Booking> {
  var is_open = copy @seating.is_open, bookings = List<Booking>()
  for at in preview.opened { is_open[at] = true }
  for at in preview.closed { is_open[at] = false }
  for at, booking in @seating.ledger.bookings {
    if is_open[at] { bookings.push(booking) }
  }

  bookings
}

// Opens and closes the routes of the flights that have just moved.
fn Draft.reseat(edit self) {
  for record in @timetable.undo_log {
    for at in @routes_by_flight[record.flight] {
      connects = @routes[at].connects(@network, @timetable.shifts)
      if connects == @seating.is_open[at] { continue }
      if connects {
        @seating.open(at)
        @seating.displace_rivals(at)
      } else {
        @seating.close(at)
      }
    }
  }
}
