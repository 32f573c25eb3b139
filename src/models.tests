// Slow and plain ways to find an answer, which the tests compare the search and the counts with.
// Schedules are tried in steps of 10 minutes.
import ./ceiling { passenger_ceiling }
import ./connections { Route }
import ./network { Flight, Network, Shift }
import ./rules { find_breaches }
import ./seating { count_passengers }

// Counts a schedule's passengers from scratch, with no help from the search's running count.
pub fn fresh_count(network: Network, shifts: [Shift]) -> Int {
  count_passengers(network, shifts).sum(booking => booking.passengers)
}

// What a schedule is judged by.
pub data Figures { passengers: Int, moved: Int, minutes: Int }

pub fn figures_of(shifts: [Shift], passengers: Int) -> Figures {
  Figures {
    passengers,
    moved: shifts.count(shift => shift != 0),
    minutes: shifts.sum(shift => shift.abs()),
  }
}

// Returns none for a schedule that can't be flown.
pub fn fresh_figures(network: Network, shifts: [Shift]) -> Figures? {
  if not find_breaches(network, shifts).is_empty() { return none }
  figures_of(shifts, fresh_count(network, shifts))
}

// The planners prefer the most passengers once `min_gain` is taken off for each moved flight, then
// the most passengers, and then the fewest minutes moved.
pub fn Figures.merit(self, min_gain: Int = 0) -> (Int, Int, Int) {
  (@passengers - min_gain * @moved, @passengers, -@minutes)
}

pub fn all_shifts(flight: Flight) -> List<Shift> {
  var shifts = List<Shift>()
  for shift in -Int(flight.earlier)..=flight.later by 10 { shifts.push(shift) }
  shifts
}

// Tries every schedule that begins with these shifts, and leaves out those that can't be flown.
pub fn all_schedules(network: Network, shifts: List<Shift> = []) -> List<Figures> {
  if network.flights.get(shifts.size) is some(flight) {
    return all_shifts(flight).flat_map(shift => all_schedules(network, shifts + [shift]))
  }

  if fresh_figures(network, shifts) is some(figures) { [figures] } else { [] }
}

// Tries moving each flight alone. Returns the best move that carries more than the supplied
// schedule could, however its seats were shared.
pub fn best_certain_move(network: Network) -> Figures? {
  most = passenger_ceiling(network, network.no_shifts())
  var certain = List<Figures>()
  for at, flight in network.flights {
    for shift in all_shifts(flight).filter(shift => shift != 0) {
      var shifts = network.no_shifts()
      shifts[at] = shift
      figures = fresh_figures(network, shifts) else continue
      if figures.passengers > most { certain.push(figures) }
    }
  }

  certain.max_by(figures => figures.merit())
}

// Returns the passengers in each market, for every way of putting passengers on these routes.
pub fn all_sharings(network: Network, routes: [Route]) -> List<List<Int>> {
  [route, ..] = routes else return [List.filled(network.markets.size, 0)]
  room = min(
    min(network.flights[route.arrival].seats, network.flights[route.departure].seats),
    network.markets[route.market].demand,
  )
  var sharings = List<List<Int>>(), rest = copy network
  for passengers in 0..=room {
    rest.flights[route.arrival].seats = network.flights[route.arrival].seats - passengers
    rest.flights[route.departure].seats = network.flights[route.departure].seats - passengers
    rest.markets[route.market].demand = network.markets[route.market].demand - passengers
    var others = all_sharings(rest, routes[1..])
    for edit sharing in others { sharing[route.market] += passengers }
    sharings.append(others)
  }

  sharings
}
