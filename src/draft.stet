// A timetable together with the passengers it carries. A move updates only what it touches.
import ./connections { Route, find_routes }
import ./network { Network }
import ./seating { Seating }
import ./timetable { Step, Timetable, is_whole_steps }

pub data Move { flight: Size, shift: Int }

pub data Score { passengers: Int, minutes_moved: Int }

// Passengers come first. Between schedules that carry as many, the one that's changed less wins.
pub fn Score.beats(self, other: Score) -> Bool {
  (@passengers, -@minutes_moved) > (other.passengers, -other.minutes_moved)
}

pub type Draft {
  pub readonly network: read Network,
  pub readonly timetable: Timetable,
  pub readonly routes: List<Route>,
  routes_by_flight: List<List<Size>>,
  seating: Seating,
}

// Begins as the supplied schedule.
pub fn Draft.new(network: Network, step: Step) -> Draft {
  timetable = Timetable(network, step)
  routes = find_routes(network).filter(route => route.could_connect(network))
  var routes_by_flight = List.filled(network.flights.size, List<Size>())
  for at, route in routes {
    routes_by_flight[route.arrival].push(at)
    routes_by_flight[route.departure].push(at)
  }

  seating = Seating(network, routes, timetable.shifts)
  Draft { network, timetable, routes, routes_by_flight, seating }
}

// The running count only makes short exchanges, so after many moves it's a little low.
pub fn Draft.recount(edit self) { @seating = Seating(@network, @routes, @timetable.shifts) }

pub fn Draft.score(self) -> Score {
  Score { passengers: @seating.ledger.total, minutes_moved: @timetable.minutes_moved }
}

pub fn Draft.has_routes(self, flight: Size) -> Bool { not @routes_by_flight[flight].is_empty() }

// Makes the moves together, and keeps them if they can be flown and `accept` likes the new score.
// Following chains makes that score more exact, but takes a look at the whole hub.
pub fn Draft.attempt(
  edit self,
  moves: [Move],
  accept: fn(Score) -> Bool,
  follows_chains: Bool = false,
) -> Bool {
  proved require every move in moves { is_whole_steps(move.shift, @timetable.step) }
  claim @timetable.step == old @timetable.step

  is_flyable = moves.all(move => @timetable.drag(@network, move.flight, move.shift))
    and @timetable.fits_runways()
  if is_flyable {
    @reseat()
    if follows_chains { @seating.follow_chains(@network) }
    if accept(@score()) {
      @timetable.keep()
      @seating.keep()
      return true
    }
  }

  @timetable.undo()
  @seating.undo()
  false
}

// Opens and closes the routes of the flights that have just moved.
fn Draft.reseat(edit self) {
  for change in @timetable.changes {
    for at in @routes_by_flight[change.flight] {
      connects = @routes[at].connects(@network, @timetable.shifts)
      if connects == @seating.is_open[at] { continue }
      if connects {
        @seating.open(at)
        @seating.displace_rivals(at)
      } else {
        @seating.close(at)
      }
    }
  }
}
