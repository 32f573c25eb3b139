// What the planners supply, once it has been read and cross-checked.
import ./clock { ClockTime, Minutes, minutes_per_day }

pub type Passengers = Int where it >= 0

// How many minutes later a flight is than in the supplied schedule. It's negative if it's earlier.
pub type Shift = Int where -minutes_per_day < it < minutes_per_day

pub data Flight {
  number: Text,
  from: Text,
  to: Text,
  departs: ClockTime,
  arrives: ClockTime,
  seats: Passengers,  // Those that are open to connecting passengers.
  terminal: Text,     // At the hub. It's unused if the flight doesn't call there.
  earlier: Minutes,   // How far the flight may move. It's fixed if both of these are 0.
  later: Minutes,
}

pub fn Flight.is_fixed(self) -> Bool { @earlier == 0 and @later == 0 }

pub fn Flight.may_shift(self, shift: Int) -> Bool { -@earlier <= shift <= @later }

// Returns the flight as the next round should be given it. Its limits stay at the same clock times,
// or it could drift further in every round. No limit can be a whole day, so one may have to shrink.
pub fn Flight.moved(self, shift: Shift) -> Flight {
  require @may_shift(shift)
  claim result.departs == @departs.plus(shift) and result.arrives == @arrives.plus(shift)
  claim result.is_fixed() == @is_fixed()
  claim if shift == 0 { result == self }

  // Another round can't take it further than it was first allowed to go, but may take it as far.
  claim every further: Shift { result.may_shift(further) == @may_shift(shift + further) }

  Flight {
    ..self,
    departs: @departs.plus(shift),
    arrives: @arrives.plus(shift),
    earlier: min(@earlier + shift, minutes_per_day - 1),
    later: min(@later - shift, minutes_per_day - 1),
  }
}

pub fn Flight.duration(self) -> Minutes { @departs.until(@arrives) }

// Positions in the list of flights, in the order that they're flown.
pub type Legs = List<Size> where not it.is_empty()

// One aircraft's day. `next_day` is the position in the fleet of the aircraft whose flights this
// one flies tomorrow, if the planners named one.
pub data Aircraft { name: Text, turnaround: Minutes, legs: Legs, next_day: Size? }

pub fn Aircraft.first(self) -> Size { @legs[0] }

pub fn Aircraft.last(self) -> Size { @legs[@legs.size - 1] }

pub type Movements = arrivals | departures | both
pub type Span = Int where 1 <= it <= minutes_per_day
pub type FlightCount = Int where it >= 0

// Between `from` and `until`, no span of `minutes` may have more than `limit` of these movements.
// The span is a rolling one, so it can start at any minute.
pub data RunwayLimit {
  airport: Text,
  movements: Movements,
  from: ClockTime,
  until: ClockTime,
  minutes: Span,
  limit: FlightCount,
}

// Returns when the flight makes a movement of this kind at this airport, before any shift.
pub fn RunwayLimit.movement_of(self, flight: Flight) -> ClockTime? {
  if flight.to == @airport and @movements is :arrivals | :both { return flight.arrives }
  if flight.from == @airport and @movements is :departures | :both { return flight.departs }
  none
}

// A limit that ends when it begins lasts all day.
pub fn RunwayLimit.is_in_force(self, time: ClockTime) -> Bool {
  @from == @until or @from.until(time) < @from.until(@until)
}

// No trip with one stop is longer than the way round the Earth.
pub type Kilometers = Int where 0 <= it <= 40_075

// A pair of cities, in one direction, between which people would travel through the hub.
pub data Market {
  from: Text,
  to: Text,
  demand: Passengers,
  direct_km: Kilometers,
  via_hub_km: Kilometers,
}

pub type Percent = Int where it >= 0

// Where passengers connect, and what they'll put up with. `max_detour` is how much longer than the
// direct distance their trip may be.
pub data Hub { code: Text, max_wait: Minutes, max_detour: Percent }

pub fn Hub.allows_detour(self, market: Market) -> Bool {
  i128(market.via_hub_km - market.direct_km) * 100 <= i128(market.direct_km) * @max_detour
}

pub data Network {
  hub: Hub,
  min_waits: Map<(Text, Text), Minutes>,  // By the arrival's terminal and the departure's.
  flights: List<Flight>,
  fleet: List<Aircraft>,
  runway_limits: List<RunwayLimit>,
  markets: List<Market>,
}
  where every aircraft in fleet {
    (every leg in aircraft.legs { leg < flights.size }) and (aircraft.next_day else 0) < fleet.size
  }

// Returns the shifts that leave every flight where the planners put it.
pub fn Network.no_shifts(self) -> List<Shift> {
  claim result.size == @flights.size and result.all(shift => shift == 0)

  List.filled(@flights.size, Shift(0))
}
