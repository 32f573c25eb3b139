// What the planners supply, once it has been read and cross-checked.
import ./clock { ClockTime, Minutes }

pub type Passengers = Int where it >= 0

pub data Flight {
  number: Text,
  from: Text,
  to: Text,
  departs: ClockTime,
  arrives: ClockTime,
  seats: Passengers,  // Those that are open to connecting passengers.
  terminal: Text,     // At the hub. It's unused if the flight doesn't call there.
  earlier: Minutes,   // How far the flight may move. It's fixed if both of these are 0.
  later: Minutes,
}

pub fn Flight.is_fixed(self) -> Bool { @earlier == 0 and @later == 0 }

pub data Network { flights: List<Flight> }
