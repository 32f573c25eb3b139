// Hill climbing: tries moves in a fixed order, and keeps each one that makes the draft better.
import ../clock { minutes_per_day }
import ../connections { Route }
import ../draft { Counting, Draft }
import ../timetable { Move, Step, allowed_shifts, is_whole_steps }

// Makes every move that improves the score, until there's none left.
pub fn climb(edit draft: Draft, makes_trades: Bool = false) {
  claim draft.timetable.step == old draft.timetable.step

  loop {
    before = draft.score()
    move_each_flight(edit draft)
    join_each_route(edit draft)
    restore_pairs(edit draft)
    if makes_trades and draft.score() == before { trade_each_slot(edit draft) }
    if draft.score() == before { return }
  }
}

fn move_each_flight(edit draft: Draft) {
  claim draft.timetable.step == old draft.timetable.step

  step = draft.timetable.step
  for flight in 0..draft.network.flights.size {
    for shift in allowed_shifts(draft.network.flights[flight], step) {
      if shift == draft.timetable.shifts[flight] { continue }
      keep_if_better(edit draft, [Move { flight, shift }])
    }
  }
}

// Even where a runway has room, a trade can pay when neither of its moves does. But there it's
// always judged by the running count, so that an airline with room isn't slowed down.
pub fn trade_each_slot(edit draft: Draft, counting: Counting = :running) {
  claim draft.timetable.step == old draft.timetable.step

  for flight in 0..draft.network.flights.size {
    for (move, counter) in find_trades(draft, flight) {
      is_quick = counting is :running or draft.obstacle_to([move]) != :runway_full
      keep_if_better(edit draft, [move, counter], if is_quick { :running } else { counting })
    }
  }
}

// Returns the flight's trades with those that are listed before it.
pub fn find_trades(draft: Draft, flight: Size) -> List<(Move, Move)> {
  claim every trade in result {
    is_whole_steps(trade.0.shift, draft.timetable.step)
      and is_whole_steps(trade.1.shift, draft.timetable.step)
  }

  var trades = List<(Move, Move)>()
  for shift in allowed_shifts(draft.network.flights[flight], draft.timetable.step) {
    if shift == draft.timetable.shifts[flight] { continue }
    move = Move { flight, shift }
    for counter in draft.counter_moves(move) {
      if counter.flight < flight { trades.push((move, counter)) }
    }
  }

  trades
}

// Some connections need both of their flights to move, and neither move pays by itself. This tries
// each way of sharing the change between the two.
fn join_each_route(edit draft: Draft) {
  claim draft.timetable.step == old draft.timetable.step

  step = draft.timetable.step
  for at in 0..draft.routes.size {
    route = draft.routes[at]
    gap = wait_change_to_connect(draft, route, step)
    arrival_shift = draft.timetable.shifts[route.arrival]
    departure_shift = draft.timetable.shifts[route.departure]
    for minutes in step..gap.abs() by step {
      share = gap.sign() * minutes
      arrival = Move { flight: route.arrival, shift: arrival_shift - share }
      departure = Move { flight: route.departure, shift: departure_shift + gap - share }
      keep_if_better(edit draft, [arrival, departure])
    }
  }
}

// Returns the smallest change, in whole steps, that makes the route's wait long or short enough.
pub fn wait_change_to_connect(draft: Draft, route: Route, step: Step) -> Int {
  claim is_whole_steps(result, step)

  if route.connects(draft.network, draft.timetable.shifts) { return 0 }
  wait = route.wait(draft.network, draft.timetable.shifts)
  longer = (route.min_wait - wait).floor_mod(minutes_per_day).round_up(step)
  shorter = (wait - draft.network.hub.max_wait).floor_mod(minutes_per_day).round_up(step)
  if longer <= shorter { longer } else { -shorter }
}

// Two flights that have traded places on a full runway can only go back together.
fn restore_pairs(edit draft: Draft) {
  moved = draft.timetable.moved_positions()
  for i, first in moved {
    for second in moved[..i] {
      keep_if_better(edit draft, [
        Move { flight: first, shift: 0 },
        Move { flight: second, shift: 0 },
      ])
    }
  }
}

pub fn keep_if_better(edit draft: Draft, moves: [Move], counting: Counting = :running) {
  proved require every move in moves { is_whole_steps(move.shift, draft.timetable.step) }

  before = draft.score()
  _ = draft.attempt(moves, counting, score => score.beats(before))
}
