// Finds the city pairs that gain or lose a connection, and the others whose passengers change.
import ./connections { Route, is_connection }
import ./ledger { Booking, passengers_in_market }
import ./network { Network, Shift }
import ./plan { Plan }
import ./seating { is_fair_count }

// What one schedule offers a market.
pub data Service { connections: Int = 0, passengers: Int = 0 }

// `market` is a position in the network's list.
pub data MarketChange { market: Size, before: Service, after: Service }

fn MarketChange.rise(self) -> Int { @after.passengers - @before.passengers }

// The `others` have as many connections as before.
pub data Changes {
  gains: List<MarketChange>,
  losses: List<MarketChange>,
  others: List<MarketChange>,
}

spec fn connections_in_market(bookings: [Booking], market: Int) -> Int {
  bookings.count(booking => booking.route.market == market)
}

spec fn is_service(service: Service, bookings: [Booking], market: Int) -> Bool {
  service.connections == connections_in_market(bookings, market)
    and service.passengers == passengers_in_market(bookings, market)
}

spec fn is_true_of(change: MarketChange, plan: Plan) -> Bool {
  is_service(change.before, plan.before, change.market)
    and is_service(change.after, plan.after, change.market)
}

spec fn times_listed(changes: [MarketChange], market: Int) -> Int {
  changes.count(change => change.market == market)
}

spec fn total_rise(changes: [MarketChange]) -> Int {
  changes.sum(change => change.after.passengers - change.before.passengers)
}

// In each list, the markets whose passengers change the most come first.
pub fn find_changes(network: Network, plan: Plan) -> Changes {
  // A pair is listed once as a gain if it has more connections than it had, once as a loss if it
  // has fewer, once among the others if only its passengers change, and otherwise not at all.
  claim every market in 0..network.markets.size {
    had = connections_in_market(plan.before, market)
    has = connections_in_market(plan.after, market)
    is_changed =
      passengers_in_market(plan.after, market) != passengers_in_market(plan.before, market)
    times_listed(result.gains, market) == Int(has > had)
      and times_listed(result.losses, market) == Int(has < had)
      and times_listed(result.others, market) == Int(has == had and is_changed)
  }

  // No passenger comes or goes unseen: the lists' changes add up to the change in the total.
  claim total_rise(result.gains) + total_rise(result.losses) + total_rise(result.others)
    == plan.after.sum(booking => booking.passengers)
      - plan.before.sum(booking => booking.passengers)

  // The figures beside each pair are the plan's.
  claim every change in result.gains + result.losses + result.others { is_true_of(change, plan) }

  before = service_by_market(network, plan.before)
  after = service_by_market(network, plan.after)
  var gains = List<MarketChange>(), losses = List<MarketChange>(), others = List<MarketChange>()
  for market in 0..network.markets.size {
    invariant every each in 0..network.markets.size {
      times_listed(gains, each)
          == Int(each < market and after[each].connections > before[each].connections)
        and times_listed(losses, each)
          == Int(each < market and after[each].connections < before[each].connections)
        and times_listed(others, each) == Int(
          each < market
            and after[each].connections == before[each].connections
            and after[each].passengers != before[each].passengers
        )
    }

    invariant total_rise(gains) + total_rise(losses) + total_rise(others)
      == after[..market].sum(service => service.passengers)
        - before[..market].sum(service => service.passengers)

    // All three lists have the plan's figures.
    invariant (every change in gains { is_true_of(change, plan) })
      and (every change in losses { is_true_of(change, plan) })
      and (every change in others { is_true_of(change, plan) })

    change = MarketChange { market, before: before[market], after: after[market] }
    if change.after.connections > change.before.connections {
      gains.push(change)
    } else if change.after.connections < change.before.connections {
      losses.push(change)
    } else if change.rise() != 0 {
      others.push(change)
    }
  }

  Changes {
    gains: largest_first(gains),
    losses: largest_first(losses),
    others: largest_first(others),
  }
}

fn largest_first(changes: [MarketChange]) -> List<MarketChange> {
  changes.sorted_by(change => -change.rise().abs())
}

fn service_by_market(network: Network, bookings: [Booking]) -> List<Service> {
  claim result.size == network.markets.size
  claim every market, service in result { is_service(service, bookings, market) }
  claim result.sum(service => service.passengers) == bookings.sum(booking => booking.passengers)

  var services = List.filled(network.markets.size, Service {})
  for booking in bookings {
    edit service = services[booking.route.market]
    service.connections += 1
    service.passengers += booking.passengers
  }

  services
}

// Returns the markets that have more connections in one schedule than in the other, in order.
pub fn better_connected(
  network: Network,
  routes: [Route],
  shifts: [Shift],
  other: [Shift],
) -> List<Size> {
  claim every market in 0..network.markets.size {
    result.count(each => each == market) == Int(
      routes.count(route => route.market == market and route.connects(network, shifts))
        > routes.count(route => route.market == market and route.connects(network, other))
    )
  }

  var leads = List.filled(network.markets.size, 0)
  for at, route in routes {
    invariant every market in 0..network.markets.size {
      leads[market]
        == routes[..at].count(each => each.market == market and each.connects(network, shifts))
          - routes[..at].count(each => each.market == market and each.connects(network, other))
    }

    leads[route.market] += Int(route.connects(network, shifts))
      - Int(route.connects(network, other))
  }

  var markets = List<Size>()
  for market, lead in leads {
    invariant every done in 0..leads.size {
      markets.count(each => each == done) == Int(done < market and leads[done] > 0)
    }

    if lead > 0 { markets.push(market) }
  }

  markets
}

// No pair is cut off without the planners being told.
pub proof fn last_connection_is_reported(network: Network, plan: Plan, lost: Route) {
  require is_fair_count(network, network.no_shifts(), plan.before)
  require is_fair_count(network, plan.shifts, plan.after)
  require is_connection(network, network.no_shifts(), lost)
  require every route: Route {
    route.market != lost.market or not is_connection(network, plan.shifts, route)
  }

  claim if find_changes(network, plan) returns changes {
    changes.losses.any(change => change.market == lost.market)
  }

  prove connections_in_market(plan.before, lost.market) > 0
  prove every booking in plan.after { is_connection(network, plan.shifts, booking.route) }
}
