import ./samples { Sample }

// Each connection is given as its market and its passengers.
fn changes(before: [(Size, Int)], after: [(Size, Int)]) -> Changes {
  network = Sample { demand: "BOM,SXR,60\nBOM,IXC,60\nBLR,SXR,60" }.network()
  find_changes(network, Plan { shifts: [0, 0], before: bookings(before), after: bookings(after) })
}

fn bookings(connections: [(Size, Int)]) -> List<Booking> {
  connections.map(((market, passengers)) => Booking {
    route: Route { arrival: 0, departure: 1, market, min_wait: 45 },
    passengers,
  })
}

test "a pair whose passengers change, but not its number of connections, is among the others" {
  other = MarketChange {
    market: 0,
    before: Service { connections: 1, passengers: 10 },
    after: Service { connections: 1, passengers: 50 },
  }

  expect changes([(0, 10)], [(0, 50)]) == Changes { gains: [], losses: [], others: [other] }
}

test "a pair whose passengers only change flights isn't listed" {
  expect changes([(0, 10), (0, 5)], [(0, 0), (0, 15)])
    == Changes { gains: [], losses: [], others: [] }
}

test "a pair that loses one of two connections is a loss, even if it carries more" {
  loss = MarketChange {
    market: 1,
    before: Service { connections: 2, passengers: 15 },
    after: Service { connections: 1, passengers: 30 },
  }

  expect changes([(1, 10), (1, 5)], [(1, 30)]) == Changes { gains: [], losses: [loss], others: [] }
}

test "the largest changes come first, and ties keep the order of demand.csv" {
  connections: List<(Size, Int)> = [(2, 5), (1, 9), (0, 5)]
  expect changes([], connections).gains.map(change => Int(change.market)) == [1, 0, 2]
  expect changes(connections, []).losses.map(change => Int(change.market)) == [1, 0, 2]
  up_and_down = changes(connections, [(2, 9), (1, 0), (0, 1)])
  expect up_and_down.others.map(change => Int(change.market)) == [1, 0, 2]
}
