import ./changes { find_changes }
import ./connections { Route, find_connections }
import ./models { all_sharings }
import ./plan { make_plan, total_passengers }
import ./samples { Sample, busy_hub }
import ./seating { count_passengers }

fn by_market(network: Network, bookings: [Booking]) -> List<Int> {
  var passengers = List.filled(network.markets.size, 0)
  for booking in bookings { passengers[booking.route.market] += booking.passengers }
  passengers
}

fn distance(before: [Int], after: [Int]) -> Int {
  List.filled_by(before.size, market => (after[market] - before[market]).abs()).sum()
}

fn best_sharings(network: Network, shifts: [Shift]) -> List<List<Int>> {
  sharings = all_sharings(network, find_connections(network, shifts))
  most = sharings.map(sharing => sharing.sum()).max()
  sharings.filter(sharing => sharing.sum() == most)
}

// Four arrivals and four departures with a few seats each, near the edges of their connections.
fn small_hub(edit rng: random.Rng) -> Network {
  var sample = Sample { flights: "", aircraft: "", cities: "DEL,28,77\n", demand: "" }
  for i in 0..4 {
    (from, to) = (rng.below(4), rng.below(4))
    sample.flights += "I{i},S{from},DEL,06:00,08:{rng.below(5)}0,{rng.between(1, 4)},T1,0,0\n"
    sample.flights += "O{i},DEL,N{to},09:{rng.below(5)}0,11:00,{rng.between(1, 4)},T1,0,0\n"
    sample.aircraft += "A{i},30,I{i},\nB{i},30,O{i},\n"
    sample.cities += "S{i},15,77\nN{i},33,77\n"
    for j in 0..4 { sample.demand += "S{i},N{j},{rng.below(4)}\n" }
  }

  var network = sample.network()
  network.hub.max_wait = 70
  network
}

test "in a small hub, no sharings that carry as many change the pairs less" {
  var rng = random.new(u64(each(0..400)))
  network = small_hub(edit rng)
  shifts = List.filled_by(8, _ => Shift(10 * rng.between(-1, 1)))
  unchanged = network.no_shifts()
  (before, after) = align_counts(
    network,
    shifts,
    count_passengers(network, unchanged),
    count_passengers(network, shifts),
  )

  (had, has) = (by_market(network, before), by_market(network, after))
  (olds, news) = (best_sharings(network, unchanged), best_sharings(network, shifts))
  expect olds.has(had) and news.has(has)
  expect distance(had, has) == olds.flat_map(one => news.map(other => distance(one, other))).min()
}

// The same schedule is counted twice, with demand.csv in the opposite order.
test "two counts of one busy hub come to agree on every pair" {
  network = busy_hub(each(20, 60), u64(each(0..5)))
  unchanged = network.no_shifts()
  var mirrored = copy network
  mirrored.markets.reverse()
  one = count_passengers(network, unchanged)
  other = count_passengers(mirrored, unchanged).map(booking => Booking {
    ..booking,
    route: Route { ..booking.route, market: network.markets.size - 1 - booking.route.market },
  })

  (before, after) = align_counts(network, unchanged, one, other)
  expect by_market(network, before) == by_market(network, after)
  expect total_passengers(before) == total_passengers(one)
}

test "a new connection leaves the other pairs alone, however large the numbers are" {
  unit = each(1, 1_000_003, Int.max_value() / 11)
  network = Sample {
    flights: """
      F1,BOM,DEL,06:00,08:00,{3 * unit},T1,0,0
      F2,BLR,DEL,06:00,08:20,{6 * unit},T1,5,0
      F3,DEL,SXR,09:00,10:30,{2 * unit},T1,0,0
      F4,DEL,IXC,09:00,10:10,{3 * unit},T1,0,0
      """,
    aircraft: "A,30,F1 F3,\nB,30,F2 F4,",
    demand: "BOM,SXR,{6 * unit}\nBLR,IXC,{3 * unit}\nBOM,IXC,{2 * unit}",
  }.network()

  changes = find_changes(network, make_plan(network, 5))
  expect changes.others.is_empty() and changes.losses.is_empty()
  expect changes.gains.map(change => change.after.passengers) == [2 * unit]
}
