import ./connections { find_connections }
import ./samples { Sample }

test "the scarcest of a route's pools sets its passengers, and has the whole price" {
  (demand, passengers, prices) = each((60, 60, [0, 0, 100]), (85, 80, [0, 100, 0]))
  network = Sample { demand: "BOM,SXR,{demand}" }.network()
  relaxed = relax(network, find_connections(network, [-5, 0]))
  expect relaxed.passengers.map(share => share.round()) == [F64(passengers)]
  expect relaxed.prices.map(price => (100.0 * price).round()) == prices.map(price => F64(price))
}
