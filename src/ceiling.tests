// A ceiling that's too high would meet its claim, and hold back real gains.
import ./models { fresh_count }
import ./samples { Sample, busy_hub }

test "one connection's ceiling is its scarcest pool, however large the others are" {
  sizes = [0, 1, 60, 1_000_000_000_000]
  (inbound, outbound, demand) = (each(sizes[..3]), each(sizes), each(sizes))
  network = Sample {
    flights: "F1,BOM,DEL,06:00,08:00,{inbound},T1,0,0\nF2,DEL,SXR,09:00,10:00,{outbound},T1,0,0",
    demand: "BOM,SXR,{demand}",
  }.network()

  expect passenger_ceiling(network, [0, 0]) == min(min(inbound, outbound), demand)
  expect passenger_ceiling(network, [20, 0]) == 0
}

test "in a busy hub, the count reaches the ceiling" {
  network = busy_hub(each(8, 20, 60), u64(each(0..20)))
  unchanged = network.no_shifts()
  expect passenger_ceiling(network, unchanged) == fresh_count(network, unchanged)
}
