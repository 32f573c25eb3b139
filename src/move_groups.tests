import ./models { fresh_count }
import ./rules { find_breaches }
import ./samples { Sample, tight_bank }
import ./search { propose_shifts }

// Tries every set of the remaining moves that can be flown, and makes the one that gains the most
// for each flight in it. Ties go to the fewest flights, and then to those that are listed first.
fn next_by_trying_all(network: Network, plan: [Shift], now: [Shift]) -> List<Shift> {
  left = List.filled_by(plan.size, flight => flight).filter(flight => now[flight] != plan[flight])
  var options = List<((F64, Int, List<Int>), List<Shift>)>()
  for set in 1..(1 << left.size) {
    var shifts = copy now, flights = List<Int>()
    for bit, flight in left {
      if (set >> bit) % 2 == 0 { continue }
      shifts[flight] = plan[flight]
      flights.push(flight)
    }

    if not find_breaches(network, shifts).is_empty() { continue }
    gain = fresh_count(network, shifts) - fresh_count(network, now)
    options.push(((-F64(gain) / F64(flights.size), flights.size, flights), shifts))
  }

  (options.min_by(option => option.0) else panic("the whole plan can be flown")).1
}

test "in small banks, each group is the one that gains the most for each flight" {
  network = tight_bank(each(4, 6), u64(each(0..60)))
  plan = propose_shifts(network, 10)
  var picker = GroupPicker(network, plan)
  while picker.draft.timetable.shifts != plan {
    expected = next_by_trying_all(network, plan, picker.draft.timetable.shifts)
    picker.adopt_best_group()
    expect picker.draft.timetable.shifts == expected
  }
}

// In each hour, an arrival and a departure both have to move. The later hours have more demand.
test "among too many moves to try every group, those that need each other are found" {
  var sample = Sample { flights: "", aircraft: "", demand: "" }, plan = List<Shift>()
  for i in 0..20 {
    sample.flights += "I{i},S{i},DEL,23:00,{i}:00,90,T1,10,0\nO{i},DEL,N{i},{i}:25,22:00,90,T1,0,10\n"
    sample.aircraft += "A{i},20,I{i},\nB{i},20,O{i},\n"
    sample.cities += "\nS{i},15,77\nN{i},33,77"
    sample.demand += "S{i},N{i},{10 + i}\n"
    plan.extend([-10, 10])
  }

  // These make it a hub where gains are only estimated at first.
  is_large = each(false, true)
  for i in 0..21 * Int(is_large) {
    sample.flights += "J{i},BOM,DEL,06:00,08:00,9,T1,0,0\nP{i},DEL,SXR,09:00,10:00,9,T1,0,0\n"
    sample.aircraft += "C{i},20,J{i} P{i},\n"
    plan.extend([0, 0])
  }

  network = Sample { ..sample, demand: sample.demand + "BOM,SXR,500" }.network()
  var picker = GroupPicker(network, plan)
  expect picker.weighs_all() != is_large
  for i in reverse 0..20 {
    picker.adopt_best_group()
    expect picker.draft.timetable.shifts == List.filled(2 * i, Shift(0)) + plan[2 * i..]
  }
}
