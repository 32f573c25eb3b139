import ./report
import ./samples { Sample }

fn breaches(sample: Sample, shifts: [Shift]) -> List<Text> {
  network = sample.network()
  find_breaches(network, shifts).map(breach => report.describe_breach(network, breach))
}

test "a flight stays within its allowed shifts, and a fixed one where it is" {
  expect breaches(Sample {}, [each(Shift(-15), 0, 15), 0]) == []
  expect breaches(Sample {}, [each(Shift(-16), 16), 0]) == ["flight F1 moves further than it may"]
  expect breaches(Sample {}, [0, each(Shift(-1), 1)]) == ["flight F2 moves further than it may"]
}

test "a turn may take exactly the turnaround time, and no less" {
  sample = Sample { aircraft: "A,30,F1 F2," }
  expect breaches(sample, [10, 0]) == []
  expect breaches(sample, [11, 0]) == ["aircraft A needs 30 minutes between F1 and F2"]
}

test "a runway limit is for a rolling span" {
  sample = Sample { runways: "DEL,both,00:00,24:00,30,1" }
  expect breaches(sample, [10, 0]) == []
  expect breaches(sample, [11, 0]) == ["DEL has more than 1 movements in the 30 minutes from 08:11"]
}

test "a runway limit counts only its own airport and kind of movement" {
  limit = each("DEL,arrivals", "DEL,departures", "BOM,both", "SXR,both")
  expect breaches(Sample { runways: "{limit},00:00,00:00,1440,1" }, [0, 0]) == []
  expect breaches(Sample { runways: "{limit},00:00,00:00,1440,0" }, [0, 0]).size == 1
}

test "a curfew includes its first minute and not its last, and may run past midnight" {
  night = Sample { runways: "BOM,both,23:00,06:00,1,0" }
  expect breaches(night, [0, 0]) == [] and breaches(night, [-1, 0]).size == 1
  morning = Sample { runways: "BOM,both,06:05,07:00,1,0" }
  expect breaches(morning, [4, 0]) == [] and breaches(morning, [5, 0]).size == 1
}

test "a span may run past midnight" {
  sample = Sample {
    flights: "F1,BOM,DEL,22:00,23:50,90,T1,0,15\nF2,DEL,SXR,00:20,02:00,80,T1,0,0",
    runways: "DEL,both,00:00,24:00,30,1",
  }

  expect breaches(sample, [0, 0]) == []
  expect breaches(sample, [each(Shift(1), 15), 0]).size == 1
}
