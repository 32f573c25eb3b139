import ./report
import ./samples { Sample }

fn breaches(sample: Sample, shifts: [Shift]) -> List<Text> {
  network = sample.network()
  find_breaches(network, shifts).map(breach => report.describe_breach(network, breach))
}

test "a flight stays within its allowed shifts, and a fixed one where it is" {
  expect breaches(Sample {}, [each(Shift(-15), 0, 15), 0]) == []
  expect breaches(Sample {}, [each(Shift(-16), 16), 0]) == ["flight F1 moves further than it may"]
  expect breaches(Sample {}, [0, each(Shift(-1), 1)]) == ["flight F2 moves further than it may"]
}

test "a turn may take exactly the turnaround time, and no less" {
  sample = Sample { aircraft: "A,30,F1 F2," }
  expect breaches(sample, [10, 0]) == []
  expect breaches(sample, [11, 0]) == ["aircraft A needs 30 minutes between F1 and F2"]
}
