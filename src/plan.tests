import ./input
import ./samples { Sample, with_file }
import ./sheet { Sheet }

fn planned_shifts(sample: Sample, step: Step = 5) -> List<Int> {
  plan = make_plan(sample.network(), step) catch _ { panic("the sample can be flown") }
  plan.shifts.map(shift => Int(shift))
}

test "an arrival that just misses a departure moves by as little as it can" {
  expect planned_shifts(Sample {}) == [-5, 0]
  expect planned_shifts(Sample {}, step: 4) == [-8, 0]
}

test "nothing moves if nobody would gain" {
  expect planned_shifts(Sample { demand: each("", "BOM,SXR,0") }) == [0, 0]
}

test "both flights move if neither can go far enough alone" {
  flights = "F1,BOM,DEL,06:00,08:00,90,T1,10,10\nF2,DEL,SXR,08:25,10:00,80,T1,10,10"
  expect planned_shifts(Sample { flights }) == [-10, 10]
}

test "a wait that's too long is shortened" {
  flights = "F1,BOM,DEL,06:00,08:00,90,T1,10,10\nF2,DEL,SXR,11:20,13:00,80,T1,10,10"
  expect planned_shifts(Sample { flights }) == [10, -10]
}

test "an aircraft's earlier flight is dragged along, unless it's fixed" {
  aircraft = "A,30,F3 F1,\nB,30,F2,"
  flights = Sample {}.flights + "\nF3,BLR,BOM,04:00,05:30,90,,"
  expect planned_shifts(Sample { aircraft, flights: flights + "10,10" }) == [-5, 0, -5]
  expect planned_shifts(Sample { aircraft, flights: flights + "0,0" }) == [0, 0, 0]
}

test "a runway limit holds at either end of a flight" {
  expect planned_shifts(Sample { runways: "BOM,departures,23:00,06:00,1,0" }) == [0, 0]
  expect planned_shifts(Sample { runways: "DEL,arrivals,07:51,08:00,1,0" }) == [-10, 0]
}

test "a small market gives up its connection for a larger one" {
  flights = Sample {}.flights + "\nF3,DEL,IXC,11:00,12:00,80,T1,0,0"
  sample = Sample { flights, aircraft: "A,30,F1 F3,\nB,30,F2," }
  expect planned_shifts(Sample { ..sample, demand: "BOM,SXR,60\nBOM,IXC,59" }) == [-5, 0, 0]
  expect planned_shifts(Sample { ..sample, demand: "BOM,SXR,60\nBOM,IXC,60" }) == [0, 0, 0]
}

test "the largest counts don't overflow" {
  most = "{Int.max_value()}"
  sample = Sample {
    flights: "F1,BOM,DEL,06:00,08:00,{most},T1,15,15\nF2,DEL,SXR,08:40,10:00,{most},T1,0,0",
    runways: "DEL,both,00:00,24:00,1440,{most}",
    demand: "BOM,SXR,{most}",
    max_detour: Int.max_value(),
  }

  expect planned_shifts(sample) == [-5, 0]
  terms = Terms { min_gain: Int.max_value() }
  expect make_plan(sample.network(), 5, terms).shifts == [-5, 0]
}

type Ascii = u8 where it < 128

// Changes one character of the text, or cuts it off there.
fn damaged(text: Str, position: u16, replacement: Ascii?) -> Text {
  at = Int(position) % text.size
  if replacement is some(byte) {
    "{text[..at]}{Char(byte)}{text[at + 1..]}"
  } else {
    "{text[..at]}"
  }
}

test "a damaged file is refused or planned, without a panic" (
  sheet: Sheet,
  position: u16,
  replacement: Ascii?,
) {
  sample = Sample { aircraft: "A,30,F1 F2,", runways: "DEL,both,06:00,10:00,30,1" }
  files = with_file(sample.files(), sheet, text => damaged(text, position, replacement))
  network = input.read_network(files, Sample {}.hub()) catch _ { return }
  plan = make_plan(network, 5) catch _ { return }
  expect plan.shifts.size == 2
}

// Counted afresh, this schedule carries 20, though there's room for 21. Moving F5 adds only one.
test "passengers whom the supplied schedule could carry aren't reported as a gain" {
  network = Sample {
    flights: """
      F1,BOM,DEL,05:00,08:00,8,T1,0,0
      F2,HYD,DEL,05:00,08:40,4,T1,0,0
      F3,BOM,DEL,05:00,08:50,16,T1,0,0
      F4,BLR,DEL,05:00,08:30,8,T1,0,0
      F5,DEL,SXR,09:20,13:20,3,T1,10,10
      F6,DEL,SXR,09:20,13:20,3,T1,0,0
      F7,DEL,IXC,09:50,13:20,12,T1,0,0
      F8,DEL,IXC,09:00,13:20,8,T1,0,0
      F9,DEL,ATQ,09:20,13:20,7,T1,0,0
      """,
    aircraft: List.filled_by(9, i => "A{i},30,F{i + 1},").join("\n"),
    cities: Sample {}.cities + "\nHYD,17.24,78.43\nATQ,31.71,74.80",
    demand: "BLR,ATQ,1\nBLR,IXC,11\nBOM,SXR,9\nBOM,IXC,8\nHYD,SXR,1",
  }.network()

  plan = make_plan(network, 10)
  expect (total_passengers(plan.before), total_passengers(plan.after)) == (21, 22)
}

// A and B swap sequences each night. B2 would connect with C1 if it left 30 minutes after B1 lands.
test "an aircraft keeps its turnaround on the days that it flies another's sequence" {
  flights = """
    A1,DEL,BOM,06:00,08:00,90,T1,0,0
    A2,BOM,DEL,15:00,17:00,90,T1,0,0
    B1,DEL,SXR,09:00,10:30,90,T1,0,0
    B2,SXR,DEL,11:30,13:00,90,T1,30,0
    C1,DEL,BLR,13:15,16:00,90,T1,0,0
    """
  (turnaround, shift) = each((30, -30), (60, 0))
  aircraft = "A,{turnaround},A1 A2,B\nB,30,B1 B2,A\nC,30,C1,"
  expect planned_shifts(Sample { flights, aircraft, demand: "SXR,BLR,50" }) == [0, 0, 0, shift, 0]
}

// As supplied, each arrival can fill the departure that's listed after it, so every seat is taken.
test "no flight moves for a gain that's only a better sharing of seats" {
  flights = """
    F1,BOM,DEL,06:00,08:00,50,T1,0,0
    F2,DEL,SXR,09:10,11:20,50,T1,0,0
    F3,BLR,DEL,06:10,08:10,50,T1,0,0
    F4,DEL,IXC,09:20,11:30,50,T1,0,0
    F5,HYD,DEL,06:20,08:20,50,T1,0,0
    F6,DEL,ATQ,09:30,11:40,50,T1,0,0
    F7,MAA,DEL,06:30,08:30,50,T1,15,0
    F8,DEL,IXL,09:40,11:50,50,T1,0,0
    """
  pairs = "BOM,SXR HYD,IXL MAA,SXR BLR,IXC BOM,IXC MAA,IXL HYD,ATQ BLR,ATQ"
  network = Sample {
    flights,
    aircraft: List.filled_by(8, i => "A{i},30,F{i + 1},").join("\n"),
    cities: Sample {}.cities
      + "\nHYD,17.24,78.43\nATQ,31.71,74.80\nMAA,12.99,80.17\nIXL,34.14,77.55",
    demand: pairs.words().map(pair => "{pair},50").join("\n"),
  }.network()

  plan = make_plan(network, 5)
  expect (total_passengers(plan.before), total_passengers(plan.after)) == (200, 200)
  expect plan.shifts == network.no_shifts()
}

// Once F1 has moved, every seat can be filled: F1 feeds F6, F2 feeds F5, and F3 feeds F4.
test "a flight isn't moved if the same passengers could connect without that" {
  flights = """
    F1,BOM,DEL,06:30,08:30,50,T1,10,0
    F2,BLR,DEL,06:10,08:10,50,T1,10,0
    F3,HYD,DEL,06:20,08:20,50,T1,10,0
    F4,DEL,SXR,09:15,10:45,50,T1,0,0
    F5,DEL,IXC,08:55,10:25,50,T1,0,0
    F6,DEL,ATQ,09:05,10:35,50,T1,0,0
    """
  pairs = "BOM,IXC BOM,ATQ BLR,SXR BLR,IXC BLR,ATQ HYD,SXR HYD,IXC HYD,ATQ"
  sample = Sample {
    flights,
    aircraft: List.filled_by(6, i => "A{i},30,F{i + 1},").join("\n"),
    cities: Sample {}.cities + "\nHYD,17.24,78.43\nATQ,31.71,74.80",
    demand: pairs.words().map(pair => "{pair},50").join("\n"),
  }

  expect planned_shifts(sample) == [-10, 0, 0, 0, 0, 0]
}

test "two arrivals trade slots on a full runway" {
  sample = Sample {
    flights: """
      HT1,BLR,DEL,05:05,07:50,60,T1,0,10
      HT2,BOM,DEL,05:50,08:00,60,T1,10,0
      HT3,DEL,SXR,08:35,10:05,60,T1,0,0
      """,
    aircraft: "VT1,35,HT1,\nVT2,35,HT2,\nVT3,35,HT3,",
    runways: "DEL,arrivals,00:00,24:00,10,1",
  }

  expect planned_shifts(sample) == [10, -10, 0]
}

test "nothing moves under a cap of 0, or for a gain that's out of reach" {
  terms = each(Terms { max_moved: 0 }, Terms { min_gain: 61 }, Terms { min_gain: Int.max_value() })
  expect make_plan(Sample {}.network(), 5, terms).shifts == [0, 0]
}

test "terms that the plan just meets change nothing" {
  terms = Terms { max_moved: each(1, Int.max_value()), min_gain: each(0, 60) }
  expect make_plan(Sample {}.network(), 5, terms).shifts == [-5, 0]
}
