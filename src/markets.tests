import ./samples { Sample, refusal }

test "a pair's distances are great circles" {
  expect Sample {}.network().markets
    == [Market { from: "BOM", to: "SXR", demand: 60, direct_km: 1667, via_hub_km: 1138 + 642 }]
}

test "no two places are more than half the way round the Earth apart" (a: City, b: City) {
  expect distance(a, b) <= 20_015 and distance(a, b) == distance(b, a)
  expect distance(a, a) == 0
}

test "the poles are as far apart as two places can be" {
  north = City { city: "N", latitude: 90.0, longitude: 0.0 }
  expect distance(north, City { ..north, latitude: -90.0 }) == 20_015
}

test "demand to or from the hub is left out" {
  expect Sample { demand: "BOM,DEL,5\nDEL,SXR,5" }.network().markets == []
}

fn demand_refusal(demand: Str) -> Text { refusal(Sample { demand }.files()) }

test demand_refusal {
  "BOM,XXX,5"                              => "demand.csv, line 2: there's no XXX in cities.csv"
  "XXX,BOM,5"                              => "demand.csv, line 2: there's no XXX in cities.csv"
  "BOM,BOM,5"                              => "demand.csv, line 2: BOM is both ends of the trip"
  "BOM,SXR,5\nBOM,SXR,6"                   => "demand.csv, line 3: BOM to SXR is listed twice"
  "BOM,SXR,9223372036854775807\nSXR,BOM,1" => "demand.csv, line 3: the demand is too large to add up"
}

fn cities_refusal(cities: Str) -> Text { refusal(Sample { cities }.files()) }

test cities_refusal {
  "BOM,19,72"            => "cities.csv: the hub, DEL, isn't listed"
  "DEL,28,77\nDEL,28,77" => "cities.csv, line 3: DEL is listed twice"
  "DEL,91,77"            => "cities.csv, line 2: latitude must be -90 to 90"
}
