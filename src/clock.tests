fn at(text: Str) -> ClockTime { ClockTime.read(text) else panic("not a time") }

test "a time reads back from its text" (time: ClockTime) { expect ClockTime.read("{time}") == time }

test "an hour may have one digit, and midnight may be 24:00" {
  expect at("6:45").since_midnight == 405
  expect "{at("24:00")}" == "00:00"
}

test "other texts aren't times" {
  text = each("", "645", "6:5", ":45", "06:60", "24:01", "-1:00", "006:45", "06:45:00", "6.45")
  expect ClockTime.read(text) is none
}

test "times run on past midnight" {
  expect at("23:50").plus(20) == at("00:10")
  expect at("00:10").plus(-20) == at("23:50")
  expect at("23:30").until(at("01:00")) == 90
  expect at("10:00").until(at("09:59")) == 1439
}
