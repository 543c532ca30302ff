fn next(daily_at: Str, zone_name: ZoneName, after: Str) -> Text {
  at = TimeOfDay.parse(daily_at) else panic("a time of day")
  time.format(next_departure(at, zone_name, time.parse(after) else panic("a time")))
}

test "the next truck is today's until that has left" {
  expect next("18:00", "UTC", "2027-03-01T17:59:59Z") == "2027-03-01T18:00:00.000Z"
  expect next("18:00", "UTC", "2027-03-01T18:00:00Z") == "2027-03-02T18:00:00.000Z"
  expect next("00:00", "UTC", "2027-12-31T23:00:00Z") == "2028-01-01T00:00:00.000Z"
}

test "the time is local, whatever the date is in UTC" {
  expect next("06:00", "Pacific/Auckland", "2027-03-01T12:00:00Z") == "2027-03-01T17:00:00.000Z"
  expect next("22:00", "America/New_York", "2027-03-02T01:00:00Z") == "2027-03-02T03:00:00.000Z"
}

test "a truck leaves once on a day when the clocks change" {
  expect next("01:30", "Europe/London", "2027-03-27T12:00:00Z") == "2027-03-28T01:30:00.000Z"
  expect next("01:30", "Europe/London", "2027-10-30T12:00:00Z") == "2027-10-31T00:30:00.000Z"
  expect next("01:30", "Europe/London", "2027-10-31T00:30:00Z") == "2027-11-01T01:30:00.000Z"

  // Here they go from 23:00 to midnight.
  expect next("23:30", "America/Nuuk", "2027-03-28T01:10:00Z") == "2027-03-28T01:30:00.000Z"
}
