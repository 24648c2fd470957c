import ./helpers { at, date, zone_named }

fn night_at(time: Str, longitude: Longitude, zone_name: Str) -> Text {
  "{containing(at(time), solar_offset(longitude, zone_named(zone_name)))}"
}

test "a night keeps its name from the afternoon to the next morning" {
  time = each("2027-01-07T12:00:00Z", "2027-01-08T00:00:00Z", "2027-01-08T11:59:59Z")
  expect night_at(time, 0.0, "Europe/London") == "2027-01-07"
  expect night_at("2027-01-08T12:00:00Z", 0.0, "Europe/London") == "2027-01-08"
}

test "a night keeps its name and its length when the clocks change" {
  offset = solar_offset(13.4, zone_named("Europe/Berlin"))
  for (night, change) in [("2027-03-27", "2027-03-28"), ("2027-10-30", "2027-10-31")] {
    expect containing(at("{change}T00:59:59Z"), offset) == date(night)
    expect containing(at("{change}T01:00:00Z"), offset) == date(night)
    expect noon_to_noon(date(night), offset).seconds() == 86_400
  }
}

test "a night begins at mean solar noon, which is four minutes earlier for each degree east" {
  (longitude, zone_name, noon) = each(
    (13.4, "Europe/Berlin", "2027-07-01T11:06:24Z"),
    (-157.9, "Pacific/Honolulu", "2027-07-01T22:31:36Z"),
    (-175.2, "Pacific/Tongatapu", "2027-06-30T23:40:48Z"),
  )
  offset = solar_offset(longitude, zone_named(zone_name))
  expect noon_to_noon(date("2027-07-01"), offset).from == at(noon)
}

test "a night is named by the local calendar, on either side of the date line" {
  expect night_at("2027-01-07T23:00:00-10:00", -157.9, "Pacific/Honolulu") == "2027-01-07"
  expect night_at("2027-01-07T23:00:00+14:00", -157.4, "Pacific/Kiritimati") == "2027-01-07"
  expect night_at("2027-01-07T23:00:00+13:00", -175.2, "Pacific/Tongatapu") == "2027-01-07"
  expect night_at("2027-01-07T23:00:00+13:00", 174.8, "Pacific/Auckland") == "2027-01-07"
}

test "a station that keeps UTC names its nights by its longitude" {
  expect night_at("2027-01-07T23:00:00+13:00", 174.8, "UTC") == "2027-01-07"
  expect night_at("2027-01-07T23:00:00-10:00", -157.9, "UTC") == "2027-01-07"
}

// A board with no battery for its clock starts here.
expect night_at("1970-01-01T00:00:00Z", 0.0, "UTC") == "1969-12-31"
