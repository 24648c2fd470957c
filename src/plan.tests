import ./helpers { at, date, station_at }
import ./period { Period, parse_times }

test "the upcoming night changes at dawn" {
  greenwich = station_at(51.48, 0.0, "Europe/London")
  window = for_night(greenwich, date("2027-01-07")).window else panic("January has darkness")
  expect upcoming(greenwich, at("2027-01-07T09:00:00Z")).night == date("2027-01-07")
  expect upcoming(greenwich, window.to - 1).night == date("2027-01-07")
  expect upcoming(greenwich, window.to).night == date("2027-01-08")
}

test "the polar night is a chain of windows with nothing between them" {
  pole = station_at(-90.0, 0.0, "Antarctica/McMurdo")
  night = date(each("2027-06-21", "2027-06-22"))
  expect for_night(pole, night) == Plan { night, window: pole.noon_to_noon(night) }
}

test "at the edge of the polar night, a short spell of twilight is left out" {
  // In February the sun is highest 14 minutes after mean noon. Here it just clears the angle then.
  edge = station_at(88.327, 0.0, "UTC")
  plan = for_night(edge, date("2027-02-12"))
  expect plan.blackouts.map(blackout => blackout.reason) == ["the sun is too high"]
  expect not edge.sky.is_dark(plan.blackouts[0].span.from)
}

test "each blackout keeps its own reason, however many times it falls in the night" {
  blackouts: List<Period> = [
    Period { times: parse_times("01:10", "01:20"), reason: "bakery" },
    Period { times: parse_times("05:00", "20:00"), reason: "office" },
  ]
  site = Station { ..station_at(51.48, 0.0, "Europe/London"), blackouts }
  plan = for_night(site, date("2027-10-30"))
  window = plan.window else panic("October has darkness")
  expect plan.blackouts.map(one => (one.span.from, one.span.to, one.reason)) == [
    (window.from, at("2027-10-30T20:00:00+01:00"), "office"),
    (at("2027-10-31T01:10:00+01:00"), at("2027-10-31T01:20:00+01:00"), "bakery"),
    (at("2027-10-31T01:10:00Z"), at("2027-10-31T01:20:00Z"), "bakery"),
    (at("2027-10-31T05:00:00Z"), window.to, "office"),
  ]
}
