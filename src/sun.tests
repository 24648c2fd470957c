import ./helpers { at, between }

fn sky(latitude: Latitude, longitude: Longitude, depression: Depression = 12.0) -> Sky {
  Sky { latitude, longitude, depression }
}

test "the altitude matches the worked example of NREL's solar position algorithm" {
  altitude = sky(39.742476, -105.1786).altitude(at("2003-10-17T12:30:30-07:00"))
  expect (altitude - 39.872).abs() < 0.01
}

test "at the pole the altitude is the declination, from example 25.a in Meeus" {
  expect (sky(90.0, 0.0).altitude(at("1992-10-13T00:00:00Z")) + 7.785).abs() < 0.01
}

test "darkness ends at the sunrise of NREL's example" {
  night = between("2003-10-16T12:00:00-07:00", "2003-10-17T12:00:00-07:00")
  spans = sky(39.742476, -105.1786, 0.8333).dark_spans(night)
  expect spans.size == 1 and (spans[0].to - at("2003-10-17T06:12:43-07:00")).abs() <= 5
}

test "a northern midsummer has no darkness, and a polar midwinter has nothing else" {
  midsummer = between("2027-06-21T12:00:00Z", "2027-06-22T12:00:00Z")
  expect sky(60.0, 0.0).dark_spans(midsummer).is_empty()
  expect sky(90.0, 0.0).dark_spans(midsummer).is_empty()
  expect sky(-90.0, 0.0).dark_spans(midsummer) == [midsummer]
}

type Degrees = Int where -90 <= it <= 90

test "the spans have just the dark seconds" (latitude: Degrees, day: u16, angle: u8, probe: u32) {
  place = sky(F64(latitude), 0.0, F64(angle % 19))
  from = Int(day) * 86_400 + 43_200
  night = Span { from, to: from + 86_400 }
  spans = place.dark_spans(night)
  for span in spans {
    expect span.seconds() > 0 and place.is_dark(span.from) and place.is_dark(span.to - 1)
    expect span.from == night.from or not place.is_dark(span.from - 1)
    expect span.to == night.to or not place.is_dark(span.to)
  }

  second = from + Int(probe) % 86_400
  expect spans.any(span => span.has(second)) == place.is_dark(second)
}
