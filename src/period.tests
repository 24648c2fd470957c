import ./helpers { at, between, zone_named }

fn in_berlin(from: Str, to: Str, evening: Str) -> List<Span> {
  noon = at("{evening}T12:00:00Z")
  night = Span { from: noon, to: noon + seconds_per_day }
  parse_times(from, to).spans(night, zone_named("Europe/Berlin"))
}

test "a daily period can run past midnight" {
  expect in_berlin("23:30", "00:15:30", "2027-01-07")
    == [between("2027-01-07T23:30:00+01:00", "2027-01-08T00:15:30+01:00")]
}

test "a dated period holds only on its dates" {
  (from, to) = ("2027-01-07 22:00", "2027-01-09 03:00")
  expect in_berlin(from, to, "2027-01-06").is_empty()
  expect in_berlin(from, to, "2027-01-08")
    == [between("2027-01-08T12:00:00Z", "2027-01-09T03:00:00+01:00")]
  expect in_berlin(from, to, "2027-01-09").is_empty()
}

test "a period in the repeated hour holds twice" {
  expect in_berlin("02:10", "02:20", "2027-10-30") == [
    between("2027-10-31T02:10:00+02:00", "2027-10-31T02:20:00+02:00"),
    between("2027-10-31T02:10:00+01:00", "2027-10-31T02:20:00+01:00"),
  ]
}

test "the skipped hour has no blackout, and shortens one that runs through it" {
  expect in_berlin("02:10", "02:20", "2027-03-27").is_empty()
  expect in_berlin("01:30", "03:30", "2027-03-27")
    == [between("2027-03-28T01:30:00+01:00", "2027-03-28T03:30:00+02:00")]
}

fn written(time: SecondOfDay) -> Text {
  minutes = "{(time / 3600).zero_pad(2)}:{(time / 60 % 60).zero_pad(2)}"
  if time % 60 == 0 { minutes } else { "{minutes}:{(time % 60).zero_pad(2)}" }
}

test "any two times are read as they were written" (from: SecondOfDay, to: SecondOfDay) {
  if from != to {
    expect parse_times(written(from), written(to)) == :daily(from, to)
  }

  midnight = at("2028-02-29T00:00:00Z")
  expect parse_times("2028-02-29 {written(from)}", "2028-03-01 {written(to)}")
    == :once(Span { from: midnight + from, to: midnight + seconds_per_day + to })
}

expect parse_times("2027-01-01 00:00", "2027-01-01 00:00") fails BadPeriod.empty
expect parse_times("23:00", "23:00") fails BadPeriod.empty
expect parse_times("2027-01-02 00:00", "2027-01-01 00:00") fails BadPeriod.empty
expect parse_times("23:00", "2027-01-01 00:00") fails BadPeriod.not_times
expect parse_times("23:00", "25:00") fails BadPeriod.not_times
expect parse_times("", "") fails BadPeriod.not_times

table Change  | zone_name: Str        | noon: Str {
  no_change   | "Asia/Kathmandu"      | "2027-01-07T06:00:00Z"
  forward     | "America/New_York"    | "2027-03-13T17:00:00Z"
  back        | "America/New_York"    | "2027-11-06T17:00:00Z"
  at_midnight | "America/Santiago"    | "2027-04-03T16:00:00Z"
  half_hour   | "Australia/Lord_Howe" | "2027-04-03T01:00:00Z"
  whole_day   | "Pacific/Apia"        | "2011-12-29T23:00:00Z"
}

type Quarter = Int where 0 <= it < 96

test "a daily period agrees with reading the clock" (change: Change, from: Quarter, to: Quarter) {
  local = zone_named(change.zone_name)
  night = Span { from: at(change.noon), to: at(change.noon) + seconds_per_day }
  spans = Times.daily(from * 900, to * 900).spans(night, local)

  var quarters = Set<Int>(), quarter = from
  while quarter != to {
    quarters.add(quarter)
    quarter = (quarter + 1) % 96
  }

  for start in night.from..night.to by 900 {
    shown = local.to_local(Moment.from_seconds(start)).time
    for second in [start, start + 899] {
      expect spans.any(span => span.has(second)) == quarters.has(shown.hour * 4 + shown.minute / 15)
    }
  }
}
