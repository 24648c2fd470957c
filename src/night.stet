// Which night it is. A night runs from one mean solar noon to the next, and is named after the date
// of its evening. Midnight and daylight saving play no part in that, so neither can split or rename
// a night.
import time { Date }
import zone { Zone }
import ./span { Second, Span, seconds_per_day }

pub type Longitude = F64 where -180.0 <= it <= 180.0, "must be -180 to 180"

// How many seconds a place's mean solar time is ahead of UTC.
pub type SolarOffset = Int where -800_000 <= it <= 800_000

const seconds_per_degree = 240.0
const half_day = seconds_per_day / 2

// The date line bends, so that Tonga's calendar is a day ahead of its longitude. The zone says
// which side a place is on. It's asked about one fixed instant, so that the answer is the same all
// year.
pub fn solar_offset(longitude: Longitude, local: Zone) -> SolarOffset {
  by_longitude = (longitude * seconds_per_degree).round().to_int(-half_day, half_day)
    else panic("a longitude is within 180 degrees")
  by_zone = local.offset_at(Date { year: 2025, month: 1, day: 1 }.start_of_day()).seconds
  days_ahead = (by_zone - by_longitude + half_day).floor_div(seconds_per_day)
  by_longitude + days_ahead * seconds_per_day
}

pub fn noon_to_noon(night: Date, offset: SolarOffset) -> Span {
  claim result.seconds() == seconds_per_day

  noon = night.day_number() * seconds_per_day + half_day - offset
  Span { from: noon, to: noon + seconds_per_day }
}

pub fn containing(second: Second, offset: SolarOffset) -> Date {
  claim noon_to_noon(result, offset).has(second)

  Date.from_day_number((second + offset - half_day).floor_div(seconds_per_day))
}

// Two nights never share a second, so each second has just one night's name.
pub proof fn nights_never_overlap(a: Date, b: Date, offset: SolarOffset, second: Second) {
  require noon_to_noon(a, offset).has(second), noon_to_noon(b, offset).has(second)
  claim a == b
}
