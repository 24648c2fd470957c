// Where the sun is, by the Astronomical Almanac's short formulas. They're good to about a hundredth
// of a degree from 1950 to 2050, and drift slowly after that. Refraction is left out, as it is in
// the definitions of twilight.
import ./night { Longitude }
import ./span { Second, Span, covers }

pub type Latitude = F64 where -90.0 <= it <= 90.0, "must be -90 to 90"
pub type Depression = F64 where 0.0 <= it <= 90.0, "must be 0 to 90"

// A place, and how many degrees the sun has to be below its horizon for the sky to count as dark.
pub data Sky { latitude: Latitude, longitude: Longitude, depression: Depression }

const noon_on_1_january_2000 = 946_728_000

// The sun can't cross the chosen angle twice in this many seconds, unless it only grazes it.
const scan_step = 60

// Returns the height of the sun's center above the horizon, in degrees.
pub fn Sky.altitude(self, second: Int) -> F64 {
  days = F64(second - noon_on_1_january_2000) / 86_400.0
  anomaly = (357.529 + 0.98560028 * days).to_radians()
  mean_longitude = 280.459 + 0.98564736 * days
  along_ecliptic =
    (mean_longitude + 1.915 * anomaly.sin() + 0.020 * (2.0 * anomaly).sin()).to_radians()
  tilt = (23.439 - 0.00000036 * days).to_radians()

  declination = (tilt.sin() * along_ecliptic.sin()).asin()
  right_ascension = (tilt.cos() * along_ecliptic.sin()).atan2(along_ecliptic.cos())
  sidereal_time = (280.46061837 + 360.98564736629 * days + @longitude).to_radians()
  hour_angle = sidereal_time - right_ascension

  latitude = @latitude.to_radians()
  sine = latitude.sin() * declination.sin() + latitude.cos() * declination.cos() * hour_angle.cos()
  sine.clamp(-1.0, 1.0).asin().to_degrees()  // Rounding can take the sine just past 1.
}

pub fn Sky.is_dark(self, second: Int) -> Bool { @altitude(second) <= -@depression }

// Whether the sky was dark, or else light, at some time in the minute that ends with `second`.
pub spec fn Sky.was_lately(self, dark: Bool, second: Int) -> Bool {
  any earlier: Second {
    second - 60 < earlier <= second and @is_dark(earlier) == dark
  }
}

// Returns the dark parts of `within`, in order. Scanning for them needs no special case for the
// midnight sun, the polar night or the poles themselves.
pub fn Sky.dark_spans(self, within: Span) -> List<Span> {
  claim every span in result { within.from <= span.from < span.to <= within.to }
  claim every span in result { @is_dark(span.from) }
  claim every i in 1..result.size { result[i - 1].to <= result[i].from }

  // The scan can only miss a spell of light or darkness that's shorter than a minute.
  claim every second in within.from..within.to { @was_lately(covers(result, second), second) }

  var spans = List<Span>(), dusk = within.from, was_dark = @is_dark(within.from)
  for from in within.from..within.to by scan_step {
    invariant within.from <= dusk <= from and was_dark == @is_dark(from)
    invariant if was_dark { @is_dark(dusk) }
    invariant every span in spans {
      within.from <= span.from < span.to <= if was_dark { dusk } else { from }
    }

    invariant every second in within.from..from {
      @was_lately(covers(spans, second) or (was_dark and dusk <= second), second)
    }

    to = min(from + scan_step, within.to)
    if @is_dark(to) == was_dark { continue }

    var change = from + 1
    while @is_dark(change) == was_dark {
      invariant from < change <= to

      change += 1
    }

    if was_dark { spans.push(Span { from: dusk, to: change }) } else { dusk = change }
    was_dark = not was_dark
  }

  if was_dark and dusk < within.to { spans.push(Span { from: dusk, to: within.to }) }
  spans
}
