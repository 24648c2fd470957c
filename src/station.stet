// A station's settings, from the station.json in its folder.
import error
import json { Json }
import settings
import system
import time { Date }
import zone { Zone }
import ./period { Period }
import ./capture { StopSignal }
import ./night { Longitude, SolarOffset }
import ./schedule { Seconds, Silence, Timing }
import ./span { Second, Span }
import ./sun { Depression, Latitude, Sky }

data Settings is Json {
  latitude: Latitude,
  longitude: Longitude,
  sun_below_horizon: Depression,
  time_zone: Text? = none,
  blackouts: List<BlackoutSettings> = [],
  spoiled: List<SpoiledSettings> = [],
  shortest_run_seconds: Seconds = schedule.usual_shortest_run,
  closing_seconds: Seconds = schedule.usual_closing,
  stop_signal: StopSignal = :sigterm,
  watch: FolderName? = none,
  silence_seconds: Silence? = none,
} where silence_seconds is none or watch is not none, "silence_seconds needs a folder to watch"

type FolderName = Text where not it.is_empty() and not it.has('\0'), "must name a folder"

data BlackoutSettings { from: Text, to: Text, reason: Text = "" }

// Both times are needed, but the usual message for a missing field wouldn't name the list.
data SpoiledSettings { from: Text? = none, to: Text? = none, reason: Text = "" }

// `folder` is as it was given. `watched_folder` makes a path of it.
pub data Watch { folder: Text, silence: Silence }

pub data Station {
  sky: Sky,
  zone: Zone,
  solar_offset: SolarOffset,
  blackouts: List<Period> = [],
  spoiled: List<Period> = [],  // time whose pictures are useless, which only reports go by
  timing: Timing = Timing {},
  stop_signal: StopSignal = :sigterm,
  watch: Watch? = none,
}

pub fn Station.new(sky: Sky, local: Zone) -> Station {
  Station { sky, zone: local, solar_offset: night.solar_offset(sky.longitude, local) }
}

pub fn load(folder: Path) -> Station {
  // The station has each setting just as it was given. Finding its zone is left to the tests.
  claim if succeeds {
    last settings.json_file<Settings>(_, _) returned given
      and result.sky.latitude == given.latitude
      and result.sky.longitude == given.longitude
      and result.sky.depression == given.sun_below_horizon
      and result.solar_offset == night.solar_offset(given.longitude, result.zone)
      and result.timing.shortest_run == given.shortest_run_seconds
      and result.timing.closing == given.closing_seconds
      and result.stop_signal == given.stop_signal
      and result.watch?.folder == given.watch
      and (result.watch is none or result.watch?.silence == (given.silence_seconds else 120))
      and result.blackouts.size == given.blackouts.size
      and every i, written in given.blackouts { result.blackouts[i] == parse_rule(written) }
      and result.spoiled.size == given.spoiled.size
      and every i, written in given.spoiled { result.spoiled[i] == parse_spoiled(written) }
  }

  given = settings.json_file<Settings>("{folder}/station.json")
  Settings { latitude, longitude, sun_below_horizon: depression, .. } = given
  Station {
    ..Station.new(Sky { latitude, longitude, depression }, find_zone(given.time_zone)),
    blackouts: given.blackouts.map(parse_rule),
    spoiled: given.spoiled.map(parse_spoiled),
    timing: Timing { shortest_run: given.shortest_run_seconds, closing: given.closing_seconds },
    stop_signal: given.stop_signal,
    watch: given.watch.map(name => Watch {
      folder: name,
      silence: given.silence_seconds else schedule.usual_silence,
    }),
  }
}

// Call this inside `settings.load`, which lets the program read there from then on.
pub fn watched_folder(folder: Path) -> Path {
  given = settings.read_json<Settings>("{folder}/station.json")
  name = given.watch else fail error.other("watch is no longer in the settings")
  Path.read(if name.starts_with("/") { name } else { "{folder.display()}/{name}" })
    else fail error.other("can't watch {name}")
}

fn parse_rule(given: BlackoutSettings) -> Period {
  times = period.parse_times(given.from, given.to) catch problem {
    fail error.other("the blackout from {given.from} to {given.to} {problem.message}")
  }

  Period { times, reason: given.reason }
}

fn parse_spoiled(given: SpoiledSettings) -> Period {
  (some(from), some(to)) =
    (given.from, given.to) else fail error.other("a spoiled period needs both from and to")
  times = period.parse_dated(from, to) catch problem {
    fail error.other("the spoiled period from {from} to {to} {problem.message}")
  }

  Period { times, reason: given.reason }
}

fn find_zone(name: Str?) -> Zone {
  chosen = name else return zone.local(system.time_zone())
  zone.parse_tzif(system.time_zone_named(chosen))
    else fail error.other("this machine has no time zone named {chosen}")
}

pub spec fn Station.is_blacked_out(self, second: Int) -> Bool {
  period.any_holds_at(@blackouts, @zone, second)
}

pub spec fn Station.is_spoiled(self, second: Int) -> Bool {
  period.any_holds_at(@spoiled, @zone, second)
}

pub fn Station.night_at(self, second: Second) -> Date {
  claim @noon_to_noon(result).has(second)

  night.containing(second, @solar_offset)
}

pub fn Station.night_before(self, date: Date) -> Date { @night_at(@noon_to_noon(date).from - 1) }

pub fn Station.night_after(self, date: Date) -> Date { @night_at(@noon_to_noon(date).to) }

pub fn Station.noon_to_noon(self, date: Date) -> Span { night.noon_to_noon(date, @solar_offset) }
