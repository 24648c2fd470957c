// A station's settings, from the station.json in its folder.
import error
import json { Json }
import settings
import system
import time { Date }
import zone { Zone }
import ./night { Longitude, SolarOffset }
import ./span { Second, Span }
import ./sun { Depression, Latitude, Sky }

data Settings is Json {
  latitude: Latitude,
  longitude: Longitude,
  sun_below_horizon: Depression,
  time_zone: Text? = none,
}

pub data Station { sky: Sky, zone: Zone, solar_offset: SolarOffset }

pub fn Station.new(sky: Sky, local: Zone) -> Station {
  Station { sky, zone: local, solar_offset: night.solar_offset(sky.longitude, local) }
}

pub fn load(folder: Path) -> Station {
  given = settings.json_file<Settings>("{folder}/station.json")
  sky = Sky {
    latitude: given.latitude,
    longitude: given.longitude,
    depression: given.sun_below_horizon,
  }

  Station.new(sky, find_zone(given.time_zone))
}

fn find_zone(name: Str?) -> Zone {
  chosen = name else return zone.local(system.time_zone())
  zone.parse_tzif(system.time_zone_named(chosen))
    else fail error.other("this machine has no time zone named {chosen}")
}

pub fn Station.night_at(self, second: Second) -> Date { night.containing(second, @solar_offset) }

pub fn Station.noon_to_noon(self, date: Date) -> Span { night.noon_to_noon(date, @solar_offset) }
