// whiledark plan FOLDER [--night DATE] [--nights N]
//
// Runs a meteor camera's capture command from dusk to dawn. FOLDER holds station.json.
import cli
import io
import time { Date }
import ./plan
import ./station { Station }
import ./wording

// Runs a capture command from dusk to dawn. FOLDER holds the station's settings, in station.json.
type Action =
  | plan(folder: cli.File, PlanOptions)  // show when it will be dark

data PlanOptions {
  night: Date?,       // the evening to begin with, if not tonight
  nights: Count = 1,  // how many nights to show
}

type Count = Int where it >= 1, "must be at least 1"

Action is cli.Cli
PlanOptions is cli.Cli { night as "--night DATE" }

fn show_plans(site: Station, options: PlanOptions) -> u8 {
  first = options.night else plan.upcoming(site, Clock.now().seconds()).night
  last = first.plus_days(options.nights - 1)
    else return io.report(2, "whiledark: --nights goes past the year 9999")
  for night in first.through(last) {
    io.write_stdout(wording.describe_plan(plan.for_night(site, night), site.zone))
  }

  0
}

fn with_station(folder: Path, work: fn(Station) -> u8 fails io.Error) -> u8 {
  site = station.load(folder) catch e { return io.report(2, "whiledark: {e}") }
  work(site) catch e { io.report(1, "whiledark: {e}") }
}

fn main() -> u8 {
  action = cli.read<Action>("whiledark") catch e { return cli.report(e) }
  match action {
    :plan(folder, options) => with_station(folder.path(), site => show_plans(site, options))
  }
}
