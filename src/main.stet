// whiledark plan FOLDER [--night DATE] [--nights N]
// whiledark run FOLDER -- COMMAND...
// whiledark report FOLDER [--night DATE]
//
// Runs a meteor camera's capture command from dusk to dawn. FOLDER holds station.json.
import cli
import error
import exec
import io
import settings
import system
import time { Date }
import ./capture { Launcher }
import ./clocks
import ./journal { Journal }
import ./mornings
import ./nightly
import ./orphans
import ./plan
import ./report
import ./script
import ./station { Station }
import ./wording

// Runs a capture command from dusk to dawn. FOLDER holds the station's settings, in station.json.
type Action =
  | plan(folder: cli.File, PlanOptions)  // show when it will be dark
  | run(folder: cli.File, program: cli.Setting, arguments: List<Text>)  // run a program every night
  | report(folder: cli.File, ReportOptions)  // show what was covered, and why the rest was missed

data PlanOptions {
  night: Date?,       // the evening to begin with, if not tonight
  nights: Count = 1,  // how many nights to show
}

data ReportOptions {
  night: Date?,  // the date of its evening, if not the latest
}

type Count = Int where it >= 1, "must be at least 1"

Action is cli.Cli
PlanOptions is cli.Cli { night as "--night DATE" }
ReportOptions is cli.Cli { night as "--night DATE" }

// The command is only started in the dark and outside the blackouts, under the name of that night.
// This goes by the settings that were loaded and the latest reading of the clock, not by the plan.
claim before Launcher.launch(launcher, tonight, now, _) {
  last station.load(_) returned site
    and site.sky.was_lately(true, now)
    and not site.is_blacked_out(now)
    and site.noon_to_noon(tonight.night).has(now)
    and launcher.closing == site.timing.closing
    and launcher.stop_signal == site.stop_signal
}

claim before Launcher.launch(_, _, now, _) inside nightly.run_tasks {
  last clocks.read() returned reading and now == reading.second
}

claim never uses exec.Exec.spawn except [Launcher.launch]

// Nothing else can replace or remove a file.
claim never uses files except [
  files.read,
  mornings.save,
  io.append_lines,
  io.make_folders,
  io.lock,
  exec.start,
]

fn show_plans(site: Station, options: PlanOptions) -> u8 {
  first = options.night else plan.upcoming(site, Clock.now().seconds()).night
  last = first.plus_days(options.nights - 1)
    else return io.report(2, "whiledark: --nights goes past the year 9999")
  for night in first.through(last) {
    io.write_stdout(wording.describe_plan(plan.for_night(site, night), site.zone))
  }

  0
}

fn show_report(nights: Path, site: Station, options: ReportOptions) -> u8 {
  now = Clock.now().seconds()
  night = options.night else report.latest_night(site, now)
  recorded = journal.read(nights, night)
  if mornings.read_if_final(nights, night, has_journal: recorded is not none) is some(saved) {
    io.write_stdout(saved)
    io.print_error(
      "whiledark: the journal for {night} is missing, so this is its saved report, "
        + "and periods that were marked as spoiled later aren't shown"
    )
  } else {
    io.write_stdout(report.write(site, night, recorded else Journal {}, now))
  }

  0
}

// Only `run` asks for this, so that `plan` and `report` never look there.
fn find_watched_folder() -> Path {
  settings.load(() => {
    :run(folder, _, _) = cli.given<Action>() else panic("only run watches")
    station.watched_folder(folder.path())
  }) catch e {
    fail error.other("{e}")
  }
}

fn run_nightly(nights: Path, site: Station, program: Setting, arguments: [Text]) -> u8 {
  // A mistyped command should be found now, and not at dusk when nobody is watching.
  command = exec.any_program(program, arguments)
  exec.check_exists(command) catch e {
    return io.report(2, "whiledark: can't run the command: {e}")
  }

  if script.why_unstartable(program) is some(fault) {
    return io.report(2, "whiledark: can't run the command: {system.unquoted_line(fault)}")
  }

  // The system releases a lock however its holders end, so it's never left stale. The folder's
  // outlasts a clearing out of its files. The file's shows at once that they can be written.
  io.make_folders(nights)
  (lock, _file_lock) = (
    io.lock("{nights}/", 0s),
    io.lock("{nights}/lock", 0s),
  ) catch io.Error { reason: :busy, .. } {
    return io.report(1, "whiledark: another whiledark, or its command, is using this station")
  }

  adopted = orphans.adopt() catch reason {
    return io.report(1, "whiledark: can't keep track of the command's processes: {reason}")
  }

  launcher = Launcher {
    command,
    stop_signal: site.stop_signal,
    closing: site.timing.closing,
    lock,
    orphans: adopted,
  }

  nightly.run(site, launcher, nights, find_watched_folder)
}

fn with_station(folder: Path, work: fn(Station) -> u8 fails io.Error) -> u8 {
  site = station.load(folder) catch e { return io.report(2, "whiledark: {e}") }
  work(site) catch e {
    // A reader such as `head` may leave early, which isn't worth a message.
    if e.reason is :closed { 141 } else { io.report(1, "whiledark: {e}") }
  }
}

fn main() -> u8 {
  action = cli.read<Action>("whiledark") catch e { return cli.report(e) }
  match action {
    :plan(folder, options) => with_station(folder.path(), site => show_plans(site, options))
    :run(folder, program, arguments) => with_station(folder.path(), site => {
      run_nightly("{folder.path()}/nights", site, program.setting(), arguments)
    })
    :report(folder, options) =>
      with_station(folder.path(), site => show_report("{folder.path()}/nights", site, options))
  }
}
