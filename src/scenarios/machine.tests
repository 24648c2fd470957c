// What the scenarios share: the station, the clock, whiledark itself and what it reports. The clock
// starts on 1 March 2027 at 09:00 UTC. At Greenwich, that night is dark from 18:51:59 to 05:31:42.
import tzdata
import server/scenarios {
  HostProcess, checkpoint, move_clock, read_file_bytes, run_command, start_command, wait,
  write_file,
}
import ../account
import ../helpers { ListedGap, gaps_in, on_night_of }
import ../journal { Journal }
import ../main { with_settings }
import ./camera { steady_camera }

with scenarios

pub const greenwich = `"latitude": 51.48, "longitude": 0, "sun_below_horizon": 12`

// Each of these three is added to a station's fields.
pub const floodlights = `, "blackouts": [{"from": "23:00", "to": "23:02", "reason": "floodlights"}]`

pub const short_blackout = `, "shortest_run_seconds": 2, "closing_seconds": 3`
  + `, "blackouts": [{"from": "22:00:20", "to": "22:00:30"}]`

pub const dew =
  `, "spoiled": [{"from": "2026-11-10 23:30", "to": "2026-11-11 01:00", "reason": "dew"}]`

// Runs a scene whose `camera` keeps going until it's stopped.
pub fn with_camera(more_settings: Str, scene: fn()) {
  with_settings("{greenwich}{more_settings}", () => {
    Exec.register("camera", steady_camera)
    scene()
  })
}

// Runs a scene in which cam/frames is watched, and a command is silent after 20 seconds.
pub fn with_watch(more_settings: Str, scene: fn()) {
  with_camera(`, "watch": "frames", "silence_seconds": 20` + more_settings, () => {
    write_file("cam/frames/old.fits", "x")
    wait(1s)
    scene()
  })
}

pub fn install_zone(name: Str) {
  write_file("/usr/share/zoneinfo/{name}", tzdata.tzif(name) else panic("no such zone"))
}

pub fn now() -> Moment { Moment.from_ms(checkpoint().at) }

// Takes a UTC time on the night of 1 March.
pub fn tonight(time: Str) -> Moment { Moment.from_seconds(on_night_of("2027-03-01", time)) }

// Waits until half a second after `moment`. A longer wait than ten minutes would skip ahead.
pub fn wait_past(moment: Moment) {
  while now() < moment + 500ms { wait(min(moment + 500ms - now(), 5m)) }
}

pub fn wait_until(time: Str) { wait_past(tonight(time)) }

pub fn start_at(moment: Moment) -> HostProcess {
  move_clock(moment - now())
  start_command("run cam -- camera --gain 3")
}

pub fn stop(whiledark: HostProcess) {
  whiledark.signal(:term)
  expect whiledark.wait_for_exit(2m) == 143
}

// Stops whiledark, and goes on to when the night is over.
pub fn stop_and_move_on(whiledark: HostProcess) {
  stop(whiledark)
  move_clock(12h)
}

// Returns the gaps in the report on the night of 1 March.
pub fn listed_gaps() -> List<ListedGap> {
  gaps_in(run_command("report cam --night 2027-03-01").stdout)
}

// Returns the start, the end and the cause of each of those gaps, as a line to compare.
pub fn gaps() -> List<Text> { listed_gaps().map(gap => "{gap.from} {gap.to} {gap.cause}") }

pub fn tonights_journal() -> Journal {
  journal.decode(read_file_bytes("cam/nights/2027-03-01.jsonl") else panic("no journal"))
}

pub fn covered_seconds() -> Int {
  recorded = tonights_journal()
  account.of(recorded.plan?.window else panic("no plan"), recorded.entries).covered
}
