// The tests in scenarios/ run the real main on a simulated machine, and have a file for each
// subject. What they share is in scenarios/machine.tests and scenarios/camera.tests. Only this file
// can name main.
import server/scenarios

with scenarios

// Runs a scene in which cam/station.json has these fields.
pub fn with_settings(fields: Str, scene: fn()) {
  contents = "\{{fields}}"
  scenarios.run(
    main,
    autostart: false,
    settings: ["TZ=GMT0BST,M3.5.0/1,M10.5.0"],
    files: [("cam/station.json", contents.bytes)],
    scene,
  )
}
