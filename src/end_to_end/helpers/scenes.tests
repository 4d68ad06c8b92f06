// Sets up a simulated machine that runs the real main, and takes it through releases and restarts.
import json
import server/scenarios { HostProcess, start_command, wait }
import /src/main
import ./configs { ConfigFile, listing, write_config }
import ./files { deploy, rename }
import ./logs { Run, answer, append_to_log, lines_of, now, visit }
import ./phone { tell }

pub const watch_command = "watch --root www --config sites.json"
pub const state_file = "www/bistro/current.probation/state"

// Runs the scene on a machine that has the config, but no site and no watcher yet.
pub fn with_config(config: ConfigFile, scene: fn()) {
  scenarios.run(
    main.main,
    autostart: false,
    files: [("sites.json", json.encode(config))],
    other_programs: _ => tell(),
    scene,
  )
}

// Each site in the config has release v1 trusted, which has answered `runs`. The scene is given the
// watcher, which is running.
pub fn with_v1(config: ConfigFile, runs: [Run], scene: fn(edit HostProcess)) {
  with_config(config, () => {
    for entry in config.sites {
      site = entry.link.trim_suffix("/current")
      deploy("v1", site)
      append_to_log(lines_of(runs, now()), site)
    }

    wait(3s)
    var process = start_watching()
    scene(edit process)
  })
}

// Deploys a release, which answers `runs` in the very second of the switch. Requests that must be
// dated after that second go in an `answer` of their own.
pub fn release(name: Str, runs: [Run] = []) {
  deploy(name)
  wait(10ms)
  answer(runs)
}

// Takes the site down for a while, by renaming its link or its folder.
pub fn take_away(path: Path, aside: Path) {
  rename(path, aside)
  visit("/menu", 404, 5)
  wait(3s)
  visit("/menu", 404, 5)
}

pub fn start_watching() -> HostProcess {
  process = start_command(watch_command)
  wait(2s)
  process
}

pub type Break = stopped | killed

pub fn stop(process: HostProcess, how: Break = :stopped) {
  process.signal(if how is :stopped { :term } else { :kill })
  exit_code = process.wait_for_exit(1m)
  if how is :stopped { expect exit_code == 0 }
}

pub fn restart(edit process: HostProcess, how: Break = :stopped, meanwhile: fn() = do_nothing) {
  stop(process, how)
  meanwhile()
  process = start_watching()
}

pub fn do_nothing() {}

pub fn restart_with(edit process: HostProcess, config: ConfigFile) {
  restart(edit process, :stopped, () => write_config(config))
}

// Restarts the watcher with other page parameters, and with none of the log's lines so far if
// `is_rotated`.
pub fn relist(edit process: HostProcess, names: List<Text>, is_rotated: Bool = false) {
  restart(edit process, :stopped, () => {
    write_config(listing(names))
    if is_rotated { scenarios.write_file("bistro.log", "") }
  })
}
