// These tests run the real main on a simulated machine. test/run.sh uses a real one.
import file_details
import time
import server/scenarios { CommandResult, HostProcess, main_host, run_command, start_command, wait }

const sites = `
  {"sites": [
    {"link": "bistro/current", "log": "bistro.log", "policy": {"required_requests": 20}},
    {"link": "cafe/current", "log": "cafe.log", "policy": {"required_requests": 20}}
  ]}
  `

const watch_command = "watch --root www --config sites.json"

fn deploy(release: Str, site: Str = "bistro") {
  main_host().run_function(() => {
    {
      io.make_folders("www/{site}/{release}")
      file_details.make_symlink(system.any_path(release), "www/{site}/next")
      io.rename("www/{site}/next", "www/{site}/current")
    } catch e {
      panic("the deployment failed: {e}")
    }
  })
}

fn visit(path: Str, status: Int, times: Int, site: Str = "bistro") {
  main_host().run_function(() => {
    date = time.date(Clock.now())
    day = "{date.day.zero_pad(2)}/{time.month_names[date.month - 1][..3]}/{date.year}"
    stamp = "{day}:{time.format(Clock.now())[11..19]} +0000"
    line = "::1 - - [{stamp}] \"GET {path} HTTP/1.1\" {status} 512\n"
    io.append_lines("./{site}.log", line.repeat(times)) catch e { panic("the visit failed: {e}") }
  })
}

fn live(site: Str = "bistro") -> Text {
  main_host().run_function(() => {
    file_details.link_target("www/{site}/current").utf8_lossy() catch e { "{e}" }
  })
}

// Returns the first line of each report, in order.
fn reports(site: Str = "bistro") -> List<Text> {
  main_host().run_function(() => {
    folder: Path = "www/{site}/current.probation"
    io.list_names(folder)
        .filter(name => name.ends_with(".txt"))
        .map(name => copy io.read_text("{folder}/{name}").cut('\n').0) catch e {
      ["{e}"]
    }
  })
}

// Both sites have release a live, which has served its menu well.
fn with_sites(scene: fn()) {
  scenarios.run(main, autostart: false, files: [("sites.json", sites)], () => {
    for site in ["bistro", "cafe"] {
      deploy("a", site)
      visit("/menu", 200, 30, site)
    }

    scene()
  })
}

fn start_watching() -> HostProcess {
  process = start_command(watch_command)
  wait(2s)
  process
}

// Deploys a release, and gives the watcher time to judge its answers for the menu.
fn try_release(release: Str, status: Int, times: Int) {
  deploy(release)
  wait(10ms)
  visit("/menu", status, times)
  wait(3s)
}

const b_rolled_back = "Rolled back: b was clearly worse than a, which is live again."

test "a good release is approved, and is what a bad one is rolled back to" with scenarios {
  with_sites(() => {
    _ = start_watching()
    try_release("b", 200, 20)
    try_release("c", 500, 20)
    expect live() == "b"
    expect reports() == [
      "Approved: b wasn't clearly worse than a.",
      "Rolled back: c was clearly worse than b, which is live again.",
    ]
  })
}

test "the verdict waits for the required requests, however long that takes" with scenarios {
  with_sites(() => {
    _ = start_watching()
    try_release("b", 404, 19)
    wait(2m)
    expect live() == "b" and reports() == []
    visit("/menu", 404, 1)
    wait(3s)
    expect live() == "a" and reports() == [b_rolled_back]
  })
}
