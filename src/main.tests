// These tests run the real main on a simulated machine. test/run.sh uses a real one.
import exec { Script }
import server/scenarios { CommandResult, HostProcess, run_command, wait }
import /src/requests { Outcome }
import ./samples { log_line, status_of }
import ./end_to_end/helpers/configs {
  ConfigFile, PolicySettings, both_on_20, both_told, default_policy, listing, site_named,
  write_config,
}
import ./end_to_end/helpers/files {
  deploy, live, move_link_away, move_link_back, rename, stage, switched_at,
}
import ./end_to_end/helpers/logs {
  answer, append_to_log, asked, break_log, drop_first_line, good_menu, mend_log, now, truncate_log,
  usual_queries, visit,
}
import ./end_to_end/helpers/phone { Conduct, FakePhone, Phone, Told }
import ./end_to_end/helpers/reports {
  has_verdict, headlines, menu_is_worse, row_for, rows, status_lines, v2_rolled_back,
}
import ./end_to_end/helpers/scenes {
  Break, release, relist, restart, restart_with, start_watching, state_file, stop, take_away,
  watch_command, with_config, with_v1,
}

with Phone = FakePhone {}

test "a second watcher, a wrong link and a wrong config are refused" with scenarios {
  with_v1(both_on_20, good_menu, _ => {
    expect run_command(watch_command) == CommandResult {
      exit_code: 1,
      stderr: "probation: bistro/current: it's already being watched\n",
    }

    scenarios.write_file("sites.json", `{"sites": [{"link": "bistro/v1", "log": "bistro.log"}]}`)
    expect run_command(watch_command) == CommandResult {
      exit_code: 1,
      stderr: "probation: bistro/v1: there's no symbolic link of that name\n",
    }

    for config in [
      `{"sites": []}`,
      `{"sites": [{"link": "../current", "log": "x"}]}`,
      `{"sites": [{"link": "/www/current", "log": "x"}]}`,
      `{"sites": [{"link": "current", "log": "x", "policy": {"required": 5}}]}`,
    ] {
      scenarios.write_file("sites.json", config)
      expect run_command(watch_command).exit_code == 2
    }
  })
}

test "status shows how each site stands" with scenarios {
  with_config(both_on_20, () => {
    for site in ["bistro", "cafe"] {
      deploy("v1", site)
      visit("/menu", 200, 30, site)
    }

    expect status_lines()[0] == "bistro/current: It has never been watched."
    _ = start_watching()
    release("v2", [("/menu", 500, 20)])
    expect status_lines() == [
      "bistro/current: v1 is live and trusted.",
      "Latest report: {v2_rolled_back}",
      "cafe/current: v1 is live and trusted.",
    ]

    release("v3", [("/menu", 200, 7)])
    wait(10s)
    expect status_lines()[..2] == [
      "bistro/current: v3 is on probation, and is compared with v1.",
      "Requests counted: 7 (20 required).",
    ]
  })
}

const test_notify_command = "test-notify --root www --config sites.json"

test "test-notify tries each site's command, and says how it went" with scenarios {
  listed = ConfigFile {
    notify: ["tell", "--to", "$USER; me"],
    sites: [
      site_named("bistro"),
      site_named("cafe", notify: []),
      site_named("deli", notify: ["nowhere"]),
      site_named("pub", notify: ["true"]),
    ],
  }

  with_config(listed, () => {
    Exec.register("nowhere", Script { runnable: false })
    Exec.register("true", Script {})
    expect run_command(test_notify_command) == CommandResult {
      exit_code: 1,
      stdout: """
        bistro/current: delivered
        cafe/current: no command
        deli/current: failed: "nowhere": it can't be run
        pub/current: delivered

        """,
    }

    expect Exec.calls.has(["tell", "--to", "$USER; me"])
    expect Phone.received() is [Told { site: "bistro/current", kind: "test", message, .. }]
      and message == "Test notice."
  })
}

test "test-notify only succeeds if every command does" with scenarios {
  (conduct, exit_code, outcome) = each(
    (Conduct.slow, 0, "delivered"),
    (Conduct.broken, 1, "failed: it exited with 1"),
    (Conduct.hangs, 1, "failed: \"tell\": it timed out"),
  )
  with_config(both_told, () => {
    Phone.set_conduct(conduct, "bistro")
    stdout = "bistro/current: {outcome}\ncafe/current: delivered\n"
    expect run_command(test_notify_command) == CommandResult { exit_code, stdout }
  })
}

test "a page that's told apart by its query can't go missing" with scenarios {
  with_v1(listing(["p", "lang"]), usual_queries, _ => {
    release("v2")
    answer([asked("p=home", 200, 97), asked("p=menu", 404, 3)])
    expect live() == "v1" and has_verdict("v2", :rolled_back, on: 100) and rows() == [menu_is_worse]
  })
}

test "with no page parameters, a 404 with a query is left out" with scenarios {
  with_v1(each(copy default_policy, listing([])), usual_queries, _ => {
    release("v2")
    answer([asked("p=home", 200, 97), asked("p=menu", 404, 3)])
    expect headlines() == []
    answer([asked("p=home", 200, 3)])
    expect has_verdict("v2", :approved, on: 100) and rows() == []
  })
}

test "unlisted, empty and repeated pieces make no separate page" with scenarios {
  with_v1(listing(["p", "lang"]), usual_queries, _ => {
    crashes = ["p=menu&utm_source=ig", "lang=&p=menu", "p=home&p=menu"]
    release("v2")
    answer(crashes.map(query => asked(query, 500, 1)) + [asked("p=home", 200, 97)])
    expect has_verdict("v2", :rolled_back, on: 100) and rows() == [menu_is_worse]
  })
}

test "the order of the names makes no separate page" with scenarios {
  with_v1(listing(["p", "lang"]), usual_queries + [asked("p=menu&lang=fr", 200, 10)], _ => {
    crashes = [asked("lang=fr&p=menu", 500, 2), asked("p=menu&lang=fr", 500, 1)]
    release("v2")
    answer(usual_queries + crashes)
    expect has_verdict("v2", :rolled_back, on: 103)
    expect rows() == [
      "/index.php?lang=fr&p=menu | strict | 0 of 10 | 3 of 3 | CLEARLY WORSE",
      "/index.php?p=menu | strict | 0 of 40 | 0 of 40 | within its limit",
    ]
  })
}

test "a 404 for an unlisted piece or a new page is left out, but a crash isn't" with scenarios {
  with_v1(listing(["p", "lang"]), usual_queries, _ => {
    misses = ["p=menu&dish=99", "P=menu", "p=booking"].map(query => asked(query, 404, 10))
    release("v2")
    answer(usual_queries + misses)
    expect has_verdict("v2", :approved, on: 100)
    release("v3")
    answer(usual_queries + [asked("p=booking", 500, 3)])
    expect has_verdict("v3", :rolled_back, on: 103)
    expect rows()[0] == "/index.php?p=booking | strict | not found | 3 of 3 | CLEARLY WORSE"
  })
}

test "one page of a script can be ignored" with scenarios {
  with_v1(listing(["p", "lang"], ignored_paths: ["/index.php?p=health"]), usual_queries, _ => {
    release("v2")
    answer(usual_queries + [asked("from=monitor&p=health", 500, 50)])
    expect has_verdict("v2", :approved, on: 100)
    release("v3")
    answer(usual_queries + [asked("p=contact", 500, 5)])
    expect has_verdict("v3", :rolled_back, on: 105)
    expect rows()[0] == "/index.php?p=contact | ordinary | no requests | 5 of 5 | CLEARLY WORSE"
  })
}

test "a page parameter that's empty, or has & or = in it, is refused" with scenarios {
  with_config(listing([each("", "p=menu", "p&lang")]), () => {
    refused = run_command(watch_command)
    expect refused.exit_code == 2 and refused.stderr.contains("can't be empty, or have & or =")
  })
}

test "a name that's no longer listed makes no separate page" with scenarios {
  with_v1(listing(["p", "lang"]), usual_queries + [asked("p=menu&lang=fr", 200, 5)], process => {
    relist(edit process, ["p"], is_rotated: each(false, true))
    release("v2")
    answer(usual_queries)
    expect has_verdict("v2", :approved, on: 100)
    expect rows() == ["/index.php?p=menu | strict | 0 of 45 | 0 of 40 | within its limit"]
  })
}

test "a page is still failing once a name of its is no longer listed" with scenarios {
  history = usual_queries + [asked("p=gallery&lang=fr", 500, 20)]
  with_v1(listing(["p", "lang"]), history, process => {
    if each(false, true) {
      release("v2")
      answer(usual_queries)
    }

    relist(edit process, ["p"], is_rotated: each(false, true))
    release("v3")
    answer(usual_queries + [asked("p=gallery&lang=fr", 500, 5)])
    expect has_verdict("v3", :approved, on: 100)
    expect row_for("/index.php?p=gallery")
      == "/index.php?p=gallery | ordinary | 20 of 20 | 5 of 5 | already failing, not counted"
  })
}

test "a probation keeps its evidence when a name is no longer listed" with scenarios {
  with_v1(listing(["p", "lang"]), usual_queries, process => {
    release("v2")
    answer([asked("p=menu&lang=fr", 500, 2), asked("p=menu", 500, 1)])
    relist(edit process, ["p"], is_rotated: each(false, true))
    answer([asked("p=home", 200, 97)])
    expect has_verdict("v2", :rolled_back, on: 100) and rows() == [menu_is_worse]
  })
}

test "failures that didn't count don't come to, when their page is joined to another"
    with scenarios {
  with_v1(listing(["p"]), usual_queries + [asked("p=gallery", 500, 1)], process => {
    release("v2")
    answer([asked("p=gallery", 500, 60), asked("p=admin", 404, 60)])
    relist(edit process, [], is_rotated: true)
    answer(usual_queries)
    expect has_verdict("v2", :approved, on: 100) and rows() == []
  })
}

test "a page that was working can't go missing just after the setting is turned on" with scenarios {
  with_v1(default_policy, usual_queries, process => {
    if each(false, true) {
      release("v2")
      answer(usual_queries)
    }

    relist(edit process, ["p", "lang"])
    release("v3")
    answer([asked("p=home", 200, 97), asked("p=menu", 404, 3)])
    expect has_verdict("v3", :rolled_back, on: 100) and rows() == [menu_is_worse]
  })
}

test "a page that was failing among working ones doesn't count once it's told apart"
    with scenarios {
  gallery = asked(each("p=gallery", "dish=7"), 500, 20)
  with_v1(default_policy, usual_queries + [gallery] + usual_queries, process => {
    relist(edit process, ["p"])
    release("v2")
    answer(usual_queries + [gallery])
    expect has_verdict("v2", :approved, on: 100)
    expect rows()[1].ends_with(" | 20 of 20 | 20 of 20 | already failing, not counted")
    release("v3")
    answer(usual_queries + [asked("p=contact", 500, 5)])
    expect has_verdict("v3", :rolled_back, on: 105)
  })
}

test "a probation that's open when the setting is turned on is judged by the new pages"
    with scenarios {
  with_v1(default_policy, usual_queries + [asked("p=gallery", 500, 9)], process => {
    failures = [asked("p=menu", each(404, 500), 3), asked("p=gallery", 500, 9)]
    release("v2")
    answer(failures + [asked("p=home", 200, 50)])
    relist(edit process, ["p"])
    answer([asked("p=home", 200, 46)])
    expect headlines() == []
    answer([asked("p=home", 200, 1)])
    expect has_verdict("v2", :rolled_back, on: 100) and rows()[0] == menu_is_worse
  })
}

test "the setting can be turned on in the same stop as a deployment" with scenarios {
  with_v1(default_policy, usual_queries, process => {
    restart(edit process, each(Break.all), () => {
      write_config(listing(["p"]))
      release("v2")
      answer([asked("p=home", 200, 97), asked("p=menu", 404, 3)])
    })

    expect has_verdict("v2", :rolled_back, on: 100) and rows() == [menu_is_worse]
  })
}

test "a probation whose requests can't be counted again keeps them, and their history"
    with scenarios {
  is_rotated = each(false, true)
  with_v1(default_policy, usual_queries, process => {
    // The log doesn't say whose the lines in the second of the switch are.
    if is_rotated { release("v2") } else { deploy("v2") }
    wait(10ms)
    answer([asked("p=menu", 500, 40)])
    relist(edit process, ["p"], is_rotated)
    answer([asked("p=home", 200, 60)])
    expect has_verdict("v2", :rolled_back, on: 100)
    expect rows()[0] == "/index.php | ordinary | 0 of 50 | 40 of 40 | CLEARLY WORSE"
  })
}

test "a bad release's failures aren't taken for history when the log is read again" with scenarios {
  with_v1(listing(["p"]), usual_queries, process => {
    crashing = [asked("p=home", 200, 97), asked("p=menu", 500, 3)]
    release("v2")
    answer(crashing)
    append_to_log(log_line(switched_at() - 1s, "GET /index.php?p=menu HTTP/1.1", 500).repeat(2))
    wait(3s)
    relist(edit process, ["p", "lang"])
    release("v3")
    answer(crashing)
    expect has_verdict("v3", :rolled_back, on: 100) and rows() == [menu_is_worse]
  })
}

test "requests while the link was away aren't blamed when the log is read again" with scenarios {
  with_v1(default_policy, usual_queries, process => {
    release("v2")
    answer([])
    move_link_away()
    answer([asked("p=menu", 404, 50)])
    move_link_back()
    wait(3s)
    relist(edit process, ["p"])
    answer(usual_queries)
    expect has_verdict("v2", :approved, on: 100)
  })
}

test "the log is read again once it can be, and the pages aren't changed before" with scenarios {
  with_v1(default_policy, usual_queries, process => {
    restart(edit process, :stopped, () => {
      break_log()
      write_config(listing(["p"]))
    })

    restart(edit process, :killed)
    mend_log()
    wait(3s)
    release("v2")
    answer([asked("p=home", 200, 97), asked("p=menu", 404, 3)])
    expect has_verdict("v2", :rolled_back, on: 100) and rows() == [menu_is_worse]
  })
}

test "a page that's split from a failing one is failing, if the log no longer says" with scenarios {
  with_v1(default_policy, usual_queries + [asked("p=gallery", 500, 20)], process => {
    relist(edit process, ["p"], is_rotated: true)
    answer(usual_queries)
    release("v2")
    answer([asked("p=home", 200, 97), asked("p=menu", 500, 3)])
    expect has_verdict("v2", :rolled_back, on: 100) and rows() == [menu_is_worse]
    release("v3")
    answer(usual_queries + [asked("p=gallery", 500, 5)])
    expect has_verdict("v3", :approved, on: 100)
    expect rows()[1]
      == "/index.php?p=gallery | ordinary | 20 of 50 | 5 of 5 | already failing, not counted"

    // The gallery is still failing, but the script's other pages have no excuse any more.
    release("v4")
    answer(usual_queries + [asked("p=gallery", 500, 5), asked("p=contact", 500, 5)])
    expect has_verdict("v4", :rolled_back, on: 105)
      and rows()[0].starts_with("/index.php?p=contact ")
  })
}

test "a failing page stays so through changes of the setting, and releases that never see it"
    with scenarios {
  gallery = "/gallery.php?lang=fr&p=2&size=9"
  with_v1(listing(["lang"]), usual_queries + [(gallery, 200, 1), (gallery, 500, 20)], process => {
    release("v2")
    answer(usual_queries)
    for number, name in ["lang", "size"] {
      relist(edit process, ["p", name], is_rotated: true)
      release("v{number + 3}")
      answer(usual_queries)
    }

    release("v5")
    answer(usual_queries + [(gallery, 500, 5)])
    expect has_verdict("v5", :approved, on: 100)
    expect row_for("/gallery.php?p=2&size=9")
      == "/gallery.php?p=2&size=9 | ordinary | 20 of 21 | 5 of 5 | already failing, not counted"
  })
}

test "a page that's split from a failing one is excused in a probation that's open" with scenarios {
  with_v1(default_policy, usual_queries + [("/gallery.php?p=2", 500, 20)], process => {
    release("v2")
    answer(usual_queries)
    release("v3")
    answer([("/gallery.php?p=2", 500, 5)])
    relist(edit process, ["p"])
    answer(usual_queries)
    expect has_verdict("v3", :approved, on: 100)
  })
}

// Changes the policy to README.md's example.
fn turn_on_example(edit process: HostProcess) {
  restart_with(edit process, listing(["p", "lang"], ignored_paths: ["/index.php?p=health"]))
}

test "a health check doesn't hide a missing menu when the example is turned on" with scenarios {
  with_v1(default_policy, usual_queries, process => {
    release("v2")
    answer([asked("p=health", 200, 1), asked("p=home", 200, 50), asked("p=menu", 404, 40)])
    turn_on_example(edit process)
    answer([asked("p=home", 200, 450)])
    expect has_verdict("v2", :rolled_back, on: 540)
    expect rows() == ["/index.php?p=menu | strict | 0 of 40 | 40 of 40 | CLEARLY WORSE"]
  })
}

test "a failing health check excuses no other page once it's ignored" with scenarios {
  with_v1(default_policy, usual_queries + [asked("p=health", 500, 2)], process => {
    turn_on_example(edit process)
    answer(usual_queries)
    release("v2")
    answer(usual_queries + [asked("p=booking", 500, 20)])
    expect has_verdict("v2", :rolled_back, on: 120)
    expect rows()[0] == "/index.php?p=booking | strict | no requests | 20 of 20 | CLEARLY WORSE"
  })
}

test "a failing health check undoes no release once it's ignored" with scenarios {
  with_v1(default_policy, usual_queries, process => {
    release("v2")
    answer([asked("p=health", 500, 30), asked("p=home", 200, 30)])
    turn_on_example(edit process)
    answer(usual_queries)
    expect has_verdict("v2", :approved, on: 130)
    expect rows() == ["/index.php?p=menu | strict | 0 of 40 | 0 of 40 | within its limit"]
  })
}

test "an old offer's 404s excuse nothing once its name is taken off" with scenarios {
  offer = [asked("p=offer", 200, 5), asked("p=offer", 404, 2)]
  with_v1(listing(["p"]), usual_queries + offer + usual_queries, process => {
    relist(edit process, [])
    release("v2")
    answer([asked("p=home", 500, 100), ("/", 200, 100)])
    expect has_verdict("v2", :rolled_back, on: 200)
    expect rows() == ["/index.php | ordinary | 0 of 50 | 100 of 100 | CLEARLY WORSE"]
  })
}

test "a probation's 404s are left out once their name is taken off" with scenarios {
  with_v1(listing(["p", "dish"]), usual_queries + [asked("p=menu&dish=7", 200, 5)], process => {
    release("v2")
    answer([asked("p=menu&dish=7", 404, 10), asked("p=menu", 200, 10)])
    relist(edit process, ["p"])
    answer(usual_queries)
    expect has_verdict("v2", :approved, on: 110)
    expect rows() == ["/index.php?p=menu | strict | 0 of 45 | 0 of 50 | within its limit"]
  })
}

test "a carried failing page doesn't keep the script's old counts, once that's been served"
    with scenarios {
  with_v1(listing(["p"]), usual_queries + [asked("p=gallery", 500, 20)], process => {
    release("v2")
    answer(usual_queries)
    answer([asked("p=offer", 200, 5), asked("p=offer", 404, 2)] + usual_queries)
    relist(edit process, [])
    release("v3")
    answer([asked("p=home", 500, 100)])
    expect rows() == ["/index.php | ordinary | 0 of 50 | 100 of 100 | CLEARLY WORSE"]
  })
}

test "another page's 404s don't stand in for those that the log has lost" with scenarios {
  with_v1(listing(["p", "dish"]), usual_queries, process => {
    release("v2")
    answer([asked("p=menu", 404, 3)])
    truncate_log()
    answer([asked("p=menu&dish=9", 404, 5)])
    relist(edit process, ["p"])
    answer([asked("p=home", 200, 97)])
    expect has_verdict("v2", :rolled_back, on: 100) and rows() == [menu_is_worse]
  })
}

// The menu goes missing on probation, and then the setting is turned on.
fn expect_missing_menu_found(edit process: HostProcess) {
  judged = live()
  answer([asked("p=menu", 404, 3)])
  relist(edit process, ["p"])
  answer([asked("p=home", 200, 97)])
  expect has_verdict(judged, :rolled_back, on: 100) and rows() == [menu_is_worse]
}

test "the log is read again for every time that the trusted release was live" with scenarios {
  with_v1(default_policy, usual_queries, process => {
    for name in ["v2", "v1", "v3"] { release(name) }
    expect_missing_menu_found(edit process)
  })
}

test "the log is read again from before the link was away" with scenarios {
  with_v1(default_policy, usual_queries, process => {
    take_away("www/bistro/current", "www/aside")
    rename("www/aside", "www/bistro/current")
    wait(3s)
    release("v2")
    expect_missing_menu_found(edit process)
  })
}

test "the log is read again up to a switch, though its link was made earlier" with scenarios {
  with_config(default_policy, () => {
    release("v1")
    stage("v2")
    answer(usual_queries)
    var process = start_watching()
    rename("www/bistro/staged", "www/bistro/current")
    wait(3s)
    expect_missing_menu_found(edit process)
  })
}

test "the log is read again from the second after a switch that had no mark" with scenarios {
  with_v1(default_policy, usual_queries, process => {
    restart(edit process, :stopped, () => {
      release("v2")
      append_to_log(log_line(switched_at() + 1s, "GET /index.php?p=home HTTP/1.1", 200))
    })

    answer([asked("p=menu", 404, 3)])
    relist(edit process, ["p"])
    answer([asked("p=home", 200, 96)])
    expect has_verdict("v2", :rolled_back, on: 100) and rows() == [menu_is_worse]
  })
}

test "the log is read again though older lines were trimmed off it in the same stop"
    with scenarios {
  with_config(default_policy, () => {
    answer([("/old", 200, 1)])
    release("v1")
    answer(usual_queries)
    var process = start_watching()
    restart(edit process, :stopped, () => {
      drop_first_line()
      write_config(listing(["p"]))
    })

    release("v2")
    answer([asked("p=home", 200, 97), asked("p=menu", 404, 3)])
    expect headlines().size == 1
      and has_verdict("v2", :rolled_back, on: 100)
      and rows() == [menu_is_worse]
  })
}

table Names | listed: List<Text> {
  no_names  | []
  p         | ["p"]
  dish      | ["dish"]
  both      | ["p", "dish"]
}

table Query | text: Str {
  bare      | "/index.php"
  home      | "/index.php?p=home"
  menu      | "/index.php?p=menu"
  dish      | "/index.php?p=menu&dish=7"
  health    | "/index.php?p=health"
  tracked   | "/index.php?p=menu&utm=ig"
}

type Few = Int where 1 <= it <= 4
type Visits = List<(Query, Outcome, Few)> where it.size <= 4

// What happens to a site before some more visits.
type Turn =
  | nothing
  | deployment
  | staged_deployment
  | unwatched_deployment
  | return_to_v1
  | link_away

type Story = List<(Turn, Visits)> where it.size <= 4

const twin_sites: List<Text> = ["bistro", "cafe"]

fn twins(bistro: PolicySettings, cafe: PolicySettings) -> ConfigFile {
  ConfigFile { sites: [site_named("bistro", bistro), site_named("cafe", cafe)] }
}

fn visit_twins(visits: [(Query, Outcome, Few)]) {
  at = now()
  lines = visits.map(((query, outcome, times)) => {
    log_line(at, "GET {query.text} HTTP/1.1", status_of(outcome)).repeat(times)
  })

  for site in twin_sites { append_to_log(lines.join(""), site) }
  wait(2s)
}

fn deploy_twins(name: Str) {
  for site in twin_sites { deploy(name, site) }
  wait(2s)
}

test "with the whole log, a changed site has the figures of one that always had the new policy" (
  first: Names,
  second: Names,
  ignores_health: Bool,
  history: Visits,
  story: Story,
  is_trimmed: Bool,
) with scenarios {
  set_time_limit(120s)
  old_policy = PolicySettings { page_parameters: first.listed, ignored_paths: [] }
  ignored_paths: List<Text> = if ignores_health { ["/index.php?p=health"] } else { [] }
  new_policy = PolicySettings { page_parameters: second.listed, ignored_paths }

  // The bistro's policy is to be changed, and the cafe has always had the new one.
  with_config(twins(old_policy, new_policy), () => {
    visit_twins([(:bare, :served, 1)])  // This is from before any release, so it can be trimmed.
    deploy_twins("v1")
    for site in twin_sites { stage("v3", site) }
    visit_twins(history)
    var process = start_watching()
    for (turn, visits) in story {
      match turn {
        :nothing => {}
        :deployment => deploy_twins("v2")
        :staged_deployment => {
          for site in twin_sites {
            rename("www/{site}/staged", "www/{site}/current")
            stage("v3", site)
          }

          wait(2s)
        }
        :unwatched_deployment => restart(edit process, :stopped, () => {
          deploy_twins("v2")
          for site in twin_sites {
            append_to_log(log_line(switched_at(site) + 1s, "GET /index.php HTTP/1.1", 200), site)
          }
        })
        :return_to_v1 => deploy_twins("v1")
        :link_away => {
          for site in twin_sites { move_link_away(site) }
          visit_twins([(:menu, :missing, 2)])
          for site in twin_sites { move_link_back(site) }
          wait(3s)
        }
      }

      visit_twins(visits)
    }

    restart(edit process, :stopped, () => {
      write_config(twins(new_policy, new_policy))
      if is_trimmed { drop_first_line() }
    })

    if live() == "v1" { deploy_twins("v2") }

    // A crash gives each page a row, with its history.
    visit_twins(Query.all.map(query => (query, Outcome.server_error, Few(1))))
    stop(process)
    shown = status_lines().filter(line => not line.starts_with("Latest report: "))
    cafe = shown.find_where(line => line.starts_with("cafe/")) else panic("it's listed")
    expect shown[1..cafe] == shown[cafe + 1..]
  })
}

test "a refused HEAD is left out when the log is read again" with scenarios {
  with_v1(default_policy, usual_queries + [("HEAD /index.php?p=menu", 405, 2)], process => {
    relist(edit process, ["p"])
    release("v2")
    answer([asked("p=home", 200, 100), asked("p=menu", 500, 40)])
    expect has_verdict("v2", :rolled_back, on: 140)
    expect rows() == ["/index.php?p=menu | strict | 0 of 40 | 40 of 40 | CLEARLY WORSE"]
  })
}

// The last version that counted refused HEAD requests saved this, after the first step below.
const old_refused_heads: [u8] = embed "old_states/refused_heads.bin"

test "refused HEADs that an older state counted aren't taken for failures that the log has lost"
    with scenarios {
  with_config(default_policy, () => {
    release("v1")
    answer(usual_queries + [("HEAD /index.php", 405, 2)])
    scenarios.write_file(state_file, old_refused_heads)
    if each(false, true) { stop(start_watching()) }
    write_config(listing(["p"]))
    _ = start_watching()
    release("v2")
    answer(usual_queries + [asked("p=booking", 500, 20)])
    expect has_verdict("v2", :rolled_back, on: 120)
    expect rows() == [
      "/index.php?p=booking | strict | no requests | 20 of 20 | CLEARLY WORSE",
      "/index.php?p=menu | strict | 0 of 40 | 0 of 40 | within its limit",
    ]
  })
}

test "refused HEADs don't stand in for the 404s that the log has lost" with scenarios {
  with_config(listing(["p"]), () => {
    release("v1")
    answer(usual_queries + [("HEAD /index.php", 405, 2)])
    is_upgraded = each(false, true)
    if is_upgraded { scenarios.write_file(state_file, old_refused_heads) }

    var process = start_watching()
    release("v2")
    answer([asked("p=menu", 404, 3)])
    truncate_log()
    answer([("HEAD /index.php?p=menu", 405, 5)])
    relist(edit process, ["p", "lang"])
    answer([asked("p=home", 200, 97)])
    expect has_verdict("v2", :rolled_back, on: 100) and rows() == [menu_is_worse]
  })
}
