// These tests run the real main on a simulated machine. test/run.sh uses a real one.
import exec { Script }
import server/scenarios { CommandResult, HostProcess, run_command, wait }
import /src/requests { Outcome }
import ./samples { log_line, status_of }
import ./end_to_end/helpers/configs {
  ConfigFile, PolicySettings, bistro_told, both_on_20, both_told, default_policy, listing,
  reminding_after, site_named, write_config,
}
import ./end_to_end/helpers/files {
  deploy, live, move_link_away, move_link_back, rename, stage, switched_at,
}
import ./end_to_end/helpers/logs {
  answer, append_to_log, asked, break_log, crashing_menu, drop_first_line, good_menu, mend_log, now,
  truncate_log, usual, usual_queries, visit,
}
import ./end_to_end/helpers/phone { Conduct, FakePhone, Phone, Told, kinds, messages }
import ./end_to_end/helpers/reports {
  block_report, explanations, has_verdict, headlines, latest_lines, menu_is_worse, row_for, rows,
  status_lines, v2_rolled_back, waiting_line,
}
import ./end_to_end/helpers/scenes {
  Break, release, relist, restart, restart_with, start_watching, state_file, stop, take_away,
  watch_command, with_config, with_v1,
}

with Phone = FakePhone {}

test "a second watcher, a wrong link and a wrong config are refused" with scenarios {
  with_v1(both_on_20, good_menu, _ => {
    expect run_command(watch_command) == CommandResult {
      exit_code: 1,
      stderr: "probation: bistro/current: it's already being watched\n",
    }

    scenarios.write_file("sites.json", `{"sites": [{"link": "bistro/v1", "log": "bistro.log"}]}`)
    expect run_command(watch_command) == CommandResult {
      exit_code: 1,
      stderr: "probation: bistro/v1: there's no symbolic link of that name\n",
    }

    for config in [
      `{"sites": []}`,
      `{"sites": [{"link": "../current", "log": "x"}]}`,
      `{"sites": [{"link": "/www/current", "log": "x"}]}`,
      `{"sites": [{"link": "current", "log": "x", "policy": {"required": 5}}]}`,
    ] {
      scenarios.write_file("sites.json", config)
      expect run_command(watch_command).exit_code == 2
    }
  })
}

test "status shows how each site stands" with scenarios {
  with_config(both_on_20, () => {
    for site in ["bistro", "cafe"] {
      deploy("v1", site)
      visit("/menu", 200, 30, site)
    }

    expect status_lines()[0] == "bistro/current: It has never been watched."
    _ = start_watching()
    release("v2", [("/menu", 500, 20)])
    expect status_lines() == [
      "bistro/current: v1 is live and trusted.",
      "Latest report: {v2_rolled_back}",
      "cafe/current: v1 is live and trusted.",
    ]

    release("v3", [("/menu", 200, 7)])
    wait(10s)
    expect status_lines()[..2] == [
      "bistro/current: v3 is on probation, and is compared with v1.",
      "Requests counted: 7 (20 required).",
    ]
  })
}

const test_notify_command = "test-notify --root www --config sites.json"

test "test-notify tries each site's command, and says how it went" with scenarios {
  listed = ConfigFile {
    notify: ["tell", "--to", "$USER; me"],
    sites: [
      site_named("bistro"),
      site_named("cafe", notify: []),
      site_named("deli", notify: ["nowhere"]),
      site_named("pub", notify: ["true"]),
    ],
  }

  with_config(listed, () => {
    Exec.register("nowhere", Script { runnable: false })
    Exec.register("true", Script {})
    expect run_command(test_notify_command) == CommandResult {
      exit_code: 1,
      stdout: """
        bistro/current: delivered
        cafe/current: no command
        deli/current: failed: "nowhere": it can't be run
        pub/current: delivered

        """,
    }

    expect Exec.calls.has(["tell", "--to", "$USER; me"])
    expect Phone.received() is [Told { site: "bistro/current", kind: "test", message, .. }]
      and message == "Test notice."
  })
}

test "test-notify only succeeds if every command does" with scenarios {
  (conduct, exit_code, outcome) = each(
    (Conduct.slow, 0, "delivered"),
    (Conduct.broken, 1, "failed: it exited with 1"),
    (Conduct.hangs, 1, "failed: \"tell\": it timed out"),
  )
  with_config(both_told, () => {
    Phone.set_conduct(conduct, "bistro")
    stdout = "bistro/current: {outcome}\ncafe/current: delivered\n"
    expect run_command(test_notify_command) == CommandResult { exit_code, stdout }
  })
}

test "each ending's explanation is sent, in order" with scenarios {
  with_v1(bistro_told, usual, _ => {
    release("v2", usual)
    release("v3")
    answer(crashing_menu)
    release("v4; touch oops")
    release("v5")
    rename("www/bistro/v2", "www/removed")
    answer([("/", 500, 100)])
    expect kinds(Phone.tries()) == ["approved", "rolled-back", "canceled", "not-rolled-back"]
    expect messages(Phone.received()) == explanations()
    expect waiting_line() is none
  })
}

test "a visitor's method doesn't begin a row, unless it begins with a letter" with scenarios {
  with_v1(bistro_told, usual, _ => {
    release("v2")
    answer([("~!id /menu", 200, 1), ("M-SEARCH /menu", 200, 1)])
    wait(10s)
    expect status_lines().any(line => line.starts_with("?~!id /menu "))
    answer(usual)
    expect has_verdict("v2", :approved, on: 102)
    expect row_for("?~!id /menu") is not none and row_for("M-SEARCH /menu") is not none
    expect not latest_lines().any(line => line.starts_with("~"))
    expect messages(Phone.received()) == explanations()
  })
}

test "a notice that fails is tried at growing intervals, and logged once" with scenarios {
  with_v1(bistro_told, usual, process => {
    Phone.set_conduct(:broken, "bistro")
    release("v2", usual)
    release("v3", usual)
    for _ in 0..31 { wait(1m) }
    tries = Phone.tries()
    expect tries.size == 9 and tries.all(told => told.message == explanations()[0])

    // A notice that's due is sent at the next tick.
    for at, delay in [10s, 20s, 40s, 80s, 160s, 320s, 10m, 10m] {
      expect delay <= tries[at + 1].at - tries[at].at < delay + 1.5s
    }

    expect process.stderr().lines().filter(line => line.contains("deliver"))
      == ["bistro/current: Couldn't deliver a notice (approved): it exited with 1"]
    Phone.set_conduct(:works, "bistro")
    wait(10m)
    expect messages(Phone.received()) == explanations()
  })
}

test "waiting notices outlast a stop or a kill, and are sent once" with scenarios {
  with_v1(bistro_told, usual, process => {
    how = each(Break.all)
    Phone.set_conduct(each(:broken, :hangs), "bistro")
    release("v2", [("/menu", 500, 3)])
    release("v3", usual)
    expect has_verdict("v3", :approved, on: 100) and status_lines().last() == "Notices waiting: 2"
    restart(edit process, how, () => Phone.set_conduct(:works, "bistro"))
    expect kinds(Phone.received()) == ["canceled", "approved"]
    restart(edit process, how)
    expect Phone.received().size == 2 and waiting_line() is none
  })
}

test "waiting notices are dropped once a site has no command" with scenarios {
  with_v1(bistro_told, usual, process => {
    Phone.set_conduct(:broken, "bistro")
    release("v2", usual)
    restart_with(edit process, each(copy default_policy, ConfigFile {
      ..bistro_told,
      sites: [site_named("bistro", notify: [])],
    }))

    expect waiting_line() is none
    release("v3", usual)
    Phone.set_conduct(:works, "bistro")
    restart_with(edit process, bistro_told)
    expect Phone.tries().size == 1
    release("v4")
    answer(crashing_menu)
    expect kinds(Phone.received()) == ["rolled-back"]
  })
}

test "an ending from before the command isn't sent, even if it's explained later" with scenarios {
  with_v1(default_policy, usual, process => {
    blocked = block_report(1, "approved")
    release("v2", usual)
    restart_with(edit process, bistro_told)
    rename(blocked, "www/aside")
    wait(3s)
    release("v3")
    answer(crashing_menu)
    expect headlines().size == 2 and kinds(Phone.tries()) == ["rolled-back"]
  })
}

test "a notice waits for its own explanation, and no other" with scenarios {
  with_v1(bistro_told, usual, process => {
    first_blocked = block_report(1, "canceled")
    second_blocked = block_report(2, "canceled")
    for name in ["v2", "v3", "v4"] { release(name) }
    expect Phone.tries() == []
    rename(first_blocked, "www/aside-1")
    wait(5s)
    restart(edit process, each(Break.all))
    expect Phone.tries().size == 1
    rename(second_blocked, "www/aside-2")
    wait(3s)
    expect messages(Phone.tries()) == explanations()
  })
}

// The last version without notices saved this, after it had approved v2 on the usual traffic.
const old_approved: [u8] = embed "old_states/approved.bin"

test "a site with an older state gets no notice until its next probation" with scenarios {
  with_config(bistro_told, () => {
    release("v2", [("/", 200, 1)])
    scenarios.write_file(state_file, old_approved)
    _ = start_watching()
    wait(2m)
    expect Phone.tries() == [] and status_lines() == ["bistro/current: v2 is live and trusted."]
    release("v3")
    answer(crashing_menu)
    expect live() == "v2" and kinds(Phone.received()) == ["rolled-back"]
  })
}

test "a delivery that can't be saved isn't repeated while the watcher runs" with scenarios {
  with_v1(bistro_told, usual, process => {
    Phone.set_conduct(:slow, "bistro")
    release("v2", usual)
    scenarios.set_disk_fault(:full)
    wait(40s)
    scenarios.set_disk_fault(:ok)
    wait(3s)
    restart(edit process, :killed)
    expect kinds(Phone.received()) == ["approved"] and Phone.tries().size == 1
  })
}

test "a command that hangs or fails holds up no verdict, and no other site" with scenarios {
  with_v1(both_told, usual, process => {
    Phone.set_conduct(each(:hangs, :broken), "bistro")
    _ = tasks.map(["bistro", "cafe"], site => {
      for name in ["v2", "v3"] {
        deploy(name, site)
        wait(3s)
      }

      visit("/menu", 500, 100, site)
    })

    wait(3s)
    for site in ["bistro", "cafe"] { expect live(site) == "v1" and headlines(site).size == 2 }
    expect kinds(Phone.received(), "cafe") == ["canceled", "rolled-back"]
    expect kinds(Phone.tries()) == ["canceled"]
    process.signal(:term)
    expect process.wait_for_exit(1s) == 0
    wait(2h)
    expect kinds(Phone.received()) == [] and waiting_line() == "Notices waiting: 2"
  })
}

// Returns the evidence that `status` shows for a probation.
fn status_evidence() -> Text {
  lines = status_lines()[1..].filter(line => not line.starts_with("Latest report: "))
  lines.join("\n") + "\n"
}

const v2_warning =
  "Warning: v2 looks clearly worse than v1, but has had too few requests for a verdict."

test "a release that's clearly worse on too few requests gets one warning" with scenarios {
  with_v1(bistro_told, usual, process => {
    release("v2", [("/menu", 500, 2)])
    expect Phone.tries() == []
    answer([("/menu", 500, 1)])
    expect Phone.received() is [Told { kind: "warning", message, .. }]
      and message == "{v2_warning}\n{status_evidence()}"
      and message.contains("Requests counted: 3 (100 required).")
      and message.contains("/menu  strict  0 of 40        3 of 3      CLEARLY WORSE")
    expect live() == "v2" and headlines() == []

    restart(edit process, each(Break.all))
    answer([("/menu", 500, 5)])
    answer([("/", 200, 92)])
    expect live() == "v1" and kinds(Phone.tries()) == ["warning", "rolled-back"]
  })
}

test "a warning is for new failures, even thinly spread, and isn't a verdict" with scenarios {
  with_v1(bistro_told, usual, _ => {
    answer([("/gallery", 500, 20)])
    release("v2", [("/gallery", 500, 30), ("/wp-login.php", 404, 30)])
    expect Phone.tries() == []
    answer(["/a", "/b", "/c", "/d", "/e"].map(path => (copy path, 500, 1)))
    expect Phone.received() is [Told { kind: "warning", message, .. }]
      and message.contains("New failures across the site: 5, which reaches the ordinary limit.")
    answer(usual + [("/", 200, 395)])
    expect latest_lines().has("Requests counted: 500 (100 required).")
    expect kinds(Phone.tries()) == ["warning", "approved"]
  })
}

test "each probation has its own warning, after the ending of the one before" with scenarios {
  with_v1(bistro_told, usual, process => {
    release("v2", [("/menu", 500, 3)])
    restart(edit process, :stopped, () => {
      release("v2")
      answer([("/menu", 500, 3)])
    })

    expect kinds(Phone.tries()) == ["warning", "canceled", "warning"]
  })
}

test "a warning that's waiting outlasts a kill, but not its probation" with scenarios {
  (has_ended, expected) = each((false, "warning"), (true, "canceled"))
  with_v1(bistro_told, usual, process => {
    Phone.set_conduct(:broken, "bistro")
    release("v2", [("/menu", 500, 3)])
    answer([("/menu", 200, 40)])
    expect waiting_line() == "Notices waiting: 1"
    restart(edit process, :killed, () => {
      if has_ended { release("v3") }
      Phone.set_conduct(:works, "bistro")
    })

    expect kinds(Phone.received()) == [expected]
  })
}

test "a warning that's dropped while its command runs takes no other notice with it"
    with scenarios {
  with_v1(bistro_told, usual, _ => {
    Phone.set_conduct(each(:slow, :hangs), "bistro")
    release("v2", [("/menu", 500, 3)])
    answer([("/", 200, 97)])
    expect live() == "v1" and headlines().size == 1 and waiting_line() == "Notices waiting: 1"
    expect kinds(Phone.tries()) == ["warning"]
    wait(27s)
    expect kinds(Phone.tries()) == ["warning", "rolled-back"]
  })
}

test "a probation that stays open gets one reminder, even after a stop" with scenarios {
  with_v1(reminding_after(1), usual, process => {
    release("v2", [("/", 200, 10)])
    wait(52s)
    expect Phone.tries() == []
    wait(10s)
    still_waiting = "Still waiting: v2 is on probation, and is compared with v1."
    expect Phone.received() is [Told { kind: "reminder", message, .. }]
      and message == "{still_waiting}\n{status_evidence()}"
      and message.contains("Requests counted: 10 (100 required).")

    release("v2")
    restart(edit process, each(Break.all), () => wait(65s))
    expect kinds(Phone.received()) == ["reminder", "canceled", "reminder"]
    restart(edit process, each(Break.all))
    wait(2m)
    expect Phone.tries().size == 3

    write_config(reminding_after(0))
    expect run_command(watch_command).exit_code == 2
  })
}

test "there's no reminder of a probation that has ended" with scenarios {
  is_watching = each(false, true)
  with_v1(reminding_after(1), usual, process => {
    Phone.set_conduct(:broken, "bistro")
    release("v2")
    if is_watching { wait(2m) }
    restart(edit process, :stopped, () => {
      wait(2m)
      answer(usual)
      Phone.set_conduct(:works, "bistro")
    })

    wait(2m)
    expect kinds(Phone.tries()).has("reminder") == is_watching
    expect kinds(Phone.received()) == ["approved"]
  })
}

const no_link = "there's no symbolic link of that name"

test "a minute of trouble is told once, and so is its end" with scenarios {
  with_v1(bistro_told, usual, _ => {
    move_link_away()
    wait(30s)
    release("v1")
    move_link_away()
    wait(59s)
    expect Phone.tries() == []
    wait(3s)
    expect kinds(Phone.received()) == ["trouble"]
    wait(68s)
    release("v1")
    wait(2m)
    expect kinds(Phone.tries()) == ["trouble", "recovered"]
    expect messages(Phone.received()) == [no_link, "Working again."]
  })
}

test "trouble is told even if nothing can be saved" with scenarios {
  is_folder_away = each(false, true)
  with_v1(bistro_told, usual, _ => {
    if is_folder_away {
      rename("www/bistro", "www/aside")
    } else {
      visit("/", 200, 1)
      scenarios.set_disk_fault(:full)
    }

    wait(3m)
    expect kinds(Phone.received()) == ["trouble"]
    if is_folder_away { rename("www/aside", "www/bistro") } else { scenarios.set_disk_fault(:ok) }
    wait(3s)
    expect kinds(Phone.tries()) == ["trouble", "recovered"]
  })
}

test "the end of trouble is only told if its start was delivered" with scenarios {
  conduct: Conduct = each(:broken, :hangs, :slow)
  expected: List<Text> = if conduct is :slow { ["trouble", "recovered"] } else { [] }
  with_v1(bistro_told, usual, _ => {
    Phone.set_conduct(conduct, "bistro")
    break_log()
    wait(65s)
    expect kinds(Phone.tries()) == ["trouble"] and waiting_line() == "Notices waiting: 1"
    Phone.set_conduct(:works, "bistro")
    mend_log()
    wait(2m)
    expect kinds(Phone.received()) == expected
    expect waiting_line() is none
  })
}

test "trouble and its end don't outlast a stop or a kill" with scenarios {
  is_trouble_delivered = each(false, true)
  with_v1(bistro_told, usual, process => {
    if not is_trouble_delivered { Phone.set_conduct(:broken, "bistro") }
    move_link_away()
    wait(65s)
    Phone.set_conduct(:broken, "bistro")
    if is_trouble_delivered { release("v1") }
    expect waiting_line() == "Notices waiting: 1"
    tries = Phone.tries().size
    restart(edit process, each(Break.all), () => {
      expect waiting_line() is none
      release("v1")
    })

    wait(2m)
    expect Phone.tries().size == tries and waiting_line() is none
  })
}

const no_log = `"./bistro.log": no such file or folder`

fn times_logged(process: HostProcess, problem: Str) -> Int {
  process.stderr().lines().count(line => line == "bistro/current: Will keep trying: {problem}")
}

test "a log that's removed is logged once, and told after a minute, as is its return"
    with scenarios {
  with_v1(bistro_told, usual, process => {
    scenarios.remove_file("bistro.log")
    release("v2")
    wait(55s)
    expect times_logged(process, no_log) == 1 and Phone.tries() == []
    wait(12s)
    expect Phone.received() is [Told { kind: "trouble", message, .. }] and message == no_log
    answer(usual)
    expect has_verdict("v2", :approved, on: 100) and times_logged(process, no_log) == 1
    expect kinds(Phone.received()).sorted() == ["approved", "recovered", "trouble"]
  })
}

test "the verdict on a moved log's lines doesn't wait for a new log" with scenarios {
  with_v1(bistro_told, usual, process => {
    rename("bistro.log", "moved.log")
    wait(3s)

    // The switch has to be marked at once, or these would be from before the mark.
    deploy("v2")
    wait(10ms)
    visit("/menu", 500, 100, "moved")
    wait(3s)
    expect has_verdict("v2", :rolled_back, on: 100) and times_logged(process, no_log) == 1
  })
}

type Loss = removed | moved | still_written
type Distraction = nothing | deployment | link_away | disk_full

data Outage { loss: Loss, meanwhile: Distraction, is_long: Bool }

type Outages = List<Outage> where it.size <= 3

test "each loss of the log is logged once, and a long one is told, whatever else happens" (
  outages: Outages,
) with scenarios {
  set_time_limit(120s)
  with_v1(bistro_told, usual, process => {
    var expected = List<Text>()
    for number, outage in outages {
      match outage.meanwhile {
        :nothing => {}
        :deployment => deploy("r{number}")
        :link_away => move_link_away()
        :disk_full => visit("/", 200, 1)
      }

      if outage.loss is :removed {
        scenarios.remove_file("bistro.log")
      } else {
        rename("bistro.log", "moved-{number}.log")
      }

      if outage.meanwhile is :disk_full { scenarios.set_disk_fault(:full) }
      is_written = outage.loss is :still_written and outage.meanwhile is not :disk_full
      for _ in 0..if outage.is_long { 130 } else { 30 } {
        if is_written { visit("/robots.txt", 404, 1, "moved-{number}") }
        wait(500ms)
      }

      expect times_logged(process, no_log) == number + 1
      scenarios.set_disk_fault(:ok)
      if outage.meanwhile is :link_away { move_link_back() }
      wait(3s)
      if outage.is_long { expected.push("trouble") }
      expect kinds(Phone.received()).filter(kind => kind != "canceled") == expected

      scenarios.write_file("bistro.log", "")
      wait(3s)
      if outage.is_long { expected.push("recovered") }
      expect kinds(Phone.received()).filter(kind => kind != "canceled") == expected
      expect times_logged(process, no_log) == number + 1
    }
  })
}

type Incident =
  | good_release
  | crashing_release
  | quiet_release
  | link_outage
  | command(Conduct)
  | restart(Break)

type Incidents = List<Incident> where it.size <= 7

fn is_ending(told: Told) -> Bool { told.kind is "approved" | "rolled-back" | "canceled" }

// A notice may be repeated if it arrives so shortly before a restart that it can't be recorded.
fn restart_noting(edit process: HostProcess, how: Break, edit unrecorded: List<Told>) {
  stopped_at = now()
  restart(edit process, how, () => {
    if Phone.received().last() is some(told) and stopped_at - told.at < 200ms {
      unrecorded.push(told)
    }
  })
}

fn received_once(unrecorded: [Told]) -> List<Told> {
  var once = List<Told>()
  for told in Phone.received() {
    if once.last() is some(last) and unrecorded.has(last) and last.message == told.message {
      _ = once.pop()
    }

    once.push(told)
  }

  once
}

test "whatever the command does, the verdicts are the same and each is told once" (
  incidents: Incidents,
) with scenarios {
  set_time_limit(120s)
  with_v1(reminding_after(1), usual, process => {
    var endings = List<Text>(), unrecorded = List<Told>(), is_open = false
    for number, incident in incidents {
      if incident is :good_release | :crashing_release | :quiet_release {
        if is_open { endings.push("canceled") }
        is_open = incident is :quiet_release
        release("r{number}")
      }

      match incident {
        :good_release => {
          answer(usual)
          endings.push("approved")
        }
        :crashing_release => {
          answer([("/menu", 500, 100)])
          endings.push("rolled-back")
        }
        :quiet_release => answer([("/menu", 500, 3)])
        :link_outage => {
          move_link_away()
          wait(65s)
          move_link_back()
          wait(3s)
        }
        :command(conduct) => Phone.set_conduct(conduct, "bistro")
        :restart(how) => restart_noting(edit process, how, edit unrecorded)
      }

      expect headlines().size == endings.size
    }

    Phone.set_conduct(:works, "bistro")
    restart_noting(edit process, :killed, edit unrecorded)
    received = received_once(unrecorded)
    sent = received.filter(is_ending)
    expect kinds(sent) == endings and messages(sent) == explanations()
    expect waiting_line() is none
    for probation in received.split_where(is_ending) {
      for kind in ["warning", "reminder"] { expect probation.count(told => told.kind == kind) <= 1 }
    }
  })
}

test "a page that's told apart by its query can't go missing" with scenarios {
  with_v1(listing(["p", "lang"]), usual_queries, _ => {
    release("v2")
    answer([asked("p=home", 200, 97), asked("p=menu", 404, 3)])
    expect live() == "v1" and has_verdict("v2", :rolled_back, on: 100) and rows() == [menu_is_worse]
  })
}

test "with no page parameters, a 404 with a query is left out" with scenarios {
  with_v1(each(copy default_policy, listing([])), usual_queries, _ => {
    release("v2")
    answer([asked("p=home", 200, 97), asked("p=menu", 404, 3)])
    expect headlines() == []
    answer([asked("p=home", 200, 3)])
    expect has_verdict("v2", :approved, on: 100) and rows() == []
  })
}

test "unlisted, empty and repeated pieces make no separate page" with scenarios {
  with_v1(listing(["p", "lang"]), usual_queries, _ => {
    crashes = ["p=menu&utm_source=ig", "lang=&p=menu", "p=home&p=menu"]
    release("v2")
    answer(crashes.map(query => asked(query, 500, 1)) + [asked("p=home", 200, 97)])
    expect has_verdict("v2", :rolled_back, on: 100) and rows() == [menu_is_worse]
  })
}

test "the order of the names makes no separate page" with scenarios {
  with_v1(listing(["p", "lang"]), usual_queries + [asked("p=menu&lang=fr", 200, 10)], _ => {
    crashes = [asked("lang=fr&p=menu", 500, 2), asked("p=menu&lang=fr", 500, 1)]
    release("v2")
    answer(usual_queries + crashes)
    expect has_verdict("v2", :rolled_back, on: 103)
    expect rows() == [
      "/index.php?lang=fr&p=menu | strict | 0 of 10 | 3 of 3 | CLEARLY WORSE",
      "/index.php?p=menu | strict | 0 of 40 | 0 of 40 | within its limit",
    ]
  })
}

test "a 404 for an unlisted piece or a new page is left out, but a crash isn't" with scenarios {
  with_v1(listing(["p", "lang"]), usual_queries, _ => {
    misses = ["p=menu&dish=99", "P=menu", "p=booking"].map(query => asked(query, 404, 10))
    release("v2")
    answer(usual_queries + misses)
    expect has_verdict("v2", :approved, on: 100)
    release("v3")
    answer(usual_queries + [asked("p=booking", 500, 3)])
    expect has_verdict("v3", :rolled_back, on: 103)
    expect rows()[0] == "/index.php?p=booking | strict | not found | 3 of 3 | CLEARLY WORSE"
  })
}

test "one page of a script can be ignored" with scenarios {
  with_v1(listing(["p", "lang"], ignored_paths: ["/index.php?p=health"]), usual_queries, _ => {
    release("v2")
    answer(usual_queries + [asked("from=monitor&p=health", 500, 50)])
    expect has_verdict("v2", :approved, on: 100)
    release("v3")
    answer(usual_queries + [asked("p=contact", 500, 5)])
    expect has_verdict("v3", :rolled_back, on: 105)
    expect rows()[0] == "/index.php?p=contact | ordinary | no requests | 5 of 5 | CLEARLY WORSE"
  })
}

test "a page parameter that's empty, or has & or = in it, is refused" with scenarios {
  with_config(listing([each("", "p=menu", "p&lang")]), () => {
    refused = run_command(watch_command)
    expect refused.exit_code == 2 and refused.stderr.contains("can't be empty, or have & or =")
  })
}

test "a name that's no longer listed makes no separate page" with scenarios {
  with_v1(listing(["p", "lang"]), usual_queries + [asked("p=menu&lang=fr", 200, 5)], process => {
    relist(edit process, ["p"], is_rotated: each(false, true))
    release("v2")
    answer(usual_queries)
    expect has_verdict("v2", :approved, on: 100)
    expect rows() == ["/index.php?p=menu | strict | 0 of 45 | 0 of 40 | within its limit"]
  })
}

test "a page is still failing once a name of its is no longer listed" with scenarios {
  history = usual_queries + [asked("p=gallery&lang=fr", 500, 20)]
  with_v1(listing(["p", "lang"]), history, process => {
    if each(false, true) {
      release("v2")
      answer(usual_queries)
    }

    relist(edit process, ["p"], is_rotated: each(false, true))
    release("v3")
    answer(usual_queries + [asked("p=gallery&lang=fr", 500, 5)])
    expect has_verdict("v3", :approved, on: 100)
    expect row_for("/index.php?p=gallery")
      == "/index.php?p=gallery | ordinary | 20 of 20 | 5 of 5 | already failing, not counted"
  })
}

test "a probation keeps its evidence when a name is no longer listed" with scenarios {
  with_v1(listing(["p", "lang"]), usual_queries, process => {
    release("v2")
    answer([asked("p=menu&lang=fr", 500, 2), asked("p=menu", 500, 1)])
    relist(edit process, ["p"], is_rotated: each(false, true))
    answer([asked("p=home", 200, 97)])
    expect has_verdict("v2", :rolled_back, on: 100) and rows() == [menu_is_worse]
  })
}

test "failures that didn't count don't come to, when their page is joined to another"
    with scenarios {
  with_v1(listing(["p"]), usual_queries + [asked("p=gallery", 500, 1)], process => {
    release("v2")
    answer([asked("p=gallery", 500, 60), asked("p=admin", 404, 60)])
    relist(edit process, [], is_rotated: true)
    answer(usual_queries)
    expect has_verdict("v2", :approved, on: 100) and rows() == []
  })
}

test "a page that was working can't go missing just after the setting is turned on" with scenarios {
  with_v1(default_policy, usual_queries, process => {
    if each(false, true) {
      release("v2")
      answer(usual_queries)
    }

    relist(edit process, ["p", "lang"])
    release("v3")
    answer([asked("p=home", 200, 97), asked("p=menu", 404, 3)])
    expect has_verdict("v3", :rolled_back, on: 100) and rows() == [menu_is_worse]
  })
}

test "a page that was failing among working ones doesn't count once it's told apart"
    with scenarios {
  gallery = asked(each("p=gallery", "dish=7"), 500, 20)
  with_v1(default_policy, usual_queries + [gallery] + usual_queries, process => {
    relist(edit process, ["p"])
    release("v2")
    answer(usual_queries + [gallery])
    expect has_verdict("v2", :approved, on: 100)
    expect rows()[1].ends_with(" | 20 of 20 | 20 of 20 | already failing, not counted")
    release("v3")
    answer(usual_queries + [asked("p=contact", 500, 5)])
    expect has_verdict("v3", :rolled_back, on: 105)
  })
}

test "a probation that's open when the setting is turned on is judged by the new pages"
    with scenarios {
  with_v1(default_policy, usual_queries + [asked("p=gallery", 500, 9)], process => {
    failures = [asked("p=menu", each(404, 500), 3), asked("p=gallery", 500, 9)]
    release("v2")
    answer(failures + [asked("p=home", 200, 50)])
    relist(edit process, ["p"])
    answer([asked("p=home", 200, 46)])
    expect headlines() == []
    answer([asked("p=home", 200, 1)])
    expect has_verdict("v2", :rolled_back, on: 100) and rows()[0] == menu_is_worse
  })
}

test "the setting can be turned on in the same stop as a deployment" with scenarios {
  with_v1(default_policy, usual_queries, process => {
    restart(edit process, each(Break.all), () => {
      write_config(listing(["p"]))
      release("v2")
      answer([asked("p=home", 200, 97), asked("p=menu", 404, 3)])
    })

    expect has_verdict("v2", :rolled_back, on: 100) and rows() == [menu_is_worse]
  })
}

test "a probation whose requests can't be counted again keeps them, and their history"
    with scenarios {
  is_rotated = each(false, true)
  with_v1(default_policy, usual_queries, process => {
    // The log doesn't say whose the lines in the second of the switch are.
    if is_rotated { release("v2") } else { deploy("v2") }
    wait(10ms)
    answer([asked("p=menu", 500, 40)])
    relist(edit process, ["p"], is_rotated)
    answer([asked("p=home", 200, 60)])
    expect has_verdict("v2", :rolled_back, on: 100)
    expect rows()[0] == "/index.php | ordinary | 0 of 50 | 40 of 40 | CLEARLY WORSE"
  })
}

test "a bad release's failures aren't taken for history when the log is read again" with scenarios {
  with_v1(listing(["p"]), usual_queries, process => {
    crashing = [asked("p=home", 200, 97), asked("p=menu", 500, 3)]
    release("v2")
    answer(crashing)
    append_to_log(log_line(switched_at() - 1s, "GET /index.php?p=menu HTTP/1.1", 500).repeat(2))
    wait(3s)
    relist(edit process, ["p", "lang"])
    release("v3")
    answer(crashing)
    expect has_verdict("v3", :rolled_back, on: 100) and rows() == [menu_is_worse]
  })
}

test "requests while the link was away aren't blamed when the log is read again" with scenarios {
  with_v1(default_policy, usual_queries, process => {
    release("v2")
    answer([])
    move_link_away()
    answer([asked("p=menu", 404, 50)])
    move_link_back()
    wait(3s)
    relist(edit process, ["p"])
    answer(usual_queries)
    expect has_verdict("v2", :approved, on: 100)
  })
}

test "the log is read again once it can be, and the pages aren't changed before" with scenarios {
  with_v1(default_policy, usual_queries, process => {
    restart(edit process, :stopped, () => {
      break_log()
      write_config(listing(["p"]))
    })

    restart(edit process, :killed)
    mend_log()
    wait(3s)
    release("v2")
    answer([asked("p=home", 200, 97), asked("p=menu", 404, 3)])
    expect has_verdict("v2", :rolled_back, on: 100) and rows() == [menu_is_worse]
  })
}

test "a page that's split from a failing one is failing, if the log no longer says" with scenarios {
  with_v1(default_policy, usual_queries + [asked("p=gallery", 500, 20)], process => {
    relist(edit process, ["p"], is_rotated: true)
    answer(usual_queries)
    release("v2")
    answer([asked("p=home", 200, 97), asked("p=menu", 500, 3)])
    expect has_verdict("v2", :rolled_back, on: 100) and rows() == [menu_is_worse]
    release("v3")
    answer(usual_queries + [asked("p=gallery", 500, 5)])
    expect has_verdict("v3", :approved, on: 100)
    expect rows()[1]
      == "/index.php?p=gallery | ordinary | 20 of 50 | 5 of 5 | already failing, not counted"

    // The gallery is still failing, but the script's other pages have no excuse any more.
    release("v4")
    answer(usual_queries + [asked("p=gallery", 500, 5), asked("p=contact", 500, 5)])
    expect has_verdict("v4", :rolled_back, on: 105)
      and rows()[0].starts_with("/index.php?p=contact ")
  })
}

test "a failing page stays so through changes of the setting, and releases that never see it"
    with scenarios {
  gallery = "/gallery.php?lang=fr&p=2&size=9"
  with_v1(listing(["lang"]), usual_queries + [(gallery, 200, 1), (gallery, 500, 20)], process => {
    release("v2")
    answer(usual_queries)
    for number, name in ["lang", "size"] {
      relist(edit process, ["p", name], is_rotated: true)
      release("v{number + 3}")
      answer(usual_queries)
    }

    release("v5")
    answer(usual_queries + [(gallery, 500, 5)])
    expect has_verdict("v5", :approved, on: 100)
    expect row_for("/gallery.php?p=2&size=9")
      == "/gallery.php?p=2&size=9 | ordinary | 20 of 21 | 5 of 5 | already failing, not counted"
  })
}

test "a page that's split from a failing one is excused in a probation that's open" with scenarios {
  with_v1(default_policy, usual_queries + [("/gallery.php?p=2", 500, 20)], process => {
    release("v2")
    answer(usual_queries)
    release("v3")
    answer([("/gallery.php?p=2", 500, 5)])
    relist(edit process, ["p"])
    answer(usual_queries)
    expect has_verdict("v3", :approved, on: 100)
  })
}

// Changes the policy to README.md's example.
fn turn_on_example(edit process: HostProcess) {
  restart_with(edit process, listing(["p", "lang"], ignored_paths: ["/index.php?p=health"]))
}

test "a health check doesn't hide a missing menu when the example is turned on" with scenarios {
  with_v1(default_policy, usual_queries, process => {
    release("v2")
    answer([asked("p=health", 200, 1), asked("p=home", 200, 50), asked("p=menu", 404, 40)])
    turn_on_example(edit process)
    answer([asked("p=home", 200, 450)])
    expect has_verdict("v2", :rolled_back, on: 540)
    expect rows() == ["/index.php?p=menu | strict | 0 of 40 | 40 of 40 | CLEARLY WORSE"]
  })
}

test "a failing health check excuses no other page once it's ignored" with scenarios {
  with_v1(default_policy, usual_queries + [asked("p=health", 500, 2)], process => {
    turn_on_example(edit process)
    answer(usual_queries)
    release("v2")
    answer(usual_queries + [asked("p=booking", 500, 20)])
    expect has_verdict("v2", :rolled_back, on: 120)
    expect rows()[0] == "/index.php?p=booking | strict | no requests | 20 of 20 | CLEARLY WORSE"
  })
}

test "a failing health check undoes no release once it's ignored" with scenarios {
  with_v1(default_policy, usual_queries, process => {
    release("v2")
    answer([asked("p=health", 500, 30), asked("p=home", 200, 30)])
    turn_on_example(edit process)
    answer(usual_queries)
    expect has_verdict("v2", :approved, on: 130)
    expect rows() == ["/index.php?p=menu | strict | 0 of 40 | 0 of 40 | within its limit"]
  })
}

test "an old offer's 404s excuse nothing once its name is taken off" with scenarios {
  offer = [asked("p=offer", 200, 5), asked("p=offer", 404, 2)]
  with_v1(listing(["p"]), usual_queries + offer + usual_queries, process => {
    relist(edit process, [])
    release("v2")
    answer([asked("p=home", 500, 100), ("/", 200, 100)])
    expect has_verdict("v2", :rolled_back, on: 200)
    expect rows() == ["/index.php | ordinary | 0 of 50 | 100 of 100 | CLEARLY WORSE"]
  })
}

test "a probation's 404s are left out once their name is taken off" with scenarios {
  with_v1(listing(["p", "dish"]), usual_queries + [asked("p=menu&dish=7", 200, 5)], process => {
    release("v2")
    answer([asked("p=menu&dish=7", 404, 10), asked("p=menu", 200, 10)])
    relist(edit process, ["p"])
    answer(usual_queries)
    expect has_verdict("v2", :approved, on: 110)
    expect rows() == ["/index.php?p=menu | strict | 0 of 45 | 0 of 50 | within its limit"]
  })
}

test "a carried failing page doesn't keep the script's old counts, once that's been served"
    with scenarios {
  with_v1(listing(["p"]), usual_queries + [asked("p=gallery", 500, 20)], process => {
    release("v2")
    answer(usual_queries)
    answer([asked("p=offer", 200, 5), asked("p=offer", 404, 2)] + usual_queries)
    relist(edit process, [])
    release("v3")
    answer([asked("p=home", 500, 100)])
    expect rows() == ["/index.php | ordinary | 0 of 50 | 100 of 100 | CLEARLY WORSE"]
  })
}

test "another page's 404s don't stand in for those that the log has lost" with scenarios {
  with_v1(listing(["p", "dish"]), usual_queries, process => {
    release("v2")
    answer([asked("p=menu", 404, 3)])
    truncate_log()
    answer([asked("p=menu&dish=9", 404, 5)])
    relist(edit process, ["p"])
    answer([asked("p=home", 200, 97)])
    expect has_verdict("v2", :rolled_back, on: 100) and rows() == [menu_is_worse]
  })
}

// The menu goes missing on probation, and then the setting is turned on.
fn expect_missing_menu_found(edit process: HostProcess) {
  judged = live()
  answer([asked("p=menu", 404, 3)])
  relist(edit process, ["p"])
  answer([asked("p=home", 200, 97)])
  expect has_verdict(judged, :rolled_back, on: 100) and rows() == [menu_is_worse]
}

test "the log is read again for every time that the trusted release was live" with scenarios {
  with_v1(default_policy, usual_queries, process => {
    for name in ["v2", "v1", "v3"] { release(name) }
    expect_missing_menu_found(edit process)
  })
}

test "the log is read again from before the link was away" with scenarios {
  with_v1(default_policy, usual_queries, process => {
    take_away("www/bistro/current", "www/aside")
    rename("www/aside", "www/bistro/current")
    wait(3s)
    release("v2")
    expect_missing_menu_found(edit process)
  })
}

test "the log is read again up to a switch, though its link was made earlier" with scenarios {
  with_config(default_policy, () => {
    release("v1")
    stage("v2")
    answer(usual_queries)
    var process = start_watching()
    rename("www/bistro/staged", "www/bistro/current")
    wait(3s)
    expect_missing_menu_found(edit process)
  })
}

test "the log is read again from the second after a switch that had no mark" with scenarios {
  with_v1(default_policy, usual_queries, process => {
    restart(edit process, :stopped, () => {
      release("v2")
      append_to_log(log_line(switched_at() + 1s, "GET /index.php?p=home HTTP/1.1", 200))
    })

    answer([asked("p=menu", 404, 3)])
    relist(edit process, ["p"])
    answer([asked("p=home", 200, 96)])
    expect has_verdict("v2", :rolled_back, on: 100) and rows() == [menu_is_worse]
  })
}

test "the log is read again though older lines were trimmed off it in the same stop"
    with scenarios {
  with_config(default_policy, () => {
    answer([("/old", 200, 1)])
    release("v1")
    answer(usual_queries)
    var process = start_watching()
    restart(edit process, :stopped, () => {
      drop_first_line()
      write_config(listing(["p"]))
    })

    release("v2")
    answer([asked("p=home", 200, 97), asked("p=menu", 404, 3)])
    expect headlines().size == 1
      and has_verdict("v2", :rolled_back, on: 100)
      and rows() == [menu_is_worse]
  })
}

table Names | listed: List<Text> {
  no_names  | []
  p         | ["p"]
  dish      | ["dish"]
  both      | ["p", "dish"]
}

table Query | text: Str {
  bare      | "/index.php"
  home      | "/index.php?p=home"
  menu      | "/index.php?p=menu"
  dish      | "/index.php?p=menu&dish=7"
  health    | "/index.php?p=health"
  tracked   | "/index.php?p=menu&utm=ig"
}

type Few = Int where 1 <= it <= 4
type Visits = List<(Query, Outcome, Few)> where it.size <= 4

// What happens to a site before some more visits.
type Turn =
  | nothing
  | deployment
  | staged_deployment
  | unwatched_deployment
  | return_to_v1
  | link_away

type Story = List<(Turn, Visits)> where it.size <= 4

const twin_sites: List<Text> = ["bistro", "cafe"]

fn twins(bistro: PolicySettings, cafe: PolicySettings) -> ConfigFile {
  ConfigFile { sites: [site_named("bistro", bistro), site_named("cafe", cafe)] }
}

fn visit_twins(visits: [(Query, Outcome, Few)]) {
  at = now()
  lines = visits.map(((query, outcome, times)) => {
    log_line(at, "GET {query.text} HTTP/1.1", status_of(outcome)).repeat(times)
  })

  for site in twin_sites { append_to_log(lines.join(""), site) }
  wait(2s)
}

fn deploy_twins(name: Str) {
  for site in twin_sites { deploy(name, site) }
  wait(2s)
}

test "with the whole log, a changed site has the figures of one that always had the new policy" (
  first: Names,
  second: Names,
  ignores_health: Bool,
  history: Visits,
  story: Story,
  is_trimmed: Bool,
) with scenarios {
  set_time_limit(120s)
  old_policy = PolicySettings { page_parameters: first.listed, ignored_paths: [] }
  ignored_paths: List<Text> = if ignores_health { ["/index.php?p=health"] } else { [] }
  new_policy = PolicySettings { page_parameters: second.listed, ignored_paths }

  // The bistro's policy is to be changed, and the cafe has always had the new one.
  with_config(twins(old_policy, new_policy), () => {
    visit_twins([(:bare, :served, 1)])  // This is from before any release, so it can be trimmed.
    deploy_twins("v1")
    for site in twin_sites { stage("v3", site) }
    visit_twins(history)
    var process = start_watching()
    for (turn, visits) in story {
      match turn {
        :nothing => {}
        :deployment => deploy_twins("v2")
        :staged_deployment => {
          for site in twin_sites {
            rename("www/{site}/staged", "www/{site}/current")
            stage("v3", site)
          }

          wait(2s)
        }
        :unwatched_deployment => restart(edit process, :stopped, () => {
          deploy_twins("v2")
          for site in twin_sites {
            append_to_log(log_line(switched_at(site) + 1s, "GET /index.php HTTP/1.1", 200), site)
          }
        })
        :return_to_v1 => deploy_twins("v1")
        :link_away => {
          for site in twin_sites { move_link_away(site) }
          visit_twins([(:menu, :missing, 2)])
          for site in twin_sites { move_link_back(site) }
          wait(3s)
        }
      }

      visit_twins(visits)
    }

    restart(edit process, :stopped, () => {
      write_config(twins(new_policy, new_policy))
      if is_trimmed { drop_first_line() }
    })

    if live() == "v1" { deploy_twins("v2") }

    // A crash gives each page a row, with its history.
    visit_twins(Query.all.map(query => (query, Outcome.server_error, Few(1))))
    stop(process)
    shown = status_lines().filter(line => not line.starts_with("Latest report: "))
    cafe = shown.find_where(line => line.starts_with("cafe/")) else panic("it's listed")
    expect shown[1..cafe] == shown[cafe + 1..]
  })
}

test "a refused HEAD is left out when the log is read again" with scenarios {
  with_v1(default_policy, usual_queries + [("HEAD /index.php?p=menu", 405, 2)], process => {
    relist(edit process, ["p"])
    release("v2")
    answer([asked("p=home", 200, 100), asked("p=menu", 500, 40)])
    expect has_verdict("v2", :rolled_back, on: 140)
    expect rows() == ["/index.php?p=menu | strict | 0 of 40 | 40 of 40 | CLEARLY WORSE"]
  })
}

// The last version that counted refused HEAD requests saved this, after the first step below.
const old_refused_heads: [u8] = embed "old_states/refused_heads.bin"

test "refused HEADs that an older state counted aren't taken for failures that the log has lost"
    with scenarios {
  with_config(default_policy, () => {
    release("v1")
    answer(usual_queries + [("HEAD /index.php", 405, 2)])
    scenarios.write_file(state_file, old_refused_heads)
    if each(false, true) { stop(start_watching()) }
    write_config(listing(["p"]))
    _ = start_watching()
    release("v2")
    answer(usual_queries + [asked("p=booking", 500, 20)])
    expect has_verdict("v2", :rolled_back, on: 120)
    expect rows() == [
      "/index.php?p=booking | strict | no requests | 20 of 20 | CLEARLY WORSE",
      "/index.php?p=menu | strict | 0 of 40 | 0 of 40 | within its limit",
    ]
  })
}

test "refused HEADs don't stand in for the 404s that the log has lost" with scenarios {
  with_config(listing(["p"]), () => {
    release("v1")
    answer(usual_queries + [("HEAD /index.php", 405, 2)])
    is_upgraded = each(false, true)
    if is_upgraded { scenarios.write_file(state_file, old_refused_heads) }

    var process = start_watching()
    release("v2")
    answer([asked("p=menu", 404, 3)])
    truncate_log()
    answer([("HEAD /index.php?p=menu", 405, 5)])
    relist(edit process, ["p", "lang"])
    answer([asked("p=home", 200, 97)])
    expect has_verdict("v2", :rolled_back, on: 100) and rows() == [menu_is_worse]
  })
}
