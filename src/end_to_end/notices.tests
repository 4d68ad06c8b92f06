// How the notices of endings are delivered, whatever the owner's command does.
import tasks
import server/scenarios { HostProcess, wait }
import ./helpers/configs {
  ConfigFile, bistro_told, both_told, default_policy, reminding_after, site_named,
}
import ./helpers/files { deploy, live, move_link_away, move_link_back, rename }
import ./helpers/logs { answer, crashing_menu, now, usual, visit }
import ./helpers/phone { Conduct, FakePhone, Phone, Told, kinds, messages }
import ./helpers/reports {
  block_report, explanations, has_verdict, headlines, latest_lines, row_for, status_lines,
  waiting_line,
}
import ./helpers/scenes {
  Break, release, restart, restart_with, start_watching, state_file, with_config, with_v1,
}

with Phone = FakePhone {}

test "each ending's explanation is sent, in order" with scenarios {
  with_v1(bistro_told, usual, _ => {
    release("v2", usual)
    release("v3")
    answer(crashing_menu)
    release("v4; touch oops")
    release("v5")
    rename("www/bistro/v2", "www/removed")
    answer([("/", 500, 100)])
    expect kinds(Phone.tries()) == ["approved", "rolled-back", "canceled", "not-rolled-back"]
    expect messages(Phone.received()) == explanations()
    expect waiting_line() is none
  })
}

test "a visitor's method doesn't begin a row, unless it begins with a letter" with scenarios {
  with_v1(bistro_told, usual, _ => {
    release("v2")
    answer([("~!id /menu", 200, 1), ("M-SEARCH /menu", 200, 1)])
    wait(10s)
    expect status_lines().any(line => line.starts_with("?~!id /menu "))
    answer(usual)
    expect has_verdict("v2", :approved, on: 102)
    expect row_for("?~!id /menu") is not none and row_for("M-SEARCH /menu") is not none
    expect not latest_lines().any(line => line.starts_with("~"))
    expect messages(Phone.received()) == explanations()
  })
}

test "a notice that fails is tried at growing intervals, and logged once" with scenarios {
  with_v1(bistro_told, usual, process => {
    Phone.set_conduct(:broken, "bistro")
    release("v2", usual)
    release("v3", usual)
    for _ in 0..31 { wait(1m) }
    tries = Phone.tries()
    expect tries.size == 9 and tries.all(told => told.message == explanations()[0])

    // A notice that's due is sent at the next tick.
    for at, delay in [10s, 20s, 40s, 80s, 160s, 320s, 10m, 10m] {
      expect delay <= tries[at + 1].at - tries[at].at < delay + 1.5s
    }

    expect process.stderr().lines().filter(line => line.contains("deliver"))
      == ["bistro/current: Couldn't deliver a notice (approved): it exited with 1"]
    Phone.set_conduct(:works, "bistro")
    wait(10m)
    expect messages(Phone.received()) == explanations()
  })
}

test "waiting notices outlast a stop or a kill, and are sent once" with scenarios {
  with_v1(bistro_told, usual, process => {
    how = each(Break.all)
    Phone.set_conduct(each(:broken, :hangs), "bistro")
    release("v2", [("/menu", 500, 3)])
    release("v3", usual)
    expect has_verdict("v3", :approved, on: 100) and status_lines().last() == "Notices waiting: 2"
    restart(edit process, how, () => Phone.set_conduct(:works, "bistro"))
    expect kinds(Phone.received()) == ["canceled", "approved"]
    restart(edit process, how)
    expect Phone.received().size == 2 and waiting_line() is none
  })
}

test "waiting notices are dropped once a site has no command" with scenarios {
  with_v1(bistro_told, usual, process => {
    Phone.set_conduct(:broken, "bistro")
    release("v2", usual)
    restart_with(edit process, each(copy default_policy, ConfigFile {
      ..bistro_told,
      sites: [site_named("bistro", notify: [])],
    }))

    expect waiting_line() is none
    release("v3", usual)
    Phone.set_conduct(:works, "bistro")
    restart_with(edit process, bistro_told)
    expect Phone.tries().size == 1
    release("v4")
    answer(crashing_menu)
    expect kinds(Phone.received()) == ["rolled-back"]
  })
}

test "an ending from before the command isn't sent, even if it's explained later" with scenarios {
  with_v1(default_policy, usual, process => {
    blocked = block_report(1, "approved")
    release("v2", usual)
    restart_with(edit process, bistro_told)
    rename(blocked, "www/aside")
    wait(3s)
    release("v3")
    answer(crashing_menu)
    expect headlines().size == 2 and kinds(Phone.tries()) == ["rolled-back"]
  })
}

test "a notice waits for its own explanation, and no other" with scenarios {
  with_v1(bistro_told, usual, process => {
    first_blocked = block_report(1, "canceled")
    second_blocked = block_report(2, "canceled")
    for name in ["v2", "v3", "v4"] { release(name) }
    expect Phone.tries() == []
    rename(first_blocked, "www/aside-1")
    wait(5s)
    restart(edit process, each(Break.all))
    expect Phone.tries().size == 1
    rename(second_blocked, "www/aside-2")
    wait(3s)
    expect messages(Phone.tries()) == explanations()
  })
}

test "a delivery that can't be saved isn't repeated while the watcher runs" with scenarios {
  with_v1(bistro_told, usual, process => {
    Phone.set_conduct(:slow, "bistro")
    release("v2", usual)
    scenarios.set_disk_fault(:full)
    wait(40s)
    scenarios.set_disk_fault(:ok)
    wait(3s)
    restart(edit process, :killed)
    expect kinds(Phone.received()) == ["approved"] and Phone.tries().size == 1
  })
}

test "a command that hangs or fails holds up no verdict, and no other site" with scenarios {
  with_v1(both_told, usual, process => {
    Phone.set_conduct(each(:hangs, :broken), "bistro")
    _ = tasks.map(["bistro", "cafe"], site => {
      for name in ["v2", "v3"] {
        deploy(name, site)
        wait(3s)
      }

      visit("/menu", 500, 100, site)
    })

    wait(3s)
    for site in ["bistro", "cafe"] { expect live(site) == "v1" and headlines(site).size == 2 }
    expect kinds(Phone.received(), "cafe") == ["canceled", "rolled-back"]
    expect kinds(Phone.tries()) == ["canceled"]
    process.signal(:term)
    expect process.wait_for_exit(1s) == 0
    wait(2h)
    expect kinds(Phone.received()) == [] and waiting_line() == "Notices waiting: 2"
  })
}

// The last version without notices saved this, after it had approved v2 on the usual traffic.
const old_approved: [u8] = embed "../old_states/approved.bin"

test "a site with an older state gets no notice until its next probation" with scenarios {
  with_config(bistro_told, () => {
    release("v2", [("/", 200, 1)])
    scenarios.write_file(state_file, old_approved)
    _ = start_watching()
    wait(2m)
    expect Phone.tries() == [] and status_lines() == ["bistro/current: v2 is live and trusted."]
    release("v3")
    answer(crashing_menu)
    expect live() == "v2" and kinds(Phone.received()) == ["rolled-back"]
  })
}

type Incident =
  | good_release
  | crashing_release
  | quiet_release
  | link_outage
  | command(Conduct)
  | restart(Break)

type Incidents = List<Incident> where it.size <= 7

fn is_ending(told: Told) -> Bool { told.kind is "approved" | "rolled-back" | "canceled" }

// A notice may be repeated if it arrives so shortly before a restart that it can't be recorded.
fn restart_noting(edit process: HostProcess, how: Break, edit unrecorded: List<Told>) {
  stopped_at = now()
  restart(edit process, how, () => {
    if Phone.received().last() is some(told) and stopped_at - told.at < 200ms {
      unrecorded.push(told)
    }
  })
}

fn received_once(unrecorded: [Told]) -> List<Told> {
  var once = List<Told>()
  for told in Phone.received() {
    if once.last() is some(last) and unrecorded.has(last) and last.message == told.message {
      _ = once.pop()
    }

    once.push(told)
  }

  once
}

test "whatever the command does, the verdicts are the same and each is told once" (
  incidents: Incidents,
) with scenarios {
  set_time_limit(120s)
  with_v1(reminding_after(1), usual, process => {
    var endings = List<Text>(), unrecorded = List<Told>(), is_open = false
    for number, incident in incidents {
      if incident is :good_release | :crashing_release | :quiet_release {
        if is_open { endings.push("canceled") }
        is_open = incident is :quiet_release
        release("r{number}")
      }

      match incident {
        :good_release => {
          answer(usual)
          endings.push("approved")
        }
        :crashing_release => {
          answer([("/menu", 500, 100)])
          endings.push("rolled-back")
        }
        :quiet_release => answer([("/menu", 500, 3)])
        :link_outage => {
          move_link_away()
          wait(65s)
          move_link_back()
          wait(3s)
        }
        :command(conduct) => Phone.set_conduct(conduct, "bistro")
        :restart(how) => restart_noting(edit process, how, edit unrecorded)
      }

      expect headlines().size == endings.size
    }

    Phone.set_conduct(:works, "bistro")
    restart_noting(edit process, :killed, edit unrecorded)
    received = received_once(unrecorded)
    sent = received.filter(is_ending)
    expect kinds(sent) == endings and messages(sent) == explanations()
    expect waiting_line() is none
    for probation in received.split_where(is_ending) {
      for kind in ["warning", "reminder"] { expect probation.count(told => told.kind == kind) <= 1 }
    }
  })
}
