// A log that's rotated, trimmed or unreadable.
import server/scenarios { wait }
import /src/samples { log_line }
import ./helpers/configs { both_on_20, default_policy }
import ./helpers/files { deploy, live, rename }
import ./helpers/logs {
  answer, append_to_log, break_log, good_menu, mend_log, now, truncate_log, usual, visit,
}
import ./helpers/phone { FakePhone, Phone }
import ./helpers/reports { has_verdict, headlines, row_for, status_lines, v2_rolled_back }
import ./helpers/scenes { release, restart, start_watching, with_config, with_v1 }

with Phone = FakePhone {}

test "a log that's missing or unreadable is reported once" with scenarios {
  with_config(both_on_20, () => {
    for site in ["bistro", "cafe"] { deploy("v1", site) }
    answer(good_menu)
    process = start_watching()
    wait(5s)
    scenarios.write_file("cafe.log", "not a request\nnor this\n")
    wait(5s)
    expect process.stderr().lines().filter(line => line.starts_with("cafe")) == [
      "cafe/current: Watching. The trusted release is v1.",
      "cafe/current: Will keep trying: \"./cafe.log\": no such file or folder",
      "cafe/current: Skipping the lines of its log that aren't in the Common or Combined format.",
      "cafe/current: Working again.",
    ]
  })
}

test "a log that can't be read doesn't hold up a rollback's explanation" with scenarios {
  with_v1(both_on_20, good_menu, _ => {
    release("v2", [("/menu", 500, 19)])
    visit("/menu", 500, 1)
    break_log()
    wait(3s)
    expect live() == "v1" and headlines() == [v2_rolled_back]
  })
}

test "a switch while the log can't be read is judged by the times in the log" with scenarios {
  with_v1(both_on_20, good_menu, _ => {
    release("v2", [("/menu", 500, 19)])
    break_log()
    deploy("v3")
    visit("/menu", 500, 20, "rotated")  // These are in the second of the switch, so may be v2's.
    wait(3s)
    expect headlines() == ["Canceled: the link was switched to v3 while v2 was on probation."]
    mend_log()
    visit("/menu", 500, 19)
    wait(3s)
    expect live() == "v3"
    visit("/menu", 500, 1)
    wait(3s)
    expect live() == "v1"
  })
}

test "a log that's trimmed to its last lines isn't counted again" with scenarios {
  with_v1(both_on_20, good_menu, _ => {
    release("v2", [("/menu", 200, 8)])
    visit("/menu", 200, 8)
    wait(3s)
    log = scenarios.read_file("bistro.log") else panic("it has been written")
    scenarios.write_file("bistro.log", log.lines().last_items(12).join("\n") + "\n")
    wait(3s)
    visit("/menu", 200, 3)
    wait(3s)
    expect headlines() == []
    visit("/menu", 200, 1)
    wait(3s)
    expect headlines() == ["Approved: v2 wasn't clearly worse than v1."]
  })
}

test "a log that's replaced by its last lines isn't taken for a rotation" with scenarios {
  with_v1(default_policy, usual, _ => {
    release("v2")
    answer([("/", 200, 60)])
    log = scenarios.read_file("bistro.log") else panic("it has been written")
    scenarios.write_file("trimmed.log", log.lines().last_items(80).join("\n") + "\n")
    rename("trimmed.log", "bistro.log")
    wait(3s)
    answer([("/", 200, 20)])
    wait(10s)
    expect headlines() == [] and status_lines()[1] == "Requests counted: 80 (100 required)."
    answer([("/menu", 200, 20)])
    expect has_verdict("v2", :approved, on: 100)
  })
}

const menu_timed_out = "/menu | strict | 0 of 40 | 20 of 20 | CLEARLY WORSE"

fn menu_timeouts(began: Moment) -> Text { log_line(began, "GET /menu HTTP/1.1", 504).repeat(20) }

// Release v2 answers ten requests when it has been live for ten seconds. Returns their time.
fn ten_requests_for_v2() -> Moment {
  deploy("v2")
  wait(10s)
  at = now()
  answer([("/", 200, 10)])
  at
}

test "a rotation doesn't lose the slow requests that the new log begins with" with scenarios {
  with_v1(default_policy, usual, process => {
    latest = ten_requests_for_v2()
    if each(false, true) { restart(edit process) }

    if each(false, true) { rename("bistro.log", "moved.log") } else { truncate_log() }
    wait(3s)
    append_to_log(menu_timeouts(latest - 5s))
    wait(3s)
    answer([("/", 200, 490)])
    expect has_verdict("v2", :rolled_back, on: 520) and row_for("/menu") == menu_timed_out
  })
}

test "a rotation doesn't lose the slow requests that reach the moved file" with scenarios {
  with_v1(default_policy, usual, _ => {
    latest = ten_requests_for_v2()
    rename("bistro.log", "moved.log")
    answer([("/", 200, 1)])
    wait(each(0s, 116s))
    append_to_log(menu_timeouts(latest - 5s), "moved")
    wait(12s)
    expect status_lines()[1] == "Requests counted: 31 (100 required)."
    answer([("/", 200, 489)])
    expect has_verdict("v2", :rolled_back, on: 520) and row_for("/menu") == menu_timed_out
  })
}
