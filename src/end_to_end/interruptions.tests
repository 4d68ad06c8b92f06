// A deployment, a kill or a power cut before each of the file operations that end a probation.
import sim
import server/scenarios { HostProcess, main_host, wait }
import ./helpers/configs { bistro_on_20, bistro_told }
import ./helpers/files { deploy, live, rename }
import ./helpers/logs { good_menu, usual, visit }
import ./helpers/phone { FakePhone, Phone }
import ./helpers/reports { explanations, headlines, v2_rolled_back, waiting_line }
import ./helpers/scenes { release, start_watching, with_v1 }

with Phone = FakePhone {}

// This is more file operations than the watcher makes between reading the last request and
// finishing its report.
const operations = 150

// Pauses the watcher before one of its next file operations, to run `interrupt`.
fn interrupt_at(operation: Int, interrupt: concurrent fn()) {
  (_, interrupted) = sim.pause_at_file_operation(operation, 1m, () => wait(20s), _ => interrupt())
  expect interrupted is not none
}

// Tries `interrupt` at each point of the ending that's about to be reported.
fn interrupt_ending(report: Str, interrupt: concurrent fn()) {
  operation = each(1..=operations)
  interrupt_at(operation, () => {
    if operation == operations { expect headlines() == [report] }
    interrupt()
  })
}

fn crash(process: HostProcess, cuts_power: Bool) {
  if cuts_power { main_host().power_loss() } else { process.signal(:kill) }
}

fn earn_verdict(status: Int) {
  release("v2", [("/menu", status, 19)])
  visit("/menu", status, 1)
}

test "a deployment at any point in a rollback stays live" with scenarios {
  set_time_limit(120s)
  with_v1(bistro_on_20, good_menu, _ => {
    earn_verdict(500)
    interrupt_ending(v2_rolled_back, () => deploy("v3"))
    expect live() == "v3"
    expect headlines() is [only]
      and [
        "Canceled: the link was switched to v3 while v2 was on probation.",
        "Overtaken: v2 was clearly worse than v1, and v3 has since been deployed.",
        v2_rolled_back,
      ].has(only)

    // The newer release is on probation in its turn.
    visit("/menu", 500, 20)
    wait(3s)
    expect live() == "v1" and headlines().size == 2
  })
}

test "a crash at any point in a rollback leaves a live link, and then one explanation"
    with scenarios {
  set_time_limit(120s)
  with_v1(bistro_on_20, good_menu, process => {
    cuts_power = each(false, true)
    earn_verdict(500)
    interrupt_ending(v2_rolled_back, () => crash(process, cuts_power))
    expect live() is "v1" | "v2"
    _ = start_watching()
    visit("/menu", 500, 100)
    wait(3s)
    expect live() == "v1" and headlines() == [v2_rolled_back]
  })
}

// The restart is on the next day, so a report that was made twice would have two names.
fn crash_while_ending(end: fn(), report: Str, live_afterward: Str) {
  with_v1(bistro_on_20, good_menu, process => {
    cuts_power = each(false, true)
    end()
    interrupt_ending(report, () => crash(process, cuts_power))
    wait(24h)
    _ = start_watching()
    expect live() == live_afterward and headlines() == [report]
  })
}

test "a crash at any point in an approval ends in one explanation" with scenarios {
  set_time_limit(120s)
  crash_while_ending(() => earn_verdict(200), "Approved: v2 wasn't clearly worse than v1.", "v2")
}

test "a crash at any point in a cancellation ends in one explanation" with scenarios {
  set_time_limit(120s)
  report = "Canceled: the link was switched to v3 while v2 was on probation."
  crash_while_ending(() => {
    release("v2", [("/menu", 500, 19)])
    deploy("v3")
  }, report, "v3")
}

test "a crash at any point in giving up a rollback ends in one explanation" with scenarios {
  set_time_limit(120s)
  report = "NOT rolled back: v2 is clearly worse than v1, but that folder is gone."
  crash_while_ending(() => {
    rename("www/bistro/v1", "www/bistro/removed")
    earn_verdict(500)
  }, report, "v2")
}

test "a crash at any point in an ending doesn't lose its notice" with scenarios {
  set_time_limit(120s)
  with_v1(bistro_told, usual, process => {
    cuts_power = each(false, true)
    operation = each(1..=operations + 50)
    release("v2", [("/", 200, 99)])
    visit("/menu", 200, 1)
    interrupt_at(operation, () => {
      if operation == operations + 50 { expect Phone.received().size == 1 }
      crash(process, cuts_power)
    })

    was_recorded = Phone.received().size == 1 and waiting_line() is none
    _ = start_watching()
    expect explanations() is [only] and Phone.received().last()?.message == only
    expect Phone.tries().size <= if was_recorded { 1 } else { 2 }
    if operation == operations + 50 { expect was_recorded }
  })
}
