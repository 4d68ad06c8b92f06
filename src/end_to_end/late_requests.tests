// Whose a request is, if it's only logged or read after a switch.
import server/scenarios { HostProcess, wait }
import /src/requests { Outcome }
import /src/samples { is_failure, log_line, status_of }
import ./helpers/configs { default_policy }
import ./helpers/files { deploy, live, move_link_away, move_link_back, switched_at }
import ./helpers/logs { answer, append_to_log, break_log, lines_of, mend_log, now, usual }
import ./helpers/phone { FakePhone, Phone }
import ./helpers/reports { has_verdict, row_for }
import ./helpers/scenes { Break, release, restart, with_v1 }

with Phone = FakePhone {}

test "a page that broke while the watcher was stopped is already failing" with scenarios {
  with_v1(default_policy, usual, process => {
    restart(edit process, :stopped, () => {
      answer([("/menu", 500, 20)])
      release("v2")
      answer([("/menu", 500, 5), ("/", 200, 100)])
    })

    expect has_verdict("v2", :approved, on: 100)
    expect row_for("/menu") == "/menu | strict | 20 of 50 | 5 of 5 | already failing, not counted"
  })
}

test "a page whose failures were still in the server's buffer is already failing" with scenarios {
  with_v1(default_policy, usual, _ => {
    buffered = log_line(now(), "GET /menu HTTP/1.1", 500).repeat(20)
    wait(3s)
    release("v2")
    append_to_log(buffered)
    answer([("/menu", 500, 5), ("/", 200, 100)])
    expect has_verdict("v2", :approved, on: 100)
  })
}

test "a release's own failures aren't taken for history, if its link is touched later"
    with scenarios {
  with_v1(default_policy, usual, process => {
    restart(edit process, :stopped, () => {
      release("v2", [("/menu", 500, 20)])

      // This moves the link's change time on, as a chown does.
      move_link_away()
      move_link_back()
    })

    answer([("/menu", 500, 5), ("/", 200, 100)])
    expect live() == "v1"
      and row_for("/menu") == "/menu | strict | 0 of 40 | 5 of 5 | CLEARLY WORSE"
  })
}

// Why the watcher only gets to the trusted release's last requests after the next deployment.
type Delay = no_delay | watcher_down(Break) | server_buffer | log_broken | just_written

// The deployment may take the link away for a while, and the 404s of that while are nobody's.
data Handover { delay: Delay, has_gap: Bool }

type Answers = List<Outcome> where it.size <= 6

fn menu_lines(answers: [Outcome]) -> Text {
  lines_of(answers.map(outcome => (copy "/menu", status_of(outcome), 1)), now())
}

test "the trusted release's requests are its history, however late they're read" (
  handover: Handover,
  last: Answers,
) with scenarios {
  with_v1(default_policy, usual, process => {
    var lines = menu_lines(last)
    if handover.delay is :no_delay {
      append_to_log(lines)
      lines = ""
    }

    wait(3s)
    if handover.has_gap {
      move_link_away()
      wait(1s)
      lines += menu_lines([:missing, :missing])
      wait(3s)
    }

    match handover.delay {
      :no_delay | :just_written => {
        append_to_log(lines)
        deploy("v2")
      }
      :watcher_down(how) => restart(edit process, how, () => {
        append_to_log(lines)
        release("v2")
      })
      :server_buffer => {
        release("v2")
        append_to_log(lines)
      }
      :log_broken => {
        break_log()
        wait(3s)
        append_to_log(lines, "rotated")
        release("v2")
        mend_log()
      }
    }

    wait(3s)
    answer([("/menu", 200, 100)])
    failures = last.count(is_failure)
    expect has_verdict("v2", :approved, on: 100)
    expect row_for("/menu") is some(row)
      and row.starts_with("/menu | strict | {failures} of {40 + last.size} | 0 of 100 | ")
  })
}

test "a bad release's last timeouts don't excuse it when it's deployed again" with scenarios {
  (delay, live_afterward, row) = each(
    (119s, "v1", "/menu | strict | 0 of 40 | 40 of 40 | CLEARLY WORSE"),
    (120s, "v2", "/menu | strict | 2 of 42 | 40 of 40 | already failing, not counted"),
  )
  with_v1(default_policy, usual, _ => {
    release("v2", [("/menu", 504, 3), ("/", 200, 97)])
    expect live() == "v1"
    timed_out = switched_at() + delay
    wait(timed_out - now())
    append_to_log(log_line(timed_out, "GET /menu HTTP/1.1", 504).repeat(2))
    wait(3s)
    release("v2", [("/menu", 504, 40), ("/", 200, 100)])
    expect live() == live_afterward and row_for("/menu") == row
  })
}

// How the trusted release came to be live, or to have its link made again.
type Arrival = rollback | by_hand | while_stopped(Break) | approval | never_left

// What comes between the trusted release's failures and the next deployment.
type Sequel = nothing | relinked | restarted(Break) | read_late | read_after_next_return

table Age   | delay: Duration {
  soon      | 20s
  just_in   | 119s
  just_out  | 120s
  long_past | 125s
}

type Failures = List<(Age, Bool)> where it.size <= 4  // The Bool is true for a 504.

// Returns the second in which the trusted release's link was made.
fn arrive(arrival: Arrival, edit process: HostProcess) -> Moment {
  match arrival {
    :rollback => release("v2", [("/", 504, 100)])
    :approval => {
      release("v2", [("/", 504, 100)])
      release("v3", usual)
    }
    :never_left => release("v1")
    :by_hand => {
      release("v2")
      release("v1")
    }
    :while_stopped(how) => {
      release("v2")
      restart(edit process, how, () => release("v1"))
    }
  }

  switched_at()
}

test "the trusted release has all its failures, but for the 504s just after a return to it" (
  arrival: Arrival,
  failures: Failures,
  sequel: Sequel,
) with scenarios {
  set_time_limit(120s)
  with_v1(default_policy, usual, process => {
    arrived = arrive(arrival, edit process)
    trusted = live()
    if sequel is :relinked { release(trusted) }
    if sequel is :restarted(how) { restart(edit process, how) }

    wait(130s)
    lines = failures
      .map(((age, is_timeout)) => {
        log_line(arrived + age.delay, "GET /menu HTTP/1.1", if is_timeout { 504 } else { 500 })
      })
      .join("")
    if sequel is :read_late | :read_after_next_return { release("v4") }
    if sequel is :read_after_next_return { release(trusted) }
    append_to_log(lines)
    wait(3s)

    release("v5", [("/menu", 200, 100)])
    has_returned = arrival is :rollback | :by_hand | :while_stopped(_)
    kept = failures.count(((age, is_timeout)) => {
      not (has_returned and is_timeout and age.delay < 120s)
    })

    expect row_for("/menu") is some(row)
      and row.starts_with("/menu | strict | {kept} of {40 + kept} | 0 of 100 | ")
  })
}
