// The warning and the reminder about a probation that's still open.
import server/scenarios { run_command, wait }
import ./helpers/configs { bistro_told, reminding_after, write_config }
import ./helpers/files { live }
import ./helpers/logs { answer, usual }
import ./helpers/phone { FakePhone, Phone, Told, kinds }
import ./helpers/reports { headlines, latest_lines, status_lines, waiting_line }
import ./helpers/scenes { Break, release, restart, watch_command, with_v1 }

with Phone = FakePhone {}

// Returns the evidence that `status` shows for a probation.
fn status_evidence() -> Text {
  lines = status_lines()[1..].filter(line => not line.starts_with("Latest report: "))
  lines.join("\n") + "\n"
}

const v2_warning =
  "Warning: v2 looks clearly worse than v1, but has had too few requests for a verdict."

test "a release that's clearly worse on too few requests gets one warning" with scenarios {
  with_v1(bistro_told, usual, process => {
    release("v2", [("/menu", 500, 2)])
    expect Phone.tries() == []
    answer([("/menu", 500, 1)])
    expect Phone.received() is [Told { kind: "warning", message, .. }]
      and message == "{v2_warning}\n{status_evidence()}"
      and message.contains("Requests counted: 3 (100 required).")
      and message.contains("/menu  strict  0 of 40        3 of 3      CLEARLY WORSE")
    expect live() == "v2" and headlines() == []

    restart(edit process, each(Break.all))
    answer([("/menu", 500, 5)])
    answer([("/", 200, 92)])
    expect live() == "v1" and kinds(Phone.tries()) == ["warning", "rolled-back"]
  })
}

test "a warning is for new failures, even thinly spread, and isn't a verdict" with scenarios {
  with_v1(bistro_told, usual, _ => {
    answer([("/gallery", 500, 20)])
    release("v2", [("/gallery", 500, 30), ("/wp-login.php", 404, 30)])
    expect Phone.tries() == []
    answer(["/a", "/b", "/c", "/d", "/e"].map(path => (copy path, 500, 1)))
    expect Phone.received() is [Told { kind: "warning", message, .. }]
      and message.contains("New failures across the site: 5, which reaches the ordinary limit.")
    answer(usual + [("/", 200, 395)])
    expect latest_lines().has("Requests counted: 500 (100 required).")
    expect kinds(Phone.tries()) == ["warning", "approved"]
  })
}

test "each probation has its own warning, after the ending of the one before" with scenarios {
  with_v1(bistro_told, usual, process => {
    release("v2", [("/menu", 500, 3)])
    restart(edit process, :stopped, () => {
      release("v2")
      answer([("/menu", 500, 3)])
    })

    expect kinds(Phone.tries()) == ["warning", "canceled", "warning"]
  })
}

test "a warning that's waiting outlasts a kill, but not its probation" with scenarios {
  (has_ended, expected) = each((false, "warning"), (true, "canceled"))
  with_v1(bistro_told, usual, process => {
    Phone.set_conduct(:broken, "bistro")
    release("v2", [("/menu", 500, 3)])
    answer([("/menu", 200, 40)])
    expect waiting_line() == "Notices waiting: 1"
    restart(edit process, :killed, () => {
      if has_ended { release("v3") }
      Phone.set_conduct(:works, "bistro")
    })

    expect kinds(Phone.received()) == [expected]
  })
}

test "a warning that's dropped while its command runs takes no other notice with it"
    with scenarios {
  with_v1(bistro_told, usual, _ => {
    Phone.set_conduct(each(:slow, :hangs), "bistro")
    release("v2", [("/menu", 500, 3)])
    answer([("/", 200, 97)])
    expect live() == "v1" and headlines().size == 1 and waiting_line() == "Notices waiting: 1"
    expect kinds(Phone.tries()) == ["warning"]
    wait(27s)
    expect kinds(Phone.tries()) == ["warning", "rolled-back"]
  })
}

test "a probation that stays open gets one reminder, even after a stop" with scenarios {
  with_v1(reminding_after(1), usual, process => {
    release("v2", [("/", 200, 10)])
    wait(52s)
    expect Phone.tries() == []
    wait(10s)
    still_waiting = "Still waiting: v2 is on probation, and is compared with v1."
    expect Phone.received() is [Told { kind: "reminder", message, .. }]
      and message == "{still_waiting}\n{status_evidence()}"
      and message.contains("Requests counted: 10 (100 required).")

    release("v2")
    restart(edit process, each(Break.all), () => wait(65s))
    expect kinds(Phone.received()) == ["reminder", "canceled", "reminder"]
    restart(edit process, each(Break.all))
    wait(2m)
    expect Phone.tries().size == 3

    write_config(reminding_after(0))
    expect run_command(watch_command).exit_code == 2
  })
}

test "there's no reminder of a probation that has ended" with scenarios {
  is_watching = each(false, true)
  with_v1(reminding_after(1), usual, process => {
    Phone.set_conduct(:broken, "bistro")
    release("v2")
    if is_watching { wait(2m) }
    restart(edit process, :stopped, () => {
      wait(2m)
      answer(usual)
      Phone.set_conduct(:works, "bistro")
    })

    wait(2m)
    expect kinds(Phone.tries()).has("reminder") == is_watching
    expect kinds(Phone.received()) == ["approved"]
  })
}
