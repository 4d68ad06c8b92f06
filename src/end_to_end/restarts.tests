// What outlasts a stop or a kill, and what happens if the saved state doesn't.
import time
import unix
import server/scenarios { CommandResult, run_command, wait }
import ./helpers/configs { bistro_told, both_on_20 }
import ./helpers/files { live }
import ./helpers/logs { answer, good_menu, now, usual, visit }
import ./helpers/phone { FakePhone, Phone }
import ./helpers/reports { explanations, has_verdict, headlines, status_lines, v2_rolled_back }
import ./helpers/scenes { Break, release, restart, start_watching, state_file, stop, with_v1 }

with Phone = FakePhone {}

test "a probation goes on after a restart, and no request is counted twice" with scenarios {
  with_v1(both_on_20, good_menu, process => {
    release("v2", [("/menu", 500, 15)])
    wait(each(0s, 20s))
    restart(edit process, each(Break.all), () => visit("/menu", 500, 4))
    expect live() == "v2"
    visit("/menu", 500, 1)
    wait(3s)
    expect live() == "v1" and headlines() == [v2_rolled_back]
  })
}

test "a switch while the watcher is stopped is judged by the times in the log" with scenarios {
  with_v1(both_on_20, good_menu, process => {
    restart(edit process, :stopped, () => {
      visit("/menu", 200, 100)
      release("v2")
      visit("/menu", 500, 20)
    })

    expect live() == "v1" and headlines() == [v2_rolled_back]
  })
}

test "SIGHUP and SIGINT stop the watcher, which saves its counts" with scenarios {
  with_v1(bistro_told, usual, process => {
    release("v2")
    for (signal, counted) in [(unix.SignalKind.hup, 30), (unix.SignalKind.int, 60)] {
      answer([("/", 200, 30)])
      process.signal(signal)
      expect process.wait_for_exit(1m) == 0
      expect status_lines()[1] == "Requests counted: {counted} (100 required)."
      process = start_watching()
    }

    answer([("/menu", 200, 40)])
    expect has_verdict("v2", :approved, on: 100)
  })
}

test "starting afresh doesn't overwrite an explanation, or hide the newest" with scenarios {
  with_v1(both_on_20, good_menu, process => {
    release("v2", [("/menu", 500, 20)])
    restart(edit process, :stopped, () => scenarios.remove_file(state_file))
    visit("/menu", 200, 30)
    wait(1s)
    release("v3", [("/menu", 500, 20)])
    v3_rolled_back = "Rolled back: v3 was clearly worse than v1, which is live again."
    expect headlines() == [v2_rolled_back, v3_rolled_back]
    expect status_lines()[1] == "Latest report: {v3_rolled_back}"
  })
}

test "a damaged state is refused and left alone, and removing it starts afresh" with scenarios {
  with_v1(bistro_told, usual, process => {
    release("v2")
    answer(usual)
    expect has_verdict("v2", :approved, on: 100)
    stop(process)
    scenarios.write_file(state_file, "junk")
    advice = "Remove it to start afresh with the live release"
    stderr = "probation: bistro/current: \"{state_file}\" is damaged. {advice}\n"
    for command in ["watch", "status"] {
      expect run_command("{command} --root www --config sites.json")
        == CommandResult { exit_code: 1, stderr }
      expect scenarios.read_file(state_file) == "junk"
    }

    scenarios.remove_file(state_file)
    _ = start_watching()
    answer(usual)
    release("v3")
    answer([("/menu", 500, 100)])
    expect live() == "v2" and has_verdict("v3", :rolled_back, on: 100)
    expect scenarios.read_file(
      "www/bistro/current.probation/0002-{time.date(now())}-rolled-back.txt"
    ) == explanations()[1]
  })
}
