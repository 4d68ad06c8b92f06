// The notices that the watcher can't do its work, and that it's working again.
import server/scenarios { HostProcess, wait }
import ./helpers/configs { bistro_told }
import ./helpers/files { deploy, move_link_away, move_link_back, rename }
import ./helpers/logs { answer, break_log, mend_log, usual, visit }
import ./helpers/phone { Conduct, FakePhone, Phone, Told, kinds, messages }
import ./helpers/reports { has_verdict, waiting_line }
import ./helpers/scenes { Break, release, restart, with_v1 }

with Phone = FakePhone {}

const no_link = "there's no symbolic link of that name"
const no_log = `"./bistro.log": no such file or folder`

fn times_logged(process: HostProcess, problem: Str) -> Int {
  process.stderr().lines().count(line => line == "bistro/current: Will keep trying: {problem}")
}

test "a minute of trouble is told once, and so is its end" with scenarios {
  with_v1(bistro_told, usual, _ => {
    move_link_away()
    wait(30s)
    release("v1")
    move_link_away()
    wait(59s)
    expect Phone.tries() == []
    wait(3s)
    expect kinds(Phone.received()) == ["trouble"]
    wait(68s)
    release("v1")
    wait(2m)
    expect kinds(Phone.tries()) == ["trouble", "recovered"]
    expect messages(Phone.received()) == [no_link, "Working again."]
  })
}

test "trouble is told even if nothing can be saved" with scenarios {
  is_folder_away = each(false, true)
  with_v1(bistro_told, usual, _ => {
    if is_folder_away {
      rename("www/bistro", "www/aside")
    } else {
      visit("/", 200, 1)
      scenarios.set_disk_fault(:full)
    }

    wait(3m)
    expect kinds(Phone.received()) == ["trouble"]
    if is_folder_away { rename("www/aside", "www/bistro") } else { scenarios.set_disk_fault(:ok) }
    wait(3s)
    expect kinds(Phone.tries()) == ["trouble", "recovered"]
  })
}

test "the end of trouble is only told if its start was delivered" with scenarios {
  conduct: Conduct = each(:broken, :hangs, :slow)
  expected: List<Text> = if conduct is :slow { ["trouble", "recovered"] } else { [] }
  with_v1(bistro_told, usual, _ => {
    Phone.set_conduct(conduct, "bistro")
    break_log()
    wait(65s)
    expect kinds(Phone.tries()) == ["trouble"] and waiting_line() == "Notices waiting: 1"
    Phone.set_conduct(:works, "bistro")
    mend_log()
    wait(2m)
    expect kinds(Phone.received()) == expected
    expect waiting_line() is none
  })
}

test "trouble and its end don't outlast a stop or a kill" with scenarios {
  is_trouble_delivered = each(false, true)
  with_v1(bistro_told, usual, process => {
    if not is_trouble_delivered { Phone.set_conduct(:broken, "bistro") }
    move_link_away()
    wait(65s)
    Phone.set_conduct(:broken, "bistro")
    if is_trouble_delivered { release("v1") }
    expect waiting_line() == "Notices waiting: 1"
    tries = Phone.tries().size
    restart(edit process, each(Break.all), () => {
      expect waiting_line() is none
      release("v1")
    })

    wait(2m)
    expect Phone.tries().size == tries and waiting_line() is none
  })
}

test "a log that's removed is logged once, and told after a minute, as is its return"
    with scenarios {
  with_v1(bistro_told, usual, process => {
    scenarios.remove_file("bistro.log")
    release("v2")
    wait(55s)
    expect times_logged(process, no_log) == 1 and Phone.tries() == []
    wait(12s)
    expect Phone.received() is [Told { kind: "trouble", message, .. }] and message == no_log
    answer(usual)
    expect has_verdict("v2", :approved, on: 100) and times_logged(process, no_log) == 1
    expect kinds(Phone.received()).sorted() == ["approved", "recovered", "trouble"]
  })
}

test "the verdict on a moved log's lines doesn't wait for a new log" with scenarios {
  with_v1(bistro_told, usual, process => {
    rename("bistro.log", "moved.log")
    wait(3s)

    // The switch has to be marked at once, or these would be from before the mark.
    deploy("v2")
    wait(10ms)
    visit("/menu", 500, 100, "moved")
    wait(3s)
    expect has_verdict("v2", :rolled_back, on: 100) and times_logged(process, no_log) == 1
  })
}

type Loss = removed | moved | still_written
type Distraction = nothing | deployment | link_away | disk_full

data Outage { loss: Loss, meanwhile: Distraction, is_long: Bool }

type Outages = List<Outage> where it.size <= 3

test "each loss of the log is logged once, and a long one is told, whatever else happens" (
  outages: Outages,
) with scenarios {
  set_time_limit(120s)
  with_v1(bistro_told, usual, process => {
    var expected = List<Text>()
    for number, outage in outages {
      match outage.meanwhile {
        :nothing => {}
        :deployment => deploy("r{number}")
        :link_away => move_link_away()
        :disk_full => visit("/", 200, 1)
      }

      if outage.loss is :removed {
        scenarios.remove_file("bistro.log")
      } else {
        rename("bistro.log", "moved-{number}.log")
      }

      if outage.meanwhile is :disk_full { scenarios.set_disk_fault(:full) }
      is_written = outage.loss is :still_written and outage.meanwhile is not :disk_full
      for _ in 0..if outage.is_long { 130 } else { 30 } {
        if is_written { visit("/robots.txt", 404, 1, "moved-{number}") }
        wait(500ms)
      }

      expect times_logged(process, no_log) == number + 1
      scenarios.set_disk_fault(:ok)
      if outage.meanwhile is :link_away { move_link_back() }
      wait(3s)
      if outage.is_long { expected.push("trouble") }
      expect kinds(Phone.received()).filter(kind => kind != "canceled") == expected

      scenarios.write_file("bistro.log", "")
      wait(3s)
      if outage.is_long { expected.push("recovered") }
      expect kinds(Phone.received()).filter(kind => kind != "canceled") == expected
      expect times_logged(process, no_log) == number + 1
    }
  })
}
