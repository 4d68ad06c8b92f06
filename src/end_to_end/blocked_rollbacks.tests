// Rollbacks that can't be made, or that have to wait.
import server/scenarios { wait }
import ./helpers/configs { bistro_told, both_on_20, default_policy }
import ./helpers/files { chmod, deploy, live, make_folder, make_link, rename }
import ./helpers/logs { answer, good_menu, usual, visit }
import ./helpers/phone { FakePhone, Phone, Told }
import ./helpers/reports {
  block_report, explanations, headlines, latest_lines, status_lines, v2_rolled_back,
}
import ./helpers/scenes { Break, release, restart, with_v1 }

with Phone = FakePhone {}

test "a bad release stays if the earlier one has been removed" with scenarios {
  with_v1(both_on_20, good_menu, _ => {
    rename("www/bistro/v1", "www/bistro/removed")
    release("v2", [("/menu", 500, 20)])
    expect live() == "v2"
    expect headlines() == ["NOT rolled back: v2 is clearly worse than v1, but that folder is gone."]
  })
}

// Leaves a link in place of v1's folder, or with no target, an empty folder.
fn replace_v1(target: Str?) {
  rename("www/bistro/v1", "www/removed")
  if target is some(text) { make_link(text, "www/bistro/v1") } else { make_folder("www/bistro/v1") }
}

test "a bad release stays if the earlier one is empty, or would be a loop" with scenarios {
  with_v1(default_policy, usual, _ => {
    release("v2")
    replace_v1(each(none, "current", "v1"))
    answer([("/", 500, 100)])
    expect headlines() == ["NOT rolled back: v2 is clearly worse than v1, but that folder is gone."]
    expect live() == "v2" and status_lines()[0] == "bistro/current: v2 is live and trusted."
  })
}

test "a link to a folder with only a hidden file is rolled back to" with scenarios {
  with_v1(default_policy, usual, _ => {
    release("v2")
    scenarios.write_file("www/bistro/other/.htaccess", "")
    replace_v1("other")
    answer([("/", 500, 100)])
    expect headlines() == ["Rolled back: v2 was clearly worse than v1, which is live again."]
    expect live() == "v1"
  })
}

test "a rollback that can't make its link waits, until a deployment overtakes it" with scenarios {
  with_v1(bistro_told, usual, _ => {
    release("v2")
    chmod("www/bistro", 0o555)
    answer([("/menu", 500, 100)])
    expect live() == "v2" and headlines() == [] and Phone.tries() == []
    expect status_lines()[0]
      == "bistro/current: v2 is clearly worse than v1, and is yet to be rolled back."

    // The folder is only writable for an instant, between two of the watcher's tries.
    chmod("www/bistro", 0o755)
    deploy("v3")
    chmod("www/bistro", 0o555)
    wait(3s)
    expect live() == "v3"
    expect headlines()
      == ["Overtaken: v2 was clearly worse than v1, and v3 has since been deployed."]
    expect latest_lines().has("Requests counted: 100 (100 required).")
    expect Phone.tries() is [Told { kind: "overtaken", message, .. }]
      and message == explanations()[0]
    expect status_lines()[0] == "bistro/current: v3 is on probation, and is compared with v1."
  })
}

test "a rollback that meets a failing disk is finished once the disk recovers" with scenarios {
  with_v1(both_on_20, good_menu, _ => {
    release("v2", [("/menu", 500, 19)])
    visit("/menu", 500, 1)
    scenarios.set_disk_fault(each(:full, :error, :error_after(each(0..9))))
    wait(5s)
    expect live() is "v1" | "v2"
    scenarios.set_disk_fault(:ok)
    wait(5s)
    expect live() == "v1" and headlines() == [v2_rolled_back]
  })
}

test "an explanation that can't be written is kept, through a restart, until it can"
    with scenarios {
  with_v1(both_on_20, good_menu, process => {
    file = block_report(1, "rolled-back")
    release("v2", [("/menu", 500, 20)])

    // While it's retrying, the watcher takes up to a tick to notice a switch and mark the log.
    release("v3")
    answer([("/menu", 200, 20)])
    restart(edit process, each(Break.all))
    rename(file, "www/aside")
    wait(3s)
    expect headlines() == [v2_rolled_back, "Approved: v3 wasn't clearly worse than v1."]
  })
}
