// Tests of the commands, on a simulated machine. What `watch` does is tested in end_to_end/, with a
// file for each subject. The scripts in test/ use a real machine.
import exec { Script }
import server/scenarios { CommandResult, run_command, wait }
import ./end_to_end/helpers/configs { ConfigFile, both_on_20, both_told, site_named }
import ./end_to_end/helpers/files { deploy }
import ./end_to_end/helpers/logs { good_menu, visit }
import ./end_to_end/helpers/phone { Conduct, FakePhone, Phone, Told }
import ./end_to_end/helpers/reports { status_lines, v2_rolled_back }
import ./end_to_end/helpers/scenes { release, start_watching, watch_command, with_config, with_v1 }

with Phone = FakePhone {}

test "a second watcher, a wrong link and a wrong config are refused" with scenarios {
  with_v1(both_on_20, good_menu, _ => {
    expect run_command(watch_command) == CommandResult {
      exit_code: 1,
      stderr: "probation: bistro/current: it's already being watched\n",
    }

    scenarios.write_file("sites.json", `{"sites": [{"link": "bistro/v1", "log": "bistro.log"}]}`)
    expect run_command(watch_command) == CommandResult {
      exit_code: 1,
      stderr: "probation: bistro/v1: there's no symbolic link of that name\n",
    }

    for config in [
      `{"sites": []}`,
      `{"sites": [{"link": "../current", "log": "x"}]}`,
      `{"sites": [{"link": "/www/current", "log": "x"}]}`,
      `{"sites": [{"link": "current", "log": "x", "policy": {"required": 5}}]}`,
    ] {
      scenarios.write_file("sites.json", config)
      expect run_command(watch_command).exit_code == 2
    }
  })
}

test "status shows how each site stands" with scenarios {
  with_config(both_on_20, () => {
    for site in ["bistro", "cafe"] {
      deploy("v1", site)
      visit("/menu", 200, 30, site)
    }

    expect status_lines()[0] == "bistro/current: It has never been watched."
    _ = start_watching()
    release("v2", [("/menu", 500, 20)])
    expect status_lines() == [
      "bistro/current: v1 is live and trusted.",
      "Latest report: {v2_rolled_back}",
      "cafe/current: v1 is live and trusted.",
    ]

    release("v3", [("/menu", 200, 7)])
    wait(10s)
    expect status_lines()[..2] == [
      "bistro/current: v3 is on probation, and is compared with v1.",
      "Requests counted: 7 (20 required).",
    ]
  })
}

const test_notify_command = "test-notify --root www --config sites.json"

test "test-notify tries each site's command, and says how it went" with scenarios {
  listed = ConfigFile {
    notify: ["tell", "--to", "$USER; me"],
    sites: [
      site_named("bistro"),
      site_named("cafe", notify: []),
      site_named("deli", notify: ["nowhere"]),
      site_named("pub", notify: ["true"]),
    ],
  }

  with_config(listed, () => {
    Exec.register("nowhere", Script { runnable: false })
    Exec.register("true", Script {})
    expect run_command(test_notify_command) == CommandResult {
      exit_code: 1,
      stdout: """
        bistro/current: delivered
        cafe/current: no command
        deli/current: failed: "nowhere": it can't be run
        pub/current: delivered

        """,
    }

    expect Exec.calls.has(["tell", "--to", "$USER; me"])
    expect Phone.received() is [Told { site: "bistro/current", kind: "test", message, .. }]
      and message == "Test notice."
  })
}

test "test-notify only succeeds if every command does" with scenarios {
  (conduct, exit_code, outcome) = each(
    (Conduct.slow, 0, "delivered"),
    (Conduct.broken, 1, "failed: it exited with 1"),
    (Conduct.hangs, 1, "failed: \"tell\": it timed out"),
  )
  with_config(both_told, () => {
    Phone.set_conduct(conduct, "bistro")
    stdout = "bistro/current: {outcome}\ncafe/current: delivered\n"
    expect run_command(test_notify_command) == CommandResult { exit_code, stdout }
  })
}
