// How a release comes to be approved, rolled back or canceled.
import tasks
import server/scenarios { wait }
import ./helpers/configs { LimitSettings, PolicySettings, bistro_with, both_on_20, default_policy }
import ./helpers/files { deploy, live }
import ./helpers/logs { Run, answer, good_menu, usual, visit }
import ./helpers/phone { FakePhone, Phone }
import ./helpers/reports { has_verdict, headlines, latest_lines, row_for, rows, v2_rolled_back }
import ./helpers/scenes { release, restart_with, with_v1 }

with Phone = FakePhone {}

test "a good release is approved, and is what a bad one is rolled back to" with scenarios {
  with_v1(both_on_20, good_menu, _ => {
    release("v2", [("/menu", 200, 20)])
    release("v3", [("/menu", 500, 20)])
    expect live() == "v2"
    expect headlines() == [
      "Approved: v2 wasn't clearly worse than v1.",
      "Rolled back: v3 was clearly worse than v2, which is live again.",
    ]
  })
}

test "the verdict waits for the required requests, however long that takes" with scenarios {
  with_v1(both_on_20, good_menu, _ => {
    release("v2", [("/menu", 404, 19)])
    wait(2m)
    expect live() == "v2" and headlines() == []
    visit("/menu", 404, 1)
    wait(3s)
    expect live() == "v1" and headlines() == [v2_rolled_back]
  })
}

test "a newer deployment cancels the verdict, and starts from nothing" with scenarios {
  with_v1(both_on_20, good_menu, _ => {
    release("v2", [("/menu", 500, 19)])
    release("v3", [("/menu", 500, 19)])
    canceled = "Canceled: the link was switched to v3 while v2 was on probation."
    expect live() == "v3" and headlines() == [canceled]
    visit("/menu", 500, 1)
    wait(3s)
    expect live() == "v1"
  })
}

test "a rollback isn't rolled back, even if the failures go on" with scenarios {
  with_v1(both_on_20, good_menu, _ => {
    release("v2", [("/menu", 500, 20)])
    visit("/menu", 500, 500)
    wait(1m)
    expect live() == "v1" and headlines() == [v2_rolled_back]
  })
}

test "sites that are deployed at the same time are judged apart" with scenarios {
  with_v1(both_on_20, good_menu, _ => {
    _ = tasks.map([("bistro", 500), ("cafe", 200)], ((site, status)) => {
      deploy("v2", site)
      wait(10ms)
      visit("/menu", status, 20, site)
    })

    wait(3s)
    expect live("bistro") == "v1" and headlines("bistro") == [v2_rolled_back]
    expect live("cafe") == "v2"
      and headlines("cafe") == ["Approved: v2 wasn't clearly worse than v1."]
  })
}

test "a site's own strict limit decides, and is in the explanation" with scenarios {
  policy = PolicySettings { strict: LimitSettings { failures: 1, percent: 10 } }
  with_v1(bistro_with(policy, notify: ["tell"]), usual, _ => {
    release("v2")
    answer([("/", 200, 90), ("/menu", 200, 9), ("/menu", 500, 1)])
    expect live() == "v1" and has_verdict("v2", :rolled_back, on: 100)
    expect rows() == ["/menu | strict | 0 of 40 | 1 of 10 | CLEARLY WORSE"]
    expect latest_lines()
      .has("Strict limit: at least 1 new failure, in at least 10% of a page's requests.")
  })
}

test "a path that's ignored partway through a probation doesn't count" with scenarios {
  with_v1(default_policy, usual + [("/offers", 200, 20)], process => {
    release("v2", [("/offers", 404, 9)])
    restart_with(edit process, bistro_with(PolicySettings { ignored_paths: ["/offers"] }))
    answer(usual)
    expect has_verdict("v2", :approved, on: 100) and row_for("/offers") is none
  })
}

const flaky_booking: List<Run> = [("/booking", 500, 23), ("/booking", 200, 27)]

test "a flaky page that comes to fail every request is rolled back" with scenarios {
  with_v1(default_policy, usual + flaky_booking, _ => {
    release("v2", [("/booking", 500, 15)] + usual)
    expect live() == "v1"
    expect row_for("/booking") == "/booking | strict | 23 of 50 | 15 of 15 | CLEARLY WORSE"
  })
}

test "a flaky page is allowed to fail two thirds of its requests at most" with scenarios {
  (failures, ending) = each((22, "Approved: v2 "), (23, "Rolled back: v2 "))
  with_v1(default_policy, usual + flaky_booking, _ => {
    release("v2", [("/booking", 500, failures), ("/booking", 200, 30 - failures)] + usual)
    expect latest_lines()[0].starts_with(ending)
  })
}
