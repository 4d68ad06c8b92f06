// A change of `page_parameters`, when the log still has the requests to be counted again.
import server/scenarios { HostProcess, wait }
import /src/samples { log_line }
import ./helpers/configs { default_policy, listing, write_config }
import ./helpers/files { live, move_link_away, move_link_back, rename, stage, switched_at }
import ./helpers/logs {
  answer, append_to_log, asked, break_log, drop_first_line, mend_log, usual_queries,
}
import ./helpers/phone { FakePhone, Phone }
import ./helpers/reports { has_verdict, headlines, menu_is_worse, rows }
import ./helpers/scenes {
  Break, release, relist, restart, restart_with, start_watching, take_away, with_config, with_v1,
}

with Phone = FakePhone {}

test "a page that was working can't go missing just after the setting is turned on" with scenarios {
  with_v1(default_policy, usual_queries, process => {
    if each(false, true) {
      release("v2")
      answer(usual_queries)
    }

    relist(edit process, ["p", "lang"])
    release("v3")
    answer([asked("p=home", 200, 97), asked("p=menu", 404, 3)])
    expect has_verdict("v3", :rolled_back, on: 100) and rows() == [menu_is_worse]
  })
}

test "a page that was failing among working ones doesn't count once it's told apart"
    with scenarios {
  gallery = asked(each("p=gallery", "dish=7"), 500, 20)
  with_v1(default_policy, usual_queries + [gallery] + usual_queries, process => {
    relist(edit process, ["p"])
    release("v2")
    answer(usual_queries + [gallery])
    expect has_verdict("v2", :approved, on: 100)
    expect rows()[1].ends_with(" | 20 of 20 | 20 of 20 | already failing, not counted")
    release("v3")
    answer(usual_queries + [asked("p=contact", 500, 5)])
    expect has_verdict("v3", :rolled_back, on: 105)
  })
}

test "a probation that's open when the setting is turned on is judged by the new pages"
    with scenarios {
  with_v1(default_policy, usual_queries + [asked("p=gallery", 500, 9)], process => {
    failures = [asked("p=menu", each(404, 500), 3), asked("p=gallery", 500, 9)]
    release("v2")
    answer(failures + [asked("p=home", 200, 50)])
    relist(edit process, ["p"])
    answer([asked("p=home", 200, 46)])
    expect headlines() == []
    answer([asked("p=home", 200, 1)])
    expect has_verdict("v2", :rolled_back, on: 100) and rows()[0] == menu_is_worse
  })
}

test "the setting can be turned on in the same stop as a deployment" with scenarios {
  with_v1(default_policy, usual_queries, process => {
    restart(edit process, each(Break.all), () => {
      write_config(listing(["p"]))
      release("v2")
      answer([asked("p=home", 200, 97), asked("p=menu", 404, 3)])
    })

    expect has_verdict("v2", :rolled_back, on: 100) and rows() == [menu_is_worse]
  })
}

test "the log is read again once it can be, and the pages aren't changed before" with scenarios {
  with_v1(default_policy, usual_queries, process => {
    restart(edit process, :stopped, () => {
      break_log()
      write_config(listing(["p"]))
    })

    restart(edit process, :killed)
    mend_log()
    wait(3s)
    release("v2")
    answer([asked("p=home", 200, 97), asked("p=menu", 404, 3)])
    expect has_verdict("v2", :rolled_back, on: 100) and rows() == [menu_is_worse]
  })
}

test "an old offer's 404s excuse nothing once its name is taken off" with scenarios {
  offer = [asked("p=offer", 200, 5), asked("p=offer", 404, 2)]
  with_v1(listing(["p"]), usual_queries + offer + usual_queries, process => {
    relist(edit process, [])
    release("v2")
    answer([asked("p=home", 500, 100), ("/", 200, 100)])
    expect has_verdict("v2", :rolled_back, on: 200)
    expect rows() == ["/index.php | ordinary | 0 of 50 | 100 of 100 | CLEARLY WORSE"]
  })
}

test "a probation's 404s are left out once their name is taken off" with scenarios {
  with_v1(listing(["p", "dish"]), usual_queries + [asked("p=menu&dish=7", 200, 5)], process => {
    release("v2")
    answer([asked("p=menu&dish=7", 404, 10), asked("p=menu", 200, 10)])
    relist(edit process, ["p"])
    answer(usual_queries)
    expect has_verdict("v2", :approved, on: 110)
    expect rows() == ["/index.php?p=menu | strict | 0 of 45 | 0 of 50 | within its limit"]
  })
}

test "a carried failing page doesn't keep the script's old counts, once that's been served"
    with scenarios {
  with_v1(listing(["p"]), usual_queries + [asked("p=gallery", 500, 20)], process => {
    release("v2")
    answer(usual_queries)
    answer([asked("p=offer", 200, 5), asked("p=offer", 404, 2)] + usual_queries)
    relist(edit process, [])
    release("v3")
    answer([asked("p=home", 500, 100)])
    expect rows() == ["/index.php | ordinary | 0 of 50 | 100 of 100 | CLEARLY WORSE"]
  })
}

// Changes the policy to README.md's example.
fn turn_on_example(edit process: HostProcess) {
  restart_with(edit process, listing(["p", "lang"], ignored_paths: ["/index.php?p=health"]))
}

test "a health check doesn't hide a missing menu when the example is turned on" with scenarios {
  with_v1(default_policy, usual_queries, process => {
    release("v2")
    answer([asked("p=health", 200, 1), asked("p=home", 200, 50), asked("p=menu", 404, 40)])
    turn_on_example(edit process)
    answer([asked("p=home", 200, 450)])
    expect has_verdict("v2", :rolled_back, on: 540)
    expect rows() == ["/index.php?p=menu | strict | 0 of 40 | 40 of 40 | CLEARLY WORSE"]
  })
}

test "a failing health check excuses no other page once it's ignored" with scenarios {
  with_v1(default_policy, usual_queries + [asked("p=health", 500, 2)], process => {
    turn_on_example(edit process)
    answer(usual_queries)
    release("v2")
    answer(usual_queries + [asked("p=booking", 500, 20)])
    expect has_verdict("v2", :rolled_back, on: 120)
    expect rows()[0] == "/index.php?p=booking | strict | no requests | 20 of 20 | CLEARLY WORSE"
  })
}

test "a failing health check undoes no release once it's ignored" with scenarios {
  with_v1(default_policy, usual_queries, process => {
    release("v2")
    answer([asked("p=health", 500, 30), asked("p=home", 200, 30)])
    turn_on_example(edit process)
    answer(usual_queries)
    expect has_verdict("v2", :approved, on: 130)
    expect rows() == ["/index.php?p=menu | strict | 0 of 40 | 0 of 40 | within its limit"]
  })
}

test "a bad release's failures aren't taken for history when the log is read again" with scenarios {
  with_v1(listing(["p"]), usual_queries, process => {
    crashing = [asked("p=home", 200, 97), asked("p=menu", 500, 3)]
    release("v2")
    answer(crashing)
    append_to_log(log_line(switched_at() - 1s, "GET /index.php?p=menu HTTP/1.1", 500).repeat(2))
    wait(3s)
    relist(edit process, ["p", "lang"])
    release("v3")
    answer(crashing)
    expect has_verdict("v3", :rolled_back, on: 100) and rows() == [menu_is_worse]
  })
}

test "requests while the link was away aren't blamed when the log is read again" with scenarios {
  with_v1(default_policy, usual_queries, process => {
    release("v2")
    answer([])
    move_link_away()
    answer([asked("p=menu", 404, 50)])
    move_link_back()
    wait(3s)
    relist(edit process, ["p"])
    answer(usual_queries)
    expect has_verdict("v2", :approved, on: 100)
  })
}

// The menu goes missing on probation, and then the setting is turned on.
fn expect_missing_menu_found(edit process: HostProcess) {
  judged = live()
  answer([asked("p=menu", 404, 3)])
  relist(edit process, ["p"])
  answer([asked("p=home", 200, 97)])
  expect has_verdict(judged, :rolled_back, on: 100) and rows() == [menu_is_worse]
}

test "the log is read again for every time that the trusted release was live" with scenarios {
  with_v1(default_policy, usual_queries, process => {
    for name in ["v2", "v1", "v3"] { release(name) }
    expect_missing_menu_found(edit process)
  })
}

test "the log is read again from before the link was away" with scenarios {
  with_v1(default_policy, usual_queries, process => {
    take_away("www/bistro/current", "www/aside")
    rename("www/aside", "www/bistro/current")
    wait(3s)
    release("v2")
    expect_missing_menu_found(edit process)
  })
}

test "the log is read again up to a switch, though its link was made earlier" with scenarios {
  with_config(default_policy, () => {
    release("v1")
    stage("v2")
    answer(usual_queries)
    var process = start_watching()
    rename("www/bistro/staged", "www/bistro/current")
    wait(3s)
    expect_missing_menu_found(edit process)
  })
}

test "the log is read again from the second after a switch that had no mark" with scenarios {
  with_v1(default_policy, usual_queries, process => {
    restart(edit process, :stopped, () => {
      release("v2")
      append_to_log(log_line(switched_at() + 1s, "GET /index.php?p=home HTTP/1.1", 200))
    })

    answer([asked("p=menu", 404, 3)])
    relist(edit process, ["p"])
    answer([asked("p=home", 200, 96)])
    expect has_verdict("v2", :rolled_back, on: 100) and rows() == [menu_is_worse]
  })
}

test "the log is read again though older lines were trimmed off it in the same stop"
    with scenarios {
  with_config(default_policy, () => {
    answer([("/old", 200, 1)])
    release("v1")
    answer(usual_queries)
    var process = start_watching()
    restart(edit process, :stopped, () => {
      drop_first_line()
      write_config(listing(["p"]))
    })

    release("v2")
    answer([asked("p=home", 200, 97), asked("p=menu", 404, 3)])
    expect headlines().size == 1
      and has_verdict("v2", :rolled_back, on: 100)
      and rows() == [menu_is_worse]
  })
}

test "a refused HEAD is left out when the log is read again" with scenarios {
  with_v1(default_policy, usual_queries + [("HEAD /index.php?p=menu", 405, 2)], process => {
    relist(edit process, ["p"])
    release("v2")
    answer([asked("p=home", 200, 100), asked("p=menu", 500, 40)])
    expect has_verdict("v2", :rolled_back, on: 140)
    expect rows() == ["/index.php?p=menu | strict | 0 of 40 | 40 of 40 | CLEARLY WORSE"]
  })
}
