// A change of `page_parameters`, when the counts may include requests that the log doesn't show.
import server/scenarios { wait }
import ./helpers/configs { default_policy, listing, write_config }
import ./helpers/files { deploy }
import ./helpers/logs { answer, asked, truncate_log, usual_queries }
import ./helpers/phone { FakePhone, Phone }
import ./helpers/reports { has_verdict, menu_is_worse, row_for, rows }
import ./helpers/scenes { release, relist, start_watching, state_file, stop, with_config, with_v1 }

with Phone = FakePhone {}

test "a name that's no longer listed makes no separate page" with scenarios {
  with_v1(listing(["p", "lang"]), usual_queries + [asked("p=menu&lang=fr", 200, 5)], process => {
    relist(edit process, ["p"], is_rotated: each(false, true))
    release("v2")
    answer(usual_queries)
    expect has_verdict("v2", :approved, on: 100)
    expect rows() == ["/index.php?p=menu | strict | 0 of 45 | 0 of 40 | within its limit"]
  })
}

test "a page is still failing once a name of its is no longer listed" with scenarios {
  history = usual_queries + [asked("p=gallery&lang=fr", 500, 20)]
  with_v1(listing(["p", "lang"]), history, process => {
    if each(false, true) {
      release("v2")
      answer(usual_queries)
    }

    relist(edit process, ["p"], is_rotated: each(false, true))
    release("v3")
    answer(usual_queries + [asked("p=gallery&lang=fr", 500, 5)])
    expect has_verdict("v3", :approved, on: 100)
    expect row_for("/index.php?p=gallery")
      == "/index.php?p=gallery | ordinary | 20 of 20 | 5 of 5 | already failing, not counted"
  })
}

test "a probation keeps its evidence when a name is no longer listed" with scenarios {
  with_v1(listing(["p", "lang"]), usual_queries, process => {
    release("v2")
    answer([asked("p=menu&lang=fr", 500, 2), asked("p=menu", 500, 1)])
    relist(edit process, ["p"], is_rotated: each(false, true))
    answer([asked("p=home", 200, 97)])
    expect has_verdict("v2", :rolled_back, on: 100) and rows() == [menu_is_worse]
  })
}

test "failures that didn't count don't come to, when their page is joined to another"
    with scenarios {
  with_v1(listing(["p"]), usual_queries + [asked("p=gallery", 500, 1)], process => {
    release("v2")
    answer([asked("p=gallery", 500, 60), asked("p=admin", 404, 60)])
    relist(edit process, [], is_rotated: true)
    answer(usual_queries)
    expect has_verdict("v2", :approved, on: 100) and rows() == []
  })
}

test "a probation whose requests can't be counted again keeps them, and their history"
    with scenarios {
  is_rotated = each(false, true)
  with_v1(default_policy, usual_queries, process => {
    // The log doesn't say whose the lines in the second of the switch are.
    if is_rotated { release("v2") } else { deploy("v2") }
    wait(10ms)
    answer([asked("p=menu", 500, 40)])
    relist(edit process, ["p"], is_rotated)
    answer([asked("p=home", 200, 60)])
    expect has_verdict("v2", :rolled_back, on: 100)
    expect rows()[0] == "/index.php | ordinary | 0 of 50 | 40 of 40 | CLEARLY WORSE"
  })
}

test "a page that's split from a failing one is failing, if the log no longer says" with scenarios {
  with_v1(default_policy, usual_queries + [asked("p=gallery", 500, 20)], process => {
    relist(edit process, ["p"], is_rotated: true)
    answer(usual_queries)
    release("v2")
    answer([asked("p=home", 200, 97), asked("p=menu", 500, 3)])
    expect has_verdict("v2", :rolled_back, on: 100) and rows() == [menu_is_worse]
    release("v3")
    answer(usual_queries + [asked("p=gallery", 500, 5)])
    expect has_verdict("v3", :approved, on: 100)
    expect rows()[1]
      == "/index.php?p=gallery | ordinary | 20 of 50 | 5 of 5 | already failing, not counted"

    // The gallery is still failing, but the script's other pages have no excuse any more.
    release("v4")
    answer(usual_queries + [asked("p=gallery", 500, 5), asked("p=contact", 500, 5)])
    expect has_verdict("v4", :rolled_back, on: 105)
      and rows()[0].starts_with("/index.php?p=contact ")
  })
}

test "a failing page stays so through changes of the setting, and releases that never see it"
    with scenarios {
  gallery = "/gallery.php?lang=fr&p=2&size=9"
  with_v1(listing(["lang"]), usual_queries + [(gallery, 200, 1), (gallery, 500, 20)], process => {
    release("v2")
    answer(usual_queries)
    for number, name in ["lang", "size"] {
      relist(edit process, ["p", name], is_rotated: true)
      release("v{number + 3}")
      answer(usual_queries)
    }

    release("v5")
    answer(usual_queries + [(gallery, 500, 5)])
    expect has_verdict("v5", :approved, on: 100)
    expect row_for("/gallery.php?p=2&size=9")
      == "/gallery.php?p=2&size=9 | ordinary | 20 of 21 | 5 of 5 | already failing, not counted"
  })
}

test "a page that's split from a failing one is excused in a probation that's open" with scenarios {
  with_v1(default_policy, usual_queries + [("/gallery.php?p=2", 500, 20)], process => {
    release("v2")
    answer(usual_queries)
    release("v3")
    answer([("/gallery.php?p=2", 500, 5)])
    relist(edit process, ["p"])
    answer(usual_queries)
    expect has_verdict("v3", :approved, on: 100)
  })
}

test "another page's 404s don't stand in for those that the log has lost" with scenarios {
  with_v1(listing(["p", "dish"]), usual_queries, process => {
    release("v2")
    answer([asked("p=menu", 404, 3)])
    truncate_log()
    answer([asked("p=menu&dish=9", 404, 5)])
    relist(edit process, ["p"])
    answer([asked("p=home", 200, 97)])
    expect has_verdict("v2", :rolled_back, on: 100) and rows() == [menu_is_worse]
  })
}

// The last version that counted refused HEAD requests saved this, after the first step below.
const old_refused_heads: [u8] = embed "../old_states/refused_heads.bin"

test "refused HEADs that an older state counted aren't taken for failures that the log has lost"
    with scenarios {
  with_config(default_policy, () => {
    release("v1")
    answer(usual_queries + [("HEAD /index.php", 405, 2)])
    scenarios.write_file(state_file, old_refused_heads)
    if each(false, true) { stop(start_watching()) }
    write_config(listing(["p"]))
    _ = start_watching()
    release("v2")
    answer(usual_queries + [asked("p=booking", 500, 20)])
    expect has_verdict("v2", :rolled_back, on: 120)
    expect rows() == [
      "/index.php?p=booking | strict | no requests | 20 of 20 | CLEARLY WORSE",
      "/index.php?p=menu | strict | 0 of 40 | 0 of 40 | within its limit",
    ]
  })
}

test "refused HEADs don't stand in for the 404s that the log has lost" with scenarios {
  with_config(listing(["p"]), () => {
    release("v1")
    answer(usual_queries + [("HEAD /index.php", 405, 2)])
    is_upgraded = each(false, true)
    if is_upgraded { scenarios.write_file(state_file, old_refused_heads) }

    var process = start_watching()
    release("v2")
    answer([asked("p=menu", 404, 3)])
    truncate_log()
    answer([("HEAD /index.php?p=menu", 405, 5)])
    relist(edit process, ["p", "lang"])
    answer([asked("p=home", 200, 97)])
    expect has_verdict("v2", :rolled_back, on: 100) and rows() == [menu_is_worse]
  })
}
