// Which pages are new, and which are already failing, from one release to the next.
import server/scenarios { wait }
import ./helpers/configs { bistro_told, both_on_20, default_policy }
import ./helpers/files { deploy, live, rename }
import ./helpers/logs { answer, good_menu, usual, visit }
import ./helpers/phone { FakePhone, Phone }
import ./helpers/reports { has_verdict, headlines, latest_lines, row_for, rows }
import ./helpers/scenes { Break, release, restart, start_watching, with_config, with_v1 }

with Phone = FakePhone {}

test "failures from before the switch are the earlier release's" with scenarios {
  with_v1(both_on_20, good_menu, _ => {
    visit("/booking", 500, 40)
    wait(10ms)
    deploy("v2")
    wait(10ms)
    visit("/booking", 500, 40)
    visit("/menu", 200, 20)
    wait(3s)
    expect live() == "v2" and headlines() == ["Approved: v2 wasn't clearly worse than v1."]
  })
}

test "a new page that crashes is rolled back, though it was asked for before" with scenarios {
  with_v1(default_policy, usual + [("/booking", each(403, 404), 1)], _ => {
    release("v2", [("/booking", 500, 40)] + usual)
    expect live() == "v1"
    expect row_for("/booking") == "/booking | strict | not found | 40 of 40 | CLEARLY WORSE"
  })
}

test "a new page that crashes is rolled back, though a redirect led to it before" with scenarios {
  with_v1(default_policy, usual + [("/booking", each(301, 308), 1), ("/booking", 404, 1)], _ => {
    release("v2", [("/booking", 500, 40)] + usual)
    expect live() == "v1"
    expect row_for("/booking") == "/booking | strict | not found | 40 of 40 | CLEARLY WORSE"
  })
}

test "a page that has moved, or a form that redirects, can't go missing" with scenarios {
  history = usual + [("/book", 301, 10), ("POST /booking", 302, 10), ("POST /booking", 403, 1)]
  with_v1(default_policy, history, _ => {
    release("v2", [("/book", 404, 3), ("POST /booking", 404, 10)] + usual)
    expect live() == "v1"
    expect row_for("/book") == "/book | strict | 0 of 10 | 3 of 3 | CLEARLY WORSE"
    expect row_for("POST /booking") == "POST /booking | strict | 1 of 11 | 10 of 10 | CLEARLY WORSE"
  })
}

test "a page that has never been found has no row" with scenarios {
  with_v1(default_policy, usual + [("/wp-login.php", 404, 9), ("/booking", 404, 1)], _ => {
    release("v2", [("/wp-login.php", 404, 9), ("/booking", 404, 4)] + usual)
    expect has_verdict("v2", :approved, on: 100)
    expect row_for("/wp-login.php") is none and row_for("/booking") is none
  })
}

test "a page that was served and then went missing is already failing" with scenarios {
  with_v1(default_policy, usual + [("/booking", 200, 30), ("/booking", 404, 5)], _ => {
    release("v2", [("/booking", 500, 10)] + usual)
    expect has_verdict("v2", :approved, on: 100)
    expect row_for("/booking")
      == "/booking | strict | 5 of 35 | 10 of 10 | already failing, not counted"
  })
}

test "a page stays failing through releases and restarts that never see it" with scenarios {
  with_v1(default_policy, usual + [("/gallery", 500, 20)], process => {
    release("v2", usual)
    expect has_verdict("v2", :approved, on: 100)
    restart(edit process, each(Break.all))
    release("v3", usual)
    expect has_verdict("v3", :approved, on: 100)
    release("v4", [("/gallery", 500, 5)] + usual)
    expect has_verdict("v4", :approved, on: 100)
    expect row_for("/gallery")
      == "/gallery | ordinary | 20 of 20 | 5 of 5 | already failing, not counted"
  })
}

test "a failing page counts again once a trusted release has served it" with scenarios {
  with_v1(default_policy, usual + [("/gallery", 500, 20)], _ => {
    release("v2", usual)
    answer([("/gallery", 200, 1)])
    release("v3", [("/gallery", 500, 5)] + usual)
    expect live() == "v2"
    expect row_for("/gallery") == "/gallery | ordinary | 0 of 1 | 5 of 5 | CLEARLY WORSE"
  })
}

test "a strict page that's mended has a row, and an ordinary one has none" with scenarios {
  with_config(bistro_told, () => {
    release("v1", [("/", 200, 60), ("/menu", 500, 40), ("/gallery", 500, 5)])
    _ = start_watching()
    release("v2")
    answer(usual + [("/gallery", 200, 5)])
    expect has_verdict("v2", :approved, on: 105)
    expect rows() == ["/menu | strict | 40 of 40 | 0 of 40 | mended"]
  })
}

test "a permanent redirect mends a failing page, unless it leads to a 404" with scenarios {
  (misses, row) = each(
    (0, "/gallery | ordinary | 0 of 2 | 5 of 5 | CLEARLY WORSE"),
    (1, "/gallery | ordinary | 1 of 3 | 5 of 5 | already failing, not counted"),
  )
  with_v1(default_policy, usual + [("/gallery", 500, 20)], _ => {
    release("v2", [("/gallery", 301, 2)] + usual)
    answer([("/gallery", 404, misses)])
    release("v3", [("/gallery", 500, 5)] + usual)
    expect row_for("/gallery") == row
  })
}

test "neither a canceled release's success nor a 404 mends a failing page" with scenarios {
  with_v1(default_policy, usual + [("/gallery", 500, 20)], _ => {
    release("v2", [("/gallery", 200, 3)])
    release("v3", [("/gallery", 404, 2)] + usual)
    expect has_verdict("v3", :approved, on: 100)
    release("v4", [("/gallery", 500, 5)] + usual)
    expect has_verdict("v4", :approved, on: 100)
    expect row_for("/gallery")
      == "/gallery | ordinary | 2 of 2 | 5 of 5 | already failing, not counted"
  })
}

test "what a bad release that stays has broken is already failing" with scenarios {
  with_v1(default_policy, usual + [("/gallery", 500, 20)], _ => {
    release("v2")
    rename("www/bistro/v1", "www/bistro/removed")
    answer([("/menu", 500, 3), ("/", 200, 97)])
    expect latest_lines()[0].starts_with("NOT rolled back: v2 ")
    release("v3", [("/menu", 500, 3), ("/gallery", 500, 5), ("/", 200, 100)])
    expect has_verdict("v3", :approved, on: 100)
    expect row_for("/menu") == "/menu | strict | 3 of 3 | 3 of 3 | already failing, not counted"
    expect row_for("/gallery")
      == "/gallery | ordinary | 20 of 20 | 5 of 5 | already failing, not counted"
  })
}

test "a menu that a bad release lost is already failing, if that release stays" with scenarios {
  with_v1(default_policy, usual, process => {
    release("v2")
    rename("www/bistro/v1", "www/removed")
    answer([("/menu", 404, 3), ("/", 200, 97)])
    expect latest_lines()[0].starts_with("NOT rolled back: v2 ")
    restart(edit process)
    release("v3", [("/menu", 500, 3), ("/", 200, 100)])
    expect has_verdict("v3", :approved, on: 100)
    expect row_for("/menu") == "/menu | strict | 3 of 3 | 3 of 3 | already failing, not counted"
  })
}

test "a page that an approved release lost is new" with scenarios {
  with_v1(default_policy, usual + [("/offers", 200, 20)], _ => {
    release("v2", [("/offers", 404, 1)] + usual + [("/", 200, 399)])
    expect has_verdict("v2", :approved, on: 500)
    release("v3", [("/offers", 500, 5)] + usual)
    expect live() == "v2"
    expect row_for("/offers") == "/offers | ordinary | not found | 5 of 5 | CLEARLY WORSE"
  })
}

test "a page that only an older release served may go missing" with scenarios {
  with_v1(default_policy, usual + [("/offers", 200, 20)], _ => {
    release("v2", usual)
    release("v3", [("/offers", 404, 30)] + usual)
    expect has_verdict("v3", :approved, on: 100)
  })
}
