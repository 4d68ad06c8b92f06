// Pages that are told apart by their query.
import server/scenarios { run_command }
import ./helpers/configs { default_policy, listing }
import ./helpers/files { live }
import ./helpers/logs { answer, asked, usual_queries }
import ./helpers/phone { FakePhone, Phone }
import ./helpers/reports { has_verdict, headlines, menu_is_worse, rows }
import ./helpers/scenes { release, watch_command, with_config, with_v1 }

with Phone = FakePhone {}

test "a page that's told apart by its query can't go missing" with scenarios {
  with_v1(listing(["p", "lang"]), usual_queries, _ => {
    release("v2")
    answer([asked("p=home", 200, 97), asked("p=menu", 404, 3)])
    expect live() == "v1" and has_verdict("v2", :rolled_back, on: 100) and rows() == [menu_is_worse]
  })
}

test "with no page parameters, a 404 with a query is left out" with scenarios {
  with_v1(each(copy default_policy, listing([])), usual_queries, _ => {
    release("v2")
    answer([asked("p=home", 200, 97), asked("p=menu", 404, 3)])
    expect headlines() == []
    answer([asked("p=home", 200, 3)])
    expect has_verdict("v2", :approved, on: 100) and rows() == []
  })
}

test "unlisted, empty and repeated pieces make no separate page" with scenarios {
  with_v1(listing(["p", "lang"]), usual_queries, _ => {
    crashes = ["p=menu&utm_source=ig", "lang=&p=menu", "p=home&p=menu"]
    release("v2")
    answer(crashes.map(query => asked(query, 500, 1)) + [asked("p=home", 200, 97)])
    expect has_verdict("v2", :rolled_back, on: 100) and rows() == [menu_is_worse]
  })
}

test "the order of the names makes no separate page" with scenarios {
  with_v1(listing(["p", "lang"]), usual_queries + [asked("p=menu&lang=fr", 200, 10)], _ => {
    crashes = [asked("lang=fr&p=menu", 500, 2), asked("p=menu&lang=fr", 500, 1)]
    release("v2")
    answer(usual_queries + crashes)
    expect has_verdict("v2", :rolled_back, on: 103)
    expect rows() == [
      "/index.php?lang=fr&p=menu | strict | 0 of 10 | 3 of 3 | CLEARLY WORSE",
      "/index.php?p=menu | strict | 0 of 40 | 0 of 40 | within its limit",
    ]
  })
}

test "a 404 for an unlisted piece or a new page is left out, but a crash isn't" with scenarios {
  with_v1(listing(["p", "lang"]), usual_queries, _ => {
    misses = ["p=menu&dish=99", "P=menu", "p=booking"].map(query => asked(query, 404, 10))
    release("v2")
    answer(usual_queries + misses)
    expect has_verdict("v2", :approved, on: 100)
    release("v3")
    answer(usual_queries + [asked("p=booking", 500, 3)])
    expect has_verdict("v3", :rolled_back, on: 103)
    expect rows()[0] == "/index.php?p=booking | strict | not found | 3 of 3 | CLEARLY WORSE"
  })
}

test "one page of a script can be ignored" with scenarios {
  with_v1(listing(["p", "lang"], ignored_paths: ["/index.php?p=health"]), usual_queries, _ => {
    release("v2")
    answer(usual_queries + [asked("from=monitor&p=health", 500, 50)])
    expect has_verdict("v2", :approved, on: 100)
    release("v3")
    answer(usual_queries + [asked("p=contact", 500, 5)])
    expect has_verdict("v3", :rolled_back, on: 105)
    expect rows()[0] == "/index.php?p=contact | ordinary | no requests | 5 of 5 | CLEARLY WORSE"
  })
}

test "a page parameter that's empty, or has & or = in it, is refused" with scenarios {
  with_config(listing([each("", "p=menu", "p&lang")]), () => {
    refused = run_command(watch_command)
    expect refused.exit_code == 2 and refused.stderr.contains("can't be empty, or have & or =")
  })
}
