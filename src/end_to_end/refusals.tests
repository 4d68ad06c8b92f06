// Requests that the server refuses for their method or their version of HTTP.
import server/scenarios { wait }
import /src/samples { log_line }
import ./helpers/configs { bistro_told, default_policy }
import ./helpers/files { live }
import ./helpers/logs { answer, append_to_log, now, usual }
import ./helpers/phone { FakePhone, Phone }
import ./helpers/reports { has_verdict, headlines, row_for, status_lines }
import ./helpers/scenes { release, with_v1 }

with Phone = FakePhone {}

test "a scanner's made-up method or version doesn't undo a release" with scenarios {
  with_v1(default_policy, usual, _ => {
    (request, status) = each(("FOO /menu HTTP/1.1", 501), ("GET /menu HTTP/9.9", 505))
    release("v2")
    append_to_log(log_line(now(), request, status).repeat(5))
    answer(usual)
    expect has_verdict("v2", :approved, on: 100)
  })
}

test "a release that refuses every booking is rolled back" with scenarios {
  with_v1(default_policy, usual + [("POST /booking", 302, 10)], _ => {
    release("v2")
    answer(usual + [("POST /booking", 405, 30)])
    expect has_verdict("v2", :rolled_back, on: 130)
    expect row_for("POST /booking") == "POST /booking | strict | 0 of 10 | 30 of 30 | CLEARLY WORSE"
  })
}

test "a method that has only ever been refused is a new page" with scenarios {
  with_v1(default_policy, usual + [("POST /booking", 405, 2)], _ => {
    release("v2")
    answer(usual + [("PUT /menu", 405, 10), ("POST /booking", 500, 3)])
    expect has_verdict("v2", :rolled_back, on: 103) and row_for("PUT /menu") is none
    expect row_for("POST /booking") == "POST /booking | strict | not found | 3 of 3 | CLEARLY WORSE"
  })
}

test "a refused GET or POST is a failure" with scenarios {
  with_v1(default_policy, usual + [("POST /booking", 302, 10)], _ => {
    release("v2")
    answer([("/", 200, 60), ("/menu", 405, 40), ("POST /booking", 405, 30)])
    expect has_verdict("v2", :rolled_back, on: 130)
    expect row_for("/menu") == "/menu | strict | 0 of 40 | 40 of 40 | CLEARLY WORSE"
    expect row_for("POST /booking") == "POST /booking | strict | 0 of 10 | 30 of 30 | CLEARLY WORSE"
  })
}

test "a refused HEAD doesn't excuse a menu that crashes" with scenarios {
  with_v1(default_policy, usual + [("HEAD /menu", each(405, 501), 2)], _ => {
    release("v2")
    answer([("/", 200, 100), ("/menu", 500, 40)])
    expect live() == "v1" and has_verdict("v2", :rolled_back, on: 140)
    expect row_for("/menu") == "/menu | strict | 0 of 40 | 40 of 40 | CLEARLY WORSE"
  })
}

test "a refused HEAD doesn't undo a good release" with scenarios {
  with_v1(default_policy, usual, _ => {
    release("v2")
    answer(usual + [("HEAD /menu", each(405, 501), 5)])
    expect has_verdict("v2", :approved, on: 100)
    expect row_for("/menu") == "/menu | strict | 0 of 40 | 0 of 40 | within its limit"
  })
}

test "a refused HEAD isn't one of the required requests, but one that's served is" with scenarios {
  with_v1(bistro_told, usual, _ => {
    release("v2")
    answer([("/", 200, 60), ("/menu", 200, 39), ("HEAD /menu", 405, 30)])
    wait(10s)
    expect headlines() == [] and Phone.tries() == []
    expect status_lines()[1] == "Requests counted: 99 (100 required)."
    answer([("HEAD /menu", 200, 1)])
    expect has_verdict("v2", :approved, on: 100)
  })
}

test "a HEAD that's missing or crashes is a failure" with scenarios {
  with_v1(default_policy, usual, _ => {
    release("v2")
    answer([("/", 200, 97), ("HEAD /menu", 404, 1), ("HEAD /menu", 500, 2)])
    expect has_verdict("v2", :rolled_back, on: 100)
    expect row_for("/menu") == "/menu | strict | 0 of 40 | 3 of 3 | CLEARLY WORSE"
  })
}
