import ./requests
import ./samples { log_line, page, traffic_of }
import ./traffic { Traffic }
import ./verdict

fn report_of(ending: Ending, before: Traffic, after: Traffic) -> Report {
  live_since = time.parse("2027-01-07T23:41:05Z") else panic("that's a valid time")
  review = verdict.review(before, after, Policy {})
  Report { number: 7, ending, at: live_since + 1h, release: "b", earlier: "a", live_since, review }
}

test "an explanation names the pages to blame, and those that were excused" {
  before = traffic_of([
    ("/", :served, 80),
    ("/menu", :served, 80),
    ("/booking", :served, 4),
    ("/gallery", :server_error, 6),
  ])
  after = traffic_of([
    ("/", :served, 90),
    ("/gallery", :server_error, 9),
    ("/specials", :server_error, 1),
    ("/wp-login.php", :missing, 40),
    ("/menu", :missing, 12),
  ])
  report = report_of(:rolled_back, before, after)
  expect file_name(report) == "0007-2027-01-08-rolled-back.txt"
  expect text(report, Policy {}) == """
    Rolled back: b was clearly worse than a, which is live again.

    On probation from 2027-01-07 23:41:05 UTC to 2027-01-08 00:41:05 UTC.
    Requests counted: 103 (100 required).

    Page       Limit     Failed before  Failed now  Finding
    /menu      strict    0 of 50        12 of 12    CLEARLY WORSE
    /specials  ordinary  no requests    1 of 1      too few requests to tell
    /gallery   ordinary  6 of 6         9 of 9      already failing, not counted
    /booking   strict    working        -           not requested

    Strict limit: at least 3 new failures, in at least 10% of a page's requests.
    Ordinary limit: at least 5 new failures, in at least 25% of a page's requests.

    """
}

test "a site that fails everywhere gets a short explanation" {
  var after = Traffic.new()
  for n in 0..500 { after.record(page("/dish/{n}"), :server_error) }
  written = text(report_of(:rolled_back, Traffic.new(), after), Policy {})
  expect written.contains("New failures across the site: 500") and written.contains("and 470 more")
}

test "a visitor can't put control characters in an explanation" {
  after = traffic_of([("/\u{1b}[2J", :server_error, 1)])
  expect not text(report_of(:canceled("\u{1b}"), Traffic.new(), after), Policy {})
    .contains("\u{1b}")
}

test "whatever visitors request, each page has one row, which begins with /, ? or a letter" (
  method: Text,
  path: Text,
  is_requested_again: Bool,
) {
  // A web server escapes these, so that they can't end the request or the line.
  escaped = "{method} /menu{path}".replace(`\`, `\\`).replace(`"`, `\"`).replace("\n", `\n`)
  line = log_line(Moment.epoch(), "{escaped} HTTP/1.1", 200)
  :request(request) = requests.parse(line, Policy {}.parameters()) else return
  var seen = Traffic.new()
  seen.record(request.page, :served)
  after = if is_requested_again { copy seen } else { Traffic.new() }
  policy = Policy { strict_words: ["/"] }
  shown = evidence(verdict.review(seen, after, policy), policy)
  expect shown.lines() is [_, "", _, row, "", _, _] and row[0] is '/' | '?' | 'a'..='z' | 'A'..='Z'
}
