import ./samples { page, traffic_of }

fn is_failing_after(runs: [(Outcome, Int)]) -> Bool {
  var history = History {}
  for (outcome, times) in runs {
    for _ in 0..times { history.record(outcome) }
  }

  history.is_failing()
}

test "each page has its own counts" {
  seen = traffic_of([("/", :served, 70), ("/menu", :missing, 2), ("/", :server_error, 1)])
  home = seen.pages[page("/")]
  expect (home.served, home.missing, home.server_errors) == (70, 0, 1)
  expect (home.recent.size, home.recent_failures()) == (50, 1)
  expect seen.pages[page("/menu")].requests() == 2
}

test "a page is failing if half of its recent requests failed" {
  expect is_failing_after([(:server_error, 1)])
  expect is_failing_after([(:served, 1), (:missing, 1)])
  expect is_failing_after([(:server_error, 25), (:served, 25)])
  expect not is_failing_after([(:server_error, 1000), (:served, 26)])
}

test "a page that has never been found isn't failing" {
  expect not is_failing_after([(:missing, each(1, 100))])
  expect is_failing_after([(each(Outcome.served, Outcome.server_error), 1), (:missing, 100)])
}

test "a page that has just broken is failing, however long it worked" {
  expect is_failing_after([(:served, 1000), (:server_error, 2)])
  expect not is_failing_after([(:served, 1000), (:server_error, 1)])
}

test "a scanner doesn't crowd out the real pages" {
  var seen = traffic_of([("/menu", :served, 1), ("/book", :server_error, 1)])
  for n in 0..50_000 {
    for _ in 0..2 { seen.record(page("/scan/{n}"), :missing) }
  }

  expect seen.pages.size <= max_pages
  expect seen.pages.has(page("/menu")) and seen.pages.has(page("/book"))
}

test "a scanner doesn't crowd out a page that's still failing" {
  var seen = Traffic.new()
  seen.inherit_failing_pages(traffic_of([("/gallery", :server_error, 3)]), :approved)
  outcome = each(Outcome.missing, Outcome.served)
  for n in 0..25_000 {
    for _ in 0..2 { seen.record(page("/scan/{n}"), outcome) }
  }

  expect seen.pages[page("/gallery")].is_failing()
}

test "a scanner doesn't crowd out a page that a stranded release lost" {
  var seen = traffic_of([("/menu", :missing, 1)])
  for n in 0..19_998 {
    for _ in 0..3 { seen.record(page("/scan/{n}"), :missing) }
  }

  seen.record(page("/scan/last"), :missing)
  seen.inherit_failing_pages(traffic_of([("/menu", :served, 1)]), :stranded)
  expect seen.pages.size == 10_000 and seen.pages[page("/menu")].is_failing()
}

test "failing pages don't pile up beyond the limit" {
  var trusted = traffic_of([("/gallery", :server_error, 2)])
  for release in 0..3 {
    var next = traffic_of([("/menu", :served, 2)])
    for n in 0..15_000 { next.record(page("/{release}/{n}"), :server_error) }
    next.inherit_failing_pages(trusted, :approved)
    expect next.pages.size <= max_pages
    trusted = next
  }

  expect trusted.pages[page("/gallery")].is_failing() and trusted.pages.has(page("/menu"))
}

test "a full table is cut to 10,000, and a failing page stays only if it's among the busiest" {
  (failures, is_kept) = each((1, false), (3, true))
  var seen = traffic_of([("/gallery", :server_error, failures)])
  for n in 0..10_000 {
    for _ in 0..2 { seen.record(page("/dish/{n}"), :served) }
  }

  for n in 0..9_999 { seen.record(page("/scan/{n}"), :missing) }
  expect seen.pages.size == 20_000
  seen.record(page("/"), :served)
  expect seen.pages.size == 10_001 and seen.pages.all((_, history) => history.was_found())
  expect seen.pages.has(page("/gallery")) == is_kept
}

test "joined pages keep their counts, and the failing ones come last" {
  var seen = traffic_of([
    ("/?p=gallery", :server_error, 2),
    ("/?p=home", :served, 70),
    ("/?p=admin", :missing, 9),
    ("/about", :missing, 1),
  ])
  _ = seen.join_pages(Logged.new(), Parameters.of([]), Traffic.new())
  expect seen.pages.map((known, history) => ("{known}", history.requests()))
    == [("/", 72), ("/about", 1)]
  expect seen.pages[page("/")].is_failing()
  expect seen.pages[page("/")].figures() == Recent { failures: 2, requests: 50 }
}
