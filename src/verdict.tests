import ./requests { Outcome }
import ./samples { is_absent, is_failure, page, traffic_of }

fn healthy() -> Traffic {
  traffic_of([("/", :served, 60), ("/about", :served, 60), ("/menu", :served, 60)])
}

// The release also serves the home page 100 times, which is the required number.
fn verdict_on(before: Traffic, runs: [(Str, Outcome, Int)]) -> Verdict {
  var after = traffic_of(runs)
  for _ in 0..100 { after.record(page("/"), :served) }
  review(before, after, Policy {}).verdict(Policy {})
}

test "the verdict comes with the last required request" {
  (outcome, expected) =
    each((Outcome.served, Verdict.approve), (Outcome.missing, Verdict.roll_back))
  policy = Policy {}
  expect review(healthy(), traffic_of([("/menu", outcome, 99)]), policy).verdict(policy) == :wait
  expect review(healthy(), traffic_of([("/menu", outcome, 100)]), policy).verdict(policy)
    == expected
}

test "failures that an ordinary page gets away with are too many for a menu" {
  expect verdict_on(healthy(), [("/menu", :served, 27), ("/menu", :server_error, 3)]) == :roll_back
  expect verdict_on(healthy(), [("/menu", :served, 28), ("/menu", :server_error, 3)]) == :approve

  menu: (Str, Outcome, Int) = ("/menu", :served, 1)
  expect verdict_on(healthy(), [menu, ("/about", :served, 27), ("/about", :missing, 3)]) == :approve
  expect verdict_on(healthy(), [menu, ("/about", :served, 15), ("/about", :missing, 5)])
    == :roll_back
}

test "a page that was already failing doesn't count" {
  failure = each(Outcome.missing, Outcome.server_error)
  first: (Str, Outcome, Int) =
    each(("/menu", Outcome.server_error, 1), ("/menu", Outcome.served, 500))
  before = traffic_of([first, ("/menu", failure, 2)])
  expect verdict_on(before, [("/menu", each(Outcome.missing, Outcome.server_error), 900)])
    == :approve
}

test "a release that mends a broken site is approved" {
  expect verdict_on(traffic_of([("/", :server_error, 50)]), []) == :approve
}

test "a flaky page counts only when it gets much worse" {
  before = traffic_of([("/menu", :server_error, 10), ("/menu", :served, 40)])
  expect verdict_on(before, [("/menu", :served, 12), ("/menu", :server_error, 8)]) == :approve
  expect verdict_on(before, [("/menu", :served, 9), ("/menu", :server_error, 11)]) == :roll_back
}

test "a new page counts if it crashes, but not if it's missing" {
  early = each(0, 2)
  before = traffic_of(
    ["/specials", "/wp-login.php", "/booking"].map(path => (path, Outcome.missing, early))
  )
  expect verdict_on(before, [("/specials", :server_error, 5)]) == :roll_back
  expect verdict_on(before, [("/wp-login.php", :missing, 500)]) == :approve
}

test "a scanner's misses don't make up the required requests" {
  after = traffic_of([("/wp-login.php", :missing, 5000), ("/menu", :served, 99)])
  expect review(healthy(), after, Policy {}).verdict(Policy {}) == :wait
}

test "failures that are spread over many pages add up" {
  var after = traffic_of([("/", :served, 75)])
  for n in 0..25 { after.record(page("/dish/{n}"), :server_error) }
  expect review(healthy(), after, Policy {}).verdict(Policy {}) == :roll_back
}

test "approval waits for a menu that's unvisited or in doubt, but not for ever" {
  failures = each(0, 2)
  expect verdict_on(healthy(), [("/menu", :missing, failures), ("/", :served, 399 - failures)])
    == :wait
  expect verdict_on(healthy(), [("/menu", :missing, failures), ("/", :served, 400 - failures)])
    == :approve
}

table Spot | path: Str {
  home     | "/"
  about    | "/about"
  menu     | "/menu"
}

type Times = Int where 1 <= it <= 40
type Run = (Spot, Outcome, Times)

fn outcomes_at(spot: Spot, runs: [Run]) -> List<Outcome> {
  runs.filter(run => run.0 == spot).flat_map(run => List.filled(run.2, run.1))
}

// The rules as README.md words them, with the default limits.
fn model(before: [Run], after: [Run], required: Int) -> Verdict {
  var total = 0, total_extra = 0, is_worse = false, has_doubts = false
  for spot in Spot.all {
    past = copy outcomes_at(spot, before).last_items(50)
    past_failures = past.count(is_failure)
    last_two_failed = past.size >= 2 and past[past.size - 2..].all(is_failure)
    is_new = past.is_empty() or is_absent(outcomes_at(spot, before))
    was_working = not is_new and past_failures < past.size - past_failures and not last_two_failed
    counted = outcomes_at(spot, after).filter(outcome => {
      not is_failure(outcome) or was_working or (is_new and outcome is :server_error | :timed_out)
    })

    var allowed = 0
    while not is_new
        and allowed * past.size < 2 * past_failures * counted.size
        and allowed * 3 < 2 * counted.size {
      allowed += 1
    }

    extra = max(counted.count(is_failure) - allowed, 0)
    (number, one_in) = if spot == :menu { (3, 10) } else { (5, 4) }
    if extra > 0 and extra * one_in >= counted.size {
      if extra >= number { is_worse = true } else { has_doubts = true }
    }

    if spot == :menu and was_working and counted.is_empty() { has_doubts = true }
    total += counted.size
    total_extra += extra
  }

  if total < required { return :wait }
  if is_worse or (total_extra >= 5 and total_extra * 4 >= total) { return :roll_back }
  if has_doubts and total < 5 * required { :wait } else { :approve }
}

test "matches a plain model" (before: List<Run>, after: List<Run>, required: Times) {
  policy = Policy { required_requests: required }
  found = review(
    traffic_of(before.map(run => (run.0.path, run.1, Int(run.2)))),
    traffic_of(after.map(run => (run.0.path, run.1, Int(run.2)))),
    policy,
  )
  expect found.verdict(policy) == model(before, after, required)
}
