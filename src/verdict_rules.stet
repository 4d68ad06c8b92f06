// What's proved about verdicts. The spec functions are README.md's rules, in terms of the two
// releases' answers. They share no arithmetic with the code, so that one slip can't change both.
part of verdict

spec fn was_failing(before: Traffic, page: Page) -> Bool {
  before.pages.get(page) is some(history) and history.is_failing()
}

spec fn was_working(before: Traffic, page: Page) -> Bool {
  before.pages.get(page) is some(history) and history.was_found() and not history.is_failing()
}

// A page that was already failing is judged as if its failures had never been logged.
spec fn counted_failures(before: Traffic, page: Page, now: History) -> Int {
  if was_failing(before, page) { return 0 }
  now.server_errors + if was_working(before, page) { now.missing } else { 0 }
}

spec fn counted_requests(before: Traffic, page: Page, now: History) -> Int {
  now.served + counted_failures(before, page, now)
}

// Twice a working page's earlier share of failures, but at most two thirds of its requests. Both
// are rounded up.
spec fn allowance(before: Traffic, page: Page, now: History) -> Int {
  past = before.pages.get(page) else return 0
  if not was_working(before, page) or past.recent.is_empty() { return 0 }
  failed = past.recent.count(outcome => not outcome.is_success)
  requests = counted_requests(before, page, now)
  min((2 * failed * requests).ceil_div(past.recent.size), (2 * requests).ceil_div(3))
}

spec fn new_failures(before: Traffic, page: Page, now: History) -> Int {
  max(counted_failures(before, page, now) - allowance(before, page, now), 0)
}

spec fn reaches(limit: Limit, failures: Int, requests: Int) -> Bool {
  failures >= limit.failures and failures * 100 >= limit.percent * requests
}

spec fn page_is_worse(before: Traffic, page: Page, now: History, policy: Policy) -> Bool {
  limit = if policy.is_strict(page) { policy.strict } else { policy.ordinary }
  not policy.ignores(page)
    and reaches(limit, new_failures(before, page, now), counted_requests(before, page, now))
}

pub spec fn site_requests(before: Traffic, after: Traffic, policy: Policy) -> Int {
  after.pages.entry_list().sum(entry => {
    if policy.ignores(entry.key) { 0 } else { counted_requests(before, entry.key, entry.value) }
  })
}

pub spec fn site_failures(before: Traffic, after: Traffic, policy: Policy) -> Int {
  after.pages.entry_list().sum(entry => {
    if policy.ignores(entry.key) { 0 } else { new_failures(before, entry.key, entry.value) }
  })
}

pub spec fn is_clearly_worse(before: Traffic, after: Traffic, policy: Policy) -> Bool {
  reaches(
    policy.ordinary,
    site_failures(before, after, policy),
    site_requests(before, after, policy),
  ) or any page, now in after.pages { page_is_worse(before, page, now, policy) }
}

// A strict page that used to work hasn't been requested, or a page has reached its limit's
// percentage.
spec fn is_in_doubt(before: Traffic, after: Traffic, policy: Policy) -> Bool {
  is_unvisited = any page, _ in before.pages {
    was_working(before, page)
      and policy.is_strict(page)
      and not policy.ignores(page)
      and not after.pages.has(page)
  }

  is_unvisited or any page, now in after.pages {
    limit = if policy.is_strict(page) { policy.strict } else { policy.ordinary }
    failures = new_failures(before, page, now)
    not policy.ignores(page)
      and failures > 0
      and failures * 100 >= limit.percent * counted_requests(before, page, now)
  }
}

// Once the required requests are in, a release is rolled back exactly if it's clearly worse, on one
// page or across the site. Any other is approved, at the latest on five times those requests.
pub proof fn the_verdict_follows_the_limits(before: Traffic, after: Traffic, policy: Policy) {
  spec found = review(before, after, policy)
  spec requests = site_requests(before, after, policy)
  spec is_worse = is_clearly_worse(before, after, policy)

  claim (found.verdict(policy) is :roll_back) == (requests >= policy.required_requests and is_worse)
  claim (found.verdict(policy) is :approve)
    == (requests >= policy.required_requests
      and not is_worse
      and (requests >= 5 * policy.required_requests or not is_in_doubt(before, after, policy)))

  // Before they're in, just those same releases need a warning.
  claim found.needs_warning(policy) == (requests < policy.required_requests and is_worse)

  prove found.requests() == requests
  prove found.extra() == site_failures(before, after, policy)
  prove found.findings.any(finding => finding.is_worse(policy))
    == any page, now in after.pages { page_is_worse(before, page, now, policy) }
  prove if found.findings.any(finding => finding.is_doubtful(policy)) {
    is_in_doubt(before, after, policy)
  }

  prove if not found.unvisited.is_empty() { is_in_doubt(before, after, policy) }
}

pub proof fn no_verdict_on_too_few_requests(before: Traffic, after: Traffic, policy: Policy) {
  require after.total() < policy.required_requests

  claim review(before, after, policy).verdict(policy) is :wait
}

// A release isn't rolled back if the only pages that fail were failing already, or are ignored.
pub proof fn old_failures_never_roll_back(before: Traffic, after: Traffic, policy: Policy) {
  require every page, now in after.pages {
    now.missing + now.server_errors == 0 or was_failing(before, page) or policy.ignores(page)
  }

  claim review(before, after, policy).verdict(policy) is not :roll_back

  the_verdict_follows_the_limits(before, after, policy)
  prove every page, now in after.pages {
    policy.ignores(page) or new_failures(before, page, now) == 0
  }

  prove site_failures(before, after, policy) == 0
}

// If a page had no recent failures, and now has enough to reach its limit, then no amount of good
// service on other pages gets the release approved. It's rolled back once the requests are in.
pub proof fn a_broken_page_is_rolled_back(
  before: Traffic,
  after: Traffic,
  policy: Policy,
  page: Page,
) {
  require before.is_flawless(page) and not policy.ignores(page)
  require after.pages.get(page) is some(now) and {
    limit = if policy.is_strict(page) { policy.strict } else { policy.ordinary }
    failures = now.missing + now.server_errors
    failures >= limit.failures and failures * 100 >= limit.percent * (failures + now.served)
  }

  claim review(before, after, policy).verdict(policy) is not :approve
  claim if site_requests(before, after, policy) >= policy.required_requests {
    review(before, after, policy).verdict(policy) is :roll_back
  }

  the_verdict_follows_the_limits(before, after, policy)
  prove page_is_worse(before, page, after.pages[page], policy)
}

// However flaky a working page was, under the default limits it can't fail all of 15 or more
// requests and have the release approved.
pub proof fn a_dead_page_is_never_approved(
  before: Traffic,
  after: Traffic,
  policy: Policy,
  page: Page,
) {
  require policy.strict == Policy {}.strict and policy.ordinary == Policy {}.ordinary
  require was_working(before, page) and not policy.ignores(page)
  require after.pages.get(page) is some(now)
    and now.served == 0
    and now.missing + now.server_errors >= 15

  claim review(before, after, policy).verdict(policy) is not :approve

  the_verdict_follows_the_limits(before, after, policy)
  prove page_is_worse(before, page, after.pages[page], policy)
}

// A release that crashes on every request to a healthy site is rolled back, however many pages
// those requests are spread over. A healthy site may have had 404s for paths that don't exist.
pub proof fn an_outage_is_rolled_back(before: Traffic, after: Traffic, policy: Policy) {
  require every page, _ in before.pages { before.is_flawless(page) or not before.has_found(page) }
  require every page, now in after.pages {
    now.served + now.missing == 0 and not policy.ignores(page)
  }

  require after.total() >= max(policy.required_requests, policy.ordinary.failures)

  claim review(before, after, policy).verdict(policy) is :roll_back

  the_verdict_follows_the_limits(before, after, policy)
  prove every page, now in after.pages {
    counted_requests(before, page, now) == now.server_errors
      and new_failures(before, page, now) == now.server_errors
  }

  prove site_requests(before, after, policy) == after.total()
  prove site_failures(before, after, policy) == after.total()
}

// A release isn't rolled back if no page fails in a greater share of its requests than it used to.
// The 404s for paths that don't exist aren't failures.
pub proof fn no_worse_is_never_rolled_back(before: Traffic, after: Traffic, policy: Policy) {
  require every page, now in after.pages {
    failures = now.missing + now.server_errors
    failures == 0
      or (now.server_errors == 0 and not before.has_found(page))
      or (before.pages.get(page) is some(past) and past.served > 0 and past.was_found() and {
        failed = past.recent.count(outcome => not outcome.is_success)
        failures * past.recent.size <= failed * (failures + now.served)
      })
  }

  claim review(before, after, policy).verdict(policy) is not :roll_back

  the_verdict_follows_the_limits(before, after, policy)
  prove every page, now in after.pages { new_failures(before, page, now) == 0 } by {
    if was_working(before, page) {
      spec recent = before.pages[page].recent
      spec failed = recent.count(outcome => not outcome.is_success)
      spec failures = now.missing + now.server_errors
      the_same_share_is_allowed(failed, recent.size, failures, failures + now.served)
    }
  }

  prove site_failures(before, after, policy) == 0
}

// A working page failed less than half of its requests, so the cap can't bite on that same share.
proof fn the_same_share_is_allowed(failed: Int, size: Int, failures: Int, requests: Int) {
  require 0 <= failed * 2 < size and 0 <= failures <= requests
  require failures * size <= failed * requests

  claim failures <= (2 * failed * requests).ceil_div(size)
  claim failures <= (2 * requests).ceil_div(3)
}

// The verdict doesn't depend on the 403s and 404s of pages that don't exist, under either release,
// or on the earlier release's redirects to them.
pub proof fn misses_change_no_verdict(
  before: Traffic,
  after: Traffic,
  other_before: Traffic,
  other_after: Traffic,
  policy: Policy,
) {
  require before.differs_only_in_new_pages(other_before)
  require after.differs_only_in_misses(other_after, before)

  claim review(before, after, policy).verdict(policy)
    == review(other_before, other_after, policy).verdict(policy)

  the_verdict_follows_the_limits(before, after, policy)
  the_verdict_follows_the_limits(other_before, other_after, policy)
  misses_add_nothing(before, after, other_after, policy)
  prove every page, now in other_after.pages {
    counted_requests(other_before, page, now) == counted_requests(before, page, now)
      and new_failures(other_before, page, now) == new_failures(before, page, now)
  }

  prove site_requests(other_before, other_after, policy)
    == site_requests(before, other_after, policy)
  prove site_failures(other_before, other_after, policy)
    == site_failures(before, other_after, policy)
  prove is_clearly_worse(other_before, other_after, policy)
    == is_clearly_worse(before, other_after, policy)
  prove is_in_doubt(other_before, other_after, policy) == is_in_doubt(before, other_after, policy)
  prove is_clearly_worse(before, after, policy) == is_clearly_worse(before, other_after, policy)
  prove is_in_doubt(before, after, policy) == is_in_doubt(before, other_after, policy)
}

proof fn misses_add_nothing(before: Traffic, after: Traffic, other: Traffic, policy: Policy) {
  require after.differs_only_in_misses(other, before)

  claim site_requests(before, after, policy) == site_requests(before, other, policy)
  claim site_failures(before, after, policy) == site_failures(before, other, policy)

  spec ours = after.pages.entry_list()
  spec theirs = other.pages.entry_list()
  sums_match(ours, theirs, entry => {
    if policy.ignores(entry.key) { 0 } else { counted_requests(before, entry.key, entry.value) }
  })

  sums_match(ours, theirs, entry => {
    if policy.ignores(entry.key) { 0 } else { new_failures(before, entry.key, entry.value) }
  })
}

// Two tables have the same sum if they share all the entries that add to it, in whatever order.
proof fn sums_match(
  ours: [MapEntry<Page, History>],
  theirs: [MapEntry<Page, History>],
  term: fn(MapEntry<Page, History>) -> Int,
) {
  require ours.all_distinct(entry => entry.key), theirs.all_distinct(entry => entry.key)
  require every entry in ours { term(entry) == 0 or theirs.has(entry) }
  require every entry in theirs { term(entry) == 0 or ours.has(entry) }
  decreases ours.size

  claim ours.sum(term) == theirs.sum(term)

  if ours.last() is some(last) {
    spec rest = ours[..ours.size - 1]
    if theirs.find(last) is some(at) {
      sums_match(rest, theirs.without(at), term)
    } else {
      sums_match(rest, theirs, term)
    }
  }
}
