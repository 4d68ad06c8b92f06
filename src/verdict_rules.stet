// What's proved about verdicts.
part of verdict

spec fn was_failing(before: Traffic, page: Page) -> Bool {
  before.pages.get(page) is some(history) and history.is_failing()
}

pub proof fn no_verdict_on_too_few_requests(before: Traffic, after: Traffic, policy: Policy) {
  require after.total() < policy.required_requests

  claim review(before, after, policy).verdict(policy) is :wait
}

// A release isn't rolled back if the only pages that fail are those that were failing already.
pub proof fn old_failures_never_roll_back(before: Traffic, after: Traffic, policy: Policy) {
  require every page, now in after.pages {
    now.missing + now.server_errors == 0 or was_failing(before, page)
  }

  claim review(before, after, policy).verdict(policy) is not :roll_back
}

// If a page had no recent failures, and now has enough to reach its limit, then no amount of good
// service on other pages gets the release approved.
pub proof fn a_broken_page_is_never_approved(
  before: Traffic,
  after: Traffic,
  policy: Policy,
  page: Page,
) {
  require before.pages.get(page) is some(past)
    and past.recent.size > 0
    and every outcome in past.recent { outcome is :served }
  require after.pages.get(page) is some(now) and {
    limit = if policy.is_strict(page) { policy.strict } else { policy.ordinary }
    failures = now.missing + now.server_errors
    failures >= limit.failures and failures * 100 >= limit.percent * (failures + now.served)
  }

  claim review(before, after, policy).verdict(policy) is not :approve

  spec finding = examine(page, after.pages[page], before, policy)
  prove finding.is_worse(policy)
  prove review(before, after, policy).findings.has(finding)
}

// Asking for a page before it exists never changes the verdict on the release that adds it.
pub proof fn early_requests_change_no_verdict(
  before: Traffic,
  asked: Traffic,
  after: Traffic,
  policy: Policy,
  page: Page,
) {
  require not before.pages.has(page)
  require asked.pages.get(page) is some(early)
    and early.served == 0
    and early.server_errors == 0
    and early.inherited is none
  require every other: Page {
    other == page or asked.pages.get(other) == before.pages.get(other)
  }

  claim review(asked, after, policy).verdict(policy)
    == review(before, after, policy).verdict(policy)

  spec with_early = review(asked, after, policy)
  spec without = review(before, after, policy)
  prove with_early.findings.size == without.findings.size
  prove every at in 0..without.findings.size {
    with_early.findings[at].requests() == without.findings[at].requests()
      and with_early.findings[at].extra == without.findings[at].extra
      and with_early.findings[at].is_strict == without.findings[at].is_strict
  }

  prove with_early.requests() == without.requests()
  prove with_early.extra() == without.extra()
  prove every awaited in with_early.unvisited { without.unvisited.has(awaited) }
  prove every awaited in without.unvisited { with_early.unvisited.has(awaited) }
  prove with_early.unvisited.is_empty() == without.unvisited.is_empty()
}
