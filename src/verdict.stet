// Compares a release with the earlier one, page by page.
import ./policy { Policy }
import ./requests { Page }
import ./traffic { History, Recent, Traffic }

// While a page is in doubt, approval waits for up to this many times the required requests.
const patience = 5

pub type Verdict = wait | approve | roll_back

// How a page did under the earlier release.
pub type Earlier = unseen | not_found | working(Recent) | failing(Recent)

pub data Finding {
  page: Page,
  is_strict: Bool,
  earlier: Earlier,
  served: Size,
  blamed: Int,   // the failures that could be this release's fault
  excused: Int,  // the failures that couldn't, which are left out of every comparison
  extra: Int,    // the blamed failures beyond what the page's past would explain
}

pub fn Finding.requests(self) -> Int { @served + @blamed }

pub fn Finding.is_worse(self, policy: Policy) -> Bool {
  policy.limit(@is_strict).is_reached(@extra, @requests())
}

// The page fails often enough to be worse, but has had too few requests to be sure.
pub fn Finding.is_doubtful(self, policy: Policy) -> Bool {
  policy.limit(@is_strict).has_share(@extra, @requests()) and not @is_worse(policy)
}

fn earlier_of(before: Traffic, page: Page) -> Earlier {
  history = before.pages.get(page) else return :unseen
  if not history.was_found() { return :not_found }
  if history.is_failing() { :failing(history.figures()) } else { :working(history.figures()) }
}

spec fn was_failing(before: Traffic, page: Page) -> Bool {
  before.pages.get(page) is some(history) and history.is_failing()
}

fn examine(page: Page, now: History, before: Traffic, policy: Policy) -> Finding {
  claim result.served == now.served and result.requests() <= now.requests()
  claim 0 <= result.extra <= result.blamed

  // A page that was already failing is judged as if its failures had never been logged.
  claim if was_failing(before, page) { result.blamed == 0 }

  earlier = earlier_of(before, page)
  failures = now.missing + now.server_errors
  (blamed, explained) = match earlier {
    :failing(_) => (0, 0)
    :unseen | :not_found => (now.server_errors, 0)  // Nothing says that the page should exist.
    // A flaky page may fail twice as often as it did, so that bad luck doesn't undo a release.
    :working(recent) => (failures, (2 * recent.failures * now.requests()).ceil_div(recent.requests))
  }

  Finding {
    page,
    is_strict: policy.is_strict(page),
    earlier,
    served: now.served,
    blamed,
    excused: failures - blamed,
    extra: max(blamed - explained, 0),
  }
}

pub data Review {
  findings: List<Finding>,
  unvisited: List<Page>,  // the strict pages that used to work, and that nobody has asked for yet
}

fn is_awaited(page: Page, before: Traffic, after: Traffic, policy: Policy) -> Bool {
  not after.pages.has(page)
    and earlier_of(before, page) is :working(_)
    and policy.is_strict(page)
    and not policy.ignores(page)
}

pub fn review(before: Traffic, after: Traffic, policy: Policy) -> Review {
  claim every page in result.unvisited { is_awaited(page, before, after, policy) }
  claim every page, _ in before.pages {
    if is_awaited(page, before, after, policy) { result.unvisited.has(page) }
  }

  Review {
    findings: after.pages.map((page, now) => examine(page, now, before, policy)),
    unvisited: before.pages.filter_map((page, _) => {
      if is_awaited(page, before, after, policy) { page } else { none }
    }),
  }
}

pub fn Review.requests(self) -> Int { @findings.sum(finding => finding.requests()) }
pub fn Review.extra(self) -> Int { @findings.sum(finding => finding.extra) }

// This catches failures that are spread too thinly for any one page to reach its limit.
pub fn Review.is_worse_overall(self, policy: Policy) -> Bool {
  policy.ordinary.is_reached(@extra(), @requests())
}

pub fn Review.verdict(self, policy: Policy) -> Verdict {
  claim if result is not :wait { @requests() >= policy.required_requests }
  claim if @requests() >= patience * policy.required_requests { result is not :wait }
  claim if result is :approve {
    every finding in @findings { not finding.is_worse(policy) }
  }

  requests = @requests()
  if requests < policy.required_requests { return :wait }
  if @findings.any(finding => finding.is_worse(policy)) or @is_worse_overall(policy) {
    return :roll_back
  }

  has_doubts = not @unvisited.is_empty() or @findings.any(finding => finding.is_doubtful(policy))
  if has_doubts and requests / patience < policy.required_requests { :wait } else { :approve }
}

pub proof fn no_verdict_on_too_few_requests(before: Traffic, after: Traffic, policy: Policy) {
  require after.total() < policy.required_requests

  claim review(before, after, policy).verdict(policy) is :wait
}

// A release isn't rolled back if the only pages that fail are those that were failing already.
pub proof fn old_failures_never_roll_back(before: Traffic, after: Traffic, policy: Policy) {
  require every page, now in after.pages {
    now.missing + now.server_errors == 0 or was_failing(before, page)
  }

  claim review(before, after, policy).verdict(policy) is not :roll_back
}

// If a page had no recent failures, and now has enough to reach its limit, then no amount of good
// service on other pages gets the release approved.
pub proof fn a_broken_page_is_never_approved(
  before: Traffic,
  after: Traffic,
  policy: Policy,
  page: Page,
) {
  require before.pages.get(page) is some(past)
    and past.recent.size > 0
    and every outcome in past.recent { outcome is :served }
  require after.pages.get(page) is some(now) and {
    limit = if policy.is_strict(page) { policy.strict } else { policy.ordinary }
    failures = now.missing + now.server_errors
    failures >= limit.failures and failures * 100 >= limit.percent * (failures + now.served)
  }

  claim review(before, after, policy).verdict(policy) is not :approve

  spec finding = examine(page, after.pages[page], before, policy)
  prove finding.is_worse(policy)
  prove review(before, after, policy).findings.has(finding)
}

// Asking for a page before it exists never changes the verdict on the release that adds it.
pub proof fn early_requests_change_no_verdict(
  before: Traffic,
  asked: Traffic,
  after: Traffic,
  policy: Policy,
  page: Page,
) {
  require not before.pages.has(page)
  require asked.pages.get(page) is some(early)
    and early.served == 0
    and early.server_errors == 0
    and early.inherited is none
  require every other: Page {
    other == page or asked.pages.get(other) == before.pages.get(other)
  }

  claim review(asked, after, policy).verdict(policy)
    == review(before, after, policy).verdict(policy)

  spec with_early = review(asked, after, policy)
  spec without = review(before, after, policy)
  prove with_early.findings.size == without.findings.size
  prove every at in 0..without.findings.size {
    with_early.findings[at].requests() == without.findings[at].requests()
      and with_early.findings[at].extra == without.findings[at].extra
      and with_early.findings[at].is_strict == without.findings[at].is_strict
  }

  prove with_early.requests() == without.requests()
  prove with_early.extra() == without.extra()
  prove every awaited in with_early.unvisited { without.unvisited.has(awaited) }
  prove every awaited in without.unvisited { with_early.unvisited.has(awaited) }
  prove with_early.unvisited.is_empty() == without.unvisited.is_empty()
}
