// Compares a release with the earlier one, page by page.
part verdict_rules

import ./policy { Limit, Policy }
import ./requests { Page }
import ./traffic { History, Recent, Traffic }

// While a page is in doubt, approval waits for up to this many times the required requests.
const patience = 5

pub type Verdict = wait | approve | roll_back

// How a page did under the earlier release.
pub type Earlier = unseen | not_found | working(Recent) | failing(Recent)

pub data Finding {
  page: Page,
  is_strict: Bool,
  earlier: Earlier,
  served: Size,
  blamed: Int,   // the failures that could be this release's fault
  excused: Int,  // the failures that couldn't, which are left out of every comparison
  extra: Int,    // the blamed failures beyond what the page's past would explain
}

pub fn Finding.requests(self) -> Int { @served + @blamed }

pub fn Finding.is_worse(self, policy: Policy) -> Bool {
  policy.limit(@is_strict).is_reached(@extra, @requests())
}

// The page fails often enough to be worse, but has had too few requests to be sure.
pub fn Finding.is_doubtful(self, policy: Policy) -> Bool {
  policy.limit(@is_strict).has_share(@extra, @requests()) and not @is_worse(policy)
}

fn earlier_of(before: Traffic, page: Page) -> Earlier {
  history = before.pages.get(page) else return :unseen
  if not history.was_found() { return :not_found }
  if history.is_failing() { :failing(history.figures()) } else { :working(history.figures()) }
}

// A flaky page may fail twice as often as it did, so that bad luck doesn't undo a release. The cap
// leaves it room to reach its limit.
fn allowed_failures(recent: Recent, requests: Int) -> Int {
  min((2 * recent.failures * requests).ceil_div(recent.requests), (2 * requests).ceil_div(3))
}

fn examine(page: Page, now: History, before: Traffic, policy: Policy) -> Finding {
  claim result.page == page and result.is_strict == policy.is_strict(page)
  claim result.blamed == counted_failures(before, page, now)
  claim result.extra == new_failures(before, page, now)
  claim result.served == now.served and result.requests() <= now.requests()
  claim 0 <= result.extra <= result.blamed

  earlier = earlier_of(before, page)
  failures = now.missing + now.server_errors
  (blamed, explained) = match earlier {
    :failing(_) => (0, 0)
    :unseen | :not_found => (now.server_errors, 0)  // Nothing says that the page should exist.
    :working(recent) => (failures, allowed_failures(recent, now.requests()))
  }

  Finding {
    page,
    is_strict: policy.is_strict(page),
    earlier,
    served: now.served,
    blamed,
    excused: failures - blamed,
    extra: max(blamed - explained, 0),
  }
}

pub data Review {
  findings: List<Finding>,
  unvisited: List<Page>,  // the strict pages that used to work, and that nobody has asked for yet
}

fn is_awaited(page: Page, before: Traffic, after: Traffic, policy: Policy) -> Bool {
  not after.pages.has(page)
    and earlier_of(before, page) is :working(_)
    and policy.is_strict(page)
    and not policy.ignores(page)
}

pub fn review(before: Traffic, after: Traffic, policy: Policy) -> Review {
  claim every finding in result.findings { not policy.ignores(finding.page) }
  claim result.findings.sum(finding => finding.served + finding.blamed)
    == site_requests(before, after, policy)
  claim result.findings.sum(finding => finding.extra) == site_failures(before, after, policy)
  claim every finding in result.findings {
    after.pages.get(finding.page) is some(now)
      and finding.is_strict == policy.is_strict(finding.page)
      and finding.extra == new_failures(before, finding.page, now)
      and finding.served + finding.blamed == counted_requests(before, finding.page, now)
  }

  claim every page in result.unvisited { is_awaited(page, before, after, policy) }
  claim every page, _ in before.pages {
    if is_awaited(page, before, after, policy) { result.unvisited.has(page) }
  }

  Review {
    // A page may have been recorded before the policy came to ignore it.
    findings: after.pages
      .map((page, now) => examine(page, now, before, policy))
      .filter(finding => not policy.ignores(finding.page)),
    unvisited: before.pages.filter_map((page, _) => {
      if is_awaited(page, before, after, policy) { page } else { none }
    }),
  }
}

pub fn Review.requests(self) -> Int { @findings.sum(finding => finding.requests()) }
pub fn Review.extra(self) -> Int { @findings.sum(finding => finding.extra) }

// This catches failures that are spread too thinly for any one page to reach its limit.
pub fn Review.is_worse_overall(self, policy: Policy) -> Bool {
  policy.ordinary.is_reached(@extra(), @requests())
}

fn Review.is_worse(self, policy: Policy) -> Bool {
  @findings.any(finding => finding.is_worse(policy)) or @is_worse_overall(policy)
}

// The release would be rolled back, but has had too few requests.
pub fn Review.needs_warning(self, policy: Policy) -> Bool {
  @requests() < policy.required_requests and @is_worse(policy)
}

pub fn Review.verdict(self, policy: Policy) -> Verdict {
  claim if result is not :wait { @requests() >= policy.required_requests }
  claim if @requests() >= patience * policy.required_requests { result is not :wait }
  claim if result is :approve {
    every finding in @findings { not finding.is_worse(policy) }
  }

  requests = @requests()
  if requests < policy.required_requests { return :wait }
  if @is_worse(policy) { return :roll_back }

  has_doubts = not @unvisited.is_empty() or @findings.any(finding => finding.is_doubtful(policy))
  if has_doubts and requests / patience < policy.required_requests { :wait } else { :approve }
}
