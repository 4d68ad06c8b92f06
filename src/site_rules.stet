// What's proved about whole runs of a site. The program never calls these functions.
part of site

pub type Event = request(Request) | switch(Switch) | judge(Moment) | give_up(Moment)

pub data NextRelease { switch: Switch, requests: List<Request> }
  where requests.all(request => request.at >= switch.since())

fn apply(edit site: Site, event: Event, policy: Policy) {
  match event {
    :request(request) => site.record(request, policy)
    :switch(switch) => site.switch_to(switch, policy, switch.since())
    :judge(at) => site.judge(policy, at)
    :give_up(at) => site.give_up(at)
  }
}

// Returns the live release's verdict, or none if it isn't on probation.
fn pending_verdict(site: Site, policy: Policy) -> Verdict? {
  :on_probation(seen) = site.phase else return none
  verdict.review(site.baseline, seen, policy).verdict(policy)
}

fn pending_pages(site: Site) -> Size {
  if site.phase is :on_probation(seen) {
    seen.pages.size
  } else {
    site.condemned_traffic.pages.size
  }
}

// The next event can't cut a table.
fn has_room(site: Site) -> Bool { site.baseline.pages.size + pending_pages(site) < 20_000 }

// The two sites are the same, apart from their reports and their misses of the absent pages.
spec fn agree(asked: Site, unasked: Site, absent: Set<Page>) -> Bool {
  asked.live == unasked.live
    and asked.live_period == unasked.live_period
    and asked.trusted == unasked.trusted
    and asked.trusted_periods == unasked.trusted_periods
    and asked.baseline.differs_only_in(unasked.baseline, absent)
    and asked.condemned_traffic.differs_only_in(unasked.condemned_traffic, absent)
    and match asked.phase {
      :settled => unasked.phase is :settled
      :on_probation(seen) =>
        unasked.phase is :on_probation(other) and seen.differs_only_in(other, absent)
      :condemned(_) => unasked.phase is :condemned(_)
    }
}

// Takes a site through any events, with and without the requests for some pages that don't exist
// yet. Then the next release answers anything at all, for those pages too. Returns its verdict in
// each case, or none if the tables fill up.
pub fn verdicts_with_and_without_early_requests(
  site: Site,
  absent: Set<Page>,
  events: [Event],
  next: NextRelease,
  policy: Policy,
) -> (Verdict?, Verdict?)? {
  // No release that the site knows of has found those pages, and they go on answering 403 or 404.
  proved require agree(site, site, absent)
  proved require every event in events {
    if event is :request(request) and absent.has(request.page) { request.outcome is :missing }
  }

  claim if result is some((asked, unasked)) { asked == unasked }

  var asked = site, unasked = site
  for event in events {
    invariant agree(asked, unasked, absent)

    if not (has_room(asked) and has_room(unasked)) { return none }
    proof same_pending_verdict(asked, unasked, policy)
    apply(edit asked, event, policy)
    if event is :request(request) and absent.has(request.page) { continue }
    apply(edit unasked, event, policy)
  }

  next_verdicts(asked, unasked, next, policy)
}

// The same for a scan of the trusted release, which may be long enough to fill its table many
// times.
pub fn verdicts_with_and_without_a_scan(
  site: Site,
  scan: [Request],
  next: NextRelease,
  policy: Policy,
) -> (Verdict?, Verdict?)? {
  proved require site.phase is :settled and site.baseline.existing_pages(Traffic.new()) <= 10_000
  proved require every request in scan {
    request.outcome is :missing and not site.baseline.has_found(request.page)
  }

  claim if result is some((scanned, unscanned)) { scanned == unscanned }

  var scanned = site
  for request in scan {
    invariant scanned.phase is :settled and scanned.trusted == site.trusted
    invariant scanned.baseline.existing_pages(Traffic.new()) <= 10_000
    invariant scanned.baseline.differs_only_in_new_pages(site.baseline)

    // Any cut has room for all the pages that exist.
    prove every page: Page {
      if scanned.baseline.has_found(page) { scanned.baseline.has_room_for(page, Traffic.new()) }
    }

    scanned.record(request, policy)
  }

  next_verdicts(scanned, site, next, policy)
}

// Deploys the same release on both sites. Returns none if its own table fills up.
fn next_verdicts(
  take asked: Site,
  take unasked: Site,
  next: NextRelease,
  policy: Policy,
) -> (Verdict?, Verdict?)? {
  proved require asked.trusted == unasked.trusted
  proved require asked.baseline.differs_only_in_new_pages(unasked.baseline)

  claim if result is some((first, second)) { first == second }

  asked.switch_to(next.switch, policy, next.switch.since())
  unasked.switch_to(next.switch, policy, next.switch.since())
  if asked.phase is :settled { return (none, none) }
  for request in next.requests {
    invariant asked.live_period.from == next.switch.since()
    invariant unasked.live_period.from == next.switch.since()
    invariant asked.baseline.differs_only_in_new_pages(unasked.baseline)
    invariant asked.phase is :on_probation(seen)
      and unasked.phase is :on_probation(other)
      and every page: Page { seen.pages.get(page) == other.pages.get(page) }

    if max(pending_pages(asked), pending_pages(unasked)) >= 20_000 { return none }
    asked.record(request, policy)
    unasked.record(request, policy)
  }

  proof same_pending_verdict(asked, unasked, policy)
  (pending_verdict(asked, policy), pending_verdict(unasked, policy))
}

proof fn same_pending_verdict(asked: Site, unasked: Site, policy: Policy) {
  require asked.baseline.differs_only_in_new_pages(unasked.baseline)

  claim if asked.phase is :on_probation(seen)
      and unasked.phase is :on_probation(other)
      and seen.differs_only_in_misses(other, asked.baseline) {
    verdict.review(asked.baseline, seen, policy).verdict(policy)
      == verdict.review(unasked.baseline, other, policy).verdict(policy)
  }

  if asked.phase is :on_probation(seen)
      and unasked.phase is :on_probation(other)
      and seen.differs_only_in_misses(other, asked.baseline) {
    verdict.misses_change_no_verdict(asked.baseline, seen, unasked.baseline, other, policy)
  }
}
