// What one release has answered, page by page, and which pages are still failing from older ones.
part traffic_regrouping, traffic_rules

import bytes { Bytes }
import ./query { Parameters }
import ./requests { Outcome, Page, Request }

// A page is described by its latest requests, so that months of good service can't hide that it
// broke yesterday.
const recent_requests = 50

// A scanner can ask for any number of paths, and the watcher runs for months.
const max_pages = 20_000

pub data Recent { failures: Int, requests: Int }

pub type History {
  pub readonly served: Size = 0,
  pub readonly missing: Size = 0,
  pub readonly server_errors: Size = 0,
  pub readonly recent: List<Outcome> = [],  // oldest first
  // An older release's figures, if the page was failing then or a stranded release lost it, and it
  // has had no success since, other than a 301 or 308.
  pub readonly inherited: Recent? = none,
  pub readonly moved: Size = 0,  // how many of those served were a 301 or 308
}
  claim @moved <= @served
  claim (@recent.size == 0) == (@served == 0 and @missing == 0 and @server_errors == 0)
  claim if @served == 0 { @recent.all(outcome => not outcome.is_success) }
  claim if @missing == 0 and @server_errors == 0 { @recent.all(outcome => outcome.is_success) }

pub fn History.requests(self) -> Int { @served + @missing + @server_errors }

// Beside a 403 or 404, a 301 or 308 may only have sent the visitor on to that.
fn History.was_served(self) -> Bool {
  claim result == (@served > 0 and not @only_redirects_to_misses())

  @served > @moved or (@moved > 0 and @missing == 0)
}

// A page that has only ever answered 403 or 404, or redirected to that, may not exist yet. So it is
// neither working nor failing, unless it's still failing from an older release.
pub fn History.was_found(self) -> Bool {
  claim result == (@inherited is not none or not (@requests() == 0 or @is_absent()))

  @was_served() or @server_errors > 0 or @inherited is not none
}

fn History.recent_failures(self) -> Int { @recent.count(outcome => not outcome.is_success) }

pub fn History.figures(self) -> Recent {
  claim if @recent.size == 0 and @inherited is not none {
    @inherited == result
  } else {
    result.requests == @recent.size
      and result.failures == @recent.size - @recent.count(outcome => outcome.is_success)
  }

  if @recent.is_empty() and @inherited is some(last_known) { return last_known }
  Recent { failures: @recent_failures(), requests: @recent.size }
}

pub fn History.is_failing(self) -> Bool {
  claim result == (@is_unmended() or (@was_found() and @has_failed_lately()))

  if not @was_found() { return false }
  if @inherited is not none and not @was_served() { return true }
  @recent_failures() * 2 >= @recent.size
    or not @recent.last_items(2).any(outcome => outcome.is_success)
}

fn History.record(edit self, outcome: Outcome) {
  claim @follows(old self, outcome)

  // Only a success mends a page, and a 403 or 404 doesn't make one exist.
  claim if (old self).is_failing() and not outcome.is_success { @is_failing() }
  claim if outcome is :missing and not (old self).was_found() { not @was_found() }

  match outcome {
    :served => {
      @served += 1
      @inherited = none
    }
    :moved => {
      @served += 1
      @moved += 1
    }
    :missing => @missing += 1
    :server_error | :timed_out => @server_errors += 1
  }

  @recent.push(outcome)
  if @recent.size > recent_requests { _ = @recent.remove(0) }
}

// Pages that were failing when only these parameters told them apart. The log no longer showed
// which of their parts had failed, so it could be any.
data Unsplit { parameters: Parameters, failing: Map<Page, Recent> }

pub type Traffic { pub readonly pages: Map<Page, History> = Map(), unsplit: List<Unsplit> = [] }

pub History is Bytes
pub Traffic is Bytes

pub fn Traffic.new() -> Traffic { Traffic {} }

// `earlier` is the traffic that this will be compared with, if any.
pub fn Traffic.record(edit self, page: Page, outcome: Outcome, earlier: Traffic = Traffic {}) {
  claim @total() <= (old self).total() + 1
  claim @adds_request(old self, page, outcome, earlier)
  claim @mends_only_by_success(old self, page, outcome, earlier)
  claim if outcome is :served { @has_served(page) }
  claim if outcome is :missing and not earlier.has_found(page) {
    @existing_pages(earlier) <= (old self).existing_pages(earlier)
  }

  // One success mends a page that was only failing under older releases.
  claim if outcome.is_success and (old @pages).get(page) is some(past) and past.recent.is_empty() {
    @is_flawless(page)
  }

  @cut_if_full(earlier)
  @pages.get_or_insert(page, History {}).record(outcome)
}

// How a release on probation came to be the trusted one.
pub type Handover = approved | stranded

// Takes over the pages that were failing under the earlier release, and that this one hasn't
// served. A stranded release has broken the pages that it lost, so those are failing too. An
// approved one may have removed them on purpose.
pub fn Traffic.inherit_failing_pages(edit self, earlier: Traffic, handover: Handover) {
  claim @takes_over(earlier, old self, handover)
  claim @keeps_failing_pages(earlier, old self, handover)

  // Nothing else is carried over.
  claim every page, history in @pages {
    (old @pages).get(page) == history
      or (earlier.pages.get(page) is some(past) and past.is_failing())
      or (handover is :stranded and (old self).has_lost(page, earlier))
  }

  for page, past in earlier.pages {
    invariant @pages.size + _rest.size() <= (old @pages).size + earlier.pages.size
    invariant every known: Page {
      @pages.get(known)
        == if _rest.has(known) {
          (old @pages).get(known)
        } else {
          handed_over(earlier, old self, known, handover)
        }
    }

    is_lost = past.was_found() and @pages.get(page) is some(own) and not own.was_found()
    if not past.is_failing() and not (is_lost and handover is :stranded) { continue }
    edit history = @pages.get_or_insert(page, History {})
    if history.served == history.moved { history.inherited = past.figures() }
  }

  @cut_if_full(Traffic {})
}

fn Traffic.cut_if_full(edit self, earlier: Traffic) {
  if @pages.size >= max_pages { @keep_busiest(max_pages / 2, earlier) }
}

// Paths that were never found go first, however often a scanner has tried them. A page that only
// the earlier release found isn't one of them, since its failures are evidence.
fn Traffic.keep_busiest(edit self, count: Size, earlier: Traffic) {
  claim @pages.size == min(count, old @pages.size)
  claim every page, history in @pages { (old @pages).get(page) == history }

  // No page is forgotten in favor of one that ranks below it.
  claim every page, lost in old @pages {
    @pages.has(page)
      or every other, kept in @pages { not outranks(page, lost, other, kept, earlier) }
  }

  claim every page, lost in old @pages {
    if not @pages.has(page) and exists(page, lost, earlier) {
      (old self).rivals(lost.weight(), earlier) > count
    }
  }

  ranked = @pages.entry_list().sorted_by(entry => {
    was_found = entry.value.was_found() or earlier.pages.get(entry.key)?.was_found() == true
    (not was_found, -(entry.value.requests() + (entry.value.inherited?.requests else 0)))
  })

  kept = Set.of(ranked.first_items(count).map(entry => entry.key))
  proof the_top_is_kept(self, ranked, kept, count, earlier)
  @pages.retain((page, _) => kept.has(page))
  prove @pages.size == (old @pages).entry_list().filter(entry => kept.has(entry.key)).size
}
