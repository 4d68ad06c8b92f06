// What one release has answered, page by page, and which pages are still failing from older ones.
import bytes { Bytes }
import ./requests { Outcome, Page }

// A page is described by its latest requests, so that months of good service can't hide that it
// broke yesterday.
const recent_requests = 50

// A scanner can ask for any number of paths, and the watcher runs for months.
const max_pages = 20_000

pub data Recent { failures: Int, requests: Int }

pub type History {
  pub readonly served: Size = 0,
  pub readonly missing: Size = 0,
  pub readonly server_errors: Size = 0,
  pub readonly recent: List<Outcome> = [],  // oldest first
  // The last figures known, if the page was failing under an older release and hasn't been served
  // since.
  pub readonly inherited: Recent? = none,
}
  claim if @served == 0 { not @recent.has(:served) }

pub fn History.requests(self) -> Int { @served + @missing + @server_errors }

// A page that has only ever answered 403 or 404 may not exist yet, so it is neither working nor
// failing, unless it's still failing from an older release.
pub fn History.was_found(self) -> Bool {
  @served > 0 or @server_errors > 0 or @inherited is not none
}

fn History.recent_failures(self) -> Int { @recent.count(outcome => outcome is not :served) }

pub fn History.figures(self) -> Recent {
  if @recent.is_empty() and @inherited is some(last_known) { return last_known }
  Recent { failures: @recent_failures(), requests: @recent.size }
}

pub fn History.is_failing(self) -> Bool {
  claim if @inherited is not none and @served == 0 { result }
  claim if result { @was_found() }
  claim if @was_found() and @recent.count(outcome => outcome is :served) * 2 <= @recent.size {
    result
  }

  claim if @was_found()
      and @recent.size >= 2
      and @recent[@recent.size - 1] is not :served
      and @recent[@recent.size - 2] is not :served {
    result
  }

  claim if @recent.size > 0 and every outcome in @recent { outcome is :served } { not result }

  if not @was_found() { return false }
  @recent_failures() * 2 >= @recent.size or not @recent.last_items(2).has(:served)
}

fn History.record(edit self, outcome: Outcome) {
  // Only a success mends a page, and a 403 or 404 doesn't make one exist.
  claim if (old self).is_failing() and outcome is not :served { @is_failing() }
  claim if not (old self).was_found() and outcome is :missing { not @was_found() }

  match outcome {
    :served => {
      @served += 1
      @inherited = none
    }
    :missing => @missing += 1
    :server_error => @server_errors += 1
  }

  @recent.push(outcome)
  if @recent.size > recent_requests { _ = @recent.remove(0) }
}

pub type Traffic { pub readonly pages: Map<Page, History> = Map() }

pub History is Bytes
pub Traffic is Bytes

pub fn Traffic.new() -> Traffic { Traffic {} }

pub spec fn Traffic.total(self) -> Int {
  @pages.values().sum(history => history.served + history.missing + history.server_errors)
}

// Every page that's failing in `earlier` is failing here too, unless it was served in `since`, or
// there were too many pages to remember.
pub spec fn Traffic.keeps_failing_pages(self, earlier: Traffic, since: Traffic) -> Bool {
  earlier.pages.size + since.pages.size >= max_pages or every page, past in earlier.pages {
    if past.is_failing() and not (since.pages.get(page) is some(answered) and answered.served > 0) {
      @pages.get(page) is some(history) and history.is_failing()
    }
  }
}

// The same, where all that has happened since `earlier` is one request.
pub spec fn Traffic.mends_only_by_success(
  self,
  earlier: Traffic,
  asked: Page,
  outcome: Outcome,
) -> Bool {
  earlier.pages.size >= max_pages or every page, past in earlier.pages {
    if past.is_failing() and not (page == asked and outcome is :served) {
      @pages.get(page) is some(history) and history.is_failing()
    }
  }
}

// `earlier` is the traffic that this will be compared with, if any.
pub fn Traffic.record(edit self, page: Page, outcome: Outcome, earlier: Traffic = Traffic {}) {
  claim @total() <= (old self).total() + 1
  claim @mends_only_by_success(old self, page, outcome)

  if @pages.size >= max_pages { @keep_busiest(max_pages / 2, earlier) }
  @pages.get_or_insert(page, History {}).record(outcome)
}

// Takes over the pages that were failing under the earlier release, and that this one hasn't
// served.
pub fn Traffic.inherit_failing_pages(edit self, earlier: Traffic) {
  claim @keeps_failing_pages(earlier, old self)

  // Nothing else is carried over.
  claim every page, history in @pages {
    (old @pages).get(page) == history
      or (earlier.pages.get(page) is some(past) and past.is_failing())
  }

  for page, past in earlier.pages {
    invariant @pages.size + _rest.size() <= (old @pages).size + earlier.pages.size
    invariant every known, history in @pages {
      history.served == 0 or ((old @pages).get(known) is some(own) and own.served > 0)
    }

    invariant every done, before in earlier.pages {
      if not _rest.has(done) and before.is_failing() {
        @pages.get(done) is some(history) and (history.served > 0 or history.inherited is not none)
      }
    }

    if not past.is_failing() { continue }
    edit history = @pages.get_or_insert(page, History {})
    if history.served == 0 { history.inherited = past.figures() }
  }

  if @pages.size >= max_pages { @keep_busiest(max_pages / 2, Traffic {}) }
}

// Paths that were never found go first, however often a scanner has tried them. A page that only
// the earlier release found isn't one of them, since its failures are evidence.
fn Traffic.keep_busiest(edit self, count: Size, earlier: Traffic) {
  ranked = @pages.entry_list().sorted_by(entry => {
    was_found = entry.value.was_found() or earlier.pages.get(entry.key)?.was_found() == true
    (not was_found, -(entry.value.requests() + (entry.value.inherited?.requests else 0)))
  })

  kept = Set.of(ranked.first_items(count).map(entry => entry.key))
  @pages.retain((page, _) => kept.has(page))
}
