// What one release has answered, page by page.
import bytes { Bytes }
import ./requests { Outcome, Page }

// A page is described by its latest requests, so that months of good service can't hide that it
// broke yesterday.
const recent_requests = 50

// A scanner can ask for any number of paths, and the watcher runs for months.
const max_pages = 20_000

pub type History {
  pub readonly served: Size = 0,
  pub readonly missing: Size = 0,
  pub readonly server_errors: Size = 0,
  pub readonly recent: List<Outcome> = [],  // oldest first
}
  claim if @served == 0 { not @recent.has(:served) }

pub fn History.requests(self) -> Int { @served + @missing + @server_errors }

// A page that has only ever answered 403 or 404 may not exist yet, so it is neither working nor
// failing.
pub fn History.was_found(self) -> Bool { @served > 0 or @server_errors > 0 }

pub fn History.recent_failures(self) -> Int { @recent.count(outcome => outcome is not :served) }

pub fn History.is_failing(self) -> Bool {
  claim if result { @was_found() }
  claim if @was_found() and @recent.count(outcome => outcome is :served) * 2 <= @recent.size {
    result
  }

  claim if @was_found()
      and @recent.size >= 2
      and @recent[@recent.size - 1] is not :served
      and @recent[@recent.size - 2] is not :served {
    result
  }

  claim if @recent.size > 0 and every outcome in @recent { outcome is :served } { not result }

  if not @was_found() { return false }
  @recent_failures() * 2 >= @recent.size or not @recent.last_items(2).has(:served)
}

fn History.record(edit self, outcome: Outcome) {
  match outcome {
    :served => @served += 1
    :missing => @missing += 1
    :server_error => @server_errors += 1
  }

  @recent.push(outcome)
  if @recent.size > recent_requests { _ = @recent.remove(0) }
}

pub type Traffic { pub readonly pages: Map<Page, History> = Map() }

pub History is Bytes
pub Traffic is Bytes

pub fn Traffic.new() -> Traffic { Traffic {} }

pub spec fn Traffic.total(self) -> Int {
  @pages.values().sum(history => history.served + history.missing + history.server_errors)
}

// Every page that's failing in `earlier` is failing here too, unless it was served in `since`, or
// there were too many pages to remember.
pub spec fn Traffic.keeps_failing_pages(self, earlier: Traffic, since: Traffic) -> Bool {
  earlier.pages.size + since.pages.size >= max_pages or every page, past in earlier.pages {
    if past.is_failing() and not (since.pages.get(page) is some(answered) and answered.served > 0) {
      @pages.get(page) is some(history) and history.is_failing()
    }
  }
}

// `earlier` is the traffic that this will be compared with, if any.
pub fn Traffic.record(edit self, page: Page, outcome: Outcome, earlier: Traffic = Traffic {}) {
  claim @total() <= (old self).total() + 1

  if @pages.size >= max_pages { @keep_busiest(max_pages / 2, earlier) }
  @pages.get_or_insert(page, History {}).record(outcome)
}

// Paths that were never found go first, however often a scanner has tried them. A page that only
// the earlier release found isn't one of them, since its failures are evidence.
fn Traffic.keep_busiest(edit self, count: Size, earlier: Traffic) {
  ranked = @pages.entry_list().sorted_by(entry => {
    was_found = entry.value.was_found() or earlier.pages.get(entry.key)?.was_found() == true
    (not was_found, -entry.value.requests())
  })

  kept = Set.of(ranked.first_items(count).map(entry => entry.key))
  @pages.retain((page, _) => kept.has(page))
}
