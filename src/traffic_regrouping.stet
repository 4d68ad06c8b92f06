// How a table is carried over when the parameters that tell pages apart have changed.
//
// `shared` is the parameters that are listed both before and after. A *whole* is a page as those
// alone would show it, so every page of either setting is part of just one.
part of traffic

// What the log still has of a table's requests.
pub type Logged {
  pub readonly regrouped: Traffic = Traffic {},  // as the new policy counts them
  // The table's own pages, as it counted them. Only these can show whether the log has lost a
  // request, since the new policy may leave out some that the old one didn't.
  confirmed: Map<Page, History> = Map(),
}

pub fn Logged.new() -> Logged { Logged {} }

// Takes a request as the new policy reads it. `earlier` is what this will be compared with.
pub fn Logged.record(edit self, request: Request, earlier: Logged) {
  @regrouped.record(request.page, request.outcome, earlier.regrouped)
}

// Takes a request as it was read for `table`.
pub fn Logged.confirm(edit self, request: Request, table: Traffic) {
  if not table.pages.has(request.page) { return }
  @confirmed.get_or_insert(request.page, History {}).record(request.outcome)
}

// The wholes that have had successes, and those that have had failures, that the log doesn't have.
data Gaps { successes: Set<Page> = Set(), failures: Set<Page> = Set() }

// A failing page that was carried from an earlier release isn't in the log, unless it's been
// served.
fn Gaps.affect(self, whole: Page, history: History) -> Bool {
  is_carried = history.inherited is not none and history.served == history.moved
  is_carried or @successes.has(whole) or @failures.has(whole)
}

// A probation's requests have to count once, so a whole is only split if the log has them all.
// Returns the wholes that weren't.
pub fn Traffic.regroup_on_probation(
  edit self,
  logged: Logged,
  shared: Parameters,
  earlier: Traffic,
) -> Set<Page> {
  gaps = @join_pages(logged, shared, earlier)
  @pages.retain((whole, history) => gaps.affect(whole, history))
  @note_unsplit(gaps, shared)
  kept = Set.of(@pages.keys())
  for page, history in logged.regrouped.pages {
    if not kept.has(page.with_only(shared)) { @pages[page] = history }
  }

  @cut_if_full(earlier)
  kept
}

// A history is only used a page at a time, so a request may be in both a whole and one of its
// parts. Each part therefore gets whatever the log has for it, however little. `compared` is the
// wholes that the probation has kept, which need their history to be compared with.
pub fn Traffic.regroup_history(edit self, logged: Logged, shared: Parameters, compared: Set<Page>) {
  gaps = @join_pages(logged, shared, Traffic {})
  @pages.retain((whole, history) => compared.has(whole) or gaps.affect(whole, history))
  @note_unsplit(gaps, shared)
  totals = logged.regrouped.totals(shared)
  for page, history in logged.regrouped.pages {
    // What's saved for it includes the requests of the pages that have been split from it.
    was_split = totals.get(page) != history and not compared.has(page)
    if was_split or not @pages.has(page) { @pages[page] = history }
  }

  @cut_if_full(Traffic {})
}

fn Traffic.totals(self, shared: Parameters) -> Map<Page, History> {
  var totals = Map<Page, History>()
  for page, history in @pages {
    totals.get_or_insert(page.with_only(shared), History {}).append(history)
  }

  totals
}

// Remembers the failing wholes whose failures aren't all in the log.
fn Traffic.note_unsplit(edit self, gaps: Gaps, shared: Parameters) {
  for edit older in @unsplit {
    older.parameters = older.parameters.shared_with(shared)
    older.failing =
      Map.of_pairs(older.failing.map((whole, past) => (whole.with_only(shared), past)))
  }

  var failing = Map<Page, Recent>()
  for whole, history in @pages {
    if history.is_failing() and (history.inherited is not none or gaps.failures.has(whole)) {
      failing[whole] = history.figures()
    }
  }

  if not failing.is_empty() { @unsplit.push(Unsplit { parameters: shared, failing }) }
}

// Takes a new page for failing, if it's part of one that was.
pub fn Traffic.excuse_if_unsplit(edit self, page: Page) {
  claim if (old @unsplit).is_empty() or (old self).has_found(page) { identical(self, old self) }
  claim if old @pages.size <= 20_000 { @pages.size <= 20_000 }
  claim if not (old self).has_found(page)
      and (old @unsplit).any(older => older.failing.has(page.with_only(older.parameters))) {
    @pages.get(page) is some(history) and history.is_failing()
  }

  if @pages.get(page)?.was_found() == true { return }
  figures = @unsplit.filter_map(older => older.failing.get(page.with_only(older.parameters))).last()
    else return
  @cut_if_full(Traffic {})
  @pages.get_or_insert(page, History {}).inherited = figures
}

// A whole isn't handed on once one of its pages works, since that page may later be forgotten, and
// would then be excused again.
pub fn Traffic.inherit_unsplit(edit self, earlier: Traffic) {
  for Unsplit { parameters, failing } in earlier.unsplit {
    mended = @working_wholes(parameters).union(earlier.working_wholes(parameters))
    var left = copy failing
    left.retain((whole, _) => not mended.has(whole))
    if not left.is_empty() { @unsplit.push(Unsplit { parameters, failing: left }) }
  }
}

fn Traffic.working_wholes(self, parameters: Parameters) -> Set<Page> {
  Set.of(@pages.filter_map((page, history) => {
    if history.was_found() and not history.is_failing() { page.with_only(parameters) } else { none }
  }))
}

// Adds up the pages of each whole, and returns what the log lacks of them. `earlier` is the traffic
// that this will be compared with.
fn Traffic.join_pages(edit self, logged: Logged, shared: Parameters, earlier: Traffic) -> Gaps {
  var gaps = Gaps {}

  // The order of their requests isn't known, and a failing page mustn't be taken for mended.
  parts = replace(edit @pages, Map()).entry_list().sorted_by(part => part.value.is_failing())
  for MapEntry { key: page, value: history } in parts {
    whole = page.with_only(shared)
    if whole != page and not can_be_joined(history, earlier.pages.get(page)) { continue }
    @pages.get_or_insert(whole, History {}).append(history)

    found = logged.confirmed.get(page) else History {}
    if found.served < history.served { gaps.successes.add(whole) }
    if found.missing < history.missing or found.server_errors < history.server_errors {
      gaps.failures.add(whole)
    }
  }

  gaps
}

// Failures that didn't count for their own page mustn't come to count for another.
fn can_be_joined(history: History, earlier: read History?) -> Bool {
  if earlier is some(past) and past.was_found() {
    not past.is_failing()
  } else {
    history.was_found()
  }
}

fn History.append(edit self, later: History) {
  self = History {
    served: @served + later.served,
    missing: @missing + later.missing,
    server_errors: @server_errors + later.server_errors,
    recent: (@recent + later.recent).last_items(recent_requests),
    inherited: later.inherited else @inherited,
    moved: @moved + later.moved,
  }
}
