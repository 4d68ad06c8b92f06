// How a table is carried over when the parameters that tell pages apart have changed.
part of traffic

// Adds up the pages that only `shared`, the parameters that are listed both before and after the
// change, can't tell apart. `earlier` is the traffic that this will be compared with, if any.
pub fn Traffic.join_pages(edit self, shared: Parameters, earlier: Traffic = Traffic {}) {
  // The order of their requests isn't known, and a failing page mustn't be taken for mended.
  parts = replace(edit @pages, Map()).entry_list().sorted_by(part => part.value.is_failing())
  for MapEntry { key: page, value: history } in parts {
    whole = page.with_only(shared)
    if whole == page or can_be_joined(history, earlier.pages.get(page)) {
      @pages.get_or_insert(whole, History {}).append(history)
    }
  }
}

// Failures that didn't count for their own page mustn't come to count for another.
fn can_be_joined(history: History, earlier: read History?) -> Bool {
  if earlier is some(past) and past.was_found() {
    not past.is_failing()
  } else {
    history.was_found()
  }
}

fn History.append(edit self, later: History) {
  self = History {
    served: @served + later.served,
    missing: @missing + later.missing,
    server_errors: @server_errors + later.server_errors,
    recent: (@recent + later.recent).last_items(recent_requests),
    inherited: later.inherited else @inherited,
    moved: @moved + later.moved,
  }
}
