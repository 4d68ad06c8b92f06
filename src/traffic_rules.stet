// The terms that claims about traffic use. Their numbers are README.md's and NOTES.md's, and are
// written out so that a change to the code's constants is noticed.
part of traffic

pub spec fn Traffic.total(self) -> Int {
  @pages.values().sum(history => history.served + history.missing + history.server_errors)
}

// It has answered with 403 or 404, and its only successes, if any, were 301 or 308.
spec fn History.only_redirects_to_misses(self) -> Bool { @missing > 0 and @served == @moved }

// It has answered with 403 or 404, and otherwise only with 301 or 308.
spec fn History.is_absent(self) -> Bool {
  @missing > 0 and @missing + @moved == @served + @missing + @server_errors
}

// It was failing under an older release, and nothing has shown since that it works.
spec fn History.is_unmended(self) -> Bool {
  @inherited is not none and (@served == 0 or @only_redirects_to_misses())
}

// At least half of its recent requests failed, or its last two did.
spec fn History.has_failed_lately(self) -> Bool {
  size = @recent.size
  @recent.count(outcome => outcome.is_success) * 2 <= size
    or (size >= 2 and not @recent[size - 1].is_success and not @recent[size - 2].is_success)
}

pub spec fn Traffic.has_found(self, page: Page) -> Bool {
  @pages.get(page) is some(history) and history.was_found()
}

// The page exists, as far as this release or the one that it's compared with has shown.
spec fn exists(page: Page, history: History, compared: Traffic) -> Bool {
  history.was_found() or compared.has_found(page)
}

// The page doesn't exist, and no redirect has been counted as a success for it.
spec fn Traffic.has_only_missed(self, page: Page) -> Bool {
  history = @pages.get(page) else return true
  not history.was_found() and history.served == 0
}

// The two tables are the same, apart from pages that are new to both.
pub spec fn Traffic.differs_only_in_new_pages(self, other: Traffic) -> Bool {
  every page: Page {
    @pages.get(page) == other.pages.get(page) or not (@has_found(page) or other.has_found(page))
  }
}

// The two tables are the same, apart from the 403s and 404s of pages that don't exist.
pub spec fn Traffic.differs_only_in_misses(self, other: Traffic, compared: Traffic) -> Bool {
  every page: Page {
    @pages.get(page) == other.pages.get(page)
      or (@has_only_missed(page) and other.has_only_missed(page) and not compared.has_found(page))
  }
}

// Both tables have only missed the absent pages, and they're the same on every other.
pub spec fn Traffic.differs_only_in(self, other: Traffic, absent: Set<Page>) -> Bool {
  every page: Page {
    if absent.has(page) {
      @has_only_missed(page) and other.has_only_missed(page)
    } else {
      @pages.get(page) == other.pages.get(page)
    }
  }
}

// How busy a page is, counting the requests in its last known figures.
spec fn History.weight(self) -> Int {
  carried = if @inherited is some(last_known) { last_known.requests } else { 0 }
  @served + @missing + @server_errors + carried
}

// A page that exists comes before one that doesn't, and otherwise the busier one comes first.
spec fn outranks(
  page: Page,
  history: History,
  other: Page,
  rival: History,
  compared: Traffic,
) -> Bool {
  if exists(page, history, compared) == exists(other, rival, compared) {
    history.weight() > rival.weight()
  } else {
    exists(page, history, compared)
  }
}

pub spec fn Traffic.existing_pages(self, compared: Traffic) -> Int {
  @pages.entry_list().count(entry => exists(entry.key, entry.value, compared))
}

// The number of pages that exist and are at least that busy.
spec fn Traffic.rivals(self, weight: Int, compared: Traffic) -> Int {
  @pages.entry_list().count(entry => {
    exists(entry.key, entry.value, compared) and entry.value.weight() >= weight
  })
}

// The next request can't make the table forget this page. If it's full, then the page exists, and
// fewer than 10,000 others exist and are as busy.
pub spec fn Traffic.has_room_for(self, page: Page, compared: Traffic) -> Bool {
  history = @pages.get(page) else return true
  @pages.size < 20_000
    or (exists(page, history, compared) and @rivals(history.weight(), compared) <= 10_000)
}

// The table has been cut, to pages that all exist and are at least as busy as this one.
spec fn Traffic.crowds_out(self, history: History) -> Bool {
  @pages.size == 10_000
    and every _, kept in @pages { kept.was_found() and kept.weight() >= history.weight() }
}

// The page existed in `earlier`, and here it has only been answered with 403 or 404, or redirected.
spec fn Traffic.has_lost(self, page: Page, earlier: Traffic) -> Bool {
  earlier.has_found(page) and @pages.has(page) and not @has_found(page)
}

// Every page that's failing in `earlier` is failing here too, unless it was served in `since`. So
// is every page that a stranded release lost. The only exceptions are pages that were crowded out.
pub spec fn Traffic.keeps_failing_pages(
  self,
  earlier: Traffic,
  since: Traffic,
  handover: Handover,
) -> Bool {
  every page, past in earlier.pages {
    was_served = since.pages.get(page) is some(answered) and answered.was_served()
    if (past.is_failing() and not was_served)
        or (handover is :stranded and since.has_lost(page, earlier)) {
      (@pages.get(page) is some(history) and history.is_failing())
        or (earlier.pages.size + since.pages.size >= 20_000
          and handed_over(earlier, since, page, handover) is some(lost)
          and @crowds_out(lost))
    }
  }
}

// The same, where all that has happened since `earlier` is one request.
pub spec fn Traffic.mends_only_by_success(
  self,
  earlier: Traffic,
  asked: Page,
  outcome: Outcome,
  compared: Traffic,
) -> Bool {
  every page, past in earlier.pages {
    if past.is_failing()
        and not (page == asked and outcome.is_success)
        and earlier.has_room_for(page, compared) {
      @pages.get(page) is some(history) and history.is_failing()
    }
  }
}

// This is `past` with one more request.
spec fn History.follows(self, past: History, outcome: Outcome) -> Bool {
  @served == past.served + [outcome].count_of(:served) + [outcome].count_of(:moved)
    and @moved == past.moved + [outcome].count_of(:moved)
    and @missing == past.missing + [outcome].count_of(:missing)
    and @server_errors
      == past.server_errors + [outcome].count_of(:server_error) + [outcome].count_of(:timed_out)
    and @recent
      == (if past.recent.size < 50 { past.recent[..] } else { past.recent[1..] }) + [outcome]
    and @inherited == if outcome is :served { none } else { past.inherited }
}

// This is `earlier` with one more request. Nothing else has changed, except that the pages that it
// had no room for may have been forgotten.
pub spec fn Traffic.adds_request(
  self,
  earlier: Traffic,
  asked: Page,
  outcome: Outcome,
  compared: Traffic,
) -> Bool {
  history = @pages.get(asked) else return false
  is_counted = history.follows(earlier.pages.get(asked) else History {}, outcome)
    or (history.follows(History {}, outcome) and not earlier.has_room_for(asked, compared))
  is_counted and @pages.size <= min(earlier.pages.size + 1, 20_000) and every page: Page {
    page == asked
      or @pages.get(page) == earlier.pages.get(page)
      or (not @pages.has(page) and not earlier.has_room_for(page, compared))
  }
}

// The page's own requests decide how it stands, whatever it did under older releases.
pub spec fn Traffic.has_served(self, page: Page) -> Bool {
  @pages.get(page) is some(history) and history.served > 0 and history.inherited is none
}

// None of the page's recent requests failed, so all of the next release's failures on it are new.
pub spec fn Traffic.is_flawless(self, page: Page) -> Bool {
  @pages.get(page) is some(history)
    and history.recent.size > 0
    and not (history.is_absent() or history.is_unmended())
    and every outcome in history.recent { outcome.is_success }
}

// What's known of a page once the release that answered `since` is trusted in place of the one
// that answered `earlier`.
spec fn handed_over(earlier: Traffic, since: Traffic, page: Page, handover: Handover) -> History? {
  own = since.pages.get(page) else History {}
  if own.served == own.moved
      and earlier.pages.get(page) is some(past)
      and (past.is_failing() or (handover is :stranded and since.has_lost(page, earlier))) {
    History { ..own, inherited: past.figures() }
  } else {
    since.pages.get(page)
  }
}

// This is `since`, with the failing pages that are handed over and nothing else. If that's too
// many, a page that exists is only forgotten when it's crowded out.
pub spec fn Traffic.takes_over(self, earlier: Traffic, since: Traffic, handover: Handover) -> Bool {
  @pages.size < 20_000 and every page: Page {
    @pages.get(page) == handed_over(earlier, since, page, handover)
      or (earlier.pages.size + since.pages.size >= 20_000
        and not @pages.has(page)
        and handed_over(earlier, since, page, handover) is some(lost)
        and (not lost.was_found() or @crowds_out(lost)))
  }
}

// A page that worked on probation is held to that record, even if it was failing before.
pub proof fn a_working_page_is_the_next_standard(
  earlier: Traffic,
  since: Traffic,
  trusted: Traffic,
  handover: Handover,
  page: Page,
) {
  require trusted.takes_over(earlier, since, handover) and since.is_flawless(page)
  require since.pages[page].was_served()

  claim trusted.is_flawless(page)
    or (handed_over(earlier, since, page, handover) is some(lost) and trusted.crowds_out(lost))
}

// However many paths answer 403 or 404, no page that exists is forgotten while at most 10,000 do.
pub proof fn a_scan_crowds_out_nothing(traffic: Traffic, page: Page, compared: Traffic) {
  require traffic.existing_pages(compared) <= 10_000
  require traffic.has_found(page) or compared.has_found(page)

  claim traffic.has_room_for(page, compared)
}

// What `keep_busiest` needs to know about the first `count` of the sorted pages.
proof fn the_top_is_kept(
  traffic: Traffic,
  ranked: [MapEntry<Page, History>],
  kept: Set<Page>,
  count: Size,
  compared: Traffic,
) {
  spec all = traffic.pages.entry_list()
  spec size = min(count, ranked.size)

  require is_permutation(ranked, all)
  require every page: Page {
    kept.has(page) == ranked[..size].map(entry => entry.key).has(page)
  }

  require every later in 0..ranked.size {
    every at in 0..later {
      not outranks(
        ranked[later].key,
        ranked[later].value,
        ranked[at].key,
        ranked[at].value,
        compared,
      )
    }
  }

  claim all.count(entry => kept.has(entry.key)) == size
  claim every lost in all {
    kept.has(lost.key) or every other in all {
      not (kept.has(other.key) and outranks(lost.key, lost.value, other.key, other.value, compared))
    }
  }

  claim every lost in all {
    if not kept.has(lost.key) and exists(lost.key, lost.value, compared) {
      traffic.rivals(lost.value.weight(), compared) > count
    }
  }

  prove every at in size..ranked.size { not kept.has(ranked[at].key) }
  prove ranked[..size].count(entry => kept.has(entry.key)) == size
}
