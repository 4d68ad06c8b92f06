// The terms that claims about traffic use. Their numbers are README.md's and NOTES.md's, and are
// written out so that a change to the code's constants is noticed.
part of traffic

pub spec fn Traffic.total(self) -> Int {
  @pages.values().sum(history => history.served + history.missing + history.server_errors)
}

// Every page that's failing in `earlier` is failing here too, unless it was served in `since`, or
// there were too many pages to remember.
pub spec fn Traffic.keeps_failing_pages(self, earlier: Traffic, since: Traffic) -> Bool {
  earlier.pages.size + since.pages.size >= 20_000 or every page, past in earlier.pages {
    if past.is_failing() and not (since.pages.get(page) is some(answered) and answered.served > 0) {
      @pages.get(page) is some(history) and history.is_failing()
    }
  }
}

// The same, where all that has happened since `earlier` is one request.
pub spec fn Traffic.mends_only_by_success(
  self,
  earlier: Traffic,
  asked: Page,
  outcome: Outcome,
) -> Bool {
  earlier.pages.size >= 20_000 or every page, past in earlier.pages {
    if past.is_failing() and not (page == asked and outcome is :served) {
      @pages.get(page) is some(history) and history.is_failing()
    }
  }
}

// This is `past` with one more request.
spec fn History.follows(self, past: History, outcome: Outcome) -> Bool {
  @served == past.served + [outcome].count_of(:served)
    and @missing == past.missing + [outcome].count_of(:missing)
    and @server_errors == past.server_errors + [outcome].count_of(:server_error)
    and @recent
      == (if past.recent.size < 50 { past.recent[..] } else { past.recent[1..] }) + [outcome]
    and @inherited == if outcome is :served { none } else { past.inherited }
}

// This is `earlier` with one more request, and nothing else has changed.
pub spec fn Traffic.adds_request(self, earlier: Traffic, asked: Page, outcome: Outcome) -> Bool {
  earlier.pages.size >= 20_000
    or (@pages.get(asked) is some(history)
      and history.follows(earlier.pages.get(asked) else History {}, outcome)
      and every page: Page { page == asked or @pages.get(page) == earlier.pages.get(page) })
}

// The page's own requests decide how it stands, whatever it did under older releases.
pub spec fn Traffic.has_served(self, page: Page) -> Bool {
  @pages.get(page) is some(history) and history.served > 0 and history.inherited is none
}

// None of the page's recent requests failed, so all of the next release's failures on it are new.
pub spec fn Traffic.is_flawless(self, page: Page) -> Bool {
  @pages.get(page) is some(history)
    and history.recent.size > 0
    and every outcome in history.recent { outcome is :served }
}

// What's known of a page once the release that answered `since` is trusted in place of the one
// that answered `earlier`.
spec fn handed_over(earlier: Traffic, since: Traffic, page: Page) -> History? {
  own = since.pages.get(page) else History {}
  if own.served == 0 and earlier.pages.get(page) is some(past) and past.is_failing() {
    History { ..own, inherited: past.figures() }
  } else {
    since.pages.get(page)
  }
}

// This is `since`, with the pages that are still failing from `earlier` and nothing else.
pub spec fn Traffic.takes_over(self, earlier: Traffic, since: Traffic) -> Bool {
  earlier.pages.size + since.pages.size >= 20_000
    or every page: Page { @pages.get(page) == handed_over(earlier, since, page) }
}

// A page that worked on probation is held to that record, even if it was failing before.
pub proof fn a_working_page_is_the_next_standard(
  earlier: Traffic,
  since: Traffic,
  trusted: Traffic,
  page: Page,
) {
  require trusted.takes_over(earlier, since) and since.is_flawless(page)
  require earlier.pages.size + since.pages.size < 20_000

  claim trusted.is_flawless(page)
}
