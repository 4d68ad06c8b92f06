// One site's releases: which is trusted, which is on probation, and what was decided. It knows
// nothing about files, so its rules can be proved.
part site_periods, site_recount, site_rules, site_upgrade

import bytes { Bytes }
import system
import ./policy { Policy }
import ./query { Parameters }
import ./requests { Page, Request }
import ./traffic { Handover, Logged, Traffic }
import ./verdict { Review, Verdict }

// One making of the live link. Pointing it at the same release again makes a different Link.
pub data Link { target: Text, inode: Int, made: system.FileTime }

// The earlier link was live until `earlier_until`, and this one was put in its place in the second
// `at`. A request in between could be either's, or may have found no link at all.
pub data Switch { link: Link, earlier_until: Moment, at: Moment, is_marked: Bool }

// Returns when the new link's requests begin. Without a mark in the log, those in the second of the
// switch could be either release's.
pub fn Switch.since(self) -> Moment {
  if @is_marked { @at } else { @at + 1s }
}

pub type Phase =
  | settled                // The live release is the trusted one.
  | on_probation(Traffic)  // It holds what the live release has answered so far.
  | condemned(Review)      // The live release is clearly worse, and has yet to be taken down.

pub type Ending =
  | approved
  | rolled_back
  | canceled(newer: Text)
  | overtaken(newer: Text)  // It was clearly worse, and a deployment has replaced it.
  | stranded                // It's clearly worse, but the earlier release is gone.

pub data Report {
  number: Int,
  ending: Ending,
  at: Moment,
  release: Text,
  earlier: Text,
  live_since: Moment,
  review: Review,
}

pub type Site {
  pub readonly live: Link,
  pub readonly live_period: Period,
  pub readonly trusted: Text,  // the target that a rollback restores
  // What the trusted release has answered, and the pages that are still failing from older ones.
  pub readonly baseline: Traffic,
  pub readonly phase: Phase = :settled,
  pub readonly unwritten: List<Report> = [],
  pub readonly reports_made: Int = 0,
  // What a condemned release answered on probation, in case it has to stay. It isn't in the Phase,
  // since a case that has been saved can't be given another value.
  condemned_traffic: Traffic = Traffic.new(),
  // The earlier times that the trusted release was live, oldest first. Its requests may be read
  // long afterward, if the watcher was stopped or the web server buffers its log.
  trusted_periods: List<Period> = [],
  pub readonly absences: List<Absence> = [],
  // What the pages in its tables are told apart by. The policy's may have changed since.
  pub readonly parameters: Parameters = Parameters.of([]),
}
  // The trusted release is never on probation. A rollback restores that release, so it can't lead
  // to another rollback.
  claim (@phase is :settled) == (@live.target == @trusted)

  claim @phase is :settled or @live_period.returned is none
  claim @live_period.until is none
  claim every pub method except [switch_to] {
    @live == old @live and @live_period == old @live_period
  }

  // A release never gets the requests of the one that was trusted before it.
  claim every pub method except [switch_to] {
    if @trusted == old @trusted {
      @trusted_periods == old @trusted_periods
    } else {
      @trusted_periods.is_empty()
    }
  }

  // Every probation that ends leaves exactly one report, and nothing else adds or loses one.
  claim every pub method except [forget_written_reports] {
    if @unwritten.size == old @unwritten.size {
      @unwritten == old @unwritten
        and @reports_made == old @reports_made
        and not @has_ended(old self)
    } else {
      @adds_report(old self) and (@has_ended(old self) or @has_just_begun())
    }
  }

// The probation that was open in `past` is over.
spec fn Site.has_ended(self, past: Site) -> Bool {
  past.phase is not :settled and (@phase is :settled or @live != past.live)
}

spec fn Site.has_just_begun(self) -> Bool { @phase is :on_probation(seen) and seen.pages.size == 0 }

// There's one more report than in `past`. It has the next number, and is about that probation.
spec fn Site.adds_report(self, past: Site) -> Bool {
  past.phase is not :settled
    and @unwritten.last() is some(report)
    and @unwritten == past.unwritten + [report]
    and @reports_made == past.reports_made + 1
    and report.number == @reports_made
    and report.release == past.live.target
    and report.earlier == past.trusted
    and report.live_since == past.live_period.from
}

spec fn Site.has_reported(self, past: Site, ending: Ending, review: Review) -> Bool {
  @adds_report(past)
    and @unwritten.last() is some(report)
    and report.ending == ending
    and report.review == review
}

// The two differ at most in their counts, which can be made again from the log.
pub spec fn Site.has_decisions_of(self, other: Site) -> Bool {
  @live == other.live
    and @trusted == other.trusted
    and (@phase is :condemned(_)) == (other.phase is :condemned(_))
    and @unwritten == other.unwritten
    and @reports_made == other.reports_made
}

// The release that's live when a site is first seen has nothing to be compared with, and no switch
// led to it.
pub fn Site.new(live: Link, live_since: Moment, reports_made: Int = 0) -> Site {
  live_period = Period { from: live_since, is_marked: false }
  Site { live, live_period, trusted: live.target, baseline: Traffic.new(), reports_made }
}

// Takes note that the link was switched, whether by a deployment or by a rollback.
pub fn Site.switch_to(edit self, switch: Switch, policy: Policy, now: Moment) {
  spec target = switch.link.target

  claim @live == switch.link and @live_period.is_marked == switch.is_marked
  claim @live_period.from == if switch.is_marked { switch.at } else { switch.at + 1s }
  claim @trusted == old @trusted and identical(@baseline, old @baseline)
  claim if old @phase is :settled {
    @trusted_periods
      == old @trusted_periods + [Period { ..old @live_period, until: switch.earlier_until }]
  } else {
    @trusted_periods == old @trusted_periods
  }

  // Making the trusted release's link again isn't going back to it.
  claim if target == @trusted {
    @live_period.returned
      == if old @live.target == target { old @live_period.returned } else { switch.at }
  }

  // Whatever was pending is gone, and a new release starts with a clean slate.
  claim if target == @trusted { @phase is :settled } else { @has_just_begun() }

  // The report says how it ended, and has the evidence that the release was judged on.
  claim match old @phase {
    :settled => @unwritten == old @unwritten
    :on_probation(seen) =>
      @has_reported(old self, :canceled(target), verdict.review(@baseline, seen, policy))
    :condemned(review) if target == @trusted => @has_reported(old self, :rolled_back, review)
    :condemned(review) => @has_reported(old self, :overtaken(target), review)
  }

  Switch { link, earlier_until, at, is_marked } = switch
  if @phase is :settled {
    @trusted_periods.push(Period { ..@live_period, until: earlier_until })
  }

  if @review(policy) is some(review) {
    ending: Ending = match @phase {
      :condemned(_) if link.target == @trusted => :rolled_back
      :condemned(_) => :overtaken(link.target)
      :on_probation(_) | :settled => :canceled(link.target)
    }

    @report(ending, review, now)
  }

  var returned = @live_period.returned
  if link.target != @trusted { returned = none } else if @phase is not :settled { returned = at }
  @phase = if link.target == @trusted { :settled } else { :on_probation(Traffic.new()) }
  @condemned_traffic = Traffic.new()
  @live = link
  @live_period = Period { from: switch.since(), returned, is_marked }
}

pub fn Site.note_absence(edit self, absence: Absence) {
  claim identical(self, Site { ..old self, absences: old @absences + [absence] })

  @absences.push(absence)
}

spec fn Site.trusted_answered(self, request: Request) -> Bool {
  if request.at >= @live_period.from {
    return @phase is :settled and not is_leftover(request, @live_period.returned)
  }

  @trusted_periods.last() is some(period)
    and period.from <= request.at
    and not (period.until is some(until) and until <= request.at)
    and not is_leftover(request, period.returned)
}

// Counts a request for the release that was live at its time, if that's the live or the trusted
// one.
pub fn Site.record(edit self, request: Request, policy: Policy) {
  claim @live == old @live and @trusted == old @trusted
  claim (@phase is :condemned(_)) == (old @phase is :condemned(_))

  // It's counted once, for the release that answered it and no other.
  claim if policy.ignores(request.page) {
    identical(self, old self)
  } else if (old self).trusted_answered(request) {
    identical(self, Site { ..old self, baseline: @baseline })
      and @baseline.adds_request(old @baseline, request.page, request.outcome, Traffic.new())
      and (request.outcome is not :served or @baseline.has_served(request.page))
  } else if request.at >= @live_period.from and old @phase is :on_probation(earlier) {
    identical(@baseline, old @baseline)
      and @phase is :on_probation(seen)
      and seen.adds_request(earlier, request.page, request.outcome, @baseline)
  } else {
    identical(self, old self)
  }

  claim @baseline.mends_only_by_success(old @baseline, request.page, request.outcome, Traffic.new())
  claim identical(@condemned_traffic, old @condemned_traffic)
  claim if @phase is :on_probation(seen) {
    old @phase is :on_probation(earlier) and seen.total() <= earlier.total() + 1
  }

  if policy.ignores(request.page) { return }
  match @answerer(request, :first) {
    :trusted => @baseline.record(request.page, request.outcome)
    // A condemned release's evidence is final.
    :on_probation => if edit @phase is :on_probation(seen) {
      seen.record(request.page, request.outcome, @baseline)
    }
    :unknown => {}
  }
}

// A crash may be on a page that was failing before it was told apart, so that's excused first. A
// 403 or 404 needs no such excuse, since it doesn't count on a new page.
pub fn Site.excuse_and_record(edit self, request: Request, policy: Policy) {
  claim @has_decisions_of(old self)

  if @phase is :on_probation(_) and request.outcome is :server_error | :timed_out {
    @baseline.excuse_if_unsplit(request.page)
  }

  @record(request, policy)
}

// An open probation goes by the number that its report will have.
pub fn Site.probation_number(self) -> Int { @reports_made + 1 }

// Returns the evidence about the live release, or none if it's trusted.
pub fn Site.review(self, policy: Policy) -> Review? {
  match @phase {
    :settled => none
    :on_probation(seen) => verdict.review(@baseline, seen, policy)
    :condemned(review) => review
  }
}

pub fn Site.judge(edit self, policy: Policy, now: Moment) {
  claim @live == old @live
  claim if old @phase is :on_probation(seen) {
    evidence = verdict.review(old @baseline, seen, policy)
    match evidence.verdict(policy) {
      :wait => identical(self, old self)
      :approve => @phase is :settled
        and @has_reported(old self, :approved, evidence)
        and @baseline.takes_over(old @baseline, seen, :approved)
        and @baseline.keeps_failing_pages(old @baseline, seen, :approved)
      :roll_back => @phase is :condemned(kept)
        and kept == evidence
        and @trusted == old @trusted
        and identical(@baseline, old @baseline)
        and identical(@condemned_traffic, seen)
    }
  } else {
    identical(self, old self)
  }

  :on_probation(seen) = @phase else return
  review = verdict.review(@baseline, seen, policy)
  match review.verdict(policy) {
    :wait => {}
    :roll_back => {
      @condemned_traffic = seen
      @phase = :condemned(review)
    }
    :approve => {
      answered = copy seen
      @report(:approved, review, now)
      @trust_live(answered, :approved)
    }
  }
}

// Leaves a condemned release live, since there's nothing to go back to. The next release is
// compared with it, and isn't blamed for what it broke.
pub fn Site.give_up(edit self, now: Moment) {
  claim if old @phase is :condemned(review) {
    @live == old @live
      and @phase is :settled
      and @has_reported(old self, :stranded, review)
      and @baseline.takes_over(old @baseline, old @condemned_traffic, :stranded)
      and @baseline.keeps_failing_pages(old @baseline, old @condemned_traffic, :stranded)
  } else {
    identical(self, old self)
  }

  :condemned(review) = @phase else return
  @report(:stranded, review, now)
  answered = replace(edit @condemned_traffic, Traffic.new())
  @trust_live(answered, :stranded)
}

// Carries the counts over to the pages of `recount`, which has read the log again.
pub fn Site.regroup(edit self, recount: Recount) {
  claim @parameters == recount.parameters and @has_decisions_of(old self)
  claim if old @phase is :condemned(review) { @phase is :condemned(kept) and kept == review }
  claim @baseline.pages.size <= 20_000
  claim if @phase is :on_probation(seen) { seen.pages.size <= 20_000 }

  shared = @parameters.shared_with(recount.parameters)
  logged = recount.probation
  compared = match edit @phase {
    :settled => Set<Page>()
    :on_probation(seen) => seen.regroup_on_probation(logged, shared, @baseline)
    :condemned(_) => @condemned_traffic.regroup_on_probation(logged, shared, @baseline)
  }

  @baseline.regroup_history(recount.history, shared, compared)
  @parameters = recount.parameters
  for page, history in logged.regrouped.pages {
    if history.server_errors > 0 { @baseline.excuse_if_unsplit(page) }
  }
}

pub fn Site.forget_written_reports(edit self) {
  claim identical(self, Site { ..old self, unwritten: [] })

  @unwritten.clear()
}

fn Site.trust_live(edit self, take answered: Traffic, handover: Handover) {
  answered.inherit_failing_pages(@baseline, handover)
  answered.inherit_unsplit(@baseline)
  @trusted = @live.target
  @trusted_periods.clear()
  @absences.retain(absence => absence.until >= @live_period.from)
  @baseline = answered
  @phase = :settled
}

fn Site.report(edit self, ending: Ending, review: Review, at: Moment) {
  @reports_made += 1
  @unwritten.push(Report {
    number: @reports_made,
    ending,
    at,
    release: @live.target,
    earlier: @trusted,
    live_since: @live_period.from,
    review,
  })
}
