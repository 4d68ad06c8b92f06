// How a site is saved, and how one that an earlier version saved is read.
part of site

pub Site is Bytes {
  version = 2
  fn upgrade(take old: SiteV1) -> Site {
    var trusted_periods = old.older_periods
    if old.trusted_period is some(latest) { trusted_periods.push(latest) }
    Site {
      live: old.live,
      live_period: Period {
        from: old.live_since,
        returned: old.returned,
        is_marked: old.is_marked,
      },
      trusted: old.trusted,
      baseline: old.baseline,
      phase: old.phase,
      unwritten: old.unwritten,
      reports_made: old.reports_made,
      condemned_traffic: old.condemned_traffic,
      trusted_periods,
      absences: old.absences,
      parameters: old.parameters,
    }
  }
}

// Its defaults are for the still older states that lack those fields.
type SiteV1 {
  live: Link,
  live_since: Moment,
  trusted: Text,
  baseline: Traffic,
  phase: Phase = :settled,
  unwritten: List<Report> = [],
  reports_made: Int = 0,
  condemned_traffic: Traffic = Traffic.new(),
  trusted_period: Period? = none,
  returned: Moment? = none,
  parameters: Parameters = Parameters.of([]),
  is_marked: Bool = true,
  older_periods: List<Period> = [],
  absences: List<Absence> = [],
}
  claim (@phase is :settled) == (@live.target == @trusted)
  claim @phase is :settled or @returned is none

pub SiteV1 is Bytes
