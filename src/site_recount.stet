// How a site's log is counted again, when the parameters that tell pages apart have changed.
part of site

pub type Recount {
  pub readonly parameters: Parameters,  // the new ones
  heads_counted_until: Moment,          // The site's counts include the refused HEADs up to then.
  history: Logged = Logged.new(),
  probation: Logged = Logged.new(),
}

pub fn Recount.new(parameters: Parameters, heads_counted_until: Moment) -> Recount {
  Recount { parameters, heads_counted_until }
}

// Counts a line that the site has already read, both as the policy would now and as the site did.
pub fn Recount.read(edit self, line: [u8], site: Site, policy: Policy) {
  if requests.parse(line, @parameters) is :request(request) and not policy.ignores(request.page) {
    match site.answerer(request) {
      :trusted => @history.record(request, Logged.new())
      :on_probation => @probation.record(request, @history)
      :unknown => {}
    }
  }

  request = match requests.parse(line, site.parameters) {
    :request(counted) => counted
    :refused_head(counted) if counted.at <= @heads_counted_until => counted
    :refused_head(_) | :irrelevant | :unreadable => return
  }

  match site.answerer(request) {
    :trusted => @history.confirm(request, site.baseline)
    :on_probation if site.phase is :on_probation(seen) => @probation.confirm(request, seen)
    :on_probation => @probation.confirm(request, site.condemned_traffic)
    :unknown => {}
  }
}

type Answerer = trusted | on_probation | unknown

// The marks are gone by now, so the second of a switch could be either release's.
fn Site.answerer(self, request: Request) -> Answerer {
  if @absences.any(absence => absence.from <= request.at <= absence.until) { return :unknown }
  if @phase is not :settled
      and request.at >= after_switch(@live_period.from, @live_period.is_marked) {
    return :on_probation
  }

  is_trusted = (@phase is :settled and @is_history(request, @live_period))
    or @trusted_periods.any(period => @is_history(request, period))
  if is_trusted { :trusted } else { :unknown }
}

// With no reports, no other release has been live, so even the second of a switch is history.
fn Site.is_history(self, request: Request, period: Period) -> Bool {
  request.at >= after_switch(period.from, period.is_marked and @reports_made > 0)
    and not period.has_ended_by(request.at)
    and not is_leftover(request, period.returned)
}

fn after_switch(since: Moment, is_marked: Bool) -> Moment {
  if is_marked { since + 1s } else { since }
}
