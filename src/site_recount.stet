// How a site's log is counted again, when the parameters that tell pages apart have changed.
part of site

pub type Recount {
  pub readonly parameters: Parameters,  // the new ones
  history: Logged = Logged.new(),
  probation: Logged = Logged.new(),
}

pub fn Recount.new(parameters: Parameters) -> Recount { Recount { parameters } }

// Counts a line that the site has already read, both as the policy would now and as the site did.
pub fn Recount.read(edit self, line: [u8], site: Site, policy: Policy) {
  if requests.parse(line, @parameters) is :request(request) and not policy.ignores(request.page) {
    match site.answerer(request) {
      :trusted => @history.record(request, Logged.new())
      :on_probation => @probation.record(request, @history)
      :unknown => {}
    }
  }

  :request(request) = requests.parse(line, site.parameters) else return
  match site.answerer(request) {
    :trusted => @history.confirm(request, site.baseline)
    :on_probation if site.phase is :on_probation(seen) => @probation.confirm(request, seen)
    :on_probation => @probation.confirm(request, site.condemned_traffic)
    :unknown => {}
  }
}

type Answerer = trusted | on_probation | unknown

// The marks are gone by now, so the second of a switch could be either release's. No switch led to
// the release that was live when the site was first watched.
fn Site.answerer(self, request: Request) -> Answerer {
  delay = if @reports_made == 0 { 0s } else { 1s }
  if @phase is not :settled and request.at >= @live_since + 1s { return :on_probation }
  is_trusted = if @phase is :settled and request.at >= @live_since + delay {
    not is_leftover(request, @returned)
  } else {
    @trusted_period is some(period)
      and period.from + delay <= request.at < period.until
      and not is_leftover(request, period.returned)
  }

  if is_trusted { :trusted } else { :unknown }
}
