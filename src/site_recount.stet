// How a site's log is counted again, when the parameters that tell pages apart have changed.
part of site

pub type Recount {
  pub readonly parameters: Parameters,  // the new ones
  heads_counted_until: Moment?,         // The site's counts include the refused HEADs up to then.
  history: Logged = Logged.new(),
  probation: Logged = Logged.new(),
}

pub fn Recount.new(parameters: Parameters, heads_counted_until: Moment?) -> Recount {
  Recount { parameters, heads_counted_until }
}

// Counts a line that the site has already read, both as the policy would now and as the site did.
pub fn Recount.read(edit self, line: [u8], site: Site, policy: Policy) {
  if requests.parse(line, @parameters) is :request(request) and not policy.ignores(request.page) {
    match site.answerer(request, :recount) {
      :trusted => @history.record(request, Logged.new())
      :on_probation => @probation.record(request, @history)
      :unknown => {}
    }
  }

  request = match requests.parse(line, site.parameters) {
    :request(counted) => counted
    :refused_head(counted) if @heads_counted_until is some(until) and counted.at <= until => counted
    :refused_head(_) | :irrelevant | :unreadable => return
  }

  match site.answerer(request, :recount) {
    :trusted => @history.confirm(request, site.baseline)
    :on_probation if site.phase is :on_probation(seen) => @probation.confirm(request, seen)
    :on_probation => @probation.confirm(request, site.condemned_traffic)
    :unknown => {}
  }
}
