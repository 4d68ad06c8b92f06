// When each release was live, and so which of them answered a request.
part of site

// A release's timeouts go on being logged for a while after it's taken down.
const timeout_grace = 120s

// A time that one link was live.
pub data Period {
  from: Moment,
  until: Moment? = none,  // It's none while the link is still live.
  // When the link went back to the trusted release from another, if it had stayed there since.
  returned: Moment? = none,
  // `from` is the second of a switch, whose requests only a mark in the log could tell apart.
  is_marked: Bool = true,
}

// The link went missing and came back, at most from one of these times to the other.
pub data Absence { from: Moment, until: Moment }

// The watcher first reads the log with marks in it, which it sets when the link is switched or
// comes back. A recount reads it again from its start, and the marks are gone by then.
type Reading = first | recount

type Answerer = trusted | on_probation | unknown

fn Site.answerer(self, request: Request, reading: Reading) -> Answerer {
  // A recount has to leave out by their time the requests that the marks told apart. Those are from
  // while the link was missing, and from the second of a switch.
  lacks_marks = reading is :recount
  if lacks_marks and @absences.any(absence => absence.from <= request.at <= absence.until) {
    return :unknown
  }

  if @phase is not :settled and @live_period.includes(request, skips_switch: lacks_marks) {
    return :on_probation
  }

  // With no reports, no other release came before the trusted one, so that second is its own.
  skips_switch = lacks_marks and @reports_made > 0
  if @phase is :settled and @live_period.includes(request, skips_switch) { return :trusted }

  // A request that's read late is only taken from the trusted release's last time live. A recount
  // has to find its whole history.
  is_history = match reading {
    :first => request.at < @live_period.from
      and @trusted_periods.last() is some(period)
      and period.includes(request, skips_switch)
    :recount => @trusted_periods.any(period => period.includes(request, skips_switch))
  }

  if is_history { :trusted } else { :unknown }
}

fn Period.includes(self, request: Request, skips_switch: Bool) -> Bool {
  if @until is some(until) and request.at >= until { return false }
  from = if skips_switch and @is_marked { @from + 1s } else { @from }
  request.at >= from and not is_leftover(request, @returned)
}

// The request may have begun under the release that the link came back from.
fn is_leftover(request: Request, returned: Moment?) -> Bool {
  claim result
    == (request.outcome is :timed_out and returned is some(at) and request.at - at < 120s)

  request.outcome is :timed_out and returned is some(at) and request.at - at < timeout_grace
}
