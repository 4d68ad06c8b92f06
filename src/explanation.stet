// Words what happened to a release, for someone who has just woken up.
import printf
import time
import unicode
import ./policy { Limit, Policy }
import ./site { Ending, Report, Site }
import ./verdict { Finding, Review }

// A scanner can add thousands of pages, so only the worst are listed.
const max_listed = 30

pub fn file_name(report: Report) -> Text {
  "{report.number.zero_pad(4)}-{time.date(report.at)}-{ending_name(report.ending)}.txt"
}

pub fn ending_name(ending: Ending) -> Str {
  match ending {
    :approved => "approved"
    :rolled_back => "rolled-back"
    :canceled(_) => "canceled"
    :overtaken(_) => "overtaken"
    :stranded => "not-rolled-back"
  }
}

pub fn headline(report: Report) -> Text {
  Report { release, earlier, .. } = report
  printf.replace_control_chars(match report.ending {
    :approved => "Approved: {release} wasn't clearly worse than {earlier}."
    :rolled_back => "Rolled back: {release} was clearly worse than {earlier}, which is live again."
    :canceled(newer) =>
      "Canceled: the link was switched to {newer} while {release} was on probation."
    :overtaken(newer) =>
      "Overtaken: {release} was clearly worse than {earlier}, and {newer} has since been deployed."
    :stranded =>
      "NOT rolled back: {release} is clearly worse than {earlier}, but that folder is gone."
  })
}

pub fn text(report: Report, policy: Policy) -> Text {
  period = "On probation from {clock_time(report.live_since)} to {clock_time(report.at)}."
  "{headline(report)}\n\n{period}\n{evidence(report.review, policy)}"
}

pub fn status(site: Site, policy: Policy) -> Text {
  live = site.live.target
  summary = printf.replace_control_chars(match site.phase {
    :settled => "{live} is live and trusted."
    :on_probation(_) => "{live} is on probation, and is compared with {site.trusted}."
    :condemned(_) => "{live} is clearly worse than {site.trusted}, and is yet to be rolled back."
  })

  review = site.review(policy) else return "{summary}\n"
  "{summary}\n{evidence(review, policy)}"
}

pub fn warning(site: Site, review: Review, policy: Policy) -> Text {
  looks = printf.replace_control_chars("{site.live.target} looks clearly worse than {site.trusted}")
  "Warning: {looks}, but has had too few requests for a verdict.\n{evidence(review, policy)}"
}

pub fn reminder(site: Site, policy: Policy) -> Text { "Still waiting: {status(site, policy)}" }

fn clock_time(at: Moment) -> Text {
  day = time.time_of_day(at)
  "{time.date(at)} {day.hour.zero_pad(2)}:{day.minute.zero_pad(2)}:{day.second.zero_pad(2)} UTC"
}

fn evidence(review: Review, policy: Policy) -> Text {
  var out = "Requests counted: {review.requests()} ({policy.required_requests} required).\n"
  if review.is_worse_overall(policy) {
    out += "New failures across the site: {review.extra()}, which reaches the ordinary limit.\n"
  }

  var rows = review.findings.filter(is_notable)
    .sorted_by(finding => (not finding.is_worse(policy), -finding.extra, not finding.is_strict))
    .map(finding => row(finding, policy))
  for page in review.unvisited {
    rows.push(["{page}", "strict", "working", "-", "not requested"])
  }

  if rows.is_empty() { return out }

  heading: List<Text> = ["Page", "Limit", "Failed before", "Failed now", "Finding"]
  out += "\n" + unicode.format_table([heading] + rows.first_items(max_listed), [])
  if rows.size > max_listed { out += "... and {rows.size - max_listed} more\n" }
  out + "\n{limit_text("Strict", policy.strict)}\n{limit_text("Ordinary", policy.ordinary)}\n"
}

// Leaves out the ordinary pages that are fine, and the paths that have never existed.
fn is_notable(finding: Finding) -> Bool {
  finding.blamed > 0
    or (finding.is_strict and finding.served > 0)
    or (finding.excused > 0 and finding.earlier is :failing(_))
}

fn row(finding: Finding, policy: Policy) -> List<Text> {
  before = match finding.earlier {
    :unseen => "no requests"
    :not_found => "not found"
    :working(recent) | :failing(recent) => "{recent.failures} of {recent.requests}"
  }

  conclusion = if finding.is_worse(policy) {
    "CLEARLY WORSE"
  } else if finding.is_doubtful(policy) {
    "too few requests to tell"
  } else if finding.earlier is :failing(_) {
    if finding.excused > 0 { "already failing, not counted" } else { "mended" }
  } else {
    "within its limit"
  }

  failures = finding.blamed + finding.excused
  [
    "{finding.page}",
    if finding.is_strict { "strict" } else { "ordinary" },
    before,
    "{failures} of {finding.served + failures}",
    conclusion,
  ]
}

fn limit_text(name: Str, limit: Limit) -> Text {
  failures = limit.failures.with_noun("new failure", "new failures")
  "{name} limit: at least {failures}, in at least {limit.percent}% of a page's requests."
}
