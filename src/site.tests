import ./query
import ./requests { Outcome }
import ./samples { is_absent, is_failure, log_line, page, status_of, traffic_of }
import ./traffic { Recent }
import ./verdict { Earlier }

const rules = Policy { required_requests: 10 }
const start = Moment.from_seconds(1_800_000_000)

fn link_to(target: Str, inode: Int) -> Link {
  Link { target, inode, made: system.FileTime.of(start) }
}

fn switch_at(at: Moment, target: Str, inode: Int) -> Switch {
  Switch { link: link_to(target, inode), earlier_until: at, at, is_marked: true }
}

fn Site.deploy(edit self, target: Str) {
  @switch_to(switch_at(start, target, @live.inode + 1), rules, start)
}

fn Site.answer(edit self, outcome: Outcome, times: Int, path: Str = "/menu", at: Moment = start) {
  for _ in 0..times { @record(Request { at, page: page(path), outcome }, rules) }
}

fn Site.read(edit self, lines: [Text]) {
  for line in lines {
    if requests.parse(line, @parameters) is :request(request) { @excuse_and_record(request, rules) }
  }
}

fn Site.endings(self) -> List<Text> {
  @unwritten.map(report => "{report.number} {report.release} {report.ending}")
}

fn site_with_b_on_probation() -> Site {
  var site = Site.new(link_to("a", 0), start)
  site.answer(:served, 20)
  site.deploy("b")
  site
}

test "an approved release becomes the one that's trusted" {
  var site = site_with_b_on_probation()
  site.answer(:served, 9)
  site.judge(rules, start)
  expect site.trusted == "a"
  site.answer(:served, 1)
  site.judge(rules, start)
  expect site.trusted == "b" and site.endings() == ["1 b approved"]
  expect site.baseline.pages[page("/menu")].served == 10
}

test "a rollback is reported once it's seen, and triggers no other" {
  var site = site_with_b_on_probation()
  site.answer(:server_error, 10)
  site.judge(rules, start)
  expect site.phase is :condemned(_) and site.endings() == []
  site.deploy("a")
  site.answer(:server_error, 500)
  site.judge(rules, start)
  expect site.phase is :settled and site.endings() == ["1 b rolled_back"]
}

test "a newer deployment cancels the verdict, and is compared with the trusted release" {
  var site = site_with_b_on_probation()
  newer = each("b", "c")
  (failures, ending) = each((9, Ending.canceled(newer)), (10, Ending.overtaken(newer)))
  site.answer(:missing, failures)
  site.judge(rules, start)
  site.deploy(newer)
  site.answer(:missing, 9)
  site.judge(rules, start)
  expect site.phase is :on_probation(_) and site.unwritten.size == 1
  expect site.unwritten[0].ending == ending
  site.answer(:missing, 1)
  site.judge(rules, start)
  expect site.phase is :condemned(_) and site.trusted == "a"
}

test "going back by hand ends the probation" {
  var site = site_with_b_on_probation()
  site.deploy("a")
  expect site.phase is :settled and site.unwritten[0].ending == :canceled("a")
}

test "requests from before the switch don't count, however late they're logged" {
  var site = site_with_b_on_probation()
  site.answer(:served, 50, at: start - 1s)
  site.judge(rules, start)
  expect site.review(rules)?.requests() == 0
}

test "a late request is the trusted release's only if that was live at its time" {
  var site = Site.new(link_to("a", 0), start)
  site.switch_to(
    Switch { ..switch_at(start + 3s, "b", 1), earlier_until: start + 2s },
    rules,
    start,
  )
  site.switch_to(switch_at(start + 5s, "c", 2), rules, start)
  for second in -1..5 { site.answer(:server_error, 1, at: start + 1s * second) }
  site.judge(rules, start)
  expect site.baseline.pages[page("/menu")].requests() == 2 and site.review(rules)?.requests() == 0

  site.answer(:served, 10, at: start + 5s)
  site.judge(rules, start)
  site.answer(:server_error, 1, at: start)
  site.judge(rules, start)
  expect site.trusted == "c" and site.baseline.pages[page("/menu")].requests() == 10
}

test "a release on probation has no grace for timeouts, even just after a rollback" {
  var site = site_with_b_on_probation()
  site.deploy("a")
  site.deploy("b")
  site.answer(:timed_out, 10)
  site.judge(rules, start)
  expect site.phase is :condemned(_)
}

test "an ignored page doesn't count" {
  var site = site_with_b_on_probation()
  request = Request { at: start, page: page("/health"), outcome: :served }
  site.record(request, Policy { ignored_paths: ["/health"] })
  expect site.review(rules)?.requests() == 0
}

test "a scanner doesn't wipe out the evidence of a missing menu" {
  var site = site_with_b_on_probation()
  site.answer(:missing, 1)
  site.judge(rules, start)
  for n in 0..25_000 { site.answer(:missing, 2, "/{n}") }
  expect site.review(rules)?.requests() == 1
}

test "a release that can't be rolled back stays" {
  var site = site_with_b_on_probation()
  site.answer(:server_error, 10)
  site.judge(rules, start)
  site.give_up(start)
  expect site.trusted == "b" and site.endings() == ["1 b stranded"]
}

type Release = a | b | c
type Times = Int where 1 <= it <= 12
type Step = deploy(Release) | answer(Outcome, Times) | roll_back

test "each probation ends in one report, and a verdict needs requests of its own" (
  steps: List<Step>,
) {
  var site = Site.new(link_to("a", 0), start), probations = 0, answered = 0
  for step in steps {
    was_pending = site.phase is :on_probation(_)
    match step {
      :deploy(release) => {
        if release.name != site.trusted { probations += 1 }
        site.deploy(release.name)
        answered = 0
      }
      :answer(outcome, times) => {
        site.answer(outcome, times)
        site.judge(rules, start)
        answered += times
        if was_pending and site.phase is not :on_probation(_) { expect answered >= 10 }
      }
      :roll_back => if site.phase is :condemned(_) { site.deploy(site.trusted) }
    }

    expect site.unwritten.size == probations - if site.phase is :settled { 0 } else { 1 }
  }
}

type Runs = List<(Outcome, Times)> where it.size <= 3
type Fate = canceled | judged | rolled_back | stranded

// The runs are the menu's answers, first on probation and then under whichever release is trusted.
data Deployment { on_probation: Runs, fate: Fate, afterward: Runs }

fn outcomes_of(runs: Runs) -> List<Outcome> { runs.flat_map(run => List.filled(run.1, run.0)) }

fn Site.restart(edit self) {
  self = bytes.try_decode<Site>(bytes.encode(self)) else panic("a saved site reads back")
}

// One trusted release's answers for a page. If it had to stay, `condemned_for` has the first of
// them, which it gave on probation.
data Term { answers: List<Outcome> = [], condemned_for: List<Outcome> = [] }

// How a page stands, as README.md words it, given its answers under each trusted release in turn.
fn standing(releases: [Term]) -> Earlier {
  Term { answers, condemned_for } = (releases.last() else return :unseen)
  earlier = standing(releases[..releases.size - 1])
  latest = answers.last_items(50)
  figures = Recent { failures: latest.count(is_failure), requests: latest.size }
  is_mended = answers.has(:served) or (answers.has(:moved) and not answers.has(:missing))
  if not is_mended and earlier is :failing(last_known) {
    return :failing(if answers.is_empty() { last_known } else { figures })
  }

  if not is_mended and earlier is :working(_) and is_absent(condemned_for) {
    return :failing(figures)
  }

  if answers.is_empty() { return :unseen }
  if is_absent(answers) { return :not_found }
  last_two_failed = answers.size >= 2 and answers.last_items(2).all(is_failure)
  if figures.failures * 2 >= latest.size or last_two_failed {
    :failing(figures)
  } else {
    :working(figures)
  }
}

test "a page's standing follows from what every trusted release answered" (
  deployments: List<Deployment>,
) {
  var site = Site.new(link_to("first", 0), start), trusted: List<Term> = [Term {}]
  for number, deployment in deployments {
    site.deploy("{number}")
    answers = outcomes_of(deployment.on_probation)
    for given in answers { site.answer(given, 1) }
    if deployment.fate is not :canceled {
      outcome: Outcome = if deployment.fate is :judged { :served } else { :server_error }
      site.answer(outcome, 50, "/{number}")
      site.judge(rules, start)
    }

    site.restart()
    if deployment.fate is :stranded { site.give_up(start) }
    has_stayed = site.trusted == "{number}"
    if has_stayed {
      had_to_stay = site.unwritten.last()?.ending == :stranded
      trusted.push(Term { answers, condemned_for: if had_to_stay { answers } else { [] } })
    } else {
      site.deploy(site.trusted)
    }

    // No time passes here, so every timeout after a return is within its grace.
    afterward = outcomes_of(deployment.afterward)
    for given in afterward { site.answer(given, 1) }
    trusted[trusted.size - 1].answers.append(
      afterward.filter(outcome => has_stayed or outcome != :timed_out)
    )
    site.forget_written_reports()

    next = verdict.review(site.baseline, traffic_of([("/menu", :server_error, 1)]), rules)
    expected = standing(trusted)
    expect next.findings[0].earlier == expected
    expect next.findings[0].blamed == if expected is :failing(_) { 0 } else { 1 }
    expect verdict.review(site.baseline, Traffic.new(), rules).unvisited.has(page("/menu"))
      == (expected is :working(_))
  }
}

test "no release is blamed for a page that the one before lost, if that had to stay" (
  before: Runs,
  visits: List<Visit>,
  next: Runs,
) {
  var site = Site.new(link_to("a", 0), start)
  for (outcome, times) in before { site.answer(outcome, times) }
  site.answer(:served, 1)
  site.deploy("b")
  site.visit_menu(visits + [:not_found])
  site.answer(:server_error, 600, "/")
  site.judge(rules, start)
  site.give_up(start)
  expect site.endings() == ["1 b stranded"]

  site.deploy("c")
  for (outcome, times) in next { site.answer(outcome, times) }
  site.answer(:served, 10, "/")
  expect pending_verdict(site, rules) == :approve
}

// The requests that a web server turns down by itself, without looking at the release.
table Refusal     | method: Str | version: Str | status: Int {
  malformed       | "GET"       | "HTTX"       | 400
  not_allowed     | "TRACE"     | "HTTP/1.1"   | 405
  too_slow        | "GET"       | "HTTP/1.1"   | 408
  too_large       | "POST"      | "HTTP/1.1"   | 413
  wrong_host      | "GET"       | "HTTP/2.0"   | 421
  unknown_method  | "FOO"       | "HTTP/1.1"   | 501
  unknown_version | "GET"       | "HTTP/9.9"   | 505
}

data Probe { refusal: Refusal, is_for_menu: Bool, times: Times }

fn Site.refuse(edit self, probes: [Probe]) {
  for Probe { refusal, is_for_menu, times } in probes {
    path = if is_for_menu { "/menu" } else { "/admin" }
    line = log_line(start, "{refusal.method} {path} {refusal.version}", refusal.status)
    @read(List.filled(times, line))
  }
}

test "requests that the web server turns down neither undo a release nor excuse one" (
  before: List<Probe>,
  after: List<Probe>,
  outcome: Outcome,
) {
  var site = Site.new(link_to("a", 0), start)
  site.answer(:served, 20)
  site.refuse(before)
  site.deploy("b")
  site.refuse(after)
  site.answer(outcome, 9)
  site.judge(rules, start)
  expect site.phase is :on_probation(_)
  site.answer(outcome, 1)
  site.judge(rules, start)
  if is_failure(outcome) { expect site.phase is :condemned(_) } else { expect site.trusted == "b" }
}

// README.md's statuses by which a release shows that it can't serve a page.
fn is_breakage(status: Int) -> Bool { status is 403..=405 | 500..=599 and status != 505 }

test "every status that breaks a working page undoes a release, and no other does" {
  (method, status) = (each("GET", "POST"), each(100..=599))
  var site = Site.new(link_to("a", 0), start)
  site.read(List.filled(10, log_line(start, "{method} /booking HTTP/1.1", 302)))
  site.deploy("b")
  site.read(List.filled(15, log_line(start, "{method} /booking HTTP/1.1", status)))
  site.answer(:served, 50)
  site.judge(rules, start)
  expect (site.phase is :condemned(_)) == is_breakage(status)
}

// What one visit to a page that isn't there leaves in the log.
table Visit         | statuses: List<Int> {
  not_found         | [404]
  forbidden         | [403]
  sent_to_https     | [301, 404]
  sent_twice        | [308, 301, 403]
  logged_in_reverse | [404, 308]
}

fn Site.visit_menu(edit self, visits: [Visit]) {
  for visit in visits {
    @read(visit.statuses.map(status => log_line(start, "GET /menu HTTP/1.1", status)))
  }
}

// Release b has no menu, and is approved. Returns the verdict on c, which adds one.
fn verdict_on_new_menu(was_failing: Bool, early: [Visit], late: [Visit], runs: Runs) -> Verdict? {
  var site = Site.new(link_to("a", 0), start)
  if was_failing { site.answer(:server_error, 2) }
  site.deploy("b")
  site.visit_menu(early)
  site.answer(:served, 10, "/")
  site.judge(rules, start)
  expect site.trusted == "b"
  site.visit_menu(late)
  site.deploy("c")
  for (outcome, times) in runs { site.answer(outcome, times) }
  site.answer(:served, 10, "/")
  pending_verdict(site, rules)
}

test "visits to a page that isn't there change no verdict, even through redirects" (
  was_failing: Bool,
  early: List<Visit>,
  late: List<Visit>,
  runs: Runs,
) {
  expect verdict_on_new_menu(was_failing, early, late, runs)
    == verdict_on_new_menu(was_failing, [], [], runs)
}

fn requests_for(path: Str, outcome: Outcome, times: Int) -> List<Request> {
  List.filled(times, Request { at: start, page: page(path), outcome })
}

// The proofs about these two functions would also hold if they never got as far as a verdict.
test "a new page is judged the same with early requests, or a scan, as without" {
  (outcome, expected) =
    each((Outcome.served, Verdict.approve), (Outcome.server_error, Verdict.roll_back))
  next = NextRelease {
    switch: switch_at(start, "c", 2),
    requests: requests_for("/book", outcome, 10),
  }

  site = Site.new(link_to("a", 0), start)
  early = requests_for("/book", :missing, 2).map(request => Event.request(request))
  usual = requests_for("/", :served, 10).map(request => Event.request(request))
  events = early + [:switch(switch_at(start, "b", 1))] + early + usual + [:judge(start)] + early
  expect verdicts_with_and_without_early_requests(
    site,
    Set.of([page("/book")]),
    events,
    next,
    rules,
  ) == (expected, expected)

  scan = List.filled_by(25_000, n => Request { at: start, page: page("/{n}"), outcome: :missing })
    + requests_for("/book", :missing, 2)
  expect verdicts_with_and_without_a_scan(site, scan, next, rules) == (expected, expected)
}

type Listed = p | lang

table Query | text: Str {
  bare      | ""
  menu      | "?p=menu"
  french    | "?p=menu&lang=fr"
  gallery   | "?p=gallery"
  tracked   | "?p=menu&utm=ig"
}

type Answers = List<(Query, Outcome, Times)>

fn lines_of(answers: Answers, at: Moment) -> List<Text> {
  answers.flat_map(((query, outcome, times)) => {
    List.filled(times, log_line(at, "GET /{query.text} HTTP/1.1", status_of(outcome)))
  })
}

// Returns a site that has read the trusted release's lines, and then those of b's probation.
fn site_listing(names: [Listed], before: [Text], after: [Text]) -> Site {
  var site = Site.new(link_to("a", 0), start)
  site.relist(names, [])
  site.read(before)
  site.switch_to(switch_at(start + 5s, "b", 1), rules, start)
  site.read(after)
  site
}

fn Site.relist(edit self, names: [Listed], log: [Text], heads_counted_until: Moment? = none) {
  listed = names.map(name => query.Name.of(name.name) else panic("each is a valid name"))
  var recount = Recount.new(Parameters.of(listed), heads_counted_until)
  for line in log { recount.read(line, self, rules) }
  @regroup(recount)
  @restart()
}

fn Site.sorted_findings(self) -> List<verdict.Finding> {
  (@review(rules) else panic("b is on probation")).findings.sorted_by(finding => finding.page.path)
}

test "with the whole log, a name that's added is as if it had always been listed" (
  first: List<Listed>,
  added: Listed,
  before: Answers,
  after: Answers,
) {
  (early, late) = (lines_of(before, start), lines_of(after, start + 6s))
  var site = site_listing(first, early, late)
  site.relist(first + [added], early + late)
  expected = site_listing(first + [added], early, late)
  expect site.baseline.pages == expected.baseline.pages
  expect site.sorted_findings() == expected.sorted_findings()
}

test "with any of the log, a change leaves no unlisted name, and counts no success twice" (
  first: List<Listed>,
  second: List<Listed>,
  before: Answers,
  after: Answers,
  rotated: u8,
) {
  (early, late) = (lines_of(before, start), lines_of(after, start + 6s))
  var site = site_listing(first, early, late)
  log = early + late
  site.relist(second, log[Int(rotated) % (log.size + 1)..])
  findings = site.sorted_findings()
  for known in site.baseline.pages.keys() + findings.map(finding => finding.page) {
    expect second.has(:p) or not known.path.contains("p=")
    expect second.has(:lang) or not known.path.contains("lang=")
  }

  successes = after.sum(answer => if is_failure(answer.1) { 0 } else { Int(answer.2) })
  crashes =
    after.sum(answer => if answer.1 is :server_error | :timed_out { Int(answer.2) } else { 0 })
  expect findings.sum(finding => finding.served) <= successes
  :on_probation(seen) = site.phase else panic("b is on probation")
  expect seen.pages.values().sum(history => history.server_errors) <= crashes

  // If no name was taken away, none is lost either.
  if first.all(name => second.has(name)) {
    expect findings.sum(finding => finding.served) == successes
    expect seen.pages.values().sum(history => history.server_errors) == crashes
  }
}

test "a verdict outlasts a change of parameters, and what a release that stays broke is failing" {
  crashes = lines_of([(:menu, :server_error, 10)], start + 6s)
  var site = site_listing([], lines_of([(:menu, :served, 10)], start), crashes)
  site.judge(rules, start)
  condemned = site.review(rules)
  site.relist([:p], each(List<Text>(), copy crashes))
  expect site.phase is :condemned(_) and site.review(rules) == condemned
  site.give_up(start)
  site.switch_to(switch_at(start + 6s, "c", 2), rules, start)
  site.read(crashes)
  expect site.sorted_findings()[0].earlier is :failing(_)
}

table HeadRefusal | status: Int {
  not_allowed     | 405
  not_implemented | 501
}

// A monitor's HEAD requests, and where they come among the visitors'.
data Check { place: u8, query: Query, refusal: HeadRefusal, times: Times }

data Checked { answers: Answers, checks: List<Check> }

fn Checked.lines(self, at: Moment) -> List<Text> {
  var lines = lines_of(@answers, at)
  for check in @checks {
    line = log_line(at, "HEAD /{check.query.text} HTTP/1.1", check.refusal.status)
    place = Int(check.place) % (lines.size + 1)
    for _ in 0..check.times { lines.insert(place, line) }
  }

  lines
}

fn without_heads(lines: [Text]) -> List<Text> { lines.filter(line => not line.contains("HEAD")) }

test "refused HEAD requests leave no trace, even when any of the log is read again" (
  first: List<Listed>,
  second: List<Listed>,
  before: Checked,
  after: Checked,
  rotated: u8,
) {
  (early, late) = (before.lines(start), after.lines(start + 6s))
  var site = site_listing(first, early, late)
  var unchecked = site_listing(first, without_heads(early), without_heads(late))
  expect bytes.encode(site) == bytes.encode(unchecked)

  log = early + late
  left = log[Int(rotated) % (log.size + 1)..]
  site.relist(second, left)
  unchecked.relist(second, without_heads(left))
  expect bytes.encode(site) == bytes.encode(unchecked)
}

// Earlier versions read a refused HEAD just as they did a refused GET.
fn as_gets(lines: [Text]) -> List<Text> { lines.map(line => line.replace("HEAD", "GET")) }

test "with the whole log, a change of parameters drops the refused HEADs that were once counted" (
  first: List<Listed>,
  second: List<Listed>,
  before: Checked,
  after: Checked,
) {
  (early, late) = (before.lines(start), after.lines(start + 6s))
  var site = site_listing(first, as_gets(early), as_gets(late))
  site.relist(second, early + late, heads_counted_until: start + 6s)
  expected = site_listing(second, without_heads(early), without_heads(late))
  expect site.baseline.pages == expected.baseline.pages
  expect site.sorted_findings() == expected.sorted_findings()
}
