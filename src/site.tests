import ./requests { Outcome }
import ./samples { page }

const rules = Policy { required_requests: 10 }
const start = Moment.from_seconds(1_800_000_000)

fn link_to(target: Str, inode: Int) -> Link {
  Link { target, inode, made: system.FileTime.of(start) }
}

fn Site.deploy(edit self, target: Str) {
  @switch_to(link_to(target, @live.inode + 1), start, rules, start)
}

fn Site.answer(edit self, outcome: Outcome, times: Int, at: Moment = start) {
  for _ in 0..times { @record(Request { at, page: page("/menu"), outcome }, rules) }
  @judge(rules, start)
}

fn Site.endings(self) -> List<Text> {
  @unwritten.map(report => "{report.number} {report.release} {report.ending}")
}

fn site_with_b_on_probation() -> Site {
  var site = Site.new(link_to("a", 0), start)
  site.answer(:served, 20)
  site.deploy("b")
  site
}

test "an approved release becomes the one that's trusted" {
  var site = site_with_b_on_probation()
  site.answer(:served, 9)
  expect site.trusted == "a"
  site.answer(:served, 1)
  expect site.trusted == "b" and site.endings() == ["1 b approved"]
  expect site.baseline.pages[page("/menu")].served == 10
}

test "a rollback is reported once it's seen, and triggers no other" {
  var site = site_with_b_on_probation()
  site.answer(:server_error, 10)
  expect site.phase is :condemned(_) and site.endings() == []
  site.deploy("a")
  site.answer(:server_error, 500)
  expect site.phase is :settled and site.endings() == ["1 b rolled_back"]
}

test "a newer deployment cancels the verdict, and is compared with the trusted release" {
  var site = site_with_b_on_probation()
  newer = each("b", "c")
  (failures, ending) = each((9, Ending.canceled(newer)), (10, Ending.overtaken(newer)))
  site.answer(:missing, failures)
  site.deploy(newer)
  site.answer(:missing, 9)
  expect site.phase is :on_probation(_) and site.unwritten.size == 1
  expect site.unwritten[0].ending == ending
  site.answer(:missing, 1)
  expect site.phase is :condemned(_) and site.trusted == "a"
}

test "going back by hand ends the probation" {
  var site = site_with_b_on_probation()
  site.deploy("a")
  expect site.phase is :settled and site.unwritten[0].ending == :canceled("a")
}

test "requests from before the switch don't count, however late they're logged" {
  var site = site_with_b_on_probation()
  site.answer(:served, 50, start - 1s)
  expect site.review(rules)?.requests() == 0
}

test "an ignored page doesn't count" {
  var site = site_with_b_on_probation()
  request = Request { at: start, page: page("/health"), outcome: :served }
  site.record(request, Policy { ignored_paths: ["/health"] })
  expect site.review(rules)?.requests() == 0
}

test "a scanner doesn't wipe out the evidence of a missing menu" {
  var site = site_with_b_on_probation()
  site.answer(:missing, 1)
  for n in 0..25_000 {
    for _ in 0..2 {
      site.record(Request { at: start, page: page("/{n}"), outcome: :missing }, rules)
    }
  }

  expect site.review(rules)?.requests() == 1
}

test "a release that can't be rolled back stays" {
  var site = site_with_b_on_probation()
  site.answer(:server_error, 10)
  site.give_up(start)
  expect site.trusted == "b" and site.endings() == ["1 b stranded"]
}

type Release = a | b | c
type Times = Int where 1 <= it <= 12
type Step = deploy(Release) | answer(Outcome, Times) | roll_back

test "each probation ends in one report, and a verdict needs requests of its own" (
  steps: List<Step>,
) {
  var site = Site.new(link_to("a", 0), start), probations = 0, answered = 0
  for step in steps {
    was_pending = site.phase is :on_probation(_)
    match step {
      :deploy(release) => {
        if release.name != site.trusted { probations += 1 }
        site.deploy(release.name)
        answered = 0
      }
      :answer(outcome, times) => {
        site.answer(outcome, times)
        answered += times
        if was_pending and site.phase is not :on_probation(_) { expect answered >= 10 }
      }
      :roll_back => if site.phase is :condemned(_) { site.deploy(site.trusted) }
    }

    expect site.unwritten.size == probations - if site.phase is :settled { 0 } else { 1 }
  }
}
