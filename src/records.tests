import clock { FakeRandom }
import system { FakeDisk, FakeLog }
import ./requests
import ./samples { log_line, page }
import ./site { Link, Recount, Switch }

with Fs, Disk, FileInfo, FileControl = FakeDisk.new(),
  Random = FakeRandom.new(),
  Log = FakeLog.new()

const start = Moment.from_seconds(1_800_000_000)

// A site with a baseline, a release on probation and a report that's yet to be written.
fn busy_state() -> State {
  made = system.FileTime.of(start)
  var site = Site.new(Link { target: "a", inode: 1, made }, start)
  for target in ["b", "c"] {
    site.record(requests.Request { at: start, page: page("/menu"), outcome: :served }, Policy {})
    link = Link { target, inode: 2, made }
    site.switch_to(
      Switch { link, earlier_until: start, at: start, is_marked: true },
      Policy {},
      start,
    )
  }

  State { site, position: Position { offset: 9, head: [1, 2] } }
}

test "a saved state reads back" {
  records = Records.beside("site", "current")
  _lock = records.lock()
  expect records.load() is none
  records.save(busy_state())
  expect records.load() is some(loaded) and bytes.encode(loaded) == bytes.encode(busy_state())
}

fn opened(saved: [u8]) -> State {
  Fs.files["site/current.probation/state"] = copy saved
  Records.beside("site", "current").load() else panic("it's there")
}

// These were saved in the first layout, with 5 requests required. Release a answered /menu 200 four
// times, /gallery 500 three times and /booking 404 once. Then c canceled b, and answered /menu 500
// five times and /booking 404 once.
const old_on_probation: [u8] = embed "old_states/on_probation.bin"
const old_condemned: [u8] = embed "old_states/condemned.bin"

test "a state in the first layout opens, with its probation and its counts" {
  State { site, position, .. } = opened(each(old_on_probation[..], old_condemned[..]))
  expect position.offset == 9 and site.unwritten[0].ending == :canceled("c")
  expect site.baseline.pages.map((_, history) => history.requests()) == [4, 3, 1]

  policy = Policy { required_requests: 5 }
  now = site.live_period.from
  var resumed = site
  resumed.judge(policy, now)
  expect resumed.phase is :condemned(..) and resumed.review(policy)?.requests() == 5
  expect resumed.live.target == "c" and resumed.trusted == "a"
  resumed.give_up(now)
  expect resumed.trusted == "c" and resumed.baseline.pages[page("/gallery")].is_failing()
}

// This was saved before a 301 was told from other successes. Release a answered /menu 200 four
// times, /booking 301 and then 404, /book 301 twice and /gallery 504 three times. Then b answered
// /menu 404 three times and / 301 twice.
const old_redirects: [u8] = embed "old_states/redirects.bin"

test "the redirects in an older state are still successes" {
  State { site, .. } = opened(old_redirects)
  expect site.baseline.pages.all((_, history) => history.was_found())
  expect site.baseline.pages.map((_, history) => history.is_failing()) == [false, true, false, true]
  expect site.review(Policy {})?.requests() == 5
}

// This was saved before a site kept its absences. Release v1 answered 47 requests, with its link
// away partway through, and then v2 crashed on three.
const old_link_back: [u8] = embed "old_states/link_back.bin"

test "a state with only the link's last return opens, with its probation and its counts" {
  State { site, .. } = opened(old_link_back)
  expect site.absences is [absence]
    and absence.from == Moment.epoch()
    and Moment.epoch() < absence.until < site.live_period.from
  expect site.baseline.pages[page("/index.php")].served == 47
  expect site.review(Policy {})?.requests() == 3
}

// This was saved before a site kept its periods in one shape. In seconds from `start`, release a
// was live from 0 to 10, from a marked switch at 20 to 40, and since an unmarked one at 50. Its
// link was away from 30 to 32, and refused HEAD requests were counted until 5.
const old_periods: [u8] = embed "old_states/periods.bin"

fn seconds_in(spans: [(Int, Int)]) -> List<Int> {
  spans.flat_map(((from, until)) => List.filled_by(until - from, n => from + n))
}

test "an older state still knows when its trusted release was live" {
  (status, when_first_read, when_read_again) = each(
    (200, seconds_in([(20, 40), (51, 180)]), seconds_in([(0, 10), (21, 30), (33, 40), (51, 180)])),
    (504, seconds_in([(170, 180)]), seconds_in([(0, 10), (170, 180)])),
  )
  state = opened(old_periods)
  expect state.heads_counted_until == start + 5s

  var site = copy state.site, recounted = copy state.site
  var recount = Recount.new(site.parameters, start + 5s)
  for second in 0..180 {
    line = log_line(start + 1s * second, "GET /{second} HTTP/1.1", status)
    if requests.parse(line, site.parameters) is :request(request) {
      site.record(request, Policy {})
    }

    recount.read(line, recounted, Policy {})
  }

  recounted.regroup(recount)
  expect site.baseline.pages.keys() == when_first_read.map(second => page("/{second}"))
  expect recounted.baseline.pages.keys() == when_read_again.map(second => page("/{second}"))
}

test "an older state counted all of its refused HEADs, unless it says otherwise" {
  (saved, expected) =
    each<(Moment?, Moment?)>((none, start), (start - 1h, start - 1h), (Moment.epoch(), none))
  position = Position { newest: (start, []) }
  older = StateV1 { site: busy_state().site, position, heads_counted_until: saved }
  expect opened(bytes.encode(older)).heads_counted_until == expected
}

test "a damaged state isn't taken for a fresh start" {
  Fs.files["site/current.probation/state"] = bytes.encode(busy_state())[..40]
  expect Records.beside("site", "current").load() fails Damaged { .. }
}

test "only one watcher can have a site" {
  _lock = Records.beside("site", "current").lock()
  expect Records.beside("site", "current").lock() fails io.Error { reason: :busy, .. }
}

test "a report that's written twice leaves one file" {
  records = Records.beside("site", "current")
  _lock = records.lock()
  for _ in 0..2 {
    _ = records.explain(busy_state().site.unwritten[0], Policy {})
  }

  expect io.list_names(records.folder) == ["0001-2027-01-15-canceled.txt"]
}

type ReportNumber = Int where it >= 1

test "a report's number can be read from its file's name, so no two share one" (
  number: ReportNumber,
) {
  expect number_in(explanation.file_name(Report { ..busy_state().site.unwritten[0], number }))
    == number
}

test "the newest report has the highest number, even past four digits" {
  records = Records.beside("site", "current")
  _lock = records.lock()
  expect records.latest_number() == 0
  for number in [9_999, 10_000] {
    _ = records.explain(Report { ..busy_state().site.unwritten[0], number }, Policy {})
  }

  expect records.latest_number() == 10_000
}
