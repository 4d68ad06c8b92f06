import clock { FakeRandom }
import system { FakeDisk, FakeLog }
import ./requests
import ./samples { page }
import ./site { Link, Switch }

with Fs, Disk, FileInfo, FileControl = FakeDisk.new(),
  Random = FakeRandom.new(),
  Log = FakeLog.new()

// A site with a baseline, a release on probation and a report that's yet to be written.
fn busy_state() -> State {
  now = Moment.from_seconds(1_800_000_000)
  made = system.FileTime.of(now)
  var site = Site.new(Link { target: "a", inode: 1, made }, now)
  for target in ["b", "c"] {
    site.record(requests.Request { at: now, page: page("/menu"), outcome: :served }, Policy {})
    link = Link { target, inode: 2, made }
    site.switch_to(Switch { link, earlier_until: now, at: now, since: now }, Policy {}, now)
  }

  State { site, position: Position { offset: 9, head: [1, 2] } }
}

test "a saved state reads back" {
  records = Records.beside("site", "current")
  _lock = records.lock()
  expect records.load() is none
  records.save(busy_state())
  expect records.load() is some(loaded) and bytes.encode(loaded) == bytes.encode(busy_state())
}

// These were saved in the first layout, with 5 requests required. Release a answered /menu 200 four
// times, /gallery 500 three times and /booking 404 once. Then c canceled b, and answered /menu 500
// five times and /booking 404 once.
const old_on_probation: [u8] = embed "old_states/on_probation.bin"
const old_condemned: [u8] = embed "old_states/condemned.bin"

test "a state in the first layout opens, with its probation and its counts" {
  Fs.files["site/current.probation/state"] = copy each(old_on_probation[..], old_condemned[..])
  State { site, position, .. } = (Records.beside("site", "current").load() else panic("it's there"))
  expect position.offset == 9 and site.unwritten[0].ending == :canceled("c")
  expect site.baseline.pages.map((_, history) => history.requests()) == [4, 3, 1]

  policy = Policy { required_requests: 5 }
  now = site.live_since
  var resumed = site
  resumed.judge(policy, now)
  expect resumed.phase is :condemned(..) and resumed.review(policy)?.requests() == 5
  expect resumed.live.target == "c" and resumed.trusted == "a"
  resumed.give_up(now)
  expect resumed.trusted == "c" and resumed.baseline.pages[page("/gallery")].is_failing()
}

// This was saved before a 301 was told from other successes. Release a answered /menu 200 four
// times, /booking 301 and then 404, /book 301 twice and /gallery 504 three times. Then b answered
// /menu 404 three times and / 301 twice.
const old_redirects: [u8] = embed "old_states/redirects.bin"

test "the redirects in an older state are still successes" {
  Fs.files["site/current.probation/state"] = copy old_redirects
  State { site, .. } = (Records.beside("site", "current").load() else panic("it's there"))
  expect site.baseline.pages.all((_, history) => history.was_found())
  expect site.baseline.pages.map((_, history) => history.is_failing()) == [false, true, false, true]
  expect site.review(Policy {})?.requests() == 5
}

// This was saved before a site kept its absences. Release v1 answered 47 requests, with its link
// away partway through, and then v2 crashed on three.
const old_link_back: [u8] = embed "old_states/link_back.bin"

test "a state with only the link's last return opens, with its probation and its counts" {
  Fs.files["site/current.probation/state"] = copy old_link_back
  State { site, link_back, .. } =
    (Records.beside("site", "current").load() else panic("it's there"))
  expect Moment.epoch() < link_back < site.live_since
  expect site.baseline.pages[page("/index.php")].served == 47
  expect site.review(Policy {})?.requests() == 3
}

test "a damaged state isn't taken for a fresh start" {
  Fs.files["site/current.probation/state"] = bytes.encode(busy_state())[..40]
  expect Records.beside("site", "current").load() fails Damaged { .. }
}

test "only one watcher can have a site" {
  _lock = Records.beside("site", "current").lock()
  expect Records.beside("site", "current").lock() fails io.Error { reason: :busy, .. }
}

test "a report that's written twice leaves one file" {
  records = Records.beside("site", "current")
  _lock = records.lock()
  for _ in 0..2 {
    _ = records.explain(busy_state().site.unwritten[0], Policy {})
  }

  expect io.list_names(records.folder) == ["0001-2027-01-15-canceled.txt"]
}

type ReportNumber = Int where it >= 1

test "a report's number can be read from its file's name, so no two share one" (
  number: ReportNumber,
) {
  expect number_in(explanation.file_name(Report { ..busy_state().site.unwritten[0], number }))
    == number
}

test "the newest report has the highest number, even past four digits" {
  records = Records.beside("site", "current")
  _lock = records.lock()
  expect records.latest_number() == 0
  for number in [9_999, 10_000] {
    _ = records.explain(Report { ..busy_state().site.unwritten[0], number }, Policy {})
  }

  expect records.latest_number() == 10_000
}
