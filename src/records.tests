import clock { FakeRandom }
import system { FakeDisk, FakeLog }
import ./requests
import ./samples { page }
import ./site { Link }

with Fs, Disk, FileInfo, FileControl = FakeDisk.new(),
  Random = FakeRandom.new(),
  Log = FakeLog.new()

// A site with a baseline, a release on probation and a report that's yet to be written.
fn busy_state() -> State {
  now = Moment.from_seconds(1_800_000_000)
  made = system.FileTime.of(now)
  var site = Site.new(Link { target: "a", inode: 1, made }, now)
  for target in ["b", "c"] {
    site.record(requests.Request { at: now, page: page("/menu"), outcome: :served }, Policy {})
    site.switch_to(Link { target, inode: 2, made }, now, Policy {}, now)
  }

  State { site, position: Position { offset: 9, head: [1, 2] } }
}

test "a saved state reads back" {
  records = Records.beside("site", "current")
  _lock = records.lock()
  expect records.load() is none
  records.save(busy_state())
  expect records.load() is some(loaded) and bytes.encode(loaded) == bytes.encode(busy_state())
}

test "a damaged state isn't taken for a fresh start" {
  Fs.files["site/current.probation/state"] = bytes.encode(busy_state())[..40]
  expect Records.beside("site", "current").load() fails Damaged { .. }
}

test "only one watcher can have a site" {
  _lock = Records.beside("site", "current").lock()
  expect Records.beside("site", "current").lock() fails io.Error { reason: :busy, .. }
}

test "a report that's written twice leaves one file" {
  records = Records.beside("site", "current")
  _lock = records.lock()
  for _ in 0..2 {
    _ = records.explain(busy_state().site.unwritten[0], Policy {})
  }

  expect io.list_names(records.folder) == ["0001-2027-01-15-canceled.txt"]
}
