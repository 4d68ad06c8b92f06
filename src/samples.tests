// Helpers that the tests of several modules share.
import file_details
import io
import system
import time
import ./requests { Outcome, Page }
import ./traffic { Traffic }

pub fn page(path: Str) -> Page { Page { method: "GET", path } }

// Each run is a path, an outcome and the number of times in a row that it happened.
pub fn traffic_of(runs: [(Str, Outcome, Int)]) -> Traffic {
  var made = Traffic.new()
  for (path, outcome, times) in runs {
    for _ in 0..times { made.record(page(path), outcome) }
  }

  made
}

// These two are README.md's words, for the plain models.
pub fn is_failure(outcome: Outcome) -> Bool { outcome is not :served | :moved }

pub fn is_absent(answers: [Outcome]) -> Bool {
  answers.has(:missing) and answers.all(outcome => outcome is :missing | :moved)
}

pub table status_of(outcome: Outcome) -> Int {
  :served       => 200
  :moved        => 301
  :missing      => 404
  :server_error => 500
  :timed_out    => 504
}

pub fn log_line(at: Moment, request: Str, status: Int) -> Text {
  date = time.date(at)
  day = "{date.day.zero_pad(2)}/{time.month_names[date.month - 1][..3]}/{date.year}"
  "::1 - - [{day}:{time.format(at)[11..19]} +0000] \"{request}\" {status} 512\n"
}

pub fn make_release(name: Str) {
  io.make_folders("site/{name}")
  io.save("site/{name}/index.html", "")
}

// Switches site/current in one step, as a deployment script does.
pub fn deploy(release: Str) {
  make_release(release)
  file_details.make_symlink(system.any_path(release), "site/next")
  io.rename("site/next", "site/current")
}

pub fn live_release() -> Text { file_details.link_target("site/current").utf8_lossy() }
