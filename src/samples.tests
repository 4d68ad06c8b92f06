// Helpers that the tests of several modules share.
import ./requests { Outcome, Page }
import ./traffic { Traffic }

pub fn page(path: Str) -> Page { Page { method: "GET", path } }

// Each run is a path, an outcome and the number of times in a row that it happened.
pub fn traffic_of(runs: [(Str, Outcome, Int)]) -> Traffic {
  var made = Traffic.new()
  for (path, outcome, times) in runs {
    for _ in 0..times { made.record(page(path), outcome) }
  }

  made
}
