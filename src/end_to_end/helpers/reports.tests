// Reads what the watcher has to say: its explanations, and the output of `status`.
import io
import time
import server/scenarios { run_command }
import ./files { live, make_folder, on_disk }
import ./logs { now }

pub const v2_rolled_back = "Rolled back: v2 was clearly worse than v1, which is live again."
pub const menu_is_worse = "/index.php?p=menu | strict | 0 of 40 | 3 of 3 | CLEARLY WORSE"

// Returns the text of each explanation, oldest first.
pub fn explanations(site: Str = "bistro") -> List<Text> {
  folder: Path = "www/{site}/current.probation"
  on_disk(() => {
    names = io.list_names(folder).filter(name => name.ends_with(".txt"))
    names.map(name => io.read_text("{folder}/{name}"))
  })
}

pub fn headlines(site: Str = "bistro") -> List<Text> {
  explanations(site).map(text => copy text.cut('\n').0)
}

// Returns the lines of the newest explanation, with a bar between the cells of a row.
pub fn latest_lines() -> List<Text> {
  text = explanations().last() else panic("there's no explanation")
  text.lines().map(line => {
    line.split_text("  ").map(cell => cell.trim()).filter(cell => cell != "").join(" | ")
  })
}

pub fn rows() -> List<Text> { latest_lines().filter(line => line.starts_with("/")) }

pub fn row_for(path: Str) -> Text? {
  latest_lines().first_where(line => line.starts_with("{path} | "))
}

pub table Verdict | heading: Str {
  approved        | "Approved"
  rolled_back     | "Rolled back"
}

// The newest explanation gives the release this verdict, on that many requests, and the link
// agrees.
pub fn has_verdict(release: Str, verdict: Verdict, on: Int) -> Bool {
  lines = latest_lines()
  lines[0].starts_with("{verdict.heading}: {release} ")
    and lines.has("Requests counted: {on} (100 required).")
    and (live() == release) == (verdict is :approved)
}

// Puts a folder in the way of an explanation.
pub fn block_report(number: Int, ending: Str) -> Path {
  file: Path = "www/bistro/current.probation/000{number}-{time.date(now())}-{ending}.txt"
  make_folder(file)
  file
}

pub fn status_lines() -> List<Text> {
  run_command("status --root www --config sites.json").stdout.lines().map(line => copy line)
}

pub fn waiting_line() -> Text? {
  status_lines().first_where(line => line.starts_with("Notices"))
}
