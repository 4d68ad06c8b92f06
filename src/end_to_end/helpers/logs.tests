// Writes a site's access log, and does to it what a web server or its owner might.
import io
import server/scenarios { main_host, wait }
import /src/samples { log_line }
import ./files { make_folder, on_disk, rename }

// A page, a status and the number of times in a row that it was answered. The page is a path, which
// may have a method before it.
pub type Run = (Text, Int, Int)

pub const usual: List<Run> = [("/", 200, 60), ("/menu", 200, 40)]
pub const good_menu: List<Run> = [("/menu", 200, 30)]
pub const crashing_menu: List<Run> = [("/menu", 500, 3), ("/", 200, 97)]

// The run's query is for /index.php.
pub fn asked(query: Str, status: Int, times: Int) -> Run { ("/index.php?{query}", status, times) }

pub const usual_queries: List<Run> = [asked("p=home", 200, 60), asked("p=menu", 200, 40)]

pub fn now() -> Moment { main_host().run_function(() => Clock.now()) }

pub fn lines_of(runs: [Run], at: Moment) -> Text {
  lines = runs.map(((page, status, times)) => {
    method = if page.starts_with("/") { "GET " } else { "" }
    log_line(at, "{method}{page} HTTP/1.1", status).repeat(times)
  })

  lines.join("")
}

pub fn append_to_log(lines: Str, site: Str = "bistro") {
  on_disk(() => io.append_lines("./{site}.log", lines))
}

// Logs one run, and doesn't wait for the watcher.
pub fn visit(page: Str, status: Int, times: Int, site: Str = "bistro") {
  append_to_log(lines_of([(page, status, times)], now()), site)
}

// Logs the requests in one write, and gives the watcher time to read and judge them.
pub fn answer(runs: [Run]) {
  if not runs.is_empty() { append_to_log(lines_of(runs, now())) }
  wait(3s)
}

pub fn truncate_log() { on_disk(() => io.open_to_write("bistro.log").resize(0)) }

pub fn drop_first_line(site: Str = "bistro") {
  log = scenarios.read_file("./{site}.log") else panic("it has been written")
  scenarios.write_file("./{site}.log", log.cut('\n').1 else "")
}

// Rotates the log, and leaves something in its place that can't be opened as one.
pub fn break_log() {
  rename("bistro.log", "rotated.log")
  make_folder("bistro.log")
}

pub fn mend_log() {
  rename("bistro.log", "not-a-log")
  rename("rotated.log", "bistro.log")
}
