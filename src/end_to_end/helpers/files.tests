// Changes a site's folders and links on the simulated machine.
import file_details
import io
import system
import server/scenarios { main_host }

// Makes calls on the simulated machine's files, none of which may fail.
pub fn on_disk<R>(calls: fn() -> R fails io.Error) -> R {
  main_host().run_function(() => calls() catch e { panic("the test's own call failed: {e}") })
}

pub fn rename(from: Path, to: Path) { on_disk(() => io.rename(from, to)) }

pub fn make_folder(path: Path) { on_disk(() => io.make_folders(path)) }

pub fn chmod(path: Path, mode: Int) { on_disk(() => file_details.chmod(path, mode)) }

pub fn make_link(target: Str, at: Path) {
  on_disk(() => file_details.make_symlink(system.any_path(target), at))
}

pub fn deploy(release: Str, site: Str = "bistro") {
  scenarios.write_file("www/{site}/{release}/index.html", "")
  make_link(release, "www/{site}/next")
  rename("www/{site}/next", "www/{site}/current")
}

// Makes a link that's to be moved into place later.
pub fn stage(release: Str, site: Str = "bistro") {
  scenarios.write_file("www/{site}/{release}/index.html", "")
  make_link(release, "www/{site}/staged")
}

pub fn move_link_away(site: Str = "bistro") { rename("www/{site}/current", "www/{site}/aside") }
pub fn move_link_back(site: Str = "bistro") { rename("www/{site}/aside", "www/{site}/current") }

pub fn live(site: Str = "bistro") -> Text {
  on_disk(() => file_details.link_target("www/{site}/current").utf8_lossy())
}

// Returns the second of the last switch.
pub fn switched_at(site: Str = "bistro") -> Moment {
  link = on_disk(() => file_details.metadata("www/{site}/current", false))
  (link else panic("there's a live link")).changed.moment().round_down(1s)
}
