// Changes a site's folders and links on the simulated machine.
import file_details
import io
import system
import server/scenarios { main_host }

pub fn rename(from: Path, to: Path) {
  main_host().run_function(() => io.rename(from, to) catch e { panic("the rename failed: {e}") })
}

pub fn make_folder(path: Path) {
  main_host().run_function(() => io.make_folders(path) catch e { panic("mkdir failed: {e}") })
}

pub fn chmod(path: Path, mode: Int) {
  main_host()
    .run_function(() => file_details.chmod(path, mode) catch e { panic("chmod failed: {e}") })
}

pub fn deploy(release: Str, site: Str = "bistro") {
  scenarios.write_file("www/{site}/{release}/index.html", "")
  main_host().run_function(() => {
    {
      file_details.make_symlink(system.any_path(release), "www/{site}/next")
      io.rename("www/{site}/next", "www/{site}/current")
    } catch e {
      panic("the deployment failed: {e}")
    }
  })
}

// Makes a link that's to be moved into place later.
pub fn stage(release: Str, site: Str = "bistro") {
  scenarios.write_file("www/{site}/{release}/index.html", "")
  main_host().run_function(() => {
    file_details.make_symlink(system.any_path(release), "www/{site}/staged") catch e {
      panic("the link can't be made: {e}")
    }
  })
}

pub fn remove_link() { rename("www/bistro/current", "www/bistro/aside") }

pub fn live(site: Str = "bistro") -> Text {
  main_host().run_function(() => {
    file_details.link_target("www/{site}/current").utf8_lossy() catch e { "{e}" }
  })
}

// Returns the second of the last switch.
pub fn switched_at(site: Str = "bistro") -> Moment {
  main_host().run_function(() => {
    link = file_details.metadata("www/{site}/current", false) catch _ { none }
    (link else panic("there's a live link")).changed.moment().round_down(1s)
  })
}
