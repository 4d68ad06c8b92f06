// A site whose link, folder or records are moved while it's watched.
import server/scenarios { wait }
import ./helpers/configs { both_on_20 }
import ./helpers/files { deploy, live, make_folder, move_link_away, move_link_back, rename }
import ./helpers/logs { good_menu, visit }
import ./helpers/phone { FakePhone, Phone }
import ./helpers/reports { headlines, status_lines, v2_rolled_back }
import ./helpers/scenes { Break, release, restart, take_away, with_v1 }

with Phone = FakePhone {}

test "requests while the link is away are no release's fault" with scenarios {
  with_v1(both_on_20, good_menu, _ => {
    release("v2", [("/menu", 200, 10)])
    move_link_away()
    visit("/menu", 404, 50)
    wait(3s)
    move_link_back()
    wait(3s)
    visit("/menu", 200, 10)
    wait(3s)
    expect headlines() == ["Approved: v2 wasn't clearly worse than v1."]
  })
}

test "requests while the site's folder is away are no release's fault" with scenarios {
  with_v1(both_on_20, good_menu, _ => {
    release("v2", [("/menu", 200, 10)])
    rename("www/bistro", "www/aside")
    visit("/menu", 404, 50)
    wait(3s)
    rename("www/aside", "www/bistro")
    wait(3s)
    visit("/menu", 200, 10)
    wait(3s)
    expect headlines() == ["Approved: v2 wasn't clearly worse than v1."]
  })
}

test "a restart doesn't forget that the link was away" with scenarios {
  with_v1(both_on_20, good_menu, process => {
    release("v2", [("/menu", 200, 10)])
    move_link_away()
    visit("/menu", 404, 50)
    wait(3s)
    restart(edit process, :stopped, () => move_link_back())
    visit("/menu", 200, 10)
    wait(3s)
    expect headlines() == ["Approved: v2 wasn't clearly worse than v1."]
  })
}

fn move_to_new_folder(emptied: Path, releases: List<Text>) {
  rename("www/bistro", emptied)
  make_folder("www/bistro")
  for name in releases + ["current.probation", "current"] {
    rename("{emptied}/{name}", "www/bistro/{name}")
  }
}

test "a site is still guarded after all that it holds is moved to a new folder" with scenarios {
  with_v1(both_on_20, good_menu, _ => {
    move_to_new_folder("www/old", ["v1"])
    wait(3s)
    release("v2", [("/menu", 500, 20)])
    expect live() == "v1" and headlines() == [v2_rolled_back]
  })
}

test "a site is still guarded after its records or its whole folder are replaced" with scenarios {
  with_v1(both_on_20, good_menu, _ => {
    rename(each("www/bistro", "www/bistro/current.probation"), "www/old")
    deploy("v1")
    wait(3s)
    release("v2", [("/menu", 500, 20)])
    expect live() == "v1" and headlines() == [v2_rolled_back]
  })
}

type Upheaval =
  | link_away(Break?)  // The link comes back during the break, if there is one.
  | folder_away
  | moved_to_new_folder
  | records_removed
  | restart(Break)

type Upheavals = List<Upheaval> where it.size <= 5

test "however a site's files are moved, just the requests that its link led to are counted" (
  upheavals: Upheavals,
) with scenarios {
  with_v1(both_on_20, good_menu, process => {
    release("v2")
    for number, upheaval in upheavals {
      aside: Path = "www/aside-{number}"
      match upheaval {
        :link_away(pause) => {
          take_away("www/bistro/current", aside)
          if pause is some(how) {
            restart(edit process, how, () => rename(aside, "www/bistro/current"))
          } else {
            rename(aside, "www/bistro/current")
          }
        }
        :folder_away => {
          take_away("www/bistro", aside)
          rename(aside, "www/bistro")
        }
        :moved_to_new_folder => move_to_new_folder(aside, ["v1", "v2"])
        :records_removed => rename("www/bistro/current.probation", aside)
        :restart(how) => restart(edit process, how)
      }

      wait(3s)
      visit("/menu", 200, 1)
      wait(3s)
    }

    wait(10s)
    expect status_lines()[1] == "Requests counted: {upheavals.size} (20 required)."
    visit("/menu", 500, 20)
    wait(3s)
    expect live() == "v1" and headlines() == [v2_rolled_back]
  })
}
