// Compares a site whose `page_parameters` are changed with a twin that always had the new ones.
import server/scenarios { wait }
import /src/requests { Outcome }
import /src/samples { log_line, status_of }
import ./helpers/configs { ConfigFile, PolicySettings, site_named, write_config }
import ./helpers/files { deploy, live, move_link_away, move_link_back, rename, stage, switched_at }
import ./helpers/logs { append_to_log, drop_first_line, now }
import ./helpers/phone { FakePhone, Phone }
import ./helpers/reports { status_lines }
import ./helpers/scenes { restart, start_watching, stop, with_config }

with Phone = FakePhone {}

table Names | listed: List<Text> {
  no_names  | []
  p         | ["p"]
  dish      | ["dish"]
  both      | ["p", "dish"]
}

table Query | text: Str {
  bare      | "/index.php"
  home      | "/index.php?p=home"
  menu      | "/index.php?p=menu"
  dish      | "/index.php?p=menu&dish=7"
  health    | "/index.php?p=health"
  tracked   | "/index.php?p=menu&utm=ig"
}

type Few = Int where 1 <= it <= 4
type Visits = List<(Query, Outcome, Few)> where it.size <= 4

// What happens to a site before some more visits.
type Turn =
  | nothing
  | deployment
  | staged_deployment
  | unwatched_deployment
  | return_to_v1
  | link_away

type Story = List<(Turn, Visits)> where it.size <= 4

const twin_sites: List<Text> = ["bistro", "cafe"]

fn twins(bistro: PolicySettings, cafe: PolicySettings) -> ConfigFile {
  ConfigFile { sites: [site_named("bistro", bistro), site_named("cafe", cafe)] }
}

fn visit_twins(visits: [(Query, Outcome, Few)]) {
  at = now()
  lines = visits.map(((query, outcome, times)) => {
    log_line(at, "GET {query.text} HTTP/1.1", status_of(outcome)).repeat(times)
  })

  for site in twin_sites { append_to_log(lines.join(""), site) }
  wait(2s)
}

fn deploy_twins(name: Str) {
  for site in twin_sites { deploy(name, site) }
  wait(2s)
}

test "with the whole log, a changed site has the figures of one that always had the new policy" (
  first: Names,
  second: Names,
  ignores_health: Bool,
  history: Visits,
  story: Story,
  is_trimmed: Bool,
) with scenarios {
  set_time_limit(120s)
  old_policy = PolicySettings { page_parameters: first.listed, ignored_paths: [] }
  ignored_paths: List<Text> = if ignores_health { ["/index.php?p=health"] } else { [] }
  new_policy = PolicySettings { page_parameters: second.listed, ignored_paths }

  // The bistro's policy is to be changed, and the cafe has always had the new one.
  with_config(twins(old_policy, new_policy), () => {
    visit_twins([(:bare, :served, 1)])  // This is from before any release, so it can be trimmed.
    deploy_twins("v1")
    for site in twin_sites { stage("v3", site) }
    visit_twins(history)
    var process = start_watching()
    for (turn, visits) in story {
      match turn {
        :nothing => {}
        :deployment => deploy_twins("v2")
        :staged_deployment => {
          for site in twin_sites {
            rename("www/{site}/staged", "www/{site}/current")
            stage("v3", site)
          }

          wait(2s)
        }
        :unwatched_deployment => restart(edit process, :stopped, () => {
          deploy_twins("v2")
          for site in twin_sites {
            append_to_log(log_line(switched_at(site) + 1s, "GET /index.php HTTP/1.1", 200), site)
          }
        })
        :return_to_v1 => deploy_twins("v1")
        :link_away => {
          for site in twin_sites { move_link_away(site) }
          visit_twins([(:menu, :missing, 2)])
          for site in twin_sites { move_link_back(site) }
          wait(3s)
        }
      }

      visit_twins(visits)
    }

    restart(edit process, :stopped, () => {
      write_config(twins(new_policy, new_policy))
      if is_trimmed { drop_first_line() }
    })

    if live() == "v1" { deploy_twins("v2") }

    // A crash gives each page a row, with its history.
    visit_twins(Query.all.map(query => (query, Outcome.server_error, Few(1))))
    stop(process)
    shown = status_lines().filter(line => not line.starts_with("Latest report: "))
    cafe = shown.find_where(line => line.starts_with("cafe/")) else panic("it's listed")
    expect shown[1..cafe] == shown[cafe + 1..]
  })
}
