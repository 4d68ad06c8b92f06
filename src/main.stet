// probation watch|status|test-notify --root FOLDER --config FILE
import cli
import io
import settings
import sockets
import system
import tasks
import ./config { Config, Entry }
import ./explanation
import ./hook
import ./live_link
import ./notice { Notice }
import ./outbox
import ./records { Records }
import ./site
import ./watcher { Watcher }

// Every rollback goes through the one function whose callers prove that the release is condemned.
claim never uses live_link.LiveLink.restore except [Watcher.restore_trusted]

// The calls that write or forget a report are kept to the functions that prove when they may.
claim never uses Records.explain except [Watcher.write_report]
claim never uses site.Site.forget_written_reports except [Watcher.update_records]

// So are the calls that judge a release, or let a bad one stay.
claim never uses site.Site.judge except [Watcher.follow_site]
claim never uses site.Site.give_up except [Watcher.roll_back]

// A notice is only taken for delivered where that's proved, and only dropped for want of a command
// at the start.
claim never uses outbox.Outbox.record_delivery except [Watcher.deliver]
claim never uses outbox.Outbox.resume except [Watcher.open]

// Puts each new release of a site on probation, and switches back if it's clearly worse.
data Options {
  command: Command,
  root: cli.File,    // the folder that the sites are in
  config: cli.File,  // the list of sites, in JSON
}

Options is cli.Cli {
  command as "COMMAND", root as "--root FOLDER", config as "--config FILE"
}

type Command =
  | watch        // watch the sites until stopped
  | status       // print what the watcher last saved about each site
  | test_notify  // try one notice for each site

fn watch(root: Path, listed: Config) -> u8 {
  var watchers = List<Watcher>()
  for entry in listed.sites {
    watchers.push(Watcher.open(root, entry, listed.command_for(entry)) catch e {
      return complain(1, "{entry.link}: {e}")
    })
  }

  _ = sockets.until_signal([:int, :term, :hup], 10s, () => {
    tasks.each(edit watchers, (_, watcher) => watcher.run())
  })

  0
}

fn status(root: Path, sites: [Entry]) -> u8 {
  var exit_code: u8 = 0
  for entry in sites {
    Console.print("{entry.link}: {describe(root, entry).trim_end()}") catch e {
      exit_code = complain(1, "{entry.link}: {e}")
    }
  }

  exit_code
}

fn describe(root: Path, entry: Entry) -> Text {
  saved = Records.beside(config.folder_of(root, entry.link), config.name_of(entry.link))
  state = saved.load() else return "It has never been watched."
  var summary = explanation.status(state.site, entry.policy)
  if saved.latest_headline() is some(headline) { summary += "Latest report: {headline}\n" }
  waiting = state.outbox.waiting.count(notice => notice.outlasts_a_stop() or saved.is_watched())
  if waiting > 0 { summary += "Notices waiting: {waiting}\n" }
  summary
}

fn test_notify(listed: Config) -> u8 {
  trial = Notice { topic: :trial, message: "Test notice." }
  deliveries: List<hook.Delivery?> = tasks.map(listed.sites, entry => {
    command = listed.command_for(entry)
    if command.is_empty() { none } else { hook.deliver(command, entry.link, trial) }
  })

  for at, entry in listed.sites {
    outcome = match deliveries[at] {
      none => "no command"
      some(:delivered) => "delivered"
      some(:failed(reason)) => "failed: {reason}"
    }

    Console.print("{entry.link}: {outcome}")
  }

  if deliveries.any(delivery => delivery is some(:failed(_))) { 1 } else { 0 }
}

fn complain(exit_code: u8, message: Str) -> u8 {
  io.report(exit_code, "probation: {system.unquoted_line(message)}")
}

pub fn main() -> u8 {
  options = cli.read<Options>("probation") catch e { return cli.report(e) }
  listed = settings.load(
    () => settings.read_json<Config>(cli.given<Options>().config.path())
  ) catch e {
    return complain(2, "{e}")
  }

  root = options.root.path()
  match options.command {
    :watch => watch(root, listed)
    :status => status(root, listed.sites)
    :test_notify => test_notify(listed)
  }
}
