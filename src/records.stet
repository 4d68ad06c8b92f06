// The folder beside a live link that holds the watcher's saved state and its explanations.
import bytes { Bytes }
import file_details
import io
import unix
import ./explanation
import ./follower { Position }
import ./outbox { Outbox }
import ./policy { Policy }
import ./site { Absence, Report, Site }

// The counts and the place in the log are saved together, so that no request is counted twice.
pub data State {
  site: Site,
  position: Position,
  // The log may have lines from while there was no link, which are no release's fault.
  was_link_missing: Bool = false,
  link_seen: Moment = Moment.epoch(),  // the last whole second at which the site's link was live
  outbox: Outbox = Outbox.new(),
  // An earlier version counted refused HEAD requests, and the counts still have those up to this
  // time.
  heads_counted_until: Moment? = none,
}

State is Bytes {
  is_saved = true
  version = 2
  fn upgrade(take old: StateV1) -> State {
    // It isn't known when the link went missing, or how often, so it could be any time before then.
    var site = old.site
    if old.link_back > Moment.epoch() {
      site.note_absence(Absence { from: Moment.epoch(), until: old.link_back })
    }

    // A version that didn't keep this time counted all the refused HEAD requests that it read.
    heads_counted_until = old.heads_counted_until else old.position.newest?.0
    State {
      site,
      position: old.position,
      was_link_missing: old.was_link_missing,
      link_seen: old.link_seen,
      outbox: old.outbox,
      heads_counted_until: if heads_counted_until == Moment.epoch() {
        none
      } else {
        heads_counted_until
      },
    }
  }
}

data StateV1 {
  site: Site,
  position: Position,
  was_link_missing: Bool = false,
  link_seen: Moment = Moment.epoch(),
  outbox: Outbox = Outbox.new(),
  // When the link last came back, if this is from before a site kept its absences.
  link_back: Moment = Moment.epoch(),
  heads_counted_until: Moment? = none,  // It's the epoch if none were counted.
}

StateV1 is Bytes { is_saved = true }

pub data Damaged { file: Text }

pub Damaged is Shown {
  fn text(self) -> LogLine {
    "{@file} is damaged. Remove it to start afresh with the live release"
  }
}

pub type Records { pub readonly folder: Path }

pub type Lock { _held: io.Lock, folder: unix.Metadata }

pub fn Records.beside(link_folder: Path, link_name: Str) -> Records {
  Records { folder: "{link_folder}/{link_name}.probation" }
}

// Fails with :busy if another watcher has this site. The folder is private, since a web server may
// serve the one that it's in. It waits a moment, in case `is_watched` has the lock.
pub fn Records.lock(self) -> Lock {
  io.make_private_folders(@folder)
  folder = io.Folder.open_to_edit(@folder)
  Lock { _held: folder.lock(100ms), folder: file_details.metadata_of(folder) }
}

pub fn Records.is_watched(self) -> Bool {
  folder = io.Folder.open_to_read(@folder)
  _lock = folder.lock(0s, shared: true) catch io.Error { reason: :busy, .. } { return true }
  false
}

// Returns false if the folder has been removed or replaced, as `rsync --delete` may do.
pub fn Records.is_held_by(self, lock: Lock) -> Bool {
  file_details.metadata(@folder, true) is some(current) and current.is_same_file(lock.folder)
}

// Returns none if the site has never been watched.
pub fn Records.load(self) -> State? {
  saved = io.read(@state_file()) catch io.Error { reason: :missing, .. } { return none }
  bytes.try_decode<State>(saved) else fail Damaged { file: "{@state_file().display()}" }
}

pub fn Records.save(self, state: State) {
  claim if succeeds {
    any io.save(path, saved, durable) returned _ {
      durable and path == @state_file() and saved == bytes.encode(state)
    }
  }

  io.save(@state_file(), bytes.encode(state))
}

// Reads the first line of the newest report.
pub fn Records.latest_headline(self) -> Text? {
  latest = try @latest_report()
  copy io.read_text("{@folder}/{latest}").cut('\n').0
}

// Returns 0 if no report has been written.
pub fn Records.latest_number(self) -> Int { @latest_report().map(name => number_in(name)) else 0 }

fn Records.latest_report(self) -> Text? {
  io.list_names(@folder).filter(name => name.ends_with(".txt")).max_by(name => number_in(name))
}

fn number_in(file_name: Str) -> Int { file_name.cut('-').0.to_int() else 0 }

// Writing a report again, as after a crash, replaces its file. Returns that file's path.
pub fn Records.explain(self, report: Report, policy: Policy) -> Path {
  claim if succeeds {
    any io.save(path, saved, durable) returned _ {
      durable and path == result and saved == explanation.text(report, policy)
    }
  }

  file: Path = "{@folder}/{explanation.file_name(report)}"
  io.save(file, explanation.text(report, policy))
  file
}

fn Records.state_file(self) -> Path { "{@folder}/state" }
