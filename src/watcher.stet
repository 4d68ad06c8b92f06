// Watches one site. It feeds the link and the log to the site's rules, and carries out their
// verdicts.
part watcher_link, watcher_notices, watcher_saving

import io
import system
import tasks
import unix { Watch }
import ./alarm { Alarm }
import ./config { Entry }
import ./explanation
import ./follower { Follower, Position }
import ./hook
import ./live_link { LiveLink, Restoration, Sighting }
import ./notice { Notice }
import ./outbox { Outbox }
import ./records { Lock, Records, State }
import ./requests
import ./retry { Retry }
import ./site { Absence, Recount, Report, Site, Switch }

// How often a probation is judged, a failure is retried, and the files are looked at unprompted.
const tick = 1s

pub type Watcher {
  entry: Entry,
  site: Site,
  next_verdict: MonotonicTime,

  // Taking turns
  changes: unix.Watcher? = none,
  has_failed: Bool = false,   // The last turn's work was cut short.
  problems: List<Text> = [],  // what was wrong in the last turn

  // Following the link
  live: LiveLink,
  link: LinkHistory,

  // Reading the log
  log: Follower,
  heads_counted_until: Moment?,  // An earlier version counted the refused HEADs up to then.
  has_warned_of_format: Bool = false,

  // Saving
  records: Records,
  lock: Lock,
  saving: Saving,

  // Sending notices
  command: List<Text>,  // what's run for each notice
  outbox: Outbox,
  retry: Retry = Retry.new(),
  alarm: Alarm = Alarm.new(),
  // Comparing two releases is too slow for every turn, so a warning is only looked for after that.
  is_just_judged: Bool = false,
}
  claim @saving.has_unsaved_change
    or (@saving.site is some(saved) and @site.has_decisions_of(saved))

pub type WatchError = no_link | already_watched

pub WatchError is Shown {
  fn text(self) -> LogLine {
    match self {
      :no_link => "there's no symbolic link of that name"
      :already_watched => "it's already being watched"
    }
  }
}

pub fn Watcher.open(root: Path, entry: Entry, command: List<Text>) -> Watcher {
  claim before Outbox.resume(_, has_command, _) { has_command == (command.size > 0) }

  folder = config.folder_of(root, entry.link)
  live = LiveLink.open(folder, config.name_of(entry.link))
  records = Records.beside(folder, live.name)

  // A mistyped name shouldn't leave a folder of records behind.
  if live.look() is none and not io.exists(records.folder) { fail WatchError.no_link }
  lock = take_lock(records)
  saved = records.load() else first_state(live, records)
  var resumed = saved.outbox
  resumed.resume(not command.is_empty(), saved.site.reports_made)
  Watcher {
    entry,
    site: saved.site,
    next_verdict: Clock.monotonic(),
    live,
    link: LinkHistory { was_missing: saved.was_link_missing, last_seen: saved.link_seen },
    log: Follower.new(entry.log, saved.position),
    heads_counted_until: saved.heads_counted_until,
    records,
    lock,
    saving: Saving {
      position: saved.position,
      outbox: saved.outbox,
      counts_due: Clock.monotonic(),
    },
    command,
    outbox: resumed,
  }
}

fn take_lock(records: Records) -> Lock {
  records.lock() catch io.Error { reason: :busy, .. } { fail WatchError.already_watched }
}

// The log is read from its start, so that the very first deployment has something to be compared
// with. There are reports already if the state was removed, and new ones mustn't take their names.
fn first_state(live: LiveLink, records: Records) -> State {
  seen = live.look() else fail WatchError.no_link
  site = Site.new(seen.link, seen.switched, records.latest_number())
  State { site, position: Position {} }
}

// Runs until the task is canceled.
pub fn Watcher.run(edit self) {
  @say("Watching. The trusted release is {@site.trusted}.")
  @changes = if Watch.open() is :ok(opened) { opened } else { none }

  // There's a turn between any two notices, which saves the first one's delivery.
  loop {
    @take_turn()
    if tasks.is_canceled() { break }
    if @retry.due(@outbox.waiting, Clock.monotonic()) is some(notice) {
      @deliver(notice)
    } else {
      @pause()
    }
  }

  as_cleanup(() => @save_if_held()) catch e { @say("Couldn't save before stopping: {e}") }
}

// A failure is logged once, and the work is tried again in the next turn.
fn Watcher.take_turn(edit self) {
  if tasks.is_canceled() { return }

  // Adding the log each time picks up a rotated one. If that fails, the next tick makes up for it.
  if @changes is some(watch) {
    _ = Watch.add(watch, @live.folder_path)
    _ = Watch.add(watch, @entry.log)
  }

  failure = @work()
  if tasks.is_canceled() { return }
  @has_failed = failure is not none

  // A missing log needn't stop the work, and mustn't be hidden by something that does.
  var problems = List<Text>()
  if failure is some(why) { problems.push(why) }
  if @log.absence() is some(why) { problems.push_unique("{why}") }
  @log_problems(problems)
  @post_notices()
}

fn Watcher.log_problems(edit self, take problems: List<Text>) {
  for why in problems {
    if not @problems.has(why) { @say("Will keep trying: {why}") }
  }

  if problems.is_empty() and not @problems.is_empty() { @say("Working again.") }
  @problems = problems
}

fn Watcher.pause(self) {
  // A failed rollback changes the folder, so waiting for a change would retry it with no pause.
  was_woken = not @has_failed and @changes is some(watch) and wait_for_change(watch)
  if not was_woken { _ = tasks.sleep(tick) }
}

// Waits for a change or a tick, and returns false if the watch has failed.
fn wait_for_change(watch: unix.Watcher) -> Bool {
  tasks.limit_waits(tick, () => Watch.read(watch)) is not :failed(_) | :malformed
}

// Returns what went wrong, if anything. A log that can't be read doesn't hold up a report.
fn Watcher.work(edit self) -> Text? {
  @reopen() catch e { return "{e}" }
  var problem: Text? = none
  @follow_site() catch e { problem = "{e}" }
  @update_records() catch e { problem = problem else "{e}" }
  problem
}

// If the site's folder was replaced, or its records were removed, it carries on in the new one.
fn Watcher.reopen(edit self) {
  @live = LiveLink.open(@live.folder_path, @live.name) catch e {
    if e.reason is :missing | :not_folder { @set_link_missing(true) }
    fail e
  }

  if @records.is_held_by(@lock) { return }
  @lock = take_lock(@records)
  @saving.has_unsaved_change = true
}

fn Watcher.follow_site(edit self) {
  // A release is only judged while it's still live, and isn't left condemned without a rollback.
  claim before Site.judge(site, _, _) { last LiveLink.is_still(_, site.live) returned true }
  claim if succeeds and @site.phase is :condemned(_) { Watcher.roll_back returned _ }

  if @site.phase is :condemned(_) { @roll_back() }
  @follow_link()

  // What's in the log now is the live release's only if the link is still the same afterward.
  end = @log.find_end()
  if not @live.is_still(@site.live) { return }
  @follow_parameters(end)
  @count_requests(end)

  if @site.phase is not :on_probation(_) or Clock.monotonic() < @next_verdict { return }
  if tasks.is_canceled() or not @live.is_still(@site.live) { return }
  @next_verdict = Clock.monotonic() + tick
  @site.judge(@entry.policy, Clock.now())
  @is_just_judged = true
  if @site.phase is not :on_probation(_) { @saving.has_unsaved_change = true }
  if @site.phase is :condemned(_) {
    @roll_back()
    @follow_link()
  }
}

// If the policy lists other parameters than the site's pages were counted by, they're counted
// again. Otherwise a page that was working or failing would be taken for a new one.
fn Watcher.follow_parameters(edit self, end: Size) {
  claim @site.has_decisions_of(old @site)

  parameters = @entry.policy.parameters()
  if parameters == @site.parameters { return }
  var recount = Recount.new(parameters, @heads_counted_until)
  @log.reread(end, line => recount.read(line, @site, @entry.policy))
  if tasks.is_canceled() { return }
  @site.regroup(recount)
  @heads_counted_until = none
  @saving.has_unsaved_change = true
}

fn Watcher.count_requests(edit self, end: Size) {
  claim @site.has_decisions_of(old @site)

  var has_unreadable = false
  @log.read_to(end, line => match requests.parse(line, @site.parameters) {
    :request(request) => {
      @site.excuse_and_record(request, @entry.policy)
      @saving.has_unsaved_counts = true
    }
    :refused_head(_) | :irrelevant => {}
    :unreadable => has_unreadable = true
  })

  if has_unreadable and not replace(edit @has_warned_of_format, true) {
    @say("Skipping the lines of its log that aren't in the Common or Combined format.")
  }
}

fn Watcher.roll_back(edit self) {
  proved require @site.phase is :condemned(_)

  claim before LiveLink.restore(_, link, target) {
    link == old @site.live and target == old @site.trusted
  }

  claim if succeeds { LiveLink.restore returned _ }
  claim before Site.give_up(_, _) { last LiveLink.restore returned :release_gone }

  if @saving.has_unsaved_change { @save() }
  if @restore_trusted() is :release_gone {
    @site.give_up(Clock.now())
    @saving.has_unsaved_change = true
  }
}

// The verdict is saved first, so that after a crash the next run finishes the job and explains it.
fn Watcher.restore_trusted(self) -> Restoration {
  proved require @site.phase is :condemned(_)
  proved require @saving.site is some(saved) and @site.has_decisions_of(saved)

  @live.restore(@site.live, @site.trusted)
}

fn Watcher.say(self, message: Str) {
  Log.line("{system.unquoted_line("{@entry.link}: {message}")}")
}
