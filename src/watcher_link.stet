// How a watcher follows the live link, through switches and times that it's missing.
part of watcher

type LinkHistory {
  has_looked: Bool = false,  // since the watcher started
  was_missing: Bool,         // since the log was last marked
  last_seen: Moment,         // the last whole second at which the site's link was live
}

fn Watcher.follow_link(edit self) {
  this_second = Clock.now().round_down(1s)
  sighting = @live.look()
  was_watching = replace(edit @link.has_looked, true)
  seen = sighting else {
    @set_link_missing(true)
    fail WatchError.no_link
  }

  if seen.link == @site.live {
    if @link.was_missing { @mark_return(seen) }
  } else if was_watching {
    @mark_switch(seen)
  } else {
    @take_switch(seen, is_marked: false)
  }

  @set_link_missing(false)
  @link.last_seen = this_second
}

// The same link is back, and the requests from while it was missing are no release's.
fn Watcher.mark_return(edit self, seen: Sighting) {
  @mark_log(@live_until(seen))
  @site.note_absence(Absence { from: @link.last_seen, until: Clock.now() })
}

fn Watcher.mark_switch(edit self, seen: Sighting) {
  @mark_log(@live_until(seen)) catch e {
    // The switch may be a rollback, whose explanation mustn't wait for the log.
    @take_switch(seen, is_marked: false)
    fail e
  }

  @take_switch(seen, is_marked: true)
}

// A switch has no mark if it was made while the watcher was stopped, or the log couldn't be read.
fn Watcher.take_switch(edit self, seen: Sighting, is_marked: Bool) {
  switch = Switch {
    link: seen.link,
    earlier_until: @live_until(seen),
    at: seen.switched,
    is_marked,
  }

  @site.switch_to(switch, @entry.policy, Clock.now())
  @saving.has_unsaved_change = true
  if @site.phase is :on_probation(_) {
    @say("On probation: {seen.link.target}, to be compared with {@site.trusted}.")
  }
}

// Returns when the site's link stopped being live, now that `seen` is, erring on the early side. A
// link's change time alone would be too late if it has had a chown since, and the time that it was
// made would be too early if it was only moved into place later.
fn Watcher.live_until(self, seen: Sighting) -> Moment {
  if @link.was_missing { return @link.last_seen }
  min(max(seen.link.made.moment().round_down(1s), @link.last_seen), seen.switched)
}

// Of the unread lines before the mark, it counts those that are dated before `until`.
fn Watcher.mark_log(edit self, until: Moment) {
  claim @site.has_decisions_of(old @site)

  @log.mark_end(line => {
    if requests.parse(line, @site.parameters) is :request(request) and request.at < until {
      @site.excuse_and_record(request, @entry.policy)
    }
  })
}

fn Watcher.set_link_missing(edit self, is_missing: Bool) {
  if replace(edit @link.was_missing, is_missing) != is_missing { @saving.has_unsaved_change = true }
}
