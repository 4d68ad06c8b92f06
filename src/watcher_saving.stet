// When a watcher saves its state, and how it gets each report written.
part of watcher

// Counts can be made again from the log, so they needn't be saved at once as decisions are.
const save_interval = 10s

// What was last saved, and what has happened since.
type Saving {
  site: ProofOnly<Site?> = proof_only(none),  // It's none until this run's first save.
  position: Position,
  outbox: Outbox,
  has_unsaved_change: Bool = true,   // one that has to be saved at once, such as a decision
  has_unsaved_counts: Bool = false,  // A rotated file's lines don't move the position.
  counts_due: MonotonicTime,
}

fn Watcher.update_records(edit self) {
  // A report is forgotten only once it's written, and none is left waiting unless something fails.
  claim before Site.forget_written_reports(site) {
    every report in site.unwritten { Records.explain(_, report, _) returned _ }
  }

  // Its explanation goes to the outbox in between.
  claim before Outbox.post_ending(_, report, message) {
    Records.explain(_, report, old @entry.policy) returned _
      and message == explanation.text(report, old @entry.policy)
  }

  claim before Site.forget_written_reports(site) {
    every report in site.unwritten { Outbox.post_ending(_, report, _) called }
  }

  claim if succeeds {
    every report in old @site.unwritten { Records.explain(_, report, _) returned _ }
  }

  claim if succeeds {
    @site.unwritten.is_empty() and not @saving.has_unsaved_change
  }

  @outbox.drop_outdated(@site.reports_made)
  has_read = @saving.has_unsaved_counts or @log.position() != @saving.position
  is_due = has_read and Clock.monotonic() >= @saving.counts_due
  if @saving.has_unsaved_change or @outbox != @saving.outbox or is_due { @save() }
  if @site.unwritten.is_empty() { return }

  for report in @site.unwritten {
    @write_report(report)
    @outbox.post_ending(report, explanation.text(report, @entry.policy))
  }

  @site.forget_written_reports()
  @saving.has_unsaved_change = true
  @save()
}

// A report is saved first, so that after a crash the next run writes the same file and not a
// second.
fn Watcher.write_report(self, report: Report) {
  proved require @saving.site is some(saved) and saved.unwritten.has(report)

  file = @records.explain(report, @entry.policy)
  @say("{explanation.headline(report)} See {file.display()}")
}

fn Watcher.save_if_held(edit self) {
  if @records.is_held_by(@lock) { @save() }
}

fn Watcher.save(edit self) {
  claim if succeeds {
    any Records.save(_, state) returned _ {
      identical(@saving.site, some(state.site)) and state.outbox == @outbox
    }
  } else {
    identical(@saving.site, old @saving.site)
  }

  @records.save(State {
    site: @site,
    position: @log.position(),
    was_link_missing: @link.was_missing,
    link_seen: @link.last_seen,
    outbox: @outbox,
    heads_counted_until: @heads_counted_until,
  })

  @saving.site = proof_only(@site)
  @saving.has_unsaved_change = false
  @saving.has_unsaved_counts = false
  @saving.position = @log.position()
  @saving.outbox = @outbox
  @saving.counts_due = Clock.monotonic() + save_interval
}
