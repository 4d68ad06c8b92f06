// How a watcher gets its notices to the owner.
part of watcher

// Posts the notices other than endings. It comes last in a turn, so that a probation's notices
// follow the ending of the one before.
fn Watcher.post_notices(edit self) {
  if replace(edit @is_just_judged, false) { @warn() }
  @remind()
  @alarm.observe(@problems.first(), Clock.monotonic(), edit @outbox)

  // If this fails, the next turn tries again and says why.
  if @outbox != @saving.outbox {
    @save_if_held() catch _ {}
  }
}

fn Watcher.warn(edit self) {
  probation = @site.probation_number()
  if @site.phase is not :on_probation(_) or not @outbox.may_warn(probation) { return }
  if @site.review(@entry.policy) is some(review) and review.needs_warning(@entry.policy) {
    @outbox.post_warning(probation, explanation.warning(@site, review, @entry.policy))
  }
}

fn Watcher.remind(edit self) {
  probation = @site.probation_number()
  if @site.phase is not :on_probation(_) or not @outbox.may_remind(probation) { return }
  if @entry.policy.is_overdue(Clock.now() - @site.live_period.from) {
    @outbox.post_reminder(probation, explanation.reminder(@site, @entry.policy))
  }
}

// Tries a notice once. Only the command runs in another task, and the watching goes on meanwhile.
fn Watcher.deliver(edit self, notice: Notice) {
  claim before Outbox.record_delivery(_, recorded) {
    hook.deliver(_, _, recorded) returned :delivered
  }

  command = copy @command
  link = copy @entry.link
  finished = tasks.Notify.new()
  (_, delivery) = finished.watch(
    watch => tasks.all(
      () => while not watch.was_woken() and not tasks.is_canceled() {
        tasks.cancel_on_wake(finished, () => @pause())
        if not watch.was_woken() { @take_turn() }
      },
      () => {
        outcome = hook.deliver(command, link, notice)
        finished.wake_all()
        outcome
      },
    )
  )

  match delivery {
    :delivered => {
      @outbox.record_delivery(notice)
      if notice.topic is :trouble { @alarm.record_delivery() }
    }
    :failed(_) if tasks.is_canceled() => {}
    :failed(reason) => if @retry.put_off(notice, reason, Clock.monotonic()) {
      @say("Couldn't deliver a notice ({notice.kind()}): {reason}")
    }
  }
}
