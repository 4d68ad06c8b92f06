// How a watcher gets its notices to the owner.
part of watcher

// Tries a notice once. Only the command runs in another task, and the watching goes on meanwhile.
fn Watcher.deliver(edit self, notice: Notice) {
  command = copy @command
  link = copy @entry.link
  finished = tasks.Notify.new()
  (_, delivery) = finished.watch(
    watch => tasks.all(
      () => while not watch.was_woken() and not tasks.is_canceled() {
        tasks.cancel_on_wake(finished, () => @pause())
        if not watch.was_woken() { @take_turn() }
      },
      () => {
        outcome = hook.deliver(command, link, notice)
        finished.wake_all()
        outcome
      },
    )
  )

  match delivery {
    :delivered => @outbox.record_delivery(notice)
    :failed(_) if tasks.is_canceled() => {}
    :failed(reason) => if @retry.put_off(notice, reason, Clock.monotonic()) {
      @say("Couldn't deliver a notice ({notice.kind()}): {reason}")
    }
  }
}
