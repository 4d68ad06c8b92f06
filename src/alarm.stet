// Decides when the owner is told of trouble, and of its end. This isn't saved.
import ./outbox { Outbox }

const patience = 60s

type Spell = calm | since(MonotonicTime) | posted

pub type Alarm { spell: Spell = :calm, was_heard: Bool = false }

pub fn Alarm.new() -> Alarm { Alarm {} }

// Takes note of what went wrong in a turn, if anything.
pub fn Alarm.observe(edit self, problem: Text?, now: MonotonicTime, edit outbox: Outbox) {
  reason = problem else {
    if replace(edit @spell, :calm) is :posted { outbox.drop_trouble() }
    if replace(edit @was_heard, false) { outbox.post_recovery() }
    return
  }

  if @spell is :calm { @spell = :since(now) }
  if @spell is :since(began) and now - began >= patience {
    outbox.post_trouble(reason)
    @spell = :posted
  }
}

// The trouble may have cleared while its command was running.
pub fn Alarm.record_delivery(edit self) { @was_heard = true }
