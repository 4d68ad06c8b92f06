// A site's notices that are yet to be delivered. It's saved with the site, so that a report is
// forgotten in the same save that keeps its notice.
import bytes { Bytes }
import ./notice { Notice }
import ./site { Report }

pub type Outbox {
  pub readonly has_command: Bool = false,
  pub readonly waiting: List<Notice> = [],  // oldest first
  // The number of the last report that has had its notice, or is from before there was a command.
  pub readonly reported: Int = 0,
  pub readonly warned: Int = 0,    // the last probation that has had a warning
  pub readonly reminded: Int = 0,  // and the last that has had a reminder
}
  // Short of losing the command, only a delivery takes an ending's notice away.
  claim every pub method except [resume, record_delivery] { @keeps_endings_of(old self) }

  claim every pub method { @warned >= old @warned and @reminded >= old @reminded }

pub Outbox is Bytes

spec fn Outbox.keeps_endings_of(self, past: Outbox) -> Bool {
  every notice in past.waiting {
    if notice.topic is :ending(_) { @waiting.has(notice) }
  }
}

pub fn Outbox.new() -> Outbox { Outbox {} }

// Takes up a saved outbox under the config of this run.
pub fn Outbox.resume(edit self, has_command: Bool, reports_made: Int) {
  claim @has_command == has_command
  claim if has_command { @keeps_endings_of(old self) } else { @waiting.is_empty() }
  claim @reported == if old @has_command { old @reported } else { reports_made }

  if not @has_command { @reported = reports_made }
  @waiting.retain(notice => has_command and notice.outlasts_a_stop())
  @has_command = has_command
}

// An explanation may be written again after a failure or a crash, but it only gets one notice.
pub fn Outbox.post_ending(edit self, report: Report, explanation: Str) {
  claim if @has_command and report.number > old @reported {
    @waiting.last() is some(notice)
      and @waiting == old @waiting + [notice]
      and notice.topic == :ending(report.ending)
      and notice.message == explanation
      and @reported == report.number
  } else {
    identical(self, old self)
  }

  if not @has_command or report.number <= @reported { return }
  @waiting.push(Notice { topic: :ending(report.ending), message: explanation })
  @reported = report.number
}

pub fn Outbox.may_warn(self, probation: Int) -> Bool { @has_command and probation > @warned }

pub fn Outbox.post_warning(edit self, probation: Int, message: Str) {
  proved require @may_warn(probation)

  claim old @warned < probation and @warned == probation

  @waiting.push(Notice { topic: :warning(probation), message })
  @warned = probation
}

pub fn Outbox.may_remind(self, probation: Int) -> Bool { @has_command and probation > @reminded }

pub fn Outbox.post_reminder(edit self, probation: Int, message: Str) {
  proved require @may_remind(probation)

  claim old @reminded < probation and @reminded == probation

  @waiting.push(Notice { topic: :reminder(probation), message })
  @reminded = probation
}

pub fn Outbox.post_trouble(edit self, reason: Str) {
  if @has_command { @waiting.push(Notice { topic: :trouble, message: reason }) }
}

pub fn Outbox.post_recovery(edit self) {
  if @has_command {
    @waiting.push(Notice { topic: :recovered, message: "Working again." })
  }
}

pub fn Outbox.drop_trouble(edit self) { @waiting.retain(notice => notice.topic is not :trouble) }

pub fn Outbox.drop_outdated(edit self, reports_made: Int) {
  @waiting.retain(notice => not notice.is_outdated(reports_made))
}

// The notice may have been dropped while its command was running.
pub fn Outbox.record_delivery(edit self, notice: Notice) {
  claim @waiting == old @waiting or old @waiting == [notice] + @waiting

  if @waiting.first() == notice { _ = @waiting.remove(0) }
}
