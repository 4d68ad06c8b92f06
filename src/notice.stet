// What the owner is told about a site.
import ./explanation
import ./site { Ending }

pub type Topic =
  | ending(Ending)
  | warning(probation: Int)  // A probation goes by the number that its report will have.
  | reminder(probation: Int)
  | trouble
  | recovered
  | trial  // from `probation test-notify`

pub data Notice { topic: Topic, message: Text }

pub fn Notice.kind(self) -> Str {
  match @topic {
    :ending(ending) => explanation.ending_name(ending)
    :warning(_) => "warning"
    :reminder(_) => "reminder"
    :trouble => "trouble"
    :recovered => "recovered"
    :trial => "test"
  }
}

// A warning or a reminder is out of date once its probation has ended.
pub fn Notice.is_outdated(self, reports_made: Int) -> Bool {
  @topic is :warning(probation) | :reminder(probation) and probation <= reports_made
}

pub fn Notice.outlasts_a_stop(self) -> Bool { @topic is not :trouble | :recovered }
