// What the owner is told about a site.
import ./explanation
import ./site { Ending }

pub type Topic =
  | ending(Ending)
  | warning(probation: Int)  // A probation goes by the number that its report will have.
  | trial                    // from `probation test-notify`

pub data Notice { topic: Topic, message: Text }

pub fn Notice.kind(self) -> Str {
  match @topic {
    :ending(ending) => explanation.ending_name(ending)
    :warning(_) => "warning"
    :trial => "test"
  }
}
