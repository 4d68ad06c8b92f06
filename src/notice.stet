// What the owner is told about a site.

pub type Topic = trial  // from `probation test-notify`

pub data Notice { topic: Topic, message: Text }

pub fn Notice.kind(self) -> Str {
  match @topic {
    :trial => "test"
  }
}
