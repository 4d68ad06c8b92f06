// How much evidence a site asks for, and how much failure it tolerates.
import json { Json }
import ./query { Name, Parameters }
import ./requests { Page }

pub type Count = Int where it >= 1
pub type Percent = Int where 1 <= it <= 100

// A page is clearly worse when its new failures reach both numbers.
pub data Limit { failures: Count, percent: Percent }

pub fn Limit.is_reached(self, failures: Int, requests: Int) -> Bool {
  failures >= @failures and @has_share(failures, requests)
}

pub fn Limit.has_share(self, failures: Int, requests: Int) -> Bool {
  failures > 0 and failures * 100 >= @percent * requests
}

pub type Word = Text where not it.is_empty(), "can't be empty"
pub type PathPrefix = Text where it.starts_with("/"), "has to begin with a slash"

pub data Policy {
  required_requests: Count = 100,
  strict: Limit = Limit { failures: 3, percent: 10 },
  ordinary: Limit = Limit { failures: 5, percent: 25 },
  strict_words: List<Word> = ["menu", "book", "reserv"],
  ignored_paths: List<PathPrefix> = [],
  page_parameters: List<Name> = [],
  remind_after_minutes: Count = 600,
}
  where strict.failures <= ordinary.failures and strict.percent <= ordinary.percent,
    "the strict limit can't be above the ordinary one"

pub Policy is Json

pub fn Policy.limit(self, is_strict: Bool) -> Limit {
  if is_strict { @strict } else { @ordinary }
}

pub fn Policy.parameters(self) -> Parameters { Parameters.of(@page_parameters) }

pub fn Policy.is_overdue(self, on_probation_for: Duration) -> Bool {
  on_probation_for.seconds() / 60 >= @remind_after_minutes
}

// "book" matches /en/booking and /table-booking.php, but not /facebook.png.
pub fn Policy.is_strict(self, page: Page) -> Bool {
  path = decoded(page.path).lower_ascii()
  @strict_words.any(word => begins_a_word(word.bytes.lower_ascii(), path))
}

pub fn Policy.ignores(self, page: Page) -> Bool {
  @ignored_paths.any(prefix => decoded(page.path).starts_with(decoded(prefix)))
}

// A stray % in the query mustn't change how the path before it is read.
fn decoded(path: Str) -> List<u8> {
  path.bytes.split('?').map(part => part.percent_decode() else copy part).join("?")
}

fn begins_a_word(start: [u8], path: [u8]) -> Bool {
  for at in 0..path.size {
    if path[at..].starts_with(start) and (at == 0 or not path[at - 1].is_letter()) { return true }
  }

  false
}

// Whatever makes an ordinary page clearly worse does the same to a menu or a booking page.
pub proof fn strict_is_never_more_lenient(policy: Policy, failures: Size, requests: Size) {
  claim if policy.limit(false).is_reached(failures, requests) {
    policy.limit(true).is_reached(failures, requests)
  }
}
