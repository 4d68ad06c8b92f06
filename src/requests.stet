// Reads the lines of an access log, in the Common or Combined format that nginx and Apache write:
//
//     203.0.113.9 - - [07/Jan/2027:23:41:05 +0100] "GET /menu?day=2 HTTP/1.1" 200 5120 …
import bytes { Bytes }
import time
import ./query { Parameters }

// The method is part of a page, so that views of a booking form can't hide that sending it fails.
// The path ends with the listed pieces of the query, if there are any.
pub data Page { method: Text, path: Text }

pub Page is Bytes

pub Page is Shown {
  fn text(self) -> Text {
    // This begins a row of a notice, and a mail command may run a line that begins with ~.
    claim if @path.starts_with("/") {
      result.size > 0 and result[0] is '/' | '?' | 'a'..='z' | 'A'..='Z'
    }

    if @method == "GET" { return @path }
    mark = if @method.get(0)?.is_letter() == true { "" } else { "?" }
    "{mark}{@method} {@path}"
  }
}

// Returns the page that this one is part of, if only these parameters are listed.
pub fn Page.with_only(self, parameters: Parameters) -> Page {
  (path, query) = @path.bytes.cut('?')
  Page { method: @method, path: parameters.page_path(path, query) }
}

pub table Outcome | is_success: Bool {
  served          | true
  missing         | false
  server_error    | false
  moved           | true   // A 301 or 308, which a redirect to HTTPS gives for any path at all.
  timed_out       | false  // A 504, which is logged long after its request began.
}

pub data Request { at: Moment, page: Page, outcome: Outcome }

pub type Line =
  | request(Request)
  // A server may refuse HEAD for a page that it serves to every visitor, so this is left out.
  // Earlier versions counted it as this request.
  | refused_head(Request)
  | irrelevant  // It's well formed, but says nothing about the health of a page.
  | unreadable

// Visitors choose the paths, and each one is remembered, so they need a limit.
const max_request_bytes = 2048

const stamp_bytes = 26

// Returns a line's time, and the rest of it from the request on.
pub fn cut_at_time(line: [u8]) -> (Moment, [u8])? {
  // A visitor chooses the user name that comes before the time, but can't put a bare quote in it.
  (before, after) = line.cut_bytes("] \"")
  (try parse_stamp(before.last_items(stamp_bytes)), try after)
}

pub fn parse(line: [u8], parameters: Parameters) -> Line {
  (at, after) = cut_at_time(line) else return :unreadable
  end = closing_quote(after) else return :unreadable
  digits = after[end + 1..].words().first() else return :unreadable
  status = digits.parse_digits(10) else return :unreadable

  if end > max_request_bytes { return :irrelevant }
  (method, some(rest)) = after[..end].cut(' ') else return :irrelevant
  (path, query) = rest.cut(' ').0.cut('?')
  if not path.starts_with("/") { return :irrelevant }
  has_other_query = query is some(pieces) and not parameters.lists_all_of(pieces)
  outcome = outcome_of(status, has_other_query) else return :irrelevant
  page = Page {
    method: if method == "HEAD" { "GET" } else { method.utf8_lossy() },
    path: parameters.page_path(path, query),
  }

  request = Request { at, page, outcome }
  if method == "HEAD" and status is 405 | 501 { :refused_head(request) } else { :request(request) }
}

// With more of a query than the page keeps, as in /?author=7, it may be only the thing asked for
// that's missing. Anyone can get a 405 or 501 by making up a method, or a 505 by making up a
// version of HTTP, so those aren't crashes.
table outcome_of(status: Int, has_other_query: Bool) -> Outcome? {
  301 or 308       | _     => :moved
  200..=399        | _     => :served
  403..=405 or 501 | false => :missing
  501 or 505       | _     => none
  504              | _     => :timed_out
  500..=599        | _     => :server_error
  _                | _     => none
}

// Apache writes a quote in a request as \", and a backslash as \\.
fn closing_quote(text: [u8]) -> Size? {
  var is_escaped = false
  for at, byte in text {
    if byte == '"' and not is_escaped { return at }
    is_escaped = byte == '\\' and not is_escaped
  }

  none
}

// Reads a time such as 07/Jan/2027:23:41:05 +0100.
fn parse_stamp(stamp: [u8]) -> Moment? {
  if stamp.size != stamp_bytes { return none }
  month = try time.month_names.find_where(name => name.bytes.starts_with(stamp[3..6]))
  year = try stamp[7..11].parse_digits(10)
  date = try time.Date.of(year, month + 1, try stamp[..2].parse_digits(10))
  local = date.at(try time.TimeOfDay.parse(stamp[12..20]))
  offset = 1h * (try stamp[22..24].parse_digits(10)) + 1m * (try stamp[24..].parse_digits(10))
  match stamp[21] {
    '+' => local - offset
    '-' => local + offset
    else => none
  }
}
