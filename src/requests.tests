import time
import ./query { Name }

const sample =
  `203.0.113.9 - - [07/Jan/2027:23:41:05 +0100] "GET /menu HTTP/1.1" 200 512 "-" "curl"`

const no_parameters = Parameters.of([])

// Returns what a line with this request and status says, as text.
fn reading(request: Str, status: Int, names: [Name] = []) -> Text {
  line = "::1 - - [07/Jan/2027:23:41:05 +0000] \"{request}\" {status} 0"
  match parse(line, Parameters.of(names)) {
    :request(found) => "{found.page} {found.outcome}"
    :irrelevant | :refused_head(_) => "irrelevant"
    :unreadable => "unreadable"
  }
}

fn time_in(line: Str) -> Text {
  if parse(line, no_parameters) is :request(found) { time.format(found.at) } else { "no time" }
}

test "a line gives a page and its outcome" {
  expect reading("GET /menu HTTP/1.1", 200) == "/menu served"
  expect reading("HEAD /menu?day=2 HTTP/2.0", 304) == "/menu served"
  expect reading("POST /book HTTP/1.1", 303) == "POST /book served"
  expect reading("GET /menu HTTP/1.1", each(302, 307)) == "/menu served"
  expect reading("GET /menu?day=2 HTTP/1.1", each(301, 308)) == "/menu moved"
  expect reading("GET /menu HTTP/1.1", each(403, 404, 405, 501)) == "/menu missing"
  expect reading("GET {each("/menu", "/menu?day=2")} HTTP/1.1", 504) == "/menu timed_out"
  expect reading("GET /menu?day=2 HTTP/1.1", each(500, 502, 599)) == "/menu server_error"
}

test "a visitor's mistake, or a page that was removed on purpose, says nothing" {
  expect reading("GET /menu HTTP/1.1", each(101, 400, 401, 410, 429, 499)) == "irrelevant"
  expect reading("GET /menu HTTP/9.9", 505) == "irrelevant"
  expect reading("GET /?author=7 HTTP/1.1", each(404, 405, 501)) == "irrelevant"
  expect reading(each("-", "", `\x16\x03`, "CONNECT a.example:443 HTTP/1.1"), 500) == "irrelevant"
  expect reading("GET /{"a".repeat(3000)} HTTP/1.1", 500) == "irrelevant"
}

test "a 403 or 404 with a query only counts if all of its pieces are listed" {
  status = each(403, 404, 405, 501)
  expect reading("GET /?p=menu HTTP/1.1", status, ["p"]) == "/?p=menu missing"
  expect reading("GET / HTTP/1.1", status, ["p"]) == "/ missing"
  expect reading("GET /?{each("", "p=", "p=menu&dish=9")} HTTP/1.1", status, ["p"]) == "irrelevant"
  expect reading("POST /?dish=9&p=book HTTP/1.1", 500, ["p"]) == "POST /?p=book server_error"
}

test "a HEAD says what a GET would, unless it's the method that was refused" {
  (target, status) = (each("/menu", "/?p=menu", "/?p=menu&dish=9"), each(100..=599))
  expect reading("HEAD {target} HTTP/1.1", status, ["p"])
    == reading("GET {target} HTTP/1.1", if status is 405 | 501 { 499 } else { status }, ["p"])
}

test "the time is read in the log's own zone" {
  expect time_in(sample) == "2027-01-07T22:41:05.000Z"
  expect time_in(sample.replace("+0100", "-0330")) == "2027-01-08T03:11:05.000Z"
  expect time_in(sample.replace("Jan", "Dec")) == "2027-12-07T22:41:05.000Z"
  expect time_in("bistro.example:443 {sample}") == "2027-01-07T22:41:05.000Z"
}

test "a visitor can't forge a status" {
  expect reading(`GET /menu\" 500 0 \" HTTP/1.1`, 200) == `/menu\" served`
  expect reading(`GET /menu HTTP/1.1\\`, 200) == "/menu served"
  user = `[01/Jan/2027:00:00:00 +0000] \"GET /book\" 500`
  expect parse(sample.replace("- -", "- {user}"), no_parameters) == parse(sample, no_parameters)
}

test "other formats are unreadable" {
  expect parse(each("", `{"status":500}`, sample[..60]), no_parameters) is :unreadable
  expect parse(sample.replace("07/Jan", each("31/Feb", "07/Foo", "x7/Jan")), no_parameters)
    is :unreadable
}

test "a damaged line causes no panic" (position: u8, new_byte: u8?) {
  var line = copy sample.bytes
  index = Int(position) % line.size
  if new_byte is some(byte) { line[index] = byte } else { line.truncate(index) }
  _ = parse(line, no_parameters)
}
