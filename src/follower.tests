import system { FakeDisk }
import ./samples { log_line }

with Fs, Disk, FileInfo, FileControl = FakeDisk.new()

fn append(path: Path, text: Str) { file_details.append(path, text, 0o644) }

fn following(text: Str) -> Follower {
  append("log", text)
  Follower.new("log", Position {})
}

fn Follower.news(edit self) -> List<Text> {
  var lines = List<Text>()
  @read_to(@find_end(), line => lines.push(line.utf8_lossy()))
  lines
}

// Returns the unread lines that came before the mark.
fn Follower.mark(edit self) -> List<Text> {
  var lines = List<Text>()
  @mark_end(line => lines.push(line.utf8_lossy()))
  lines
}

test "each line is read once, when it's whole" {
  var log = following("one\ntw")
  expect log.news() == ["one"] and log.news() == []
  append("log", "o\nthree\n")
  expect log.news() == ["two", "three"]
}

test "reading the log again leaves out the unread lines, and keeps the place" {
  var log = following("one\ntwo\n"), again = List<Text>()
  expect log.news() == ["one", "two"]
  append("log", "three\n")
  log.reread(log.find_end(), line => again.push(line.utf8_lossy()))
  expect again == ["one", "two"] and log.news() == ["three"]
}

test "nothing that was begun before the mark is read" {
  (before, after) = each(("one\ntwo\n", "three\n"), ("one\ntw", "o\nthree\n"), ("", "three\n"))
  var log = following(before)
  expect log.mark().map(line => "{line}\n").join("") == before.trim_suffix("tw")
  append("log", after)
  expect log.news() == ["three"]
}

test "a rotated log is read to its end, and then the new one" {
  var log = following("one\n")
  expect log.news() == ["one"]
  io.rename("log", "log.1")
  expect log.news() == []
  append("log", "")
  expect log.news() == []
  append("log.1", "two\n")
  append("log", "three\n")
  expect log.news() == ["two", "three"] and log.news() == []
}

test "a mark just after a rotation is in the new log" {
  var log = following("one\n")
  _ = log.news()
  append("log", "two\n")
  io.rename("log", "log.1")
  append("log", "three\n")
  expect log.mark() == ["two", "three"]
  append("log", "four\n")
  expect log.news() == ["four"]
}

test "a truncated log is read from its start, even if it has grown again" {
  var log = following("one\ntwo\n")
  _ = log.news()
  io.open_to_write("log").resize(0)
  line = each("3", "a line that's longer than all the old ones")
  append("log", "{line}\n")
  expect log.news() == [line]
}

test "a saved position resumes the same log, and restarts another" {
  var log = following("one\n")
  _ = log.news()
  append("log", "two\n")
  var resumed = Follower.new("log", log.position())
  expect resumed.news() == ["two"]

  io.save("log", "three\nfour\n")
  var restarted = Follower.new("log", log.position())
  expect restarted.news() == ["three", "four"]
}

test "a missing log can be marked, but not read" {
  var log = Follower.new("log", Position {})
  expect log.mark() == []
  expect log.news() fails io.Error { reason: :missing, .. }
  append("log", "one\n")
  expect log.news() == ["one"]
}

test "an enormous line is skipped" {
  var log = following("one\n{"x".repeat(chunk_bytes * 2 + 5)}\ntwo\n")
  expect log.news() == ["one", "two"]
}

type Piece = letter | newline | look

test "lines come out as they went in, however the writes are cut" (pieces: List<Piece>) {
  var log = following(""), written = "", lines = List<Text>()
  for n, piece in pieces {
    text = match piece {
      :letter => "{n},"
      :newline => "\n"
      :look => ""
    }

    append("log", text)
    written += text
    if piece is :look { lines.append(log.news()) }
  }

  lines.append(log.news())
  expect lines.map(line => "{line}\n").join("") == written[..(written.find_last('\n') else -1) + 1]
}

fn request_at(at: Moment, path: Str) -> Text { log_line(at, "GET {path} HTTP/1.1", 200) }

test "a rotation loses no request from its own second, even after a line from the future" {
  var log = following(request_at(Clock.now() + each(0s, 24h), "/old"))
  _ = log.news()
  io.rename("log", "log.1")
  line = request_at(Clock.now(), "/new")
  append("log", line)
  expect log.news() == [line.trim_end()]
}

test "a rewritten log isn't read again, though its lines are out of order" {
  lines = [2s, 0s, 3s, 1s].map(age => request_at(Clock.now() - age, "/menu"))
  var log = following(lines.join(""))
  expect log.news().size == 4
  io.save("log", lines[each(1..4)..].join(""))
  expect log.news() == []
}

fn aged(age: Duration, path: Str) -> Text {
  request_at(Moment.from_seconds(1_800_000_000) - age, path)
}

test "a new log only loses the first lines that are over 120 seconds old, or like a read one" {
  newest = aged(0s, "/")
  slow = aged(120s, "/menu")
  first = each(aged(121s, "/menu"), copy newest)
  var log = following(newest)
  _ = log.news()
  io.rename("log", "log.1")
  append("log", first + slow)
  expect log.news() == [slow.trim_end()]
}

test "after a slow request, a new log's lines count even if they're like those that were read" {
  newest = aged(0s, "/")
  var log = following(newest)
  _ = log.news()
  io.rename("log", "log.1")
  append("log", aged(5s, "/menu") + newest + aged(300s, "/book"))
  expect log.news().size == 3
}

test "a new log from the newest second is all new, unless it has the old one's last line" {
  home = aged(0s, "/")
  var log = following(home.repeat(50) + aged(0s, "/menu"))
  _ = log.news()
  if each(false, true) { io.rename("log", "log.1") } else { io.open_to_write("log").resize(0) }
  append("log", home.repeat(44))
  expect log.news().size == 44
}

test "a trimmed log isn't read again, though the newest line is the moved file's" {
  var log = following(aged(1s, "/old"))
  _ = log.news()
  io.rename("log", "log.1")
  append("log", aged(0s, "/one") + aged(0s, "/two"))
  _ = log.news()
  append("log.1", aged(0s, "/late"))
  expect log.news().size == 1
  io.save("log", aged(0s, "/two"))
  expect log.news() == []
}

test "a log that's moved while it's empty is read for 120 seconds too" {
  var log = following("one\n")
  _ = log.news()
  for moved in ["log.2", "log.1"] {
    io.rename("log", "./{moved}")
    append("log", "")
    expect log.news() == []
    _ = tasks.sleep(119s)
  }

  expect log.news() == []
  append("log.1", "two\n")
  expect log.news() == ["two"]
}

test "a log isn't read again if its visitors are masked, or some of its lines are removed" {
  lines = [9s, 7s, 8s, 6s, 5s, 4s, 3s].map(age => aged(age, "/").replace("\n", " \"-\" \"curl\"\n"))
  var log = following(lines.join(""))
  expect log.news().size == 7
  rewritten = each(
    lines.join("").replace("curl", "-"),
    lines[..5].join("") + lines[5..].join("").replace("::1", "xxx.xxx.xxx.xxx"),
    lines[..5].join(""),
  )
  io.save("log", rewritten + aged(8s, "/slow"))
  expect log.news() == [aged(8s, "/slow").trim_end()]
}

test "a trim is noticed, though the log's first bytes and its size are as they were" {
  home = aged(0s, "/0")
  var log = following(home.repeat(5) + aged(0s, "/1"))
  _ = log.news()
  io.open_to_write("log").write_at(0, home.repeat(4) + aged(0s, "/1") + aged(0s, "/2"))
  expect log.news() == [aged(0s, "/2").trim_end()]
}

test "a restart finds all the recent lines again, however many there are" {
  recent = aged(120s, "/first") + aged(0s, "/").repeat(20_000)  // This is more than one chunk.
  var log = following(aged(1h, "/").repeat(20_000) + recent)
  _ = log.news()
  log = Follower.new("log", log.position())
  expect log.news() == []
  io.save("log", recent + aged(1s, "/slow"))
  expect log.news() == [aged(1s, "/slow").trim_end()]
}

test "the last 120 seconds are remembered, however long the log has been busy" {
  lines = List.filled_by(each(240..245), second => aged(1s * (1000 - second), "/"))
  var log = following(lines.join(""))
  _ = log.news()
  io.save("log", lines.last_items(121).join(""))
  expect log.news() == []
}

test "a moved file is closed after 120 seconds, or once something is copied over it" {
  var log = following(aged(1s, "/old"))
  _ = log.news()
  io.rename("log", "log.1")
  append("log", aged(0s, "/newer"))
  expect log.news().size == 1 and log.formers.size == 1
  if each(false, true) {
    _ = tasks.sleep(121s)
  } else {
    io.open_to_write("log.1").write_at(0, aged(0s, "/newer").repeat(2))
  }

  expect log.news() == [] and log.formers.is_empty()
}

test "a moved file is marked too" {
  var log = following("one\n")
  _ = log.news()
  io.rename("log", "log.1")
  append("log", "two\n")
  _ = log.news()
  append("log.1", "three\nfo")
  expect log.mark() == ["three"]
  append("log.1", "ur\nfive\n")
  expect log.news() == ["five"]
}

type Few = Int where 0 <= it <= 5
type Age = Int where 0 <= it <= 120
type Generation = Int where 0 <= it <= 2

// Its request began `age` seconds ago, and its worker opened the log `behind` rotations ago.
data Entry { age: Age, behind: Generation, times: Few }

const prompt = Entry { age: 0, behind: 0, times: 1 }

table Mask  | address: Str {
  same_size | "::0"
  longer    | "::0:0"
}

type Upkeep =
  | nothing
  | move
  | move_back
  | truncate
  | trim(kept: Few, in_place: Bool)  // to its last lines
  | mask(Mask)
  | restart  // of the follower

// A web server, and the files that it has written to.
type Server {
  lines: List<Text> = [],                       // what the log has now
  moved: List<(Int, Moment, List<Text>)> = [],  // each file's number, when it was moved, its lines
  rotations: Int = 0,
  written: List<Text> = [],
}

fn Server.write(edit self, entry: Entry) {
  line = request_at(Clock.now() - 1s * entry.age, "/{@written.size}")
  batch = List.filled(entry.times, line)
  @written.extend(batch)
  if edit @moved.get(@moved.size - entry.behind) is some((number, since, lines))
      and Clock.now() - since <= 120s {
    append("log.{number}", batch.join(""))
    lines.extend(batch)
  } else {
    append("log", batch.join(""))
    @lines.extend(batch)
  }
}

fn Server.rewrite(edit self, take lines: List<Text>, in_place: Bool) {
  if in_place { io.open_to_write("log").resize(0) } else { io.remove("log") }
  append("log", lines.join(""))
  @lines = lines
}

fn Server.carry_out(edit self, upkeep: Upkeep, edit log: Follower) {
  match upkeep {
    :nothing => {}
    :move => {
      @rotations += 1
      io.rename("log", "log.{@rotations}")
      @moved.push((@rotations, Clock.now(), replace(edit @lines, [])))
      append("log", "")
    }
    :move_back => if @moved.pop() is some((number, _, lines)) {
      io.rename("log.{number}", "log")
      @lines = lines
    }
    :truncate => @rewrite([], in_place: true)
    :trim(kept, in_place) => @rewrite(copy @lines.last_items(kept), in_place)
    :mask(mask) => @rewrite(@lines.map(line => line.replace("::1", mask.address)), in_place: false)
    :restart => {
      @moved.clear()
      log = Follower.new("log", log.position())
    }
  }
}

fn as_written(found: [Text]) -> List<Text> {
  found.map(line => "{line}\n".replace("::0:0", "::1").replace("::0", "::1"))
}

test "each request is read once, whatever is done to the log" (chores: List<Upkeep>) {
  var log = following(""), server = Server {}, found = List<Text>()
  for upkeep in chores {
    server.carry_out(upkeep, edit log)

    // The next request is written before the follower has seen what was done.
    _ = tasks.sleep(1s)
    server.write(prompt)
    found.append(log.news() + log.news())
  }

  expect as_written(found) == server.written
}

data Round { pause: Age, upkeep: Upkeep, entries: List<Entry> }

test "each request is read once, however slow it was and whichever file it reaches" (
  rounds: List<Round>,
) {
  var log = following(""), server = Server {}, found = log.news()
  for Round { pause, upkeep, entries } in rounds {
    _ = tasks.sleep(1s * pause)
    found.append(log.news())

    // This line will be in both files, and has been read in neither.
    if upkeep is :mask(_) { server.write(prompt) }

    // What's rotated or rewritten around a stop is only told apart by its time.
    if upkeep is :restart {
      _ = tasks.sleep(1s)
      server.write(prompt)
      found.append(log.news())
    }

    server.carry_out(upkeep, edit log)
    if upkeep is :restart { found.append(log.news()) }
    for entry in entries { server.write(entry) }
    found.append(log.news() + log.news())
    expect as_written(found).sorted() == server.written.sorted()
  }
}
