// Remembers the lines that have been read from a log. When the log starts again, that tells the
// copies that a trim or a rewrite has left from the slow requests that follow a rotation.
import xxh
import ./requests

// Apache dates a line by when its request began, so a new line may be this far behind the newest.
pub const slowest_request = 120s

// How many lines there are with each fingerprint.
pub type Counts = Map<u64, Int>

pub type SeenLines {
  // The newest line, without the address, which a rewrite may have masked.
  pub readonly newest: (Moment, List<u8>)?,
  // The lines of each second, at least `slowest_request` back from that. It's empty at the start,
  // since they aren't saved.
  recent: Map<Moment, Counts> = Map(),
  ends: Map<Int, (Moment, List<u8>)> = Map(),  // the last line of each recent file, by its inode
}

// The lines that a rewritten log may have yet to repeat.
pub type Copies =
  | up_to_newest   // It isn't known which lines were read, so their time has to decide.
  | among(Counts)  // how many there may be of each recent line, besides any older ones

pub fn SeenLines.new(newest: (Moment, List<u8>)? = none) -> SeenLines { SeenLines { newest } }

// Takes the recent lines from a second reading of the log's end.
pub fn SeenLines.recall(edit self, take reread: SeenLines) {
  self = SeenLines { ..reread, newest: @newest }
}

pub fn SeenLines.is_recent(self, at: Moment) -> Bool {
  @newest is some((newest_at, _)) and newest_at - at <= slowest_request
}

// Tells a rewritten log from a rotated one, by the lines that it starts with. Returns none if it
// was rotated.
pub fn SeenLines.copies_in(self, first_lines: [u8]) -> Copies? {
  (newest_at, newest_rest) = try @newest
  dated = first_lines.split('\n').filter_map(line => requests.cut_at_time(line))
  (first_at, first_rest) = try dated.first()

  // A busy site's lines can be alike in the second of a rotation, but a trim keeps the last one.
  has_end = dated.any(((at, rest)) => {
    (at == newest_at and rest == newest_rest)
      or @ends.any((_, end) => at == end.0 and rest == end.1)
  })

  if first_at >= newest_at and not has_end { return none }
  if @recent.is_empty() { return :up_to_newest }
  var counts: Counts = Map()
  for _, second in @recent {
    for fingerprint, times in second { counts.get_or_insert(fingerprint, 0) += times }
  }

  is_copy = not @is_recent(first_at) or counts.has(fingerprint_of(first_at, first_rest))
  if is_copy { :among(counts) } else { none }
}

// Takes note of a file's next line, and returns false if it's one of that file's `copies`. Those
// end at the first line that's dated after the newest.
pub fn SeenLines.admit(edit self, line: [u8], edit copies: Copies?, now: Moment) -> Bool {
  (at, rest) = requests.cut_at_time(line) else return true
  fingerprint = fingerprint_of(at, rest)
  if edit copies is some(:among(left)) {
    if not @is_recent(at) { return false }
    if edit left.get(fingerprint) is some(count) and count > 0 {
      count -= 1
      return false
    }
  }

  // One line from the future mustn't make all the lines until then look old.
  dated = min(at, now)
  newest_at = @newest?.0 else at
  if at > newest_at { copies = none }
  is_new = copies is not some(:up_to_newest)
  if is_new and at >= newest_at { @newest = (dated, copy rest) }
  @remember(dated, fingerprint)
  is_new
}

pub fn SeenLines.note_end(edit self, inode: Int, line: [u8]) {
  (at, rest) = requests.cut_at_time(line) else return
  @ends.retain((_, end) => at - end.0 <= slowest_request)
  @ends[inode] = (at, copy rest)
}

fn SeenLines.remember(edit self, at: Moment, fingerprint: u64) {
  if edit @recent.get(at) is some(counts) { return counts.increment(fingerprint) }

  // Dropping the old seconds visits them all, so it's only done now and then.
  if @recent.size > 2 * slowest_request.seconds() and @newest is some((newest_at, _)) {
    @recent.retain((second, _) => newest_at - second <= slowest_request)
  }

  @recent[at] = Map.of_pairs([(fingerprint, 1)])
}

// Two lines are alike if they have the same time, request, status and size. A rewrite may have
// masked the rest, which is about the visitor.
fn fingerprint_of(at: Moment, rest: [u8]) -> u64 {
  xxh.xxh64(rest.cut_bytes(" \"").0.trim_end(), u64.wrap(at.seconds()))
}
