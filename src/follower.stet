// Follows a log that's still being written, through rotations, rewrites and restarts.
import file_details
import io
import tasks
import unix
import ./requests
import ./seen_lines { Copies, SeenLines, slowest_request }

// This is far above the longest line that a web server writes, so a longer one is skipped.
const chunk_bytes = 1 << 20

const sample_bytes = 256

// What's saved of a Follower: its place in the current file, and the newest line that it has read.
// The place's tail and the recent lines are found again in the log, and former files are forgotten.
pub data Position {
  offset: Size = 0,
  is_mid_line: Bool = false,
  head: List<u8> = [],
  newest: (Moment, List<u8>)? = none,
  is_rereading: Bool = false,  // Copies of lines that were read may still follow `offset`.
}

// How far one file has been read.
type Place {
  offset: Size = 0,
  is_mid_line: Bool = false,
  // The file's first bytes, which hold a time. They show when it has been started again, even if it
  // has the same inode and has already grown past `offset`.
  head: List<u8> = [],
  tail: List<u8> = [],  // the last bytes before `offset`, since a rewrite may leave the first alone
  // It was started again with old lines in it, as by `tail -n` or `sed -i`.
  copies: Copies? = none,
  finished_size: Size? = none,  // its size when it was last read to its end
}

// Returns none if the file has been started again. Otherwise `head` grows along with it.
fn Place.size_if_intact(edit self, file: io.File) -> Size? {
  size = file.size()
  head = file.read_exact(0, min(size, sample_bytes)) else fail file.error(:changed)
  if size < @offset or not head.starts_with(@head) { return none }
  if file.read_exact(@offset - @tail.size, @tail.size) != @tail { return none }
  @head = head
  size
}

fn Place.pass(edit self, bytes: [u8]) {
  @offset += bytes.size
  @tail = copy bytes.last_items(sample_bytes)
}

// A line is either new, or a copy that a trim or a rewrite has left of one that was seen.
table Wanted | takes_new: Bool | takes_copies: Bool {
  new_lines  | true            | false
  copies     | false           | true
  all_lines  | true            | true
}

// Reads each whole line before `end`, and passes on those that are wanted. If the task is canceled
// or a read fails, the place is still just after the last of them.
fn Place.read_to(
  edit self,
  file: io.File,
  end: Size,
  edit seen: SeenLines,
  wanted: Wanted,
  handle: fn([u8]),
) {
  while @offset < end {
    size = min(end - @offset, chunk_bytes)
    chunk = file.read_exact(@offset, size) else return  // It has just been truncated.
    if chunk.find_last('\n') is some(last) {
      lines = chunk[..last]
      inode = file_details.metadata_of(file).inode
      if @offset == 0 { @copies = seen.copies_in(lines) }
      now = Clock.now().round_down(1s)
      for line in lines.split('\n') {
        if replace(edit @is_mid_line, false) { continue }
        is_new = seen.admit(line, edit @copies, now)
        is_wanted = if is_new { wanted.takes_new } else { wanted.takes_copies }
        if is_wanted { handle(line) }
      }

      seen.note_end(inode, lines[(lines.find_last('\n') else -1) + 1..])
      @pass(chunk[..=last])
    } else if size == chunk_bytes {
      @pass(chunk)
      @is_mid_line = true
    } else {
      break  // The rest of the line is yet to be written.
    }

    if @offset < end and not tasks.yield_now() { return }
  }

  @finished_size = end
}

fn Place.skip_to(edit self, file: io.File, end: Size) {
  size = min(end, sample_bytes)
  @tail = file.read_exact(end - size, size) else fail file.error(:changed)
  @is_mid_line = end > 0 and @tail.last() != '\n'
  @offset = end
}

// A file that has had the log's name. The web server's workers may still finish requests in it.
type Former { file: io.File, place: Place, since: MonotonicTime? = none, end: Size = 0 }

// Finds where the file ends now, and returns false if there's nothing more to be had from it.
fn Former.update_end(edit self) -> Bool {
  now = Clock.monotonic()
  since = @since else now
  @since = since
  is_late = now - since > slowest_request
  size = @place.size_if_intact(@file) catch e {
    if not is_late { fail e }
    none
  }

  @end = size else return false
  not is_late or @place.finished_size != @end
}

pub type Follower {
  pub readonly path: Path,
  place: Place,
  seen: SeenLines,
  file: io.File? = none,
  formers: List<Former> = [],  // oldest first
  has_recalled: Bool = false,
}

pub fn Follower.new(path: Path, position: Position) -> Follower {
  Position { offset, is_mid_line, head, newest, is_rereading } = position
  copies: Copies? = if is_rereading { :up_to_newest } else { none }
  Follower { path, place: Place { offset, is_mid_line, head, copies }, seen: SeenLines.new(newest) }
}

pub fn Follower.position(self) -> Position {
  Position {
    offset: @place.offset,
    is_mid_line: @place.is_mid_line,
    head: @place.head,
    newest: @seen.newest,
    is_rereading: @place.copies is not none,
  }
}

// Returns the error if the log is missing. A file that was moved from there is still followed.
pub fn Follower.absence(self) -> io.Error? {
  _ = file_details.open_regular_file(@path) catch e {
    if e.reason is :missing { return e }
  }

  none
}

// Returns where the log ends now, and notes where its former files do.
pub fn Follower.find_end(edit self) -> Size {
  for at in reverse 0..@formers.size { @update_or_close_former(at) }

  // Whatever has taken the log's name, the old file's new lines come first.
  @open_latest() catch e {
    if @file is none or @file?.size() == @place.finished_size { fail e }
  }

  size = @place.size_if_intact(opened(@file)) else {
    @place = Place {}
    return @find_end()
  }

  if not @has_recalled { @recall() }
  size
}

fn Follower.update_or_close_former(edit self, at: Size) {
  if not @formers[at].update_end() { _ = @formers.remove(at) }
}

// Passes on each whole line before `end`, which comes from `find_end`. If the task is canceled or
// a read fails, the position is still just after the last line that was passed on.
pub fn Follower.read_to(edit self, end: Size, handle: fn([u8])) {
  // These come first, since a rewritten log may have copies of their last lines.
  for edit former in @formers {
    former.place.read_to(former.file, former.end, edit @seen, :new_lines, handle)
  }

  if tasks.is_canceled() { return }
  @place.read_to(opened(@file), end, edit @seen, :new_lines, handle)
}

// Finds the recent lines that were read before the watcher started, from the position back.
fn Follower.recall(edit self) {
  file = opened(@file)
  var from = @place.offset
  while from > 0 {
    size = min(from, chunk_bytes)
    from -= size
    chunk = file.read_exact(from, size) else fail file.error(:changed)
    has_recent = chunk.split('\n').any(line => {
      requests.cut_at_time(line) is some((at, _)) and @seen.is_recent(at)
    })

    if not has_recent { break }
  }

  var place = Place { offset: from, is_mid_line: from > 0 }, reread = SeenLines.new()
  place.read_to(file, @place.offset, edit reread, :all_lines, _ => {})
  @seen.recall(reread)
  if place.offset == @place.offset { @place.tail = place.tail }
  @has_recalled = true
}

// Passes on the lines before `end` that `read_to` won't, since they've been read already.
pub fn Follower.reread(self, end: Size, handle: fn([u8])) {
  var from_start = Place {}, seen = SeenLines.new()
  from_start.read_to(opened(@file), @place.offset, edit seen, :all_lines, handle)
  @peek_at_copies(end, handle)
}

// After a trim or a rewrite, the lines that were read are ahead of the position, as copies. This
// finds them as `read_to` will, but leaves the follower where it is.
fn Follower.peek_at_copies(self, end: Size, handle: fn([u8])) {
  // Whether a file has copies is only known once its first lines have been read.
  may_have_copies = @place.offset == 0 or @place.copies is not none
  if not may_have_copies { return }
  var place = copy @place, seen = copy @seen
  place.read_to(opened(@file), end, edit seen, :copies, handle)
}

// Marks the end of the log, so that `read_to` only passes on the lines that begin after it. The
// unread lines before the mark go to `handle_earlier`.
pub fn Follower.mark_end(edit self, handle_earlier: fn([u8])) {
  if @file is not none { @read_to(@find_end(), handle_earlier) }  // It may have been rotated.
  @open_latest() catch io.Error { reason: :missing, .. } { return }
  end = @find_end()
  @read_to(end, handle_earlier)
  for edit former in @formers { former.place.skip_to(former.file, former.end) }
  @place.skip_to(opened(@file), end)
}

// A web server keeps writing to a rotated log until it's told to reopen it, so a new file only
// takes over once it has something in it.
fn Follower.open_latest(edit self) {
  latest = file_details.open_regular_file(@path) catch e {
    if e.reason is :missing and @file is not none { return }
    fail e
  }

  identity = file_details.metadata_of(latest)
  if @file is some(file) and is_same_file(file, identity) { return }
  @formers.retain(former => not is_same_file(former.file, identity))
  if @file is not none and latest.size() == 0 {
    // It may be rotated in its turn, before its first line comes.
    @formers.push(Former { file: latest, place: Place {} })
  } else if replace(edit @file, latest) is some(file) {
    @formers.push(Former { file, place: replace(edit @place, Place {}) })
    @update_or_close_former(@formers.size - 1)
  }
}

// Nothing reads the log before `open_latest` has left a file open, and there's always one after
// that.
fn opened(file: io.File?) -> read io.File { file else panic("the log has been opened") }

fn is_same_file(file: io.File, other: unix.Metadata) -> Bool {
  file_details.metadata_of(file).is_same_file(other)
}
