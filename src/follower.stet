// Follows a log that's still being written, through rotations, rewrites and restarts.
import file_details
import io
import tasks
import ./requests

// This is far above the longest line that a web server writes, so a longer one is skipped.
const chunk_bytes = 1 << 20

const head_bytes = 256

pub data Position {
  offset: Size = 0,
  is_mid_line: Bool = false,
  // The log's first bytes, which hold a time. They show when the log has been started again, even
  // if it has the same inode and has already grown past `offset`.
  head: List<u8> = [],
  // The newest line that has been read, without the address, which a rewrite may have masked.
  newest: (Moment, List<u8>)? = none,
  // The log was started again with old lines in it, as by `tail -n` or `sed -i`.
  is_rereading: Bool = false,
}

// Tells a rewritten log from a rotated one, by the lines that it starts with.
fn Position.has_read_some_of(self, first_lines: [u8]) -> Bool {
  (newest_at, newest_rest) = @newest else return false
  dated = first_lines.split('\n').filter_map(line => requests.cut_at_time(line))
  (dated.first() is some((at, _)) and at < newest_at)
    or dated.any(((at, rest)) => at == newest_at and rest == newest_rest)
}

// Takes note of the next line, and returns false if it has been read before.
fn Position.admit(edit self, line: [u8], now: Moment) -> Bool {
  (at, rest) = requests.cut_at_time(line) else return true
  if @newest is some((newest_at, _)) {
    if @is_rereading and at <= newest_at { return false }
    if at < newest_at { return true }
  }

  // One line from the future mustn't make all the lines until then look old.
  @newest = (min(at, now), copy rest)
  @is_rereading = false
  true
}

pub type Follower {
  pub readonly path: Path,
  pub readonly position: Position,
  file: io.File? = none,
  finished_size: Size? = none,  // the file's size when it was last read to its end
}

pub fn Follower.new(path: Path, position: Position) -> Follower { Follower { path, position } }

// Returns the error if the log is missing. A file that was moved from there is still followed.
pub fn Follower.absence(self) -> io.Error? {
  _ = file_details.open_regular_file(@path) catch e {
    if e.reason is :missing { return e }
  }

  none
}

// Returns where the log ends now. After a rotation, it stays with the old file until that's quiet.
pub fn Follower.measure(edit self) -> Size {
  if @file is none or @file?.size() == @finished_size { @open_latest() }
  file = @file else panic("open_latest leaves a file open")
  size = file.size()
  head = file.read_exact(0, min(size, head_bytes)) else fail file.error(:changed)
  if size < @position.offset or not head.starts_with(@position.head) {
    @position = Position { ..@position, offset: 0, is_mid_line: false }
  }

  @position.head = head
  size
}

// Passes on each whole line before `end`, which comes from `measure`. If the task is canceled or
// a read fails, the position is still just after the last line that was passed on.
pub fn Follower.read_to(edit self, end: Size, handle: fn([u8])) {
  file = @file else panic("measure leaves a file open")
  while @position.offset < end {
    size = min(end - @position.offset, chunk_bytes)
    chunk = file.read_exact(@position.offset, size) else return  // It has just been truncated.
    if chunk.find_last('\n') is some(last) {
      lines = chunk[..last]
      if @position.offset == 0 { @position.is_rereading = @position.has_read_some_of(lines) }
      now = Clock.now().round_down(1s)
      for line in lines.split('\n') {
        is_whole = not replace(edit @position.is_mid_line, false)
        if is_whole and @position.admit(line, now) { handle(line) }
      }

      @position.offset += last + 1
    } else if size == chunk_bytes {
      @position.offset += size
      @position.is_mid_line = true
    } else {
      break  // The rest of the line is yet to be written.
    }

    if @position.offset < end and not tasks.yield_now() { return }
  }

  @finished_size = end
}

// Passes on the file's lines again, up to the position, which stays as it is. Call `measure` first.
pub fn Follower.reread(edit self, handle: fn([u8])) {
  reached = replace(edit @position, Position {})
  @read_to(reached.offset, handle) catch e {
    @position = reached
    fail e
  }

  @position = reached
}

// Marks the end of the log, so that `read_to` only passes on the lines that begin after it. The
// unread lines before the mark go to `handle_earlier`.
pub fn Follower.mark_end(edit self, handle_earlier: fn([u8])) {
  if @file is not none { @read_to(@measure(), handle_earlier) }  // It may have been rotated.
  @open_latest() catch io.Error { reason: :missing, .. } { return }
  end = @measure()
  @read_to(end, handle_earlier)
  file = @file else panic("measure leaves a file open")
  @position.is_mid_line = end > 0 and file.read_exact(end - 1, 1)?.first() != '\n'
  @position.offset = end
}

// A web server keeps writing to a rotated log until it's told to reopen it, so a new file only
// takes over once it has something in it.
fn Follower.open_latest(edit self) {
  latest = file_details.open_regular_file(@path) catch e {
    if e.reason is :missing and @file is not none { return }
    fail e
  }

  if @file is none or latest.size() > 0 { @file = latest }
}
