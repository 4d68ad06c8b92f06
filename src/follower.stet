// Follows a log that's still being written, through rotations and restarts.
import file_details
import io
import tasks

// This is far above the longest line that a web server writes, so a longer one is skipped.
const chunk_bytes = 1 << 20

const head_bytes = 256

pub data Position {
  offset: Size = 0,
  is_mid_line: Bool = false,
  // The log's first bytes, which hold a time. They show when the log has been started again, even
  // if it has the same inode and has already grown past `offset`.
  head: List<u8> = [],
}

pub type Follower {
  pub readonly path: Path,
  pub readonly position: Position,
  file: io.File? = none,
  finished_size: Size? = none,  // the file's size when it was last read to its end
}

pub fn Follower.new(path: Path, position: Position) -> Follower { Follower { path, position } }

// Returns where the log ends now. After a rotation, it stays with the old file until that's quiet.
pub fn Follower.measure(edit self) -> Size {
  if @file is none or @file?.size() == @finished_size { @open_latest() }
  file = @file else panic("open_latest leaves a file open")
  size = file.size()
  head = file.read_exact(0, min(size, head_bytes)) else fail file.error(:changed)
  if size < @position.offset or not head.starts_with(@position.head) { @position = Position {} }
  @position.head = head
  size
}

// Passes on each whole line before `end`, which comes from `measure`. If the task is canceled or
// a read fails, the position is still just after the last line that was passed on.
pub fn Follower.read_to(edit self, end: Size, handle: fn([u8])) {
  file = @file else panic("measure leaves a file open")
  while @position.offset < end {
    size = min(end - @position.offset, chunk_bytes)
    chunk = file.read_exact(@position.offset, size) else return  // It has just been truncated.
    if chunk.find_last('\n') is some(last) {
      for line in chunk[..last].split('\n') {
        if not replace(edit @position.is_mid_line, false) { handle(line) }
      }

      @position.offset += last + 1
    } else if size == chunk_bytes {
      @position.offset += size
      @position.is_mid_line = true
    } else {
      break  // The rest of the line is yet to be written.
    }

    if @position.offset < end and not tasks.yield_now() { return }
  }

  @finished_size = end
}

// Marks the end of the log, so that `read_to` only passes on the lines that begin after it. The
// unread lines before the mark go to `handle_earlier`.
pub fn Follower.mark_end(edit self, handle_earlier: fn([u8])) {
  if @file is not none { @read_to(@measure(), handle_earlier) }  // It may have been rotated.
  @open_latest() catch io.Error { reason: :missing, .. } { return }
  end = @measure()
  @read_to(end, handle_earlier)
  file = @file else panic("measure leaves a file open")
  @position.is_mid_line = end > 0 and file.read_exact(end - 1, 1)?.first() != '\n'
  @position.offset = end
}

// A web server keeps writing to a rotated log until it's told to reopen it, so a new file only
// takes over once it has something in it.
fn Follower.open_latest(edit self) {
  latest = file_details.open_regular_file(@path) catch e {
    if e.reason is :missing and @file is not none { return }
    fail e
  }

  if @file is none or latest.size() > 0 { @file = latest }
}
