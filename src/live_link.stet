// Reads a site's live link, and switches it back without ever undoing a newer deployment.
import file_details
import io
import system
import unix { FileControl }
import ./site { Link }

// Linux takes a path for a loop once it has followed this many links.
const max_links = 40

pub type LiveLink { pub readonly folder_path: Path, pub readonly name: Text, folder: io.Folder }

pub fn LiveLink.open(folder_path: Path, name: Str) -> LiveLink {
  LiveLink { folder_path, name, folder: io.Folder.open_to_edit(folder_path) }
}

// `switched` is rounded down to a whole second, as the times in an access log are.
pub data Sighting { link: Link, switched: Moment }

// Returns none if there's no symbolic link, as in the middle of `rm current; ln -s … current`.
pub fn LiveLink.look(self) -> Sighting? { @look_at(@name) }

pub fn LiveLink.is_still(self, link: Link) -> Bool { @look()?.link == link }

fn LiveLink.look_at(self, name: Str) -> Sighting? {
  loop {
    before = try file_details.metadata_in(@folder, name)
    if before.kind is not :link { return none }
    target = file_details.link_target_in(@folder, name) catch io.Error { reason: :missing, .. } {
      return none
    }

    // The target belongs to that metadata only if nobody switched the link between the two reads.
    after = try file_details.metadata_in(@folder, name)
    if after.is_same_file(before) and after.modified == before.modified {
      return Sighting {
        link: Link {
          target: system.decode_file_name(target),
          inode: after.inode,
          made: after.modified,
        },
        switched: system.FileTime.from_seconds(after.changed.seconds).moment(),
      }
    }
  }
}

pub type Restoration =
  | restored
  | already_switched  // by a newer deployment, or by an earlier try that was cut short
  | release_gone      // Its folder is missing or empty, or its path would be a loop of links.

// Points the link at `target`, if it's still `condemned`. The live name never goes missing, and
// after a failure or a crash at any point, calling this again finishes the job.
pub fn LiveLink.restore(self, condemned: Link, target: Str) -> Restoration {
  claim before LiveLink.swap_in_spare(_, _) {
    last LiveLink.spare_leads_to_release returned true
      and last LiveLink.is_still(_, condemned) returned true
  }

  claim if succeeds and result is :release_gone {
    last LiveLink.spare_leads_to_release returned false
  }

  @clear_spare(condemned, target)
  if not @is_still(condemned) { return :already_switched }

  // The link is put back exactly as it was written, whether that was relative or absolute.
  made = FileControl.any_link_in(
    system.raw_name_bytes(target),
    @folder.handle,
    system.raw_name_bytes(@spare()),
  )
  if made is :failed(reason) { fail @folder.error(@spare(), reason) }
  outcome: Restoration = if not @spare_leads_to_release() {
    :release_gone
  } else if not @is_still(condemned) {
    :already_switched
  } else {
    @swap_in_spare(condemned)
  }

  @clear_spare(condemned, target)
  outcome
}

// The spare link is beside the live one, so that a relative target means the same for both.
fn LiveLink.spare(self) -> Text { ".{@name}.probation-swap" }

fn LiveLink.spare_leads_to_release(self) -> Bool {
  spare = step(@folder_path, @spare())
  found = io.stat(spare) catch io.Error { reason: :invalid, .. } { return false }  // It's a loop.
  if found?.kind != :folder or @spare_would_loop() { return false }

  // A web server may be able to serve a folder that the watcher can't list.
  names = io.list_names(spare) catch io.Error { reason: :denied, .. } { return true }
  not names.is_empty()
}

// A release is wherever its link leads, so this path may leave the folder.
fn step(folder: Path, name: Str) -> Path {
  path: Path = if name == ".." { "{folder.any_links()}/.." } else { "{folder}/{name}" }
  path.any_links()
}

// Follows the spare link one name at a time. A path through the live link leads somewhere now, but
// is a loop once the spare has taken that link's place.
fn LiveLink.spare_would_loop(self) -> Bool {
  home = file_details.metadata_of(@folder)
  var folder = @folder_path, names_left: List<Text> = [@spare()], links = 0
  while names_left.pop() is some(name) {
    if name is "" | "." { continue }
    if name == @name and file_details.metadata(folder, true)?.is_same_file(home) == true {
      return true
    }

    path = step(folder, name)
    if file_details.metadata(path, false)?.kind != :link {
      folder = path
      continue
    }

    links += 1
    if links > max_links { return true }  // A link has changed since the path was found to end.
    target = system.decode_file_name(file_details.link_target(path))
    if target.starts_with("/") { folder = "/" }
    for next in reverse target.split('/').list() { names_left.push(next) }
  }

  false
}

// A rename would destroy a deployment that came just after the last look. A swap keeps it under the
// spare name, where `clear_spare` finds it.
fn LiveLink.swap_in_spare(self, condemned: Link) -> Restoration {
  if not @folder.swap(@spare(), @name, durable: false) {
    // This disk can't swap, as NFS can't.
    @folder.rename(@spare(), @name)
    return :restored
  }

  if @look_at(@spare())?.link == condemned { :restored } else { :already_switched }
}

// Removes the spare link, unless it's a deployment that the rollback displaced. That goes back.
fn LiveLink.clear_spare(self, condemned: Link, target: Str) {
  if file_details.metadata_in(@folder, @spare()) is none { return }
  spare = @look_at(@spare())?.link
  is_displaced = spare != condemned and spare?.target != target
  if is_displaced and @look()?.link is some(live) and live.target == target { @put_back(live) }
  @folder.remove(@spare())
}

// Each swap may itself displace a still newer deployment, which then goes back in its turn.
fn LiveLink.put_back(self, rollback: Link) {
  var outdated: Link? = rollback
  loop {
    newer = @look_at(@spare())?.link
    if not @folder.swap(@spare(), @name, durable: false) { fail @folder.error(@name, :unsupported) }
    if @look_at(@spare())?.link == outdated { return }
    outdated = newer
  }
}
