// Reads a site's live link, and switches it back without ever undoing a newer deployment.
import file_details
import io
import system
import unix { FileControl }
import ./site { Link }

pub type LiveLink { pub readonly folder_path: Path, pub readonly name: Text, folder: io.Folder }

pub fn LiveLink.open(folder_path: Path, name: Str) -> LiveLink {
  LiveLink { folder_path, name, folder: io.Folder.open_to_edit(folder_path) }
}

// `switched` is rounded down to a whole second, as the times in an access log are.
pub data Sighting { link: Link, switched: Moment }

// Returns none if there's no symbolic link, as in the middle of `rm current; ln -s … current`.
pub fn LiveLink.look(self) -> Sighting? { @look_at(@name) }

pub fn LiveLink.is_still(self, link: Link) -> Bool { @look()?.link == link }

fn LiveLink.look_at(self, name: Str) -> Sighting? {
  loop {
    before = try file_details.metadata_in(@folder, name)
    if before.kind is not :link { return none }
    target = file_details.link_target_in(@folder, name) catch io.Error { reason: :missing, .. } {
      return none
    }

    // The target belongs to that metadata only if nobody switched the link between the two reads.
    after = try file_details.metadata_in(@folder, name)
    if after.is_same_file(before) and after.modified == before.modified {
      return Sighting {
        link: Link {
          target: system.decode_file_name(target),
          inode: after.inode,
          made: after.modified,
        },
        switched: system.FileTime.from_seconds(after.changed.seconds).moment(),
      }
    }
  }
}

pub type Restoration =
  | restored
  | already_switched  // by a newer deployment, or by an earlier try that was cut short
  | release_gone

// Points the link at `target`, if it's still `condemned`. The live name never goes missing, and
// after a failure or a crash at any point, calling this again finishes the job.
pub fn LiveLink.restore(self, condemned: Link, target: Str) -> Restoration {
  claim before LiveLink.swap_in_spare(_, _) {
    last LiveLink.spare_leads_to_folder returned true
      and last LiveLink.is_still(_, condemned) returned true
  }

  claim if succeeds and result is :release_gone {
    last LiveLink.spare_leads_to_folder returned false
  }

  @clear_spare(condemned, target)
  if not @is_still(condemned) { return :already_switched }

  // The link is put back exactly as it was written, whether that was relative or absolute.
  made = FileControl.any_link_in(
    system.raw_name_bytes(target),
    @folder.handle,
    system.raw_name_bytes(@spare()),
  )
  if made is :failed(reason) { fail @folder.error(@spare(), reason) }
  outcome: Restoration = if not @spare_leads_to_folder() {
    :release_gone
  } else if not @is_still(condemned) {
    :already_switched
  } else {
    @swap_in_spare(condemned)
  }

  @clear_spare(condemned, target)
  outcome
}

// The spare link is beside the live one, so that a relative target means the same for both.
fn LiveLink.spare(self) -> Text { ".{@name}.probation-swap" }

fn LiveLink.spare_leads_to_folder(self) -> Bool {
  spare: Path = "{@folder_path}/{@spare()}"
  io.stat(spare.any_links())?.kind == :folder
}

// A rename would destroy a deployment that came just after the last look. A swap keeps it under the
// spare name, where `clear_spare` finds it.
fn LiveLink.swap_in_spare(self, condemned: Link) -> Restoration {
  if not @folder.swap(@spare(), @name, durable: false) {
    // This disk can't swap, as NFS can't.
    @folder.rename(@spare(), @name)
    return :restored
  }

  if @look_at(@spare())?.link == condemned { :restored } else { :already_switched }
}

// Removes the spare link, unless it's a deployment that the rollback displaced. That goes back.
fn LiveLink.clear_spare(self, condemned: Link, target: Str) {
  if file_details.metadata_in(@folder, @spare()) is none { return }
  spare = @look_at(@spare())?.link
  is_displaced = spare != condemned and spare?.target != target
  if is_displaced and @look()?.link is some(live) and live.target == target { @put_back(live) }
  @folder.remove(@spare())
}

// Each swap may itself displace a still newer deployment, which then goes back in its turn.
fn LiveLink.put_back(self, rollback: Link) {
  var outdated: Link? = rollback
  loop {
    newer = @look_at(@spare())?.link
    if not @folder.swap(@spare(), @name, durable: false) { fail @folder.error(@name, :unsupported) }
    if @look_at(@spare())?.link == outdated { return }
    outdated = newer
  }
}
