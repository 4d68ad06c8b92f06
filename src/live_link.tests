import system { FakeDisk }
import ./config
import ./samples { deploy, live_release, make_release }

with Fs, Disk, FileInfo, FileControl = FakeDisk.new()

fn site_with_b_live() -> (LiveLink, Link) {
  deploy("a")
  deploy("b")
  live = LiveLink.open("site", "current")
  seen = live.look() else panic("b was just deployed")
  (live, seen.link)
}

test "deploying the same release again makes a different link" {
  (live, first) = site_with_b_live()
  expect first.target == "b" and live.is_still(first)
  deploy("b")
  expect not live.is_still(first)
}

test "only a symbolic link is a live link" {
  (live, _) = site_with_b_live()
  io.remove("site/current")
  expect live.look() is none
  io.make_folders("site/current")
  expect live.look() is none
}

test "a rollback restores the earlier link, and leaves nothing behind" {
  Fs.supports_swaps = each(true, false)
  (live, bad) = site_with_b_live()
  expect live.restore(bad, "a") == :restored
  expect live_release() == "a" and io.list_names("site") == ["a", "b", "current"]
}

test "a rollback leaves a newer deployment alone" {
  (live, bad) = site_with_b_live()
  newer = each("b", "c")
  deploy(newer)
  expect live.restore(bad, "a") == :already_switched and live_release() == newer
}

test "the link isn't pointed at a release that's gone" {
  (live, bad) = site_with_b_live()
  io.remove_tree("site/a")
  expect live.restore(bad, "a") == :release_gone
  expect live.is_still(bad) and io.list_names("site") == ["b", "current"]
}

test "a file or a link to nowhere isn't taken for the earlier release" {
  (live, bad) = site_with_b_live()
  io.remove_tree("site/a")
  if each(false, true) {
    io.save("site/a", "")
  } else {
    file_details.make_symlink("gone", "site/a")
  }

  expect live.restore(bad, "a") == :release_gone and live.is_still(bad)
}

test "a folder that can't be listed isn't taken for empty" {
  (live, bad) = site_with_b_live()
  file_details.chmod("site/a", 0o311)
  expect io.list_names("site/a") fails io.Error { reason: :denied, .. }
  expect live.restore(bad, "a") == :restored
}

test "a listing that fails for another reason is tried again" {
  (live, bad) = site_with_b_live()
  Fs.list.answer_next(:failed(:other))
  expect live.restore(bad, "a") fails io.Error { reason: :other, .. }
  expect live.is_still(bad) and live.restore(bad, "a") == :restored
}

test "a release that's above the link's folder is restored" {
  (_, bad) = site_with_b_live()
  live = LiveLink.open(config.folder_of(".", "site/current"), "current")
  expect live.restore(bad, "../site/a") == :restored
}

test "another site's link of the same name isn't taken for the live one" {
  (live, bad) = site_with_b_live()
  io.make_folders("cafe")
  file_details.make_symlink("../site/a", "cafe/current")
  expect live.restore(bad, "../cafe/current") == :restored
}

// The ways to begin a link's target, which all lead to the site's folder.
table Start | text: Str {
  beside    | ""
  dot       | "./"
  parent    | "../site/"
  absolute  | "/here/site/"
  alias     | "../alias/"
  detour    | "b/..//"
  via_live  | "current/../"
}

table End | text: Str {
  plain   | ""
  slash   | "/"
  below   | "/public"
}

type Name = a | b | x | y | current
type Content = nothing | page | hidden_file | empty_folder | folder_with_page
type Thing = missing | file | folder(Content) | link(Start, Name, End)

fn make(path: Path, thing: Thing) {
  match thing {
    :missing => {}
    :file => io.save(path, "")
    :link(start, name, end) => {
      target = "{start.text}{name.name}{end.text}"
      made = FileControl.any_link_in(target, io.Folder.open_to_edit("site").handle, "next")
      expect made is :done
      io.rename("site/next", path)
    }
    :folder(content) => {
      io.make_folders(path)
      if content is :empty_folder | :folder_with_page { io.make_folders("{path}/public") }
      match content {
        :nothing | :empty_folder => {}
        :page => io.save("{path}/index.html", "")
        :hidden_file => io.save("{path}/.htaccess", "")
        :folder_with_page => io.save("{path}/public/index.html", "")
      }
    }
  }
}

fn leads_to_something(path: Path) -> Bool {
  (io.list_names(path).size > 0) catch _ { false }
}

test "whatever became of the earlier release, it's restored just if the site would then be up" (
  a: Thing,
  x: Thing,
  y: Thing,
) {
  make("site/b/public", :folder(:page))
  file_details.make_symlink("site", "alias")
  make("site/a", a)
  make("site/x", x)
  make("site/y", y)

  // There's no live link yet, so a path that needs one leads nowhere.
  is_there = leads_to_something("site/a")
  deploy("b")
  live = LiveLink.open(config.folder_of(".", "site/current"), "current")
  bad = live.look()?.link else panic("b was just deployed")
  expect live.restore(bad, "a") == if is_there { :restored } else { :release_gone }
  expect live_release() == if is_there { "a" } else { "b" }
  expect leads_to_something("site/current")
}

// If it read back differently, the rollback would look like a deployment, and go on probation.
test "a restored link reads back as the trusted release, however that was written" {
  written: List<u8> =
    each(copy "a/".bytes, copy "./a".bytes, copy "/here/site/a".bytes, ['a', 0xff])
  for name in ["a", system.decode_file_name(['a', 0xff])] { make_release(name) }
  file_details.make_symlink(system.any_path(system.decode_file_name(written)), "site/current")
  live = LiveLink.open("site", "current")
  trusted = live.look()?.link.target else panic("it was just deployed")
  deploy("b")
  bad = live.look()?.link else panic("b was just deployed")
  expect live.restore(bad, trusted) == :restored
  expect live.look()?.link.target == trusted and file_details.link_target("site/current") == written
}

// Leaves the disk as it is just after a rollback to a has swapped out a deployment of c.
fn displace_c() {
  deploy("c")
  file_details.make_symlink("a", "site/.current.probation-swap")
  expect io.swap("site/.current.probation-swap", "site/current")
}

test "a displaced deployment isn't put back over a still newer one" {
  (live, bad) = site_with_b_live()
  displace_c()
  rollback = live.look()?.link else panic("a is live")
  deploy("d")

  // The newer one may land after the look that decides to put c back.
  if each(false, true) { live.put_back(rollback) }
  expect live.restore(bad, "a") == :already_switched
  expect live_release() == "d" and io.list_names("site") == ["a", "b", "c", "current", "d"]
}

test "a deployment that was displaced just before a crash is put back" {
  (live, bad) = site_with_b_live()
  displace_c()
  expect live.restore(bad, "a") == :already_switched
  expect live_release() == "c" and io.list_names("site") == ["a", "b", "c", "current"]
}

test "whenever the power fails, there's a live link, and a second try finishes the rollback" {
  (live, bad) = site_with_b_live()
  Disk.power_loss_after = each(0..8)
  _ = live.restore(bad, "a") catch _ { :restored }
  Disk.restart(each(0..10))
  expect live_release() is "a" | "b"
  _ = LiveLink.open("site", "current").restore(bad, "a")
  expect live_release() == "a" and io.list_names("site") == ["a", "b", "current"]
}
