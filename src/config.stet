// The list of sites to watch.
import json { Json }
import ./policy { Policy }

pub data Config { sites: Sites, notify: List<Text> = [] }

pub Config is Json

// Returns the program that's run for a site's notices and its arguments, or nothing if it has none.
pub fn Config.command_for(self, entry: Entry) -> List<Text> { entry.notify else @notify }

pub type Sites = List<Entry> where it.size > 0, "has to list a site"

pub data Entry { link: LinkPath, log: Path, policy: Policy = Policy {}, notify: List<Text>? = none }

pub type LinkPath = Text
  where is_below_root(it), "has to be a path below the root, such as bistro/current"

fn is_below_root(path: Str) -> Bool {
  not path.has(0) and path.split('/').all(name => name is not "" | "." | "..")
}

// Returns the folder that the link is in.
pub fn folder_of(root: Path, link: LinkPath) -> Path {
  (parent, some(_)) = link.cut_last('/') else return root
  root.inside(parent) else panic("a LinkPath stays below the root")
}

pub fn name_of(link: LinkPath) -> Str { link.cut_last('/').1 else link }
