// Which pieces of a query are part of a page.
import bytes { Bytes }

pub type Name = Text
  where not it.is_empty() and not it.has('&') and not it.has('='), "can't be empty, or have & or ="

pub type Parameters { names: List<Text> }  // sorted, and each only once

pub Parameters is Bytes

pub fn Parameters.of(names: [Name]) -> Parameters {
  claim if names.is_empty() { result.names.is_empty() }

  var sorted: List<Text> = names.map(name => copy name).sorted()
  sorted.dedup()
  Parameters { names: sorted }
}

pub fn Parameters.shared_with(self, other: Parameters) -> Parameters {
  Parameters { names: @names.filter(name => other.names.has(name)) }
}

// Returns the path with the pieces of the query that are kept, as in /index.php?lang=fr&p=menu.
pub fn Parameters.page_path(self, path: [u8], query: [u8]?) -> Text {
  claim if @names.is_empty() or query is none { result == path.utf8_lossy() }

  var shown = path.utf8_lossy(), separator = "?"
  pieces = query else return shown
  for name in @names {
    value = last_value(pieces, name) else continue
    shown += "{separator}{name}={value.utf8_lossy()}"
    separator = "&"
  }

  shown
}

pub fn Parameters.lists_all_of(self, query: [u8]) -> Bool {
  claim if @names.is_empty() { not result }

  query.split('&').all(piece => @names.any(name => value_in(piece, name) is not none))
}

fn last_value(query: [u8], name: Str) -> [u8]? {
  query.split('&').filter_map(piece => value_in(piece, name)).last()
}

// Returns none if the piece has another name, or no value.
fn value_in(piece: [u8], name: Str) -> [u8]? {
  (found, some(value)) = piece.cut('=') else return none
  if found == name.bytes and not value.is_empty() { value } else { none }
}
