fn shown(query: Str, names: [Name] = ["p", "lang"]) -> Text {
  Parameters.of(names).page_path("/", query.bytes)
}

test "a page keeps the last listed piece of each name, sorted by name" {
  expect shown(each("p=menu", "p=menu&utm=ig", "lang=&p=menu", "p=home&p=menu", "p=menu&p=&p"))
    == "/?p=menu"
  expect shown(each("p=menu&lang=fr", "&lang=fr&&p=menu")) == "/?lang=fr&p=menu"
  expect shown("a-b=1&a=2", ["a-b", "a", "a"]) == "/?a=2&a-b=1"
  expect shown("p=a=b?c") == "/?p=a=b?c"
}

test "names and values are compared as they were logged" {
  expect shown(each("", "p", "p=", "=menu", "P=menu", "%70=menu", "pp=menu", "x=1;p=menu")) == "/"
  expect shown("p=%6Denu+") == "/?p=%6Denu+"
}

test "an empty piece, or one with no value, isn't listed" {
  parameters = Parameters.of(["p", "lang"])
  expect parameters.lists_all_of(each("p=menu", "p=menu&lang=fr", "p=home&p=menu"))
  expect not parameters.lists_all_of(each("", "p=", "p", "p=menu&", "p=menu&dish=9", "P=menu"))
}

type Key = a | a_b | b | c

table Value | text: Str {
  absent    | ""
  empty     | "="
  one       | "=1"
  two       | "=2=2"
}

fn query_of(pieces: [(Key, Value)]) -> Text {
  pieces.map(((key, value)) => "{key.name}{value.text}").join("&")
}

test "matches a plain model" (listed: List<Key>, pieces: List<(Key, Value)>) {
  names: List<Name> = listed.map(key => Name.of(key.name) else panic("each is a valid name"))
  var kept = Map<Key, Value>(), are_all_listed = pieces.size > 0
  for (key, value) in pieces {
    if listed.has(key) and value is :one | :two {
      kept[key] = value
    } else {
      are_all_listed = false
    }
  }

  expected = query_of(kept.map((key, value) => (key, value)).sorted_by(piece => piece.0.name))
  expect shown(query_of(pieces), names) == if kept.is_empty() { "/" } else { "/?{expected}" }
  expect Parameters.of(names).lists_all_of(query_of(pieces)) == are_all_listed

  // Neither the order of different names nor the unlisted pieces make any difference.
  others = pieces.filter(piece => listed.has(piece.0)).sorted_by(piece => -Int(piece.0))
  expect shown(query_of(others), names) == shown(query_of(pieces), names)
}
