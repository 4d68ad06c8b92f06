import json
import ./samples { page }

test "menus and booking pages are strict, however they're spelled" {
  strict = each("/menu", "/en/Menus/", "/lunch-menu.pdf", "/booking", "/reservations", "/%6Denu")
  expect Policy {}.is_strict(page(strict))
  expect not Policy {}.is_strict(page(each("/", "/about", "/facebook.png", "/preserves", "/100%")))
}

test "a site can have words of its own" {
  policy = Policy { strict_words: ["Speisekarte", "menü"] }
  expect policy.is_strict(page(each("/speisekarte", "/men%C3%BC")))
  expect not policy.is_strict(page("/booking"))
}

test "an ignored path covers all that begins with it" {
  policy = Policy { ignored_paths: ["/health", "/old%20offers/"] }
  expect policy.ignores(page(each("/health", "/healthz", "/old%20offers/may")))
  expect not policy.ignores(page(each("/", "/menu/health")))
}

test "strict words and ignored paths apply to a page's query too" {
  policy = Policy { strict_words: ["menü"], ignored_paths: ["/?p=health", "/old%20offers/"] }
  expect policy.is_strict(page(each("/?lang=de&p=men%C3%BC", "/men%C3%BC?p=100%")))
  expect not policy.is_strict(page("/?p=submenü"))
  expect policy.ignores(page(each("/?p=health", "/old%20offers/?p=100%")))
  expect not policy.ignores(page(each("/", "/?lang=de&p=health")))
}

test "a limit needs both its number and its share" {
  limit = Limit { failures: 3, percent: 10 }
  expect limit.is_reached(3, 30)
  expect not limit.is_reached(3, 31) and not limit.is_reached(2, 2)
}

test "a policy that makes no sense is refused" {
  text = each(
    `{"required_requests": 0}`,
    `{"strict": {"failures": 6, "percent": 10}}`,
    `{"strict": {"failures": 3, "percent": 26}}`,
    `{"ordinary": {"failures": 5, "percent": 101}}`,
    `{"strict_words": [""]}`,
    `{"remind_after_minutes": 0}`,
    `{"ignored_paths": ["health"]}`,
  )
  expect json.try_decode<Policy>(text) is none
  expect json.try_decode<Policy>(`{}`) == Policy {}
}

test "a probation is overdue after ten hours, or any number of minutes" {
  expect Policy {}.is_overdue(10h) and not Policy {}.is_overdue(each(10h - 1ms, 0s, 0s - 10h))
  expect not Policy { remind_after_minutes: Int.max_value() }.is_overdue(100_000h)
}
