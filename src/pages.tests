type SmallPage = Int where 1 <= it <= 8

fn between(a: SmallPage, b: SmallPage) -> Pages {
  Pages { volume: "V", first: min(a, b), last: max(a, b) }
}

test "cover agrees with looking for each page" (
  ends: List<(SmallPage, SmallPage)>,
  a: SmallPage,
  b: SmallPage,
) {
  parts = ends.map(((x, y)) => between(x, y))
  whole = between(a, b)
  var has_all = true
  for page in whole.first..=whole.last {
    if not parts.any(range => range.first <= page <= range.last) { has_all = false }
  }

  expect cover(parts, whole) == has_all
}

expect overlap(between(1, 3), Pages { volume: "v", first: 3, last: 9 })
expect not overlap(between(1, 3), Pages { volume: "W", first: 1, last: 3 })
expect not overlap(between(1, 3), between(4, 5)) and not overlap(between(1, 3), none)
