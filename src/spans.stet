// Sets of page numbers, with no volume name.
import ./pages { Page, Pages }
import ./words { Name }

// Both ends are included.
pub data Span { first: Page, last: Page }

// An item that has no page numbers may have any page.
pub fn Span.new(range: Pages?) -> Span {
  Span { first: range?.first else 1, last: range?.last else 1_000_000 }
}

pub fn Span.in_volume(self, volume: Name) -> Pages { Pages { volume, first: @first, last: @last } }

pub fn Span.meets(self, other: Span) -> Bool { @first <= other.last and other.first <= @last }

pub fn Span.shared_with(self, other: Span) -> Span {
  Span { first: max(@first, other.first), last: min(@last, other.last) }
}

pub fn Span.stretched_over(self, other: Span) -> Span {
  Span { first: min(@first, other.first), last: max(@last, other.last) }
}

// Returns the pages from the lowest of these to the highest.
pub fn around(parts: [Span]) -> Span? {
  var all = try parts.first()
  for part in parts { all = all.stretched_over(part) }
  all
}

// Whether they meet, or one begins just after the other.
pub fn Span.touches(self, other: Span) -> Bool {
  @first <= other.last + 1 and other.first <= @last + 1
}

// Returns the pages of this that none of `parts` has.
pub fn Span.without(self, parts: [Span]) -> List<Span> {
  var gaps = List<Span>(), next: Int = @first
  for part in merged(parts.filter(each => each.meets(self))) {
    if next < part.first { gaps.push(Span { first: next, last: part.first - 1 }) }
    next = part.last + 1
  }

  if next <= @last { gaps.push(Span { first: next, last: @last }) }
  gaps
}

// Returns the same pages in order, in as few spans as possible.
fn merged(take spans: List<Span>) -> List<Span> {
  spans.sort_by(span => span.first)
  var joined = List<Span>()
  for span in spans {
    if joined.last() is some(before) and before.touches(span) {
      joined[joined.size - 1] = before.stretched_over(span)
    } else {
      joined.push(span)
    }
  }

  joined
}

// Returns those of `parts` that meet a span. They have to be in order, with no page twice.
pub fn meeting(parts: [Span], span: Span) -> [Span] {
  rest = parts[parts.partition_point(part => part.last < span.first)..]
  rest[..rest.partition_point(part => part.first <= span.last)]
}

// The pages that a search has been through.
pub type Seen { spans: List<Span> = [] }

pub fn Seen.new() -> Seen { Seen {} }

// Adds these pages, and returns those that are new, in order.
pub fn Seen.add(edit self, take spans: List<Span>) -> List<Span> {
  new = merged(spans).flat_map(span => span.without(@spans))
  if not new.is_empty() { @spans = merged(@spans + new) }
  new
}
