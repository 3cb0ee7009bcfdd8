type SmallPage = Int where 1 <= it <= 12

fn has_page(spans: [Span], page: Int) -> Bool { spans.any(span => span.first <= page <= span.last) }

test "a search is given just the pages that it hasn't seen" (
  batches: List<List<(SmallPage, SmallPage)>>,
) {
  var seen = Seen(), so_far = List<Span>()
  for batch in batches {
    spans = batch.map(((a, b)) => Span { first: min(a, b), last: max(a, b) })
    new = seen.add(spans)
    for page in 1..=12 {
      expect has_page(new, page) == (has_page(spans, page) and not has_page(so_far, page))
    }

    so_far.extend(spans)
    expect seen.add(so_far).is_empty()
  }
}
