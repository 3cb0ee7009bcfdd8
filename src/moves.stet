// Where runs have put a description's pages on an item, given what each link to it brings.
import ./pages { Pages }
import ./renamings
import ./spans { Span }
import ./state { Link }

// What one link brings of a description's pages. It `is_followed` if those are known to be pages of
// both items. It's `by_runs` if they passed along runs, here or on the way.
pub data Piece { pages: Pages, is_followed: Bool, by_runs: Bool }

// Returns what becomes of the pages `about` along a link, from an item that has the pages `earlier`
// to one that has `later`. It's none if they're pages of the earlier item that no run has.
pub fn piece(link: Link, earlier: Pages?, later: Pages?, about: Pages, by_runs: Bool) -> Piece? {
  is_about_earlier = pages.overlap(about, earlier)
  if is_about_earlier and not link.runs.is_empty() {
    moved = try spans.around(link.runs.filter_map(run => run.carry(Span(about))))
    return Piece { pages: moved.in_volume((try later).volume), is_followed: true, by_runs: true }
  }

  now = renamings.across(link, earlier, later, about)
  is_followed = is_about_earlier and not link.wholly and pages.overlap(now, later)

  // A part gives all of a description's pages, though it may have only some of them.
  held = if is_followed and not by_runs { Span(now).shared_with(Span(earlier)) } else { Span(now) }
  Piece { pages: held.in_volume(now.volume), is_followed, by_runs }
}

// Returns the one range that a description's pieces make, or none if runs have no say in it.
pub fn joined(pieces: [Piece], written: Pages) -> Pages? {
  has_followed = pieces.any(each => each.is_followed)
  counted = pieces.filter(each => each.is_followed == has_followed)
  newest = try counted.last_where(each => each.by_runs)
  moved = counted.filter(each => each.by_runs and pages.in_one_volume(each.pages, newest.pages))
  var range = try spans.around(moved.map(each => Span(each.pages)))

  // Runs outrank page numbers, so a match without them only adds to what's incomplete.
  if has_followed and range.last - range.first < written.last - written.first {
    range = try spans.around(counted.map(each => Span(each.pages)))
  }

  range.in_volume(newest.pages.volume)
}
