// Follows a description's pages through renamings of their volume, and through runs.
//
// A description is saved with the volume name and the pages that it was written with, and is never
// edited. What its pages are called on a later item is worked out from the links.
import ./lineage
import ./moves { Piece }
import ./pages { Pages }
import ./state { Description, Link, State }
import ./words { Name }

pub fn is_renaming(link: Link, earlier: Pages?, later: Pages?) -> Bool {
  not link.wholly
    and link.runs.is_empty()
    and earlier is some(x)
    and later is some(y)
    and x.first == y.first
    and x.last == y.last
    and (not pages.in_one_volume(x, y) or is_respelling(link, x, y))
}

// Whether an older build made this link within one volume, and took its two spellings for two
// names.
fn is_respelling(link: Link, earlier: Pages, later: Pages) -> Bool {
  link.pages is none and not earlier.volume.equals_no_case_ascii(later.volume)
}

// Returns what the pages `about` are called once they've passed along a link, from an item that has
// the pages `earlier` to one that has `later`.
pub fn across(link: Link, earlier: Pages?, later: Pages?, about: Pages) -> Pages {
  claim result.first == about.first and result.last == about.last

  // Pages that aren't known to be the earlier item's stay in their volume. Only how its name is
  // typed may change.
  claim if link.wholly or not pages.overlap(about, earlier) { pages.in_one_volume(result, about) }

  whole = later else return about
  is_renamed = is_renaming(link, earlier, later) and pages.overlap(about, earlier)
  if is_renamed or pages.in_one_volume(about, whole) {
    Pages { ..about, volume: whole.volume }
  } else {
    about
  }
}

// Remembers what it has worked out, since a thousand items may have the same earlier versions. So
// don't use one after changing the descriptions of an item that it has been asked about, or of an
// earlier version of that, or the links to them.
pub type Renamings {
  // A volume's name, by item and then by description. One that's left out has the name that it was
  // written with.
  known: Map<Text, Map<Text, Name>> = Map(),
  // The pages that runs have given, which outrank those names. It has only the items that come by
  // runs.
  moved: Map<Text, Map<Text, Pages>> = Map(),
}

pub fn Renamings.new() -> Renamings { Renamings {} }

// Whether it gives other page numbers only to items that come by runs.
pub spec fn Renamings.is_for(self, state: State) -> Bool {
  every id: Text {
    if @moved.has(id) { lineage.has_runs_behind(state.links, id) }
  }
}

// Returns the pages of one of an item's descriptions, by the name and numbers that they have on
// that item. `own` is the item's pages.
pub fn Renamings.pages_on(
  edit self,
  state: State,
  id: Str,
  own: Pages?,
  description: Str,
) -> Pages? {
  claim state.descriptions.row(description) is some(saved)
    and (result is none) == (saved.pages is none)
    and (@moved.has(id)
      or (result?.first == saved.pages?.first and result?.last == saved.pages?.last))
  claim if (old self).is_for(state) { @is_for(state) }

  written = try state.description(description).pages
  if not @known.has(id) { @work_out(state, id) }
  if @moved_on(id, description) is some(range) { return range }
  if own is some(range) and range.volume.equals_no_case_ascii(written.volume) { return written }
  under_name(written, @known[id].get(description))
}

fn Renamings.moved_on(self, id: Str, description: Str) -> Pages? {
  (try @moved.get(id)).get(description)
}

fn under_name(written: Pages, volume: Name?) -> Pages {
  Pages { ..written, volume: volume else written.volume }
}

// Returns a description as an item shows it.
pub fn Renamings.description_on(edit self, state: State, id: Str, description: Str) -> Description {
  about = @pages_on(state, id, state.item_pages(id), description)
  Description { ..state.description(description), pages: about }
}

fn Renamings.work_out(edit self, state: State, id: Str) {
  spec is_accurate = (old self).is_for(state)
  claim if is_accurate { @is_for(state) }

  versions = lineage.reachable(id, each => {
    lineage.continues(state, each).filter(earlier => not @known.has(earlier))
  })

  for each in versions.sorted() {
    invariant if is_accurate { @is_for(state) }

    links = lineage.links_to(state, each)
    @known[each] = @inherited_by(state, each, links)
    by_runs = links.find_where(((earlier, link)) => not link.runs.is_empty() or @moved.has(earlier))
    if by_runs is some(at) {
      prove if is_accurate { lineage.has_runs_behind(state.links, each) } by {
        lineage.runs_lead_on(state.links, links[at].0, each)
      }

      @moved[each] = @moved_onto(state, each, links)
    }
  }
}

// `links` are those that lead to the item. Its earlier versions have to be known already.
fn Renamings.moved_onto(self, state: State, id: Str, links: [(Text, Link)]) -> Map<Text, Pages> {
  (own, held) = (state.item_pages(id), Set.of(state.local(id).descriptions))
  var arriving = Map<Text, (Pages, List<Piece>)>()
  for (earlier, link) in links {
    earlier_pages = state.item_pages(earlier)
    for description in state.descriptions_among(earlier, held) {
      written = state.description(description).pages else continue
      by_runs = @moved_on(earlier, description)
      about = by_runs else under_name(written, @known[earlier].get(description))
      piece = moves.piece(link, earlier_pages, own, about, by_runs is not none) else continue
      arriving.get_or_insert(description, (written, [])).1.push(piece)
    }
  }

  var found = Map<Text, Pages>()
  for description, (written, pieces) in arriving {
    if moves.joined(pieces, written) is some(range) { found[description] = range }
  }

  found
}

// `links` are those that lead to the item. Its earlier versions have to be known already.
fn Renamings.inherited_by(self, state: State, id: Str, links: [(Text, Link)]) -> Map<Text, Name> {
  own = state.item_pages(id)
  renaming = links.filter(((earlier, link)) => {
    not @known[earlier].is_empty() or is_renaming(link, state.item_pages(earlier), own)
  })

  var renamed = Map<Text, Name>()
  if renaming.is_empty() { return renamed }
  held = Set.of(state.local(id).descriptions)
  for (earlier, link) in renaming {
    earlier_pages = state.item_pages(earlier)
    for description in state.descriptions_among(earlier, held) {
      written = state.description(description).pages else continue

      about = under_name(written, @known[earlier].get(description))
      now = across(link, earlier_pages, own, about)

      // If it came by several links, one that leads to this item's own volume settles it.
      so_far = under_name(written, renamed.get(description))
      if pages.in_one_volume(so_far, own) and not pages.in_one_volume(now, own) { continue }

      // A link that leaves its name as written is no reason to forget what another has called it.
      if now != written { renamed[description] = now.volume }
    }
  }

  renamed
}
