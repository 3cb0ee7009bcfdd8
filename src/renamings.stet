// Follows a description's pages through renamings of their volume.
//
// A description is saved with the volume name that it was written under, and is never edited. What
// its pages are called on a later item is worked out from the links.
import ./lineage
import ./pages { Pages }
import ./state { Description, Link, State }
import ./words { Name }

pub fn is_renaming(link: Link, earlier: Pages?, later: Pages?) -> Bool {
  not link.wholly
    and link.runs.is_empty()
    and earlier is some(x)
    and later is some(y)
    and x.first == y.first
    and x.last == y.last
    and not pages.in_one_volume(x, y)
}

// Returns what the pages `about` are called once they've passed along a link, from an item that has
// the pages `earlier` to one that has `later`.
pub fn across(link: Link, earlier: Pages?, later: Pages?, about: Pages) -> Pages {
  claim result.first == about.first and result.last == about.last

  // Pages that aren't known to be the earlier item's stay in their volume. Only its capitals may
  // change.
  claim if link.wholly or not pages.overlap(about, earlier) { pages.in_one_volume(result, about) }

  whole = later else return about
  is_renamed = is_renaming(link, earlier, later) and pages.overlap(about, earlier)
  if is_renamed or pages.in_one_volume(about, whole) {
    Pages { ..about, volume: whole.volume }
  } else {
    about
  }
}

// Remembers what it has worked out, since a thousand items may have the same earlier versions. So
// don't use one after changing the descriptions of an item that it has been asked about, or of an
// earlier version of that, or the links to them.
pub type Renamings {
  // A volume's name, by item and then by description. One that's left out has the name that it was
  // written with.
  known: Map<Text, Map<Text, Name>> = Map(),
}

pub fn Renamings.new() -> Renamings { Renamings {} }

// Returns the pages of one of an item's descriptions, by the name that they have on that item.
// `own` is the item's pages.
pub fn Renamings.pages_on(
  edit self,
  state: State,
  id: Str,
  own: Pages?,
  description: Str,
) -> Pages? {
  claim state.descriptions.row(description) is some(saved)
    and result?.first == saved.pages?.first
    and result?.last == saved.pages?.last

  written = try state.description(description).pages
  if pages.in_one_volume(written, own) { return written }
  if not @known.has(id) { @work_out(state, id) }
  under_name(written, @known[id].get(description))
}

fn under_name(written: Pages, volume: Name?) -> Pages {
  Pages { ..written, volume: volume else written.volume }
}

// Returns a description as an item shows it.
pub fn Renamings.description_on(edit self, state: State, id: Str, description: Str) -> Description {
  about = @pages_on(state, id, state.item_pages(id), description)
  Description { ..state.description(description), pages: about }
}

fn Renamings.work_out(edit self, state: State, id: Str) {
  versions = lineage.reachable(id, each => {
    lineage.continues(state, each).filter(earlier => not @known.has(earlier))
  })

  for each in versions.sorted() { @known[each] = @inherited_by(state, each) }
}

// The item's earlier versions have to be known already.
fn Renamings.inherited_by(self, state: State, id: Str) -> Map<Text, Name> {
  own = state.item_pages(id)
  held = Set.of(state.local(id).descriptions)
  var renamed = Map<Text, Name>()
  for ((earlier, _), link) in state.links.all_with_key(it => it.later, id).to_list() {
    earlier_pages = state.item_pages(earlier)
    if @known[earlier].is_empty() and not is_renaming(link, earlier_pages, own) { continue }
    for description in state.local(earlier).descriptions {
      if not held.has(description) { continue }
      written = state.description(description).pages else continue

      // If it came by several links, one that leads to this item's own volume settles it.
      so_far = under_name(written, renamed.get(description))
      if pages.in_one_volume(so_far, own) { continue }

      about = under_name(written, @known[earlier].get(description))
      now = across(link, earlier_pages, own, about)

      // A link that leaves its name as written is no reason to forget what another has called it.
      if now != written { renamed[description] = now.volume }
    }
  }

  renamed
}
