// Finds the restricted items that may show some of the same pages as an item.
//
// Page numbers lead to the items beside it in its volume, along each link that keeps them, and
// along runs. Any other link is a jump: the later item may have any page of the earlier one. So may
// an item's gaps, which are its pages outside all of its runs. The search jumps back and then
// forward, but never forward and then back, since two items have nothing in common just because a
// third combines them.
//
// Runs may contradict a volume's page numbers (editions.stet). Both still guard, but a search that
// believed both would go round and round the volume, so there's one search for each.
import sorted { SortedMap }
import ./candidates
import ./editions { Edition, Editions, Volume }
import ./lineage
import ./pages { Pages }
import ./renamings
import ./runs { Run }
import ./spans { Seen, Span, meeting }
import ./state { Link, State }
import ./words

// Where an item is, without the long texts of its entry.
data Shelving { archive: Text, delivery: Text, pages: Pages? }

fn shelving(state: State, id: Str) -> Shelving {
  state.items.read(id, item => Shelving {
    archive: item.archive,
    delivery: item.delivery,
    pages: item.entry.pages,
  }) else panic("no item is ever removed")
}

// Whether each page has the same number at both ends of a link.
fn keeps_numbers(state: State, earlier: Str, later: Str, link: Link) -> Bool {
  (was, now) = (shelving(state, earlier), shelving(state, later))
  was.archive == now.archive
    and (link.pages is not none or renamings.is_renaming(link, was.pages, now.pages))
}

// Whose page numbers an item has. An archive may give a volume's name or numbers to other pages, so
// `since` is the delivery in which the item was moved there, or "" if it never was. `until` is the
// one that replaced it.
data Numbering { archive: Text, volume: Text, since: Text, until: Text? }

fn Numbering.ended_before(self, other: Numbering) -> Bool {
  @until is some(end) and end <= other.since
}

fn Numbering.may_be(self, other: Numbering) -> Bool {
  @archive == other.archive
    and @volume == other.volume
    and not @ended_before(other)
    and not other.ended_before(self)
}

// Returns the delivery that replaced an item, if one has.
pub fn replaced_in(state: State, id: Str) -> Text? {
  if state.status(id) is not :replaced { return none }
  replacing = state.links.all().under(id).to_list().filter(((_, link)) => link.replaces)
  at = replacing.find_where(((_, link)) => link.is_about_all()) else replacing.size - 1
  ((_, later), _) = try replacing.get(at)
  shelving(state, later).delivery
}

// When and how an item was matched to an earlier one. It's the same for each part of one split.
data Manner { delivery: Text, replaces: Bool, wholly: Bool, same_bytes: Bool }

// All of an item's pages, or just its gaps.
data Extent { item: Text, is_gaps: Bool = false }

// `numbering` is there if the later item's page numbers may say which part of the earlier it is.
data Jump { later: Extent, numbering: Numbering?, manner: Manner, is_only_link: Bool }

// Whether two jumps from one item lead to parts that are compared by their own page numbers, or to
// parts of one split. These are the parts that don't inherit from each other in guarding.stet.
fn Jump.is_beside(self, other: Jump) -> Bool {
  if @later.is_gaps or other.later.is_gaps { return false }
  (@numbering is some(own) and other.numbering is some(theirs) and own.may_be(theirs))
    or (@manner == other.manner and other.is_only_link)
}

// The pages that an item leads to, and those of them that no earlier item brought to it.
data Reach { span: Span, gained: List<Span> }

// Which a search believes, where runs contradict page numbers.
type Trust = numbers | runs

// How a tie leads on: within a volume, by runs that begin an edition, or in any other way.
type Way = in_volume | renumbering | elsewhere

// Another item, and a run that leads to its pages.
data Tie { item: Text, run: Run, way: Way }

// An item's links. `sources` are the items that all of it has jumped from, and `run_sources` those
// that its gaps have. It `is_renumbered` if its runs begin an edition.
data Node {
  own: Span,
  is_renumbered: Bool = false,
  gaps: List<Span> = [],
  ties: List<Tie> = [],
  sources: List<Text> = [],
  run_sources: List<Text> = [],
  jumps: List<Jump> = [],
}

// What page numbers lead to from an item: the restricted items that may guard, those
// that have jumped from others, and those that others have jumped from. It `is_contested` if
// the search came to runs that contradict page numbers.
data Region { restricted: List<Text>, heirs: List<Extent>, sources: List<Text>, is_contested: Bool }

// Remembers what it has worked out, since a thousand items may be parts of one volume. So don't use
// one after changing any item, link or restriction.
pub type Overlaps {
  reaches: Map<Text, Reach> = Map(),
  numberings: Map<Text, Numbering?> = Map(),
  editions: Editions = Editions(),
  size_classes: Map<(Text, Text), List<Int>> = Map(),
  nodes: Map<Text, Frozen<Node>> = Map(),
  regions: Map<Extent, Frozen<Region>> = Map(),
}

pub fn Overlaps.new() -> Overlaps { Overlaps {} }

// Returns an item's page numbers, and any next to them that a later version has gained.
fn Overlaps.reach(edit self, state: State, id: Str) -> Span {
  if @reaches.get(id) is some(known) { return known.span }
  versions = lineage.reachable(id, each => {
    lineage.continued_by(state, each).filter(later => not @reaches.has(later))
  })

  for _, each in reverse versions.sorted() { @reaches[each] = @grown(state, each) }
  @reaches[id].span
}

// The item's later versions have to be known already.
fn Overlaps.grown(self, state: State, id: Str) -> Reach {
  own = Span(state.item_pages(id))
  var span = own, brought = List<Span>()
  for ((_, later), link) in state.links.all().under(id).to_list() {
    if not keeps_numbers(state, id, later, link) { continue }
    for gained in @reaches[later].gained {
      if gained.touches(own) { span = span.stretched_over(gained) }
    }
  }

  for ((earlier, _), link) in state.links.all_with_key(it => it.later, id).to_list() {
    if keeps_numbers(state, earlier, id, link) { brought.push(Span(state.item_pages(earlier))) }
    brought.extend(link.runs.map(run => run.new_pages()))
  }

  Reach { span, gained: span.without(brought) }
}

// The item has to have runs. Pages that a later version has gained are outside them too.
fn Overlaps.gaps(edit self, state: State, id: Str) -> List<Span> {
  @reach(state, id).without(runs.pages_given(state, id))
}

fn Overlaps.numbering(edit self, state: State, id: Str) -> Numbering? {
  if @numberings.get(id) is some(known) { return known }
  versions = lineage.reachable(id, each => {
    lineage.continues(state, each).filter(earlier => not @numberings.has(earlier))
  })

  for each in versions.sorted() { @numberings[each] = @inherited_numbering(state, each) }
  @numberings[id]
}

// An item has the numbering of those that it lines up with, if there are any. Its earlier versions
// have to be known already.
fn Overlaps.inherited_numbering(self, state: State, id: Str) -> Numbering? {
  item = shelving(state, id)
  range = try item.pages
  var starts = List<Text>(), was_moved = false
  for ((earlier, _), link) in state.links.all_with_key(it => it.later, id).to_list() {
    was = @numberings[earlier] else continue
    if was.archive != item.archive { continue }
    lines_up = link.pages is not none or editions.lines_up(state, earlier, id, link)
    if lines_up { starts.push(was.since) } else { was_moved = true }
  }

  Numbering {
    archive: item.archive,
    volume: words.reference_key(range.volume),
    since: starts.min() else (if was_moved { item.delivery } else { "" }),
    until: replaced_in(state, id),
  }
}

fn Overlaps.jump(edit self, state: State, earlier: Str, later: Str, link: Link) -> Jump {
  (was, now) = (state.item(earlier).entry, state.item(later))
  is_renumbered = link.wholly
    or renamings.is_renaming(link, was.pages, now.entry.pages)
    or (link.pages is none and pages.in_one_volume(was.pages, now.entry.pages))
  Jump {
    later: Extent { item: later, is_gaps: not link.runs.is_empty() },
    numbering: if is_renumbered { none } else { @numbering(state, later) },
    manner: Manner {
      delivery: now.delivery,
      replaces: link.replaces,
      wholly: link.wholly,
      same_bytes: was.scan == now.entry.scan,
    },
    is_only_link: state.links.count_by(it => it.later, later) == 1,
  }
}

// Returns how a link leads on, if it keeps page numbers or has runs.
fn Overlaps.way(edit self, state: State, later: Str, link: Link) -> Way {
  if link.pages is not none { return :in_volume }
  if link.runs.is_empty() or not @editions.is_renumbered(state, later) { return :elsewhere }
  :renumbering
}

fn Overlaps.node(edit self, state: State, id: Str) -> Frozen<Node> {
  if @nodes.get(id) is some(known) { return known }
  var node = Node { own: Span(state.item_pages(id)) }
  for ((earlier, _), link) in state.links.all_with_key(it => it.later, id).to_list() {
    way = @way(state, id, link)
    if keeps_numbers(state, earlier, id, link) {
      node.ties.push(Tie { item: earlier, run: runs.unmoved(@reach(state, earlier)), way })
    } else if link.runs.is_empty() {
      node.sources.push(earlier)
    } else {
      node.ties.extend(link.runs.map(run => Tie { item: earlier, run: run.reversed(), way }))
      node.run_sources.push(earlier)
      node.is_renumbered = way is :renumbering
    }
  }

  if not node.run_sources.is_empty() { node.gaps = @gaps(state, id) }
  for ((_, later), link) in state.links.all().under(id).to_list() {
    way = @way(state, later, link)
    if keeps_numbers(state, id, later, link) {
      node.ties.push(Tie { item: later, run: runs.unmoved(@reach(state, later)), way })
      continue
    }

    node.ties.extend(link.runs.map(run => Tie { item: later, run, way }))
    if link.runs.is_empty() or not @gaps(state, later).is_empty() {
      node.jumps.push(@jump(state, id, later, link))
    }
  }

  @nodes[id] = Frozen.of(node)
  @nodes[id]
}

// Returns the size classes that a volume has items of. Few do, so this saves most of a search.
fn size_classes(state: State, numbering: Numbering) -> List<Int> {
  List.filled_by(pages.max_size_class + 1, class => class).filter(class => {
    state.items
        .all_by(it => it.pages)
        .under((numbering.archive, numbering.volume, class))
        .limit(1)
        .count()
      > 0
  })
}

// Returns the items that may have this numbering, and have any of these pages in it. If an edition
// is given, it leaves out those that are known to be of another.
fn Overlaps.neighbours(
  edit self,
  state: State,
  numbering: Numbering,
  edition: Edition?,
  span: Span,
) -> List<Tie> {
  classes = @size_classes.get_or_insert_by(
    (numbering.archive, numbering.volume),
    () => size_classes(state, numbering),
  )
  near = classes.flat_map(
    class => candidates.near_pages_in(state, numbering.archive, numbering.volume, span, class)
  )
  near.filter_map(id => {
    own = Span(state.item_pages(id))
    is_beside =
      own.meets(span) and @numbering(state, id) is some(theirs) and numbering.may_be(theirs)
    if not is_beside { return none }
    if edition is some(wanted) and not wanted.may_be(@editions.of(state, id)) { return none }
    Tie { item: id, run: runs.unmoved(own), way: :in_volume }
  })
}

// Matches that disagree about a page's number lead round in a circle, a few pages further each
// time. No real page is renumbered this often, so the search then takes the whole item at once.
const moves_in_a_circle = 100

// The pages that a search has yet to follow. They're by item, by whether their volume has been
// searched, and by how often they've been renumbered on the way. A volume is searched only once, or
// an item that may be of either edition would lead from one to the other.
type Ahead = SortedMap<(Text, Bool, Int), List<Span>>

// Follows each of these pages of an item to every item that has that page.
fn Overlaps.spread(edit self, state: State, start: Str, from: [Span], trust: Trust) -> Region {
  var ahead = Ahead(), reached = Set<Text>(), in_gaps = Set<Text>(), is_contested = false
  var in_items = Map<(Text, Bool), Seen>(), in_volumes = Map<(Numbering, Edition?), Seen>()
  _ = ahead.put((start, false, 0), copy from)

  // The newest goes first, so that the pages of a thousand parts reach their volume together.
  while ahead.pop_last() is some(next) {
    (id, is_searched, moves) = next.key
    node = @node(state, id)
    arriving = if moves < moves_in_a_circle { next.value } else { next.value + [node.own] }
    new = in_items.get_or_insert((id, is_searched), Seen()).add(arriving)
    if not meeting(new, node.own).is_empty() { reached.add(id) }
    if trust is :runs or not node.is_renumbered {
      if node.gaps.any(gap => not meeting(new, gap).is_empty()) { in_gaps.add(id) }
    }

    for tie in node.ties {
      if tie.way is :renumbering { is_contested = true }
      if tie.way is :renumbering and trust is :numbers { continue }
      pass_on(edit ahead, new, tie, is_searched and tie.way is :in_volume, moves)
    }

    if is_searched { continue }
    numbering = @numbering(state, id) else continue
    edition = if trust is :runs { some(@editions.of(state, id)) } else { none }
    for span in in_volumes.get_or_insert((numbering, edition), Seen()).add(new) {
      for tie in @neighbours(state, numbering, edition, span) {
        pass_on(edit ahead, [span], tie, trust is :runs, moves)
      }
    }
  }

  ids = reached.keys()
  Region {
    restricted: ids.filter(id => {
      (state.status(id) is not :replaced or state.standing.count_by(it => it.guard, id) > 0)
        and state.locals.read(id, local => local.restrictions.is_empty()) == false
    }),
    heirs: ids.filter(id => not @nodes[id].sources.is_empty()).map(item => Extent { item })
      + in_gaps.map(item => Extent { item, is_gaps: true }),
    sources: ids.filter(id => not @nodes[id].jumps.is_empty()),
    is_contested,
  }
}

// `found` has to be in order, with no page twice.
fn pass_on(edit ahead: Ahead, found: [Span], tie: Tie, is_searched: Bool, moves: Int) {
  so_far = if tie.run.at == tie.run.first { moves } else { moves + 1 }
  for span in meeting(found, tie.run.old_pages()) {
    there = tie.run.carry(span) else panic("they meet")
    ahead.get_or_insert((tie.item, is_searched, so_far), []).push(there)
  }
}

fn Overlaps.region(edit self, state: State, start: Extent) -> Frozen<Region> {
  if not @regions.has(start) { @regions[start] = Frozen.of(@searched(state, start)) }
  @regions[start]
}

fn Overlaps.searched(edit self, state: State, start: Extent) -> Region {
  node = @node(state, start.item)
  from: List<Span> = if start.is_gaps { node.gaps } else { [node.own] }

  // It's the runs that say where the gaps are.
  if start.is_gaps and node.is_renumbered { return @spread(state, start.item, from, :runs) }
  var region = @spread(state, start.item, from, :numbers)
  if region.is_contested {
    more = @spread(state, start.item, from, :runs)
    region.restricted.extend(more.restricted)
    region.heirs.extend(more.heirs)
    region.sources = Set.of(region.sources + more.sources).keys()
  }

  region
}

// Adds the restricted items of `around`, which is a region of the item `start`, and of those that
// jumps lead on to. `back` is the jump that the search came back along, if it did. It knows which
// pages matter at that end already.
fn Overlaps.gather(
  edit self,
  state: State,
  start: Str,
  around: Frozen<Region>,
  back: Jump?,
  edit found: Set<Text>,
) {
  var ahead: List<Frozen<Region>> = [around], seen = Set.of([Extent { item: start }])
  while ahead.pop() is some(region) {
    found.extend(region.restricted)
    for source in region.sources {
      for jump in @node(state, source).jumps {
        is_known = back is some(own)
          and (jump.later.item == own.later.item or (source == start and own.is_beside(jump)))
        if is_known or seen.has(jump.later) { continue }
        seen.add(jump.later)
        ahead.push(@region(state, jump.later))
      }
    }
  }
}

// Returns the restricted items that may show any of this one's pages, apart from replaced ones that
// have no standing guard. Those may include the item itself and its earlier versions.
pub fn Overlaps.find(edit self, state: State, id: Str) -> Set<Text> {
  own = @region(state, Extent { item: id })
  var found = Set<Text>(), heirs = copy own.heirs, seen = Set.of(heirs)
  @gather(state, id, own, none, edit found)
  while heirs.pop() is some(heir) {
    node = @node(state, heir.item)
    for source in if heir.is_gaps { node.run_sources } else { node.sources } {
      back = @node(state, source).jumps.first_where(jump => jump.later == heir)
      theirs = @region(state, Extent { item: source })
      @gather(state, source, theirs, back, edit found)
      for further in theirs.heirs {
        if seen.has(further) { continue }
        seen.add(further)
        heirs.push(further)
      }
    }
  }

  for (key, row) in state.standing.all().under(id).to_list() {
    if not row.is_by_pages { found.add(key.1) }
  }

  found
}

// Returns at least the items that any of these guards. A search from one of those needn't be the
// mirror of this one's own, so this takes all that links and volumes lead to.
pub fn within_reach(state: State, take ids: List<Text>) -> List<Text> {
  var found = Set.of(ids), volumes = Set<Volume>()
  while ids.pop() is some(id) {
    var next = lineage.continued_by(state, id) + lineage.continues(state, id)
    if editions.volume_of(state, id) is some(volume) and not volumes.has(volume) {
      volumes.add(volume)
      next.extend(state.items.all_by(it => it.pages).under(volume).keys())
    }

    for each in next {
      if not found.has(each) { ids.push(each) }
      found.add(each)
    }
  }

  found.keys()
}

// Some restricted items that may guard: those that are known to show certain pages, and
// all that may.
pub data Showing { surely: Set<Text>, maybe: Set<Text> }

// Follows these pages of an item on to its later versions, where runs outrank page numbers.
pub fn Overlaps.showing(edit self, state: State, id: Str, from: [Span]) -> Showing {
  region = Frozen.of(@spread(state, id, from, :runs))
  var maybe = Set<Text>()
  @gather(state, id, region, none, edit maybe)
  Showing { surely: Set.of(region.restricted), maybe }
}
