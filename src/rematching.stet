// Puts descriptions right when staff give runs, or undo them.
import sorted { SortedMap }
import ./lineage
import ./losses { Wordings }
import ./pages
import ./renamings { Renamings }
import ./spans { Span }
import ./state { State }

// Returns the wordings that may have come by a match from one of these items. A stray keeps its old
// wording, so they include those that led to theirs.
pub fn wordings_from(state: State, sources: [Text]) -> Set<Text> {
  var found = Set<Text>()
  for id in sources {
    for each in state.local(id).descriptions { found.add_all(Wordings(state, each).all) }
  }

  found
}

// Returns those of these descriptions that the links to an item would bring it.
fn due_to(state: State, edit names: Renamings, id: Str, wanted: Set<Text>) -> Set<Text> {
  var due = Set<Text>()
  for (earlier, link) in lineage.links_to(state, id) {
    held = state.descriptions_among(earlier, wanted)
    due.extend(lineage.carried(state, edit names, earlier, link, held))
  }

  due
}

// Whether a description has pages, and none that are known to be the item's.
fn is_stray(state: State, edit names: Renamings, id: Str, description: Str) -> Bool {
  own = state.item_pages(id)
  names.pages_on(state, id, own, description) is some(about) and not pages.overlap(about, own)
}

// Returns those of these wordings whose removal may not have been recorded.
fn old_among(state: State, wordings: Set<Text>) -> Set<Text> {
  wordings.filter(each => not state.description(each).has_losses_kept)
}

// If the item or a later version lacks old wording that's due to it, only staff can have taken that
// off, and once its matches have changed nothing would show it. But a stray that an undo left never
// went to every part, so the lack of a stray that's in `maybe_undone` shows nothing.
fn record_old_losses(edit state: State, id: Str, wordings: Set<Text>, maybe_undone: Set<Text>) {
  claim lineage.loosens_nothing(old state, state)

  var names = Renamings()
  for version in lineage.with_later_versions(state, id) {
    held = Set.of(state.descriptions_among(version, wordings))
    for (earlier, link) in lineage.links_to(state, version) {
      lacking = state.descriptions_among(earlier, wordings).filter(each => not held.has(each))
      for each in lineage.carried(state, edit names, earlier, link, lacking) {
        if maybe_undone.has(each) and is_stray(state, edit names, earlier, each) { continue }
        Wordings(state, each).record(edit state, version, :taken_off)
      }
    }
  }
}

// Call this before giving the item runs from `sources`, whose wordings are `in_question`.
pub fn before_runs(edit state: State, id: Str, sources: [Text], in_question: Set<Text>) {
  claim lineage.loosens_nothing(old state, state)

  wordings = old_among(state, in_question)
  if wordings.is_empty() { return }
  unmatched = sources.filter(earlier => not state.links.has((earlier, id)))
  record_old_losses(edit state, id, wordings, wordings_from(state, unmatched))
}

// Call this before undoing a match, since runs may be given for it next.
pub fn before_undoing(edit state: State, earlier: Str, id: Str) {
  claim lineage.loosens_nothing(old state, state)

  wordings = old_among(state, wordings_from(state, [earlier]))
  if wordings.is_empty() { return }

  // If no earlier version has a stray's pages, the match that brought it has been undone.
  var names = Renamings(), adrift = copy wordings
  for version in lineage.with_earlier_versions(state, earlier) {
    for each in state.descriptions_among(version, adrift) {
      if not is_stray(state, edit names, version, each) { _ = adrift.swap_remove(each) }
    }
  }

  record_old_losses(edit state, id, wordings, adrift)
}

// Gives the item and its later versions what an answer's matches pass on, which is `inherited`. Of
// the wordings `in_question`, each keeps only what's due to it, and gains none that staff took off.
pub fn settle(edit state: State, id: Str, in_question: Set<Text>, inherited: [Text]) {
  claim lineage.loosens_nothing(old state, state)

  arriving = inherited.filter(each => {
    not in_question.has(each) or not Wordings(state, each).is_refused_by(state, id)
  })

  state.edit_local(id, local => {
    for each in arriving { local.describe(each) }
  })

  if not in_question.is_empty() { resettle(edit state, id, in_question) }
  lineage.add_descriptions(edit state, id, inherited.filter(each => not in_question.has(each)))
}

fn resettle(edit state: State, id: Str, wordings: Set<Text>) {
  claim lineage.loosens_nothing(old state, state)

  // The earliest item goes first, since what's due to one depends on those before it. None can be
  // skipped, since a part may hold a stray that its whole has lost.
  var names = Renamings()
  for version in lineage.with_later_versions(state, id).sorted() {
    due = due_to(state, edit names, version, wordings)
    gained = if version == id { [] } else { newly_due(state, version, due) }
    is_unchanged =
      gained.is_empty() and state.descriptions_among(version, wordings).all(each => due.has(each))
    if is_unchanged { continue }
    state.edit_local(version, local => {
      local.descriptions.retain(each => due.has(each) or not wordings.has(each))
      local.descriptions.extend(gained)
    })
  }
}

// Call this after undoing a match to the item. A description that goes back to its written numbers
// may now be about one of the item's parts. That part has to gain it, or it would be left behind
// when the other parts come.
pub fn after_undoing(edit state: State, before: State, id: Str) {
  claim lineage.loosens_nothing(old state, state)

  var names = Renamings(), ahead = renumbered(before, state, id)
  while ahead.pop_first() is some(next) {
    gained = newly_due(state, next.key, due_to(state, edit names, next.key, next.value))
    if gained.is_empty() { continue }
    state.edit_local(next.key, local => local.descriptions.extend(gained))
    for later in lineage.continued_by(state, next.key) {
      ahead.get_or_insert(later, Set()).extend(gained)
    }
  }
}

// Finds the descriptions that are now about other pages of the item, or of a later version, and
// returns them by each item that continues that one.
fn renumbered(before: State, after: State, id: Str) -> SortedMap<Text, Set<Text>> {
  var then = Renamings(), now = Renamings(), found = SortedMap<Text, Set<Text>>()
  for version in lineage.with_later_versions(after, id) {
    (own, heirs) = (after.item_pages(version), lineage.continued_by(after, version))
    if heirs.is_empty() { continue }
    changed = after.local(version).descriptions.filter(each => {
      about = now.pages_on(after, version, own, each)
      pages.overlap(about, own) and Span(about) != Span(then.pages_on(before, version, own, each))
    })

    if changed.is_empty() { continue }
    for later in heirs { found.get_or_insert(later, Set()).extend(changed) }
  }

  found
}

// Returns those of `due` that the item neither has nor refuses.
fn newly_due(state: State, id: Str, due: Set<Text>) -> List<Text> {
  held = Set.of(state.descriptions_among(id, due))
  due.keys()
    .filter(each => not held.has(each) and not Wordings(state, each).is_refused_by(state, id))
}
