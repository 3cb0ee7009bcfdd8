// Finds items by their words. Nothing is kept between searches, so none is out of date.
import error
import text_search
import unicode
import ./access { Viewer }
import ./guards { Guards, most_remembered }
import ./lineage
import ./state { State }

// `text_search.fold` alone leaves capitals such as Ɬ and Ꝁ, which some communities' alphabets have.
fn folded(text: Str) -> Text { text_search.fold(unicode.fold_simple(unicode.nfc(text))) }

// What someone is looking for.
pub type Phrase { key: Text }

pub fn Phrase.new(typed: Str) -> Phrase {
  trimmed = unicode.trim(typed)
  error.check(2 <= unicode.grapheme_count(trimmed) <= 200, "`q` must have 2 to 200 characters.")
  Phrase { key: folded(trimmed) }
}

fn Phrase.is_in(self, text: Str) -> Bool { not @key.is_empty() and folded(text).contains(@key) }

fn Phrase.is_in_entry(self, state: State, id: Str) -> Bool {
  state.items.read(id, item => {
    @is_in(item.entry.reference)
      or @is_in(item.entry.title)
      or (item.entry.description is some(text) and @is_in(text))
  }) else panic("no item is ever removed")
}

fn Phrase.is_in_description(self, state: State, id: Str) -> Bool {
  state.descriptions.read(id, ours => {
    @is_in(ours.text) or (ours.corrects is some(theirs) and @is_in(theirs))
  }) else panic("no description is ever removed")
}

// Returns the items that the phrase finds, of those that the viewer may read.
pub fn find(state: State, viewer: Viewer, phrase: Phrase) -> Set<Text> {
  claim every id in result { viewer.may_find(state, id) }

  ids = state.items.all().keys()
  entries = Set.of(ids.filter(id => phrase.is_in_entry(state, id)))
  wordings =
    Set.of(state.descriptions.all().keys().filter(id => phrase.is_in_description(state, id)))

  // An item comes after its earlier versions. Those in `leading` pass the phrase on to later ones.
  var found = Set<Text>(), leading = Set<Text>(), guards = Guards(), asked = 0
  for id in ids {
    invariant guards.is_for(state) and every each in found { viewer.may_find(state, each) }

    by_archive = entries.has(id) or lineage.continues(state, id).any(each => leading.has(each))
    if not by_archive and state.descriptions_among(id, wordings).is_empty() { continue }

    asked += 1
    if asked % most_remembered == 0 { guards = Guards() }
    is_needed = by_archive and lineage.continued_by(state, id).any(each => not entries.has(each))
    if is_needed and viewer.may_search_through(state, edit guards, id) { leading.add(id) }
    if state.status(id) is not :replaced and viewer.may_read(state, edit guards, id) {
      found.add(id)
    }
  }

  found
}
