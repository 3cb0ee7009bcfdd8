// What the office keeps about an item, apart from what the archive delivered.
import ./words { Name }

// A collection's items are in the order of their positions, and then of their tiebreaks.
pub data Place { collection: Text, position: Int, tiebreak: Text }

// `descriptions` holds ids, so that the parts of a split volume can share one.
pub data Local {
  restrictions: List<Name> = [],
  descriptions: List<Text> = [],
  places: List<Place> = [],
}

pub fn Local.restrict(edit self, labels: [Name]) {
  for label in labels { @restrictions.push_unique(label) }
}

// Returns false if there's no such restriction.
pub fn Local.lift(edit self, label: Str) -> Bool {
  if not @restrictions.has(label) { return false }
  @restrictions.retain(each => each != label)
  true
}

pub fn Local.describe(edit self, description: Str) { @descriptions.push_unique(description) }

// Does nothing unless the item has the earlier wording.
pub fn Local.reword(edit self, earlier: Str, later: Str) {
  if @descriptions.find(earlier) is some(at) { @descriptions[at] = later }
}

pub fn Local.is_in(self, collection: Str) -> Bool {
  @places.any(place => place.collection == collection)
}

pub fn Local.take_out(edit self, collection: Str) {
  @places.retain(place => place.collection != collection)
}

// An item can be in several collections, but has only one place in each.
pub fn Local.put_place(edit self, take place: Place) {
  @take_out(place.collection)
  @places.push(place)
}

// Adds what an earlier item has, and keeps all that this one has. `order` goes on the end of each
// tiebreak, so that the parts of a split stay together, just where the whole was.
pub fn Local.inherit(edit self, earlier: Local, order: Str) {
  @restrict(earlier.restrictions)
  for description in earlier.descriptions { @describe(description) }
  for place in earlier.places {
    if not @is_in(place.collection) {
      @places.push(Place { ..place, tiebreak: "{place.tiebreak}{order}" })
    }
  }
}
