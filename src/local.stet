// What the office keeps about an item, apart from what the archive delivered.
import ./words { Name }

// A collection's items are in the order of their positions, and then of their tiebreaks.
pub data Place { collection: Text, position: Int, tiebreak: Text }

// `descriptions` holds ids, so that the parts of a split volume can share one.
pub data Local {
  restrictions: List<Name> = [],
  descriptions: List<Text> = [],
  places: List<Place> = [],
}

pub fn Local.restrict(edit self, labels: [Name]) {
  claim every label in old @restrictions { @restrictions.has(label) }
  claim every label in labels { @restrictions.has(label) }
  claim every label in @restrictions { (old @restrictions).has(label) or labels.has(label) }
  claim @descriptions == old @descriptions and @places == old @places

  for label in labels { @restrictions.push_unique(label) }
}

// Returns false if there's no such restriction.
pub fn Local.lift(edit self, label: Name) -> Bool {
  if not @restrictions.has(label) { return false }
  @restrictions.retain(each => each != label)
  true
}

pub fn Local.describe(edit self, description: Str) { @descriptions.push_unique(description) }

// Removes the earlier wording. If the item has been given the later one, that takes its place.
pub fn Local.reword(edit self, earlier: Str, later: Str) {
  at = @descriptions.find(earlier) else return
  if @descriptions.find(later) is some(added) { @descriptions.swap(at, added) }
  @descriptions.retain(each => each != earlier)
}

pub fn Local.is_in(self, collection: Str) -> Bool {
  @places.any(place => place.collection == collection)
}

pub fn Local.take_out(edit self, collection: Str) {
  @places.retain(place => place.collection != collection)
}

// An item can be in several collections, but has only one place in each.
pub fn Local.put_place(edit self, take place: Place) {
  @take_out(place.collection)
  @places.push(place)
}

// Adds what an earlier item has, and keeps all that this one has. `order` goes on the end of each
// tiebreak, so that the parts of a split stay together, just where the whole was.
pub fn Local.inherit(edit self, earlier: Local, order: Str) {
  // It ends up with the restrictions of both, and no others.
  claim every label in old @restrictions { @restrictions.has(label) }
  claim every label in earlier.restrictions { @restrictions.has(label) }
  claim every label in @restrictions {
    (old @restrictions).has(label) or earlier.restrictions.has(label)
  }

  // No wording is lost, and nothing is moved.
  claim every id in old @descriptions { @descriptions.has(id) }
  claim every id in earlier.descriptions { @descriptions.has(id) }
  claim every place in old @places { @places.has(place) }
  claim every place in earlier.places { @is_in(place.collection) }

  @restrict(earlier.restrictions)
  for description in earlier.descriptions { @describe(description) }
  for place in earlier.places {
    if not @is_in(place.collection) {
      @places.push(Place { ..place, tiebreak: "{place.tiebreak}{order}" })
    }
  }
}
