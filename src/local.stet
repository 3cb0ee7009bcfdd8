// What the office keeps about an item, apart from what the archive delivered.
import ./words { Name }

// `descriptions` holds ids, so that the parts of a split volume can share one.
pub data Local { restrictions: List<Name> = [], descriptions: List<Text> = [] }

pub fn Local.restrict(edit self, labels: [Name]) {
  for label in labels { @restrictions.push_unique(label) }
}

// Returns false if there's no such restriction.
pub fn Local.lift(edit self, label: Str) -> Bool {
  if not @restrictions.has(label) { return false }
  @restrictions.retain(each => each != label)
  true
}

pub fn Local.describe(edit self, description: Str) { @descriptions.push_unique(description) }

// Does nothing unless the item has the earlier wording.
pub fn Local.reword(edit self, earlier: Str, later: Str) {
  if @descriptions.find(earlier) is some(at) { @descriptions[at] = later }
}
