// What the office keeps about an item, apart from what the archive delivered.
import ./words { Name }

pub data Local { restrictions: List<Name> = [] }

pub fn Local.restrict(edit self, labels: [Name]) {
  for label in labels { @restrictions.push_unique(label) }
}

// Returns false if there's no such restriction.
pub fn Local.lift(edit self, label: Str) -> Bool {
  if not @restrictions.has(label) { return false }
  @restrictions.retain(each => each != label)
  true
}
