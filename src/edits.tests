// For the models in following.tests and carrying.tests: what staff have done to one part's notes.
// A note is named by the ids of its wordings, from the first to its own.

pub type Edits { removed: Set<Text> = Set(), reworded_as: Map<Text, Text> = Map() }

pub fn Edits.new() -> Edits { Edits {} }

// Staff removed the note from the part, or reworded it on that very part.
pub fn Edits.take_off(edit self, wordings: [Text]) { @removed.add(wordings[0]) }

// The part lost the note when staff reworded it on an earlier version.
pub fn Edits.lose(edit self, wordings: [Text], later: Str) { @reworded_as[wordings[0]] = later }

// Whether rewording this note on an earlier version gives the part nothing.
pub fn Edits.refuses(self, wordings: [Text], is_held: Bool) -> Bool {
  @removed.has(wordings[0])
    or (not is_held and @reworded_as.get(wordings[0]) is some(other) and not wordings.has(other))
}
