// What one new entry has in common with one earlier item, and how much that says.
import json { Json }
import ./pages { Pages }
import ./state { Entry }
import ./words { is_same_reference }

// How the entry's references name the item:
// - `former`: the archive lists the item's reference among the entry's former ones.
// - `volume`: one of the two is a whole volume, and the other has pages from it.
pub type ReferenceMatch = former | same | volume | unrelated

// Where the entry's pages lie, from the item's. `renamed` is the same numbers in a volume of
// another name. They're `absent` if neither has pages, and `unknown` if they can't be compared.
pub type PageMatch = same | inside | around | overlapping | apart | renamed | absent | unknown

pub data Evidence {
  same_archive: Bool,
  same_bytes: Bool,
  reference: ReferenceMatch,
  pages: PageMatch,
}

pub Evidence is Json

pub fn compare_pages(new: Pages?, earlier: Pages?) -> PageMatch {
  if new is none and earlier is none { return :absent }
  x = new else return :unknown
  y = earlier else return :unknown
  has_same_numbers = x.first == y.first and x.last == y.last
  if not is_same_reference(x.volume, y.volume) {
    if has_same_numbers { :renamed } else { :unknown }
  } else if has_same_numbers {
    :same
  } else if x.last < y.first or y.last < x.first {
    :apart
  } else if y.first <= x.first and x.last <= y.last {
    :inside
  } else if x.first <= y.first and y.last <= x.last {
    :around
  } else {
    :overlapping
  }
}

fn was_called(entry: Entry, reference: Str) -> Bool {
  entry.former_references.any(former => is_same_reference(former, reference))
}

fn compare_references(new: Entry, earlier: Entry) -> ReferenceMatch {
  if was_called(new, earlier.reference) { return :former }
  if is_same_reference(new.reference, earlier.reference) { return :same }
  is_about_volume = if new.pages is some(range) {
    is_same_reference(range.volume, earlier.reference)
  } else {
    earlier.pages is some(range)
      and (is_same_reference(new.reference, range.volume) or was_called(new, range.volume))
  }

  if is_about_volume { :volume } else { :unrelated }
}

pub fn compare(new: Entry, earlier: Entry, same_archive: Bool) -> Evidence {
  Evidence {
    same_archive,
    same_bytes: new.scan == earlier.scan,
    // Each archive has its own numbering.
    reference: if same_archive { compare_references(new, earlier) } else { :unrelated },
    pages: if same_archive { compare_pages(new.pages, earlier.pages) } else { :unknown },
  }
}

// A `weak` likeness is a doubt too, but one that renumbering often causes by chance, so the rest of
// the delivery may explain it away.
pub type Strength = sure | doubtful | weak | nothing

table strength_within_archive(
  same_bytes: Bool,
  reference: ReferenceMatch,
  page_match: PageMatch,
) -> Strength {
  _    | _       | :inside or :around           => :sure
  _    | _       | :overlapping                 => :doubtful
  true | _       | :same or :renamed or :absent => :sure
  _    | :former | :same or :renamed or :absent => :sure
  _    | :former | _                            => :doubtful
  _    | :same   | :same                        => :sure
  _    | :same   | _                            => :weak
  _    | _       | :same                        => :doubtful
  true | _       | :apart                       => :weak
  _    | _       | :apart                       => :nothing
  _    | :volume | _                            => :doubtful
  true | _       | _                            => :weak
  _    | _       | _                            => :nothing
}

pub fn Evidence.strength(self) -> Strength {
  if @same_archive {
    return strength_within_archive(@same_bytes, @reference, @pages)
  }

  if @same_bytes { :doubtful } else { :nothing }
}

// A likeness that could carry a restriction is never overlooked, and a number alone settles
// nothing.
pub proof fn weighs_safely(new: Entry, earlier: Entry, same_archive: Bool) {
  spec weight = compare(new, earlier, same_archive).strength()
  claim if same_archive and pages.overlap(new.pages, earlier.pages) { weight is :sure | :doubtful }
  claim if new.scan == earlier.scan { weight is not :nothing }
  claim if same_archive and is_same_reference(new.reference, earlier.reference) {
    weight is not :nothing
  }

  claim if weight is :sure { same_archive }
  claim if weight is :sure {
    new.scan == earlier.scan
      or pages.overlap(new.pages, earlier.pages)
      or was_called(new, earlier.reference)
  }
}
