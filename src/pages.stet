// Page ranges. Page numbers can be compared only within one volume.
import json { Json }
import ./words { Name }

pub type Page = Int where 1 <= it <= 1_000_000

// Both ends are included.
pub data Pages { volume: Name, first: Page, last: Page } where first <= last
pub Pages is Json

pub fn in_one_volume(a: Pages?, b: Pages?) -> Bool {
  a is some(x) and b is some(y) and words.is_same_reference(x.volume, y.volume)
}

// Whether the two are known to have a page in common.
pub fn overlap(a: Pages?, b: Pages?) -> Bool {
  a is some(x)
    and b is some(y)
    and words.is_same_reference(x.volume, y.volume)
    and x.first <= y.last
    and y.first <= x.last
}

// Whether each page number of `whole` is in one of `parts`, whatever their volumes are called.
pub fn cover(parts: [Pages], whole: Pages) -> Bool {
  claim if result {
    every page in whole.first..=whole.last {
      any range in parts { range.first <= page <= range.last }
    }
  }

  var missing: Int = whole.first
  for range in parts.sorted_by(range => range.first) {
    if range.first <= missing { missing = max(missing, range.last + 1) }
  }

  missing > whole.last
}

pub const max_size_class = 20

// Returns the least n for which the range has at most `1 << n` pages.
pub fn Pages.size_class(self) -> Int {
  for class in 0..max_size_class {
    if @last - @first < (1 << class) { return class }
  }

  max_size_class
}
