import ./office { entry, paged }

fn strength(new: Entry, earlier: Entry) -> Strength { compare(new, earlier, true).strength() }

test "renumbering is sure by the bytes, or by the archive's word" {
  expect strength(entry("2", "a"), entry("1", "a")) == :sure
  expect strength(paged("2", "a", 1, 9, "Vol 2"), paged("1", "a", 1, 9)) == :sure
  expect strength(Entry { ..entry("2", "b"), former_references: ["RG 1"] }, entry("rg 1", "a"))
    == :sure
}

test "a better scan is sure only if the reference and the pages both agree" {
  expect strength(paged("1", "b", 1, 9), paged("1", "a", 1, 9)) == :sure
  expect strength(paged("2", "b", 1, 9), paged("1", "a", 1, 9)) == :doubtful
  expect strength(entry("1", "b"), entry("1", "a")) == :weak
  expect strength(paged("1", "b", 10, 19), paged("1", "a", 1, 9)) == :weak
}

test "a split or a combination is sure only if one range holds the other" {
  volume = paged("1", "a", 10, 20)
  expect strength(paged("2", "b", 10, 12), volume) == :sure
  expect strength(paged("2", "b", 1, 20), volume) == :sure
  expect strength(paged("2", "b", 20, 21), volume) == :doubtful
  expect strength(paged("2", "a", 21, 30), volume) == :weak
  expect strength(paged("2", "b", 21, 30), volume) == :nothing
  expect strength(paged("2", "b", 10, 12, "Vol 2"), volume) == :nothing
}

test "a whole volume without page numbers is a doubt for its parts" {
  expect strength(paged("2", "b", 1, 9), entry("Vol 1", "a")) == :doubtful
  expect strength(entry("Vol 1", "a"), paged("2", "b", 1, 9)) == :doubtful
}

test "another archive's item can only be a doubt, and only by its bytes" {
  expect compare(paged("1", "a", 1, 9), paged("1", "a", 1, 9), false).strength() == :doubtful
  expect compare(paged("1", "b", 1, 9), paged("1", "a", 1, 9), false).strength() == :nothing
}
