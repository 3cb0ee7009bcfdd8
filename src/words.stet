// The kinds of text that callers send. Their limits are generous, and only protect the server.
import unicode

pub type Title = Text
  where not it.is_blank() and it.size <= 1_000, "must have 1 to 1,000 bytes, and not be blank"

// A restriction's name, or an archive's reference for an item or a volume. These are compared, so a
// stray space is refused.
pub type Name = Text
  where 1 <= it.size <= 300 and it == it.trim(), "must have 1 to 300 bytes, and no space around it"

// A scan is named by the hash of its bytes.
pub type Sha256 = Text
  where it.size == 64 and it.bytes.all(b => b is '0'..='9' | 'a'..='f'),
    "must be a SHA-256 hash in lower-case hex"

pub type Prose = Text
  where not it.is_blank() and it.size <= 50_000, "must have 1 to 50,000 bytes, and not be blank"

// Archives aren't consistent about capitals, spaces or how they type an accent.
pub fn is_same_reference(a: Str, b: Str) -> Bool {
  claim result == (reference_key(a) == reference_key(b) and digit_hash(a) == digit_hash(b))

  // A delivery may make millions of comparisons, so most of them have to do without the keys.
  if a == b { return true }
  if digit_hash(a) != digit_hash(b) { return false }
  if is_plain(a) and is_plain(b) { return a.equals_no_case_ascii(b) }
  reference_key(a) == reference_key(b)
}

// What a reference or a volume's name is indexed by. It may be empty, or too long for a `Name`.
pub fn reference_key(reference: Str) -> Text {
  if is_plain(reference) { return reference.lower_ascii() }
  unicode.name_key(unicode.words(reference).join(" "))
}

// Whether it's ASCII words, with one space between each and the next.
fn is_plain(name: Str) -> Bool {
  var previous: u8 = ' '
  for b in name.bytes {
    if b is not ' '..='~' or (b == ' ' and previous == ' ') { return false }
    previous = b
  }

  previous != ' '
}

// A key has just the digits of its name, so names with the same key have the same hash.
fn digit_hash(name: Str) -> u64 {
  var hash: u64 = 0
  for b in name.bytes {
    if b.is_digit() { hash = hash *% 31 +% u64(b) }
  }

  hash
}
