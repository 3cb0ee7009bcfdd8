// The kinds of text that callers send. Their limits are generous, and only protect the server.

pub type Title = Text
  where not it.is_blank() and it.size <= 1_000, "must have 1 to 1,000 bytes, and not be blank"

// A restriction's name, or an archive's reference for an item or a volume. These are compared, so a
// stray space is refused.
pub type Name = Text
  where 1 <= it.size <= 300 and it == it.trim(), "must have 1 to 300 bytes, and no space around it"

// A scan is named by the hash of its bytes.
pub type Sha256 = Text
  where it.size == 64 and it.bytes.all(b => b is '0'..='9' | 'a'..='f'),
    "must be a SHA-256 hash in lower-case hex"

pub type Prose = Text
  where not it.is_blank() and it.size <= 50_000, "must have 1 to 50,000 bytes, and not be blank"

// Archives aren't consistent about capitals in their references.
pub fn is_same_reference(a: Str, b: Str) -> Bool {
  claim result == (reference_key(a) == reference_key(b))

  a.equals_no_case_ascii(b)
}

// What a reference is indexed by.
pub fn reference_key(reference: Str) -> Text { reference.lower_ascii() }
