// The kinds of text that callers send. Their limits are generous, and only protect the server.

pub type Title = Text
  where not it.is_blank() and it.size <= 1_000, "must have 1 to 1,000 bytes, and not be blank"
