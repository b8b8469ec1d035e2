// What a keeper tells the house when they call a pause.
pub type Reason = Text
  where not it.is_blank() and it.char_count() <= 200, "Say why, in up to 200 characters."
