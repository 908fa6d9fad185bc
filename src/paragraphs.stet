// How much text a layout may have, and how that's cut into paragraphs.

pub const max_text_size = 250_000

// `lines` drops a byte order mark, which is all that some editors save for an empty file.
pub fn paragraphs_of(text: Str) -> List<Str> {
  claim not result.is_empty()
  claim result == text.lines() or (text.lines().is_empty() and result == [""])

  found = text.lines()
  if found.is_empty() { [""] } else { found }
}
