// How much an update moves, in one word.

pub type Verdict =
  | unchanged    // Every glyph stays where it is.
  | same_breaks  // Glyphs change or shift within their lines.
  // The breaks seem to hold, but a line overflows, or a missing character's width was guessed.
  | uncertain
  | lines_change
  | page_breaks_change  // Only a document gets this one.
  | page_count_changes

pub data Both<T> { before: T, after: T }

pub table judge(
  is_unchanged: Bool,
  has_reflows: Bool,
  keeps_page_count: Bool,
  is_covered: Bool,
  has_overflows: Bool,
) -> Verdict {
  true  | _     | _     | _    | _     => :unchanged
  false | true  | false | _    | _     => :page_count_changes
  false | true  | true  | _    | _     => :lines_change
  false | false | _     | true | false => :same_breaks
  false | false | _     | _    | _     => :uncertain
}
