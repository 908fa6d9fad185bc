// How much an update moves, in one word.

pub type Verdict =
  | unchanged    // Every glyph stays where it is.
  | same_breaks  // Glyphs change or shift within their lines.
  // The breaks seem to hold, but a line overflows, or a missing character's width was guessed.
  | uncertain
  | lines_change
  | page_breaks_change  // Only a document gets this one.
  | page_count_changes

pub data Both<T> { before: T, after: T }

// What an update does to the pages. `starts_differ` keeps their number, but one starts elsewhere in
// the text, which only a document's comparison looks for.
pub type PageChange = same_count | starts_differ | count_differs

// The whole table of verdicts, for samples and for documents. `is_unchanged` says that every glyph
// stays where it is, and `has_reflows` that some paragraph breaks differently.
pub table judge(
  is_unchanged: Bool,
  has_reflows: Bool,
  pages: PageChange,
  is_estimated: Bool,
  has_overflows: Bool,
) -> Verdict {
  true  | _     | _              | _     | _     => :unchanged
  false | true  | :count_differs | _     | _     => :page_count_changes
  false | true  | :starts_differ | _     | _     => :page_breaks_change
  false | true  | :same_count    | _     | _     => :lines_change
  false | false | _              | false | false => :same_breaks
  false | false | _              | _     | _     => :uncertain
}
