// The characters of a text that its font lacks, whose widths have to be guessed.
import ./spacing { Spacing }
import ./verdicts { Both }

// The characters that are missing on each side of an update.
pub type Missing = Both<List<Text>>

pub fn missing_in(paragraphs: [Str], before: Spacing, after: Spacing) -> Missing {
  Both { before: missing_from(before, paragraphs), after: missing_from(after, paragraphs) }
}

// Whether a width was guessed on either side, which makes a comparison an estimate.
pub fn needs_guess(missing: Missing) -> Bool {
  not (missing.before.is_empty() and missing.after.is_empty())
}

pub spec fn covers_all(spacing: Spacing, paragraphs: [Str]) -> Bool {
  every paragraph in paragraphs { spacing.covers(paragraph.char_list()) }
}

spec fn is_missing(character: Char, spacing: Spacing, paragraphs: [Str]) -> Bool {
  not spacing.widths.has(:character(character))
    and any paragraph in paragraphs { paragraph.char_list().has(character) }
}

pub spec fn lists_missing(listed: [Text], spacing: Spacing, paragraphs: [Str]) -> Bool {
  every character: Char {
    listed.has("{character}") == is_missing(character, spacing, paragraphs)
  }
}

// Each character that has no glyph, once.
fn missing_from(spacing: Spacing, paragraphs: [Str]) -> List<Text> {
  claim result.is_empty() == covers_all(spacing, paragraphs)
  claim lists_missing(result, spacing, paragraphs)

  var missing = Set<Char>()
  for at, paragraph in paragraphs {
    invariant missing.is_empty() == covers_all(spacing, paragraphs[..at])
    invariant every it: Char { missing.has(it) == is_missing(it, spacing, paragraphs[..at]) }

    characters = paragraph.char_list()
    for seen, character in characters {
      invariant missing.is_empty()
        == (covers_all(spacing, paragraphs[..at]) and spacing.covers(characters[..seen]))
      invariant every it: Char {
        missing.has(it)
          == (is_missing(it, spacing, paragraphs[..at])
            or (characters[..seen].has(it) and not spacing.widths.has(:character(it))))
      }

      if not spacing.widths.has(:character(character)) { missing.add(character) }
    }
  }

  missing.keys().map(character => "{character}")
}
