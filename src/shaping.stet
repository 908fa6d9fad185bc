// Turns a paragraph's characters into a run of glyphs, with their widths and kerning.
import ./glyphs { Glyph, max_joined_letters }
import ./kerning { effective_adjustment }
import ./notes { keeps_spacing }
import ./spacing { Spacing }

// A glyph that stands for the characters from `start` up to `end`. `width` is none if the font
// lacks it, and `kerning` is its adjustment against the glyph before it.
pub data Placed { glyph: Glyph, start: Int, end: Int, width: Int?, kerning: Int }

// Whether the run is how this spacing sets the characters, as far as the run goes.
spec fn follows(run: [Placed], spacing: Spacing, characters: [Char]) -> Bool {
  every i in 0..run.size {
    run[i].start == end_of(run[..i])
      and is_longest_match(run[i].glyph, run[i].start, run[i].end, spacing, characters)
      and run[i].width == spacing.widths.get(run[i].glyph)
      and run[i].kerning
        == if i == 0 {
          0
        } else {
          effective_adjustment(spacing, run[i - 1].glyph, run[i].glyph)
        }
  }
}

// Whether the run stands for this many characters, each once and in order.
pub spec fn is_in_order(run: [Placed], size: Int) -> Bool {
  end_of(run) == size
    and (run.first()?.kerning else 0) == 0
    and (every i in 0..run.size {
      run[i].start == end_of(run[..i]) and 0 <= run[i].start < run[i].end <= size
    })
    and every i in 0..run.size {
      every j in i + 1..run.size { run[i].end <= run[j].start }
    }
}

pub spec fn end_of(run: [Placed]) -> Int { run.last()?.end else 0 }

spec fn is_longest_match(
  glyph: Glyph,
  start: Int,
  end: Int,
  spacing: Spacing,
  characters: [Char],
) -> Bool {
  0 <= start < end <= min(start + max_joined_letters, characters.size)
    and (if end == start + 1 {
      glyph == :character(characters[start])
    } else {
      spacing.substitute(characters[start..end]) == glyph
    })
    and every further in end + 1..=min(start + max_joined_letters, characters.size) {
      spacing.substitute(characters[start..further]) is none
    }
}

// Goes from left to right, and takes the longest substitution at each point.
pub fn shape(spacing: Spacing, characters: [Char]) -> List<Placed> {
  claim follows(result, spacing, characters) and end_of(result) == characters.size
  claim is_in_order(result, characters.size)

  var run = List<Placed>(), start = 0
  while start < characters.size {
    invariant follows(run, spacing, characters)
      and start == end_of(run)
      and 0 <= start <= characters.size

    (glyph, end) = longest_match(spacing, characters, start)
    adjustment = if run.last() is some(left) {
      kerning.adjustment(spacing, left.glyph, glyph)
    } else {
      0
    }

    run.push(Placed { glyph, start, end, width: spacing.widths.get(glyph), kerning: adjustment })
    start = end
  }

  run
}

// Returns the glyph at `start`, and where its characters end.
fn longest_match(spacing: Spacing, characters: [Char], start: Int) -> (Glyph, Int) {
  require 0 <= start < characters.size
  claim is_longest_match(result.0, start, result.1, spacing, characters)

  furthest = min(start + max_joined_letters, characters.size)
  for end in reverse start + 2..furthest + 1 {
    if spacing.substitute(characters[start..end]) is some(glyph) { return (glyph, end) }
  }

  (:character(characters[start]), start + 1)
}

// Whether the font had all of these characters, or at least the update adds none of them.
pub spec fn label_speaks_for(characters: [Char], before: Spacing, after: Spacing) -> Bool {
  before.covers(characters)
    or (before.names_only_its_glyphs()
      and after.names_only_its_glyphs()
      and every character in characters {
        before.widths.has(:character(character)) == after.widths.has(:character(character))
      })
}

// What the layout-safe label is for: every glyph of such text stays where it was.
pub proof fn safe_update_moves_nothing(before: Spacing, after: Spacing, characters: [Char]) {
  require keeps_spacing(before, after) and label_speaks_for(characters, before, after)
  claim shape(before, characters) == shape(after, characters)

  spec old_run = shape(before, characters)
  spec new_run = shape(after, characters)
  runs_agree(old_run, new_run, before, after, characters, min(old_run.size, new_run.size))
}

proof fn runs_agree(
  old_run: [Placed],
  new_run: [Placed],
  before: Spacing,
  after: Spacing,
  characters: [Char],
  count: Int,
) {
  require keeps_spacing(before, after) and label_speaks_for(characters, before, after)
  require follows(old_run, before, characters) and follows(new_run, after, characters)
  require 0 <= count <= min(old_run.size, new_run.size)
  claim every i in 0..count {
    old_run[i] == new_run[i]
      and before.widths.has(old_run[i].glyph) == after.widths.has(old_run[i].glyph)
      and if before.covers(characters) { before.widths.has(old_run[i].glyph) }
  }

  if count > 0 {
    runs_agree(old_run, new_run, before, after, characters, count - 1)
    spec was = old_run[count - 1]
    spec now = new_run[count - 1]
    substitutions_agree(before, after, characters, was.start, was.end)
    substitutions_agree(before, after, characters, now.start, now.end)

    // Both start at the same place, and each is the longest match there in either spacing.
    prove was.end == now.end and was.glyph == now.glyph
    prove was.width == now.width

    // A pair of existing glyphs keeps its adjustment, and any other has none on either side.
    if count > 1 {
      spec left = old_run[count - 2].glyph
      kerning.missing_glyphs_are_not_kerned(before, left, was.glyph)
      kerning.missing_glyphs_are_not_kerned(after, left, was.glyph)
    }
  }
}

proof fn substitutions_agree(
  before: Spacing,
  after: Spacing,
  characters: [Char],
  start: Int,
  end: Int,
) {
  require keeps_spacing(before, after) and label_speaks_for(characters, before, after)
  require 0 <= start <= end <= characters.size
  claim before.substitute(characters[start..end]) == after.substitute(characters[start..end])
}
