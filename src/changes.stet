// The whole list of notes on an update, which the code only ever holds a page of. Only claims use
// this module.
import ./glyphs { Glyph, Letters }
import ./kerning { effective_adjustment }
import ./notes {
  GlyphNote, Note, PairNote, SubstitutionNote, Window, is_kept, is_real, keeps_spacing,
}
import ./spacing { Spacing }

pub spec fn all_notes(before: Spacing, after: Spacing) -> [Note] {
  opaque

  claim every note: Note { result.has(note) == is_real(note, before, after) }
  claim has_no_repeats(result)

  glyphs = of_glyphs(before, after, before.widths.keys())
  existing = of_substitutions(before, after, before.substitutions.keys())
  added = of_substitutions(before, after, new_letters(before, after))
  pairs = of_rows(before, after, kept_glyphs(before, after))
  proof {
    joins_without_repeats(glyphs, existing)
    joins_without_repeats(glyphs + existing, added)
    joins_without_repeats(glyphs + existing + added, pairs)
  }

  glyphs + existing + added + pairs
}

// Each real change has one place among the notes, whatever window is asked for. It's listed once in
// a window that has that place, and in no other.
pub proof fn each_change_is_listed_once(
  before: Spacing,
  after: Spacing,
  note: Note,
  window: Window,
) {
  spec place = all_notes(before, after).find(note)
  spec page = notes.between(before, after, window)
  claim (place is some(at) and at < page.total) == is_real(note, before, after)
  claim page.items.has(note)
    == (place is some(at) and window.offset <= at < window.offset + window.limit)
  claim has_no_repeats(page.items)
}

spec fn has_no_repeats<T: Exact>(items: [T]) -> Bool { items.all_distinct(it => it) }

proof fn joins_without_repeats(first: [Note], second: [Note]) {
  require has_no_repeats(first), has_no_repeats(second)
  require every note in second { not first.has(note) }
  claim has_no_repeats(first + second)
}

pub spec fn new_letters(before: Spacing, after: Spacing) -> [Letters] {
  claim has_no_repeats(result)
  claim every letters: Letters {
    result.has(letters)
      == (after.substitutions.has(letters) and not before.substitutions.has(letters))
  }

  after.substitutions.keys().filter(letters => not before.substitutions.has(letters))
}

pub spec fn kept_glyphs(before: Spacing, after: Spacing) -> [Glyph] {
  claim has_no_repeats(result)
  claim every glyph: Glyph { result.has(glyph) == is_kept(glyph, before, after) }

  before.widths.keys().filter(glyph => after.widths.has(glyph))
}

spec fn if_real(note: Note, before: Spacing, after: Spacing) -> [Note] {
  if is_real(note, before, after) { [note] } else { [] }
}

pub spec fn of_glyphs(before: Spacing, after: Spacing, glyphs: [Glyph]) -> [Note] {
  claim every note: Note {
    result.has(note)
      == (is_real(note, before, after) and note is :glyph(it) and glyphs.has(it.glyph))
  }

  claim if has_no_repeats(glyphs) { has_no_repeats(result) }

  glyph = glyphs.last() else return []
  note = GlyphNote {
    glyph,
    before: before.widths.get(glyph) else 0,
    after: after.widths.get(glyph),
  }

  of_glyphs(before, after, glyphs[..glyphs.size - 1]) + if_real(:glyph(note), before, after)
}

pub spec fn of_substitutions(before: Spacing, after: Spacing, joined: [Letters]) -> [Note] {
  claim every note: Note {
    result.has(note)
      == (is_real(note, before, after) and note is :substitution(it) and joined.has(it.letters))
  }

  claim if has_no_repeats(joined) { has_no_repeats(result) }

  letters = joined.last() else return []
  note = SubstitutionNote {
    letters,
    before: before.substitutions.get(letters),
    after: after.substitutions.get(letters),
  }

  of_substitutions(before, after, joined[..joined.size - 1])
    + if_real(:substitution(note), before, after)
}

pub spec fn of_rows(before: Spacing, after: Spacing, lefts: [Glyph]) -> [Note] {
  claim every note: Note {
    result.has(note) == (is_real(note, before, after) and note is :pair(it) and lefts.has(it.left))
  }

  claim if has_no_repeats(lefts) { has_no_repeats(result) }

  left = lefts.last() else return []
  of_rows(before, after, lefts[..lefts.size - 1])
    + of_row(before, after, left, kept_glyphs(before, after))
}

pub spec fn of_row(before: Spacing, after: Spacing, left: Glyph, rights: [Glyph]) -> [Note] {
  claim every note: Note {
    result.has(note)
      == (is_real(note, before, after)
        and note is :pair(it)
        and it.left == left
        and rights.has(it.right))
  }

  claim if has_no_repeats(rights) { has_no_repeats(result) }

  right = rights.last() else return []
  note = PairNote {
    left,
    right,
    before: effective_adjustment(before, left, right),
    after: effective_adjustment(after, left, right),
  }

  of_row(before, after, left, rights[..rights.size - 1]) + if_real(:pair(note), before, after)
}

pub proof fn none_if_spacing_is_kept(before: Spacing, after: Spacing) {
  spec all = all_notes(before, after)
  claim all.is_empty() == keeps_spacing(before, after)

  if all.first() is some(note) {
    prove is_real(note, before, after)
  } else {
    prove every note: Note { not is_real(note, before, after) }
    prove every glyph, width in before.widths {
      not is_real(
        :glyph(GlyphNote { glyph, before: width, after: after.widths.get(glyph) }),
        before,
        after,
      )
    }

    prove every letters: Letters {
      not is_real(
        :substitution(SubstitutionNote {
          letters,
          before: before.substitutions.get(letters),
          after: after.substitutions.get(letters),
        }),
        before,
        after,
      )
    }

    prove every left: Glyph, right: Glyph {
      not is_real(
        :pair(PairNote {
          left,
          right,
          before: effective_adjustment(before, left, right),
          after: effective_adjustment(after, left, right),
        }),
        before,
        after,
      )
    }
  }
}

// The order in which a designer wrote things changes the order of the notes, but not their number.
pub proof fn count_ignores_order(before: Spacing, same: Spacing, after: Spacing) {
  require before == same
  claim all_notes(before, after).size == all_notes(same, after).size

  prove every note: Note { is_real(note, before, after) == is_real(note, same, after) } by {
    if note is :pair(it) {
      kerning.equal_spacings_kern_alike(before, same, it.left, it.right)
    }
  }

  pigeonhole(all_notes(before, after), it => it, all_notes(same, after))
  pigeonhole(all_notes(same, after), it => it, all_notes(before, after))
}
