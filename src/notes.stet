// The real changes between two spacings. src/reviews.stet works out the label from them.
import json { Json }
import ./changes { all_notes, of_glyphs, of_row, of_rows, of_substitutions }
import ./glyphs { Glyph, Letters }
import ./kerning { Column, Row, effective_adjustment }
import ./spacing { Spacing }

// A change to something that the earlier spacing could already set. Additions get no note.
pub type Note = glyph(GlyphNote) | substitution(SubstitutionNote) | pair(PairNote)

// These are widths, and `after` is none if the glyph was removed.
pub data GlyphNote { glyph: Glyph, before: Int, after: Int? }

// None means that the letters aren't joined.
pub data SubstitutionNote { letters: Letters, before: Glyph?, after: Glyph? }
pub data PairNote { left: Glyph, right: Glyph, before: Int, after: Int }

pub Note is Json { tag = :member("kind") }
pub GlyphNote is Json { writes_null = true }
pub SubstitutionNote is Json { writes_null = true }

// What SPEC.md asks of a layout-safe revision.
pub spec fn keeps_spacing(before: Spacing, after: Spacing) -> Bool {
  keeps_widths(before, after) and keeps_substitutions(before, after) and keeps_pairs(before, after)
}

pub spec fn keeps_widths(before: Spacing, after: Spacing) -> Bool {
  every glyph, width in before.widths { after.widths.get(glyph) == width }
}

// A new substitution changes existing text too, unless one of its letters is new.
pub spec fn keeps_substitutions(before: Spacing, after: Spacing) -> Bool {
  (every letters, glyph in before.substitutions { after.substitutions.get(letters) == glyph })
    and every letters, _ in after.substitutions {
      if before.covers(letters.characters) { before.substitutions.has(letters) }
    }
}

pub spec fn keeps_pairs(before: Spacing, after: Spacing) -> Bool {
  every left: Glyph {
    if is_kept(left, before, after) { keeps_pairs_from(left, before, after) }
  }
}

spec fn keeps_pairs_from(left: Glyph, before: Spacing, after: Spacing) -> Bool {
  every right: Glyph {
    if is_kept(right, before, after) {
      effective_adjustment(before, left, right) == effective_adjustment(after, left, right)
    }
  }
}

pub spec fn is_kept(glyph: Glyph, before: Spacing, after: Spacing) -> Bool {
  before.widths.has(glyph) and after.widths.has(glyph)
}

// Whether the note tells of a change that was made, with its true values.
pub spec fn is_real(note: Note, before: Spacing, after: Spacing) -> Bool {
  match note {
    :glyph(it) => before.widths.get(it.glyph) is some(width)
      and width == it.before
      and after.widths.get(it.glyph) == it.after
      and it.after != it.before
    :substitution(it) => before.substitutions.get(it.letters) == it.before
      and after.substitutions.get(it.letters) == it.after
      and it.after != it.before
      and (it.before is not none or before.covers(it.letters.characters))
    :pair(it) => is_kept(it.left, before, after)
      and is_kept(it.right, before, after)
      and effective_adjustment(before, it.left, it.right) == it.before
      and effective_adjustment(after, it.left, it.right) == it.after
      and it.after != it.before
  }
}

// One edit to a large group can change millions of pairs, so notes are counted in full but only
// kept for a window.
pub data Window { offset: Size, limit: Size }
pub data Notes { total: Int = 0, items: List<Note> = [] }

// Whether these count all of a list, and hold just the part of it that's in the window.
pub spec fn Notes.is_page_of(self, all: [Note], window: Window) -> Bool {
  @total == all.size
    and @items == all[min(window.offset, all.size)..min(window.offset + window.limit, all.size)]
}

// Glyphs come first, then substitutions and then pairs, in an order that's the same on every call.
pub fn between(before: Spacing, after: Spacing, window: Window) -> Notes {
  // `all_notes` claims to have every real change once, and nothing else.
  claim result.is_page_of(all_notes(before, after), window)
  claim (result.total == 0) == keeps_spacing(before, after)

  var notes = Notes {}
  notes.add(glyph_notes(before, after), window)
  notes.add(substitution_notes(before, after), window)

  spec earlier = of_glyphs(before, after, before.widths.keys())
    + of_substitutions(before, after, before.substitutions.keys())
    + of_substitutions(before, after, changes.new_letters(before, after))
  spec lefts = changes.kept_glyphs(before, after)
  kept = kept_glyphs(before, after)
  for at, left in kept {
    invariant notes.is_page_of(earlier + of_rows(before, after, lefts[..at]), window)

    notes.add(pair_notes(before, after, left.glyph, kept), window)
  }

  proof {
    unfold all_notes(before, after)
    changes.none_if_spacing_is_kept(before, after)
  }

  notes
}

fn Notes.add(edit self, more: [Note], window: Window) {
  claim every earlier: List<Note> {
    if (old self).is_page_of(earlier, window) { @is_page_of(earlier + more, window) }
  }

  start = (window.offset - @total).clamp(0, more.size)
  end = (window.offset + window.limit - @total).clamp(0, more.size)
  @items.extend(more[start..end])
  @total += more.size
}

fn glyph_notes(before: Spacing, after: Spacing) -> List<Note> {
  claim result == of_glyphs(before, after, before.widths.keys())

  var notes = List<Note>()
  for glyph, width in before.widths {
    // A Map's loop visits its keys in the order of `keys`, which is what fixes the notes' order.
    invariant notes
      == of_glyphs(before, after, before.widths.keys()[..before.widths.size - _rest.size()])

    new_width = after.widths.get(glyph)
    if new_width != width {
      notes.push(:glyph(GlyphNote { glyph, before: width, after: new_width }))
    }
  }

  notes
}

fn substitution_notes(before: Spacing, after: Spacing) -> List<Note> {
  spec of_existing = of_substitutions(before, after, before.substitutions.keys())
  claim result == of_existing + of_substitutions(before, after, changes.new_letters(before, after))

  var notes = List<Note>()
  for letters, glyph in before.substitutions {
    invariant notes == of_substitutions(
      before,
      after,
      before.substitutions.keys()[..before.substitutions.size - _rest.size()],
    )

    new_glyph = after.substitutions.get(letters)
    if new_glyph != glyph {
      notes.push(:substitution(SubstitutionNote { letters, before: glyph, after: new_glyph }))
    }
  }

  for letters, glyph in after.substitutions {
    spec seen = after.substitutions.keys()[..after.substitutions.size - _rest.size()]

    invariant notes
      == of_existing
        + of_substitutions(before, after, seen.filter(it => not before.substitutions.has(it)))

    if not before.substitutions.has(letters) and before.covers(letters.characters) {
      notes.push(:substitution(SubstitutionNote { letters, before: none, after: glyph }))
    }
  }

  notes
}

// A glyph that's in both spacings, with its column in each.
data KeptGlyph { glyph: Glyph, before: Column, after: Column }

spec fn lists_kept_glyphs(kept: [KeptGlyph], before: Spacing, after: Spacing) -> Bool {
  kept.map(it => it.glyph) == changes.kept_glyphs(before, after) and every it in kept {
    is_kept(it.glyph, before, after)
      and it.before.is_for(before, it.glyph)
      and it.after.is_for(after, it.glyph)
  }
}

fn kept_glyphs(before: Spacing, after: Spacing) -> List<KeptGlyph> {
  claim lists_kept_glyphs(result, before, after)

  before.widths.keys()
    .filter(glyph => after.widths.has(glyph))
    .map(glyph => KeptGlyph { glyph, before: Column(before, glyph), after: Column(after, glyph) })
}

fn pair_notes(before: Spacing, after: Spacing, left: Glyph, rights: [KeptGlyph]) -> List<Note> {
  spec glyphs = changes.kept_glyphs(before, after)
  proved require is_kept(left, before, after) and lists_kept_glyphs(rights, before, after)
  claim result == of_row(before, after, left, glyphs)

  (old_row, new_row) = (Row(before, left), Row(after, left))
  var notes = List<Note>()
  for at, right in rights {
    invariant notes == of_row(before, after, left, glyphs[..at])

    (was, now) = (old_row.at(right.before), new_row.at(right.after))
    prove was == effective_adjustment(before, left, right.glyph)
    prove now == effective_adjustment(after, left, right.glyph)
    if was != now {
      notes.push(:pair(PairNote { left, right: right.glyph, before: was, after: now }))
    }
  }

  notes
}

// The order in which a designer wrote things makes no difference.
pub proof fn order_is_ignored(before: Spacing, same: Spacing, after: Spacing) {
  require before == same
  claim keeps_spacing(before, after) == keeps_spacing(same, after)

  prove every left: Glyph, right: Glyph {
    effective_adjustment(before, left, right) == effective_adjustment(same, left, right)
  } by {
    kerning.equal_spacings_kern_alike(before, same, left, right)
  }

  prove every letters: Letters {
    before.covers(letters.characters) == same.covers(letters.characters)
  }

  prove keeps_substitutions(before, after) == keeps_substitutions(same, after)
  prove keeps_pairs(before, after) == keeps_pairs(same, after)
}
