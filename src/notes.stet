// The real changes between two spacings, and the label that they earn.
import json { Json }
import ./glyphs { Glyph, Letters }
import ./kerning { Column, Row, effective_adjustment }
import ./spacing { Spacing }

// A change to something that the earlier spacing could already set. Additions get no note.
pub type Note = glyph(GlyphNote) | substitution(SubstitutionNote) | pair(PairNote)

// These are widths, and `after` is none if the glyph was removed.
pub data GlyphNote { glyph: Glyph, before: Int, after: Int? }

// None means that the letters aren't joined.
pub data SubstitutionNote { letters: Letters, before: Glyph?, after: Glyph? }
pub data PairNote { left: Glyph, right: Glyph, before: Int, after: Int }

pub Note is Json { tag = :member("kind") }
pub GlyphNote is Json { writes_null = true }
pub SubstitutionNote is Json { writes_null = true }

// What SPEC.md asks of a layout-safe revision.
pub spec fn keeps_spacing(before: Spacing, after: Spacing) -> Bool {
  keeps_widths(before, after) and keeps_substitutions(before, after) and keeps_pairs(before, after)
}

pub spec fn keeps_widths(before: Spacing, after: Spacing) -> Bool {
  every glyph, width in before.widths { after.widths.get(glyph) == width }
}

// A new substitution changes existing text too, unless one of its letters is new.
pub spec fn keeps_substitutions(before: Spacing, after: Spacing) -> Bool {
  (every letters, glyph in before.substitutions { after.substitutions.get(letters) == glyph })
    and every letters, _ in after.substitutions {
      if before.covers(letters.characters) { before.substitutions.has(letters) }
    }
}

pub spec fn keeps_pairs(before: Spacing, after: Spacing) -> Bool {
  every left: Glyph {
    if is_kept(left, before, after) { keeps_pairs_from(left, before, after) }
  }
}

spec fn keeps_pairs_from(left: Glyph, before: Spacing, after: Spacing) -> Bool {
  every right: Glyph {
    if is_kept(right, before, after) {
      effective_adjustment(before, left, right) == effective_adjustment(after, left, right)
    }
  }
}

spec fn is_kept(glyph: Glyph, before: Spacing, after: Spacing) -> Bool {
  before.widths.has(glyph) and after.widths.has(glyph)
}

// Whether the note tells of a change that was made, with its true values.
pub spec fn is_real(note: Note, before: Spacing, after: Spacing) -> Bool {
  match note {
    :glyph(it) => before.widths.get(it.glyph) is some(width)
      and width == it.before
      and after.widths.get(it.glyph) == it.after
      and it.after != it.before
    :substitution(it) => before.substitutions.get(it.letters) == it.before
      and after.substitutions.get(it.letters) == it.after
      and it.after != it.before
      and (it.before is not none or before.covers(it.letters.characters))
    :pair(it) => is_kept(it.left, before, after)
      and is_kept(it.right, before, after)
      and effective_adjustment(before, it.left, it.right) == it.before
      and effective_adjustment(after, it.left, it.right) == it.after
      and it.after != it.before
  }
}

// One edit to a large group can change millions of pairs, so notes are counted in full but only
// kept for a window.
pub data Window { offset: Size, limit: Size }
pub data Notes { total: Int = 0, items: List<Note> = [] }

spec fn Notes.is_whole(self, window: Window) -> Bool {
  window.offset == 0 and @total <= window.limit
}

// Glyphs come first, then substitutions and then pairs, in an order that's the same on every call.
pub fn between(before: Spacing, after: Spacing, window: Window) -> Notes {
  claim (result.total == 0) == keeps_spacing(before, after)
  claim every note in result.items { is_real(note, before, after) }
  claim if result.is_whole(window) {
    every note: Note {
      if is_real(note, before, after) { result.items.has(note) }
    }
  }

  var notes = Notes {}
  notes.add(glyph_notes(before, after), window)
  notes.add(substitution_notes(before, after), window)

  kept = kept_glyphs(before, after)
  for at, left in kept {
    invariant notes.total >= 0
    invariant (notes.total == 0)
      == (keeps_widths(before, after)
        and keeps_substitutions(before, after)
        and every i in 0..at { keeps_pairs_from(kept[i].glyph, before, after) })
    invariant if notes.is_whole(window) {
      every note: Note {
        if is_real(note, before, after) and is_reached(note, kept[..at]) { notes.items.has(note) }
      }
    }

    notes.add(pair_notes(before, after, left.glyph, kept), window)
  }

  notes
}

spec fn is_reached(note: Note, lefts: [KeptGlyph]) -> Bool {
  if note is :pair(it) {
    any left in lefts { left.glyph == it.left }
  } else {
    true
  }
}

fn Notes.add(edit self, more: [Note], window: Window) {
  proved require @total >= 0
  claim @total == old @total + more.size
  claim every note in @items { (old @items).has(note) or more.has(note) }
  claim if @is_whole(window) { @items == old @items + more }

  start = (window.offset - @total).clamp(0, more.size)
  end = (window.offset + window.limit - @total).clamp(0, more.size)
  @items.extend(more[start..end])
  @total += more.size
}

fn glyph_notes(before: Spacing, after: Spacing) -> List<Note> {
  claim result.is_empty() == keeps_widths(before, after)
  claim every note in result { is_real(note, before, after) }
  claim every it: GlyphNote {
    if is_real(:glyph(it), before, after) { result.has(:glyph(it)) }
  }

  var notes = List<Note>()
  for glyph, width in before.widths {
    invariant every it: GlyphNote {
      if is_real(:glyph(it), before, after) and not _rest.has(it.glyph) { notes.has(:glyph(it)) }
    }

    new_width = after.widths.get(glyph)
    if new_width != width {
      notes.push(:glyph(GlyphNote { glyph, before: width, after: new_width }))
    }
  }

  notes
}

fn substitution_notes(before: Spacing, after: Spacing) -> List<Note> {
  claim result.is_empty() == keeps_substitutions(before, after)
  claim every note in result { is_real(note, before, after) }
  claim every it: SubstitutionNote {
    if is_real(:substitution(it), before, after) { result.has(:substitution(it)) }
  }

  var notes = List<Note>()
  for letters, glyph in before.substitutions {
    invariant every it: SubstitutionNote {
      if is_real(:substitution(it), before, after)
          and it.before is not none
          and not _rest.has(it.letters) {
        notes.has(:substitution(it))
      }
    }

    new_glyph = after.substitutions.get(letters)
    if new_glyph != glyph {
      notes.push(:substitution(SubstitutionNote { letters, before: glyph, after: new_glyph }))
    }
  }

  for letters, glyph in after.substitutions {
    invariant every it: SubstitutionNote {
      if is_real(:substitution(it), before, after)
          and (it.before is not none or not _rest.has(it.letters)) {
        notes.has(:substitution(it))
      }
    }

    if not before.substitutions.has(letters) and before.covers(letters.characters) {
      notes.push(:substitution(SubstitutionNote { letters, before: none, after: glyph }))
    }
  }

  notes
}

// A glyph that's in both spacings, with its column in each.
data KeptGlyph { glyph: Glyph, before: Column, after: Column }

spec fn lists_kept_glyphs(kept: [KeptGlyph], before: Spacing, after: Spacing) -> Bool {
  (every it in kept {
    is_kept(it.glyph, before, after)
      and it.before.is_for(before, it.glyph)
      and it.after.is_for(after, it.glyph)
  })
    and every glyph: Glyph {
      if is_kept(glyph, before, after) {
        any it in kept { it.glyph == glyph }
      }
    }
}

fn kept_glyphs(before: Spacing, after: Spacing) -> List<KeptGlyph> {
  claim lists_kept_glyphs(result, before, after)

  var kept = List<KeptGlyph>()
  for glyph, _ in before.widths {
    invariant every seen: Glyph {
      if is_kept(seen, before, after) and not _rest.has(seen) {
        any it in kept { it.glyph == seen }
      }
    }

    if after.widths.has(glyph) {
      kept.push(KeptGlyph { glyph, before: Column(before, glyph), after: Column(after, glyph) })
    }
  }

  kept
}

fn pair_notes(before: Spacing, after: Spacing, left: Glyph, rights: [KeptGlyph]) -> List<Note> {
  proved require is_kept(left, before, after) and lists_kept_glyphs(rights, before, after)
  claim result.is_empty() == keeps_pairs_from(left, before, after)
  claim every note in result { is_real(note, before, after) }
  claim every it: PairNote {
    if it.left == left and is_real(:pair(it), before, after) { result.has(:pair(it)) }
  }

  (old_row, new_row) = (Row(before, left), Row(after, left))
  var notes = List<Note>()
  for at, right in rights {
    invariant notes.is_empty() == every i in 0..at {
      effective_adjustment(before, left, rights[i].glyph)
        == effective_adjustment(after, left, rights[i].glyph)
    }

    invariant every note in notes { is_real(note, before, after) }
    invariant every it: PairNote {
      if it.left == left
          and is_real(:pair(it), before, after)
          and (any i in 0..at { rights[i].glyph == it.right }) {
        notes.has(:pair(it))
      }
    }

    (was, now) = (old_row.at(right.before), new_row.at(right.after))
    prove was == effective_adjustment(before, left, right.glyph)
    prove now == effective_adjustment(after, left, right.glyph)
    if was != now {
      notes.push(:pair(PairNote { left, right: right.glyph, before: was, after: now }))
    }
  }

  notes
}

// The order in which a designer wrote things makes no difference.
pub proof fn order_is_ignored(before: Spacing, same: Spacing, after: Spacing) {
  require before == same
  claim keeps_spacing(before, after) == keeps_spacing(same, after)

  prove every left: Glyph, right: Glyph {
    effective_adjustment(before, left, right) == effective_adjustment(same, left, right)
  } by {
    kerning.equal_spacings_kern_alike(before, same, left, right)
  }

  prove every letters: Letters {
    before.covers(letters.characters) == same.covers(letters.characters)
  }

  prove keeps_substitutions(before, after) == keeps_substitutions(same, after)
  prove keeps_pairs(before, after) == keeps_pairs(same, after)
}
