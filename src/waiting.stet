// Whether a customer's layout has an update waiting, and whether they can adopt it unseen. Lists
// ask this of every item, so it never sets any text.
import json { Json }
import ./glyphs { Glyph }
import ./spacing { Spacing }
import ./state { Sample, State }

pub type Update = on_latest | layout_stays | compare_first
pub Update is Json { on_latest as "none" }

pub fn for_sample(state: State, sample: Sample) -> Update {
  latest = state.latest_number(sample.font)
  if sample.revision == latest { return :on_latest }
  if not is_safe_since(state, sample.font, sample.revision) { return :compare_first }

  before = state.revision(sample.font, sample.revision).spacing
  after = state.revision(sample.font, latest).spacing
  if sample.layout.paragraphs().any(paragraph => gains_glyph(paragraph, before, after)) {
    :compare_first
  } else {
    :layout_stays
  }
}

// Whether every revision after the adopted one is labeled layout-safe.
fn is_safe_since(state: State, font: Str, adopted: Int) -> Bool {
  for row in state.revisions.all().under(font).after((font, adopted)) {
    if row.read(revision => revision.label) is not :layout_safe { return false }
  }

  true
}

// Whether the update adds one of this paragraph's characters. No label speaks for such text: a real
// width replaces the guessed one, and lines can move.
fn gains_glyph(paragraph: Str, before: Spacing, after: Spacing) -> Bool {
  for character in paragraph.chars {
    glyph = Glyph.character(character)
    if not before.widths.has(glyph) and after.widths.has(glyph) { return true }
  }

  false
}
