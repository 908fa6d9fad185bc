// Whether a customer's layout has an update waiting, and whether they can adopt it unseen. Lists
// ask this of every item, so it never sets any text.
import json { Json }
import ./document_updates { font_updates, latest_revisions }
import ./glyphs { Glyph }
import ./layouts { paragraphs_of }
import ./spacing { Spacing }
import ./state { Document, Sample, State }

pub type Update = on_latest | layout_stays | compare_first
pub Update is Json { on_latest as "none" }

pub fn for_sample(state: State, sample: Sample) -> Update {
  latest = state.latest_number(sample.font)
  if sample.revision == latest { return :on_latest }
  if not is_safe_since(state, sample.font, sample.revision) { return :compare_first }

  before = state.revision(sample.font, sample.revision).spacing
  after = state.revision(sample.font, latest).spacing
  if gains_glyph(sample.layout.text, before, after) { :compare_first } else { :layout_stays }
}

pub fn for_document(state: State, document: Document) -> Update {
  Document { fonts, layout, .. } = document
  if fonts.all((font, adopted) => adopted == state.latest_number(font)) { return :on_latest }
  if not fonts.all((font, adopted) => is_safe_since(state, font, adopted)) { return :compare_first }

  updates = font_updates(state, document, latest_revisions(state, document))
  for block in layout.blocks {
    update = updates[layout.styles[block.style].font]
    if gains_glyph(block.text, update.before, update.after) { return :compare_first }
  }

  :layout_stays
}

// Whether every revision after the adopted one is labeled layout-safe.
fn is_safe_since(state: State, font: Str, adopted: Int) -> Bool {
  for row in state.revisions.all().under(font).after((font, adopted)) {
    if row.read(revision => revision.label) is not :layout_safe { return false }
  }

  true
}

// Whether the update adds one of this text's characters. No label speaks for such text: a real
// width replaces the guessed one, and lines can move.
fn gains_glyph(text: Str, before: Spacing, after: Spacing) -> Bool {
  for paragraph in paragraphs_of(text) {
    for character in paragraph.chars {
      glyph = Glyph.character(character)
      if not before.widths.has(glyph) and after.widths.has(glyph) { return true }
    }
  }

  false
}
