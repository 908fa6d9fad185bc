// Whether a customer's layout has an update waiting, and whether they can adopt it unseen. Lists
// ask this of every item, so it never sets any text.
import bitset { BitSet }
import json { Json }
import ./document_comparisons { FontUpdate }
import ./document_updates { font_updates, latest_revisions }
import ./glyphs { Glyph }
import ./layouts { paragraphs_of }
import ./spacing { Spacing }
import ./state { Document, Sample, State }

pub type Update = on_latest | layout_stays | compare_first
pub Update is Json { on_latest as "none" }

pub fn for_sample(state: State, sample: Sample) -> Update {
  latest = state.latest_number(sample.font)
  if sample.revision == latest { return :on_latest }
  if not is_safe_since(state, sample.font, sample.revision) { return :compare_first }

  before = state.revision(sample.font, sample.revision).spacing
  after = state.revision(sample.font, latest).spacing
  var cleared = BitSet()
  if gains_glyph(sample.layout.text, before, after, edit cleared) { return :compare_first }
  :layout_stays
}

pub fn for_document(state: State, document: Document) -> Update {
  Document { fonts, layout, .. } = document
  if fonts.all((font, adopted) => adopted == state.latest_number(font)) { return :on_latest }
  if not fonts.all((font, adopted) => is_safe_since(state, font, adopted)) { return :compare_first }

  updates = font_updates(state, document, latest_revisions(state, document))
  var cleared_by_font = Map<Text, BitSet>()
  for block in layout.blocks {
    font = layout.styles[block.style].font
    FontUpdate { before, after, .. } = updates[font]
    edit cleared = cleared_by_font.get_or_insert(font, BitSet())
    if gains_glyph(block.text, before, after, edit cleared) { return :compare_first }
  }

  :layout_stays
}

// Whether every revision after the adopted one is labeled layout-safe.
fn is_safe_since(state: State, font: Str, adopted: Int) -> Bool {
  for row in state.revisions.all().under(font).after((font, adopted)) {
    if row.read(revision => revision.label) is not :layout_safe { return false }
  }

  true
}

// Whether the update adds one of this text's characters. No label speaks for such text: a real
// width replaces the guessed one, and lines can move. `cleared` gathers the characters that the
// update doesn't add, so that each is looked up only once.
fn gains_glyph(text: Str, before: Spacing, after: Spacing, edit cleared: BitSet) -> Bool {
  for paragraph in paragraphs_of(text) {
    for character in paragraph.chars {
      if cleared.has(Int(character)) { continue }
      glyph = Glyph.character(character)
      if not before.widths.has(glyph) and after.widths.has(glyph) { return true }
      cleared.add(Int(character))
    }
  }

  false
}
