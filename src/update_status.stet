// The `update` of a sample or a document: whether there's a later revision, and whether it can be
// adopted unseen. Lists ask this of every item, so it never sets any text.
import bitset { BitSet }
import json { Json }
import ./document_comparisons { FontUpdate }
import ./document_revisions { font_updates, latest_revisions }
import ./glyphs { Glyph }
import ./paragraphs { paragraphs_of }
import ./spacing { Spacing }
import ./state { Document, Sample, State }

pub type UpdateStatus = on_latest | layout_stays | compare_first
pub UpdateStatus is Json { on_latest as "none" }

pub fn for_sample(state: State, sample: Sample) -> UpdateStatus {
  spec newest = state.revisions.count_in(:under(sample.font))
  claim if succeeds { (result is :on_latest) == (sample.revision == newest) }
  claim if succeeds and result is not :on_latest {
    (result is :layout_stays)
      == (are_safe_after(state, sample.font, sample.revision)
        and not is_affected(state, sample.font, sample.revision, sample.layout.text))
  }

  latest = state.latest_number(sample.font)
  if sample.revision == latest { return :on_latest }
  if not is_safe_since(state, sample.font, sample.revision) { return :compare_first }

  before = state.revision(sample.font, sample.revision).spacing
  after = state.revision(sample.font, latest).spacing
  var cleared = BitSet()
  if gains_glyph(sample.layout.text, before, after, edit cleared) { return :compare_first }
  :layout_stays
}

pub fn for_document(state: State, document: Document) -> UpdateStatus {
  claim if succeeds {
    (result is :on_latest)
      == every font, adopted in document.fonts { adopted == state.revisions.count_in(:under(font)) }
  }

  claim if succeeds and result is not :on_latest {
    (result is :layout_stays)
      == ((every font, adopted in document.fonts { are_safe_after(state, font, adopted) })
        and every block in document.layout.blocks {
          document.layout.styles.get(block.style) is some(style)
            and document.fonts.get(style.font) is some(adopted)
            and not is_affected(state, style.font, adopted, block.text)
        })
  }

  Document { fonts, layout, .. } = document
  if fonts.all((font, adopted) => adopted == state.latest_number(font)) { return :on_latest }
  if not fonts.all((font, adopted) => is_safe_since(state, font, adopted)) { return :compare_first }

  updates = font_updates(state, document, latest_revisions(state, document))
  var cleared_by_font = Map<Text, BitSet>()
  for at, block in layout.blocks {
    invariant every font, cleared in cleared_by_font {
      updates.get(font) is some(update) and has_none_added(cleared, update.before, update.after)
    }

    invariant every i in 0..at {
      layout.styles.get(layout.blocks[i].style) is some(style)
        and fonts.get(style.font) is some(adopted)
        and not is_affected(state, style.font, adopted, layout.blocks[i].text)
    }

    font = layout.styles[block.style].font
    FontUpdate { before, after, .. } = updates[font]
    prove fonts.get(font) is some(adopted)
      and is_affected(state, font, adopted, block.text)
        == uses_added(paragraphs_of(block.text), before, after)
    edit cleared = cleared_by_font.get_or_insert(font, BitSet())
    if gains_glyph(block.text, before, after, edit cleared) { return :compare_first }
  }

  :layout_stays
}

pub spec fn are_safe_after(state: State, font: Str, adopted: Int) -> Bool {
  every number: Int {
    if number > adopted and state.revisions.row((font, number)) is some(revision) {
      revision.label is :layout_safe
    }
  }
}

spec fn is_added(character: Char, before: Spacing, after: Spacing) -> Bool {
  not before.widths.has(:character(character)) and after.widths.has(:character(character))
}

spec fn has_none_added(characters: BitSet, before: Spacing, after: Spacing) -> Bool {
  every character: Char {
    not (characters.has(Int(character)) and is_added(character, before, after))
  }
}

spec fn uses_added(paragraphs: [Str], before: Spacing, after: Spacing) -> Bool {
  any paragraph in paragraphs {
    any character in paragraph.char_list() { is_added(character, before, after) }
  }
}

pub spec fn is_affected(state: State, font: Str, adopted: Int, text: Str) -> Bool {
  state.revisions.row((font, adopted)) is some(before)
    and state.revisions.row((font, state.revisions.count_under(font))) is some(after)
    and uses_added(paragraphs_of(text), before.spacing, after.spacing)
}

// Whether every revision after the adopted one is labeled layout-safe.
fn is_safe_since(state: State, font: Str, adopted: Int) -> Bool {
  claim result == are_safe_after(state, font, adopted)

  for row in state.revisions.all().under(font).after((font, adopted)) {
    if row.read(revision => revision.label) is not :layout_safe {
      spec number = row.key().1
      prove row.key() == (font, number) and number > adopted
      prove state.revisions.row((font, number)) is some(it) and it.label is not :layout_safe
      return false
    }
  }

  true
}

// Whether the update adds one of this text's characters. No label speaks for such text: a real
// width replaces the guessed one, and lines can move. `cleared` gathers the characters that the
// update doesn't add, so that each is looked up only once.
fn gains_glyph(text: Str, before: Spacing, after: Spacing, edit cleared: BitSet) -> Bool {
  proved require has_none_added(cleared, before, after)
  claim has_none_added(cleared, before, after)
  claim result == uses_added(paragraphs_of(text), before, after)

  for paragraph in paragraphs_of(text) {
    for character in paragraph.chars {
      if cleared.has(Int(character)) { continue }
      glyph = Glyph.character(character)
      if not before.widths.has(glyph) and after.widths.has(glyph) { return true }
      cleared.add(Int(character))
    }
  }

  false
}
