// Proves that `update` never misleads a customer. Nothing calls this code.
import ./differences { keeps_glyphs }
import ./document_comparisons { is_safe_for }
import ./document_revisions { font_updates, latest_revisions }
import ./documents
import ./notes { keeps_spacing, keeps_substitutions }
import ./paragraphs { paragraphs_of }
import ./sample_revisions
import ./samples
import ./shaping { label_speaks_for, safe_update_moves_nothing }
import ./spacing { Spacing }
import ./state { Document, Sample, State }
import ./update_status { are_safe_after, is_affected }

spec fn has_later(state: State, font: Str, adopted: Int) -> Bool {
  any number: Int {
    number > adopted and state.revisions.row((font, number)) is not none
  }
}

// All that's known of a later state, since `State.rules` lets no font or revision change.
spec fn is_kept_in(state: State, later: State) -> Bool {
  (every font: Text {
    if state.fonts.row(font) is some(it) { later.fonts.row(font) == it }
  })
    and every font: Text, number: Int {
      if state.revisions.row((font, number)) is some(it) {
        identical(later.revisions.row((font, number)), some(it))
      }
    }
}

// `none` means that there's nothing to adopt. `layout_stays` means that adopting the revision that
// the same reply names moves no glyph, whatever has been released since.
pub fn is_true_of_sample(state: State, later: State, id: Str, sample: Sample) -> ProofOnly<Bool> {
  proved require state.is_valid() and is_kept_in(state, later)
  claim if succeeds { result }

  reply = samples.view_with_update(state, id, sample)
  update = reply.update else return proof_only(false)
  named = reply.latest_revision else return proof_only(false)
  _ = state.revision(sample.font, sample.revision)
  verdict = sample_revisions.compare(later, sample, named).verdict
  proof latest_is_last(state, sample.font, sample.revision)
  proof text_stays(state, sample.font, sample.revision, sample.layout.text)
  proof_only(
    named == state.latest_number(sample.font)
      and (update is :on_latest) == not has_later(state, sample.font, sample.revision)
      and (if update is :layout_stays { verdict is :unchanged })
  )
}

pub fn is_true_of_document(
  state: State,
  later: State,
  id: Str,
  document: Document,
) -> ProofOnly<Bool> {
  proved require state.is_valid() and is_kept_in(state, later)
  claim if succeeds { result }

  reply = documents.view_with_update(state, id, document)
  update = reply.update else return proof_only(false)
  named = reply.latest_revisions else return proof_only(false)
  fonts = font_updates(state, document, named)
  prove every font, adopted in document.fonts {
    has_later(state, font, adopted) == (adopted != state.revisions.count_in(:under(font)))
  } by {
    prove fonts.has(font)
    latest_is_last(state, font, adopted)
  }

  prove (update is :on_latest)
    == every font, adopted in document.fonts { not has_later(state, font, adopted) }

  paragraphs = document.layout.paragraphs()
  prove every paragraph in paragraphs {
    if update is :layout_stays { is_safe_for(paragraph, fonts) }
  } by {
    spec font = paragraph.style.font
    prove fonts.has(font) and document.fonts.has(font)
    prove every block in document.layout.blocks {
      if document.layout.styles.get(block.style) == paragraph.style
          and paragraphs_of(block.text).has(paragraph.text) {
        is_safe_for(paragraph, fonts)
      }
    } by {
      text_stays(state, font, document.fonts[font], block.text)
    }
  }

  later_fonts = font_updates(later, document, named)
  prove every paragraph in paragraphs {
    if update is :layout_stays { is_safe_for(paragraph, later_fonts) }
  } by {
    spec font = paragraph.style.font
    prove fonts.has(font) and later_fonts.has(font)
    prove identical(later_fonts[font].before, fonts[font].before)
    prove identical(later_fonts[font].after, fonts[font].after)
  }

  verdict = document_revisions.compare(later, document, named).verdict
  proof_only(
    named == latest_revisions(state, document)
      and (update is :on_latest)
        == (every font, adopted in document.fonts { not has_later(state, font, adopted) })
      and (if update is :layout_stays { verdict is :unchanged })
  )
}

proof fn latest_is_last(state: State, font: Str, adopted: Int) {
  require state.is_valid() and state.revisions.row((font, adopted)) is not none

  spec latest = state.revisions.count_under(font)
  claim has_later(state, font, adopted) == (adopted != latest)

  prove state.revisions.row((font, latest)) is not none
}

proof fn text_stays(state: State, font: Str, adopted: Int, text: Str) {
  require state.is_valid()

  spec latest = state.revisions.count_under(font)
  claim if are_safe_after(state, font, adopted)
      and not is_affected(state, font, adopted, text)
      and state.revisions.row((font, adopted)) is some(before)
      and state.revisions.row((font, latest)) is some(after) {
    keeps_spacing(before.spacing, after.spacing) and every paragraph in paragraphs_of(text) {
      label_speaks_for(paragraph.char_list(), before.spacing, after.spacing)
        and keeps_glyphs(paragraph, before.spacing, after.spacing)
    }
  }

  if are_safe_after(state, font, adopted)
      and not is_affected(state, font, adopted, text)
      and state.revisions.row((font, adopted)) is some(before)
      and state.revisions.row((font, latest)) is some(after) {
    labels_add_up(state, font, adopted, latest)
    prove every paragraph in paragraphs_of(text) {
      keeps_glyphs(paragraph, before.spacing, after.spacing)
    } by {
      safe_update_moves_nothing(before.spacing, after.spacing, paragraph.char_list())
    }
  }
}

// A run of layout-safe revisions is as safe as one.
proof fn labels_add_up(state: State, font: Str, adopted: Int, number: Int) {
  require state.is_valid() and are_safe_after(state, font, adopted)
  require 1 <= adopted <= number <= state.revisions.count_in(:under(font))
  claim state.revisions.row((font, adopted)) is some(before)
    and state.revisions.row((font, number)) is some(after)
    and keeps_spacing(before.spacing, after.spacing)

  if number > adopted
      and state.revisions.row((font, adopted)) is some(first)
      and state.revisions.row((font, number - 1)) is some(middle)
      and state.revisions.row((font, number)) is some(last) {
    labels_add_up(state, font, adopted, number - 1)
    keeping_adds_up(first.spacing, middle.spacing, last.spacing)
  }
}

proof fn keeping_adds_up(first: Spacing, middle: Spacing, last: Spacing) {
  require keeps_spacing(first, middle) and keeps_spacing(middle, last)
  claim keeps_spacing(first, last)

  prove keeps_substitutions(first, last)
}
