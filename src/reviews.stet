// The compatibility label that an update earns.
import json { Json }
import ./changes { all_notes }
import ./glyphs { Glyph }
import ./notes { Note, Notes, Window, keeps_spacing }
import ./spacing { Spacing }

// A font's first revision has nothing to be compatible with.
pub type Label = first | layout_safe | may_move_text
pub Label is Json

pub spec fn is_true_label(label: Label, before: Frozen<Spacing>?, after: Spacing) -> Bool {
  match before {
    none => label is :first
    some(earlier) => label
      == if keeps_spacing(earlier, after) { Label.layout_safe } else { Label.may_move_text }
  }
}

// The number of real changes in an update. A font's first revision has none.
pub spec fn change_count(before: Frozen<Spacing>?, after: Spacing) -> Int {
  earlier = before else return 0
  all_notes(earlier, after).size
}

// The notes on an update. It holds the spacings that were compared, so its label can't be put on
// others.
pub type Review {
  pub readonly before: Frozen<Spacing>?,
  pub readonly after: Frozen<Spacing>,
  pub readonly label: Label,
  pub readonly notes: Notes,
}
  claim is_true_label(@label, @before, @after)
  claim @notes.total == change_count(@before, @after)

pub fn Review.new(
  take before: Frozen<Spacing>?,
  take after: Frozen<Spacing>,
  window: Window,
) -> Review {
  claim identical(result.before, before) and identical(result.after, after)
  claim if before is some(earlier) {
    result.notes.is_page_of(all_notes(earlier, after), window)
  } else {
    result.notes.items.is_empty()
  }

  earlier = before else return Review { before, after, label: :first, notes: Notes {} }
  found = notes.between(earlier, after, window)
  label: Label = if found.total == 0 { :layout_safe } else { :may_move_text }
  Review { before, after, label, notes: found }
}

pub spec fn lists_added(listed: [Glyph], before: Frozen<Spacing>?, after: Spacing) -> Bool {
  every glyph: Glyph {
    listed.has(glyph) == (after.widths.has(glyph) and before?.widths.get(glyph) is none)
  }
}

pub fn Review.added_glyphs(self) -> List<Glyph> {
  claim lists_added(result, @before, @after)

  @after.widths.keys().filter(glyph => not (@before is some(earlier) and earlier.widths.has(glyph)))
}

// Whether this is a review of that update.
pub fn Review.is_of(self, before: Frozen<Spacing>?, after: Frozen<Spacing>) -> Bool {
  claim if result { is_true_label(@label, before, @after) }
  claim if result { @notes.total == change_count(before, @after) }

  if @before != before or @after != after { return false }
  if @before is some(reviewed) and before is some(same) {
    proof notes.order_is_ignored(reviewed, same, @after)
    proof changes.count_ignores_order(reviewed, same, @after)
  }

  true
}
