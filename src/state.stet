// The stored data, and the rules that every change to it follows.
import error
import server/private_rows { Private }
import server/saved_state { Tx }
import server/store
import ./document_layouts { DocumentLayout }
import ./layouts { Layout }
import ./reviews { Label, change_count, is_true_label }
import ./roles
import ./spacing { Spacing, UnitsPerEm }

const quota = 200  // of samples and documents together
const max_document_fonts = 8

pub type Name = Text where 1 <= it.char_count() <= 100
pub type Summary = Text where it.size <= 10_000

// All of a font's revisions share its em, so a font unit means the same in each.
pub data Font { name: Name, units_per_em: UnitsPerEm }

// `version` counts the draft's edits. `base` is the revision that it updates, or 0 for a new font.
pub data Draft { version: Int, base: Int, summary: Summary, spacing: Frozen<Spacing> }

// `label` and `note_count` compare it with the revision before.
pub data Revision {
  spacing: Frozen<Spacing>,
  label: Label,
  note_count: Int,
  summary: Summary,
  released_at: Moment,
}

// The foundry's own sample, which all staff share.
pub data Specimen { name: Name, layout: Layout }

// A customer's saved layout, and the revision that they've adopted for it.
pub data Sample { name: Name, font: Text, revision: Int, layout: Layout }

// A revision's number for each of some fonts, by the font's id.
pub type FontRevisions = Map<Text, Int> where 1 <= it.size <= max_document_fonts

// The same as a sample, but in several fonts and styles.
pub data Document { name: Name, fonts: FontRevisions, layout: DocumentLayout }
  where layout.uses_only(fonts)

pub type State {
  pub fonts: store.Table<Text, Font> = store.Table(),
  pub drafts: store.Table<(Text, Text), Draft> = store.Table(),  // by font and id
  pub revisions: store.Table<(Text, Int), Revision> = store.Table(),  // by font and number, from 1
  pub specimens: store.Table<(Text, Text), Specimen> = store.Table(),  // by font and id
  pub samples: store.Table<(Text, Text), Private<Sample>> = store.Table(),  // by customer and id
  pub documents: store.Table<(Text, Text), Private<Document>> = store.Table(),  // likewise

  // Counts the foundry accounts from 1 as they're added, by id. The library's own order of accounts
  // goes by the clock, which can be set back.
  pub foundry_numbers: store.Table<Text, Int> = store.Table(),
}

pub State is store.Tables

pub const database = saved_state.Database<State>.new()

pub fn State.font(self, id: Str) -> Font { error.found(@fonts.get(id)) }

pub fn State.draft(self, font: Str, id: Str) -> Draft { error.found(@drafts.get((font, id))) }

// Returns the draft, as long as nobody has edited it since the caller saw this version.
pub fn State.draft_at(self, font: Str, id: Str, version: Int) -> Draft {
  draft = @draft(font, id)
  if draft.version != version {
    fail error.conflict("The draft is now at version {draft.version}.", code: "draft_changed")
  }

  draft
}

pub fn State.revision(self, font: Str, number: Int) -> Revision {
  error.found(@revisions.get((font, number)))
}

pub fn State.check_released(self, fonts: FontRevisions) {
  for font, number in fonts { _ = @revision(font, number) }
}

// Returns 0 if the font has no revision yet.
pub fn State.latest_number(self, font: Str) -> Int { @revisions.count_under(font) }

// A draft that was made from an older revision would silently undo the ones since.
pub fn State.check_base(self, font: Str, base: Int) {
  latest = @latest_number(font)
  if base != latest {
    fail error.conflict(
      "The draft's base has to be {latest}, the latest revision.",
      code: "wrong_base",
    )
  }
}

// The spacing that this draft would replace.
pub fn State.base_of(self, font: Str, draft: Draft) -> Frozen<Spacing>? {
  @revisions.get((font, draft.base))?.spacing
}

// Returns 0 for an account that was added before they were numbered.
pub fn State.foundry_number(self, id: Str) -> Int { @foundry_numbers.get(id) else 0 }

// What's true of the stored fonts on a new server, and after every change.
pub spec fn State.is_valid(self) -> Bool {
  has_no_gaps(@revisions)
    and has_true_labels(@revisions)
    and (every font: Text, number: Int {
      if @revisions.row((font, number)) is some(it) { it.spacing.names_only_its_glyphs() }
    })
    and every font: Text, id: Text {
      if @drafts.row((font, id)) is some(it) { it.spacing.names_only_its_glyphs() }
    }
}

pub spec fn has_no_gaps(revisions: store.Table<(Text, Int), Revision>) -> Bool {
  every font: Text, number: Int {
    (revisions.row((font, number)) is not none) == (1 <= number <= revisions.count_in(:under(font)))
  }
}

pub spec fn has_true_labels(revisions: store.Table<(Text, Int), Revision>) -> Bool {
  every font: Text, number: Int {
    if revisions.row((font, number)) is some(it) {
      is_true_label(it.label, revisions.row((font, number - 1))?.spacing, it.spacing)
    }
  }
}

pub proof fn new_state_is_valid() { claim State {}.is_valid() }

// Deletes a removed member's samples and documents. The library calls it as that member.
pub fn State.remove_member(edit self, edit tx: Tx, _member_id: Str) {
  // A new table won't compile until it's listed here.
  State {
    fonts: _,
    drafts: _,
    revisions: _,
    specimens: _,
    samples: _,
    documents: _,
    foundry_numbers: _,
  } = self

  _ = @samples.remove_range(:under(tx.user_id))
  _ = @documents.remove_range(:under(tx.user_id))
}

pub State is saved_state.Stored {
  keeps_members = true

  // This runs after every change, whichever route made it. If a rule is broken, nothing is saved.
  fn rules(before: State, after: State, edit tx: Tx) {
    // A new table won't compile until it's listed here.
    State { fonts, drafts, revisions, specimens, samples, documents, foundry_numbers } = after

    is_staff = tx.role >= roles.designer
    tx.guard_rule("only staff add fonts", fonts.all_changes(before.fonts, (_, _, _) => is_staff))

    kept_fonts = tx.keeps_rule("a font never changes", fonts.all_old_rows(before.fonts, _ => false))
    proved require kept_fonts

    tx.guard_rule(
      "only staff edit drafts",
      drafts.all_changes(before.drafts, (_, _, _) => is_staff),
    )

    tx.guard_rule(
      "only staff edit specimens",
      specimens.all_changes(before.specimens, (_, _, _) => is_staff),
    )

    // So a version names exactly one spacing.
    counts_edits = drafts.all_changes(before.drafts, (_, old_draft, new_draft) => {
      match (old_draft, new_draft) {
        (some(was), some(now)) => now == was or now.version == was.version + 1
        else => true
      }
    })

    kept_versions = tx.keeps_rule("each edit gives a draft a new version", counts_edits)
    proved require kept_versions

    is_foundry = tx.role >= roles.foundry
    tx.guard_rule(
      "only the foundry releases",
      revisions.all_changes(before.revisions, (_, _, _) => is_foundry),
    )

    in_order = revisions.all_changes(
      before.revisions,
      ((font, number), _, _) => number == before.latest_number(font) + 1,
    )
    kept_order = tx.keeps_rule("revisions are numbered in order", in_order)
    proved require kept_order

    is_final = revisions.all_old_rows(before.revisions, _ => false)
    kept_revisions = tx.keeps_rule("a revision never changes", is_final)
    proved require kept_revisions

    only_own = samples.all_changes(before.samples, ((owner, _), _, _) => owner == tx.user_id)
    kept_own = tx.keeps_rule("a customer changes only their own samples", only_own)
    proved require kept_own

    // A sample's owner decides who can read it.
    true_owner = samples.all_new_values(before.samples, row => row.owner, id => id == tx.user_id)
    kept_owner = tx.keeps_rule("a sample belongs to the customer who wrote it", true_owner)
    proved require kept_owner

    kept_own_documents = tx.keeps_rule(
      "a customer changes only their own documents",
      documents.all_changes(before.documents, ((owner, _), _, _) => owner == tx.user_id),
    )
    proved require kept_own_documents

    kept_document_owner = tx.keeps_rule(
      "a document belongs to the customer who wrote it",
      documents.all_new_values(before.documents, row => row.owner, id => id == tx.user_id),
    )
    proved require kept_document_owner

    tx.guard_rule(
      "a customer has at most 200 samples and documents",
      samples.count_under(tx.user_id) + documents.count_under(tx.user_id) <= quota,
      message: "You have too many samples and documents.",
    )

    next_number = before.foundry_numbers.size() + 1
    tx.guard_rule(
      "a foundry account takes the next number, and keeps it",
      foundry_numbers.all_changes(before.foundry_numbers, (id, was, now) => {
        is_foundry and id == tx.user_id and was is none and now == next_number
      }),
    )

    // Every revision's label and count of notes are true of it and the one before. This is too slow
    // to test here.
    if not tx.skips_proof {
      proved require every font: Text, number: Int {
        if revisions.row((font, number)) is some(revision)
            and before.revisions.row((font, number)) is none {
          earlier = before.revisions.row((font, number - 1))?.spacing
          is_true_label(revision.label, earlier, revision.spacing)
            and revision.note_count == change_count(earlier, revision.spacing)
        }
      }

      proved require if before.is_valid() { after.is_valid() }
    }
  }
}
