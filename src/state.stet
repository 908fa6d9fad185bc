// The stored data, and the rules that every change to it follows.
import error
import server/saved_state { Tx }
import server/store
import ./roles
import ./spacing { Spacing, UnitsPerEm }

pub type Name = Text where 1 <= it.char_count() <= 100
pub type Summary = Text where it.size <= 10_000

// All of a font's revisions share its em, so a font unit means the same in each.
pub data Font { name: Name, units_per_em: UnitsPerEm }

// `version` counts the draft's edits.
pub data Draft { version: Int, summary: Summary, spacing: Frozen<Spacing> }

pub type State {
  pub fonts: store.Table<Text, Font> = store.Table(),
  pub drafts: store.Table<(Text, Text), Draft> = store.Table(),  // by font and id
}

pub State is store.Tables

pub const database = saved_state.Database<State>.new()

pub fn State.font(self, id: Str) -> Font { error.found(@fonts.get(id)) }

pub fn State.draft(self, font: Str, id: Str) -> Draft { error.found(@drafts.get((font, id))) }

// Returns the draft, as long as nobody has edited it since the caller saw this version.
pub fn State.draft_at(self, font: Str, id: Str, version: Int) -> Draft {
  draft = @draft(font, id)
  if draft.version != version {
    fail error.conflict("The draft is now at version {draft.version}.", code: "draft_changed")
  }

  draft
}

pub State is saved_state.Stored {
  keeps_members = true

  // This runs after every change, whichever route made it. If a rule is broken, nothing is saved.
  fn rules(before: State, after: State, edit tx: Tx) {
    State { fonts, drafts } = after  // A new table won't compile until it's listed here.

    is_staff = tx.role >= roles.designer
    tx.guard_rule("only staff add fonts", fonts.all_changes(before.fonts, (_, _, _) => is_staff))

    kept_fonts = tx.keeps_rule("a font never changes", fonts.all_old_rows(before.fonts, _ => false))
    proved require kept_fonts

    tx.guard_rule(
      "only staff edit drafts",
      drafts.all_changes(before.drafts, (_, _, _) => is_staff),
    )

    // So a version names exactly one spacing.
    counts_edits = drafts.all_changes(before.drafts, (_, old_draft, new_draft) => {
      match (old_draft, new_draft) {
        (some(was), some(now)) => now == was or now.version == was.version + 1
        else => true
      }
    })

    kept_versions = tx.keeps_rule("each edit gives a draft a new version", counts_edits)
    proved require kept_versions
  }
}
