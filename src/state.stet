// The stored data, and the rules that every change to it follows.
import server/saved_state { Tx }
import server/store
import ./roles
import ./spacing { UnitsPerEm }

pub type Name = Text where 1 <= it.char_count() <= 100

// All of a font's revisions share its em, so a font unit means the same in each.
pub data Font { name: Name, units_per_em: UnitsPerEm }

pub type State { pub fonts: store.Table<Text, Font> = store.Table() }
pub State is store.Tables

pub const database = saved_state.Database<State>.new()

pub State is saved_state.Stored {
  keeps_members = true

  // This runs after every change, whichever route made it. If a rule is broken, nothing is saved.
  fn rules(before: State, after: State, edit tx: Tx) {
    State { fonts } = after  // A new table won't compile until it's listed here.

    is_staff = tx.role >= roles.designer
    tx.guard_rule("only staff add fonts", fonts.all_changes(before.fonts, (_, _, _) => is_staff))

    kept_fonts = tx.keeps_rule("a font never changes", fonts.all_old_rows(before.fonts, _ => false))
    proved require kept_fonts
  }
}
