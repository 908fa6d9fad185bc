// Adding the foundry's own accounts, and the order that decides which of them may remove which.
import server/members { Members }
import ./roles
import ./state { database, State }

// Adds the account that the settings name, unless that's been done before. It takes the next number
// in the same change.
pub fn add_from_env() {
  members.add_admin_from_env_with(
    "FOUNDRY_NAME",
    "FOUNDRY_PASSWORD",
    database,
    role: roles.foundry,
    (draft, added) => {
      draft.state.foundry_numbers.insert(added.id, draft.state.foundry_numbers.size() + 1)
    },
  )
}

// Whether `remover` is a foundry account that was added after the one with this id.
pub fn may_remove_foundry(state: State, accounts: Members, remover: Str, id: Str) -> Bool {
  all = accounts.list().items
  own_at = all.find_where(it => it.id == remover and it.role >= roles.foundry) else return false
  at = all.find_where(it => it.id == id) else return false
  (own_number, number) = (state.foundry_number(remover), state.foundry_number(id))

  // Only accounts from before the numbering share a number, which is 0. They go by the library's
  // list, which is in the order that the clock gave.
  if number == own_number { remover != id and at < own_at } else { number < own_number }
}
