import server/saved_state { Tx }

// Returns the new account's id.
fn add_foundry(edit tx: Tx, name: Str) -> Text {
  id = members.add_account(edit tx, name, members.no_password(), database).id
  members.set_role(edit tx, id, roles.foundry, members.allowed_by_app(), database)
  id
}

test "foundry accounts from before the numbering come first, in the order that they're listed" {
  var state = State {}, tx = saved_state.fake_tx("", Moment.epoch(), roles.foundry)
  for name in ["foundry", "second", "third"] { _ = add_foundry(edit tx, name) }
  listed = tx.members.list().items.map(it => it.id)
  state.foundry_numbers.insert(listed[0], 1)

  oldest_first = [listed[1], listed[2], listed[0]]
  for own_at, remover in oldest_first {
    for at, id in oldest_first {
      expect may_remove_foundry(state, tx.members, remover, id) == (at < own_at)
    }
  }
}
