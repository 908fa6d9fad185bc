// The ranks that server/members stores with each account. A higher one includes those below it.
//
// `http.Staff` lets designers in too, so a route that's only for the foundry checks further:
// - A read takes `HasRole`. The library then refuses others before it reads their query.
// - Releasing and setting a role test `caller.role` first, so that they start no work for a
//   designer. Setting a role also needs its `Staff` for `members.as_staff`, and `HasRole` has none.
// - `State.rules` and removing an account test `tx.role`, the role that the change is made with.
//   The rules have no caller to ask, and `close_account`'s requirements are proved of that role.

pub const customer = 0
pub const designer = 1
pub const foundry = 2

pub fn name_of(role: Int) -> Str {
  if role >= foundry { "foundry" } else if role >= designer { "designer" } else { "customer" }
}
