// Leaving, and being removed by the foundry. Both end in `close_account`, which says who may remove
// which account.
import error
import server/account
import server/http { Request, Response, SignedIn, Staff }
import server/members { Members }
import server/saved_state { Tx }
import server/verbs { Verbs }
import ./foundry_accounts { may_remove_foundry }
import ./roles
import ./state { database, State }

pub fn add_routes(edit router: http.Router<Text>) {
  router.write("DELETE /accounts/:name", remove)

  // This may hash a password, so it gets a longer time limit.
  router.with(members.slow, group => group.write("DELETE /me", leave))

  members.on_removed(edit router, database, State.remove_member)
}

// Ten minutes after logging in, a member has to send their password to do this.
fn leave(caller: SignedIn<Text>, request: Request) -> Response {
  // The last foundry account is refused first, since no password would help it.
  check_may_leave(database.members(), caller.id)
  password = account.password_if_sent(request)
  members.confirm_caller(request, caller, password, database, grace: 600s)
  database.write(request, caller, (state, tx) => {
    check_may_leave(tx.members, tx.user_id)  // The other foundry account may have left since.
    close_account(state, edit tx, tx.user_id, members.as_self())
    http.empty(204)
  })
}

fn check_may_leave(accounts: Members, id: Str) {
  leaver = accounts.get(id) else return
  if leaver.role < roles.foundry { return }
  if not accounts.list().items.any(it => it.id != id and it.role >= roles.foundry) {
    fail error.conflict("The foundry's last account can't be deleted.", code: "last_foundry")
  }
}

fn remove(caller: Staff<Text>, request: Request, name: Str) -> Response {
  // The permission below would allow these too, on any account.
  claim never uses members.set_role
  claim never uses members.set_password
  claim never uses members.set_name
  claim never uses members.end_sessions

  database.write(request, caller, (state, tx) => {
    // This tests the change's role and not the caller's, since `close_account` requires that one.
    if tx.role < roles.foundry { fail error.forbidden() }

    // `by_name` doesn't find a name that looks like an email address, which anyone can choose.
    member = error.found(tx.members.any_by_name(name))
    if member.role >= roles.foundry
        and not may_remove_foundry(state, tx.members, tx.user_id, member.id) {
      fail error.forbidden()
    }

    // `as_staff` wouldn't cover another foundry account, since they all have the same role.
    close_account(state, edit tx, member.id, members.allowed_by_app())
    http.empty(204)
  })
}

// `State.remove_member` deletes what they saved afterward, so the reply can't depend on that.
fn close_account(state: State, edit tx: Tx, id: Str, permission: members.Permission) {
  // Only the foundry removes someone else's account, and one of its own is always left.
  proved require id == tx.user_id or tx.role >= roles.foundry
  proved require leaves_a_foundry(tx.members, id)

  // So a thief who has a foundry account can't remove the one that's added to shut them out.
  proved require id == tx.user_id
    or not is_foundry(tx.members, id)
    or came_before(state, tx.members, id, tx.user_id)

  tx.allow_when_full()
  members.remove_account(edit tx, id, permission, database)
}

spec fn is_foundry(accounts: Members, id: Str) -> Bool {
  accounts.get(id) is some(member) and member.role >= roles.foundry
}

// Accounts from before the numbering go by the library's list.
spec fn came_before(state: State, accounts: Members, earlier: Str, later: Str) -> Bool {
  if state.foundry_number(earlier) != state.foundry_number(later) {
    return state.foundry_number(earlier) < state.foundry_number(later)
  }

  all = accounts.list().items
  any at in 0..all.size {
    all[at].id == later and any i in 0..at { all[i].id == earlier }
  }
}

// Whether there's another foundry account, if this is one.
spec fn leaves_a_foundry(accounts: Members, id: Str) -> Bool {
  if is_foundry(accounts, id) {
    any other in accounts.list().items { other.id != id and other.role >= roles.foundry }
  } else {
    true
  }
}
