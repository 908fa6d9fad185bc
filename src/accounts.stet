// Signing up, logging in and leaving, and the foundry's say over who has an account and what role.
import error
import json { Json }
import settings
import server/account
import server/http { Anyone, NoLimit, Request, Response, SignedIn, Staff }
import server/members { Members }
import server/saved_state { Tx }
import server/verbs { HasRole, Verbs }
import ./join_code { JoinCode }
import ./paging { ListPage, Wanted }
import ./roles
import ./state { database, State }

pub fn add_routes(edit router: http.Router<Text>) {
  router.write("POST /logout", log_out)
  router.read("GET /accounts", list)
  router.write("DELETE /accounts/:name", remove)
  router.write("PUT /designers/:name", appoint_designer)
  router.write("DELETE /designers/:name", dismiss_designer)

  // These hash a password, so they get a longer time limit.
  router.with(members.slow, group => {
    group.write("POST /join", join)
    group.write("POST /login", log_in)
    group.write("DELETE /me", leave)
  })

  members.on_removed(edit router, database, State.remove_member)
}

// Adds the account that the settings name, unless that's been done before.
pub fn add_foundry_from_env() {
  members.add_admin_from_env_with(
    "FOUNDRY_NAME",
    "FOUNDRY_PASSWORD",
    database,
    role: roles.foundry,
    (draft, added) => {
      draft.state.foundry_numbers.insert(added.id, draft.state.foundry_numbers.size() + 1)
    },
  )
}

// server/members limits the rate of sign-ups and logins itself.
fn join(_: Anyone<NoLimit>, request: Request) -> Response {
  // The code comes first, so that a stranger can't learn which names are taken. One that can't be
  // read counts as missing.
  sent = account.text_if_sent(request, "code") catch _ { none }
  if not settings.Given<JoinCode>.get().admits(sent) {
    fail error.forbidden("Joining takes the foundry's join code.", code: "bad_join_code")
  }

  members.sign_up_by_name(request, database)
}

fn log_in(_: Anyone<NoLimit>, request: Request) -> Response {
  members.log_in_by_name(request, database)
}

fn log_out(caller: SignedIn<Text>, request: Request) -> Response {
  members.log_out(request, caller, database)
}

// Ten minutes after logging in, a member has to send their password to do this.
fn leave(caller: SignedIn<Text>, request: Request) -> Response {
  // The last foundry account is refused first, since no password would help it.
  check_may_leave(database.members(), caller.id)
  password = account.password_if_sent(request)
  members.confirm_caller(request, caller, password, database, grace: 600s)
  database.write(request, caller, (state, tx) => {
    check_may_leave(tx.members, tx.user_id)  // The other foundry account may have left since.
    close_account(state, edit tx, tx.user_id, members.as_self())
    http.empty(204)
  })
}

fn check_may_leave(accounts: Members, id: Str) {
  is_foundry = accounts.get(id) is some(leaver) and leaver.role >= roles.foundry
  if is_foundry and not accounts.list().items.any(it => it.id != id and it.role >= roles.foundry) {
    fail error.conflict("The foundry's last account can't be deleted.", code: "last_foundry")
  }
}

data AccountView is Json { name: Text, role: Text }

fn list(_: HasRole<Text, roles.foundry>, wanted: Wanted) -> ListPage<AccountView> {
  page = database.members().list(wanted.from, wanted.limit)
  items = page.items.map(it => AccountView { name: it.name, role: roles.name_of(it.role) })
  ListPage { items, next: page.next }
}

fn remove(caller: Staff<Text>, request: Request, name: Str) -> Response {
  // The permission below would allow these too, on any account.
  claim never uses members.set_role
  claim never uses members.set_password
  claim never uses members.set_name
  claim never uses members.end_sessions

  database.write(request, caller, (state, tx) => {
    if tx.role < roles.foundry { fail error.forbidden() }

    // `by_name` doesn't find a name that looks like an email address, which anyone can choose.
    member = error.found(tx.members.any_by_name(name))
    if member.role >= roles.foundry
        and not may_remove_foundry(state, tx.members, tx.user_id, member.id) {
      fail error.forbidden()
    }

    // `as_staff` wouldn't cover another foundry account, since they all have the same role.
    close_account(state, edit tx, member.id, members.allowed_by_app())
    http.empty(204)
  })
}

fn may_remove_foundry(state: State, accounts: Members, remover: Str, id: Str) -> Bool {
  all = accounts.list().items
  own_at = all.find_where(it => it.id == remover and it.role >= roles.foundry) else return false
  at = all.find_where(it => it.id == id) else return false
  remover != id and (state.foundry_number(id), at) < (state.foundry_number(remover), own_at)
}

// `State.remove_member` deletes what they saved afterward, so the reply can't depend on that.
fn close_account(state: State, edit tx: Tx, id: Str, permission: members.Permission) {
  // Only the foundry removes someone else's account, and one of its own is always left.
  proved require id == tx.user_id or tx.role >= roles.foundry
  proved require leaves_a_foundry(tx.members, id)

  // So a thief who has a foundry account can't remove the one that's added to shut them out.
  proved require id == tx.user_id
    or not is_foundry(tx.members, id)
    or came_before(state, tx.members, id, tx.user_id)

  tx.allow_when_full()
  members.remove_account(edit tx, id, permission, database)
}

spec fn is_foundry(accounts: Members, id: Str) -> Bool {
  accounts.get(id) is some(member) and member.role >= roles.foundry
}

// Accounts from before the numbering go by the library's list.
spec fn came_before(state: State, accounts: Members, earlier: Str, later: Str) -> Bool {
  if state.foundry_number(earlier) != state.foundry_number(later) {
    return state.foundry_number(earlier) < state.foundry_number(later)
  }

  all = accounts.list().items
  any at in 0..all.size {
    all[at].id == later and any i in 0..at { all[i].id == earlier }
  }
}

// Whether there's another foundry account, if this is one.
spec fn leaves_a_foundry(accounts: Members, id: Str) -> Bool {
  if is_foundry(accounts, id) {
    any other in accounts.list().items { other.id != id and other.role >= roles.foundry }
  } else {
    true
  }
}

fn appoint_designer(caller: Staff<Text>, request: Request, name: Str) -> Response {
  set_role(caller, request, name, roles.designer)
}

fn dismiss_designer(caller: Staff<Text>, request: Request, name: Str) -> Response {
  set_role(caller, request, name, roles.customer)
}

fn set_role(caller: Staff<Text>, request: Request, name: Str, role: Int) -> Response {
  if caller.role < roles.foundry { fail error.forbidden() }
  database.write(request, caller, (_, tx) => {
    member = error.found(tx.members.by_name(name))
    members.set_role(edit tx, member.id, role, members.as_staff(caller), database)
    http.empty(204)
  })
}
