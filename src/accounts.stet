// The foundry's list of accounts, and its say over who is a designer.
import error
import json { Json }
import server/http { Request, Response, Staff }
import server/members
import server/verbs { HasRole, Verbs }
import ./paging { ListPage, Wanted }
import ./roles
import ./state { database }

pub fn add_routes(edit router: http.Router<Text>) {
  router.read("GET /accounts", list)
  router.write("PUT /designers/:name", appoint_designer)
  router.write("DELETE /designers/:name", dismiss_designer)
}

data AccountView is Json { name: Text, role: Text }

// With `HasRole`, anyone else gets 403 even if their query is invalid.
fn list(_: HasRole<Text, roles.foundry>, wanted: Wanted) -> ListPage<AccountView> {
  page = database.members().list(wanted.from, wanted.limit)
  items = page.items.map(it => AccountView { name: it.name, role: roles.name_of(it.role) })
  ListPage { items, next: page.next }
}

fn appoint_designer(caller: Staff<Text>, request: Request, name: Str) -> Response {
  set_role(caller, request, name, roles.designer)
}

fn dismiss_designer(caller: Staff<Text>, request: Request, name: Str) -> Response {
  set_role(caller, request, name, roles.customer)
}

fn set_role(caller: Staff<Text>, request: Request, name: Str, role: Int) -> Response {
  // `as_staff` alone would let a designer appoint another.
  if caller.role < roles.foundry { fail error.forbidden() }
  database.write(request, caller, (_, tx) => {
    member = error.found(tx.members.by_name(name))
    members.set_role(edit tx, member.id, role, members.as_staff(caller), database)
    http.empty(204)
  })
}
