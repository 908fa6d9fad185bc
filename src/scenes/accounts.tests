// Roles, the list of accounts, leaving and being removed.
import json
import tasks
import server/scenarios { anonymous, as_user, day, power_loss, start, stored_rows, wait }
import ../examples { ledger_json }
import ../main { with_server }
import ./bodies { font_json, layout_json, sample_json }
import ./steps {
  add_draft, add_sample, can_log_in, is_refusal, join_with, listed, log_in, new_designer,
  released_font, restart_with_foundry, sign_up,
}

test "only the foundry appoints and dismisses designers" with scenarios {
  with_server(() => {
    (foundry, dee, ann) = (log_in("foundry"), new_designer("dee"), sign_up("ann"))
    expect dee.post("/fonts", font_json()).status() == 201
    expect ann.put("/designers/ann", "").status() == 403
    expect dee.put("/designers/ann", "").status() == 403
    expect foundry.put("/designers/nobody", "").status() == 404
    expect foundry.delete("/designers/foundry").status() == 403

    expect foundry.delete("/designers/dee").status() == 204
    expect dee.post("/fonts", font_json()).status() == 403
  })
}

test "a name in a path matches in any case, and one with an @ can't be a designer" with scenarios {
  with_server(() => {
    foundry = log_in("foundry")
    for name in ["dee", "a@b"] { expect join_with(name, none).status() == 200 }
    expect foundry.put("/designers/DEE", "").status() == 204
    expect foundry.get("/accounts").json_at("items.1") == `{"name":"dee","role":"designer"}`

    expect foundry.put("/designers/a@b", "").status() == 404
    expect foundry.delete("/accounts/A@B").status() == 204
    expect listed(foundry, "/accounts", "name") == ["foundry", "dee"]
  })
}

test "only the foundry lists and removes accounts" with scenarios {
  with_server(() => {
    callers = [(sign_up("ann"), 403), (new_designer("dee"), 403), (anonymous(), 401)]
    for (caller, status) in callers {
      for query in ["", "?limit=0"] { expect caller.get("/accounts{query}").status() == status }
      for name in ["ann", "dee", "foundry", "nobody"] {
        expect caller.delete("/accounts/{name}").status() == status
      }
    }

    expect can_log_in("ann") and can_log_in("dee")
  })
}

test "the foundry lists each account once, with nothing but its name and role" with scenarios {
  with_server(() => {
    (font, foundry) = (released_font(), log_in("foundry"))
    (ann, _) = (sign_up("ann"), new_designer("dee"))
    expected: List<Text> = [
      `{"name":"foundry","role":"foundry"}`,
      `{"name":"ann","role":"customer"}`,
      `{"name":"dee","role":"designer"}`,
    ]

    for _ in 0..2 {
      var from = ""
      for item in expected {
        page = foundry.get("/accounts?limit=1&from={from}")
        expect page.json_at("items") == "[{item}]"
        expect (page.json_at("next") == "null") == (item == expected[2])
        if item != expected[2] { from = page.text_at("next") }
      }

      _ = add_sample(ann, font, "oo")
    }

    expect foundry.get("/accounts?limit=0").status() == 400
  })
}

test "removing accounts while reading their list skips no other" with scenarios {
  with_server(() => {
    foundry = log_in("foundry")
    for name in ["ann", "bo", "cy"] { _ = sign_up(name) }
    next = foundry.get("/accounts?limit=2").text_at("next")
    for name in ["ann", "bo"] { expect foundry.delete("/accounts/{name}").status() == 204 }
    expect foundry.get("/accounts?from={next}").json_at("items")
      == `[{"name":"cy","role":"customer"}]`
  })
}

test "an old session needs the password to delete the account" with scenarios {
  with_server(() => {
    ann = sign_up("ann")
    wait(day)
    expect ann.delete("/me").status() == 403
    expect ann.call("DELETE", "/me", `{"password":"ann password"}`).status() == 204
  })
}

test "deleting an account deletes its samples from the disk, and nobody else's" with scenarios {
  with_server(() => {
    (font, ann, bo) = (released_font(), sign_up("ann"), sign_up("bo"))
    for owner in [ann, ann, bo] { _ = add_sample(owner, font, "oo") }
    expect ann.delete("/me").status() == 204
    wait(1m)
    expect stored_rows("samples").size == 1 and bo.get("/samples").int_at("items.size") == 1
  })
}

test "a removed account loses its sessions, samples and name, but not its drafts" with scenarios {
  with_server(() => {
    (font, foundry) = (released_font(), log_in("foundry"))
    (ann, bo, dee) = (sign_up("ann"), sign_up("bo"), new_designer("dee"))
    (anns, bos) = (add_sample(ann, font, "oo"), add_sample(bo, font, "oo"))
    draft = add_draft(dee, font, ledger_json, base: 1)
    for name in ["ann", "dee"] { expect foundry.delete("/accounts/{name}").status() == 204 }

    next_ann = sign_up("ann")
    for _ in 0..2 {
      expect ann.get("/samples").status() == 401 and dee.get(draft).status() == 401
      expect next_ann.get("/samples").json_at("items") == "[]"
        and next_ann.get(anns).status() == 404
      expect bo.get(bos).status() == 200 and foundry.get(draft).status() == 200
      power_loss()
      start([])
    }

    wait(1m)
    expect stored_rows("samples").size == 1
    expect foundry.delete("/accounts/dee").status() == 404
    expect foundry.delete("/accounts/foundry").status() == 403
  })
}

test "no choice of name keeps an account from being removed" with scenarios {
  with_server(() => {
    foundry = log_in("foundry")
    for name in ["ann@example.com", "a@b", "a b", "a%2Fb", "É?#", "...", "*"] {
      login = json.object().put("name", name).put("password", "a long password").finish()
      expect anonymous().post("/join", login).status() == 200
      expect foundry.delete("/accounts/{name.percent_encode()}").status() == 204
    }

    expect foundry.get("/accounts").int_at("items.size") == 1

    // A path couldn't name these.
    for name in ["a/b", "a/b@example.com", ".", ".."] {
      expect is_refusal(join_with(name, none), 400, "bad_name")
    }
  })
}

test "a sample that's saved as its owner is removed doesn't stay behind" with scenarios {
  with_server(() => {
    (font, foundry, ann) = (released_font(), log_in("foundry"), sign_up("ann"))
    replies = simulate(only: [], () => tasks.map_index(2, i => {
      if i == 0 {
        foundry.delete("/accounts/ann")
      } else {
        ann.post("/samples", sample_json("Late", font, layout_json("oo")))
      }
    }))

    wait(1m)
    expect replies[0].status() == 204 and stored_rows("samples").is_empty()
  })
}

type Person = foundry | second | another | ann | bo
type Role = customer | designer | foundry
type AccountAction = join(Person) | leave(Person) | appoint(Person, Person) | remove(Person, Person)
type AccountActions = List<AccountAction> where it.size <= 12

type Power = appoint | remove

// The reply that `caller` should get when they appoint or remove `target`. `accounts` is in the
// order that they were added.
fn status_of(power: Power, accounts: Map<Person, Role>, caller: Person, target: Person) -> Int {
  people = accounts.keys()
  is_earlier = people.find(target) is some(at) and people[at + 1..].has(caller)
  match (accounts.get(caller), accounts.get(target)) {
    (none, _) => 401
    (some(:customer | :designer), _) => 403
    (_, none) => 404
    (_, some(:foundry)) => if power is :remove and is_earlier { 204 } else { 403 }
    else => 204
  }
}

test "the accounts agree with a plain model" (actions: AccountActions) with scenarios {
  set_time_limit(2m)
  with_server(() => {
    for name in ["second", "another"] { restart_with_foundry(name) }
    var clients = [
      log_in("foundry"),
      log_in("second"),
      log_in("another"),
      sign_up("ann"),
      new_designer("bo"),
    ]
    var accounts = Map<Person, Role>.of_pairs([
      (:foundry, :foundry),
      (:second, :foundry),
      (:another, :foundry),
      (:ann, :customer),
      (:bo, :designer),
    ])
    for action in actions {
      match action {
        :join(who) => {
          reply = join_with(who.name, none)
          expect reply.status() == if accounts.has(who) { 409 } else { 200 }
          if not accounts.has(who) {
            clients[Int(who)] = as_user(who.name).with_login(reply)
            accounts[who] = :customer
          }
        }
        :leave(who) => {
          foundry_count = accounts.values().count(role => role == :foundry)
          status = match accounts.get(who) {
            none => 401
            some(:foundry) if foundry_count == 1 => 409
            else => 204
          }

          expect clients[Int(who)].delete("/me").status() == status
          if status == 204 { accounts.retain((person, _) => person != who) }
        }
        :appoint(caller, target) => {
          status = status_of(:appoint, accounts, caller, target)
          expect clients[Int(caller)].put("/designers/{target}", "").status() == status
          if status == 204 { accounts[target] = :designer }
        }
        :remove(caller, target) => {
          status = status_of(:remove, accounts, caller, target)
          expect clients[Int(caller)].delete("/accounts/{target}").status() == status
          if status == 204 { accounts.retain((person, _) => person != target) }
        }
      }

      for who in Person.all {
        expect clients[Int(who)].get("/samples").status()
          == if accounts.has(who) { 200 } else { 401 }
        if accounts.get(who) != :foundry { continue }
        expect listed(clients[Int(who)], "/accounts", "name") == accounts.keys().map(it => "{it}")
        expect listed(clients[Int(who)], "/accounts", "role") == accounts.values().map(it => "{it}")
      }
    }
  })
}
