// One foundry account is always left, and a later one can remove an earlier one.
import tasks
import server/scenarios { anonymous, day, move_clock, start, wait }
import ../examples { ledger_json }
import ../main { with_server }
import ./steps {
  add_draft, add_font, can_log_in, is_refusal, listed, log_in, new_designer, release, release_draft,
  restart_with_foundry, sign_up,
}

test "the only foundry account can't delete itself, and stays signed in" with scenarios {
  with_server(() => {
    (foundry, _) = (log_in("foundry"), new_designer("dee"))
    expect is_refusal(foundry.delete("/me"), 409, "last_foundry")

    wait(day)
    for body in ["", `{"password":"foundry password"}`] {
      expect is_refusal(foundry.call("DELETE", "/me", body), 409, "last_foundry")
    }

    expect release(foundry, add_font(foundry), ledger_json) == "first"
  })
}

test "of two foundry accounts that delete themselves at once, one stays" with scenarios {
  with_server(() => {
    restart_with_foundry("second")
    foundries = [log_in("foundry"), log_in("second")]
    replies = simulate(only: [], () => tasks.map_index(2, i => foundries[i].delete("/me")))
    last = if replies[0].status() == 204 { 1 } else { 0 }
    expect replies[1 - last].status() == 204 and is_refusal(replies[last], 409, "last_foundry")
    expect release(foundries[last], add_font(foundries[last]), ledger_json) == "first"
  })
}

test "whatever fails while two foundry accounts leave, one is left" with scenarios {
  with_server(() => {
    restart_with_foundry("second")
    foundries = [log_in("foundry"), log_in("second")]
    _ = simulate(() => tasks.map_index(2, i => foundries[i].delete("/me")))
    expect can_log_in("foundry") or can_log_in("second")
  })
}

test "a later foundry account shuts out one whose password was stolen" with scenarios {
  with_server(() => {
    stolen = log_in("foundry")
    draft = add_draft(stolen, add_font(stolen), ledger_json)
    for name in ["second", "third"] { restart_with_foundry(name) }
    (second, third) = (log_in("second"), log_in("third"))
    expect listed(stolen, "/accounts", "role") == ["foundry", "foundry", "foundry"]

    expect stolen.delete("/accounts/second").status() == 403
    for name in ["third", "second"] { expect second.delete("/accounts/{name}").status() == 403 }
    expect second.put("/designers/foundry", "").status() == 403
    expect second.delete("/designers/foundry").status() == 403

    expect second.delete("/accounts/foundry").status() == 204
    expect release_draft(stolen, draft).status() == 401
    expect anonymous().post("/login", "name=foundry&password=foundry+password", :form).status()
      == 401
    expect second.get(draft).status() == 200

    expect third.delete("/accounts/second").status() == 204
    expect is_refusal(third.delete("/me"), 409, "last_foundry")
    restart_with_foundry("foundry")
    expect not can_log_in("foundry") and listed(third, "/accounts", "name") == ["third"]
  })
}

test "a foundry account removes just those added before it, whatever the names and the clock say"
    with scenarios {
  (caller, target, clock_shift) = (each(0..3), each(0..3), each(0s, -day))
  names = ["foundry", "zed", "abe"]
  with_server(() => {
    for name in names[1..] {
      move_clock(clock_shift)
      restart_with_foundry(name)
    }

    status = log_in(names[caller]).delete("/accounts/{names[target]}").status()
    expect status == if target < caller { 204 } else { 403 }
    for at, name in names { expect can_log_in(name) == (at != target or status == 403) }
  })
}

test "a foundry account that removes the other as it leaves doesn't take both" with scenarios {
  with_server(() => {
    restart_with_foundry("second")
    (second, paths) = (log_in("second"), ["/me", "/accounts/foundry"])
    statuses = simulate(only: [], () => tasks.map_index(2, i => second.delete(paths[i]).status()))
    expect statuses == if can_log_in("second") { [409, 204] } else { [204, 401] }
    expect can_log_in("second") != can_log_in("foundry")
  })
}

test "a foundry name that a customer has taken adds no account, and changes none" with scenarios {
  with_server(() => {
    (foundry, _) = (log_in("foundry"), sign_up("ann"))
    accounts = `[{"name":"foundry","role":"foundry"},{"name":"ann","role":"customer"}]`
    expect foundry.get("/accounts").json_at("items") == accounts

    start(["FOUNDRY_NAME=ann", "FOUNDRY_PASSWORD=another password"])
    expect foundry.get("/accounts").json_at("items") == accounts
    expect can_log_in("ann")
    expect anonymous().post("/login", "name=ann&password=another+password", :form).status() == 401
  })
}
