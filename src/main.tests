// These tests run the real server on a simulated network, disk and clock.
import server/scenarios { anonymous, day, wait }
import ./scenes { add_font, log_in, new_designer, server_settings, sign_up }

fn with_server(scene: fn()) { scenarios.run(main, settings: server_settings, scene) }

test "only staff add fonts" with scenarios {
  with_server(() => {
    font = `{"name":"Ledger","units_per_em":1000}`
    expect anonymous().post("/fonts", font).status() == 401
    expect sign_up("ann").post("/fonts", font).status() == 403

    foundry = log_in("foundry")
    expect foundry.post("/fonts", font.replace("1000", "0")).status() == 400
    expect add_font(foundry) != add_font(foundry)
  })
}

test "an old session needs the password to delete the account" with scenarios {
  with_server(() => {
    ann = sign_up("ann")
    wait(day)
    expect ann.delete("/me").status() == 403
    expect ann.call("DELETE", "/me", `{"password":"ann password"}`).status() == 204
  })
}

test "only the foundry appoints and dismisses designers" with scenarios {
  with_server(() => {
    (foundry, dee, ann) = (log_in("foundry"), new_designer("dee"), sign_up("ann"))
    font = `{"name":"Ledger","units_per_em":1000}`
    expect dee.post("/fonts", font).status() == 201
    expect ann.put("/designers/ann", "").status() == 403
    expect dee.put("/designers/ann", "").status() == 403
    expect foundry.put("/designers/nobody", "").status() == 404
    expect foundry.delete("/designers/foundry").status() == 403

    expect foundry.delete("/designers/dee").status() == 204
    expect dee.post("/fonts", font).status() == 403
  })
}
