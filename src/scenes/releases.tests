// Releasing a draft, and reading what has been released.
import tasks
import server/scenarios { anonymous }
import ../examples { ledger_json, wider_o }
import ../main { with_server }
import ./bodies { draft_json }
import ./steps { add_draft, add_font, log_in, new_designer, release, release_draft, sign_up }

test "a release is labeled by how it differs from the revision before" with scenarios {
  with_server(() => {
    foundry = log_in("foundry")
    font = add_font(foundry)
    expect release(foundry, font, ledger_json) == "first"
    expect release(foundry, font, ledger_json.replace("@A", "@apex"), base: 1) == "layout_safe"
    tighter = ledger_json.replace("-80", "-81")
    expect release(foundry, font, tighter, base: 2) == "may_move_text"
    expect release(foundry, font, tighter, base: 3) == "layout_safe"
  })
}

test "a release has the summary of the draft's last edit" with scenarios {
  with_server(() => {
    foundry = log_in("foundry")
    font = add_font(foundry)
    draft = add_draft(foundry, font, ledger_json)
    reworded = draft_json(ledger_json, version: 1, summary: "Tighter capitals")
    expect foundry.put(draft, reworded).status() == 200
    expect release_draft(foundry, draft, version: 2).status() == 201
    revisions = anonymous().get("/fonts/{font}/revisions")
    expect revisions.text_at("items.0.summary") == "Tighter capitals"
  })
}

test "only the foundry releases, and only the version that it reviewed" with scenarios {
  with_server(() => {
    (foundry, dee) = (log_in("foundry"), new_designer("dee"))
    font = add_font(dee)
    draft = add_draft(dee, font, ledger_json)
    expect release_draft(dee, draft).status() == 403

    expect dee.put(draft, draft_json(wider_o(), version: 1)).status() == 200
    for version in [0, 1, 3] {
      expect release_draft(foundry, draft, version).text_at("error") == "draft_changed"
    }

    expect release_draft(foundry, draft, version: 2).int_at("number") == 1
    expect foundry.get("/fonts/{font}/revisions/1").json_at("spacing") == wider_o()
    expect release_draft(foundry, draft, version: 2).status() == 404
  })
}

test "of two drafts with one base, the one released later has to be rebased" with scenarios {
  with_server(() => {
    foundry = log_in("foundry")
    font = add_font(foundry)
    drafts = [add_draft(foundry, font, ledger_json), add_draft(foundry, font, ledger_json)]
    replies = simulate(only: [], () => tasks.map_index(2, i => release_draft(foundry, drafts[i])))
    expect replies.map(reply => reply.status()).sorted() == [201, 409]

    late = drafts[if replies[0].status() == 201 { 1 } else { 0 }]
    expect foundry.put(late, draft_json(ledger_json, version: 1)).text_at("error") == "wrong_base"
    expect foundry.put(late, draft_json(ledger_json, base: 1, version: 1)).status() == 200
    expect release_draft(foundry, late, version: 2).text_at("label") == "layout_safe"
  })
}

test "an edit that races with a release never gets the old version's label" with scenarios {
  with_server(() => {
    foundry = log_in("foundry")
    font = add_font(foundry)
    _ = release(foundry, font, ledger_json)
    draft = add_draft(foundry, font, ledger_json, base: 1)
    tighter = draft_json(ledger_json.replace("-80", "-81"), base: 1, version: 1)
    replies = simulate(only: [], () => tasks.map_index(2, i => {
      if i == 0 { release_draft(foundry, draft, version: 2) } else { foundry.put(draft, tighter) }
    }))

    expect replies[1].status() == 200
    expect replies[0].status() == 409 or replies[0].text_at("label") == "may_move_text"
  })
}

test "whatever fails, a release that's retried is made once" with scenarios {
  with_server(() => {
    foundry = log_in("foundry")
    font = add_font(foundry)
    draft = add_draft(foundry, font, ledger_json)
    retrying = foundry.with_header("idempotency-key", "release-1")
    _ = simulate(() => release_draft(retrying, draft))
    expect release_draft(retrying, draft).int_at("number") == 1
    expect release(foundry, font, ledger_json, base: 1) == "layout_safe"
  })
}

test "anyone can see what's released, and a customer can download its spacing" with scenarios {
  with_server(() => {
    (foundry, guest) = (log_in("foundry"), anonymous())
    font = add_font(foundry)
    expect guest.get("/fonts/{font}").int_at("latest_revision") == 0
    _ = release(foundry, font, ledger_json)
    _ = release(foundry, font, ledger_json.replace("-80", "-81"), base: 1)
    expect guest.get("/fonts").int_at("items.0.latest_revision") == 2

    newest = guest.get("/fonts/{font}/revisions?limit=1")
    expect newest.text_at("items.0.label") == "may_move_text"
    expect newest.int_at("items.0.note_count") == 3
    older = guest.get("/fonts/{font}/revisions?from={newest.text_at("next")}")
    expect older.int_at("items.0.number") == 1 and older.json_at("next") == "null"

    ann = sign_up("ann")
    expect ann.get("/fonts/{font}/revisions/1").json_at("spacing") == ledger_json
    expect ann.get("/fonts/{font}/revisions/3").status() == 404
    expect guest.get("/fonts/{font}/revisions/1").status() == 401
  })
}
