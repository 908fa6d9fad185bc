// Fonts, and the drafts of their spacing.
import tasks
import server/scenarios { anonymous }
import ../examples { ledger_json }
import ../main { with_server }
import ./bodies { draft_json }
import ./steps { add_draft, add_font, log_in, new_designer, sign_up }

test "only staff add fonts" with scenarios {
  with_server(() => {
    font = `{"name":"Ledger","units_per_em":1000}`
    expect anonymous().post("/fonts", font).status() == 401
    expect sign_up("ann").post("/fonts", font).status() == 403

    foundry = log_in("foundry")
    expect foundry.post("/fonts", font.replace("1000", "0")).status() == 400
    expect add_font(foundry) != add_font(foundry)
  })
}

test "a designer drafts, revises and discards a spacing, which customers can't see" with scenarios {
  with_server(() => {
    (dee, ann) = (new_designer("dee"), sign_up("ann"))
    font = add_font(dee)
    draft = add_draft(dee, font, ledger_json)
    expect dee.get(draft).json_at("spacing") == ledger_json
    expect ann.get(draft).status() == 403 and ann.get("/fonts/{font}/drafts").status() == 403

    tighter = draft_json(ledger_json.replace("-80", "-90"), version: 1)
    expect dee.put(draft, tighter).int_at("version") == 2
    expect dee.get(draft).int_at("spacing.kerning.@A.@V") == -90
    expect dee.get("/fonts/{font}/drafts").int_at("items.0.version") == 2

    expect dee.delete(draft).status() == 204
    expect dee.get(draft).status() == 404
    expect dee.post("/fonts/unknown/drafts", draft_json(ledger_json)).status() == 404
  })
}

test "a mistake in a draft is refused, with its place" with scenarios {
  with_server(() => {
    dee = new_designer("dee")
    drafts = "/fonts/{add_font(dee)}/drafts"
    unknown = dee.post(drafts, draft_json(ledger_json.replace(`{"@V":-80}`, `{"@O":-80}`)))
    expect unknown.status() == 400 and unknown.text_at("field") == "spacing.kerning.@A.@O"

    // A fraction, a pair that's given twice, and a misspelled field.
    for (from, to) in [("-80", "-80.5"), (`"W":0`, `"W":0,"W":5`), ("kerning", "kernings")] {
      expect dee.post(drafts, draft_json(ledger_json.replace(from, to))).status() == 400
    }
  })
}

test "of two designers who edit one version, only one succeeds" with scenarios {
  with_server(() => {
    staff = [new_designer("dee"), log_in("foundry")]
    draft = add_draft(staff[0], add_font(staff[0]), ledger_json)
    body = draft_json(ledger_json, version: 1)
    statuses = simulate(only: [], () => tasks.map_index(2, i => staff[i].put(draft, body).status()))
    expect statuses.sorted() == [200, 409]
  })
}
