// Fonts, and the drafts of their spacing.
import tasks
import server/scenarios { anonymous }
import ../examples { ledger_json, plain_font }
import ../main { with_server }
import ./bodies { draft_json, font_json, layout_json }
import ./steps {
  add_draft, add_font, add_specimen, is_refusal, log_in, new_designer, release, release_draft,
  released_font, sign_up,
}

test "only staff add fonts" with scenarios {
  with_server(() => {
    expect anonymous().post("/fonts", font_json()).status() == 401
    expect sign_up("ann").post("/fonts", font_json()).status() == 403

    foundry = log_in("foundry")
    expect foundry.post("/fonts", font_json(units_per_em: 0)).status() == 400
    expect add_font(foundry) != add_font(foundry)
  })
}

test "an em has 16 to 16,384 units, and a font's name has 1 to 100 characters" with scenarios {
  with_server(() => {
    foundry = log_in("foundry")
    for (em, status) in [(15, 400), (16, 201), (16_384, 201), (16_385, 400)] {
      expect foundry.post("/fonts", font_json(units_per_em: em)).status() == status
    }

    for (length, status) in [(0, 400), (100, 201), (101, 400)] {
      expect foundry.post("/fonts", font_json("é".repeat(length))).status() == status
    }
  })
}

test "a draft's summary has at most 10,000 bytes" with scenarios {
  with_server(() => {
    (foundry, longest) = (log_in("foundry"), "é".repeat(5_000))
    drafts = "/fonts/{add_font(foundry)}/drafts"
    expect foundry.post(drafts, draft_json(plain_font(), summary: longest)).status() == 201
    expect foundry.post(drafts, draft_json(plain_font(), summary: "{longest}e")).status() == 400
  })
}

test "a designer drafts, revises and discards a spacing, which customers can't see" with scenarios {
  with_server(() => {
    (dee, ann) = (new_designer("dee"), sign_up("ann"))
    font = add_font(dee)
    draft = add_draft(dee, font, ledger_json)
    expect dee.get(draft).json_at("spacing") == ledger_json
    expect ann.get(draft).status() == 403 and ann.get("/fonts/{font}/drafts").status() == 403

    tighter = draft_json(ledger_json.replace("-80", "-90"), version: 1)
    expect dee.put(draft, tighter).int_at("version") == 2
    expect dee.get(draft).int_at("spacing.kerning.@A.@V") == -90
    expect dee.get("/fonts/{font}/drafts").int_at("items.0.version") == 2

    expect dee.delete(draft).status() == 204
    expect dee.get(draft).status() == 404
    expect dee.post("/fonts/unknown/drafts", draft_json(ledger_json)).status() == 404
  })
}

test "a mistake in a draft is refused, with its place" with scenarios {
  with_server(() => {
    dee = new_designer("dee")
    drafts = "/fonts/{add_font(dee)}/drafts"
    unknown = dee.post(drafts, draft_json(ledger_json.replace(`{"@V":-80}`, `{"@O":-80}`)))
    expect unknown.status() == 400 and unknown.text_at("field") == "spacing.kerning.@A.@O"

    // A fraction, a pair that's given twice, and a misspelled field.
    for (from, to) in [("-80", "-80.5"), (`"W":0`, `"W":0,"W":5`), ("kerning", "kernings")] {
      expect dee.post(drafts, draft_json(ledger_json.replace(from, to))).status() == 400
    }
  })
}

test "of two designers who edit one version, only one succeeds" with scenarios {
  with_server(() => {
    staff = [new_designer("dee"), log_in("foundry")]
    draft = add_draft(staff[0], add_font(staff[0]), ledger_json)
    body = draft_json(ledger_json, version: 1)
    statuses = simulate(only: [], () => tasks.map_index(2, i => staff[i].put(draft, body).status()))
    expect statuses.sorted() == [200, 409]
  })
}

test "a draft that has fallen behind is compared with its own base until it's rebased"
    with scenarios {
  with_server(() => {
    (font, foundry) = (released_font(plain_font()), log_in("foundry"))
    _ = add_specimen(foundry, font, layout_json("oo oo", lines_per_page: 1))
    with_x = plain_font(`,"x":600`)
    draft = add_draft(foundry, font, with_x, base: 1)
    _ = release(foundry, font, plain_font(o_width: 501), base: 1)

    expect foundry.get("{draft}/specimens").text_at("items.0.verdict") == "unchanged"
    notes = foundry.get("{draft}/notes")
    expect notes.int_at("since") == 1 and notes.text_at("label") == "layout_safe"
    expect notes.json_at("added_glyphs") == `["x"]`
    expect is_refusal(release_draft(foundry, draft), 409, "wrong_base")

    expect foundry.put(draft, draft_json(with_x, base: 2, version: 1)).status() == 200
    rebased = foundry.get("{draft}/specimens")
    expect rebased.text_at("items.0.verdict") == "page_count_changes"
    expect rebased.json_at("items.0.pages") == `{"before":2,"after":1}`
  })
}
