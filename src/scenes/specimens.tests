// The specimens that staff keep for a font, and compare in a draft.
import server/scenarios
import ../examples { ledger_json, plain_font, wider_o }
import ../main { with_server }
import ./bodies { layout_json }
import ./steps {
  add_draft, add_font, add_sample, add_specimen, log_in, new_designer, release, release_draft,
  released_font, sign_up,
}

test "a designer sees the foundry's specimens compared in a draft" with scenarios {
  with_server(() => {
    (font, dee) = (released_font(), new_designer("dee"))
    specimen = add_specimen(log_in("foundry"), font, layout_json("oo oo"))
    expect dee.get("/fonts/{font}/specimens").json_at("items.0.layout") == layout_json("oo oo")

    draft = add_draft(dee, font, wider_o(), base: 1)
    compared = dee.get("{draft}/specimens")
    expect compared.text_at("items.0.verdict") == "lines_change"
    expect compared.json_at("items.0.lines") == `{"before":1,"after":2}`

    expect dee.delete(specimen).status() == 204
    expect dee.delete(specimen).status() == 404
    expect dee.get("{draft}/specimens").json_at("items") == "[]"
  })
}

test "samples and specimens are measured in their font's own em" with scenarios {
  with_server(() => {
    (foundry, ann) = (log_in("foundry"), sign_up("ann"))
    font = add_font(foundry, units_per_em: 2048)

    // A line is 4,608 units wide. "oo oo" fills it exactly, and so does "zz zz", as z is missing.
    text = "oo oo\nzz zz"
    _ = release(foundry, font, plain_font(space_width: 512, o_width: 1024))
    _ = add_specimen(foundry, font, layout_json(text))
    sample = add_sample(ann, font, text)
    draft = add_draft(foundry, font, plain_font(space_width: 513, o_width: 1024), base: 1)
    compared = foundry.get("{draft}/specimens")
    expect compared.json_at("items.0.lines") == `{"before":2,"after":4}`
    expect compared.json_at("items.0.pages") == `{"before":1,"after":2}`

    expect release_draft(foundry, draft).status() == 201
    expect ann.get("{sample}/comparison").json_at("lines") == `{"before":2,"after":4}`
    impact = ann.get("/fonts/{font}/revisions/2/impact")
    expect impact.json_at("items.0.pages") == `{"before":1,"after":2}`
  })
}

test "a first draft's specimens show the characters that it lacks" with scenarios {
  with_server(() => {
    dee = new_designer("dee")
    font = add_font(dee)
    _ = add_specimen(dee, font, layout_json("zoo"))
    compared = dee.get("{add_draft(dee, font, ledger_json)}/specimens")
    expect compared.json_at("items.0.missing_characters.after") == `["z"]`
  })
}
