// Tests that search for a way to tell what another customer has saved. Each plays a scene in two
// worlds, which differ only in a secret of Ann's.
import server/scenarios { TestClient, anonymous }
import server/two_worlds
import ../examples { ledger_json, wider_o }
import ../main { with_server }
import ./bodies { Fonts, draft_json, layout_json, named_json, sample_json }
import ./steps {
  add_document, add_draft, add_sample, log_in, released_font, released_fonts, set_up_customer,
  sign_up,
}

// The search changes one input at a time, so it may not try each write on each sample.
fn try_sample_writes(outsiders: [TestClient], samples: [Text]) {
  for outsider in outsiders {
    for sample in samples {
      _ = outsider.put(sample, named_json("Mine", layout_json("oo")))
      _ = outsider.put("{sample}/revision", `{"revision":2}`)
      _ = outsider.delete(sample)
    }
  }
}

// Has each outsider try the routes whose inputs the search can't make up.
fn try_document_routes(outsiders: [TestClient], fonts: Fonts, documents: [Text]) {
  for outsider in outsiders {
    _ = outsider.post("/documents", fonts.document_json("Mine", fonts.layout_json()))
    for document in documents {
      _ = outsider.put(document, named_json("Mine", fonts.layout_json()))
      _ = outsider.put(
        document,
        named_json("Mine", fonts.layout_json().replace(fonts.bold, "Mine")),
      )
      for to in ["TEXT:2", "TEXT:3", "Mine:1"] {
        _ = outsider.get("{document}/comparison?to={fonts.fill(to)}")
      }

      for named in [`{"TEXT":2}`, `{"TEXT":3}`, `{"Mine":1}`] {
        _ = outsider.put("{document}/revisions", fonts.adoption_json(named))
      }

      _ = outsider.delete(document)
    }
  }
}

// Ann saves her sample in only one of two worlds, and the others have to see the same in both.
test "nobody else can tell that Ann has a sample, not even the foundry" with scenarios {
  set_time_limit(5m)
  two_worlds.run(with_server, worlds => {
    (ann, bo) = (set_up_customer("ann"), set_up_customer("bo"))
    font = anonymous().get("/fonts").text_at("items.0.id")
    _ = worlds.secretly(
      owner: ann.people[0],
      outsiders: [bo.people[0], bo.staff[0], anonymous()],
      () => ann.people[0].post("/samples", sample_json("Merger", font, layout_json("oo oo"))),
    )
  })
}

test "removing Ann doesn't tell the foundry whether she had a sample" with scenarios {
  set_time_limit(5m)
  two_worlds.run(with_server, worlds => {
    (font, foundry, ann) = (released_font(), log_in("foundry"), sign_up("ann"))
    _ = worlds.secretly(
      owner: ann,
      outsiders: [foundry],
      () => ann.post("/samples", sample_json("Merger", font, layout_json("oo oo"))),
    )
    _ = ann.get("/samples")
    _ = foundry.put(
      add_draft(foundry, font, ledger_json, base: 1),
      draft_json(wider_o(), 1, version: 1),
    )
    _ = foundry.delete("/me")
    _ = foundry.get("/accounts")
    expect foundry.delete("/accounts/ann").status() == 204
  })
}

// Here both worlds start with her samples. Each pair of worlds takes over a minute, so one secret
// holds all four acts, on samples of their own so that none can undo another.
test "nobody else can tell that Ann has edited, compared, adopted or deleted one" with scenarios {
  set_time_limit(5m)
  two_worlds.run(with_server, worlds => {
    (ann, bo) = (sign_up("ann"), set_up_customer("bo"))
    font = anonymous().get("/fonts").text_at("items.0.id")
    samples = List.filled_by(4, i => add_sample(ann, font, "oo oo\n{i}"))
    (edited, compared, adopted, deleted) = (samples[0], samples[1], samples[2], samples[3])
    outsiders = [bo.people[0], bo.staff[0], anonymous()]
    _ = worlds.secretly(owner: ann, outsiders, () => {
      expect ann.get("{compared}/comparison").text_at("verdict") == "page_count_changes"
      expect ann.get("/fonts/{font}/revisions/2/impact").status() == 200
      expect ann.put("{adopted}/revision", `{"revision":2}`).status() == 204
      expect ann.delete(deleted).status() == 204
      edit_reply = ann.put(edited, named_json("Merger", layout_json("zoo")))
      expect edit_reply.status() == 200
      edit_reply
    })

    try_sample_writes(outsiders, samples)
  })
}

// The same acts in a font that Bo doesn't use. With two fonts, the search can only finish a scene
// that has little else.
test "nor can they tell when her samples are in a font that only she uses" with scenarios {
  set_time_limit(5m)
  two_worlds.run(with_server, worlds => {
    (fonts, ann, bo) = (released_fonts(), sign_up("ann"), sign_up("bo"))
    _ = add_sample(bo, fonts.text, "oo oo")
    samples = List.filled_by(4, _ => add_sample(ann, fonts.bold, "oo oo"))
    (edited, compared, adopted, deleted) = (samples[0], samples[1], samples[2], samples[3])
    outsiders = [bo, log_in("foundry"), anonymous()]
    _ = worlds.secretly(owner: ann, outsiders, () => {
      expect ann.get("{compared}/comparison").text_at("verdict") == "lines_change"
      expect ann.get("/fonts/{fonts.bold}/revisions/2/impact").int_at("items.size") == 4
      expect ann.put("{adopted}/revision", `{"revision":2}`).status() == 204
      expect ann.delete(deleted).status() == 204
      edit_reply = ann.put(edited, named_json("Merger", layout_json("zoo")))
      expect edit_reply.status() == 200
      edit_reply
    })

    try_sample_writes(outsiders, samples)
  })
}

test "nobody else can tell that Ann has saved, edited, compared, adopted or deleted a document"
    with scenarios {
  set_time_limit(5m)
  two_worlds.run(with_server, worlds => {
    (fonts, ann) = (released_fonts(), sign_up("ann"))
    outsiders = [sign_up("bo"), log_in("foundry"), anonymous()]
    (edited, adopted, deleted) =
      (add_document(ann, fonts), add_document(ann, fonts), add_document(ann, fonts))
    saved = worlds.secretly(owner: ann, outsiders, () => {
      expect ann.put(edited, named_json("Merger", fonts.layout_json(body: "zoo"))).status() == 200
      expect ann.get("{adopted}/comparison").text_at("verdict") == "page_count_changes"
      expect ann.get("/fonts/{fonts.text}/revisions/2/impact").status() == 200
      expect ann.put("{adopted}/revisions", fonts.adoption_json(`{"TEXT":2}`)).status() == 204
      expect ann.delete(deleted).status() == 204
      ann.post("/documents", fonts.document_json("Merger", fonts.layout_json()))
    })

    documents = [edited, adopted, deleted, "/documents/{saved.text_at("id")}"]
    try_document_routes(outsiders, fonts, documents)
  })
}

test "removing Ann doesn't tell the foundry whether she had a document" with scenarios {
  set_time_limit(5m)
  two_worlds.run(with_server, worlds => {
    (fonts, foundry, ann) = (released_fonts(), log_in("foundry"), sign_up("ann"))
    saved = worlds.secretly(
      owner: ann,
      outsiders: [foundry],
      () => ann.post("/documents", fonts.document_json("Merger", fonts.layout_json())),
    )
    _ = ann.get("/documents")
    expect foundry.delete("/accounts/ann").status() == 204
    try_document_routes([foundry], fonts, ["/documents/{saved.text_at("id")}"])
  })
}
