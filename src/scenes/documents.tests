// Saving a document, comparing it with other revisions of its fonts, and adopting those.
import tasks
import server/scenarios { power_loss, start, stored_rows, wait }
import ../main { with_server }
import ./bodies { document_json, layout_json, named_json, one_block_json, sample_json }
import ./steps {
  add_document, add_sample, add_to, id_in, log_in, released_font, released_fonts, sign_up,
}

test "a customer saves, edits and deletes a document, which outlasts a power failure"
    with scenarios {
  with_server(() => {
    (fonts, ann) = (released_fonts(), sign_up("ann"))
    saved = ann.post("/documents", fonts.document_json("Annual", fonts.layout_json()))
    document = "/documents/{saved.text_at("id")}"
    expect saved.status() == 201 and ann.get(document).json_at("layout") == fonts.layout_json()

    edited = fonts.layout_json(head: "o")
    expect ann.put(document, named_json("Final", edited)).status() == 200

    power_loss()
    start([])
    expect ann.get(document).json_at("layout") == edited
    expect ann.get("/documents").json_at("items")
      == fonts.fill(
        `[{"id":"ID","name":"Final","fonts":{"TEXT":1,"BOLD":1},"update":"compare_first",`
          + `"latest_revisions":{"TEXT":2,"BOLD":2}}]`
      ).replace("ID", id_in(document))
    expect ann.get("/samples").json_at("items") == "[]"

    expect ann.delete(document).status() == 204 and ann.delete(document).status() == 404
    expect ann.get("/documents").json_at("items") == "[]"
  })
}

test "a document needs released revisions, and a layout that they can set" with scenarios {
  with_server(() => {
    (fonts, ann) = (released_fonts(), sign_up("ann"))
    body = fonts.document_json("Annual", fonts.layout_json())
    unknown_fonts = List.filled_by(7, i => ",\"unknown{i}\":1")
    changes: List<(Text, Text, Int)> = [
      (`"leading":10.00`, `"leading":30.01`, 400),
      (`"leading":10.00`, `"leading":30`, 201),
      (`"space_before":0.00`, `"space_before":100`, 201),
      (`"space_before":0.00`, `"space_before":-1`, 400),
      (`"style":"head"`, `"style":"title"`, 400),
      (`,"BOLD":1`, "", 400),
      (`"TEXT":1,"BOLD":1`, "", 400),
      (`"BOLD":1`, `"BOLD":1,"BOLD":2`, 400),
      (`"BOLD":1`, `"BOLD":3`, 404),
      (`"BOLD":1`, `"BOLD":1` + unknown_fonts[1..].join(""), 404),
      (`"BOLD":1`, `"BOLD":1` + unknown_fonts.join(""), 400),
    ]

    for (from, to, status) in changes {
      changed = body.replace(fonts.fill(from), fonts.fill(to))
      expect ann.post("/documents", changed).status() == status
    }

    expect ann.get("/documents").int_at("items.size") == 2
  })
}

test "an edit can't change a document's fonts, or use another" with scenarios {
  with_server(() => {
    (fonts, ann) = (released_fonts(), sign_up("ann"))
    document = add_document(ann, fonts)
    saved = ann.get(document).body
    in_another_font = fonts.layout_json().replace(fonts.bold, released_font())
    expect ann.put(document, named_json("Final", in_another_font)).status() == 400
    expect ann.put(document, fonts.document_json("Final", fonts.layout_json())).status() == 400
    expect ann.get(document).body == saved
  })
}

test "neither another customer nor the foundry can reach a document" with scenarios {
  with_server(() => {
    (fonts, ann) = (released_fonts(), sign_up("ann"))
    document = add_document(ann, fonts)
    saved = ann.get(document).body
    for other in [sign_up("bo"), log_in("foundry")] {
      expect other.get(document).status() == 404 and other.delete(document).status() == 404
      expect other.put(document, named_json("Mine", fonts.layout_json())).status() == 404
      expect other.get("{document}/comparison").status() == 404
      expect other.put("{document}/revisions", fonts.adoption_json(`{"TEXT":2}`)).status() == 404
      expect other.get("/documents").json_at("items") == "[]"
      expect other.get("/fonts/{fonts.text}/revisions/2/impact").json_at("items") == "[]"
    }

    expect ann.get(document).body == saved
  })
}

test "documents count toward the quota of samples, and go with the account" with scenarios {
  with_server(() => {
    (fonts, ann, bo) = (released_fonts(), sign_up("ann"), sign_up("bo"))
    for _ in 0..199 { _ = add_sample(ann, fonts.text, "oo") }
    (anns, bos) = (add_document(ann, fonts), add_document(bo, fonts))
    expect ann.post("/samples", sample_json("More", fonts.text, layout_json("oo"))).status() == 409
    expect ann.post("/documents", fonts.document_json("More", fonts.layout_json())).status() == 409
    expect ann.put(anns, named_json("Final", fonts.layout_json())).status() == 200

    expect log_in("foundry").delete("/accounts/ann").status() == 204
    wait(1m)
    expect stored_rows("documents").size == 1 and bo.get(bos).status() == 200
  })
}

test "a document is compared in every font's latest revision, or in those that are named"
    with scenarios {
  with_server(() => {
    (fonts, ann) = (released_fonts(), sign_up("ann"))
    document = add_document(ann, fonts)
    reflow = [
      `"before":[{"text":"oo oo","overflows":false}],`,
      `"after":[{"text":"oo","overflows":false},{"text":"oo","overflows":false}]`,
    ].join("")

    expected = [
      `{"revisions":{"TEXT":{"before":1,"after":2},"BOLD":{"before":1,"after":2}},`,
      `"verdict":"page_count_changes","lines":{"before":2,"after":4},`,
      `"overflowing_lines":{"before":0,"after":0},`,
      `"pages":{"before":1,"after":2},"missing_characters":`,
      `{"TEXT":{"before":[],"after":[]},"BOLD":{"before":[],"after":[]}},`,
      `"estimated":false,"changed_pages":[1,2],"moves":[],`,
      `"reflows":[{"paragraph":1,REFLOW},{"paragraph":2,REFLOW}]}`,
    ].join("")

    for query in ["", "?to=BOLD:2,TEXT:2", "?to=TEXT%3A2%2CBOLD%3A2"] {
      expect ann.get("{document}/comparison{fonts.fill(query)}").body
        == fonts.fill(expected).replace("REFLOW", reflow)
    }

    for (named, other, paragraph) in [(fonts.text, fonts.bold, 2), (fonts.bold, fonts.text, 1)] {
      one = ann.get("{document}/comparison?to={named}:2")
      expect one.text_at("verdict") == "lines_change" and one.json_at("changed_pages") == "[1]"
      expect one.int_at("reflows.size") == 1 and one.int_at("reflows.0.paragraph") == paragraph
      expect one.json_at("revisions.{named}") == `{"before":1,"after":2}`
      expect one.json_at("revisions.{other}") == `{"before":1,"after":1}`
    }
  })
}

test "a document's comparison says which paragraphs move to another page" with scenarios {
  with_server(() => {
    (fonts, ann) = (released_fonts(), sign_up("ann"))
    update = ann.get("{add_document(ann, fonts, body: "o\no\no")}/comparison")
    expect update.text_at("verdict") == "page_breaks_change"
    expect update.json_at("moves") == `[{"paragraph":3,"before":1,"after":2}]`
  })
}

test "a document whose one block is empty has one line on one page" with scenarios {
  with_server(() => {
    (font, ann) = (released_fonts().text, sign_up("ann"))
    body = document_json("Blank", [(font, 1)], one_block_json(font, ""))
    comparison = ann.get("{add_to(ann, "/documents", body)}/comparison")
    for count in ["lines", "pages"] { expect comparison.json_at(count) == `{"before":1,"after":1}` }
  })
}

test "`to` has to name some of the document's fonts, once each, at released revisions"
    with scenarios {
  with_server(() => {
    (fonts, other_font, ann) = (released_fonts(), released_font(), sign_up("ann"))
    comparison = "{add_document(ann, fonts)}/comparison"
    unreadable: List<Text> = ["TEXT", "TEXT:", ":2", "TEXT:two", "TEXT:2,", "TEXT:2:2", "TEXT:2.0"]
    repeated: List<Text> = ["TEXT:2,TEXT:2", "TEXT:1,TEXT:2", "TEXT:2&to=TEXT:2"]
    for to in unreadable + repeated + ["", "{other_font}:1", "TEXT:9,unknown:1"] {
      expect ann.get("{comparison}?to={fonts.fill(to)}").status() == 400
    }

    for to in ["TEXT:3", "TEXT:0", "TEXT:-1", "TEXT:2,BOLD:9"] {
      expect ann.get("{comparison}?to={fonts.fill(to)}").status() == 404
    }
  })
}

test "a document adopts all the revisions that are named, or none" with scenarios {
  with_server(() => {
    (fonts, other_font, ann) = (released_fonts(), released_font(), sign_up("ann"))
    (document, twin) = (add_document(ann, fonts), add_document(ann, fonts))
    attempts = [
      (`{"TEXT":2,"BOLD":9}`, 404, `{"TEXT":1,"BOLD":1}`),
      (`{}`, 400, `{"TEXT":1,"BOLD":1}`),
      (`{"TEXT":2,"TEXT":2}`, 400, `{"TEXT":1,"BOLD":1}`),
      (`{"TEXT":2,"OTHER":1}`, 400, `{"TEXT":1,"BOLD":1}`),
      (`{"TEXT":9,"unknown":1}`, 400, `{"TEXT":1,"BOLD":1}`),
      (`{"BOLD":2,"TEXT":2}`, 204, `{"TEXT":2,"BOLD":2}`),
      (`{"TEXT":1}`, 204, `{"TEXT":1,"BOLD":2}`),
    ]

    for (named, status, adopted) in attempts {
      body = fonts.adoption_json(named.replace("OTHER", other_font))
      expect ann.put("{document}/revisions", body).status() == status
      expect ann.get(document).json_at("fonts") == fonts.fill(adopted)
      expect ann.get(twin).json_at("fonts") == fonts.fill(`{"TEXT":1,"BOLD":1}`)
    }
  })
}

test "what a document has adopted outlasts an edit and a restart" with scenarios {
  with_server(() => {
    (fonts, ann) = (released_fonts(), sign_up("ann"))
    document = add_document(ann, fonts)
    expect ann.put("{document}/revisions", fonts.adoption_json(`{"TEXT":2}`)).status() == 204
    expect ann.put(document, named_json("Final", fonts.layout_json())).status() == 200

    power_loss()
    start([])
    update = ann.get("{document}/comparison")
    expect update.json_at("revisions")
      == fonts.fill(`{"TEXT":{"before":2,"after":2},"BOLD":{"before":1,"after":2}}`)
    expect update.json_at("lines") == `{"before":3,"after":4}`
    expect update.json_at("pages") == `{"before":1,"after":2}`
  })
}

test "a document's edit and two adoptions at the same time are all kept" with scenarios {
  with_server(() => {
    (fonts, ann) = (released_fonts(), sign_up("ann"))
    document = add_document(ann, fonts)
    calls = [
      (document, named_json("Final", fonts.layout_json())),
      ("{document}/revisions", fonts.adoption_json(`{"TEXT":2}`)),
      ("{document}/revisions", fonts.adoption_json(`{"BOLD":2}`)),
    ]

    _ = simulate(only: [], () => tasks.map_index(3, i => ann.put(calls[i].0, calls[i].1)))
    expect ann.get(document).json_at("fonts") == fonts.fill(`{"TEXT":2,"BOLD":2}`)
    expect ann.get(document).text_at("name") == "Final"
  })
}

test "whatever fails, a document's fonts move together or not at all" with scenarios {
  with_server(() => {
    (fonts, ann) = (released_fonts(), sign_up("ann"))
    document = add_document(ann, fonts)
    both = fonts.adoption_json(`{"TEXT":2,"BOLD":2}`)
    reply = simulate(() => ann.put("{document}/revisions", both))

    saved = ann.get(document)
    expect saved.int_at("fonts.{fonts.text}") == saved.int_at("fonts.{fonts.bold}")
    if reply.end is :status(204) { expect saved.int_at("fonts.{fonts.text}") == 2 }
  })
}
