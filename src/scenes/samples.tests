// Saving a sample, comparing it with another revision, and adopting that.
import tasks
import server/scenarios { power_loss, start }
import ../examples { ledger_json, wider_o }
import ../main { with_server }
import ./bodies { layout_json, named_json, sample_json }
import ./steps { add_sample, log_in, release, released_font, sign_up }

test "a customer saves, edits and deletes a sample, which outlasts a power failure" with scenarios {
  with_server(() => {
    (font, ann) = (released_font(), sign_up("ann"))
    sample = add_sample(ann, font, "oo oo")
    expect ann.put(sample, named_json("Final", layout_json("AV"))).status() == 200

    power_loss()
    start([])
    expect ann.get(sample).json_at("layout") == layout_json("AV")
    expect ann.get("/samples").text_at("items.0.name") == "Final"
    expect ann.get("/fonts/{font}/revisions/1").json_at("spacing") == ledger_json

    expect ann.delete(sample).status() == 204
    expect ann.get("/samples").json_at("items") == "[]"
  })
}

test "a sample needs a released revision, and a layout that can be set" with scenarios {
  with_server(() => {
    (font, ann) = (released_font(), sign_up("ann"))
    unreleased = sample_json("Report", font, layout_json("oo"), revision: 2)
    expect ann.post("/samples", unreleased).status() == 404

    invalid_layouts = [
      layout_json("oo", size: "0"),
      layout_json("oo", line_width: "22.505"),
      layout_json("oo", lines_per_page: 0),
      layout_json(""),
    ]

    for layout in invalid_layouts {
      expect ann.post("/samples", sample_json("Report", font, layout)).status() == 400
    }
  })
}

test "neither another customer nor the foundry can reach a sample" with scenarios {
  with_server(() => {
    sample = add_sample(sign_up("ann"), released_font(), "oo oo")
    for other in [sign_up("bo"), log_in("foundry")] {
      expect other.get(sample).status() == 404 and other.delete(sample).status() == 404
      expect other.get("/samples").json_at("items") == "[]"
    }
  })
}

test "a customer sees that an update would add a page, and nothing moves until they adopt it"
    with scenarios {
  with_server(() => {
    (font, ann) = (released_font(), sign_up("ann"))
    sample = add_sample(ann, font, "AV\noo oo")
    _ = release(log_in("foundry"), font, wider_o(), base: 1)

    update = ann.get("{sample}/comparison")
    expect update.text_at("verdict") == "page_count_changes"
    expect update.json_at("revisions") == `{"before":1,"after":2}`
    expect update.json_at("pages") == `{"before":1,"after":2}`
    expect update.text_at("reflows.0.before.0.text") == "oo oo"
    expect ann.get(sample).int_at("revision") == 1

    expect ann.put("{sample}/revision", `{"revision":3}`).status() == 404
    expect ann.put("{sample}/revision", `{"revision":2}`).status() == 204
    expect ann.get("{sample}/comparison").text_at("verdict") == "unchanged"
    expect ann.get("{sample}/comparison?revision=1").int_at("pages.after") == 1
    expect ann.get("{sample}/comparison?revision=3").status() == 404
  })
}

test "a sample that's saved or edited after a release stays on its own revision" with scenarios {
  with_server(() => {
    (font, ann) = (released_font(), sign_up("ann"))
    early = add_sample(ann, font, "AV")
    _ = release(log_in("foundry"), font, wider_o(), base: 1)
    for sample in [early, add_sample(ann, font, "AV")] {
      expect ann.put(sample, named_json("Final", layout_json("oo oo"))).int_at("revision") == 1
      expect ann.get(sample).int_at("revision") == 1
      expect ann.get("{sample}/comparison").text_at("verdict") == "lines_change"
    }
  })
}

test "a sample is compared with the latest revision, however far behind it is" with scenarios {
  with_server(() => {
    (font, foundry, ann) = (released_font(), log_in("foundry"), sign_up("ann"))
    sample = add_sample(ann, font, "oo oo")
    _ = release(foundry, font, ledger_json, base: 1)
    _ = release(foundry, font, wider_o(), base: 2)

    update = ann.get("{sample}/comparison")
    expect update.json_at("revisions") == `{"before":1,"after":3}`
    expect update.text_at("verdict") == "lines_change"
  })
}

test "an edit and an adoption at the same time are both kept" with scenarios {
  with_server(() => {
    (font, ann) = (released_font(), sign_up("ann"))
    sample = add_sample(ann, font, "oo")
    _ = release(log_in("foundry"), font, wider_o(), base: 1)
    calls = [
      (sample, named_json("Final", layout_json("AV"))),
      ("{sample}/revision", "\{\"revision\":2}"),
    ]

    _ = simulate(only: [], () => tasks.map_index(2, i => ann.put(calls[i].0, calls[i].1)))
    expect ann.get(sample).int_at("revision") == 2 and ann.get(sample).text_at("name") == "Final"
  })
}

test "customers who ask for many comparisons at once each get their own" with scenarios {
  call_count = each(3, 16)  // With fewer calls, more of their orders are tried.
  with_server(() => {
    (font, owners) = (released_font(), [sign_up("ann"), sign_up("bo")])
    samples = [add_sample(owners[0], font, "oo oo"), add_sample(owners[1], font, "AV")]
    _ = release(log_in("foundry"), font, wider_o(), base: 1)
    verdicts = simulate(only: [], () => tasks.map_index(call_count, i => {
      owners[i % 2].get("{samples[i % 2]}/comparison").text_at("verdict")
    }))

    for i, verdict in verdicts { expect verdict == ["lines_change", "unchanged"][i % 2] }
  })
}
