// The `update` of a sample or a document, and the latest revisions that come with it.
import tasks
import server/scenarios { power_loss, start }
import ../examples { plain_font }
import ../main { with_server }
import ./bodies { Fonts, document_json, layout_json, named_json, one_block_json, sample_json }
import ./steps {
  add_document, add_draft, add_sample, add_to, field_of, log_in, plain_fonts, release,
  release_draft, released_font, released_fonts, sign_up,
}

test "a sample's update goes by the labels of the revisions after its own" with scenarios {
  with_server(() => {
    (font, foundry, ann) = (released_font(plain_font()), log_in("foundry"), sign_up("ann"))
    sample = add_sample(ann, font, "oo oo")
    expect field_of(ann, sample, "update") == "none"
    _ = add_draft(foundry, font, plain_font(o_width: 501), base: 1)
    expect field_of(ann, sample, "update") == "none"

    releases = [
      (600, "layout_safe", "layout_stays"),
      (600, "layout_safe", "layout_stays"),
      (601, "may_move_text", "compare_first"),
      (600, "may_move_text", "compare_first"),
      (600, "layout_safe", "compare_first"),
    ]

    for at, (x_width, label, update) in releases {
      expect release(foundry, font, plain_font(",\"x\":{x_width}"), base: at + 1) == label
      expect field_of(ann, sample, "update") == update and ann.get(sample).int_at("revision") == 1
      expect ann.get("{sample}/comparison").text_at("verdict") == "unchanged"
    }

    for (number, update) in [(5, "layout_stays"), (6, "none"), (3, "compare_first")] {
      expect ann.put("{sample}/revision", "\{\"revision\":{number}}").status() == 204
      expect field_of(ann, sample, "update") == update
    }

    power_loss()
    start([])
    expect field_of(ann, sample, "update") == "compare_first"
  })
}

test "a sample whose missing character a layout-safe revision adds has to be compared first"
    with scenarios {
  with_server(() => {
    (font, foundry, ann) = (released_font(plain_font()), log_in("foundry"), sign_up("ann"))
    sample = add_sample(ann, font, "oo oo")

    // The € is as wide as the guess. Line endings and a byte order mark are never set.
    added = plain_font(`,"x":600,"€":500,"\n":0,"\r":0,"\ufeff":0`)
    for base, design in [plain_font(), added, added] {
      expect release(foundry, font, design, base + 1) == "layout_safe"
    }

    edits = [
      ("oo\nox oo", "compare_first", "page_count_changes"),
      ("oo o€", "compare_first", "uncertain"),
      ("oo oq", "layout_stays", "unchanged"),
      ("\u{feff}oo\r\noo\n", "layout_stays", "unchanged"),
      ("oo\roo", "compare_first", "lines_change"),
      ("ox oo", "compare_first", "lines_change"),
    ]

    for (text, update, verdict) in edits {
      expect ann.put(sample, named_json("Final", layout_json(text))).status() == 200
      expect field_of(ann, sample, "update") == update
      expect ann.get("{sample}/comparison").text_at("verdict") == verdict
    }

    expect ann.put("{sample}/revision", `{"revision":3}`).status() == 204
    expect field_of(ann, sample, "update") == "layout_stays"
  })
}

test "saving, editing and an impact list say nothing of a sample's update" with scenarios {
  with_server(() => {
    (font, ann) = (released_fonts().text, sign_up("ann"))
    saved = ann.post("/samples", sample_json("Report", font, layout_json("oo oo")))
    id = saved.text_at("id")
    expect saved.body == "\{\"id\":\"{id}\",\"name\":\"Report\",\"font\":\"{font}\",\"revision\":1}"
    expect ann.put("/samples/{id}", named_json("Report", layout_json("oo"))).body == saved.body
    expect not ann.get("/fonts/{font}/revisions/2/impact").contains("update")
  })
}

test "a document's update goes by every font, even one that no style uses" with scenarios {
  with_server(() => {
    (foundry, ann) = (log_in("foundry"), sign_up("ann"))
    fonts = plain_fonts()
    for at, x_width in [600, 600, 601, 600, 600] {
      _ = release(foundry, fonts.text, plain_font(",\"x\":{x_width}"), base: at + 1)
    }

    revisions = [(fonts.text, 5), (fonts.bold, 1)]
    body = document_json("Annual", revisions, one_block_json(fonts.text, "oo oo"))
    document = add_to(ann, "/documents", body)
    expect field_of(ann, document, "update") == "layout_stays"
    expect ann.put("{document}/revisions", fonts.adoption_json(`{"TEXT":6}`)).status() == 204
    expect field_of(ann, document, "update") == "none"

    _ = release(foundry, fonts.bold, plain_font(), base: 1)
    expect field_of(ann, document, "update") == "layout_stays"
    _ = release(foundry, fonts.bold, plain_font(o_width: 501), base: 2)
    expect field_of(ann, document, "update") == "compare_first"
    expect ann.get(document).json_at("fonts") == fonts.fill(`{"TEXT":6,"BOLD":1}`)

    expect ann.put("{document}/revisions", fonts.adoption_json(`{"BOLD":3}`)).status() == 204
    expect field_of(ann, document, "update") == "none"
  })
}

test "an added character counts only in the blocks that are set in its font" with scenarios {
  with_server(() => {
    (foundry, ann) = (log_in("foundry"), sign_up("ann"))
    fonts = plain_fonts()
    document = add_document(ann, fonts)
    expect release(foundry, fonts.text, plain_font(`,"x":600`), base: 1) == "layout_safe"
    expect release(foundry, fonts.bold, plain_font(`,"z":600`), base: 1) == "layout_safe"

    edits = [
      ("ox oo", "oz oo", "layout_stays", "unchanged"),
      ("oo oo", "ox oo", "compare_first", "lines_change"),
      ("oz oo", "oo oo", "compare_first", "lines_change"),
    ]

    for (head, body, update, verdict) in edits {
      expect ann.put(document, named_json("Final", fonts.layout_json(head, body))).status() == 200
      expect field_of(ann, document, "update") == update
      expect ann.get("{document}/comparison").text_at("verdict") == verdict
    }

    expect ann.put("{document}/revisions", fonts.adoption_json(`{"BOLD":2}`)).status() == 204
    expect field_of(ann, document, "update") == "layout_stays"
  })
}

test "saving, editing and an impact list say nothing of a document's update" with scenarios {
  with_server(() => {
    (fonts, ann) = (released_fonts(), sign_up("ann"))
    saved = ann.post("/documents", fonts.document_json("Annual", fonts.layout_json()))
    id = saved.text_at("id")
    expect saved.body
      == fonts.fill(`{"id":"ID","name":"Annual","fonts":{"TEXT":1,"BOLD":1}}`).replace("ID", id)
    expect ann.put("/documents/{id}", named_json("Annual", fonts.layout_json())).body == saved.body
    expect not ann.get("/fonts/{fonts.text}/revisions/2/impact").contains("update")
  })
}

test "a release, an adoption and an edit that race each show in the next update" with scenarios {
  with_server(() => {
    (font, foundry, ann) = (released_font(plain_font()), log_in("foundry"), sign_up("ann"))
    (adopted, edited) = (add_sample(ann, font, "ox"), add_sample(ann, font, "ox"))
    _ = release(foundry, font, plain_font(`,"x":600`), base: 1)
    draft = add_draft(foundry, font, plain_font(`,"x":600`), base: 2)
    released = add_sample(ann, font, "ox")
    expect ann.put("{released}/revision", `{"revision":2}`).status() == 204
    samples = [released, adopted, edited]
    expect samples.map(it => field_of(ann, it, "update"))
      == ["none", "compare_first", "compare_first"]

    seen = simulate(only: [], () => tasks.map_index(3, i => {
      _ = match i {
        0 => release_draft(foundry, draft)
        1 => ann.put("{adopted}/revision", `{"revision":2}`)
        else => ann.put(edited, named_json("Final", layout_json("oo")))
      }

      ann.get(samples[i]).text_at("update")
    }))

    // The adoption may be read before the release or after it.
    expect seen[0] == "layout_stays" and seen[1] != "compare_first" and seen[2] == "layout_stays"
    for sample in samples { expect field_of(ann, sample, "update") == "layout_stays" }
  })
}

test "an update names the revisions that it speaks of" with scenarios {
  with_server(() => {
    (foundry, ann) = (log_in("foundry"), sign_up("ann"))
    fonts = plain_fonts()
    sample = add_sample(ann, fonts.text, "oo oo", lines_per_page: 1)
    document = add_document(ann, fonts)
    expect field_of(ann, sample, "update") == "none"
    expect field_of(ann, sample, "latest_revision") == "1"
    expect ann.get(sample).json_at("latest_revision") == "1"  // It's a number, and not a string.
    expect field_of(ann, document, "latest_revisions") == fonts.fill(`{"TEXT":1,"BOLD":1}`)

    _ = release(foundry, fonts.text, plain_font(`,"x":600`), base: 1)
    expect field_of(ann, sample, "update") == "layout_stays"
    expect field_of(ann, sample, "latest_revision") == "2"

    _ = release(foundry, fonts.text, plain_font(`,"x":600`, o_width: 501), base: 2)
    expect ann.get("{sample}/comparison").text_at("verdict") == "page_count_changes"
    expect ann.get("{sample}/comparison?revision=2").text_at("verdict") == "unchanged"
    expect ann.put("{sample}/revision", `{"revision":2}`).status() == 204
    expect field_of(ann, sample, "update") == "compare_first"
    expect field_of(ann, sample, "latest_revision") == "3"
    expect field_of(ann, document, "latest_revisions") == fonts.fill(`{"TEXT":3,"BOLD":1}`)
  })
}

type OWidth = Int where 499 <= it <= 501

// A release of Text or of Bold, with an o of this width.
data FontRelease { is_bold: Bool, o_width: OWidth }
type FontReleases = List<FontRelease> where it.size <= 3

fn release_all(fonts: Fonts, releases: FontReleases) {
  foundry = log_in("foundry")
  for it in releases {
    font = if it.is_bold { fonts.bold } else { fonts.text }
    base = foundry.get("/fonts/{font}").int_at("latest_revision")
    _ = release(foundry, font, plain_font(o_width: it.o_width), base)
  }
}

test "after layout_stays, adopting what the reply named moves nothing, whatever came out since" (
  earlier: FontReleases,
  since: FontReleases,
) with scenarios {
  set_time_limit(2m)
  with_server(() => {
    (fonts, ann) = (plain_fonts(), sign_up("ann"))
    (sample, document) = (add_sample(ann, fonts.text, "oo oo"), add_document(ann, fonts))
    release_all(fonts, [FontRelease { is_bold: false, o_width: 500 }])
    release_all(fonts, earlier)
    (of_sample, of_document) = (ann.get(sample), ann.get(document))
    release_all(fonts, since)

    adoptions = [
      (sample, of_sample, "revision", "\{\"revision\":{of_sample.json_at("latest_revision")}}"),
      (
        document,
        of_document,
        "revisions",
        fonts.adoption_json(of_document.json_at("latest_revisions")),
      ),
    ]

    for (path, told, route, adoption) in adoptions {
      expect ann.put("{path}/{route}", adoption).status() == 204
      if told.text_at("update") == "layout_stays" {
        // Going back moves just what adopting did.
        back = if path == sample { "revision=1" } else { "to={fonts.text}:1,{fonts.bold}:1" }
        expect ann.get("{path}/comparison?{back}").text_at("verdict") == "unchanged"
      }

      if since.is_empty() { expect field_of(ann, path, "update") == "none" }
    }
  })
}
