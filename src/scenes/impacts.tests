// The list of what a revision would do to all that a customer has saved in its font.
import server/scenarios { Reply }
import ../examples { plain_font, wider_o }
import ../main { with_server }
import ./steps {
  add_document, add_sample, add_to, id_in, impact_on, listed, log_in, plain_fonts, release,
  released_font, released_fonts, sign_up,
}

test "a layout-safe revision doesn't hide a change that the customer skipped" with scenarios {
  with_server(() => {
    (font, foundry, ann) = (released_font(), log_in("foundry"), sign_up("ann"))
    for text in ["oo oo", "AV"] { _ = add_sample(ann, font, text) }
    _ = add_sample(ann, released_font(), "in another font")
    _ = release(foundry, font, wider_o(), base: 1)
    expect release(foundry, font, wider_o(), base: 2) == "layout_safe"

    impact = ann.get("/fonts/{font}/revisions/3/impact")
    expect impact.int_at("items.size") == 2
    expect impact.text_at("items.0.verdict") == "lines_change"
    expect impact.text_at("items.1.verdict") == "unchanged"
    expect foundry.get("/fonts/{font}/revisions/3/impact").json_at("items") == "[]"
  })
}

test "an impact list says which verdicts rest on a guessed width" with scenarios {
  with_server(() => {
    (font, ann) = (released_font(plain_font()), sign_up("ann"))
    _ = release(log_in("foundry"), font, plain_font(`,"z":500`, o_width: 501), base: 1)
    texts = ["oo oo", "oq oq", "qq qq", "oz oz"]
    samples = texts.map(text => add_sample(ann, font, text, lines_per_page: 1))

    expect impact_on(ann, font, 2, at: 0) == ("page_count_changes", 1, 2, false)
    expect impact_on(ann, font, 2, at: 1) == ("page_count_changes", 1, 2, true)
    expect impact_on(ann, font, 2, at: 2) == ("unchanged", 1, 1, true)
    expect impact_on(ann, font, 2, at: 3) == ("page_count_changes", 1, 2, true)

    expect ann.put("{samples[3]}/revision", `{"revision":2}`).status() == 204
    expect impact_on(ann, font, 2, at: 3) == ("unchanged", 2, 2, false)
    expect impact_on(ann, font, 1, at: 3) == ("page_count_changes", 2, 1, true)
  })
}

test "an impact list moves just one of a document's fonts" with scenarios {
  with_server(() => {
    (fonts, ann) = (released_fonts(), sign_up("ann"))
    document = add_document(ann, fonts)
    expect impact_on(ann, fonts.bold, 2, at: 0) == ("lines_change", 1, 1, false)

    expect ann.put("{document}/revisions", fonts.adoption_json(`{"TEXT":2}`)).status() == 204
    expect impact_on(ann, fonts.bold, 2, at: 0) == ("page_count_changes", 1, 2, false)
    expect impact_on(ann, fonts.text, 2, at: 0) == ("unchanged", 1, 1, false)
    for (font, adopted) in [(fonts.text, 2), (fonts.bold, 1)] {
      expect ann.get("/fonts/{font}/revisions/2/impact").int_at("items.0.revision") == adopted
    }
  })
}

test "an impact list marks a guess in a document's other font" with scenarios {
  with_server(() => {
    (fonts, ann) = (released_fonts(), sign_up("ann"))
    document = add_document(ann, fonts, head: "q", body: "oo")
    update = ann.get("{document}/comparison?to={fonts.text}:2")
    expect update.text_at("verdict") == "uncertain" and update.json_at("estimated") == "true"
    expect update.json_at("missing_characters")
      == fonts.fill(`{"TEXT":{"before":[],"after":[]},"BOLD":{"before":["q"],"after":["q"]}}`)

    expected = [
      `[{"kind":"document","id":"ID","name":"ann annual","revision":1,"verdict":"uncertain",`,
      `"pages":{"before":1,"after":1},"estimated":true}]`,
    ].join("")

    expect ann.get("/fonts/{fonts.text}/revisions/2/impact").json_at("items")
      == expected.replace("ID", id_in(document))
  })
}

test "the pages of an impact list have each sample and document in the font once" with scenarios {
  with_server(() => {
    (fonts, other_fonts, ann) = (released_fonts(), released_fonts(), sign_up("ann"))
    kinds: List<Text> = ["document", "sample", "sample", "document", "document", "sample"]
    paths = kinds.map(kind => {
      if kind == "sample" { add_sample(ann, fonts.text, "oo") } else { add_document(ann, fonts) }
    })

    _ = (add_sample(ann, fonts.bold, "oo"), add_document(ann, other_fonts))
    impact = "/fonts/{fonts.text}/revisions/2/impact"
    expect listed(ann, impact) == paths.map(path => id_in(path))
    expect listed(ann, impact, "kind") == kinds and listed(ann, "/documents").size == 4
    expect ann.get("{impact}?from=zzz").int_at("items.size") == 6

    // Deleting the item that a cursor ends at skips no other.
    var from = ""
    for at, path in paths {
      page = ann.get("{impact}?limit=1&from={from}")
      expect page.int_at("items.size") == 1 and page.text_at("items.0.id") == id_in(path)
      expect (page.json_at("next") == "null") == (at == 5)
      if at < 5 { from = page.text_at("next") }
      expect ann.delete(path).status() == 204
    }
  })
}

fn ids_on(page: Reply) -> List<Text> {
  List.filled_by(page.int_at("items.size"), at => page.text_at("items.{at}.id"))
}

test "a page ends after 2.5 MB of text, counting a document's text in every font" with scenarios {
  set_time_limit(2m)
  with_server(() => {
    (fonts, ann, longest) = (plain_fonts(), sign_up("ann"), "o".repeat(250_000))
    _ = release(log_in("foundry"), fonts.text, plain_font(o_width: 501), base: 1)
    var saved = List.filled_by(9, _ => add_sample(ann, fonts.text, longest, lines_per_page: 1))
    mostly_bold = fonts.layout_json(head: longest[1..], body: "o", page_height: "100")
    saved.push(add_to(ann, "/documents", fonts.document_json("Annual", mostly_bold)))
    ten = saved.map(path => id_in(path))

    impact = "/fonts/{fonts.text}/revisions/2/impact"
    whole = ann.get(impact)
    expect ids_on(whole) == ten and whole.json_at("next") == "null"

    one_more = add_sample(ann, fonts.text, "o", lines_per_page: 1)
    first = ann.get(impact)
    second = ann.get("{impact}?from={first.text_at("next")}")
    expect ids_on(first) == ten
    expect ids_on(second) == [id_in(one_more)] and second.json_at("next") == "null"
  })
}
