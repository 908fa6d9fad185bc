// What all the lists have in common.
import tasks
import server/scenarios { anonymous }
import ../examples { ledger_json }
import ../main { with_server }
import ./bodies { layout_json }
import ./steps {
  add_document, add_draft, add_sample, add_specimen, id_in, listed, log_in, release, released_font,
  released_fonts, sign_up,
}

test "the pages of each list have all that belongs there, and nothing of another font"
    with scenarios {
  with_server(() => {
    (foundry, ann) = (log_in("foundry"), sign_up("ann"))
    fonts = List.filled_by(3, _ => released_font())
    var drafts = List.filled(3, List<Text>()), specimens = copy drafts, samples = copy drafts
    for base in 1..=3 {
      for at, font in fonts {
        drafts[at].push(id_in(add_draft(foundry, font, ledger_json, base)))
        specimens[at].push(id_in(add_specimen(foundry, font, layout_json("oo"))))
        samples[at].push(id_in(add_sample(ann, font, "oo")))
        _ = release(foundry, font, ledger_json, base)
      }
    }

    expect listed(anonymous(), "/fonts") == fonts
    expect listed(ann, "/samples") == samples.flat_map(ids => ids).sorted()
    for at, font in fonts {
      expect listed(ann, "/fonts/{font}/revisions", "number") == ["4", "3", "2", "1"]
      expect listed(ann, "/fonts/{font}/revisions/4/impact") == samples[at]
      expect listed(foundry, "/fonts/{font}/drafts") == drafts[at]
      expect listed(foundry, "/fonts/{font}/specimens") == specimens[at]
      expect listed(foundry, "/fonts/{font}/drafts/{drafts[at][0]}/specimens") == specimens[at]
    }
  })
}

test "customers who ask for many lists at once each get their own" with scenarios {
  with_server(() => {
    (fonts, owners) = (released_fonts(), [sign_up("ann"), sign_up("bo")])
    saved = owners.map(owner => [add_sample(owner, fonts.text, "oo"), add_document(owner, fonts)])
    ids = simulate(only: [], () => tasks.map_index(8, i => {
      owners[i % 2].get(["/samples", "/documents"][i / 4]).text_at("items.0.id")
    }))

    for i, id in ids { expect id == id_in(saved[i % 2][i / 4]) }
  })
}
