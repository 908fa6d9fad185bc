// Lines that overflow, in every kind of comparison.
import server/scenarios { TestClient }
import ../examples { plain_font }
import ../main { with_server }
import ./bodies { document_json, layout_json, one_block_json, sample_json }
import ./steps {
  add_draft, add_font, add_specimen, add_to, impact_on, log_in, release, release_draft,
  released_font, sign_up,
}

// Saves this text at size 10 on revision 1, as a sample and as a document, and returns their paths.
fn add_both(owner: TestClient, font: Str, text: Str, line_width: Str) -> List<Text> {
  sample = layout_json(text, line_width: line_width, lines_per_page: 10)
  document = one_block_json(font, text, line_width, page_height: "100")
  [
    add_to(owner, "/samples", sample_json("Report", font, sample)),
    add_to(owner, "/documents", document_json("Report", [(font, 1)], document)),
  ]
}

test "text without spaces isn't told that its breaks hold" with scenarios {
  with_server(() => {
    (foundry, ann, sentence) = (log_in("foundry"), sign_up("ann"), "今年度の業績は好調でした。")
    font = add_font(foundry)
    for base, width in [1000, 1100] {
      widths = sentence.char_list().map(character => "\"{character}\":{width}").join(",")
      _ = release(foundry, font, "\{\"widths\":\{{widths}}}", base)
    }

    for at, path in add_both(ann, font, sentence.repeat(200), line_width: "300") {
      for (number, verdict) in [(2, "uncertain"), (1, "unchanged")] {
        comparison = ann.get("{path}/comparison?{["revision=", "to={font}:"][at]}{number}")
        expect comparison.text_at("verdict") == verdict
        for count in ["lines", "overflowing_lines"] {
          expect comparison.json_at(count) == `{"before":1,"after":1}`
        }

        expect comparison.json_at(["missing_characters", "missing_characters.{font}"][at])
          == `{"before":[],"after":[]}`
        expect impact_on(ann, font, number, at) == (verdict, 1, 1, false)
      }
    }
  })
}

test "samples, documents and specimens count their overflowing lines" with scenarios {
  (text, verdict, counts) = each(
    ("oo oo", "same_breaks", `{"before":0,"after":0}`),
    ("oo oo\nooooooo", "uncertain", `{"before":1,"after":1}`),
    ("oooooo", "lines_change", `{"before":0,"after":1}`),
  )

  with_server(() => {
    (font, foundry, ann) = (released_font(plain_font()), log_in("foundry"), sign_up("ann"))
    _ = add_specimen(foundry, font, layout_json(text, line_width: "30", lines_per_page: 10))
    draft = add_draft(foundry, font, plain_font(o_width: 501), base: 1)
    compared = foundry.get("{draft}/specimens")
    expect compared.text_at("items.0.verdict") == verdict
    expect compared.json_at("items.0.overflowing_lines") == counts

    expect release_draft(foundry, draft).status() == 201
    for at, path in add_both(ann, font, text, line_width: "30") {
      comparison = ann.get("{path}/comparison")
      expect comparison.text_at("verdict") == verdict
      expect comparison.json_at("overflowing_lines") == counts
      expect impact_on(ann, font, 2, at) == (verdict, 1, 1, false)
    }
  })
}
