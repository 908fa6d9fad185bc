// The notes on a draft, and on the update from one revision to another.
import json
import server/scenarios
import ../examples { ledger_json, plain_font }
import ../main { with_server }
import ../notes { Note }
import ./steps { add_draft, add_font, log_in, release, release_draft, released_font, sign_up }

test "a draft's notes show its real changes before it's released" with scenarios {
  with_server(() => {
    foundry = log_in("foundry")
    font = add_font(foundry)
    _ = release(foundry, font, ledger_json)
    updated = ledger_json.replace("-80", "-70").replace(`"o":500`, `"o":500,"z":450,"z.sc":400`)
    draft = add_draft(foundry, font, updated, base: 1)
    expect foundry.get("{draft}/notes?offset=1&limit=1").body
      == [
        `{"version":1,"since":1,"label":"may_move_text","added_glyphs":["z","z.sc"],"note_count":3,`,
        `"notes":[{"kind":"pair","left":"A","right":"W","before":-80,"after":-70}]}`,
      ].join("")
    expect sign_up("ann").get("{draft}/notes").status() == 403
  })
}

test "a customer who skipped revisions gets the notes since their own" with scenarios {
  with_server(() => {
    (foundry, ann) = (log_in("foundry"), sign_up("ann"))
    font = add_font(foundry)
    tighter = ledger_json.replace("-80", "-81")
    for base, design in [ledger_json, tighter, tighter.replace("@A", "@apex"), ledger_json] {
      _ = release(foundry, font, design, base)
    }

    revisions = "/fonts/{font}/revisions"
    expect ann.get("{revisions}/1/notes").text_at("label") == "first"
    expect ann.get("{revisions}/1/notes").int_at("added_glyphs.size") == 10
    expect ann.get("{revisions}/3/notes").json_at("notes") == "[]"
    expect ann.get("{revisions}/3/notes?since=1").text_at("label") == "may_move_text"
    expect ann.get("{revisions}/4/notes?since=1").text_at("label") == "layout_safe"
    for since in [-1, 0, 5] {
      expect ann.get("{revisions}/4/notes?since={since}").status() == 404
    }
  })
}

test "the notes since a later revision tell what going back would change" with scenarios {
  with_server(() => {
    (font, ann) = (released_font(plain_font()), sign_up("ann"))
    _ = release(log_in("foundry"), font, plain_font(o_width: 501), base: 1)

    back = ann.get("/fonts/{font}/revisions/1/notes?since=2")
    expect back.text_at("label") == "may_move_text" and back.int_at("note_count") == 1
    expect back.json_at("notes") == `[{"kind":"glyph","glyph":"o","before":501,"after":500}]`

    same = ann.get("/fonts/{font}/revisions/2/notes?since=2")
    expect same.text_at("label") == "layout_safe" and same.int_at("note_count") == 0
    expect same.json_at("notes") == "[]"
  })
}

// A font of 80 letters, with the first 40 kerned against the last 30 by their groups.
fn accented_font(amount: Int, space_width: Int) -> Text {
  letters = List.filled_by(80, i => "\"{Char(u8(176 + i))}\"")
  widths = letters.map(letter => "{letter}:500").join(",")
  [
    "\{\"widths\":\{\" \":{space_width},{widths}},",
    "\"left_groups\":\{\"@l\":[{letters[..40].join(",")}]},",
    "\"right_groups\":\{\"@r\":[{letters[50..].join(",")}]},",
    "\"kerning\":\{\"@l\":\{\"@r\":{amount}}}}",
  ].join("")
}

test "the pages of a draft's notes, and of its release's, have each change once" with scenarios {
  with_server(() => {
    foundry = log_in("foundry")
    font = add_font(foundry)
    _ = release(foundry, font, accented_font(-10, space_width: 250))
    draft = add_draft(foundry, font, accented_font(-12, space_width: 251), base: 1)
    change_count = 1 + 40 * 30
    for path in [draft, "/fonts/{font}/revisions/2"] {
      if path != draft {
        expect release_draft(foundry, draft).int_at("note_count") == change_count
      }

      var seen = Set<Text>()
      for (query, size) in [("", 1000), ("?offset=1000", 201), ("?offset=1201", 0)] {
        page = json.parse(foundry.get("{path}/notes{query}").body)
        listed = page.at("notes").decode<List<Note>>()
        expect page.at("note_count").int() == change_count and listed.size == size
        seen.extend(listed.map(note => json.encode(note)))
      }

      expect seen.size == change_count
    }
  })
}
