import ./examples { Edit, ledger_with, small_font }
import ./glyphs { Side }
import ./spacing { Design }

const everything = Window { offset: 0, limit: 1_000 }

fn notes_after(replacements: [(Str, Str)]) -> List<Text> {
  notes = between(ledger_with([]), ledger_with(replacements), everything)
  expect notes.total == notes.items.size
  notes.items.map(note => json.encode(note))
}

test "a width that changes by one unit, or a glyph that's removed, gets a note" {
  expect notes_after([(`"o":500`, `"o":501`)])
    == [`{"kind":"glyph","glyph":"o","before":500,"after":501}`]
  expect notes_after([(`"o":500,`, "")])
    == [`{"kind":"glyph","glyph":"o","before":500,"after":null}`]
}

test "joining or parting existing letters gets a note" {
  expect notes_after([(`"fi":"f_i"`, "")])
    == [`{"kind":"substitution","letters":"fi","before":"f_i","after":null}`]
  expect notes_after([(`"fi":"f_i"`, `"fi":"f_i","ff":"f_f"`), (`"o":500`, `"o":500,"f_f":600`)])
    == [`{"kind":"substitution","letters":"ff","before":null,"after":"f_f"}`]
}

test "a new character gets no note, even with its own kerning and ligature" {
  expect notes_after([
    (`"o":500`, `"o":500,"l":250,"f_l":520,"Ä":600`),
    (`"fi":"f_i"`, `"fi":"f_i","fl":"f_l"`),
    (`["A","Á"]`, `["A","Á","Ä"]`),
  ]) == []
}

test "a group's kerning is reported for each pair that no exception hides" {
  expect notes_after([("-80", "-70")]) == [
    `{"kind":"pair","left":"A","right":"V","before":-80,"after":-70}`,
    `{"kind":"pair","left":"A","right":"W","before":-80,"after":-70}`,
    `{"kind":"pair","left":"Á","right":"V","before":-80,"after":-70}`,
  ]
}

test "moving a glyph into a kerned group gets a note, though no rule changed" {
  expect notes_after([(`["V","W"]`, `["V","W","o"]`)]) == [
    `{"kind":"pair","left":"A","right":"o","before":0,"after":-80}`,
    `{"kind":"pair","left":"Á","right":"o","before":0,"after":-80}`,
  ]
}

test "regrouping without changing the spacing gets no note" {
  expect notes_after([("@A", "@apex")]) == []
  expect notes_after([(`["A","Á"]`, `["A"]`), (`"Á":{"W":0}`, `"Á":{"V":-80}`)]) == []
  expect notes_after([(`["V","W"]`, `["V","W"],"@round":["o"]`)]) == []
}

// A slow model, which writes each rule over all of its pairs, from the least specific to the most.
fn expanded(design: Design) -> Map<(Glyph, Glyph), Int> {
  var pairs = Map<(Glyph, Glyph), Int>()
  for kind in [(false, false), (false, true), (true, false), (true, true)] {
    for left, rules in design.kerning {
      for right, amount in rules {
        if (left is :glyph(_), right is :glyph(_)) != kind { continue }
        lefts = match left {
          :glyph(it) => [it].map(g => g)
          :group(it) => design.left_groups[it]
        }

        rights = match right {
          :glyph(it) => [it].map(g => g)
          :group(it) => design.right_groups[it]
        }

        for first in lefts {
          for second in rights { pairs[(first, second)] = amount }
        }
      }
    }
  }

  pairs
}

test "the pair notes match a table of all pairs" (first: List<Edit>, second: List<Edit>) {
  (before, after) = (small_font(first), small_font(first + second))
  (old_pairs, new_pairs) = (expanded(before.design()), expanded(after.design()))
  kept = before.widths.keys().filter(glyph => after.widths.has(glyph))
  var expected = List<Note>()
  for left in kept {
    for right in kept {
      (was, now) = (old_pairs.get((left, right)) else 0, new_pairs.get((left, right)) else 0)
      if was != now {
        expected.push(:pair(PairNote { left, right, before: was, after: now }))
      }
    }
  }

  expect between(before, after, everything).items.filter(note => note is :pair(_)) == expected
}

test "spelling every group out as pairs gets no note" (edits: List<Edit>) {
  grouped = small_font(edits)
  var flat = Design { widths: grouped.widths, substitutions: grouped.substitutions }
  for (left, right), amount in expanded(grouped.design()) {
    flat.kerning.get_or_insert(Side.glyph(left), Map())[Side.glyph(right)] = amount
  }

  expect between(grouped, Spacing(flat), everything).total == 0
  expect between(Spacing(flat), grouped, everything).total == 0
}

test "windows join up to the whole list" (first: List<Edit>, second: List<Edit>) {
  (before, after) = (small_font(first), small_font(second))
  whole = between(before, after, everything)
  var joined = List<Note>()
  for offset in 0..whole.total + 3 by 3 {
    part = between(before, after, Window { offset, limit: 3 })
    expect part.total == whole.total
    joined.extend(part.items)
  }

  expect joined == whole.items
}
