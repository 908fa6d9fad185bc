import ./examples { ledger_json, spacing_from }

test "a design comes back as it was written" {
  design = json.decode<Design>(ledger_json)
  expect json.encode(Spacing(design).design()) == json.encode(design)
}

fn mistake_after(from: Str, to: Str) -> (Text, Mistake)? {
  _ = Spacing(json.decode<Design>(ledger_json.replace(from, to))) catch InvalidDesign(e) {
    return (e.place, e.mistake)
  }

  none
}

test "a mistake is refused, with its place" {
  expect mistake_after(`"fi":"f_i"`, `"fi":"f_l"`) == ("substitutions.fi", :unknown_glyph)
  expect mistake_after(`"fi":"f_i"`, `"fl":"f_i"`) == ("substitutions.fl", :unknown_glyph)
  expect mistake_after(`["A","Á"]`, `["A","Z"]`) == ("left_groups.@A[1]", :unknown_glyph)
  expect mistake_after(`["A","Á"]`, `[]`) == ("left_groups.@A", :empty_group)
  expect mistake_after(`["V","W"]`, `["V"],"@W":["W","V"]`)
    == ("right_groups.@W[1]", :grouped_twice)
  expect mistake_after(`"Á":{"W"`, `"Z":{"W"`) == ("kerning.Z", :unknown_glyph)
  expect mistake_after(`"@A":{"@V"`, `"@A":{"@A"`) == ("kerning.@A.@A", :unknown_group)
  expect spacing_from(`{"widths":{}}`) fails InvalidDesign { mistake: :no_glyphs, .. }
}

test "a width is a whole number of font units" {
  width = each("600.5", "-1", "65536")
  expect spacing_from(`{"widths":{"A":` + width + "}}") fails json.Error { .. }
}

test "a font has at most 4,000 glyphs" {
  var design = Design { widths: Map() }
  for number in 0..4_000 { design.widths[:named("g{number}")] = 500 }
  expect Spacing(design).widths.size == 4_000
  design.widths[:character('A')] = 500
  expect Spacing(design) fails InvalidDesign { mistake: :too_many_glyphs, .. }
}
