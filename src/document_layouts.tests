const style_json = `{"font":"text","size":10,"line_width":22.5,"leading":10}`

fn layout_json(style_names: [Text], texts: [Text]) -> Text {
  styles = style_names.map(name => "\"{name}\":{style_json}").join(",")
  blocks =
    texts.map(text => json.object().put("style", "body").put("text", text).finish()).join(",")
  "\{\"page_height\":30,\"styles\":\{{styles}},\"blocks\":[{blocks}]}"
}

fn is_accepted(text: Str) -> Bool { json.try_decode<DocumentLayout>(text) is not none }

fn is_accepted_with(from: Str, to: Str) -> Bool {
  is_accepted(layout_json(["body"], ["o"]).replace(from, to))
}

test "a leading may be as tall as the page, and a space before may be taller" {
  expect is_accepted_with(`"leading":10`, `"leading":30`)
  expect not is_accepted_with(`"leading":10`, each(`"leading":30.01`, `"leading":0`))
  for (space, is_valid) in [(0, true), (100, true), (-1, false)] {
    expect is_accepted_with(`"leading":10`, "\"leading\":10,\"space_before\":{space}") == is_valid
  }
}

test "a block's style has to be defined" { expect not is_accepted(layout_json(["head"], ["o"])) }

test "there are 1 to 50 styles, with names of 1 to 40 characters" {
  names = List.filled_by(49, i => "style {i}")
  expect is_accepted(layout_json(names + ["body"], ["o"]))
  expect not is_accepted(layout_json(names + ["body", "one more"], ["o"]))
  expect is_accepted(layout_json(["body", "é".repeat(40)], ["o"]))
  expect not is_accepted(layout_json(["body", "e".repeat(each(0, 41))], ["o"]))
}

test "there are 1 to 5,000 blocks, with 250,000 bytes of text in all" {
  texts = List.filled_by(5_000, _ => "é".repeat(25))
  expect is_accepted(layout_json(["body"], texts))
  expect not is_accepted(layout_json(["body"], texts + [""]))
  expect not is_accepted(layout_json(["body"], texts[1..] + ["o".repeat(51)]))
  expect not is_accepted(layout_json(["body"], []))
}

test "each block has paragraphs as a sample does, and an empty one has a blank paragraph" {
  layout = json.decode<DocumentLayout>(layout_json(["body"], ["a\r\nb\n", "", "\u{feff}c\n\nd"]))
  expect layout.paragraphs().map(it => it.text) == ["a", "b", "", "c", "", "d"]
}
