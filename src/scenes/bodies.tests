// The JSON that the scenes send. The fonts' spacings are in src/examples.tests.
import json

pub fn font_json(name: Str = "Ledger", units_per_em: Int = 1000) -> Text {
  "\{\"name\":\"{name}\",\"units_per_em\":{units_per_em}}"
}

pub fn draft_json(
  design_json: Str,
  base: Int = 0,
  version: Int? = none,
  summary: Str = "Spacing",
) -> Text {
  edited = if version is some(number) { "\"version\":{number}," } else { "" }
  "\{{edited}\"base\":{base},\"summary\":\"{summary}\",\"spacing\":{design_json}}"
}

// In Ledger, "oo oo" fills one of these lines exactly. The lengths are JSON, so that a test can
// send one that's invalid.
pub fn layout_json(
  text: Str,
  size: Str = "10.00",
  line_width: Str = "22.50",
  lines_per_page: Int = 2,
) -> Text {
  "\{\"text\":{json.quote(text)},\"size\":{size},\"line_width\":{line_width},"
    + "\"lines_per_page\":{lines_per_page}}"
}

// The body of a new specimen, or of an edit to a sample or a document.
pub fn named_json(name: Str, layout: Str) -> Text { "\{\"name\":\"{name}\",\"layout\":{layout}}" }

pub fn sample_json(name: Str, font: Str, layout: Str, revision: Int = 1) -> Text {
  "\{\"name\":\"{name}\",\"font\":\"{font}\",\"revision\":{revision},\"layout\":{layout}}"
}

// `options` is the JSON of any fields that a style may leave out.
fn style_json(font: Str, line_width: Str = "22.50", options: Str = "") -> Text {
  "\{\"font\":\"{font}\",\"size\":10.00,\"line_width\":{line_width},\"leading\":10.00{options}}"
}

// Each part is a style's name, its JSON, and the text of the one block that's set in it.
fn document_layout_json(page_height: Str, parts: [(Str, Text, Str)]) -> Text {
  styles = parts.map(((name, style, _)) => "\"{name}\":{style}").join(",")
  blocks = parts.map(((name, _, text)) => "\{\"style\":\"{name}\",\"text\":{json.quote(text)}}")
  "\{\"page_height\":{page_height},\"styles\":\{{styles}},\"blocks\":[{blocks.join(",")}]}"
}

// A document's layout with just one block, whose style leaves out all that it may.
pub fn one_block_json(
  font: Str,
  text: Str,
  line_width: Str = "22.50",
  page_height: Str = "30.00",
) -> Text {
  document_layout_json(page_height, [("body", style_json(font, line_width), text)])
}

// `revisions` has each font's id and its revision.
pub fn document_json(name: Str, revisions: [(Text, Int)], layout: Str) -> Text {
  fonts = json.encode(Map.of_pairs(revisions))
  "\{\"name\":\"{name}\",\"fonts\":{fonts},\"layout\":{layout}}"
}

// The ids of the two fonts that documents are set in.
pub data Fonts { text: Text, bold: Text }

// Puts the fonts' ids in place of TEXT and BOLD.
pub fn Fonts.fill(self, template: Str) -> Text {
  template.replace("TEXT", @text).replace("BOLD", @bold)
}

// A heading in Bold and a body in Text, by default on a page of three lines. It has every field, as
// a reply does.
pub fn Fonts.layout_json(
  self,
  head: Str = "oo oo",
  body: Str = "oo oo",
  page_height: Str = "30.00",
) -> Text {
  options = `,"space_before":0.00,"new_page":false,"keep_with_next":false,"widow_control":false`
  document_layout_json(page_height, [
    ("head", style_json(@bold, options: options), head),
    ("body", style_json(@text, options: options), body),
  ])
}

// A new document, with both fonts on revision 1.
pub fn Fonts.document_json(self, name: Str, layout: Str) -> Text {
  document_json(name, [(@text, 1), (@bold, 1)], layout)
}

// `named` is the JSON of the fonts to move, as `Fonts.fill` takes it.
pub fn Fonts.adoption_json(self, named: Str) -> Text { "\{\"fonts\":{@fill(named)}}" }
