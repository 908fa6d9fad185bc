// Helpers for the tests that run the real server on a simulated network, disk and clock.
import json
import server/scenarios { Reply, TestClient, anonymous, as_user }
import ./examples { ledger_json, plain_font }

pub const server_settings: List<Text> = [
  "FOUNDRY_NAME=foundry",
  "FOUNDRY_PASSWORD=foundry password",
]

pub fn sign_up(name: Str) -> TestClient {
  as_user(name).with_login(anonymous().post("/join", "name={name}&password={name}+password", :form))
}

pub fn log_in(name: Str) -> TestClient {
  as_user(name)
    .with_login(anonymous().post("/login", "name={name}&password={name}+password", :form))
}

// Returns the new font's id.
pub fn add_font(staff: TestClient, units_per_em: Int = 1000) -> Text {
  staff.post("/fonts", "\{\"name\":\"Ledger\",\"units_per_em\":{units_per_em}}").text_at("id")
}

pub fn new_designer(name: Str) -> TestClient {
  designer = sign_up(name)
  expect log_in("foundry").put("/designers/{name}", "").status() == 204
  designer
}

pub fn draft_json(design_json: Str, base: Int = 0, version: Int? = none) -> Text {
  edited = if version is some(number) { "\"version\":{number}," } else { "" }
  "\{{edited}\"base\":{base},\"summary\":\"Spacing\",\"spacing\":{design_json}}"
}

// Returns the new draft's path.
pub fn add_draft(staff: TestClient, font: Str, design_json: Str, base: Int = 0) -> Text {
  add_to(staff, "/fonts/{font}/drafts", draft_json(design_json, base))
}

pub fn release_draft(foundry: TestClient, draft: Str, version: Int = 1) -> Reply {
  foundry.post("{draft}/release", "\{\"version\":{version}}")
}

// Drafts and releases the revision after `base`, and returns its label.
pub fn release(foundry: TestClient, font: Str, design_json: Str, base: Int = 0) -> Text {
  release_draft(foundry, add_draft(foundry, font, design_json, base)).text_at("label")
}

// Returns the id of a new font, whose revision 1 has this spacing.
pub fn released_font(design_json: Str = ledger_json) -> Text {
  foundry = log_in("foundry")
  font = add_font(foundry)
  _ = release(foundry, font, design_json)
  font
}

// In Ledger, "oo oo" fills one of these lines exactly. The lengths are JSON, so that a test can
// send one that's invalid.
pub fn layout_json(
  text: Str,
  size: Str = "10.00",
  line_width: Str = "22.50",
  lines_per_page: Int = 2,
) -> Text {
  "\{\"text\":{json.quote(text)},\"size\":{size},\"line_width\":{line_width},"
    + "\"lines_per_page\":{lines_per_page}}"
}

// The body of a new specimen, or of an edit to a sample or a document.
pub fn named_json(name: Str, layout: Str) -> Text { "\{\"name\":\"{name}\",\"layout\":{layout}}" }

pub fn sample_json(name: Str, font: Str, layout: Str, revision: Int = 1) -> Text {
  "\{\"name\":\"{name}\",\"font\":\"{font}\",\"revision\":{revision},\"layout\":{layout}}"
}

// Posts the body to a list, and returns the new item's path.
pub fn add_to(client: TestClient, list: Str, body: Str) -> Text {
  "{list}/{client.post(list, body).text_at("id")}"
}

// Saves a sample in revision 1, and returns its path.
pub fn add_sample(customer: TestClient, font: Str, text: Str, lines_per_page: Int = 2) -> Text {
  layout = layout_json(text, lines_per_page: lines_per_page)
  add_to(customer, "/samples", sample_json("{customer.name} report", font, layout))
}

// Returns the new specimen's path.
pub fn add_specimen(staff: TestClient, font: Str, layout: Str) -> Text {
  add_to(staff, "/fonts/{font}/specimens", named_json("Rounds", layout))
}

// The ids of the two fonts that documents are set in.
pub data Fonts { text: Text, bold: Text }

// In both, "oo oo" is one line in revision 1, and two in revision 2.
pub fn released_fonts() -> Fonts {
  foundry = log_in("foundry")
  fonts = Fonts { text: add_font(foundry), bold: add_font(foundry, units_per_em: 2000) }
  _ = release(foundry, fonts.text, plain_font())
  _ = release(foundry, fonts.text, plain_font(o_width: 501), base: 1)
  _ = release(foundry, fonts.bold, plain_font(space_width: 500, o_width: 1000))
  _ = release(foundry, fonts.bold, plain_font(space_width: 500, o_width: 1002), base: 1)
  fonts
}

// Each has only revision 1, which is `plain_font()`.
pub fn plain_fonts() -> Fonts {
  Fonts { text: released_font(plain_font()), bold: released_font(plain_font()) }
}

// Puts the fonts' ids in place of TEXT and BOLD.
pub fn Fonts.fill(self, template: Str) -> Text {
  template.replace("TEXT", @text).replace("BOLD", @bold)
}

// `options` is the JSON of any fields that a style may leave out.
fn style_json(font: Str, line_width: Str = "22.50", options: Str = "") -> Text {
  "\{\"font\":\"{font}\",\"size\":10.00,\"line_width\":{line_width},\"leading\":10.00{options}}"
}

// Each part is a style's name, its JSON, and the text of the one block that's set in it.
fn document_layout_json(page_height: Str, parts: [(Str, Text, Str)]) -> Text {
  styles = parts.map(((name, style, _)) => "\"{name}\":{style}").join(",")
  blocks = parts.map(((name, _, text)) => "\{\"style\":\"{name}\",\"text\":{json.quote(text)}}")
  "\{\"page_height\":{page_height},\"styles\":\{{styles}},\"blocks\":[{blocks.join(",")}]}"
}

// A document's layout with just one block, whose style leaves out all that it may.
pub fn one_block_json(
  font: Str,
  text: Str,
  line_width: Str = "22.50",
  page_height: Str = "30.00",
) -> Text {
  document_layout_json(page_height, [("body", style_json(font, line_width), text)])
}

// A page of three lines, with a heading in Bold and a body in Text. It has every field, as a reply
// does.
pub fn Fonts.layout_json(self, head: Str = "oo oo", body: Str = "oo oo") -> Text {
  options = `,"space_before":0.00,"new_page":false,"keep_with_next":false,"widow_control":false`
  document_layout_json("30.00", [
    ("head", style_json(@bold, options: options), head),
    ("body", style_json(@text, options: options), body),
  ])
}

// `revisions` has each font's id and its revision.
pub fn document_json(name: Str, revisions: [(Text, Int)], layout: Str) -> Text {
  fonts = json.encode(Map.of_pairs(revisions))
  "\{\"name\":\"{name}\",\"fonts\":{fonts},\"layout\":{layout}}"
}

// The same, with both fonts on revision 1.
pub fn Fonts.document_json(self, name: Str, layout: Str) -> Text {
  document_json(name, [(@text, 1), (@bold, 1)], layout)
}

// Saves a document with both fonts on revision 1, and returns its path.
pub fn add_document(
  customer: TestClient,
  fonts: Fonts,
  head: Str = "oo oo",
  body: Str = "oo oo",
) -> Text {
  document = fonts.document_json("{customer.name} annual", fonts.layout_json(head, body))
  add_to(customer, "/documents", document)
}

// `named` is the JSON of the fonts to move, as `Fonts.fill` takes it.
pub fn Fonts.adoption_json(self, named: Str) -> Text { "\{\"fonts\":{@fill(named)}}" }
