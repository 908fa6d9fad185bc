// Helpers for the tests that run the real server on a simulated network, disk and clock.
import json
import server/scenarios { Reply, TestClient, anonymous, as_user }

pub const server_settings: List<Text> = [
  "FOUNDRY_NAME=foundry",
  "FOUNDRY_PASSWORD=foundry password",
]

pub fn sign_up(name: Str) -> TestClient {
  as_user(name).with_login(anonymous().post("/join", "name={name}&password={name}+password", :form))
}

pub fn log_in(name: Str) -> TestClient {
  as_user(name)
    .with_login(anonymous().post("/login", "name={name}&password={name}+password", :form))
}

// Returns the new font's id.
pub fn add_font(staff: TestClient, units_per_em: Int = 1000) -> Text {
  staff.post("/fonts", "\{\"name\":\"Ledger\",\"units_per_em\":{units_per_em}}").text_at("id")
}

pub fn new_designer(name: Str) -> TestClient {
  designer = sign_up(name)
  expect log_in("foundry").put("/designers/{name}", "").status() == 204
  designer
}

pub fn draft_json(design_json: Str, base: Int = 0, version: Int? = none) -> Text {
  edited = if version is some(number) { "\"version\":{number}," } else { "" }
  "\{{edited}\"base\":{base},\"summary\":\"Spacing\",\"spacing\":{design_json}}"
}

// Returns the new draft's path.
pub fn add_draft(staff: TestClient, font: Str, design_json: Str, base: Int = 0) -> Text {
  id = staff.post("/fonts/{font}/drafts", draft_json(design_json, base)).text_at("id")
  "/fonts/{font}/drafts/{id}"
}

pub fn release_draft(foundry: TestClient, draft: Str, version: Int = 1) -> Reply {
  foundry.post("{draft}/release", "\{\"version\":{version}}")
}

// Drafts and releases the revision after `base`, and returns its label.
pub fn release(foundry: TestClient, font: Str, design_json: Str, base: Int = 0) -> Text {
  release_draft(foundry, add_draft(foundry, font, design_json, base)).text_at("label")
}

// In Ledger, "oo oo" fills one of these lines exactly.
pub fn layout_json(text: Str) -> Text {
  "\{\"text\":{json.quote(text)},\"size\":10.00,\"line_width\":22.50,\"lines_per_page\":2}"
}

pub fn named_layout_json(name: Str, text: Str) -> Text {
  "\{\"name\":\"{name}\",\"layout\":{layout_json(text)}}"
}

pub fn sample_json(name: Str, font: Str, text: Str) -> Text {
  "\{\"name\":\"{name}\",\"font\":\"{font}\",\"revision\":1,\"layout\":{layout_json(text)}}"
}

// Saves a sample in revision 1, and returns its path.
pub fn add_sample(customer: TestClient, font: Str, text: Str) -> Text {
  id = customer.post("/samples", sample_json("{customer.name} report", font, text)).text_at("id")
  "/samples/{id}"
}

// The ids of the two fonts that documents are set in.
pub data Fonts { text: Text, bold: Text }

// In both, "oo oo" is one line in revision 1, and two in revision 2.
pub fn released_fonts() -> Fonts {
  foundry = log_in("foundry")
  fonts = Fonts { text: add_font(foundry), bold: add_font(foundry, units_per_em: 2000) }
  _ = release(foundry, fonts.text, `{"widths":{" ":250,"o":500}}`)
  _ = release(foundry, fonts.text, `{"widths":{" ":250,"o":501}}`, base: 1)
  _ = release(foundry, fonts.bold, `{"widths":{" ":500,"o":1000}}`)
  _ = release(foundry, fonts.bold, `{"widths":{" ":500,"o":1002}}`, base: 1)
  fonts
}

// Puts the fonts' ids in place of TEXT and BOLD.
pub fn Fonts.fill(self, template: Str) -> Text {
  template.replace("TEXT", @text).replace("BOLD", @bold)
}

// A page of three lines, with a heading in Bold and a body in Text.
pub fn Fonts.layout_json(self, head: Str = "oo oo", body: Str = "oo oo") -> Text {
  style = [
    `{"font":"FONT","size":10.00,"line_width":22.50,"leading":10.00,"space_before":0.00,`,
    `"new_page":false,"keep_with_next":false,"widow_control":false}`,
  ].join("")

  [
    `{"page_height":30.00,"styles":{"head":` + style.replace("FONT", @bold),
    `,"body":` + style.replace("FONT", @text),
    `},"blocks":[{"style":"head","text":` + json.quote(head),
    `},{"style":"body","text":` + json.quote(body) + `}]}`,
  ].join("")
}

pub fn edit_json(name: Str, layout: Str) -> Text { "\{\"name\":\"{name}\",\"layout\":{layout}}" }

pub fn Fonts.document_json(self, name: Str, layout: Str) -> Text {
  "\{\"name\":\"{name}\",\"fonts\":{@fill(`{"TEXT":1,"BOLD":1}`)},\"layout\":{layout}}"
}

// Saves a document with both fonts on revision 1, and returns its path.
pub fn add_document(
  customer: TestClient,
  fonts: Fonts,
  head: Str = "oo oo",
  body: Str = "oo oo",
) -> Text {
  document = fonts.document_json("{customer.name} annual", fonts.layout_json(head, body))
  "/documents/{customer.post("/documents", document).text_at("id")}"
}

// `named` is the JSON of the fonts to move, as `Fonts.fill` takes it.
pub fn Fonts.adoption_json(self, named: Str) -> Text { "\{\"fonts\":{@fill(named)}}" }
