// Helpers for the tests that run the real server on a simulated network, disk and clock.
import json
import server/scenarios { Reply, TestClient, anonymous, as_user }

pub const server_settings: List<Text> = [
  "FOUNDRY_NAME=foundry",
  "FOUNDRY_PASSWORD=foundry password",
]

pub fn sign_up(name: Str) -> TestClient {
  as_user(name).with_login(anonymous().post("/join", "name={name}&password={name}+password", :form))
}

pub fn log_in(name: Str) -> TestClient {
  as_user(name)
    .with_login(anonymous().post("/login", "name={name}&password={name}+password", :form))
}

// Returns the new font's id.
pub fn add_font(staff: TestClient, units_per_em: Int = 1000) -> Text {
  staff.post("/fonts", "\{\"name\":\"Ledger\",\"units_per_em\":{units_per_em}}").text_at("id")
}

pub fn new_designer(name: Str) -> TestClient {
  designer = sign_up(name)
  expect log_in("foundry").put("/designers/{name}", "").status() == 204
  designer
}

pub fn draft_json(design_json: Str, base: Int = 0, version: Int? = none) -> Text {
  edited = if version is some(number) { "\"version\":{number}," } else { "" }
  "\{{edited}\"base\":{base},\"summary\":\"Spacing\",\"spacing\":{design_json}}"
}

// Returns the new draft's path.
pub fn add_draft(staff: TestClient, font: Str, design_json: Str, base: Int = 0) -> Text {
  id = staff.post("/fonts/{font}/drafts", draft_json(design_json, base)).text_at("id")
  "/fonts/{font}/drafts/{id}"
}

pub fn release_draft(foundry: TestClient, draft: Str, version: Int = 1) -> Reply {
  foundry.post("{draft}/release", "\{\"version\":{version}}")
}

// Drafts and releases the revision after `base`, and returns its label.
pub fn release(foundry: TestClient, font: Str, design_json: Str, base: Int = 0) -> Text {
  release_draft(foundry, add_draft(foundry, font, design_json, base)).text_at("label")
}

// In Ledger, "oo oo" fills one of these lines exactly.
pub fn layout_json(text: Str) -> Text {
  "\{\"text\":{json.quote(text)},\"size\":10.00,\"line_width\":22.50,\"lines_per_page\":2}"
}

pub fn named_layout_json(name: Str, text: Str) -> Text {
  "\{\"name\":\"{name}\",\"layout\":{layout_json(text)}}"
}

pub fn sample_json(name: Str, font: Str, text: Str) -> Text {
  "\{\"name\":\"{name}\",\"font\":\"{font}\",\"revision\":1,\"layout\":{layout_json(text)}}"
}

// Saves a sample in revision 1, and returns its path.
pub fn add_sample(customer: TestClient, font: Str, text: Str) -> Text {
  id = customer.post("/samples", sample_json("{customer.name} report", font, text)).text_at("id")
  "/samples/{id}"
}
