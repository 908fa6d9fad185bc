// The requests that several scenes make. A helper that only one subject needs is in its own file.
import json
import server/access_test { Customer }
import server/scenarios { Reply, TestClient, anonymous, as_user, start }
import ../examples { ledger_json, plain_font, wider_o }
import ./bodies { Fonts, draft_json, font_json, layout_json, named_json, sample_json }

pub const server_settings: List<Text> = [
  "FOUNDRY_NAME=foundry",
  "FOUNDRY_PASSWORD=foundry password",
]

pub fn sign_up(name: Str) -> TestClient {
  as_user(name).with_login(anonymous().post("/join", "name={name}&password={name}+password", :form))
}

// `code` is JSON.
pub fn join_with(name: Str, code: Str?) -> Reply {
  field = if code is some(sent) { ",\"code\":{sent}" } else { "" }
  anonymous().post("/join", "\{\"name\":\"{name}\",\"password\":\"{name} password\"{field}}")
}

pub fn log_in(name: Str) -> TestClient {
  as_user(name)
    .with_login(anonymous().post("/login", "name={name}&password={name}+password", :form))
}

pub fn can_log_in(name: Str) -> Bool {
  anonymous().post("/login", "name={name}&password={name}+password", :form).status() == 200
}

pub fn new_designer(name: Str) -> TestClient {
  designer = sign_up(name)
  expect log_in("foundry").put("/designers/{name}", "").status() == 204
  designer
}

pub fn restart_with_foundry(name: Str) {
  start(["FOUNDRY_NAME={name}", "FOUNDRY_PASSWORD={name} password"])
}

// Posts the body to a list, and returns the new item's path.
pub fn add_to(client: TestClient, list: Str, body: Str) -> Text {
  "{list}/{client.post(list, body).text_at("id")}"
}

// Returns the new font's id.
pub fn add_font(staff: TestClient, units_per_em: Int = 1000) -> Text {
  staff.post("/fonts", font_json(units_per_em: units_per_em)).text_at("id")
}

// Returns the new draft's path.
pub fn add_draft(staff: TestClient, font: Str, design_json: Str, base: Int = 0) -> Text {
  add_to(staff, "/fonts/{font}/drafts", draft_json(design_json, base))
}

pub fn release_draft(foundry: TestClient, draft: Str, version: Int = 1) -> Reply {
  foundry.post("{draft}/release", "\{\"version\":{version}}")
}

// Drafts and releases the revision after `base`, and returns its label.
pub fn release(foundry: TestClient, font: Str, design_json: Str, base: Int = 0) -> Text {
  release_draft(foundry, add_draft(foundry, font, design_json, base)).text_at("label")
}

// Returns the id of a new font, whose revision 1 has this spacing.
pub fn released_font(design_json: Str = ledger_json) -> Text {
  foundry = log_in("foundry")
  font = add_font(foundry)
  _ = release(foundry, font, design_json)
  font
}

// In both, "oo oo" is one line in revision 1, and two in revision 2.
pub fn released_fonts() -> Fonts {
  foundry = log_in("foundry")
  fonts = Fonts { text: add_font(foundry), bold: add_font(foundry, units_per_em: 2000) }
  _ = release(foundry, fonts.text, plain_font())
  _ = release(foundry, fonts.text, plain_font(o_width: 501), base: 1)
  _ = release(foundry, fonts.bold, plain_font(space_width: 500, o_width: 1000))
  _ = release(foundry, fonts.bold, plain_font(space_width: 500, o_width: 1002), base: 1)
  fonts
}

// Each has only revision 1, which is `plain_font()`.
pub fn plain_fonts() -> Fonts {
  Fonts { text: released_font(plain_font()), bold: released_font(plain_font()) }
}

// Returns the new specimen's path.
pub fn add_specimen(staff: TestClient, font: Str, layout: Str) -> Text {
  add_to(staff, "/fonts/{font}/specimens", named_json("Rounds", layout))
}

// Saves a sample in revision 1, and returns its path.
pub fn add_sample(customer: TestClient, font: Str, text: Str, lines_per_page: Int = 2) -> Text {
  layout = layout_json(text, lines_per_page: lines_per_page)
  add_to(customer, "/samples", sample_json("{customer.name} report", font, layout))
}

// Saves a document with both fonts on revision 1, and returns its path.
pub fn add_document(
  customer: TestClient,
  fonts: Fonts,
  head: Str = "oo oo",
  body: Str = "oo oo",
) -> Text {
  document = fonts.document_json("{customer.name} annual", fonts.layout_json(head, body))
  add_to(customer, "/documents", document)
}

// Makes a customer who has tested and adopted an update to a font of their own. Some tests find
// each route by themselves, and learn from these requests how to make one work.
pub fn set_up_customer(name: Str) -> Customer {
  (foundry, owner, spare) = (log_in("foundry"), sign_up(name), log_in(name))
  font = add_font(foundry)
  _ = release(foundry, font, ledger_json)
  _ = release(foundry, font, wider_o(), base: 1)
  _ = add_specimen(foundry, font, layout_json("oo oo"))
  draft = add_draft(foundry, font, ledger_json, base: 2)
  _ = foundry.put(draft, draft_json(wider_o(), base: 2, version: 1))

  sample = add_sample(owner, font, "oo oo {name}")
  _ = owner.put(sample, named_json("{name} final", layout_json("oo oo {name}")))
  _ = owner.put("{sample}/revision", `{"revision":1}`)
  _ = owner.get("/fonts/{font}/revisions/2/impact")

  _ = new_designer("{name}s_guest")
  _ = foundry.delete("/designers/{name}s_guest")
  _ = sign_up("{name}s_visitor")
  _ = foundry.delete("/accounts/{name}s_visitor")
  Customer {
    people: [owner],
    leavers: [(spare, spare.new_request("POST", "/logout", ""))],
    staff: [foundry],
    staff_only: [
      "POST /fonts", "/fonts/:font/drafts/*", "/fonts/:font/specimens/*", "/designers/*",
      "/accounts/*",
    ],
  }
}

pub fn is_refusal(reply: Reply, status: Int, code: Str) -> Bool {
  reply.status() == status and reply.text_at("error") == code
}

pub fn id_in(path: Str) -> Text { path.cut_last('/').1 else panic("a path has a slash") }

// One field of each item of a list, which is read in pages of two.
pub fn listed(client: TestClient, path: Str, field: Str = "id") -> List<Text> {
  var found = List<Text>(), from = ""
  loop {
    page = client.get("{path}?limit=2&from={from}")
    size = page.int_at("items.size")
    expect size <= 2
    for at in 0..size {
      found.push(page.json_at("items.{at}.{field}").trim_chars("\""))
    }

    if page.json_at("next") == "null" { return found }
    from = page.text_at("next")
  }
}

// A field of a sample or a document, which has to be the same in its list and by its id. A string
// comes without its quotes.
pub fn field_of(owner: TestClient, path: Str, field: Str) -> Text {
  list = path.cut_last('/').0
  at = listed(owner, list).find(id_in(path)) else panic("it isn't listed")
  found = owner.get(path).json_at(field).trim_chars("\"")
  expect listed(owner, list, field)[at] == found
  found
}

// An item of an impact list, as its verdict, its pages before and after, and `estimated`.
pub fn impact_on(owner: TestClient, font: Str, number: Int, at: Int) -> (Text, Int, Int, Bool) {
  list = json.parse(owner.get("/fonts/{font}/revisions/{number}/impact").body)
  item = list.at("items").item(at)
  (
    item.at("verdict").text(),
    item.at("pages").at("before").int(),
    item.at("pages").at("after").int(),
    item.at("estimated").bool(),
  )
}
