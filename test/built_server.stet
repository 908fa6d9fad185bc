// What the scripts share: the built server, and the largest inputs that it takes. PROGRAM is the
// server's path, and URL is its address.
import exec
import json { Json }
import random
import settings
import web

const group_count = 200

// With 4,000 glyphs, this brings a draft close to its limit of 8 MB.
pub const exception_count = 60
const text_size = 250_000
const ligatures = "fi fl ff ffi ffl Th st ct ft tt fj fb fh fk"

data Login is Json { name: Text, password: Text }

pub data Design is Json {
  widths: Map<Text, Int> = Map(),
  substitutions: Map<Text, Text> = Map(),
  left_groups: Map<Text, List<Text>> = Map(),
  right_groups: Map<Text, List<Text>> = Map(),
  kerning: Map<Text, Map<Text, Int>> = Map(),
}

data Draft is Json { base: Int, summary: Text, spacing: Design }
data Layout is Json { text: Text, size: Int, line_width: Int, lines_per_page: Int }
data Sample is Json { name: Text, font: Text, revision: Int, layout: Layout }
data Specimen is Json { name: Text, layout: Layout }

data Style { font: Text, size: Int, line_width: Int, leading: Int, keep_with_next: Bool }
data Block { style: Text, text: Text }
data DocumentLayout { page_height: Int, styles: Map<Text, Style>, blocks: List<Block> }
data Document is Json { name: Text, fonts: Map<Text, Int>, layout: DocumentLayout }

// Each glyph is 500 wide. They're dealt out to the groups, which are the same on both sides, and
// every pair of groups is kerned by `amount`.
fn font_of(glyphs: [Text], groups: [Text], amount: Int) -> Design {
  var design = Design {}
  for i, glyph in glyphs {
    design.widths[glyph] = 500
    design.left_groups.get_or_insert(groups[i % groups.size], []).push(glyph)
  }

  design.right_groups = design.left_groups
  for left in groups {
    design.kerning[left] = Map.of(groups, right => (right, amount))
  }

  design
}

// Every pair of glyphs is kerned by `amount` through its groups, except that each glyph has some
// exceptions.
pub fn kerned_font(glyph_count: Int, group_prefix: Str, amount: Int) -> Design {
  glyphs = List.filled_by(glyph_count, i => if i < 95 {
    "{Char(u8(32 + i))}"
  } else {
    "glyph_number_{i}.alt"
  })

  var design = font_of(glyphs, List.filled_by(group_count, i => "@{group_prefix}{i}"), amount)
  design.substitutions["fi"] = glyphs[95]
  for i, glyph in glyphs {
    for step in 0..exception_count {
      design.kerning.get_or_insert(glyph, Map())[glyphs[(i + step) % glyph_count]] = -5
    }
  }

  design
}

// 4,000 characters in 50 groups, with every pair of groups kerned by `amount`.
pub fn grouped_font(amount: Int) -> Design {
  glyphs = List.filled_by(4_000, i => {
    "{Char.of(u32(if i < 95 { 0x20 + i } else { 0x100 + i - 95 })) else panic("no surrogate")}"
  })

  font_of(glyphs, List.filled_by(50, i => "@g{i}"), amount)
}

// The same, with ligatures and exceptions that make text slow to set.
pub fn slow_font(amount: Int) -> Design {
  var design = grouped_font(amount)
  glyphs = design.widths.keys()
  for at, letters in ligatures.words().list() { design.substitutions[letters] = glyphs[200 + at] }
  for left in glyphs {
    design.kerning[left] = Map.of(glyphs[100..200], right => (right, -3))
  }

  design
}

pub fn random_text(edit rng: random.Rng, size: Size) -> Text {
  List.filled_by(size, _ => "{Char(u8(0x20 + rng.below(95)))}").join("")
}

pub fn start(core_count: Setting = "4", memory: Setting? = none) -> exec.Child {
  program = settings.program("PROGRAM") else panic("PROGRAM isn't set")
  var options = exec.Start {
    output: :pipe,
    error: :inherit,
    settings: [
      exec.EnvVar { name: "FOUNDRY_NAME", value: "foundry" },
      exec.EnvVar { name: "FOUNDRY_PASSWORD", value: "a long password" },
      exec.EnvVar { name: "STET_CORES", value: core_count },
    ],
    overrides: exec.any_environment(),
  }

  if memory is some(value) {
    options.settings.push(exec.EnvVar { name: "STET_MEMORY", value })
  }

  :started(server) = exec.start(program, options) else panic("the server didn't start")
  if Exec.stream(server, :output)?.next() is none { panic("the server didn't start") }
  server
}

// `route` is /join or /login.
pub fn sign_in(route: Url, name: Str) -> web.Client {
  url = settings.url("URL") else panic("URL isn't set")
  var api = web.Client { site: web.site(url), timeout: 120s }
  login = json.encode(Login { name, password: "a long password" })
  api.auth = web.bearer_from_secret(copy call(api, route, login).at("token").text(), url)
  api
}

pub fn call(api: web.Client, path: Url, body: Str? = none) -> json.Doc {
  began = Clock.monotonic()
  request = if body is some(text) {
    web.Request { method: "POST", body: :bytes("application/json", text) }
  } else {
    web.Request {}
  }

  response = api.request(path, request)
  Console.print(
    "{request.method} {Str(path)}: {Clock.monotonic() - began}, {response.body.size} bytes"
  )
  json.parse(response.body)
}

// `rule` says what should hold, as in "the server exits cleanly".
pub fn check(holds: Bool, rule: Literal) {
  if not holds { panic("it should hold that {rule}") }
}

// These five return the new id.
pub fn add_font(staff: web.Client) -> Text {
  call(staff, "/fonts", `{"name":"Huge","units_per_em":1000}`).at("id").text()
}

pub fn add_draft(staff: web.Client, font: Str, base: Int, spacing: Design) -> Text {
  draft = json.encode(Draft { base, summary: "", spacing })
  call(staff, "/fonts/{font}/drafts", draft).at("id").text()
}

// The words are repeated to make the longest text that's allowed, or one of this size.
pub fn add_sample(
  customer: web.Client,
  font: Str,
  words: Str,
  line_width: Int,
  size: Size = text_size,
) -> Text {
  text = words.repeat(size.ceil_div(words.size)).first_bytes(size)
  layout = Layout { text, size: 10, line_width, lines_per_page: 40 }
  sample = json.encode(Sample { name: "Report", font, revision: 1, layout })
  call(customer, "/samples", sample).at("id").text()
}

pub fn add_specimen(staff: web.Client, font: Str) -> Text {
  layout = Layout { text: "\n".repeat(text_size), size: 10, line_width: 300, lines_per_page: 40 }
  call(staff, "/fonts/{font}/specimens", json.encode(Specimen { name: "Blank", layout }))
    .at("id")
    .text()
}

// It has the most styles, blocks and text that are allowed. Every paragraph is kept with the next,
// so a page has the fewest places to end.
pub fn add_document(
  customer: web.Client,
  fonts: [Text],
  words: Str,
  line_width: Int,
  lines_per_page: Int,
) -> Text {
  names = List.filled_by(50, i => "{i}".pad_start(40, 'x'))
  var styles = Map<Text, Style>()
  for i, name in names {
    font = fonts[i % fonts.size]
    styles[name] = Style { font, size: 10, line_width, leading: 1, keep_with_next: true }
  }

  text = words.repeat(50).first_bytes(50)
  blocks = List.filled_by(text_size / 50, i => Block { style: names[i % 50], text })
  layout = DocumentLayout { page_height: lines_per_page, styles, blocks }
  document = Document { name: "Annual", fonts: Map.of(fonts, font => (font, 1)), layout }
  call(customer, "/documents", json.encode(document)).at("id").text()
}

// Returns the new revision's label.
pub fn release(foundry: web.Client, font: Str, draft: Str) -> Text {
  call(foundry, "/fonts/{font}/drafts/{draft}/release", `{"version":1}`).at("label").text()
}

// The ids in an impact list, from all of its pages, or from enough of them to have `enough`.
pub fn impact_ids(
  customer: web.Client,
  font: Str,
  revision: Int,
  enough: Int? = none,
) -> List<Text> {
  var ids = List<Text>(), from = ""
  loop {
    page = call(customer, "/fonts/{font}/revisions/{revision}/impact?limit=200&from={from}")
    check(page.at("items").items().count() > 0, "no page of an impact list is empty")
    for item in page.at("items").items() { ids.push(item.at("id").text()) }
    if enough is some(count) and ids.size >= count { return ids }
    from = page.at("next").opt_text() else return ids
  }
}

// Has a new customer save this many of the largest samples, and test them all.
pub fn check_impact(font: Str, revision: Int, sample_count: Int) {
  ann = sign_in("/join", "ann")
  var saved = List<Text>()
  for _ in 0..sample_count { saved.push(add_sample(ann, font, "the first figures ", 300)) }
  check(impact_ids(ann, font, revision) == saved, "the impact list has each sample, in order")
}
