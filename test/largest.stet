// Runs the largest font and the largest samples through the built server, and kills it to see that
// they're on the disk. PROGRAM is the server's path, and URL is its address.
import exec
import json { Json }
import settings
import web

const glyph_count = 4_000
const group_count = 200
const exception_count = 60  // This brings a draft close to its limit of 8 MB.
const text_size = 250_000

data Login is Json { name: Text, password: Text }

data Design is Json {
  widths: Map<Text, Int> = Map(),
  substitutions: Map<Text, Text> = Map(),
  left_groups: Map<Text, List<Text>> = Map(),
  right_groups: Map<Text, List<Text>> = Map(),
  kerning: Map<Text, Map<Text, Int>> = Map(),
}

data Draft is Json { base: Int, summary: Text, spacing: Design }
data Layout is Json { text: Text, size: Int, line_width: Int, lines_per_page: Int }
data Sample is Json { name: Text, font: Text, revision: Int, layout: Layout }

// Every pair of glyphs is kerned by `amount` through its groups, except that each glyph has some
// exceptions.
fn largest_font(group_prefix: Str, amount: Int) -> Design {
  glyphs = List.filled_by(glyph_count, i => if i < 95 {
    "{Char(u8(32 + i))}"
  } else {
    "glyph_number_{i}.alt"
  })

  groups = List.filled_by(group_count, i => "@{group_prefix}{i}")
  var design = Design {}
  for i, glyph in glyphs {
    design.widths[glyph] = 500
    design.left_groups.get_or_insert(groups[i % group_count], []).push(glyph)
    for step in 0..exception_count {
      design.kerning.get_or_insert(glyph, Map())[glyphs[(i + step) % glyph_count]] = -5
    }
  }

  design.right_groups = design.left_groups
  design.substitutions["fi"] = glyphs[95]
  for left in groups {
    design.kerning[left] = Map.of(groups, right => (right, amount))
  }

  design
}

fn start() -> exec.Child {
  program = settings.program("PROGRAM") else panic("PROGRAM isn't set")
  options = exec.Start {
    output: :pipe,
    error: :inherit,
    settings: [
      exec.EnvVar { name: "FOUNDRY_NAME", value: "foundry" },
      exec.EnvVar { name: "FOUNDRY_PASSWORD", value: "a long password" },
    ],
    overrides: exec.any_environment(),
  }

  :started(server) = exec.start(program, options) else panic("the server didn't start")
  if Exec.stream(server, :output)?.next() is none { panic("the server didn't start") }
  server
}

fn call(api: web.Client, path: Url, body: Str? = none) -> json.Doc {
  began = Clock.monotonic()
  request = if body is some(text) {
    web.Request { method: "POST", body: :bytes("application/json", text) }
  } else {
    web.Request {}
  }

  response = api.request(path, request)
  Console.print(
    "{request.method} {Str(path)}: {Clock.monotonic() - began}, {response.body.size} bytes"
  )
  json.parse(response.body)
}

fn check(holds: Bool, what: Literal) {
  if not holds { panic("wrong: {what}") }
}

fn main() {
  url = settings.url("URL") else panic("URL isn't set")
  var api = web.Client { site: web.site(url), timeout: 120s }, server = start()
  login = json.encode(Login { name: "foundry", password: "a long password" })
  api.auth = web.bearer_from_secret(copy call(api, "/login", login).at("token").text(), url)
  font = copy call(api, "/fonts", `{"name":"Huge","units_per_em":1000}`).at("id").text()

  updates = [("a", -10, "first"), ("b", -10, "layout_safe"), ("b", 100, "may_move_text")]
  for base, (group_prefix, amount, label) in updates {
    draft = json.encode(Draft { base, summary: "", spacing: largest_font(group_prefix, amount) })
    id = copy call(api, "/fonts/{font}/drafts", draft).at("id").text()
    released = call(api, "/fonts/{font}/drafts/{id}/release", `{"version":1}`)
    check(released.at("label").text() == label, "the label")
  }

  // Prose, the most paragraphs, and the most lines.
  var ids = List<Text>()
  for (words, line_width) in [("the first figures ", 300), ("\n", 300), ("a ", 15)] {
    text = words.repeat(text_size).first_bytes(text_size)
    layout = Layout { text, size: 10, line_width, lines_per_page: 40 }
    sample = json.encode(Sample { name: "Report", font, revision: 1, layout })
    ids.push(call(api, "/samples", sample).at("id").text())
  }

  _ = exec.stop(server, :kill, 0s)
  server = start()

  revisions: Url = "/fonts/{font}/revisions"
  check(
    call(api, "{revisions}/3").at("spacing").decode<Design>() == largest_font("b", 100),
    "the spacing",
  )
  changed_pairs = glyph_count * (glyph_count - exception_count)
  last_notes = call(api, "{revisions}/3/notes?limit=10000&offset={changed_pairs - 10_000}")
  check(last_notes.at("note_count").int() == changed_pairs, "the count of notes")

  impact = call(api, "{revisions}/2/impact")
  for at, id in ids {
    check(
      impact.at("items").item(at).at("verdict").text() == "unchanged",
      "a safe update's verdict",
    )
    expected = if at == 1 { "unchanged" } else { "page_count_changes" }
    check(call(api, "/samples/{id}/comparison").at("verdict").text() == expected, "a verdict")
  }

  check(exec.stop(server, :term, 10s) is :exited(0), "the server's exit")
}
