// Runs the largest documents through the built server, and kills it to see that they're on the
// disk.
import exec
import web
import ./built_server {
  add_document, add_draft, add_font, call, check, kerned_font, release, sign_in, start,
}

fn main() {
  var server = start()
  api = sign_in("/login", "foundry")
  fonts = List.filled_by(8, _ => add_font(api))
  for font in fonts {
    for base in 0..2 {
      _ = release(api, font, add_draft(api, font, base, kerned_font(200, "a", base)))
    }
  }

  // The most pages, the most lines on a page, and the most reflows. "a a" is 15 points wide in
  // revision 1, so each block's 25 words go from 13 lines to 25.
  cases = [
    ("\n", 1, "unchanged", 250_000),
    ("\n", 100_000, "unchanged", 3),
    ("a ", 1, "page_count_changes", 125_000),
  ]

  ids = cases.map(((words, lines_per_page, _, _)) => {
    add_document(api, fonts, words, 15, lines_per_page)
  })

  _ = exec.stop(server, :kill, 0s)
  server = start()

  impact = call(api, "/fonts/{fonts[0]}/revisions/2/impact")
  for at, (_, _, verdict, page_count) in cases {
    update = call(api, "/documents/{ids[at]}/comparison")
    check(update.at("verdict").text() == verdict, "a comparison has the expected verdict")
    check(update.at("pages").at("after").int() == page_count, "a comparison has the expected pages")
    check(
      impact.at("items").item(at).at("verdict").text() == verdict,
      "the impact list has the same verdict",
    )
  }

  named = fonts.map(font => "\"{font}\":2").join(",")
  adoption = web.Request {
    method: "PUT",
    body: :bytes("application/json", "\{\"fonts\":\{{named}}}"),
  }

  _ = api.request("/documents/{ids[2]}/revisions", adoption)
  adopted = call(api, "/documents/{ids[2]}/comparison")
  check(adopted.at("verdict").text() == "unchanged", "nothing is left to move after adopting")
  check(exec.stop(server, :term, 10s) is :exited(0), "the server exits cleanly")
}
