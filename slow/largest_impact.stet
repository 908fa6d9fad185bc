// Asks the built server for the impact of the largest font on a full quota of the largest samples,
// and of documents. AGENTS.md says how to run it.
import exec
import /test/built_server {
  add_document, add_draft, add_font, check, check_impact, impact_ids, kerned_font, release, sign_in,
  start,
}

fn main() {
  var server = start()
  foundry = sign_in("/login", "foundry")
  font = add_font(foundry)
  for base in 0..2 {
    _ = release(foundry, font, add_draft(foundry, font, base, kerned_font(4_000, "a", base)))
  }

  check_impact(font, revision: 2, sample_count: 200)

  bo = sign_in("/join", "bo")
  for _ in 0..200 {
    _ = add_document(bo, [font], "the first figures ", 50, lines_per_page: 1)
  }

  check(impact_ids(bo, font, 2).size == 200, "the impact list has all 200 documents")
  check(exec.stop(server, :term, 10s) is :exited(0), "the server exits cleanly")
}
