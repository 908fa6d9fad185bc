// Runs the largest font and the largest samples through the built server, and kills it to see that
// they're on the disk.
import exec
import web
import ./built_server {
  Design, add_draft, add_font, add_sample, add_specimen, call, check, check_impact, exception_count,
  kerned_font, release, sign_in, start,
}

const glyph_count = 4_000

// A page of a draft's specimens ends after ten of the largest.
fn check_specimens(staff: web.Client, font: Str, base: Int) {
  var saved = List<Text>(), from = ""
  for _ in 0..12 { saved.push(add_specimen(staff, font)) }
  draft = add_draft(staff, font, base, kerned_font(200, "a", 0))
  for expected in saved.chunks(10) {
    page = call(staff, "/fonts/{font}/drafts/{draft}/specimens?from={from}")
    check(
      page.at("items").items().map(it => it.at("id").text()) == expected,
      "a page has the next ten specimens",
    )
    from = page.at("next").opt_text() else ""
  }

  check(from == "", "the last page of specimens has no next")
}

fn main() {
  var server = start()
  api = sign_in("/login", "foundry")
  font = add_font(api)

  updates = [("a", -10, "first"), ("b", -10, "layout_safe"), ("b", 100, "may_move_text")]
  for base, (group_prefix, amount, label) in updates {
    draft = add_draft(api, font, base, kerned_font(glyph_count, group_prefix, amount))
    check(release(api, font, draft) == label, "a release gets its label")
  }

  // Prose, the most paragraphs, and the most lines.
  ids = [("the first figures ", 300), ("\n", 300), ("a ", 15)].map(
    ((words, line_width)) => add_sample(api, font, words, line_width)
  )

  _ = exec.stop(server, :kill, 0s)
  server = start()

  revisions: Url = "/fonts/{font}/revisions"
  check(
    call(api, "{revisions}/3").at("spacing").decode<Design>() == kerned_font(glyph_count, "b", 100),
    "the spacing outlasts a kill",
  )
  changed_pairs = glyph_count * (glyph_count - exception_count)
  last_notes = call(api, "{revisions}/3/notes?limit=10000&offset={changed_pairs - 10_000}")
  check(last_notes.at("note_count").int() == changed_pairs, "each changed pair is counted")

  impact = call(api, "{revisions}/2/impact")
  for at, id in ids {
    check(
      impact.at("items").item(at).at("verdict").text() == "unchanged",
      "a safe update leaves each sample unchanged",
    )
    expected = if at == 1 { "unchanged" } else { "page_count_changes" }
    check(
      call(api, "/samples/{id}/comparison").at("verdict").text() == expected,
      "a comparison has the expected verdict",
    )
  }

  // slow/largest_impact.stet has all 200.
  check_impact(font, revision: 3, sample_count: 80)
  check_specimens(api, font, base: 3)
  check(exec.stop(server, :term, 10s) is :exited(0), "the server exits cleanly")
}
