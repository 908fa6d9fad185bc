// Asks twice at once for an impact list of the largest samples, in a font that's slow to set.
// AGENTS.md says how to run it.
import exec
import random
import tasks
import /test/built_server {
  add_draft, add_font, add_sample, call, check, impact_ids, random_text, release, sign_in,
  slow_font, start,
}

fn main() {
  var server = start(), rng = random.new(1)
  foundry = sign_in("/login", "foundry")
  font = add_font(foundry)
  for base, amount in [0, 40] {
    _ = release(foundry, font, add_draft(foundry, font, base, slow_font(amount)))
  }

  (ann, bo) = (sign_in("/join", "ann"), sign_in("/join", "bo"))
  var saved = List<Text>()
  for _ in 0..200 {
    saved.push(add_sample(ann, font, random_text(edit rng, 250_000), 30))
    _ = add_sample(bo, font, random_text(edit rng, 1_000), 30, size: 1_000)
  }

  // A request may wait 40 s for its turn, so its own work has to be brief.
  path: Url = "/fonts/{font}/revisions/2/impact?limit=200"
  began = Clock.monotonic()
  _ = call(ann, path)
  check(Clock.monotonic() - began < 10s, "a page takes under 10 s")

  lists = tasks.map_index(2, i => {
    _ = tasks.sleep(1s * i)
    impact_ids(ann, font, 2)
  })

  check(lists.all(ids => ids == saved), "both heavy lists have each sample, in order")
  light = call(bo, path)
  check(light.at("items").items().count() == 200, "a light list has all 200 on one page")
  check(light.at("next").opt_text() is none, "a light list has no next page")
  check(exec.stop(server, :term, 10s) is :exited(0), "the server exits cleanly")
}
