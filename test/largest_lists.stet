// Lists a full quota of the largest samples, and of the largest documents. Each is behind a
// layout-safe revision that adds a character, so all of its text has to be searched.
import exec
import web
import ./built_server {
  add_document, add_draft, add_font, add_sample, call, check, impact_ids, kerned_font, release,
  sign_in, start,
}

const quota = 200
const words = "the first figures "

fn check_list(customer: web.Client, path: Url, font: Str) {
  began = Clock.monotonic()
  list = call(customer, path)
  listed_at = Clock.monotonic()
  _ = impact_ids(customer, font, 2, enough: quota / 5)
  check(
    listed_at - began < Clock.monotonic() - listed_at,
    "a list is quicker than a fifth of an impact list",
  )

  items = list.at("items").items().list()
  check(items.size == quota, "a list has the whole quota")
  check(
    items.all(item => item.at("update").text() == "layout_stays"),
    "each update is layout_stays",
  )

  impact = call(customer, "/fonts/{font}/revisions/2/impact?limit={quota}")
  check(impact.at("items").items().count() == 10, "a heavy impact list's page has ten items")
}

fn main() {
  var server = start()
  foundry = sign_in("/login", "foundry")
  fonts = List.filled_by(8, _ => add_font(foundry))
  for font in fonts {
    var design = kerned_font(200, "a", 0)
    _ = release(foundry, font, add_draft(foundry, font, 0, design))
    design.widths["€"] = 600
    _ = release(foundry, font, add_draft(foundry, font, 1, design))
  }

  (ann, bo) = (sign_in("/join", "ann"), sign_in("/join", "bo"))
  for _ in 0..quota {
    _ = add_sample(ann, fonts[0], words, 300)
    _ = add_document(bo, fonts, words, 300, lines_per_page: 40)
  }

  check_list(ann, "/samples?limit={quota}", fonts[0])
  check_list(bo, "/documents?limit={quota}", fonts[0])
  check(exec.stop(server, :term, 10s) is :exited(0), "the server exits cleanly")
}
