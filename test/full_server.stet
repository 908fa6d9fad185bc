// Strangers fill the server's memory, and the foundry makes room again by removing them.
import error
import exec
import tasks
import web
import ./built_server {
  add_draft, add_font, add_sample, call, check, kerned_font, release, sign_in, start,
}

const stranger_count = 5

// Returns false if the server is full.
fn can_save(customer: web.Client, font: Str) -> Bool {
  _ = add_sample(customer, font, "filler ", 300) catch error.Error(e) {
    // At the limit, the library answers either "low on memory" (503) or "memory is full" (507).
    check(e.code == "503" or e.code == "507", "a save is refused only for lack of memory")
    return false
  }

  true
}

fn main() {
  // With much less, a nearly full server can't spare the memory to read a large sample.
  var server = start(memory: "300M")
  foundry = sign_in("/login", "foundry")
  font = add_font(foundry)
  _ = release(foundry, font, add_draft(foundry, font, 0, kerned_font(200, "a", 0)))
  ann = sign_in("/join", "ann")

  // There's room for about 780 samples, so each stays within their quota.
  strangers = List.filled_by(stranger_count, i => sign_in("/join", "stranger{i}"))
  var turn = 0
  while can_save(strangers[turn % stranger_count], font) { turn += 1 }
  check(turn > 500, "the strangers save over 500 samples")

  accounts = call(sign_in("/login", "foundry"), "/accounts")
  check(accounts.at("items").items().count() == stranger_count + 2, "every account is listed")
  for i in 0..stranger_count {
    _ = foundry.request("/accounts/stranger{i}", web.Request { method: "DELETE" })
  }

  // Their samples are deleted in the background, so Ann may have to wait.
  deadline = Clock.monotonic() + 60s
  for _ in 0..100 {
    while not can_save(ann, font) {
      check(Clock.monotonic() < deadline, "there's room again within a minute")
      _ = tasks.sleep(100ms)
    }
  }

  check(exec.stop(server, :term, 10s) is :exited(0), "the server exits cleanly")
}
