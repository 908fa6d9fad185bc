// Ten customers keep as many of the slowest lists going as they may, and the foundry releases five
// times. It goes by the clock, so run it on an idle machine. AGENTS.md says how.
import exec
import tasks
import web
import /test/built_server {
  Design, add_draft, add_font, add_sample, check, grouped_font, release, sign_in, start,
}

const crowd_size = 10
const calls_each = 8

fn keep_listing(customer: web.Client, until: MonotonicTime) {
  while Clock.monotonic() < until {
    :response(reply) = customer.send("/samples?limit=200", web.Request {}) else panic("no reply")
    if reply.status != 200 {
      Console.print("a list got {reply.status}")
      check(reply.status == 503 and reply.body.contains(`"busy"`), "a list's failure")
    }
  }
}

fn main() {
  var server = start()
  foundry = sign_in("/login", "foundry")
  (font, large_font) = (add_font(foundry), add_font(foundry))
  var design = Design { widths: Map.of_pairs([(" ", 250), ("a", 500)]) }
  _ = release(foundry, font, add_draft(foundry, font, 0, design))
  design.widths["x"] = 500
  _ = release(foundry, font, add_draft(foundry, font, 1, design))
  _ = release(foundry, large_font, add_draft(foundry, large_font, 0, grouped_font(0)))

  crowd = List.filled_by(crowd_size, i => sign_in("/join", "customer{i}"))
  for customer in crowd {
    for _ in 0..200 { _ = add_sample(customer, font, "\n", 300) }
  }

  until = Clock.monotonic() + 60s
  _ = tasks.all(
    () => tasks.map_index(crowd_size * calls_each, i => keep_listing(crowd[i % crowd_size], until)),
    () => {
      _ = tasks.sleep(4s)
      for base in 1..=5 {
        draft = add_draft(foundry, large_font, base, grouped_font(base))
        began = Clock.monotonic()
        _ = release(foundry, large_font, draft)
        check(Clock.monotonic() - began < 10s, "the time that a release took")
      }
    },
  )

  check(exec.stop(server, :term, 10s) is :exited(0), "the server's exit")
}
