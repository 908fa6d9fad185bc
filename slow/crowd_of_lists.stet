// Ten customers keep as many of the slowest lists going as they may, while the foundry releases.
// Then ten more fill the other queues. It goes by the clock, so run it on an idle machine.
// AGENTS.md says how.
import exec
import random
import tasks
import web
import /test/built_server {
  Design, add_draft, add_font, add_sample, call, check, grouped_font, random_text, release, sign_in,
  slow_font, start,
}

const crowd_size = 10
const list: Url = "/samples?limit=200"

// Each path is a call that they keep going.
data Customer { client: web.Client, paths: List<Url> }

fn keep_calling(client: web.Client, path: Url, until: MonotonicTime) {
  while Clock.monotonic() < until {
    :response(reply) = client.send(path, web.Request {}) else panic("no reply")
    if reply.status != 200 {
      Console.print("{Str(path)} got {reply.status}")
      check(reply.status == 503 and reply.body.contains(`"busy"`), "a call fails only as busy")
    }
  }
}

// Does `step` over and over for a minute, while the crowd keeps its calls going.
fn behind<E>(crowd: [Customer], longest: Duration, step: concurrent fn() fails E) {
  until = Clock.monotonic() + 60s
  _ = tasks.all(
    () => tasks.map(crowd, it => tasks.map(it.paths, path => keep_calling(it.client, path, until))),
    () => {
      _ = tasks.sleep(4s)
      while Clock.monotonic() < until {
        began = Clock.monotonic()
        step()
        check(Clock.monotonic() - began < longest, "each step ends in time")
        _ = tasks.sleep(1s)
      }
    },
  )
}

fn release_next(foundry: web.Client, font: Str) {
  base = call(foundry, "/fonts/{font}").at("latest_revision").int()
  _ = release(foundry, font, add_draft(foundry, font, base, grouped_font(base)))
}

fn crowd_of_lists(foundry: web.Client) -> List<Customer> {
  font = add_font(foundry)
  var design = Design { widths: Map.of_pairs([(" ", 250), ("a", 500)]) }
  _ = release(foundry, font, add_draft(foundry, font, 0, design))
  design.widths["x"] = 500
  _ = release(foundry, font, add_draft(foundry, font, 1, design))

  var crowd = List<Customer>()
  for i in 0..crowd_size {
    customer = sign_in("/join", "lister{i}")
    for _ in 0..200 { _ = add_sample(customer, font, "\n", 300) }
    crowd.push(Customer { client: customer, paths: List.filled(8, list) })
  }

  crowd
}

fn crowd_of_comparisons(foundry: web.Client) -> List<Customer> {
  font = add_font(foundry)
  for base in 0..2 {
    _ = release(foundry, font, add_draft(foundry, font, base, slow_font(40 * base)))
  }

  var crowd = List<Customer>(), rng = random.new(1)
  text = random_text(edit rng, 250_000)
  for i in 0..crowd_size {
    customer = sign_in("/join", "comparer{i}")
    samples = List.filled_by(10, _ => add_sample(customer, font, text, 30))
    paths: List<Url> = [
      "/fonts/{font}/revisions/2/impact",
      "/fonts/{font}/revisions/2/impact",
      "/fonts/{font}/revisions/2/notes",
      "/samples/{samples[0]}/comparison",
    ]

    crowd.push(Customer { client: customer, paths: paths + paths })
  }

  crowd
}

fn main() {
  var server = start()
  foundry = sign_in("/login", "foundry")
  font = add_font(foundry)
  release_next(foundry, font)

  var crowd = crowd_of_lists(foundry)
  crowd.append(crowd_of_comparisons(foundry))
  behind(crowd[..crowd_size], longest: 10s, () => release_next(foundry, font))
  behind(crowd, longest: 20s, () => release_next(foundry, font))

  // The other queues now have waits of up to 40 s, which a list doesn't share.
  ann = sign_in("/join", "ann")
  _ = add_sample(ann, font, "oo ", 300)
  behind(crowd[crowd_size..], longest: 2s, () => { _ = call(ann, list) })
  check(exec.stop(server, :term, 10s) is :exited(0), "the server exits cleanly")
}
