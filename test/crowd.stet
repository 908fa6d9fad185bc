// Anyone can join, and a few bytes ask for seconds of work. This has ten customers each send as
// many costly requests as they may, and checks that those who come just after don't wait for them
// all. It goes by the order of the replies, and not by how fast this machine is.
import exec
import tasks
import web
import ./built_server {
  add_draft, add_font, add_sample, call, check, kerned_font, release, sign_in, start,
}

const glyph_count = 1_500
const crowd_size = 10
const calls_each = 8

// Returns when the reply came, which has to be a success.
fn answered_at(customer: web.Client, path: Url) -> MonotonicTime {
  _ = customer.request(path, web.Request {})
  Clock.monotonic()
}

fn main() {
  var server = start(core_count: "2")
  foundry = sign_in("/login", "foundry")
  font = add_font(foundry)
  for base in 0..2 {
    _ = release(foundry, font, add_draft(foundry, font, base, kerned_font(glyph_count, "a", base)))
  }

  crowd = List.filled_by(crowd_size, i => sign_in("/join", "customer{i}"))
  ann = sign_in("/join", "ann")
  path: Url = "/fonts/{font}/revisions/2/notes"
  draft = add_draft(foundry, font, 2, kerned_font(glyph_count, "a", 2))
  (crowd_times, released_at, ann_at) = tasks.all(
    () => tasks.map_index(crowd_size * calls_each, i => answered_at(crowd[i % crowd_size], path)),
    () => {
      _ = tasks.sleep(200ms)
      _ = release(foundry, font, draft)
      Clock.monotonic()
    },
    () => {
      _ = tasks.sleep(200ms)
      answered_at(ann, path)
    },
  )

  before_release = crowd_times.count(time => time < released_at)
  before_ann = crowd_times.count(time => time < ann_at)
  Console.print("{before_release} replies came before the release's, and {before_ann} before Ann's")
  check(before_release < crowd_times.size / 4, "the release doesn't wait for the crowd")
  check(before_ann < crowd_times.size / 2, "Ann doesn't wait for the crowd")
  check(exec.stop(server, :term, 10s) is :exited(0), "the server exits cleanly")
}
