// Customers take turns at costly reads, so that a crowd of them can't use up the server.
import cores
import error
import server/http { Request }
import server/slots
import ./state { database, State }

// Each kind of work has its own queue, so that one comparison doesn't wait behind batches of them.
pub type Queue = notes | comparison | impact | list

// A read takes a few seconds alone, and several times that when every queue is full. That has to
// fit in what's left after the longest wait. It may compute for only 40 times `cpu` in all.
pub const route_options = http.Options { time_limit: 120s, cpu: 1500ms }
const max_wait = 40s

// A queue runs one read for each core at once, and only one for each customer.
pub fn read<T: Copy + Owned>(
  request: Request,
  queue: Queue,
  work: pure fn(State) -> T fails error.Error,
) -> T {
  core_count = cores.count()
  slots.run_when_free(
    queue.name,
    () => core_count,
    max_wait,
    max_per_tenant: 1,
    () => database.read(request, work),
  ) else fail error.unavailable(code: "busy")
}
