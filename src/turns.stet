// Customers take turns at costly reads, so that a crowd of them can't use up the server.
import cores
import error
import server/http { Request }
import server/slots
import ./limits
import ./state { database, State }

// Each kind of work has its own queue, so that one comparison doesn't wait behind batches of them.
pub type Queue = notes | comparison | impact | list

// A queue runs one read for each core at once, and only one for each customer. A route that calls
// this needs the options `limits.queued_read`.
pub fn read<T: Copy + Owned>(
  request: Request,
  queue: Queue,
  work: pure fn(State) -> T fails error.Error,
) -> T {
  core_count = cores.count()
  slots.run_when_free(
    queue.name,
    () => core_count,
    limits.max_wait,
    max_per_tenant: 1,
    () => database.read(request, work),
  ) else fail error.unavailable(code: "busy")
}
