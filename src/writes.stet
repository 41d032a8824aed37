// No write may succeed while ignoring something that it was sent.
import error
import json { Json }
import server/http
import ./access { Badge }

// Every request comes here before its route. No write reads a query, so one that has any is
// refused.
pub data QueryFirst {}

pub QueryFirst is http.Order<Badge> {
  fn answer(
    self,
    edit arrived: http.Arrived<Badge>,
    steps: http.OrderSteps<Badge>,
  ) -> http.Response {
    if arrived.request().method is "POST" | "PUT" | "PATCH" | "DELETE" {
      query = arrived.request().target().cut('?').1 else ""
      error.check(query.is_empty(), "A write takes nothing after a ? in its address.")
    }

    arrived.require_path()
    arrived.run(steps, arrived.require_route())
  }
}

data NoFields is Json {}

// The library only judges a body that's read, so a handler that needs none has to call this.
pub fn must_be_empty(body: http.Body) {
  if body.bytes.is_empty() { return }
  _ = json.decode_strict<NoFields>(body.bytes) catch _ {
    fail error.bad_request("This request takes no body, or just an empty JSON object.")
  }
}
