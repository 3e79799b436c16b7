// A caller's requests wait here, before they take one of the database's connections. Otherwise a
// few that are slow, or are waiting for the lists' lock, could take them all and stall everyone.
import error
import server/http
import server/slots
import ./access { Bearer }

// Each token has this many requests running at once in each of its queues. So the importers and the
// admin can keep at most six connections in line for a turn.
const max_running = 2

pub const max_body = 65_536  // except on the routes that take a snapshot

fn is_for_a_token(request: http.Request) -> Bool { request.path.ends_with("/token") }

// Replacing a token mustn't wait behind uploads, or behind another list's token that's waiting for
// one. So each list's token has a queue of its own, and people's tokens share another.
fn queue_for(arrived: http.Arrived<Bearer>, route: http.Match) -> Text {
  match arrived.pattern(route) {
    "/sources/:source/token" => "token of {arrived.values(route)}"
    "/people/:id/token" => "people's tokens"
    else => if route.writes { "writes" } else { "reads" }
  }
}

pub data ByCaller {}

pub ByCaller is http.Order<Bearer> {
  fn answer(
    self,
    edit arrived: http.Arrived<Bearer>,
    steps: http.OrderSteps<Bearer>,
  ) -> http.Response {
    arrived.require_path()
    route = arrived.require_route()
    bearer = arrived.caller() else return arrived.run(steps, route)

    // A new token mustn't wait for another's body. `run` still refuses a body that's too large.
    if is_for_a_token(arrived.request()) {
      arrived.read_body(steps, max_body) catch _ {}
    }

    slots.run_when_free(
      "{queue_for(arrived, route)} {bearer}",
      () => max_running,
      5m,
      () => arrived.run(steps, route),
    ) else fail error.new(429, code: "too_many_at_once")
  }
}
