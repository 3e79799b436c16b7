// A caller's requests wait here, before they take one of the database's connections. Otherwise a
// few that are slow, or are waiting for the lists' lock, could take them all and stall everyone.
import error
import server/http
import server/slots
import ./access { Bearer }

// Each token has this many reads running at once, and this many writes. So the importers and the
// admin can keep at most six connections waiting for the lock.
const max_running = 2

pub data ByCaller {}

pub ByCaller is http.Order<Bearer> {
  fn answer(
    self,
    edit arrived: http.Arrived<Bearer>,
    steps: http.OrderSteps<Bearer>,
  ) -> http.Response {
    arrived.require_path()
    route = arrived.require_route()
    bearer = arrived.caller() else return arrived.run(steps, route)
    slots.run_when_free(
      "{route.writes} {bearer}",
      () => max_running,
      5m,
      () => arrived.run(steps, route),
    ) else fail error.new(429, code: "too_many_at_once")
  }
}
