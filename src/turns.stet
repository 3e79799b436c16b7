// How requests wait, and for how long. Each waits in its caller's queue, on its copy of the server.
// One that changes a list then waits for its turn, in the database.
import error
import server/db { Tx }
import server/http
import server/slots
import ./access { Bearer }

// ## Limits

// The limits of the server, and of any route that doesn't have one of the sets below.
pub const server_limits = http.Config {
  max_body: 65_536,

  // A route's own time limit only starts once a request has left its queue. So this is also how
  // long any request may be queued, after which the server answers it with 503.
  time_limit: 30s,

  // This is in effect no limit. The server counts a queued request as running, so with a limit, one
  // long queue would keep everyone else's requests from starting.
  max_running: 1_000_000,
}

// For a route that may have to wait for a turn, or for the upload that has one.
pub const long_wait = http.Options { time_limit: 5m }

// For one that may also work on everyone at once.
pub const whole_directory = http.Options { ..long_wait, memory: 2 << 30, cpu: 30s }

// For one that's also sent a snapshot.
pub const with_snapshot = http.Options { ..whole_directory, max_body: 32 << 20 }

// ## Callers' queues
// Requests wait here before they take one of the database's connections. Otherwise a few that are
// slow, or are waiting for a turn, could take them all and stall everyone.

// How many of a queue's requests run at once. So the importers and the admin can keep at most six
// connections in line for a turn.
const slots_per_queue = 2

// Each caller has their own queue of each kind. Replacing a token mustn't wait behind uploads, or
// behind another list's token that's waiting for one. So each list's token has a queue, and
// people's tokens share another.
type Queue = reads | writes | tokens(Text)

fn queue_for(arrived: http.Arrived<Bearer>, route: http.Match) -> Queue {
  match arrived.pattern(route) {
    "/sources/:source/token" => :tokens("{arrived.values(route)}")
    "/people/:id/token" => :tokens("people")
    else => if route.writes { :writes } else { :reads }
  }
}

pub data ByCaller {}

pub ByCaller is http.Order<Bearer> {
  fn answer(
    self,
    edit arrived: http.Arrived<Bearer>,
    steps: http.OrderSteps<Bearer>,
  ) -> http.Response {
    arrived.require_path()
    route = arrived.require_route()
    bearer = arrived.caller() else return arrived.run(steps, route)
    queue = queue_for(arrived, route)

    // A new token mustn't wait for another's body, so that's read first. Nothing uses it.
    if queue is :tokens(_) {
      arrived.read_body(steps, server_limits.max_body) catch _ {}
    }

    // The queue has no limit of its own, so the wait only fails if the request is canceled. When
    // that's for its time limit, this failure is logged, and the server sends its 503 instead.
    slots.run_when_free(
      "{queue} {bearer}",
      () => slots_per_queue,
      forever,
      () => arrived.run(steps, route),
    ) else fail error.new(429, code: "too_many_at_once")
  }
}

// ## Turns

// Each change to a list reads both lists, so they all take turns, across every copy of the server.
// An importer's token is in the table that this locks, so it can't be replaced during their turn.
// Postgres grants a table's lock in order, so a new token that's waiting goes before the next turn.
pub fn take_turn(edit tx: Tx, bearer: Bearer) {
  prepare_to_plan(edit tx)
  wait_in_line(edit tx)
  tx.execute("lock table source in exclusive mode")
  access.require_current_token(edit tx, bearer)
}

// Changes to the lists wait here, so that only the first of them ever waits for the sources.
pub fn wait_in_line(edit tx: Tx) {
  _ = tx.all<Text>("select pg_advisory_xact_lock(hashtext(current_schema() || ' lists'))::text")
}

// A query sees the database as it was at one moment, so it can plan a snapshot without waiting.
pub fn look_without_turn(edit tx: Tx) { prepare_to_plan(edit tx) }

// ## A transaction's settings

// Readies a transaction to read a whole list and plan a snapshot.
fn prepare_to_plan(edit tx: Tx) {
  allow_pauses(edit tx)

  // If Postgres reused a small upload's query plans, it could compare every row with every id.
  _ = tx.all<Text>("select set_config('plan_cache_mode', 'force_custom_plan', true)")
}

// Lets Postgres reuse its query plans again, for work that runs the same query for each row.
pub fn reuse_query_plans(edit tx: Tx) {
  _ = tx.all<Text>("select set_config('plan_cache_mode', 'auto', true)")
}

// A large snapshot can keep a core busy for over the 3 s that a transaction may usually be idle.
pub fn allow_pauses(edit tx: Tx) {
  _ = tx.all<Text>("select set_config('idle_in_transaction_session_timeout', '60s', true)")
}
