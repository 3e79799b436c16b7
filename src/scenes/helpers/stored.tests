// Reaches the scene's database directly, and not through the server.
import tasks
import server/db
import server/test_db
import /src/sources { Roster }
import /src/turns

pub fn stored_rows() -> List<List<Text?>> {
  test_db.rows("select * from upload order by id")
    + test_db.rows("select person::text from person order by id")
    + test_db.rows("select * from listing order by opened_in, person_id, closed_in")
    + test_db.rows("select * from hold order by id")
    + test_db.rows("select * from report order by upload_id")
    + test_db.rows("select * from pending order by source")
}

pub fn saved_ids(roster: Roster) -> Map<Text, Int> {
  rows = test_db.rows("select source, source_id, person_id from listing where closed_in is null")
  Map.of(
    rows.filter(row => row[0] == roster.name),
    row => (row[1] else panic("it's not null"), row[2]?.to_int() else panic("it's a number")),
  )
}

pub type Lock =
  | line      // Every change to a list waits for this, before its turn.
  | listings  // Whatever reads a listing waits, so an upload stalls in its turn like a large one.

// Takes these locks for a while, as another copy of the server might.
pub fn keep_locked(locks: [Lock], time: Duration) {
  with db.Pool = db.new_pool(), db.Db = test_db.of_scene() {
    db.transaction_no_retry(tx => {
      _ = tx.all<Text>("select set_config('idle_in_transaction_session_timeout', '0', true)")
      if locks.has(:line) { turns.wait_in_line(edit tx) }
      if locks.has(:listings) { tx.execute("lock table listing") }
      _ = tasks.sleep(time)
    })
  }
}
