// The tables.
import server/db
import server/idempotency_sql

pub type Migrations {}

// At startup the server runs any of these that it hasn't run before. To change a table, add a step
// at the end, and never edit one that has run.
pub Migrations is db.Schema {
  steps = [
    db.app_id("de5eda26e06de322"),
    idempotency_sql.create_table,
    db.step(
      "create_source",
      """
        create table source (name text primary key, token_hash bytea unique);
        insert into source (name) values ('personnel'), ('contractor')
        """,
    ),
  ]
}
