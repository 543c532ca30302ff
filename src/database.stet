// The tables.
import server/db
import server/idempotency_sql
import server/members_sql
import server/session_sql

pub type Migrations {}

// At startup the server runs any of these that it hasn't run before. To change a table, add a step
// at the end, and never edit one that has run.
pub Migrations is db.Schema {
  steps = [
    // Another app has another id, so neither starts on the other's database.
    db.app_id("903dda79515826bd"),
    idempotency_sql.create_table,
    members_sql.create_table,
    session_sql.create_table,
    db.step(
      "create_route",
      """
        create table route (
          code text primary key,
          max_grams bigint not null check (max_grams > 0),
          max_parcels bigint not null check (max_parcels > 0))
        """,
    ),
  ]
}
