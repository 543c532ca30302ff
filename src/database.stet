// The tables.
import server/api_keys_sql
import server/db
import server/db_group
import server/db_rules
import server/idempotency_sql
import server/jobs_sql
import server/members_sql
import server/session_sql

pub type Migrations {}

// At startup the server runs any of these that it hasn't run before. To change a table, add a step
// at the end, and never edit one that has run.
pub Migrations is db.Schema {
  steps = [
    // Another app has another id, so neither starts on the other's database.
    db.app_id("903dda79515826bd"),
    idempotency_sql.create_table,
    jobs_sql.create_calls_table,
    members_sql.create_table,
    session_sql.create_table,
    db.step(
      "create_route",
      """
        create table route (
          code text primary key,
          max_grams bigint not null check (max_grams > 0),
          max_parcels bigint not null check (max_parcels > 0),
          departure_time time not null,
          time_zone text not null,
          next_departure timestamptz not null);
        create index route_by_departure on route (next_departure, code)
        """,
    ),
    db_group.create_table,
    // A parcel has one row, which names one cage. So it can't be in two, whoever writes it.
    db.step(
      "create_cage_and_parcel",
      """
        create table cage (
          route text not null references route,
          number bigint not null check (number > 0),
          max_grams bigint not null,
          max_parcels bigint not null,
          primary key (route, number));
        create table parcel (
          barcode text primary key,
          route text not null,
          cage bigint not null,
          grams bigint not null check (grams > 0),
          foreign key (route, cage) references cage);
        create index parcel_by_cage on parcel (route, cage, barcode)
        """,
    ),
    db.step(
      "create_manifest",
      """
        alter table cage add is_sealed boolean not null default false;
        create index open_cage on cage (route, number) where not is_sealed;
        create table manifest (
          route text not null,
          cage bigint not null,
          total_grams bigint not null,
          parcel_count bigint not null,
          sealed_at timestamptz not null,
          sealed_by text not null,
          primary key (route, cage),
          foreign key (route, cage) references cage)
        """,
    ),
    api_keys_sql.create_table,
    // `added_by` isn't a foreign key, so that a removed supervisor's scanners can still be found.
    db.step(
      "create_scanner",
      """
        create table scanner (
          id bigserial primary key,
          name text not null,
          added_by text not null,
          added_at timestamptz not null default now())
        """,
    ),
    // The rest keep a sealed cage as it is, whoever writes to it. This one isn't a `db_rules` rule,
    // since one that reads another table makes a scan a quarter slower, or worse. `for share` makes
    // it wait for a seal that hasn't been committed yet.
    db.step(
      "keep_sealed_parcels",
      """
        create function keep_sealed_parcels() returns trigger
        language plpgsql set search_path from current as $$
        begin
          if tg_op = 'TRUNCATE'
            or (select is_sealed from cage where route = old.route and number = old.cage for share)
            or (select is_sealed from cage where route = new.route and number = new.cage for share)
          then
            raise 'a sealed cage''s parcels are final' using constraint = 'keep_sealed_parcels';
          end if;
          return null;
        end $$;
        create trigger keep_sealed_parcels after insert or update or delete on parcel
          for each row execute function keep_sealed_parcels();
        create trigger keep_all_parcels before truncate on parcel
          execute function keep_sealed_parcels()
        """,
    ).ignorable(),
    db_rules.on_update(
      "cage_changes_only_by_sealing",
      "cage",
      """
        not old.is_sealed
          and new.route = old.route and new.number = old.number
          and new.max_grams = old.max_grams and new.max_parcels = old.max_parcels
        """,
    ).ignorable(),
    db_rules.on_delete("cage_is_never_deleted", "cage", "false").ignorable(),
    db_rules.on_update("manifest_is_never_changed", "manifest", "false").ignorable(),
    db_rules.on_delete("manifest_is_never_deleted", "manifest", "false").ignorable(),
    // An older build would send a truck off without noting that its cages had left.
    db.step(
      "add_cage_left_at",
      """
        alter table cage add left_at timestamptz,
          add constraint cage_leaves_sealed check (is_sealed or left_at is null)
        """,
    ).block_rollback(),
    db_rules.on_update(
      "cage_changes_only_by_sealing_or_leaving",
      "cage",
      """
        old.left_at is null and (not old.is_sealed or new.left_at is not null)
          and new.route = old.route and new.number = old.number
          and new.max_grams = old.max_grams and new.max_parcels = old.max_parcels
        """,
    ),
    db_rules.drop("cage_changes_only_by_sealing"),
    db.step(
      "fill_cage_left_at",
      """
        update cage set left_at = manifest.sealed_at from manifest
        where manifest.route = cage.route and manifest.cage = cage.number
          and manifest.sealed_by = 'departure'
        """,
    ),
    db.step(
      "index_cages_at_depot",
      "create index cage_at_depot on cage (route) where left_at is null",
    ),
  ]
}
