// The tables.
import server/api_keys_sql
import server/db
import server/db_group
import server/db_rules
import server/idempotency_sql
import server/jobs_sql
import server/members_sql
import server/session_sql

pub type Migrations {}

// At startup the server runs any of these that it hasn't run before. To change a table, add a step
// at the end, and never edit one that has run.
pub Migrations is db.Schema {
  steps = [
    // Another app has another id, so neither starts on the other's database.
    db.app_id("903dda79515826bd"),
    idempotency_sql.create_table,
    jobs_sql.create_calls_table,
    members_sql.create_table,
    session_sql.create_table,
    db.step(
      "create_route",
      """
        create table route (
          code text primary key,
          max_grams bigint not null check (max_grams > 0),
          max_parcels bigint not null check (max_parcels > 0),
          departure_time time not null,
          time_zone text not null,
          next_departure timestamptz not null);
        create index route_by_departure on route (next_departure, code)
        """,
    ),
    db_group.create_table,
    // Later steps add to both tables, and `add_parcel_trip` gives a parcel a row for each trip.
    db.step(
      "create_cage_and_parcel",
      """
        create table cage (
          route text not null references route,
          number bigint not null check (number > 0),
          max_grams bigint not null,
          max_parcels bigint not null,
          primary key (route, number));
        create table parcel (
          barcode text primary key,
          route text not null,
          cage bigint not null,
          grams bigint not null check (grams > 0),
          foreign key (route, cage) references cage);
        create index parcel_by_cage on parcel (route, cage, barcode)
        """,
    ),
    db.step(
      "create_manifest",
      """
        alter table cage add is_sealed boolean not null default false;
        create index open_cage on cage (route, number) where not is_sealed;
        create table manifest (
          route text not null,
          cage bigint not null,
          total_grams bigint not null,
          parcel_count bigint not null,
          sealed_at timestamptz not null,
          sealed_by text not null,
          primary key (route, cage),
          foreign key (route, cage) references cage)
        """,
    ),
    api_keys_sql.create_table,
    // `added_by` isn't a foreign key, so that a removed supervisor's scanners can still be found.
    db.step(
      "create_scanner",
      """
        create table scanner (
          id bigserial primary key,
          name text not null,
          added_by text not null,
          added_at timestamptz not null default now())
        """,
    ),
    // This keeps a sealed cage's parcels as they are, whoever writes to them. It isn't a `db_rules`
    // rule, since one that reads another table makes a scan a quarter slower, or worse. `for share`
    // makes it wait for a seal that hasn't been committed yet.
    db.step(
      "keep_sealed_parcels",
      """
        create function keep_sealed_parcels() returns trigger
        language plpgsql set search_path from current as $$
        begin
          if tg_op = 'TRUNCATE'
            or (select is_sealed from cage where route = old.route and number = old.cage for share)
            or (select is_sealed from cage where route = new.route and number = new.cage for share)
          then
            raise 'a sealed cage''s parcels are final' using constraint = 'keep_sealed_parcels';
          end if;
          return null;
        end $$;
        create trigger keep_sealed_parcels after insert or update or delete on parcel
          for each row execute function keep_sealed_parcels();
        create trigger keep_all_parcels before truncate on parcel
          execute function keep_sealed_parcels()
        """,
    ).ignorable(),
    db_rules.on_update(
      "cage_changes_only_by_sealing",
      "cage",
      """
        not old.is_sealed
          and new.route = old.route and new.number = old.number
          and new.max_grams = old.max_grams and new.max_parcels = old.max_parcels
        """,
    ).ignorable(),
    db_rules.on_delete("cage_is_never_deleted", "cage", "false").ignorable(),
    db_rules.on_update("manifest_is_never_changed", "manifest", "false").ignorable(),
    db_rules.on_delete("manifest_is_never_deleted", "manifest", "false").ignorable(),
    // An older build would send a truck off without noting that its cages had left.
    db.step(
      "add_cage_left_at",
      """
        alter table cage add left_at timestamptz,
          add constraint cage_leaves_sealed check (is_sealed or left_at is null)
        """,
    ).block_rollback(),
    db_rules.on_update(
      "cage_changes_only_by_sealing_or_leaving",
      "cage",
      """
        old.left_at is null and (not old.is_sealed or new.left_at is not null)
          and new.route = old.route and new.number = old.number
          and new.max_grams = old.max_grams and new.max_parcels = old.max_parcels
        """,
    ),
    db_rules.drop("cage_changes_only_by_sealing"),
    db.step(
      "fill_cage_left_at",
      """
        update cage set left_at = manifest.sealed_at from manifest
        where manifest.route = cage.route and manifest.cage = cage.number
          and manifest.sealed_by = 'departure'
        """,
    ),
    db.step(
      "index_cages_at_depot",
      "create index cage_at_depot on cage (route) where left_at is null",
    ),
    // From here on a parcel has a row for each trip. A return needs its trip's cage to have left,
    // and a later trip needs the return before it. So only the latest can be in a cage that hasn't
    // left, whoever writes it.
    db.step(
      "add_parcel_trip",
      """
        alter table parcel add trip bigint not null default 1 check (trip > 0),
          drop constraint parcel_pkey, add constraint parcel_pkey primary key (barcode, trip)
        """,
    ),
    // A reply that's kept for repeats needs one column that names its row. A first trip's is just
    // the barcode, as in the replies that are kept already. No barcode has a space.
    db.step(
      "add_parcel_id",
      """
        alter table parcel add id text not null unique generated always as (
          case when trip = 1 then barcode else barcode || ' ' || trip::text end) stored
        """,
    ),
    // `is_back` is false while the parcel has a later trip. It lets a list skip past returns.
    db.step(
      "create_parcel_return",
      """
        create table parcel_return (
          barcode text not null,
          trip bigint not null,
          reason text not null,
          returned_at timestamptz not null,
          is_held boolean not null,
          is_back boolean not null default true,
          primary key (barcode, trip));
        create index parcel_back on parcel_return (returned_at, barcode collate "C") where is_back;
        create function follow_returns() returns trigger
        language plpgsql set search_path from current as $$
        begin
          if old.trip > 1 then
            update parcel_return set is_back = true
            where barcode = old.barcode and trip = old.trip - 1;
          end if;
          if new.trip > 1 then
            update parcel_return set is_back = false
            where barcode = new.barcode and trip = new.trip - 1 and not is_held;
            if not found then
              raise 'that parcel isn''t back, or is held' using constraint = 'follow_returns';
            end if;
          end if;
          return null;
        end $$;
        create trigger follow_returns after insert or update of barcode, trip or delete on parcel
          for each row execute function follow_returns()
        """,
    ),
    // As a `db_rules` rule, this would slow every scan. It needs no lock, since a cage that has
    // left never changes.
    db.step(
      "return_follows_leaving",
      """
        create function return_follows_leaving() returns trigger
        language plpgsql set search_path from current as $$
        begin
          if not exists (
            select from parcel join cage on cage.route = parcel.route and cage.number = parcel.cage
            where barcode = new.barcode and trip = new.trip and left_at is not null)
          then
            raise 'that parcel''s cage hasn''t left' using constraint = 'return_follows_leaving';
          end if;
          return null;
        end $$;
        create trigger return_follows_leaving after insert on parcel_return
          for each row execute function return_follows_leaving()
        """,
    ),
    db_rules.on_update(
      "return_is_never_rewritten",
      "parcel_return",
      """
        new.barcode = old.barcode and new.trip = old.trip and new.reason = old.reason
          and new.returned_at = old.returned_at and (old.is_held or not new.is_held)
        """,
    ),
    db_rules.on_delete("return_is_never_deleted", "parcel_return", "false"),
    // An older build kept a refused correction in a way that lets another request take its key.
    db.step(
      "use_up_refused_keys",
      "update acted_once set outcome = 'saved' where outcome = 'refused'",
    ).ignorable(),
  ]
}
