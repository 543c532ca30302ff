// Supervisors enroll handheld scanners, each of which signs in with a key of its own.
import json { Json }
import sql { Row }
import server/account { Password }
import server/api_keys_sql
import server/auth
import server/db { Page, Tx }
import server/http { Request, Response }
import server/idempotency_sql
import server/members
import server/row
import server/verbs { Verbs }
import ./access { Supervisor, accounts }
import ./lists { Paging }

pub fn add_routes(edit router: http.Router<Text>) {
  router.query("GET /scanners", list_scanners)
  router.with(members.slow, group => group.write("POST /scanners", add_scanner))
  router.change("DELETE /scanners/:id", remove_scanner)
}

data Scanner is Json, Row { id: Int, name: Text, added_by: Text, added_at: Moment }

fn list_scanners(_: Supervisor, edit tx: Tx, paging: Paging) -> Page<Scanner> {
  tx.page<Scanner>(access.scanners(), "id", paging.page())
}

type Name = Text where 1 <= it.char_count() <= 100
data NewScanner is Json { name: Name, password: Password }

// A key outlasts the session that made it, so this asks for the supervisor's password again. Only
// the key's hash is stored, so the reply is the one time that it's shown.
fn add_scanner(supervisor: Supervisor, request: Request, new: NewScanner) -> Response {
  members.confirm_caller(request, supervisor, new.password, accounts)
  idempotency_sql.write(request, supervisor, tx => {
    scanner = row.required(tx.execute_one<Scanner>("""
      insert into {access.scanners()} (name, added_by) values ({new.name}, {supervisor.id})
      returning *
      """))

    key = auth.new_prefixed_token("scanner_")
    options = api_keys_sql.Options { sessions: accounts.sessions() }
    rights = api_keys_sql.device_key_rights("{scanner.id}")
    _ = api_keys_sql.add(edit tx, supervisor, new.name, key, options, rights)
    http.json(201, json.encode(scanner)).with_token("key", key)
  })
}

fn remove_scanner(_: Supervisor, edit tx: Tx, id: Int) {
  tx.must_change("delete from {access.scanners()} where id = {id}")
  api_keys_sql.revoke_device_keys(edit tx, "{id}")
}

pub fn remove_added_by(edit tx: Tx, supervisor_id: Str) {
  removed = tx.execute_all<Int>(
    "delete from {access.scanners()} where added_by = {supervisor_id} returning id"
  )
  for id in removed { api_keys_sql.revoke_device_keys(edit tx, "{id}") }
}
