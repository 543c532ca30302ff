// Supervisors log in with a name and a password. The admin is one too, and adds and removes the
// rest.
import json { Json }
import sql { Row }
import server/account { Password }
import server/db { Page, Tx }
import server/http { Anyone, CallKey, NoLimit, Request, Response }
import server/members { PasswordHash }
import server/members_sql
import server/verbs { Verbs }
import ./access { Admin, Supervisor, accounts }
import ./lists { Paging }
import ./scanners

pub fn add_routes(edit router: http.Router<Text>) {
  router.write("POST /logout", log_out)
  router.query("GET /supervisors", list_supervisors)
  router.change("DELETE /supervisors/:id", remove_supervisor)

  // These hash a password.
  router.with(members.slow, group => {
    group.write("POST /login", log_in)
    group.write("POST /password", change_password)
    group.change_after("POST /supervisors", hash_first_password, add_supervisor)
  })
}

// The library slows down guesses itself.
fn log_in(_: Anyone<NoLimit>, request: Request) -> Response {
  members.log_in_by_name(request, accounts)
}

fn log_out(supervisor: Supervisor, request: Request) -> Response {
  members.log_out(request, supervisor, accounts)
}

data PasswordChange is Json { password: Password, new_password: Password }

// This ends all of the supervisor's sessions, and replies with a new one.
fn change_password(supervisor: Supervisor, request: Request, sent: PasswordChange) -> Response {
  members.new_password(
    request,
    supervisor,
    sent.password,
    sent.new_password,
    accounts,
    (_, member) => member.to_response(),
  )
}

data Listed is Json, Row { id: Text, name: Text }

fn list_supervisors(_: Admin, edit tx: Tx, paging: Paging) -> Page<Listed> {
  tx.page<Listed>(members_sql.member_names(), "name, id", paging.page())
}

data NewSupervisor is Json { name: Text, password: Text }
data Hashed { name: Text, hash: PasswordHash }

// Hashing is slow, so it's done before the transaction.
fn hash_first_password(_: Admin, take _key: CallKey, new: NewSupervisor) -> Hashed {
  Hashed { name: new.name, hash: members.hash_password(new.password, accounts) }
}

fn add_supervisor(_: Admin, edit tx: Tx, new: Hashed) -> Response {
  members.add_account(edit tx, new.name, new.hash, accounts).to_member().to_response(201)
}

// A Bool would also take other words, such as 1.
type TrueOrFalse = Text where it is "true" | "false", "must be true or false"

data ScannerChoice { keep_scanners: TrueOrFalse = "false" }
ScannerChoice is http.Query { null_is_none = false }

fn remove_supervisor(admin: Admin, edit tx: Tx, id: Str, choice: ScannerChoice) {
  claim if succeeds and choice.keep_scanners != "true" {
    scanners.remove_added_by(_, id) returned _
  }

  // Removing the account waits for a scanner that they're adding, and refuses any later one. If it
  // came second, that scanner could be missed.
  claim before scanners.remove_added_by(_, added_by) {
    members.remove_account(_, added_by, _, _) returned _
  }

  members.remove_account(edit tx, id, members.as_staff(admin), accounts)
  if choice.keep_scanners == "false" { scanners.remove_added_by(edit tx, id) }
}
