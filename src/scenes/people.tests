// Admins, supervisors and scanners: letting them in, and shutting them out.
import tasks
import server/scenarios { Reply, TestClient, anonymous, as_user, checkpoint, set_peer, start }
import server/test_db
import server/two_worlds
import ../main { with_server }
import ./helpers {
  add_scanner, add_supervisor, check_in, hold_route, id_of, log_in, look_up, move, outcome,
  password_of, put_route, scan, scanner_names, scanner_with, seal, stored_lines, take_out,
  try_add_scanner, try_add_supervisor, try_change_password, try_log_in, with_depot, with_key,
}

with main

test "a scanner sorts parcels, and does nothing else" {
  with_depot(admin => {
    scanner = add_scanner(admin, "dock 1")
    expect outcome(scan(scanner, "a", 100)) == "north 1"
    expect outcome(move(scanner, "a", "south")) == "south 1"
    expect outcome(look_up(scanner, "a")) == "south 1"
    expect take_out(scanner, "a").status() == 204

    expect seal(scanner, 1).status() == 401 and put_route(scanner, "north").status() == 401
    expect try_add_scanner(scanner, "dock 2", password_of("admin")).status() == 401
    expect scan(anonymous(), "b", 100).status() == 401
  })
}

test "a scanner's key takes a password to make, and stops when that scanner is removed" {
  with_depot(admin => {
    expect try_add_scanner(admin, "dock 0", "a wrong password").status() == 403
    (lost, kept) = (add_scanner(admin, "dock 1"), add_scanner(admin, "dock 2"))
    id = admin.get("/scanners").int_at("items.0.id")
    expect admin.delete("/scanners/{id}").status() == 204
    expect admin.delete("/scanners/{id}").status() == 404
    expect scan(lost, "a", 100).status() == 401 and scan(kept, "a", 100).status() == 200
    expect admin.get("/scanners").int_at("items.size") == 1
  })
}

test "only the admin adds and removes supervisors, who may leave their scanners working" {
  with_depot(admin => {
    ann = add_supervisor(admin, "ann")
    scanner = add_scanner(ann, "dock 1")
    listed = admin.get("/supervisors")
    (admin_id, ann_id) = (listed.text_at("items.0.id"), listed.text_at("items.1.id"))
    expect try_add_supervisor(admin, "ann").status() == 409
    expect try_add_supervisor(ann, "bo").status() == 403
    expect ann.delete("/supervisors/{admin_id}").status() == 403
    expect admin.delete("/supervisors/{admin_id}").status() == 403

    expect admin.delete("/supervisors/{ann_id}?keep_scanners=true").status() == 204
    expect ann.get("/routes").status() == 401
      and try_log_in("ann", password_of("ann")).status() == 401
    expect scan(scanner, "a", 100).status() == 200
    expect admin.get("/scanners").text_at("items.0.added_by") == ann_id
  })
}

test "a new password or a logout ends a session" {
  with_depot(admin => {
    ann = add_supervisor(admin, "ann")
    renewed = as_user("ann").with_login(try_change_password(ann, "known to ann alone"))
    expect ann.get("/routes").status() == 401 and renewed.get("/routes").status() == 200
    expect renewed.post("/logout", "").status() == 204 and renewed.get("/routes").status() == 401
    expect try_log_in("ann", "known to ann alone").status() == 200
  })
}

test "a new password doesn't stop that person's scanners" {
  with_depot(admin => {
    tess = add_supervisor(admin, "tess")
    scanner = add_scanner(tess, "dock 1")
    expect try_change_password(tess, "known to tess alone").status() == 200
    expect tess.get("/routes").status() == 401
    expect outcome(scan(scanner, "TB", 300)) == "north 1"
  })
}

// ## Removing a person

// Restarts the server with this ADMIN_NAME, and logs that admin in.
fn start_with_admin(name: Str) -> TestClient {
  start(["ADMIN_NAME={name}", "ADMIN_PASSWORD={password_of(name)}"])
  log_in(name)
}

fn remove_supervisor(admin: TestClient, name: Str, query: Str = "") -> Reply {
  admin.delete("/supervisors/{id_of(admin, name)}{query}")
}

test "a removed supervisor's scanners can't take a parcel out" {
  with_depot(admin => {
    sam = add_supervisor(admin, "sam")
    (s1, s2, t) = (add_scanner(sam, "S1"), add_scanner(sam, "S2"), add_scanner(admin, "T"))
    expect outcome(scan(s1, "G", 100)) == "north 1"

    expect remove_supervisor(admin, "sam").status() == 204
    for scanner in [s1, s2] { expect take_out(scanner, "G").status() == 401 }
    expect outcome(look_up(t, "G")) == "north 1"
    expect scanner_names(admin) == ["T"]
  })
}

test "removing a person leaves their scanners working only with keep_scanners=true" {
  with_depot(admin => {
    kim = add_supervisor(admin, "kim")
    k = add_scanner(kim, "K")
    for value in [
      "maybe", "", "1", "0", "on", "off", "yes", "TRUE", "true%20", "true&keep_scanners=false",
    ] {
      expect remove_supervisor(admin, "kim", "?keep_scanners={value}").status() == 400
    }

    expect remove_supervisor(admin, "kim", "?keep_scanners").status() == 400
    expect kim.get("/routes").status() == 200 and scan(k, "a", 100).status() == 200

    id = id_of(admin, "kim")
    expect remove_supervisor(admin, "kim", "?keep_scanners=true").status() == 204
    expect try_log_in("kim", password_of("kim")).status() == 401

    // Nor does removing someone who has already gone end their scanners.
    expect admin.delete("/supervisors/{id}").status() == 404
    expect scan(k, "b", 100).status() == 200 and scanner_names(admin) == ["K"]

    expect admin.delete("/scanners/{admin.get("/scanners").int_at("items.0.id")}").status() == 204
    expect scan(k, "c", 100).status() == 401
  })
}

test "an admin's scanners stop when a later admin removes them, and not at a refusal" {
  with_depot(first => {
    t = add_scanner(first, "T")
    expect remove_supervisor(first, "admin").status() == 403
    expect scan(t, "a", 100).status() == 200

    expect remove_supervisor(start_with_admin("bo"), "admin").status() == 204
    expect scan(t, "b", 100).status() == 401
  })
}

test "a new admin can remove the last one, and not the other way round" {
  with_depot(first => {
    second = start_with_admin("bo")
    expect remove_supervisor(first, "bo").status() == 403
    expect remove_supervisor(second, "admin").status() == 204
    expect first.get("/routes").status() == 401
    expect try_log_in("admin", password_of("admin")).status() == 401
  })
}

type Staffing = new_admin | new_supervisor | new_scanner | restart_under_first_name

type History = List<Staffing> where it.size <= 5

test "whoever runs the server can shut out everyone who was ever let in" (history: History) {
  set_time_limit(5m)
  with_server(() => {
    var admin = log_in("admin"), scanners = List<TestClient>()
    var people: List<TestClient> = [admin]
    for i, step in history {
      match step {
        :new_admin => {
          admin = start_with_admin("admin{i}")
          people.push(admin)
        }
        :new_supervisor => people.push(add_supervisor(admin, "supervisor{i}"))
        :new_scanner => scanners.push(add_scanner(people[people.size - 1], "dock {i}"))
        :restart_under_first_name => _ = start_with_admin("admin")
      }
    }

    newest = start_with_admin("newest")
    for person in people {
      expect remove_supervisor(newest, person.name).status() == 204
    }

    // Nor does an old setting let anyone back in.
    start(["ADMIN_NAME=admin", "ADMIN_PASSWORD={password_of("admin")}"])
    for client in people + scanners {
      expect look_up(client, "a").status() == 401
      expect try_log_in(client.name, password_of(client.name)).status() == 401
    }
  })
}

type Person = admin | ann | bo

type Keeping = unsaid | no | yes

type Turnover = add_scanner(Person) | remove(Person, Keeping)

table query_for(keeping: Keeping) -> Str {
  :unsaid => ""
  :no     => "?keep_scanners=false"
  :yes    => "?keep_scanners=true"
}

data Handheld { client: TestClient, maker: Person?, works: Bool = true }

// A supervisor's name is used again after each removal, by someone who has made no scanner yet.
test "removing a person stops just their scanners, unless they're kept" (steps: [Turnover; 8]) {
  set_time_limit(5m)
  with_server(() => {
    first = log_in("admin")
    boss = start_with_admin("boss")
    var people = Map.of_pairs([(Person.admin, first)])
    var handhelds: List<Handheld> = [Handheld { client: add_scanner(boss, "boss's"), maker: none }]
    for i, step in steps {
      :add_scanner(person) | :remove(person, _) = step
      if not people.has(person) { people[person] = add_supervisor(boss, person.name) }
      match step {
        :add_scanner(_) => handhelds.push(Handheld {
          client: add_scanner(people[person], "dock {i}"),
          maker: person,
        })
        :remove(_, keeping) => {
          expect remove_supervisor(boss, person.name, query_for(keeping)).status() == 204
          _ = people.swap_remove(person)
          for edit handheld in handhelds {
            if handheld.maker == person {
              (handheld.maker, handheld.works) = (none, keeping is :yes)
            }
          }
        }
      }
    }

    for handheld in handhelds {
      expect look_up(handheld.client, "a").status() == if handheld.works { 404 } else { 401 }
    }

    expect scanner_names(boss)
      == handhelds.filter(handheld => handheld.works).map(handheld => handheld.client.name)
  })
}

// The database is slowed, so that the removal can begin between any two of the other's statements.
test "a scanner's key that's being made as its maker is removed never works" {
  set_time_limit(5m)
  with_server(() => {
    admin = log_in("admin")
    sam = add_supervisor(admin, "sam")
    id = id_of(admin, "sam")
    set_peer("sql", :slow(50ms))
    (made, removed) = tasks.all(
      () => {
        _ = tasks.sleep(500ms)
        try_add_scanner(sam, "late", password_of("sam"))
      },
      () => {
        _ = tasks.sleep(50ms * each(0..36))
        admin.delete("/supervisors/{id}")
      },
    )

    expect removed.status() == 204 and scanner_names(admin).is_empty()
    if made.status() == 201 {
      expect look_up(scanner_with(made.text_at("key"), "late"), "a").status() == 401
    } else {
      // If the account goes between the sign-in and the password's check, no password matches.
      expect made.status() == 401 or outcome(made) == "403 bad_password"
    }
  })
}

test "once a person's removal is answered, no request by their scanners is still to be saved" {
  with_depot(admin => {
    scanner = add_scanner(add_supervisor(admin, "sam"), "dock 1")
    _ = scan(scanner, "a", 100)
    (_, _, lines_when_answered) = tasks.all(
      () => hold_route("north", () => _ = tasks.sleep(2s)),
      () => {
        _ = tasks.sleep(500ms)
        take_out(scanner, "a")
      },
      () => {
        _ = tasks.sleep(1s)
        expect remove_supervisor(admin, "sam").status() == 204
        stored_lines()
      },
    )

    expect stored_lines() == lines_when_answered
  })
}

// ## Secrets

test "a scanner's key or a password is never stored, logged or shown again" {
  with_depot(admin => {
    since = checkpoint()
    ann = add_supervisor(with_key(admin, "ann"), "ann")
    keyed = with_key(ann, "dock 1")
    key = try_add_scanner(keyed, "dock 1", password_of("ann")).text_at("key")
    expect scan(scanner_with(key, "dock 1"), "a", 1).status() == 200

    later = [
      try_add_scanner(keyed, "dock 1", password_of("ann")),
      ann.get("/scanners"),
      admin.get("/supervisors"),
    ]
    for secret in [key, password_of("ann")] {
      expect not later.any(reply => reply.contains(secret))
      expect not test_db.read_rows().any(row => row.value.contains(secret))
      expect not since.was_logged(secret)
    }
  })
}

test "nobody else can tell which password a supervisor chose" {
  set_time_limit(5m)
  two_worlds.run(
    with_server,
    worlds => {
      admin = log_in("admin")
      _ = put_route(admin, "north")
      (ann, scanner) = (add_supervisor(admin, "ann"), add_scanner(admin, "dock 1"))
      _ = worlds.secretly_either(
        owner: ann,
        outsiders: [admin, scanner, anonymous()],
        () => try_change_password(ann, "known to ann alone"),
        () => try_change_password(ann, "another one, and rather longer"),
      )

      for outsider in [admin, scanner, anonymous()] { _ = check_in(outsider, "a") }

      // Logging in with it is meant to tell.
      _ = ann.post("/login", `{"name":"ann","password":"known to ann alone"}`)
    },
    except: ["POST /login"],
  )
}
