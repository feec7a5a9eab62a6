import tasks
import server/scenarios { as_user }
import ./scenes {
  add_book, conflict, hire, librarian, limits_json, logged_in, one_volume, person_json, sample_job,
  test_book, try_log_in, with_server,
}

with scenarios

test "only a librarian manages staff and branches" {
  with_server(() => {
    huda = librarian()
    for role in ["operator", "transcriber"] {
      person = hire(huda, role, role)
      expect person.post("/staff", person_json("friend", "librarian")).status() == 403
      expect person.get("/staff").status() == 403
      expect person.delete("/staff/{huda.get("/staff").text_at("staff.0.id")}").status() == 403
      expect person.put("/branches/giza", limits_json("double", 50)).status() == 403
    }

    expect huda.get("/staff").int_at("staff.size") == 3
    expect huda.post("/staff", person_json("operator", "operator")).status() == 409
  })
}

test "someone who is removed is signed out, and can't log in" {
  with_server(() => {
    huda = librarian()
    id = huda.post("/staff", person_json("omar", "librarian")).text_at("id")
    omar = logged_in("omar")
    expect omar.get("/staff").status() == 200

    expect huda.delete("/staff/{id}").status() == 204
    expect omar.get("/staff").status() == 401
    expect try_log_in("omar", "omar password").status() == 401
    expect huda.delete("/staff/{id}").status() == 404
  })
}

test "a librarian is left when two remove each other at once" {
  with_server(() => {
    huda = librarian()
    people = [huda, hire(huda, "omar", "librarian")]
    ids = ["huda", "omar"].map(name => try_log_in(name, "{name} password").text_at("id"))
    expect huda.delete("/staff/{ids[0]}").status() == 409

    statuses = simulate(only: [], () => {
      tasks.map_index(2, i => people[i].delete("/staff/{ids[1 - i]}").status())
    })

    expect statuses.count(status => status == 204) == 1
  })
}

test "a new password replaces the old one" {
  with_server(() => {
    huda = librarian()
    changed = huda.post("/password", `{"password":"huda password","new_password":"a better one"}`)
    expect as_user("huda").with_login(changed).get("/staff").status() == 200
    expect huda.get("/staff").status() == 401
    expect try_log_in("huda", "huda password").status() == 401
    expect try_log_in("huda", "a better one").status() == 200
  })
}

test "a retry of adding someone is refused, and they're added once" {
  with_server(() => {
    huda = librarian()
    keyed = huda.with_header("idempotency-key", "first")
    expect keyed.post("/staff", person_json("tarek", "transcriber")).status() == 201
    expect conflict(keyed.post("/staff", person_json("tarek", "transcriber"))) == "already_done"
    expect huda.get("/staff").int_at("staff.size") == 2
  })
}

test "someone who's removed and added again can't change their old books" {
  with_server(() => {
    huda = librarian()
    id = huda.post("/staff", person_json("tarek", "transcriber")).text_at("id")
    book = "/books/{add_book(logged_in("tarek"), test_book("Miramar", 6))}"
    expect huda.delete("/staff/{id}").status() == 204

    expect hire(huda, "tarek", "transcriber").delete(book).status() == 403
    expect huda.delete(book).status() == 204
  })
}

test "logging out ends just that session" {
  with_server(() => {
    (first, second) = (librarian(), librarian())
    job = sample_job(first, one_volume)
    expect first.post("/logout", "").status() == 204
    expect first.get(job).status() == 401 and second.get(job).status() == 200
  })
}
