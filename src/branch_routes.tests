import server/scenarios { anonymous, kill, start }
import ./scenes { librarian, limits_json, with_server }

with scenarios

test "a branch is saved, and outlasts a crash" {
  with_server(() => {
    huda = librarian()
    expect huda.put("/branches/giza", limits_json("double", 50)).status() == 201

    kill()
    start([])
    expect huda.get("/branches").json_at("branches.0.limits") == limits_json("double", 50)

    changed = huda.put("/branches/giza", limits_json("single", 60))
    expect changed.status() == 200 and changed.json_at("limits") == limits_json("single", 60)
  })
}

test "impossible limits, odd names and strangers are refused" {
  with_server(() => {
    huda = librarian()
    for limits in [
      limits_json("double", 0),
      limits_json("double", 1_001),
      limits_json("triple", 50),
      limits_json("double", 50, cells: 0),
      limits_json("double", 50, lines: -1),
    ] {
      expect huda.put("/branches/giza", limits).status() == 400
    }

    expect huda.put("/branches/Giza", limits_json("double", 50)).status() == 404
    expect anonymous().put("/branches/giza", limits_json("double", 50)).status() == 401
  })
}
