// Tests of the whole server.
import tasks
import server/scenarios { anonymous, as_user, kill, start }
import ./hospital { add_person, log_in, with_server }

test "an administrator adds and removes people, who can change their passwords" with scenarios {
  with_server(() => {
    ada = log_in("ada")
    id = add_person(ada, "walt", "worker")
    expect ada.get("/people").contains(`"name":"walt","role":"worker"`)

    before = log_in("walt")
    expect before.get("/people").status() == 403
    change = `{"old_password":"walt password","new_password":"only walt knows"}`
    walt = as_user("walt").with_login(before.post("/password", change))
    expect before.get("/equipment").status() == 401
    expect walt.get("/equipment").status() == 200

    expect ada.delete("/people/{id}").status() == 204
    expect walt.get("/equipment").status() == 401
    expect ada.delete("/people/{id}").status() == 404
  })
}

test "one administrator is always left, even if two remove each other at once" with scenarios {
  with_server(() => {
    ada = log_in("ada")
    ada_id = ada.get("/people").text_at("people.0.id")
    expect ada.delete("/people/{ada_id}").status() == 409

    bea_id = add_person(ada, "bea", "administrator")
    bea = log_in("bea")
    _ = simulate(only: [], () => {
      tasks.all(() => ada.delete("/people/{bea_id}"), () => bea.delete("/people/{ada_id}"))
    })

    expect [ada, bea].count(client => client.get("/people").status() == 200) == 1
  })
}

test "equipment is checked, saved once for each idempotency key, and survives a crash"
    with scenarios {
  with_server(() => {
    ada = log_in("ada")
    north = `{"name":"North","rated_kw":500}`
    expect anonymous().post("/equipment", north).status() == 401
    expect ada.post("/equipment", `{"name":"North","rated_kw":0}`).status() == 400
    expect ada.post("/equipment", `{"name":" ","rated_kw":500}`).status() == 400
    for _ in 0..2 {
      expect ada.with_header("idempotency-key", "k").post("/equipment", north).status() == 201
    }

    kill()
    start([])
    expect ada.get("/equipment").int_at("equipment.size") == 1
    expect ada.get("/equipment").text_at("equipment.0.name") == "North"
  })
}
