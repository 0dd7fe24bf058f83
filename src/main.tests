// These tests run the real server on a simulated network, disk and clock.
import server/scenarios { TestClient, anonymous, as_user, kill, start }

fn with_server(scene: fn()) {
  scenarios.run(main, settings: ["ADMIN_NAME=ada", "ADMIN_PASSWORD=ada password"], scene)
}

fn log_in(name: Str) -> TestClient {
  as_user(name)
    .with_login(anonymous().post("/login", "name={name}&password={name}+password", :form))
}

test "equipment is checked, saved once for each idempotency key, and survives a crash"
    with scenarios {
  with_server(() => {
    ada = log_in("ada")
    north = `{"name":"North","rated_kw":500}`
    expect anonymous().post("/equipment", north).status() == 401
    expect ada.post("/equipment", `{"name":"North","rated_kw":0}`).status() == 400
    expect ada.post("/equipment", `{"name":" ","rated_kw":500}`).status() == 400
    for _ in 0..2 {
      expect ada.with_header("idempotency-key", "k").post("/equipment", north).status() == 201
    }

    kill()
    start([])
    expect ada.get("/equipment").int_at("equipment.size") == 1
    expect ada.get("/equipment").text_at("equipment.0.name") == "North"
  })
}
