// Tests of the whole server.
import json
import tasks
import server/access_test { Customer }
import server/request_search
import server/scenarios { Reply, anonymous, as_user, kill, start }
import ./hospital { Hospital, add_person, day, hire, log_in, with_server }
import ./sample_terms { SentTerms, monthly, yearly }

test "an administrator adds and removes people, who can change their passwords" with scenarios {
  with_server(() => {
    ada = log_in("ada")
    id = add_person(ada, "walt", "worker")
    expect ada.get("/people").contains(`"name":"walt","role":"worker"`)

    before = log_in("walt")
    expect before.get("/people").status() == 403
    change = `{"old_password":"walt password","new_password":"only walt knows"}`
    walt = as_user("walt").with_login(before.post("/password", change))
    expect before.get("/equipment").status() == 401
    expect walt.get("/equipment").status() == 200

    expect ada.delete("/people/{id}").status() == 204
    expect walt.get("/equipment").status() == 401
    expect ada.delete("/people/{id}").status() == 404
  })
}

test "what a worker logged keeps their name once their account is removed" with scenarios {
  with_server(() => {
    var site = Hospital()
    id = site.add_monthly()
    site.go_to(day(23))
    wanda_id = add_person(site.ada, "wanda", "worker")
    run = Hospital { ..site, walt: log_in("wanda") }.log("test", day(22), 30, 200)
    expect site.ada.delete("/people/{wanda_id}").status() == 204

    kill()
    start([])
    expect site.ada.get("/runs/{run.text_at("id")}").text_at("logged.by") == "wanda"
    expect site.ada.get("{id}/history").text_at("periods.0.evidence.logged.by") == "wanda"
  })
}

test "one administrator is always left, even if two remove each other at once" with scenarios {
  with_server(() => {
    ada = log_in("ada")
    ada_id = ada.get("/people").text_at("people.0.id")
    expect ada.delete("/people/{ada_id}").status() == 409

    bea_id = add_person(ada, "bea", "administrator")
    bea = log_in("bea")
    _ = simulate(only: [], () => {
      tasks.all(() => ada.delete("/people/{bea_id}"), () => bea.delete("/people/{ada_id}"))
    })

    expect [ada, bea].count(client => client.get("/people").status() == 200) == 1
  })
}

test "equipment is checked, saved once for each idempotency key, and survives a crash"
    with scenarios {
  with_server(() => {
    ada = log_in("ada")
    north = `{"name":"North","rated_kw":500}`
    expect anonymous().post("/equipment", north).status() == 401
    expect ada.post("/equipment", `{"name":"North","rated_kw":0}`).status() == 400
    expect ada.post("/equipment", `{"name":" ","rated_kw":500}`).status() == 400
    for _ in 0..2 {
      expect ada.with_header("idempotency-key", "k").post("/equipment", north).status() == 201
    }

    kill()
    start([])
    expect ada.get("/equipment").int_at("equipment.size") == 1
    expect ada.get("/equipment").text_at("equipment.0.name") == "North"
  })
}

test "when the same run is sent twice at once, it's saved and counted once" with scenarios {
  with_server(() => {
    site = Hospital()
    id = site.add_requirement("Monthly", monthly.with_heavier_test(within_days: 10), "2027-02-01")
    statuses = simulate(only: [], () => {
      tasks.map_index(2, _ => site.log("test", "2027-02-28", 30, 100).status())
    })

    expect statuses.has(201) and statuses.has(409)
    expect site.ada.get("{id}/history").int_at("weak_tests.size") == 1
  })
}

test "a void and a new run at the same time leave the windows and the history in step"
    with scenarios {
  with_server(() => {
    site = Hospital()
    id = site.add_requirement("Monthly", monthly.with_heavier_test(within_days: 10), "2027-02-01")
    first = site.log("test", "2027-02-27", 30, 150)
    (voided, _) = simulate(only: [], () => {
      tasks.all(() => site.void(first), () => site.log("test", "2027-02-28", 30, 150))
    })

    next = if voided.status() == 200 { "2027-03-20 2027-04-09" } else { "2027-03-19 2027-04-08" }
    expect site.windows() == ["Monthly not_yet_open {next}"]
    expect site.periods(id).size == 2
  })
}

test "when a run is voided and disputed twice at once, just the marks that got 200 are kept"
    with scenarios {
  with_server(() => {
    site = Hospital()
    _ = site.add_requirement("Monthly", monthly.with_heavier_test(within_days: 10), "2027-02-01")
    path = "/runs/{site.log("test", "2027-02-27", 30, 150).text_at("id")}"
    actions = ["dispute", "dispute", "void"]
    statuses = simulate(only: [], () => {
      tasks.map_index(
        3,
        i => site.ada.post("{path}/{actions[i]}", "\{\"reason\":\"why-{i}\"}").status(),
      )
    })

    expect statuses[2] == 200 and statuses[..2].has(409)
    shown = site.ada.get(path)
    for i, status in statuses {
      expect status == if shown.contains("why-{i}") { 200 } else { 409 }
    }

    expect site.windows() == ["Monthly open 2027-02-21 2027-03-13"]
  })
}

test "changes of spacing and a void at the same time take effect one after another" with scenarios {
  with_server(() => {
    site = Hospital()
    id = site.add_requirement("Monthly", monthly.with_heavier_test(within_days: 10), "2027-02-01")
    run = site.log("test", "2027-02-27", 30, 150)
    statuses = simulate(only: [], () => {
      tasks.map_index(
        3,
        i => (if i == 2 { site.void(run) } else { site.respace(id, 25, 35) }).status(),
      )
    })

    expect statuses[..2].sorted() == [200, 400]
    expect site.ada.get("{id}/history").int_at("requirement.spacing_changes.size") == 1
    if statuses[2] == 200 {
      expect site.windows() == ["Monthly open 2027-02-26 2027-03-08"]
    } else {
      expect statuses[2] == 409
      expect site.windows() == ["Monthly not_yet_open 2027-03-24 2027-04-03"]
    }
  })
}

test "whatever fails, a change of spacing is saved whole or not at all, and only once"
    with scenarios {
  with_server(() => {
    site = Hospital()
    id = site.add_requirement("Monthly", monthly.with_heavier_test(within_days: 10), "2027-01-01")
    _ = site.log("test", "2027-02-28", 30, 150)
    keyed = Hospital { ..site, ada: site.ada.with_header("idempotency-key", "key") }
    reply = simulate(() => keyed.respace(id, 20, 60))

    is_saved = site.ada.get("{id}/history").int_at("requirement.spacing_changes.size") == 1
    expect is_saved or reply.end is not :status(200)
    due = if is_saved { "2027-04-29" } else { "2027-04-09" }
    expect site.periods(id)
      == ["2027-01-21 2027-02-10 missed", "2027-02-11 2027-03-22 met", "2027-03-20 {due} pending"]

    expect keyed.respace(id, 20, 60).int_at("spacing_changes.size") == 1
  })
}

fn log_weak_test(site: Hospital, i: Int) -> Reply {
  keyed = Hospital { ..site, walt: site.walt.with_header("idempotency-key", "key-{i}") }
  keyed.log("test", "2027-02-{(8 + 20 * i).zero_pad(2)}", 30, 100)
}

// This runs many times, each with a different crash, power loss or disk fault inside `simulate`.
test "whatever fails, an acknowledged run is kept and a retry doesn't count it twice"
    with scenarios {
  with_server(() => {
    site = Hospital()
    id = site.add_requirement("Monthly", monthly.with_heavier_test(within_days: 10), "2027-01-19")
    replies = simulate(() => tasks.map_index(2, i => log_weak_test(site, i)))

    saved = site.ada.get("{id}/history")
    for reply in replies {
      if reply.end is :status(201) { expect saved.contains(reply.text_at("id")) }
    }

    expect tasks.map_index(2, i => log_weak_test(site, i)).all(reply => reply.status() == 201)
    expect site.ada.get("{site.generator}/runs").int_at("runs.size") == 2
    expect site.periods(id, "heavier_periods") == ["2027-02-28 2027-03-10 pending"]
  })
}

// The next two tests find each route by themselves. This sends the requests that they can't make
// up.
fn set_up_staff(name: Str) -> Customer {
  ada = log_in("ada")
  (worker, inspector) = (hire(ada, "{name}_w", "worker"), hire(ada, "{name}_i", "inspector"))
  id = ada.post("/equipment", "\{\"name\":\"{name}\",\"rated_kw\":500}").text_at("id")
  site = Hospital { ada, walt: worker, generator: "/equipment/{id}" }
  _ = site.add_requirement(name, monthly.with_heavier_test(within_days: 10), "2027-01-19")
  strict = SentTerms { ..yearly, max_reading_gap_minutes: 30, counts_outages: false }
  load_bank = site.add_requirement(name, strict, "2026-04-01")
  _ = site.log("test", "2027-02-08", 30, 100)
  _ = site.log("test", "2027-02-28", 30, 100)
  expect site.respace(load_bank, 300, 370).status() == 200
  change =
    json.object().put("old_password", "{name}_s password").put("new_password", "{name} knows")
  expect hire(ada, "{name}_s", "inspector").post("/password", change.finish()).status() == 200
  Customer {
    people: [ada, worker, inspector],
    refused: [
      (worker, "POST DELETE /* except /equipment/:id/runs /login /logout /password"),
      (inspector, "POST DELETE /* except /login /logout /password"),
      (worker, "/people"),
      (inspector, "/people"),
    ],
  }
}

// There is one hospital, whose people all read the same records.
test "each route refuses strangers, and the roles that it isn't for" with scenarios {
  set_time_limit(5m)
  access_test.run(with_server, set_up_staff, [:shared("/*")])
}

test "no sequence of requests breaks a rule or gets a 500" (seed: request_search.Seed)
    with scenarios {
  set_time_limit(120s)
  request_search.run(with_server, seed, set_up_staff)
}
