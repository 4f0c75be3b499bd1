// These tests run the real server on a simulated network, disk and clock.
import tasks
import server/access_test { Customer }
import server/request_search
import server/scenarios { anonymous }
import ./scenes { hire, role_json, sign_up, start_job, whole_wall, work_on }
import ./entries { rect }

with scenarios

fn with_server(scenario: fn()) { scenarios.run(main, scenario) }

test "anyone who has joined can start a site" {
  with_server(() => {
    ann = sign_up("ann")
    expect ann.post("/sites", `{"name":"12 Elm St"}`).text_at("name") == "12 Elm St"
    expect ann.post("/sites", `{"name":" "}`).status() == 400
    expect anonymous().post("/sites", `{"name":"12 Elm St"}`).status() == 401
    expect ann.get("/sites").text_at("sites.0.role") == "manager"
  })
}

test "a manager chooses a site's people, and anyone may leave" {
  with_server(() => {
    job = start_job()
    people = "{job.path}/people"
    expect job.owner.get(people).int_at("people.size") == 4
    expect sign_up("stranger").get(people).status() == 404
    expect job.manager.put("{people}/nobody", role_json("crew")).status() == 404
    expect job.crew.put("{people}/elm-crew", role_json("manager")).status() == 403
    expect job.crew.delete("{people}/elm-owner").status() == 403

    expect job.crew.delete("{people}/elm-crew").status() == 204
    expect job.manager.delete("{people}/elm-inspector").status() == 204
    expect job.inspector.get(people).status() == 404
    expect job.inspector.get("/sites").int_at("sites.size") == 0
  })
}

test "when two managers step down at once, one has to stay" {
  with_server(() => {
    job = start_job()
    managers = [job.manager, hire(job.manager, job.path, "elm", "manager")]
    statuses = simulate(only: [], () => tasks.map_index(2, i => {
      managers[i].put("{job.path}/people/{managers[i].name}", role_json("owner")).status()
    }))

    expect statuses.has(200) and statuses.has(409)
  })
}

test "a wall has a size and layers" {
  with_server(() => {
    job = start_job()
    wall = job.owner.get(job.add_wall())
    expect wall.int_at("width") == 4_000
    expect wall.json_at("layers.1") == `{"name":"plumbing","required":true}`

    for layers in ["[]", `[{"name":"a"},{"name":"a"}]`, `[{"name":""}]`] {
      body = `{"name":"hall","width":1,"height":1,"layers":` + layers + "}"
      expect job.crew.post("{job.path}/walls", body).status() == 400
    }

    second = job.add_wall()
    next = job.owner.get("{job.path}/walls?limit=1").text_at("next")
    expect second.ends_with(job.owner.get("{job.path}/walls?from={next}").text_at("walls.0.id"))
  })
}

test "only a manager's waiver covers work that has no picture" {
  with_server(() => {
    job = start_job()
    covers = "{job.add_wall()}/covers"
    expect job.crew.post(covers, work_on(whole_wall)).text_at("error") == "not_ready"
    expect job.manager.post(covers, work_on(whole_wall)).status() == 409

    // Nothing beneath the plumbing is required.
    cover = job.crew.post(covers, work_on(whole_wall, `"beneath":"plumbing"`))
    expect cover.json_at("layers") == `["framing"]`

    waived = work_on(whole_wall, `"waiver":"Boarded before we arrived"`)
    expect job.crew.post(covers, waived).status() == 403
    expect job.manager.post(covers, waived).text_at("waiver") == "Boarded before we arrived"
  })
}

test "reworks and reopenings are listed with who recorded them" {
  with_server(() => {
    job = start_job()
    wall = job.add_wall()
    patch = rect(10, 20, 30, 40)
    _ = job.crew.post("{wall}/reopenings", work_on(patch, `"down_to":"wiring"`))
    _ = job.crew.post(
      "{wall}/reworks",
      work_on(patch, `"layers":["wiring","wiring"],"note":"Moved a box"`),
    )
    _ = job.manager.post("{wall}/reworks", work_on(patch))

    history = job.inspector.get("{wall}/history")
    expect history.json_at("entries.0.layers") == `["wiring","insulation"]`
    expect history.json_at("entries.1.layers") == `["wiring"]`
    expect history.text_at("entries.1.by") == "elm-crew"
    expect history.text_at("entries.1.note") == "Moved a box"
    expect history.int_at("entries.2.layers.size") == 4
  })
}

test "work has to be on the wall, and in its layers" {
  with_server(() => {
    job = start_job()
    reworks = "{job.add_wall()}/reworks"
    expect job.crew.post(reworks, work_on(rect(3_999, 0, 2, 1))).text_at("error") == "off_the_wall"
    expect job.crew.post(reworks, work_on(whole_wall, `"layers":["gas"]`)).text_at("field")
      == "layers"
    expect job.crew.post(reworks, work_on(whole_wall, `"layers":[]`)).status() == 400
    expect job.crew.post("{job.path}/walls/none/reworks", work_on(whole_wall)).status() == 404
  })
}

// The next two tests find each route by themselves.
fn set_up_customer(name: Str) -> Customer {
  job = start_job(name)
  spare = hire(job.manager, job.path, name, "manager")
  wall = job.add_wall()
  _ = job.crew.post("{wall}/covers", work_on(rect(0, 0, 10, 10), `"beneath":"plumbing"`))
  _ = job.crew.post("{wall}/reopenings", work_on(whole_wall, `"down_to":"framing"`))
  _ = job.crew.post("{wall}/reworks", work_on(whole_wall, `"note":"` + name + ` moved a pipe"`))
  Customer {
    people: [job.manager, job.crew, job.inspector, job.owner],
    refused: [
      (job.inspector, "POST PUT DELETE /sites/:site/*"),
      (job.owner, "POST PUT DELETE /sites/:site/*"),
      (job.crew, "PUT DELETE /sites/:site/people/*"),
    ],
    leavers: [(spare, job.manager.new_request("DELETE", "{job.path}/people/{spare.name}", ""))],
  }
}

test "each route keeps sites apart" {
  set_time_limit(5m)

  // People work on many sites, so a manager may add anyone who has joined, by their name.
  access_test.run(with_server, set_up_customer, [
    :shared_input("PUT /sites/:site/people/:name", "name"),
  ])
}

test "no sequence of requests breaks a rule" (seed: request_search.Seed) {
  request_search.run(with_server, seed, set_up_customer)
}
