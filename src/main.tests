// These tests run the real server on a simulated network, disk and clock.
import tasks
import server/access_test { Customer }
import server/request_search
import server/scenarios { anonymous }
import ./scenes { hire, role_json, sign_up, start_job }

with scenarios

fn with_server(scenario: fn()) { scenarios.run(main, scenario) }

test "anyone who has joined can start a site" {
  with_server(() => {
    ann = sign_up("ann")
    expect ann.post("/sites", `{"name":"12 Elm St"}`).text_at("name") == "12 Elm St"
    expect ann.post("/sites", `{"name":" "}`).status() == 400
    expect anonymous().post("/sites", `{"name":"12 Elm St"}`).status() == 401
    expect ann.get("/sites").text_at("sites.0.role") == "manager"
  })
}

test "a manager chooses a site's people, and anyone may leave" {
  with_server(() => {
    job = start_job()
    people = "{job.path}/people"
    expect job.owner.get(people).int_at("people.size") == 4
    expect sign_up("stranger").get(people).status() == 404
    expect job.manager.put("{people}/nobody", role_json("crew")).status() == 404
    expect job.crew.put("{people}/elm-crew", role_json("manager")).status() == 403
    expect job.crew.delete("{people}/elm-owner").status() == 403

    expect job.crew.delete("{people}/elm-crew").status() == 204
    expect job.manager.delete("{people}/elm-inspector").status() == 204
    expect job.inspector.get(people).status() == 404
    expect job.inspector.get("/sites").int_at("sites.size") == 0
  })
}

test "when two managers step down at once, one has to stay" {
  with_server(() => {
    job = start_job()
    managers = [job.manager, hire(job.manager, job.path, "elm", "manager")]
    statuses = simulate(only: [], () => tasks.map_index(2, i => {
      managers[i].put("{job.path}/people/{managers[i].name}", role_json("owner")).status()
    }))

    expect statuses.has(200) and statuses.has(409)
  })
}

test "a wall has a size and layers" {
  with_server(() => {
    job = start_job()
    wall = job.owner.get(job.add_wall())
    expect wall.int_at("width") == 4_000
    expect wall.json_at("layers.1") == `{"name":"plumbing","required":true}`

    for layers in ["[]", `[{"name":"a"},{"name":"a"}]`, `[{"name":""}]`] {
      body = `{"name":"hall","width":1,"height":1,"layers":` + layers + "}"
      expect job.crew.post("{job.path}/walls", body).status() == 400
    }

    second = job.add_wall()
    next = job.owner.get("{job.path}/walls?limit=1").text_at("next")
    expect second.ends_with(job.owner.get("{job.path}/walls?from={next}").text_at("walls.0.id"))
  })
}

// The next two tests find each route by themselves.
fn set_up_customer(name: Str) -> Customer {
  job = start_job(name)
  spare = hire(job.manager, job.path, name, "manager")
  _ = job.add_wall()
  Customer {
    people: [job.manager, job.crew, job.inspector, job.owner],
    refused: [
      (job.inspector, "POST PUT DELETE /sites/:site/*"),
      (job.owner, "POST PUT DELETE /sites/:site/*"),
      (job.crew, "PUT DELETE /sites/:site/people/*"),
    ],
    leavers: [(spare, job.manager.new_request("DELETE", "{job.path}/people/{spare.name}", ""))],
  }
}

test "each route keeps sites apart" {
  set_time_limit(5m)

  // People work on many sites, so a manager may add anyone who has joined, by their name.
  access_test.run(with_server, set_up_customer, [
    :shared_input("PUT /sites/:site/people/:name", "name"),
  ])
}

test "no sequence of requests breaks a rule" (seed: request_search.Seed) {
  request_search.run(with_server, seed, set_up_customer)
}
