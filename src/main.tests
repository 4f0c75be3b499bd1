// Runs the real server on a simulated network, disk and clock. The tests here find each route by
// themselves, and those of single features are in src/scenes.
import server/access_test { Customer }
import server/request_search
import server/scenarios
import server/two_worlds
import server/verbs { Verbs }
import ./entries { rect }
import ./scenes/helpers {
  hire, reject, right_part, sign_off, square, start_alone, start_job, upload, upload_with,
  whole_wall, work_on,
}

with scenarios

pub fn with_server(scenario: fn()) { scenarios.run(main, scenario) }

pub fn with_settings(variables: [Str], scenario: fn()) {
  scenarios.run(main, settings: variables, scenario)
}

pub fn with_stopped_server(scenario: fn()) { scenarios.run(main, autostart: false, scenario) }

fn old_join(_: http.Anyone<http.NoLimit>, request: http.Request) -> http.Response {
  members.sign_up_by_name(request, database)
}

fn add_old_routes(edit router: http.Router<Text>) {
  add_routes(edit router)
  router.with(members.slow, group => group.write("POST /old-join", old_join))
}

// Saved data can have accounts that are named by an address. This server can still make one.
fn serve_with_old_join() {
  door = accounts.Door.from_settings()
  with saved_state.Store = database.open(), settings.Given = settings.give(door) {
    http.serve(
      "127.0.0.1",
      8090,
      http.Config {},
      sign_in,
      http.coded_errors,
      add_old_routes,
      store: database.upkeep(),
    )
  }
}

pub fn with_old_join(scenario: fn()) {
  scenarios.run(() => {
    serve_with_old_join() catch e { panic("the server failed: {e}") }
    0
  }, scenario)
}

fn set_up_customer(name: Str) -> Customer {
  job = start_job(name)
  spare = hire(job.manager, job.path, name, "manager")
  wall = job.add_wall()
  _ = job.manager.delete(job.add_wall())
  layers = `[{"name":"wiring","required":true,"inspected":true}]`
  expect job.crew.patch(wall, "\{\"name\":\"{name} pantry\",\"layers\":{layers}}").status() == 200

  // The name stays out of the file. The test has one customer upload a copy of the other's bytes,
  // and would take their download of it for a leak.
  tags = "&taken_at=2027-01-01T00:00:00Z&note={name}"
  _ = upload_with(job.crew, wall, "plumbing", whole_wall, tags)
  _ = job.crew.post("{wall}/covers", work_on(rect(0, 0, 10, 10), `"beneath":"plumbing"`))
  _ = job.crew.post("{wall}/reopenings", work_on(whole_wall, `"down_to":"framing"`))
  _ = job.crew.post("{wall}/reworks", work_on(whole_wall, `"note":"` + name + ` moved a pipe"`))
  _ = reject(job.inspector, wall, 1, square, "{name} is blurred")
  _ = upload_with(job.crew, wall, "wiring", square, "&taken_at={Clock.now()}")
  expect sign_off(job.inspector, wall, square, 6, ["wiring"]).status() == 201

  any_wall = "/sites/:site/walls/:wall"
  Customer {
    people: [job.manager, job.crew, job.inspector, job.owner],
    refused: [
      (
        job.inspector,
        "POST PUT PATCH DELETE /sites/:site/* except {any_wall}/rejections {any_wall}/signoffs",
      ),
      (job.owner, "POST PUT PATCH DELETE /sites/:site/*"),
      (job.crew, "PUT DELETE /sites/:site/people/*"),
      (job.crew, "DELETE /sites/:site/walls/*"),
      (job.crew, "POST {any_wall}/signoffs"),
      (job.manager, "POST {any_wall}/signoffs"),
    ],
    leavers: [(spare, job.manager.new_request("DELETE", "{job.path}/people/{spare.name}", ""))],
  }
}

test "each route keeps sites apart" {
  set_time_limit(5m)

  // People work on many sites, so a manager may add anyone who has joined, by their name.
  access_test.run(with_server, set_up_customer, [
    :shared_input("PUT /sites/:site/people/:name", "name"),
  ])
}

test "no sequence of requests breaks a rule" (seed: request_search.Seed) {
  request_search.run(with_server, seed, set_up_customer)
}

fn work_in_secret(edit worlds: two_worlds.Worlds) {
  (elm, oak) = (start_alone("elm"), start_alone("oak"))

  // A new server's first upload takes a few milliseconds longer, which shows in its `recorded_at`.
  // That only tells that nobody at all has uploaded yet, so it's done in both worlds.
  oak_wall = oak.add_wall()
  _ = upload(oak.crew, oak_wall, "plumbing", whole_wall)

  // These show the test how to call the routes that it can't make up a request for.
  _ = reject(oak.crew, oak_wall, 1, square)
  _ = oak.crew.post("{oak_wall}/covers", work_on(whole_wall, `"beneath":"plumbing"`))
  spare = hire(oak.manager, oak.path, "oak", "crew")
  _ = oak.manager.delete("{oak.path}/people/{spare.name}")
  inspector = hire(oak.manager, oak.path, "oak", "inspector")
  _ = sign_off(inspector, oak_wall, right_part, 1)

  _ = worlds.secretly(owner: elm.manager, outsiders: [oak.manager], () => {
    wall = elm.add_wall()
    _ = upload(elm.crew, wall, "wiring", whole_wall)
    _ = reject(elm.crew, wall, 1, square)
    _ = elm.crew.patch(wall, `{"name":"Attic"}`)
    elm.crew.post("{wall}/reworks", work_on(whole_wall))
  })
}

test "an outsider can't tell that a site has a wall, or what was done to it" {
  set_time_limit(10m)

  // To try /login, the test gives the outsider the manager's password, and compares random tokens.
  two_worlds.run(with_server, work_in_secret, except: ["POST /login"])
}
