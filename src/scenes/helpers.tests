// Helpers for the tests that run the real server on a simulated network, disk and clock.
import json
import tasks
import server/scenarios { Reply, TestClient, anonymous, as_user, wait }
import ../geometry { Rect }

pub fn sign_up(name: Str) -> TestClient {
  as_user(name).with_login(anonymous().post("/join", "name={name}&password={name}+password", :form))
}

// A site with a person in each role. `path` is the site's URL.
pub data Job {
  path: Text,
  manager: TestClient,
  crew: TestClient,
  inspector: TestClient,
  owner: TestClient,
}

pub fn role_json(role: Str) -> Text { json.object().put("role", role).finish() }

// Signs up NAME-ROLE, and adds them to the site in that role.
pub fn hire(manager: TestClient, path: Str, name: Str, role: Str) -> TestClient {
  person = sign_up("{name}-{role}")
  expect manager.put("{path}/people/{name}-{role}", role_json(role)).status() == 200
  person
}

// A site whose manager does every job.
pub fn start_alone(name: Str) -> Job {
  manager = sign_up(name)
  id = manager.post("/sites", json.object().put("name", "{name} house").finish()).text_at("id")
  Job { path: "/sites/{id}", manager, crew: manager, inspector: manager, owner: manager }
}

pub fn start_job(name: Str = "elm") -> Job {
  Job { path, manager, .. } = start_alone(name)
  crew = hire(manager, path, name, "crew")
  inspector = hire(manager, path, name, "inspector")
  owner = hire(manager, path, name, "owner")
  Job { path, manager, crew, inspector, owner }
}

pub const whole_wall = Rect { x: 0, y: 0, width: 4_000, height: 2_500 }
pub const left_part = Rect { ..whole_wall, width: 3_000 }
pub const right_part = Rect { ..whole_wall, x: 3_000, width: 1_000 }
pub const square = Rect { x: 1_000, y: 500, width: 600, height: 600 }

const four_layers = `[{"name":"framing","required":false},{"name":"plumbing"},{"name":"wiring"},{"name":"insulation"}]`

// `layers` is JSON, so that a test can send some that don't fit.
pub fn wall_json(name: Str, layers: Str, face: Rect = whole_wall) -> Text {
  size = "\"width\":{face.width},\"height\":{face.height}"
  "\{\"name\":{json.quote(name)},{size},\"layers\":{layers}}"
}

pub fn Job.post_wall(self, layers: Str) -> Reply {
  @crew.post("{@path}/walls", wall_json("Bath", layers))
}

// Returns the new wall's URL, as the next two do.
pub fn Job.add_named_wall(self, name: Str, layers: Str, face: Rect = whole_wall) -> Text {
  added = @crew.post("{@path}/walls", wall_json(name, layers, face))
  "{@path}/walls/{added.text_at("id")}"
}

// It's named after the manager, so that a test can tell if it reaches another site's people.
pub fn Job.add_wall(self) -> Text { @add_named_wall("{@manager.name} hall", four_layers) }

// Its one layer, plumbing, is required.
pub fn Job.add_kitchen(self, is_inspected: Bool = false) -> Text {
  layers = if is_inspected {
    `[{"name":"plumbing","inspected":true}]`
  } else {
    `[{"name":"plumbing"}]`
  }

  @add_named_wall("Kitchen", layers)
}

// A time on the day that every scene begins.
pub fn today(hour: Int, minute: Int = 0) -> Moment {
  json.decode<Moment>(`"2027-03-01T00:00:00Z"`) + 1h * hour + 1m * minute
}

pub fn time_in(reply: Reply, path: Str = "at") -> Moment {
  json.decode<Moment>(reply.json_at(path))
}

// Returns a job and the URL of its kitchen. It's then 15:00.
pub fn start_afternoon(is_inspected: Bool = false) -> (Job, Text) {
  job = start_job()
  wall = job.add_kitchen(is_inspected)
  wait(today(15) - Clock.now() + 100ms)  // A wait is cut to whole milliseconds.
  expect Clock.now().round_down(1s) == today(15)
  (job, wall)
}

// Returns the rectangles of one kind, such as "missing", in a survey of the wall's first layer.
pub fn Job.surveyed(self, wall: Str, kind: Str) -> List<Rect> {
  json.decode<List<Rect>>(@inspector.get("{wall}/survey").json_at("layers.0.{kind}"))
}

pub fn Job.status(self) -> Text { @inspector.get("{@path}/gaps").text_at("walls.0.status") }

// Returns what awaits inspection on the site's first wall, as JSON.
pub fn Job.awaiting(self) -> Text { @owner.get("{@path}/gaps").json_at("walls.0.awaiting") }

// The body that records work on an area. `more` is any other fields, as JSON with no braces.
pub fn work_on(area: Rect, more: Str = "") -> Text {
  `{"area":` + json.encode(area) + (if more.is_empty() { "}" } else { ",{more}}" })
}

// Records work that was done at an earlier time. `route` is "covers", "reopenings" or "reworks".
pub fn record_at(client: TestClient, wall: Str, route: Str, area: Rect, at: Moment) -> Reply {
  client.post("{wall}/{route}", work_on(area, "\"at\":\"{at}\""))
}

// With no area, this rejects the whole picture.
pub fn reject(
  client: TestClient,
  wall: Str,
  picture: Int,
  area: Rect? = none,
  reason: Str = "blurred",
) -> Reply {
  fields = "\"picture\":{picture},\"reason\":{json.quote(reason)}"
  client.post("{wall}/rejections", area.map(it => work_on(it, fields)) else "\{{fields}}")
}

pub fn sign_off(
  client: TestClient,
  wall: Str,
  area: Rect,
  seen: Int,
  layers: [Str] = ["plumbing"],
) -> Reply {
  names = layers.map(name => json.quote(name)).join(",")
  client.post("{wall}/signoffs", work_on(area, "\"layers\":[{names}],\"seen\":{seen}"))
}

// Starts as a PNG does, which is all that the server looks at.
pub fn png(text: Str = "") -> List<u8> {
  concat([[0x89, 'P', 'N', 'G', 13, 10, 26, 10], text.bytes])
}

pub fn query_for(area: Rect) -> Text {
  "x={area.x}&y={area.y}&width={area.width}&height={area.height}"
}

// Uploads a picture that was taken just now, unless `taken_at` says otherwise.
pub fn upload(
  client: TestClient,
  wall: Str,
  layer: Str,
  area: Rect,
  taken_at: Moment? = none,
  text: Str = "",
) -> Reply {
  upload_with(client, wall, layer, area, "&taken_at={taken_at else Clock.now()}", text)
}

// `more` is the rest of the query, and `text` goes in the file.
pub fn upload_with(
  client: TestClient,
  wall: Str,
  layer: Str,
  area: Rect,
  more: Str,
  text: Str = "",
) -> Reply {
  client.call_with_bytes("POST", "{wall}/pictures?layer={layer}&{query_for(area)}{more}", png(text))
}

// The crew takes 20 s to upload a picture of the plumbing, and `meanwhile` runs a second into that.
// Returns the upload's reply, and then the other.
pub fn Job.upload_slowly(
  self,
  wall: Str,
  area: Rect,
  taken_at: Moment? = none,
  meanwhile: concurrent fn() -> Reply,
) -> (Reply, Reply) {
  replies = tasks.map_index(2, i => if i == 0 {
    upload(@crew.with_slow_body(20s), wall, "plumbing", area, taken_at, "slow pipes")
  } else {
    wait(1s)
    meanwhile()
  })

  (replies[0], replies[1])
}

pub fn with_key(client: TestClient, key: Str) -> TestClient {
  client.with_header("idempotency-key", key)
}

// The reply has to be 201 or 409. Returns the error of a 409.
pub fn conflict_in(reply: Reply) -> Text? {
  if reply.status() == 201 { return none }
  expect reply.status() == 409
  reply.text_at("error")
}

// Returns the error of a cover that's dated on arrival, if it's refused.
pub fn cover_conflict(job: Job, wall: Str, area: Rect) -> Text? {
  conflict_in(job.crew.post("{wall}/covers", work_on(area)))
}

// What `Job.awaiting` returns when just this area of the plumbing is unsigned.
pub fn plumbing_awaits(area: Rect) -> Text {
  `[{"layer":"plumbing","unsigned":[` + json.encode(area) + "]}]"
}

// Returns the names before and after each correction on a page of them.
pub fn renamings(page: Reply) -> List<Text> {
  List.filled_by<Text>(page.int_at("corrections.size"), i => {
    "{page.text_at("corrections.{i}.before.name")} to {page.text_at("corrections.{i}.after.name")}"
  })
}
