// Gives the built server the most that its limits allow: the largest picture, a full wall that's
// intricate, and a full one that's inspected. It checks that they outlast a kill, and then lists
// the largest corrections.
import exec
import json { Json }
import settings
import web

const max_picture_bytes = 50 << 20
const max_entries = 2_200
const side = 1_000_000

data Joined is Json { token: Text }
data Made is Json { id: Text }
data Recorded is Json { download: Text? }
data Layer is Json { name: Text, inspected: Bool = false }
data NewWall is Json { name: Text, width: Int, height: Int, layers: List<Layer> }
data Correction is Json { name: Text, layers: List<Layer> }
data Rect is Json { x: Int, y: Int, width: Int, height: Int }
data Work is Json { area: Rect, at: Moment? = none }
data Signoff is Json { area: Rect, layers: List<Text>, seen: Int }
data Rejection is Json { picture: Int, reason: Text, area: Rect }

// Starts the server, and waits until it says that it's ready.
fn start() -> exec.Child {
  program = settings.program("PROGRAM") else panic("PROGRAM isn't set")
  options = exec.Start { output: :pipe, error: :inherit, overrides: exec.any_environment() }
  :started(server) = exec.start(program, options) else panic("the server didn't start")
  if Exec.stream(server, :output)?.next() is none { panic("the server didn't start") }
  server
}

fn png(size: Size) -> List<u8> {
  var bytes: List<u8> = [0x89, 'P', 'N', 'G', 13, 10, 26, 10]
  bytes.grow_to(size, 7)
  bytes
}

fn upload(api: web.Client, site: Str, wall: Str, layer: Int, file: [u8]) {
  taken_at = Clock.now() - 1h
  path: Url = "/sites/{site}/walls/{wall}/pictures?layer={layer}&x=0&y=0&width={side}&height={side}&taken_at={taken_at}"
  _ = api.post(path, :bytes("image/png", file))
}

fn rework(api: web.Client, site: Str, wall: Str, area: Rect) {
  _ = api.post_json<Recorded>("/sites/{site}/walls/{wall}/reworks", json.encode(Work { area }))
}

// Fills the wall's history, and returns the area that's left missing in each layer. The latest
// reworks are a lattice that's just within the limit on pieces, and all the earlier ones are tried
// on each piece.
fn fill(api: web.Client, site: Str, wall: Str) -> Int {
  upload(api, site, wall, 0, png(max_picture_bytes))
  for layer in 1..12 { upload(api, site, wall, layer, png(100)) }

  strips = 98
  for _ in 0..max_entries - 12 - 2 * strips {
    rework(api, site, wall, Rect { x: 0, y: 0, width: 1, height: 1 })
  }

  for i in 0..strips {
    rework(api, site, wall, Rect { x: 2 * i, y: 0, width: 1, height: side })
  }

  for i in 0..strips {
    rework(api, site, wall, Rect { x: 0, y: 2 * i, width: side, height: 1 })
  }

  2 * strips * side - strips * strips
}

// Adds a wall whose 12 layers are all inspected, and returns its id. They're signed off in as many
// strips as there's room for, and covered. Then rejections of single spots fill its history.
fn inspect(api: web.Client, url: Url, site: Str) -> Text {
  var inspector = web.Client { site: web.site(url), timeout: 60s }
  token = inspector.post_json<Joined>("/join", `{"name":"ida","password":"a long password"}`).token
  inspector.auth = web.bearer_from_secret(copy token, url)
  role = web.Request { method: "PUT", body: :json(`{"role":"inspector"}`) }
  _ = api.request("/sites/{site}/people/ida", role)

  layers = List.filled_by(12, i => Layer { name: "{i}", inspected: true })
  drawing = NewWall { name: "Core", width: side, height: side, layers }
  wall = api.post_json<Made>("/sites/{site}/walls", json.encode(drawing)).id
  for layer in 0..12 { upload(api, site, wall, layer, png(100)) }

  strips = 2_000 - 12 - 1
  for i in 0..strips {
    (left, right) = (side * i / strips, side * (i + 1) / strips)
    area = Rect { x: left, y: 0, width: right - left, height: side }
    signoff = Signoff { area, layers: layers.map<Text>(layer => layer.name), seen: 12 + i }
    _ = inspector.post_json<Recorded>("/sites/{site}/walls/{wall}/signoffs", json.encode(signoff))
  }

  whole = Work { area: Rect { x: 0, y: 0, width: side, height: side } }
  _ = api.post_json<Recorded>("/sites/{site}/walls/{wall}/covers", json.encode(whole))
  for i in 0..max_entries - 2_000 {
    area = Rect { x: 5_000 * i + 2, y: 5_000 * i + 2, width: 1, height: 1 }
    rejection = json.encode(Rejection { picture: 1, reason: "x".repeat(1_000), area })
    _ = inspector.post_json<Recorded>("/sites/{site}/walls/{wall}/rejections", rejection)
  }

  wall
}

fn check_inspected(api: web.Client, site: Str, wall: Str) {
  survey = get(api, "inspected survey", "/sites/{site}/walls/{wall}/survey").json()
  rejected = max_entries - 2_000
  for layer in 0..12 {
    pieces = survey.at("layers").item(layer).at("signed_off").decode<List<Rect>>()
    expected = side * side - if layer == 0 { rejected } else { 0 }
    if pieces.sum(piece => piece.width * piece.height) != expected {
      panic("the wrong area is signed off")
    }
  }

  gaps = get(api, "inspected gaps", "/sites/{site}/gaps?from={wall}").json().at("walls").item(0)
  if gaps.at("gaps").item(0).at("missing_mm2").int() != rejected {
    panic("the inspected wall's gaps are wrong")
  }

  behind = get(api, "inspected behind", "/sites/{site}/walls/{wall}/behind?x=1&y=1").json()
  if not behind.at("layers").item(11).at("pictures").item(0).at("signed_off").bool() {
    panic("the picture isn't signed off")
  }
}

// Gives the full, intricate wall the longest name, and makes all 12 of its layers inspected. All
// that's documented then awaits a sign-off.
fn check_corrected(api: web.Client, site: Str, wall: Str, missing: Int) {
  layers = List.filled_by(12, i => Layer { name: "{i}", inspected: true })
  correction = Correction { name: "x".repeat(200), layers }
  patch = web.Request { method: "PATCH", body: :json(json.encode(correction)) }
  _ = api.request("/sites/{site}/walls/{wall}", patch)

  gaps = get(api, "corrected gaps", "/sites/{site}/gaps").json().at("walls").item(0)
  if gaps.at("name").text() != correction.name { panic("the name wasn't corrected") }
  for layer in 0..12 {
    pieces = gaps.at("awaiting").item(layer).at("unsigned").decode<List<Rect>>()
    if pieces.sum(piece => piece.width * piece.height) != side * side - missing {
      panic("the wrong area awaits a sign-off")
    }
  }

  // This is about as long a list as a request can hold.
  repeated = Correction { name: "Face", layers: List.filled(1_900, Layer { name: "11" }) }
  unfit = web.Request { method: "PATCH", body: :json(json.encode(repeated)) }
  if api.send("/sites/{site}/walls/{wall}", unfit).status() != 400 {
    panic("the repeated layer wasn't refused")
  }
}

fn longest_name(number: Int) -> Text { "{number}".pad_end(200, '"') }

// Lists many of the largest corrections, and removes their wall.
fn check_corrections(api: web.Client, site: Str) {
  layers = List.filled_by(12, i => Layer { name: longest_name(i) })
  drawing = NewWall { name: "Draft", width: side, height: side, layers }
  wall = api.post_json<Made>("/sites/{site}/walls", json.encode(drawing)).id
  for i in 0..2_500 {
    body = json.encode(Correction { name: longest_name(i), layers: [] })
    _ = api.request("/sites/{site}/walls/{wall}", web.Request {
      method: "PATCH",
      body: :json(body),
    })
  }

  gaps = get(api, "counted gaps", "/sites/{site}/gaps?from={wall}").json().at("walls").item(0)
  if gaps.at("corrections").int() != 2_500 { panic("the corrections are miscounted") }

  var names = List<Text>(), next = ""
  loop {
    path: Url = "/sites/{site}/walls/{wall}/corrections?limit=200&from={next}"
    page = get(api, "corrections", path).json()
    for listed in page.at("corrections").items() {
      names.push(listed.at("after").at("name").text())
    }

    next = page.at("next").opt_text() else break
  }

  if names != List.filled_by(2_500, i => longest_name(i)) { panic("the corrections are wrong") }

  _ = api.request("/sites/{site}/walls/{wall}", web.Request { method: "DELETE" })
}

fn get(api: web.Client, what: Literal, path: Url) -> web.Response {
  began = Clock.monotonic()
  response = api.request(path, web.Request { max_body: 100 << 20, timeout: 60s })
  Console.print("{what}: {response.body.size} bytes in {Clock.monotonic() - began}")
  response
}

fn main() {
  url = settings.url("URL") else panic("URL isn't set")
  var api = web.Client { site: web.site(url), timeout: 60s }, server = start()
  token = api.post_json<Joined>("/join", `{"name":"ann","password":"a long password"}`).token
  api.auth = web.bearer_from_secret(copy token, url)
  site = api.post_json<Made>("/sites", `{"name":"Dam"}`).id
  layers = List.filled_by(12, i => Layer { name: "{i}" })
  drawing = NewWall { name: "Face", width: side, height: side, layers }
  wall = api.post_json<Made>("/sites/{site}/walls", json.encode(drawing)).id
  missing = fill(api, site, wall)
  inspected = inspect(api, url, site)

  _ = exec.stop(server, :kill, 0s)
  server = start()

  survey = get(api, "survey", "/sites/{site}/walls/{wall}/survey").json()
  if survey.at("layers").item(11).at("missing_mm2").int() != missing {
    panic("the survey is wrong")
  }

  gaps = get(api, "gaps", "/sites/{site}/gaps").json()
  if gaps.at("walls").item(0).at("gaps").item(11).at("missing_mm2").int() != missing {
    panic("the gaps are wrong")
  }

  behind = get(api, "behind", "/sites/{site}/walls/{wall}/behind?x=1&y=1").json()
  if not behind.at("layers").item(11).at("pictures").item(0).at("current").bool() {
    panic("the picture isn't current")
  }

  picture = get(api, "picture", "/sites/{site}/walls/{wall}/pictures/1")
  if picture.body != png(max_picture_bytes) { panic("the picture has changed") }

  whole = json.encode(Work { area: Rect { x: 0, y: 0, width: side, height: side } })
  cover = web.Request { method: "POST", body: :json(whole) }
  if api.send("/sites/{site}/walls/{wall}/covers", cover).status() != 409 {
    panic("the cover wasn't refused")
  }

  // This is dated after the pictures, but before the reworks.
  late = json.encode(Work {
    area: Rect { x: 0, y: 0, width: side, height: side },
    at: Clock.now() - 30m,
  })

  late_cover = web.Request { method: "POST", body: :json(late) }
  :response(refusal) = api.send("/sites/{site}/walls/{wall}/covers", late_cover)
    else panic("the late cover got no reply")
  if refusal.json().at("error").text() != "out_of_order" {
    panic("the late cover wasn't out of order")
  }

  check_inspected(api, site, inspected)
  check_corrected(api, site, wall, missing)
  check_corrections(api, site)
  if exec.stop(server, :term, 10s) is not :exited(0) { panic("the server didn't stop cleanly") }
}
