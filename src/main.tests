// These tests run the real server on a simulated network, disk and clock.
import json { Json }
import tasks
import server/access_test { Customer }
import server/request_search
import server/scenarios { TestClient, kill, power_loss, start, wait }
import server/two_worlds
import server/verbs { Verbs }
import ./entries { rect }
import ./geometry { Rect }
import ./model { Cell, Corrected, Flags, Layer, Model, Needs, Patch, layer_names }
import ./scenes/helpers {
  Job, conflict_in, cover_conflict, hire, left_part, plumbing_awaits, png, query_for, record_at,
  reject, renamings, right_part, role_json, sign_off, sign_up, square, start_afternoon, start_alone,
  start_job, time_in, today, upload, upload_with, wall_json, whole_wall, with_key, work_on,
}
import ./state { Role }

with scenarios

pub fn with_server(scenario: fn()) { scenarios.run(main, scenario) }

pub fn with_settings(variables: [Str], scenario: fn()) {
  scenarios.run(main, settings: variables, scenario)
}

pub fn with_stopped_server(scenario: fn()) { scenarios.run(main, autostart: false, scenario) }

fn old_join(_: http.Anyone<http.NoLimit>, request: http.Request) -> http.Response {
  members.sign_up_by_name(request, database)
}

fn add_old_routes(edit router: http.Router<Text>) {
  add_routes(edit router)
  router.with(members.slow, group => group.write("POST /old-join", old_join))
}

// Saved data can have accounts that are named by an address. This server can still make one.
fn serve_with_old_join() {
  door = accounts.Door.from_settings()
  with saved_state.Store = database.open(), settings.Given = settings.give(door) {
    http.serve(
      "127.0.0.1",
      8090,
      http.Config {},
      sign_in,
      http.coded_errors,
      add_old_routes,
      store: database.upkeep(),
    )
  }
}

pub fn with_old_join(scenario: fn()) {
  scenarios.run(() => {
    serve_with_old_join() catch e { panic("the server failed: {e}") }
    0
  }, scenario)
}

// Returns a job and the URL of its wall, whose name is misspelled. Only its plumbing is required.
fn start_misspelled() -> (Job, Text) {
  job = start_job()
  layers = `[{"name":"framing","required":false},{"name":"plumbing"}]`
  (job, job.add_named_wall("Bath nort", layers))
}

const right_name = `{"name":"Bath north"}`
const framing_required = `{"layers":[{"name":"framing","required":true}]}`
const plumbing_inspected = `{"layers":[{"name":"plumbing","inspected":true}]}`
const plumbing_not_required = `{"layers":[{"name":"plumbing","required":false}]}`

test "a wall's name is corrected everywhere, and nothing else changes" {
  with_server(() => {
    (job, wall) = start_misspelled()
    _ = upload(job.crew, wall, "plumbing", whole_wall)
    before = job.owner.get(wall).body
    reply = job.crew.patch(wall, right_name)
    expect reply.status() == 200 and reply.body == before.replace("Bath nort", "Bath north")

    for is_restarted in [false, true] {
      if is_restarted { start([]) }
      expect job.owner.get(wall).body == reply.body
      for list in ["walls", "gaps"] {
        expect job.owner.get("{job.path}/{list}").text_at("walls.0.name") == "Bath north"
      }

      survey = job.owner.get("{wall}/survey")
      expect survey.text_at("wall") == "Bath north" and survey.int_at("last_entry") == 1
      expect job.status() == "ready"
    }
  })
}

test "only crew and managers correct a wall, and what's left out or null stays" {
  with_server(() => {
    (job, wall) = start_misspelled()
    before = job.owner.get(wall).body
    for client in [job.inspector, job.owner] {
      for body in [right_name, "\{}"] { expect client.patch(wall, body).status() == 403 }
    }

    expect sign_up("stranger").patch(wall, right_name).status() == 404
    expect job.crew.patch("{job.path}/walls/none", right_name).status() == 404

    idle = [
      `{}`,
      `{"name":null,"layers":null}`,
      `{"layers":[]}`,
      `{"layers":[{"name":"plumbing","required":null,"inspected":null},{"name":"framing"}]}`,
      `{"layers":[{"name":"framing","required":false,"inspected":false}]}`,
    ]
    for body in idle {
      reply = job.crew.patch(wall, body)
      expect reply.status() == 200 and reply.body == before and job.owner.get(wall).body == before
    }

    expect job.manager.patch(wall, right_name).text_at("name") == "Bath north"
  })
}

test "a correction that doesn't fit its wall changes nothing" {
  with_server(() => {
    (job, wall) = start_misspelled()
    before = job.owner.get(wall).body
    unfit: List<Text> = [
      `{"name":""}`,
      `{"name":" "}`,
      json.object().put("name", "x".repeat(201)).finish(),
      `{"width":3000}`,
      `{"layers":[{"name":"framing"},{"name":"framing"}]}`,
      `{"layers":[{"name":"framing","required":true},{"name":"plumbing"},{"name":"framing"}]}`,
      `{"layers":[{"name":"framing","inspected":true}]}`,
      `{"layers":[{"name":"plumbing","required":false,"inspected":true}]}`,
      `{"layers":[{"name":"framing","requierd":true}]}`,
      `{"layers":[{"required":true}]}`,
      `{"name":"Bath north","layers":[{"name":"wiring"}]}`,
    ]
    for body in unfit {
      expect job.crew.patch(wall, body).status() == 400 and job.owner.get(wall).body == before
    }

    both = `{"name":"framing","required":true,"inspected":true}`
    reply = job.crew.patch(wall, `{"layers":[{"name":"plumbing"},` + both + "]}")
    expect reply.status() == 200 and reply.json_at("layers.0") == both

    for client in [job.crew, job.manager] {
      expect client.patch(wall, `{"layers":[{"name":"framing","required":false}]}`).status() == 400
    }

    expect job.owner.get(wall).body == reply.body
  })
}

test "a layer that's made required holds up a cover, even one that's dated earlier" {
  with_server(() => {
    (job, wall) = start_misspelled()
    _ = upload(job.crew, wall, "plumbing", whole_wall, today(7))
    expect job.crew.patch(wall, framing_required).status() == 200

    gaps = job.inspector.get("{job.path}/gaps")
    expect job.status() == "not_ready" and gaps.int_at("walls.0.gaps.size") == 1
    expect gaps.text_at("walls.0.gaps.0.layer") == "framing"
    expect gaps.json_at("walls.0.gaps.0.missing") == json.encode([whole_wall])
    expect cover_conflict(job, wall, whole_wall) == "not_ready"
    expect conflict_in(record_at(job.crew, wall, "covers", whole_wall, today(8))) == "not_ready"

    _ = upload(job.crew, wall, "framing", whole_wall)
    expect cover_conflict(job, wall, whole_wall) is none
  })
}

test "a layer that's made inspected keeps the sign-offs that it had" {
  with_server(() => {
    (job, wall) = start_misspelled()
    _ = upload(job.crew, wall, "plumbing", whole_wall)
    expect sign_off(job.inspector, wall, left_part, 1).status() == 201

    reply = job.crew.patch(wall, plumbing_inspected)
    expect reply.status() == 200
    expect reply.json_at("layers.1") == `{"name":"plumbing","required":true,"inspected":true}`
    expect job.status() == "awaiting_inspection" and job.awaiting() == plumbing_awaits(right_part)
    expect cover_conflict(job, wall, whole_wall) == "not_signed_off"
    expect cover_conflict(job, wall, left_part) is none
  })
}

test "a layer that's no longer required leaves the gaps, and is still surveyed" {
  with_server(() => {
    (job, wall) = start_misspelled()
    _ = upload(job.crew, wall, "plumbing", left_part)
    expect job.manager.patch(wall, plumbing_not_required).status() == 200
    expect job.status() == "ready"
    expect job.inspector.get("{job.path}/gaps").json_at("walls.0.gaps") == "[]"

    survey = job.inspector.get("{wall}/survey")
    expect survey.json_at("layers.1.documented") == json.encode([left_part])
    expect survey.json_at("layers.1.missing") == json.encode([right_part])
  })
}

test "the crew can't correct its way past a gap or an inspection" {
  (is_inspected, eased) = each(
    (false, plumbing_not_required),
    (true, `{"name":"Done","layers":[{"name":"plumbing","inspected":false}]}`),
    (true, `{"layers":[{"name":"plumbing","required":false,"inspected":false}]}`),
  )
  with_server(() => {
    (job, wall) = start_afternoon(is_inspected)
    before = job.owner.get(wall).body
    expect job.crew.patch(wall, eased).status() == 403

    // Even when nothing is lacking, since this would hide what the rework then leaves.
    _ = upload(job.crew, wall, "plumbing", whole_wall, today(8))
    _ = sign_off(job.inspector, wall, whole_wall, 1)
    expect job.status() == "ready" and job.crew.patch(wall, eased).status() == 403
    _ = job.crew.post("{wall}/reworks", work_on(square))
    if is_inspected { _ = upload(job.crew, wall, "plumbing", square) }

    expect job.crew.patch(wall, eased).status() == 403 and job.owner.get(wall).body == before
    expect job.status() == if is_inspected { "awaiting_inspection" } else { "not_ready" }
    expect cover_conflict(job, wall, whole_wall)
      == if is_inspected { "not_signed_off" } else { "not_ready" }

    expect job.manager.patch(wall, eased).status() == 200
    expect job.status() == "ready" and cover_conflict(job, wall, whole_wall) is none
  })
}

fn corrections_in_gaps(job: Job) -> Int {
  job.inspector.get("{job.path}/gaps").int_at("walls.0.corrections")
}

test "an inspector can see who dropped what a layer needs" {
  with_server(() => {
    (job, stranger) = (start_job(), sign_up("stranger"))
    wall = job.add_kitchen(is_inspected: true)
    expect job.inspector.get("{wall}/corrections").json_at("corrections") == "[]"
    expect corrections_in_gaps(job) == 0

    (was, began) = (job.owner.get(wall).body, Clock.now())
    eased = `{"name":"plumbing","required":false,"inspected":false}`
    expect job.manager.patch(wall, `{"layers":[` + eased + "]}").status() == 200
    ended = Clock.now()
    expect cover_conflict(job, wall, whole_wall) is none

    for is_restarted in [false, true] {
      if is_restarted {
        kill()
        start([])
      }

      expect job.status() == "ready" and corrections_in_gaps(job) == 1
      for client in [job.inspector, job.owner] {
        list = client.get("{wall}/corrections")
        expect list.int_at("corrections.size") == 1 and list.text_at("corrections.0.by") == "elm"
        expect began.round_down(1ms) <= time_in(list, "corrections.0.recorded_at") <= ended
        expect list.json_at("corrections.0.before") == was
        expect list.json_at("corrections.0.before.layers.0")
          == `{"name":"plumbing","required":true,"inspected":true}`
        expect list.json_at("corrections.0.after") == client.get(wall).body
        expect list.json_at("corrections.0.after.layers.0") == eased
      }

      expect stranger.get("{wall}/corrections").status() == 404
      history = job.owner.get("{wall}/history")
      expect history.int_at("entries.size") == 1 and history.text_at("entries.0.kind") == "cover"
      expect job.owner.get("{wall}/survey").int_at("last_entry") == 1
    }
  })
}

test "only corrections that changed something are listed, and they go with their wall" {
  with_server(() => {
    job = start_job()
    (wall, other) = (job.add_kitchen(is_inspected: true), job.add_kitchen(is_inspected: true))
    expect job.crew.patch(other, `{"name":"Attic"}`).status() == 200

    (phone, bath) = (with_key(job.crew, "bath"), `{"name":"Bath"}`)
    for _ in 0..2 { expect phone.patch(wall, bath).status() == 200 }
    for body in [`{}`, bath] { expect job.crew.patch(wall, body).status() == 200 }
    expect job.crew.patch(wall, `{"name":" "}`).status() == 400
    expect job.crew.patch(wall, `{"layers":[{"name":"plumbing","inspected":false}]}`).status()
      == 403
    expect job.crew.patch(wall, `{"name":"Hall"}`).status() == 200

    list = "{wall}/corrections"
    expect renamings(job.owner.get(list)) == ["Kitchen to Bath", "Bath to Hall"]
    first = job.owner.get("{list}?limit=1")
    second = job.owner.get("{list}?limit=1&from={first.text_at("next")}")
    expect renamings(first) == ["Kitchen to Bath"] and renamings(second) == ["Bath to Hall"]
    expect not second.contains(`"next"`)

    // A record still names someone who has left.
    expect job.manager.delete("{job.path}/people/elm-crew").status() == 204
    expect job.owner.get(list).text_at("corrections.1.by") == "elm-crew"

    expect job.manager.delete(wall).status() == 204
    expect job.owner.get(list).status() == 404
    expect scenarios.stored_rows("corrections").size == 1
    expect renamings(job.owner.get("{other}/corrections")) == ["Kitchen to Attic"]
  })
}

test "a wall has more corrections than a history could, and all go with it despite a kill" {
  set_time_limit(5m)
  with_server(() => {
    job = start_job()
    (wall, other) = (job.add_kitchen(is_inspected: true), job.add_kitchen(is_inspected: true))
    expect job.crew.patch(other, `{"name":"Attic"}`).status() == 200
    for i in 1..=2_201 {
      expect job.crew.patch(wall, "\{\"name\":\"{i}\"}").status() == 200
    }

    expect corrections_in_gaps(job) == 2_201

    var listed = List<Text>(), next = ""
    loop {
      page = job.owner.get("{wall}/corrections?limit=200&from={next}")
      listed += renamings(page)
      if not page.contains(`"next"`) { break }
      next = page.text_at("next")
    }

    expect listed == ["Kitchen to 1"] + List.filled_by<Text>(2_200, i => "{i + 1} to {i + 2}")

    expect job.manager.delete(wall).status() == 204
    kill()
    start([])
    expect job.owner.get("{wall}/corrections").status() == 404
    wait(1m)
    expect scenarios.stored_rows("corrections").size == 1
    expect scenarios.stored_rows("removed_walls").is_empty()
    expect renamings(job.owner.get("{other}/corrections")) == ["Kitchen to Attic"]
  })
}

// How many steps late something is sent. At -1 it's sent at once, by a phone whose clock is fast.
type Delay = Int where -1 <= it <= 5

// Counts back from the latest one, which is 0.
type Back = Int where 0 <= it <= 3

type Step =
  | picture(Patch, Layer, Delay)
  | rework(Patch, Layer?, Delay)
  | cover(Patch, Layer?, Delay)
  | waive(Patch, Delay)
  | reopen(Patch, Layer, Delay)
  | reject(Back, Patch?)
  | sign_off(Patch, Layer?, Back)
  | correct(Layer, Needs, is_manager: Bool)
  | crash

type Steps = List<Step> where it.size <= 24

fn area_of(patch: Patch) -> Rect {
  (left, bottom, right, top) = patch.bounds()
  rect(left, bottom, right - left + 1, top - bottom + 1)
}

fn naming(field: Str, layer: Layer?) -> Text {
  "\"{field}\":\"{layer_names[layer else return ""]}\""
}

// Each step has an hour to itself, and `began` is the start of the first.
data Turn { began: Moment, step: Int }

// The model counts half hours. What's sent late happened halfway through an earlier step, so it
// often ties with something else.
fn Turn.time(self, delay: Delay) -> Int {
  if delay > 0 { 2 * (@step - delay) + 1 } else { 2 * @step }
}

fn Turn.stated(self, delay: Delay) -> Moment? {
  if delay > 0 { return @began + 30m * @time(delay) }
  if delay < 0 { Clock.now() + 4m } else { none }
}

fn Turn.body(self, patch: Patch, more: Str, delay: Delay) -> Text {
  at = @stated(delay).map(it => "\"at\":\"{it}\"") else ""
  work_on(area_of(patch), [more, at].filter(field => not field.is_empty()).join(","))
}

fn take_step(job: Job, wall: Str, edit expected: Model, step: Step, turn: Turn) {
  match step {
    :picture(patch, layer, delay) => {
      reply = upload(job.crew, wall, layer_names[layer], area_of(patch), turn.stated(delay))
      expect reply.status()
        == if expected.picture(patch, layer, turn.time(delay)) { 201 } else { 409 }
    }
    :rework(patch, layer, delay) => {
      layers = layer.map(it => "\"layers\":[\"{layer_names[it]}\"]") else ""
      expect job.crew.post("{wall}/reworks", turn.body(patch, layers, delay)).status() == 201
      expected.rework(patch, layer, turn.time(delay))
    }
    :cover(patch, layer, delay) => {
      reply = job.crew.post("{wall}/covers", turn.body(patch, naming("beneath", layer), delay))
      expect conflict_in(reply) == expected.cover(patch, layer else 3, turn.time(delay), false)
    }
    :waive(patch, delay) => {
      reply = job.manager.post("{wall}/covers", turn.body(patch, `"waiver":"Late"`, delay))
      expect conflict_in(reply) == expected.cover(patch, 3, turn.time(delay), true)
    }
    :reopen(patch, layer, delay) => {
      body = turn.body(patch, naming("down_to", layer), delay)
      expect job.crew.post("{wall}/reopenings", body).status() == 201
      expected.reopen(patch, layer, turn.time(delay))
    }
    :reject(back, patch) => {
      // If there aren't that many pictures, this names whatever came last.
      number = expected.picture_numbers.reversed().get(back) else expected.entries
      reason = "step {turn.step}"
      reply = reject(job.inspector, wall, number, patch.map(it => area_of(it)), reason)
      expect reply.status() == if expected.reject(number, patch, reason) { 201 } else { 400 }
    }
    :sign_off(patch, layer, back) => {
      layers: List<Int> = if layer is some(one) { [one] } else { [0, 2] }
      seen = expected.entries - back
      reply = sign_off(job.inspector, wall, area_of(patch), seen, layers.map(it => layer_names[it]))
      if seen < 0 {
        expect reply.status() == 400
      } else if expected.sign_off(patch, layers, seen, turn.time(0)) {
        expect reply.status() == 201
      } else {
        expect conflict_in(reply) == "not_ready"
      }
    }
    :correct(layer, needs, is_manager) => {
      var change = json.object().put("name", layer_names[layer])
      if needs.required is some(required) { change = change.put("required", required) }
      if needs.inspected is some(inspected) { change = change.put("inspected", inspected) }
      client = if is_manager { job.manager } else { job.crew }
      reply = client.patch(wall, `{"layers":[` + change.finish() + "]}")
      expect reply.status() == expected.correct(layer, needs, is_manager)
      compare_layers(job, wall, expected)
    }
    :crash => {
      kill()
      start([])
    }
  }
}

fn compare_layers(job: Job, wall: Str, expected: Model) {
  seen = job.owner.get(wall)
  for layer, name in layer_names {
    expect seen.text_at("layers.{layer}.name") == name
    expect seen.json_at("layers.{layer}.required") == "{expected.is_required[layer]}"
    expect seen.json_at("layers.{layer}.inspected") == "{expected.is_inspected[layer]}"
  }
}

fn flags_at(reply: scenarios.Reply, wall: Str) -> Flags {
  (
    List.filled_by(3, layer => reply.json_at("{wall}.layers.{layer}.required") == "true"),
    List.filled_by(3, layer => reply.json_at("{wall}.layers.{layer}.inspected") == "true"),
  )
}

fn compare_corrections(job: Job, wall: Str, expected: Model) {
  list = job.owner.get("{wall}/corrections")
  seen = List.filled_by(list.int_at("corrections.size"), i => Corrected {
    is_by_manager: list.text_at("corrections.{i}.by") == job.manager.name,
    before: flags_at(list, "corrections.{i}.before"),
    after: flags_at(list, "corrections.{i}.after"),
  })

  expect seen == expected.corrections
}

data SeenLayer is Json {
  required: Bool,
  documented_mm2: Int,
  missing_mm2: Int,
  documented: List<Rect>,
  missing: List<Rect>,
  missing_under_cover: List<Rect>,
  covered: List<Rect>,
  signed_off: List<Rect>,
  unsigned: List<Rect>,
}

data SeenSurvey is Json { ready_to_cover: Bool, last_entry: Int, layers: List<SeenLayer> }

fn times(rects: [Rect], cell: Cell) -> Int {
  rects.count(it => it.x <= cell.x < it.x + it.width and it.y <= cell.y < it.y + it.height)
}

fn compare_survey(job: Job, wall: Str, expected: Model, part: Patch, beneath: Layer?) {
  area = if part is :whole { "" } else { query_for(area_of(part)) }
  layers = beneath.map(it => "&beneath={layer_names[it]}") else ""
  survey = json.decode<SeenSurvey>(job.inspector.get("{wall}/survey?{area}{layers}").body)
  expect survey.ready_to_cover == expected.is_ready(part, beneath else 3)
  expect survey.layers.size == (beneath else 3) and survey.last_entry == expected.entries
  for layer, seen in survey.layers {
    expect seen.required == expected.is_required[layer]
    cells = expected.cells.filter(cell => cell.layer == layer)
    for cell in cells {
      is_missing = part.has(cell) and not cell.is_documented()
      expect times(seen.documented, cell) == Int(part.has(cell) and cell.is_documented())
      expect times(seen.missing, cell) == Int(is_missing)
      expect times(seen.covered, cell) == Int(part.has(cell) and cell.is_covered())
      expect times(seen.missing_under_cover, cell) == Int(is_missing and cell.is_covered())
      expect times(seen.signed_off, cell) == Int(part.has(cell) and cell.is_signed_off())
      expect times(seen.unsigned, cell) == Int(part.has(cell) and cell.is_unsigned())
    }

    expect seen.documented_mm2 == cells.count(cell => part.has(cell) and cell.is_documented())
    expect seen.documented_mm2 + seen.missing_mm2 == cells.count(cell => part.has(cell))
  }
}

data SeenGap is Json {
  layer: Text,
  missing_mm2: Int,
  missing: List<Rect>,
  missing_under_cover: List<Rect>,
}

data SeenAwaited is Json { layer: Text, unsigned: List<Rect> }

data SeenWall is Json {
  status: Text,
  corrections: Int,
  gaps: List<SeenGap>,
  awaiting: List<SeenAwaited>,
}

fn compare_gaps(job: Job, expected: Model) {
  seen = json.decode<SeenWall>(job.inspector.get("{job.path}/gaps").json_at("walls.0"))
  expect seen.status == expected.status() and seen.corrections == expected.corrections.size

  awaited = [0, 1, 2].filter(layer => expected.awaits(layer))
  expect seen.awaiting.size == awaited.size
  for i, listed in seen.awaiting {
    expect listed.layer == layer_names[awaited[i]]
    for cell in expected.cells.filter(cell => cell.layer == awaited[i]) {
      expect times(listed.unsigned, cell) == Int(cell.is_unsigned())
    }
  }

  lacking = [0, 1, 2].filter(layer => expected.has_gap(layer))
  expect seen.gaps.size == lacking.size
  for i, gap in seen.gaps {
    cells = expected.cells.filter(cell => cell.layer == lacking[i])
    expect gap.layer == layer_names[lacking[i]]
    expect gap.missing_mm2 == cells.count(cell => not cell.is_documented())
    for cell in cells {
      expect times(gap.missing, cell) == Int(not cell.is_documented())
      expect times(gap.missing_under_cover, cell)
        == Int(cell.is_covered() and not cell.is_documented())
    }
  }
}

data SeenPicture is Json { download: Text, current: Bool, signed_off: Bool, rejected: Text? }

fn compare_spot(owner: TestClient, wall: Str, cell: Cell) {
  reply = owner.get("{wall}/behind?x={cell.x}&y={cell.y}")
  seen = json.decode<List<SeenPicture>>(reply.json_at("layers.{2 - cell.layer}.pictures"))
  expect seen == cell.pictures.sorted().reversed().map(picture => SeenPicture {
    download: "{wall}/pictures/{picture.1}",
    current: cell.is_current(picture),
    signed_off: cell.is_signed(picture),
    rejected: cell.rejected(picture),
  })
}

// After each step, this surveys the whole wall, and also the `part` of it that's `beneath` a layer.
fn compare_with_model(
  steps: [Step],
  part: Patch = :whole,
  beneath: Layer? = none,
  inspected: [Int] = [],
) {
  with_server(() => {
    job = start_job()
    pipes = json.object().put("name", "pipes").put("inspected", inspected.has(0)).finish()
    wires = json.object().put("name", "wires").put("inspected", inspected.has(2)).finish()
    layers = "[{pipes},{`{"name":"frame","required":false}`},{wires}]"
    wall = job.add_named_wall("tiny", layers, area_of(:whole))
    began = Clock.now()
    var expected = model.new_model(inspected)
    for i, step in steps {
      take_step(job, wall, edit expected, step, Turn { began, step: i })
      compare_survey(job, wall, expected, :whole, none)
      compare_survey(job, wall, expected, part, beneath)
      compare_gaps(job, expected)
      wait(1h)
    }

    for cell in expected.cells { compare_spot(job.owner, wall, cell) }
    compare_corrections(job, wall, expected)
  })
}

test "the server agrees with a model of each square millimeter" (
  steps: Steps,
  part: Patch,
  beneath: Layer?,
) {
  set_time_limit(120s)
  compare_with_model(steps, part, beneath)
}

// Generated steps seldom get as far as a sign-off, so these begin with one. The wires may be
// inspected too.
test "the server agrees with the model on a wall that's inspected" (
  signed: Patch,
  steps: Steps,
  part: Patch,
  are_wires_inspected: Bool,
) {
  set_time_limit(120s)
  first: List<Step> = [:picture(:whole, 0, 3), :picture(:whole, 2, 3), :sign_off(signed, none, 0)]
  inspected: List<Int> = if are_wires_inspected { [0, 2] } else { [0] }
  compare_with_model(first + steps, part, none, inspected)
}

// Generated steps seldom make a whole wall ready, and then spoil and mend it.
test "the server agrees with the model while a wall is finished, reopened and finished again" {
  hole: Patch = :between(1, 1, 2, 1)
  steps: List<Step> = [
    :picture(:whole, 0, 0),
    :picture(:between(0, 0, 1, 2), 2, 0),
    :picture(:between(2, 0, 3, 2), 2, 0),
    :cover(:whole, none, 0),
    :rework(hole, 2, 0),
    :reopen(:between(1, 0, 1, 2), 2, 0),
    :picture(:whole, 2, 5),
    :reopen(hole, 0, 0),
    :cover(:whole, none, 0),
    :picture(hole, 2, 0),
    :cover(:whole, none, 0),
  ]
  compare_with_model(
    steps,
    each(hole, :between(3, 0, 3, 2), :between(2, 1, 3, 2)),
    each(none, 0, 2),
  )
}

// The picture's time is before, the same as or after the rework's, and either may arrive first.
test "the server agrees with the model whichever of a picture and a rework arrives first" {
  delay = each(2, 3, 4)
  hole: Patch = :between(1, 1, 2, 1)
  compare_with_model(
    if each(true, false) {
      [:picture(:whole, 0, 2), :rework(hole, none, delay)]
    } else {
      [:rework(hole, none, 2), :picture(:whole, 0, delay)]
    }
  )
}

// The cover is dated between the first two pictures and the step after them.
test "the server agrees with the model on what puts a late cover out of order" {
  (hole, layer): (Patch, Layer) = (:between(1, 1, 2, 1), each(0, 1, 2))
  later: Step = each(
    :picture(hole, layer, 0),
    :rework(hole, layer, 0),
    :reopen(hole, layer, 0),
    :waive(hole, 0),
  )
  cover: Step = each(:cover(:whole, 2, 2), :cover(:between(3, 0, 3, 2), none, 2), :waive(:whole, 2))
  compare_with_model([:picture(:whole, 0, 0), :picture(:whole, 2, 0), later, cover])
}

test "the server agrees with the model on a repair that a fast clock has dated" {
  hole: Patch = :between(1, 1, 2, 1)
  compare_with_model([
    :picture(:whole, 0, -1),
    :cover(:whole, 1, -1),
    :reopen(hole, 0, -1),
    :rework(hole, 0, -1),
    :picture(hole, 0, -1),
    :cover(hole, 1, -1),
  ])
}

// The second rejection overlaps the first, and may be of a picture that's outdated or under cover.
test "the server agrees with the model on rejections that overlap, and on a late cover after them" {
  (hole, column): (Patch, Patch) = (:between(1, 1, 2, 1), :between(1, 0, 1, 2))
  between: Step = each(:rework(column, 0, 2), :cover(:whole, 1, 0), :picture(hole, 0, 5))
  compare_with_model([
    :picture(:whole, 0, 0),
    :picture(column, 0, 0),
    :reject(1, hole),
    between,
    :reject(each(0, 1), each(none, column)),
    :cover(column, 1, 4),
  ])
}

// The inspector who signs last may have seen less than the one before.
test "the server agrees with the model on sign-offs that overlap, whatever follows them" {
  (hole, column): (Patch, Patch) = (:between(1, 1, 2, 1), :between(1, 0, 1, 2))
  after: Step = each(
    :reject(1, none),
    :reject(0, column),
    :rework(hole, 0, 4),
    :rework(hole, 0, 0),
    :picture(:whole, 0, 5),
  )
  steps: List<Step> = [
    :picture(:whole, 0, 0),
    :picture(:between(0, 0, 2, 2), 0, each(0, 3)),
    :sign_off(column, 0, 0),
    :sign_off(hole, 0, each(0, 2)),
    after,
    :cover(hole, 1, 3),
    :cover(column, 1, 3),
    :cover(hole, 1, 0),
  ]
  compare_with_model(steps, inspected: [0])
}

// The pipes are inspected, the frame isn't required, and the wires are only required. Each is
// partly photographed, signed off and covered before it's corrected.
test "the server agrees with the model on every correction of a layer" {
  set_time_limit(120s)
  (hole, column): (Patch, Patch) = (:between(1, 1, 2, 1), :between(1, 0, 1, 2))
  layer: Layer = each(0, 1, 2)
  needs = Needs { required: each(none, true, false), inspected: each(none, true, false) }
  steps: List<Step> = [
    :picture(:between(0, 0, 2, 2), layer, 0),
    :sign_off(column, layer, 0),
    :waive(hole, 0),
    :correct(layer, needs, false),
    :correct(layer, needs, true),
    :cover(column, none, 4),
    :cover(:whole, 1, 0),
  ]
  compare_with_model(steps, column, inspected: [0])
}

test "a picture that's uploaded last but was taken first is listed as the older" {
  compare_with_model([:picture(:whole, 2, 0), :crash, :picture(:whole, 2, 3)])
}

test "corrections that race each change only what they name, and are listed in turn" {
  with_server(() => {
    (job, wall) = start_misspelled()
    first = job.owner.get(wall).body
    bodies = [right_name, framing_required, plumbing_inspected]
    replies = simulate(only: [], () => tasks.map_index(3, i => job.crew.patch(wall, bodies[i])))
    expect replies.all(reply => reply.status() == 200)

    seen = job.owner.get(wall)
    expect seen.text_at("name") == "Bath north"
    expect seen.json_at("layers.0") == `{"name":"framing","required":true,"inspected":false}`
    expect seen.json_at("layers.1") == `{"name":"plumbing","required":true,"inspected":true}`

    list = job.owner.get("{wall}/corrections")
    befores = List.filled_by(3, i => list.json_at("corrections.{i}.before"))
    afters = List.filled_by(3, i => list.json_at("corrections.{i}.after"))
    expect list.int_at("corrections.size") == 3 and befores + [seen.body] == [first] + afters
  })
}

test "of two corrections that race and don't fit together, the second is refused" {
  with_server(() => {
    (job, wall) = start_misspelled()
    bodies = [plumbing_inspected, plumbing_not_required]
    replies = simulate(only: [], () => tasks.map_index(2, i => job.manager.patch(wall, bodies[i])))
    expect replies.map(reply => reply.status()).sorted() == [200, 400]
    expect replies.any(reply => reply.body == job.owner.get(wall).body)
  })
}

test "a picture that's being uploaded counts for the wall as it's corrected meanwhile" {
  with_server(() => {
    (job, wall) = start_misspelled()
    (picture, _) = job.upload_slowly(wall, whole_wall, today(8), () => {
      job.manager.patch(wall, plumbing_inspected)
    })

    expect picture.int_at("number") == 1 and time_in(picture) == today(8)
    expect job.awaiting() == plumbing_awaits(whole_wall)
  })
}

fn upload_once(job: Job, wall: Str, i: Int) -> scenarios.Reply {
  phone = with_key(job.crew, "key-{i}")
  upload(phone, wall, "wiring", whole_wall, today(9), text: "{i}")
}

// This runs many times, with a crash, a power loss, a full disk or a failed sync at each write in
// turn.
test "whatever fails, an accepted picture is kept, and a retry doesn't save it twice" {
  set_time_limit(120s)
  with_server(() => {
    job = start_job()
    wall = job.add_wall()
    replies = simulate(() => tasks.map_index(2, i => upload_once(job, wall, i)))
    for i, reply in replies {
      if reply.end is :status(201) {
        expect job.owner.get(reply.text_at("download")).bytes() == png("{i}")
      }
    }

    for i in 0..2 {
      expect job.owner.get(upload_once(job, wall, i).text_at("download")).bytes() == png("{i}")
    }

    expect job.owner.get("{wall}/history").int_at("entries.size") == 2
  })
}

test "whatever fails, an accepted rework is kept, and a retry doesn't save it twice" {
  set_time_limit(120s)
  with_server(() => {
    job = start_job()
    wall = job.add_wall()
    patch = rect(5, 5, 1, 1)
    _ = upload(job.crew, wall, "plumbing", whole_wall)
    crew = with_key(job.crew, "rework")
    reply = simulate(() => crew.post("{wall}/reworks", work_on(patch)))
    power_loss()
    start([])
    if reply.end is :status(201) {
      expect job.inspector.get("{wall}/survey").json_at("layers.1.missing") == json.encode([patch])
    }

    expect crew.post("{wall}/reworks", work_on(patch)).int_at("number") == 2
    expect job.owner.get("{wall}/history").int_at("entries.size") == 2
  })
}

test "whatever fails, a correction is saved whole or not at all, and an accepted one is kept" {
  set_time_limit(120s)
  with_server(() => {
    (job, wall) = start_misspelled()
    before = job.owner.get(wall).body
    body = `{"name":"Bath north","layers":[{"name":"framing","required":true}]}`
    reply = simulate(() => job.crew.patch(wall, body))
    power_loss()
    start([])

    kept = job.owner.get(wall).body
    expect corrections_in_gaps(job) == Int(kept != before)
    corrected = job.crew.patch(wall, body).body
    expect kept == corrected or (kept == before and reply.end is not :status(200))
  })
}

test "an upload that's retried after a weekend offline doesn't outlive a rework" {
  with_server(() => {
    job = start_job()
    (wall, patch) = (job.add_wall(), rect(5, 5, 1, 1))
    phone = with_key(job.crew, "friday")
    _ = upload(phone, wall, "plumbing", whole_wall, today(9))  // The phone never sees this reply.
    _ = job.manager.post("{wall}/reworks", work_on(patch))
    wait(3 * 24h)

    retry = upload(phone, wall, "plumbing", whole_wall, today(9))
    expect job.inspector.get("{wall}/survey").json_at("layers.1.missing") == json.encode([patch])
    expect retry.int_at("number") == 1
  })
}

// Starts another site and then makes each kind of write to this one, each under a key of its own.
fn write_with_keys(job: Job, wall: Str, spare_wall: Str) -> List<scenarios.Reply> {
  var replies: List<scenarios.Reply> = [
    with_key(job.manager, "site").post("/sites", `{"name":"14 Elm St"}`),
    upload_once(job, wall, 0),
    sign_off(with_key(job.inspector, "signoff"), wall, square, 1, ["wiring"]),
    reject(with_key(job.inspector, "rejection"), wall, 1),
  ]

  drawing = wall_json("hall", `[{"name":"pipes"}]`, rect(0, 0, 1, 1))
  writes: List<(Str, Text, Text)> = [
    ("POST", "{job.path}/walls", drawing),
    ("PATCH", wall, `{"name":"Attic"}`),
    ("DELETE", spare_wall, ""),
    ("PUT", "{job.path}/people/elm-crew", role_json("manager")),
    ("DELETE", "{job.path}/people/elm-owner", ""),
    ("POST", "{wall}/covers", work_on(whole_wall, `"waiver":"Rain"`)),
    ("POST", "{wall}/reopenings", work_on(whole_wall)),
    ("POST", "{wall}/reworks", work_on(whole_wall)),
  ]
  for i, (method, path, body) in writes {
    replies.push(with_key(job.manager, "write-{i}").call(method, path, body))
  }

  replies
}

fn successes(replies: [scenarios.Reply]) -> List<Text> {
  expect replies.all(reply => reply.status() < 300)
  replies.map(reply => "{reply.status()} {reply.body}")
}

test "for 30 days, a retry of any write gets its first reply and changes nothing" {
  delay = each(1m, 25h, 30 * 24h - 1h)
  with_server(() => {
    job = start_job()
    (wall, spare_wall) = (job.add_wall(), job.add_wall())
    first = successes(write_with_keys(job, wall, spare_wall))
    _ = job.manager.put("{job.path}/people/elm-crew", role_json("crew"))
    _ = job.manager.put("{job.path}/people/elm-owner", role_json("owner"))
    _ = job.manager.patch(wall, `{"name":"Pantry"}`)

    lists = [
      "/sites",
      "{job.path}/people",
      "{job.path}/walls",
      "{wall}/history",
      "{wall}/corrections",
    ]
    before = lists.map<Text>(list => job.manager.get(list).body)
    wait(delay)
    start([])
    retried = successes(write_with_keys(job, wall, spare_wall))
    expect retried == first
    expect lists.map<Text>(list => job.manager.get(list).body) == before
  })
}

test "someone who has been removed doesn't get a write's reply by retrying it" {
  with_server(() => {
    job = start_job()
    reworks = "{job.add_wall()}/reworks"
    crew = with_key(job.crew, "rework")
    expect crew.post(reworks, work_on(whole_wall)).status() == 201
    _ = job.manager.delete("{job.path}/people/elm-crew")
    expect crew.post(reworks, work_on(whole_wall)).text_at("error") == "already_done"
  })
}

fn rework_and_photograph(job: Job, wall: Str) -> List<scenarios.Reply> {
  [
    with_key(job.crew, "rework").post("{wall}/reworks", work_on(whole_wall)),
    upload(with_key(job.crew, "picture"), wall, "plumbing", whole_wall, today(9)),
  ]
}

test "a stranger can't spoil someone's retries by adding and removing them" {
  leaves = each(false, true)
  with_server(() => {
    (job, other) = (start_job(), start_alone("oak"))
    wall = job.add_kitchen(is_inspected: true)
    first = rework_and_photograph(job, wall)
    expect first.all(reply => reply.status() == 201)

    person = "{other.path}/people/elm-crew"
    expect other.manager.put(person, role_json("crew")).status() == 200
    expect (if leaves { job.crew } else { other.manager }).delete(person).status() == 204
    for is_restarted in [false, true] {
      if is_restarted { start([]) }
      for i, retry in rework_and_photograph(job, wall) {
        expect retry.status() == 201 and retry.body == first[i].body
      }
    }

    expect job.manager.delete("{job.path}/people/elm-crew").status() == 204
    retries = rework_and_photograph(job, wall)
    expect retries.map<Text>(retry => retry.text_at("error")) == ["already_done", "not_found"]
    expect not retries.any(retry => retry.contains("plumbing"))
    expect retries[0].status() == 409 and retries[0].header("x-already-done") == "1"
    expect job.owner.get("{wall}/survey").int_at("last_entry") == 2
  })
}

// One of those who write in `write_with_keys`.
type Writer = Int where 0 <= it < 3

fn writers_of(job: Job) -> List<TestClient> { [job.manager, job.crew, job.inspector] }

type Elsewhere = given_role(Role) | removed | leaves | adds_wall | restart
type DoingsElsewhere = List<(Writer, Elsewhere)> where it.size <= 8

test "nothing that's done on one site changes a retry on another" (doings: DoingsElsewhere) {
  set_time_limit(120s)
  with_server(() => {
    (job, other) = (start_job(), start_alone("oak"))
    for writer in writers_of(job) {
      expect other.manager.put("{other.path}/people/{writer.name}", role_json("manager")).status()
        == 200
    }

    (wall, spare_wall) = (job.add_wall(), job.add_wall())
    first = successes(write_with_keys(job, wall, spare_wall))
    for i, (index, doing) in doings {
      writer = with_key(writers_of(job)[index], "elsewhere-{i}")
      person = "{other.path}/people/{writer.name}"
      match doing {
        :given_role(role) => _ = other.manager.put(person, role_json(role.name))
        :removed => _ = other.manager.delete(person)
        :leaves => _ = writer.delete(person)
        :adds_wall => _ = Job { ..other, crew: writer }.post_wall(`[{"name":"gas"}]`)
        :restart => start([])
      }

      expect successes(write_with_keys(job, wall, spare_wall)) == first
    }
  })
}

test "on a site that someone has left, no write's retry gets its reply or saves anything" {
  leaves = each(false, true)
  with_server(() => {
    job = start_job()
    (wall, spare_wall) = (job.add_wall(), job.add_wall())
    first = successes(write_with_keys(job, wall, spare_wall))
    boss = hire(job.manager, job.path, "elm", "manager")
    for writer in writers_of(job) {
      person = "{job.path}/people/{writer.name}"
      expect (if leaves { writer } else { boss }).delete(person).status() == 204
    }

    lists = ["{job.path}/people", "{job.path}/walls", "{wall}/history", "{wall}/corrections"]
    before = lists.map<Text>(list => boss.get(list).body)
    retries = write_with_keys(job, wall, spare_wall)
    expect successes(retries[..1]) == first[..1]  // That one started another site.
    expect retries[1].status() == 404             // An upload checks its role before its key.
    for retry in retries[2..] { expect conflict_in(retry) == "already_done" }
    expect lists.map<Text>(list => boss.get(list).body) == before
  })
}

test "someone who has left a site can retry leaving it, but not starting it" {
  with_server(() => {
    ann = sign_up("ann")
    elm = `{"name":"12 Elm St"}`
    site = "/sites/{with_key(ann, "start").post("/sites", elm).text_at("id")}"
    _ = hire(ann, site, "bo", "manager")
    for _ in 0..2 {
      expect with_key(ann, "leave").delete("{site}/people/Ann").status() == 204
    }

    expect conflict_in(with_key(ann, "start").post("/sites", elm)) == "already_done"
    expect ann.get("/sites").int_at("sites.size") == 0
  })
}

test "a retry that races its first try, and a removal from another site, gets the same reply" {
  with_server(() => {
    (ann, other) = (sign_up("ann"), start_alone("oak"))
    person = "{other.path}/people/ann"
    expect other.manager.put(person, role_json("crew")).status() == 200
    replies = simulate(only: [], () => tasks.map_index(3, i => if i < 2 {
      with_key(ann, "start").post("/sites", `{"name":"12 Elm St"}`)
    } else {
      other.manager.delete(person)
    }))

    expect replies.map(reply => reply.status()) == [201, 201, 204]
    expect replies[0].body == replies[1].body and ann.get("/sites").int_at("sites.size") == 1
  })
}

test "someone who is added back gets their first replies again" {
  with_server(() => {
    job = start_job()
    (wall, person) = (job.add_kitchen(is_inspected: true), "{job.path}/people/elm-crew")
    first = successes(rework_and_photograph(job, wall))
    expect job.manager.delete(person).status() == 204
    expect job.manager.put(person, role_json("crew")).status() == 200
    expect successes(rework_and_photograph(job, wall)) == first
    expect job.owner.get("{wall}/survey").int_at("last_entry") == 2
  })
}

// The next three tests find each route by themselves.
fn set_up_customer(name: Str) -> Customer {
  job = start_job(name)
  spare = hire(job.manager, job.path, name, "manager")
  wall = job.add_wall()
  _ = job.manager.delete(job.add_wall())
  layers = `[{"name":"wiring","required":true,"inspected":true}]`
  expect job.crew.patch(wall, "\{\"name\":\"{name} pantry\",\"layers\":{layers}}").status() == 200

  // The name stays out of the file. The test has one customer upload a copy of the other's bytes,
  // and would take their download of it for a leak.
  tags = "&taken_at=2027-01-01T00:00:00Z&note={name}"
  _ = upload_with(job.crew, wall, "plumbing", whole_wall, tags)
  _ = job.crew.post("{wall}/covers", work_on(rect(0, 0, 10, 10), `"beneath":"plumbing"`))
  _ = job.crew.post("{wall}/reopenings", work_on(whole_wall, `"down_to":"framing"`))
  _ = job.crew.post("{wall}/reworks", work_on(whole_wall, `"note":"` + name + ` moved a pipe"`))
  _ = reject(job.inspector, wall, 1, square, "{name} is blurred")
  _ = upload_with(job.crew, wall, "wiring", square, "&taken_at={Clock.now()}")
  expect sign_off(job.inspector, wall, square, 6, ["wiring"]).status() == 201

  any_wall = "/sites/:site/walls/:wall"
  Customer {
    people: [job.manager, job.crew, job.inspector, job.owner],
    refused: [
      (
        job.inspector,
        "POST PUT PATCH DELETE /sites/:site/* except {any_wall}/rejections {any_wall}/signoffs",
      ),
      (job.owner, "POST PUT PATCH DELETE /sites/:site/*"),
      (job.crew, "PUT DELETE /sites/:site/people/*"),
      (job.crew, "DELETE /sites/:site/walls/*"),
      (job.crew, "POST {any_wall}/signoffs"),
      (job.manager, "POST {any_wall}/signoffs"),
    ],
    leavers: [(spare, job.manager.new_request("DELETE", "{job.path}/people/{spare.name}", ""))],
  }
}

test "each route keeps sites apart" {
  set_time_limit(5m)

  // People work on many sites, so a manager may add anyone who has joined, by their name.
  access_test.run(with_server, set_up_customer, [
    :shared_input("PUT /sites/:site/people/:name", "name"),
  ])
}

test "no sequence of requests breaks a rule" (seed: request_search.Seed) {
  request_search.run(with_server, seed, set_up_customer)
}

fn work_in_secret(edit worlds: two_worlds.Worlds) {
  (elm, oak) = (start_alone("elm"), start_alone("oak"))

  // A new server's first upload takes a few milliseconds longer, which shows in its `recorded_at`.
  // That only tells that nobody at all has uploaded yet, so it's done in both worlds.
  oak_wall = oak.add_wall()
  _ = upload(oak.crew, oak_wall, "plumbing", whole_wall)

  // These show the test how to call the routes that it can't make up a request for.
  _ = reject(oak.crew, oak_wall, 1, square)
  _ = oak.crew.post("{oak_wall}/covers", work_on(whole_wall, `"beneath":"plumbing"`))
  spare = hire(oak.manager, oak.path, "oak", "crew")
  _ = oak.manager.delete("{oak.path}/people/{spare.name}")
  inspector = hire(oak.manager, oak.path, "oak", "inspector")
  _ = sign_off(inspector, oak_wall, right_part, 1)

  _ = worlds.secretly(owner: elm.manager, outsiders: [oak.manager], () => {
    wall = elm.add_wall()
    _ = upload(elm.crew, wall, "wiring", whole_wall)
    _ = reject(elm.crew, wall, 1, square)
    _ = elm.crew.patch(wall, `{"name":"Attic"}`)
    elm.crew.post("{wall}/reworks", work_on(whole_wall))
  })
}

test "an outsider can't tell that a site has a wall, or what was done to it" {
  set_time_limit(10m)

  // To try /login, the test gives the outsider the manager's password, and compares random tokens.
  two_worlds.run(with_server, work_in_secret, except: ["POST /login"])
}
