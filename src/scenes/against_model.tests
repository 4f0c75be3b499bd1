// Takes the same steps on the server and in src/model.tests, and compares what they say.
import json { Json }
import server/scenarios { Reply, TestClient, kill, start, wait }
import ../entries { rect }
import ../geometry { Rect }
import ../main { with_server }
import ../model { Cell, Corrected, Flags, Layer, Model, Needs, Patch, layer_names }
import ./helpers { Job, conflict_in, query_for, reject, sign_off, start_job, upload, work_on }

with scenarios

// How many steps late something is sent. At -1 it's sent at once, by a phone whose clock is fast.
type Delay = Int where -1 <= it <= 5

// Counts back from the latest one, which is 0.
type Back = Int where 0 <= it <= 3

type Step =
  | picture(Patch, Layer, Delay)
  | rework(Patch, Layer?, Delay)
  | cover(Patch, Layer?, Delay)
  | waive(Patch, Delay)
  | reopen(Patch, Layer, Delay)
  | reject(Back, Patch?)
  | sign_off(Patch, Layer?, Back)
  | correct(Layer, Needs, is_manager: Bool)
  | crash

type Steps = List<Step> where it.size <= 24

fn area_of(patch: Patch) -> Rect {
  (left, bottom, right, top) = patch.bounds()
  rect(left, bottom, right - left + 1, top - bottom + 1)
}

fn naming(field: Str, layer: Layer?) -> Text {
  "\"{field}\":\"{layer_names[layer else return ""]}\""
}

// Each step has an hour to itself, and `began` is the start of the first.
data Turn { began: Moment, step: Int }

// The model counts half hours. What's sent late happened halfway through an earlier step, so it
// often ties with something else.
fn Turn.time(self, delay: Delay) -> Int {
  if delay > 0 { 2 * (@step - delay) + 1 } else { 2 * @step }
}

fn Turn.stated(self, delay: Delay) -> Moment? {
  if delay > 0 { return @began + 30m * @time(delay) }
  if delay < 0 { Clock.now() + 4m } else { none }
}

fn Turn.body(self, patch: Patch, more: Str, delay: Delay) -> Text {
  at = @stated(delay).map(it => "\"at\":\"{it}\"") else ""
  work_on(area_of(patch), [more, at].filter(field => not field.is_empty()).join(","))
}

fn take_step(job: Job, wall: Str, edit expected: Model, step: Step, turn: Turn) {
  match step {
    :picture(patch, layer, delay) => {
      reply = upload(job.crew, wall, layer_names[layer], area_of(patch), turn.stated(delay))
      expect reply.status()
        == if expected.picture(patch, layer, turn.time(delay)) { 201 } else { 409 }
    }
    :rework(patch, layer, delay) => {
      layers = layer.map(it => "\"layers\":[\"{layer_names[it]}\"]") else ""
      expect job.crew.post("{wall}/reworks", turn.body(patch, layers, delay)).status() == 201
      expected.rework(patch, layer, turn.time(delay))
    }
    :cover(patch, layer, delay) => {
      reply = job.crew.post("{wall}/covers", turn.body(patch, naming("beneath", layer), delay))
      expect conflict_in(reply) == expected.cover(patch, layer else 3, turn.time(delay), false)
    }
    :waive(patch, delay) => {
      reply = job.manager.post("{wall}/covers", turn.body(patch, `"waiver":"Late"`, delay))
      expect conflict_in(reply) == expected.cover(patch, 3, turn.time(delay), true)
    }
    :reopen(patch, layer, delay) => {
      body = turn.body(patch, naming("down_to", layer), delay)
      expect job.crew.post("{wall}/reopenings", body).status() == 201
      expected.reopen(patch, layer, turn.time(delay))
    }
    :reject(back, patch) => {
      // If there aren't that many pictures, this names whatever came last.
      number = expected.picture_numbers.reversed().get(back) else expected.entries
      reason = "step {turn.step}"
      reply = reject(job.inspector, wall, number, patch.map(it => area_of(it)), reason)
      expect reply.status() == if expected.reject(number, patch, reason) { 201 } else { 400 }
    }
    :sign_off(patch, layer, back) => {
      layers: List<Int> = if layer is some(one) { [one] } else { [0, 2] }
      seen = expected.entries - back
      reply = sign_off(job.inspector, wall, area_of(patch), seen, layers.map(it => layer_names[it]))
      if seen < 0 {
        expect reply.status() == 400
      } else if expected.sign_off(patch, layers, seen, turn.time(0)) {
        expect reply.status() == 201
      } else {
        expect conflict_in(reply) == "not_ready"
      }
    }
    :correct(layer, needs, is_manager) => {
      var change = json.object().put("name", layer_names[layer])
      if needs.required is some(required) { change = change.put("required", required) }
      if needs.inspected is some(inspected) { change = change.put("inspected", inspected) }
      client = if is_manager { job.manager } else { job.crew }
      reply = client.patch(wall, `{"layers":[` + change.finish() + "]}")
      expect reply.status() == expected.correct(layer, needs, is_manager)
      compare_layers(job, wall, expected)
    }
    :crash => {
      kill()
      start([])
    }
  }
}

fn compare_layers(job: Job, wall: Str, expected: Model) {
  actual = job.owner.get(wall)
  for layer, name in layer_names {
    expect actual.text_at("layers.{layer}.name") == name
    expect actual.json_at("layers.{layer}.required") == "{expected.is_required[layer]}"
    expect actual.json_at("layers.{layer}.inspected") == "{expected.is_inspected[layer]}"
  }
}

fn flags_at(reply: Reply, wall: Str) -> Flags {
  (
    List.filled_by(3, layer => reply.json_at("{wall}.layers.{layer}.required") == "true"),
    List.filled_by(3, layer => reply.json_at("{wall}.layers.{layer}.inspected") == "true"),
  )
}

fn compare_corrections(job: Job, wall: Str, expected: Model) {
  list = job.owner.get("{wall}/corrections")
  actual = List.filled_by(list.int_at("corrections.size"), i => Corrected {
    is_by_manager: list.text_at("corrections.{i}.by") == job.manager.name,
    before: flags_at(list, "corrections.{i}.before"),
    after: flags_at(list, "corrections.{i}.after"),
  })

  expect actual == expected.corrections
}

data ReportedLayer is Json {
  required: Bool,
  documented_mm2: Int,
  missing_mm2: Int,
  documented: List<Rect>,
  missing: List<Rect>,
  missing_under_cover: List<Rect>,
  covered: List<Rect>,
  signed_off: List<Rect>,
  unsigned: List<Rect>,
}

data ReportedSurvey is Json { ready_to_cover: Bool, last_entry: Int, layers: List<ReportedLayer> }

fn times(rects: [Rect], cell: Cell) -> Int {
  rects.count(it => it.x <= cell.x < it.x + it.width and it.y <= cell.y < it.y + it.height)
}

fn compare_survey(job: Job, wall: Str, expected: Model, part: Patch, beneath: Layer?) {
  area = if part is :whole { "" } else { query_for(area_of(part)) }
  layers = beneath.map(it => "&beneath={layer_names[it]}") else ""
  survey = json.decode<ReportedSurvey>(job.inspector.get("{wall}/survey?{area}{layers}").body)
  expect survey.ready_to_cover == expected.is_ready(part, beneath else 3)
  expect survey.layers.size == (beneath else 3) and survey.last_entry == expected.entries
  for layer, actual in survey.layers {
    expect actual.required == expected.is_required[layer]
    cells = expected.cells.filter(cell => cell.layer == layer)
    for cell in cells {
      is_missing = part.has(cell) and not cell.is_documented()
      expect times(actual.documented, cell) == Int(part.has(cell) and cell.is_documented())
      expect times(actual.missing, cell) == Int(is_missing)
      expect times(actual.covered, cell) == Int(part.has(cell) and cell.is_covered())
      expect times(actual.missing_under_cover, cell) == Int(is_missing and cell.is_covered())
      expect times(actual.signed_off, cell) == Int(part.has(cell) and cell.is_signed_off())
      expect times(actual.unsigned, cell) == Int(part.has(cell) and cell.is_unsigned())
    }

    expect actual.documented_mm2 == cells.count(cell => part.has(cell) and cell.is_documented())
    expect actual.documented_mm2 + actual.missing_mm2 == cells.count(cell => part.has(cell))
  }
}

data ReportedGap is Json {
  layer: Text,
  missing_mm2: Int,
  missing: List<Rect>,
  missing_under_cover: List<Rect>,
}

data ReportedAwaited is Json { layer: Text, unsigned: List<Rect> }

data ReportedWall is Json {
  status: Text,
  corrections: Int,
  gaps: List<ReportedGap>,
  awaiting: List<ReportedAwaited>,
}

fn compare_gaps(job: Job, expected: Model) {
  actual = json.decode<ReportedWall>(job.inspector.get("{job.path}/gaps").json_at("walls.0"))
  expect actual.status == expected.status() and actual.corrections == expected.corrections.size

  awaited = [0, 1, 2].filter(layer => expected.awaits(layer))
  expect actual.awaiting.size == awaited.size
  for i, listed in actual.awaiting {
    expect listed.layer == layer_names[awaited[i]]
    for cell in expected.cells.filter(cell => cell.layer == awaited[i]) {
      expect times(listed.unsigned, cell) == Int(cell.is_unsigned())
    }
  }

  lacking = [0, 1, 2].filter(layer => expected.has_gap(layer))
  expect actual.gaps.size == lacking.size
  for i, gap in actual.gaps {
    cells = expected.cells.filter(cell => cell.layer == lacking[i])
    expect gap.layer == layer_names[lacking[i]]
    expect gap.missing_mm2 == cells.count(cell => not cell.is_documented())
    for cell in cells {
      expect times(gap.missing, cell) == Int(not cell.is_documented())
      expect times(gap.missing_under_cover, cell)
        == Int(cell.is_covered() and not cell.is_documented())
    }
  }
}

data ReportedPicture is Json { download: Text, current: Bool, signed_off: Bool, rejected: Text? }

fn compare_spot(owner: TestClient, wall: Str, cell: Cell) {
  reply = owner.get("{wall}/behind?x={cell.x}&y={cell.y}")
  actual = json.decode<List<ReportedPicture>>(reply.json_at("layers.{2 - cell.layer}.pictures"))
  expect actual == cell.pictures.sorted().reversed().map(picture => ReportedPicture {
    download: "{wall}/pictures/{picture.1}",
    current: cell.is_current(picture),
    signed_off: cell.is_signed(picture),
    rejected: cell.rejected(picture),
  })
}

// After each step, this surveys the whole wall, and also the `part` of it that's `beneath` a layer.
fn compare_with_model(
  steps: [Step],
  part: Patch = :whole,
  beneath: Layer? = none,
  inspected: [Int] = [],
) {
  with_server(() => {
    job = start_job()
    pipes = json.object().put("name", "pipes").put("inspected", inspected.has(0)).finish()
    wires = json.object().put("name", "wires").put("inspected", inspected.has(2)).finish()
    layers = "[{pipes},{`{"name":"frame","required":false}`},{wires}]"
    wall = job.add_named_wall("tiny", layers, area_of(:whole))
    began = Clock.now()
    var expected = model.new_model(inspected)
    for i, step in steps {
      take_step(job, wall, edit expected, step, Turn { began, step: i })
      compare_survey(job, wall, expected, :whole, none)
      compare_survey(job, wall, expected, part, beneath)
      compare_gaps(job, expected)
      wait(1h)
    }

    for cell in expected.cells { compare_spot(job.owner, wall, cell) }
    compare_corrections(job, wall, expected)
  })
}

test "the server agrees with a model of each square millimeter" (
  steps: Steps,
  part: Patch,
  beneath: Layer?,
) {
  set_time_limit(120s)
  compare_with_model(steps, part, beneath)
}

// Generated steps seldom get as far as a sign-off, so these begin with one. The wires may be
// inspected too.
test "the server agrees with the model on a wall that's inspected" (
  signed: Patch,
  steps: Steps,
  part: Patch,
  are_wires_inspected: Bool,
) {
  set_time_limit(120s)
  first: List<Step> = [:picture(:whole, 0, 3), :picture(:whole, 2, 3), :sign_off(signed, none, 0)]
  inspected: List<Int> = if are_wires_inspected { [0, 2] } else { [0] }
  compare_with_model(first + steps, part, none, inspected)
}

// Generated steps seldom make a whole wall ready, and then spoil and mend it.
test "the server agrees with the model while a wall is finished, reopened and finished again" {
  hole: Patch = :between(1, 1, 2, 1)
  steps: List<Step> = [
    :picture(:whole, 0, 0),
    :picture(:between(0, 0, 1, 2), 2, 0),
    :picture(:between(2, 0, 3, 2), 2, 0),
    :cover(:whole, none, 0),
    :rework(hole, 2, 0),
    :reopen(:between(1, 0, 1, 2), 2, 0),
    :picture(:whole, 2, 5),
    :reopen(hole, 0, 0),
    :cover(:whole, none, 0),
    :picture(hole, 2, 0),
    :cover(:whole, none, 0),
  ]
  compare_with_model(
    steps,
    each(hole, :between(3, 0, 3, 2), :between(2, 1, 3, 2)),
    each(none, 0, 2),
  )
}

// The picture's time is before, the same as or after the rework's, and either may arrive first.
test "the server agrees with the model whichever of a picture and a rework arrives first" {
  delay = each(2, 3, 4)
  hole: Patch = :between(1, 1, 2, 1)
  compare_with_model(
    if each(true, false) {
      [:picture(:whole, 0, 2), :rework(hole, none, delay)]
    } else {
      [:rework(hole, none, 2), :picture(:whole, 0, delay)]
    }
  )
}

// The cover is dated between the first two pictures and the step after them.
test "the server agrees with the model on what puts a late cover out of order" {
  (hole, layer): (Patch, Layer) = (:between(1, 1, 2, 1), each(0, 1, 2))
  later: Step = each(
    :picture(hole, layer, 0),
    :rework(hole, layer, 0),
    :reopen(hole, layer, 0),
    :waive(hole, 0),
  )
  cover: Step = each(:cover(:whole, 2, 2), :cover(:between(3, 0, 3, 2), none, 2), :waive(:whole, 2))
  compare_with_model([:picture(:whole, 0, 0), :picture(:whole, 2, 0), later, cover])
}

test "the server agrees with the model on a repair that a fast clock has dated" {
  hole: Patch = :between(1, 1, 2, 1)
  compare_with_model([
    :picture(:whole, 0, -1),
    :cover(:whole, 1, -1),
    :reopen(hole, 0, -1),
    :rework(hole, 0, -1),
    :picture(hole, 0, -1),
    :cover(hole, 1, -1),
  ])
}

// The second rejection overlaps the first, and may be of a picture that's outdated or under cover.
test "the server agrees with the model on rejections that overlap, and on a late cover after them" {
  (hole, column): (Patch, Patch) = (:between(1, 1, 2, 1), :between(1, 0, 1, 2))
  between: Step = each(:rework(column, 0, 2), :cover(:whole, 1, 0), :picture(hole, 0, 5))
  compare_with_model([
    :picture(:whole, 0, 0),
    :picture(column, 0, 0),
    :reject(1, hole),
    between,
    :reject(each(0, 1), each(none, column)),
    :cover(column, 1, 4),
  ])
}

// The inspector who signs last may have seen less than the one before.
test "the server agrees with the model on sign-offs that overlap, whatever follows them" {
  (hole, column): (Patch, Patch) = (:between(1, 1, 2, 1), :between(1, 0, 1, 2))
  after: Step = each(
    :reject(1, none),
    :reject(0, column),
    :rework(hole, 0, 4),
    :rework(hole, 0, 0),
    :picture(:whole, 0, 5),
  )
  steps: List<Step> = [
    :picture(:whole, 0, 0),
    :picture(:between(0, 0, 2, 2), 0, each(0, 3)),
    :sign_off(column, 0, 0),
    :sign_off(hole, 0, each(0, 2)),
    after,
    :cover(hole, 1, 3),
    :cover(column, 1, 3),
    :cover(hole, 1, 0),
  ]
  compare_with_model(steps, inspected: [0])
}

// The pipes are inspected, the frame isn't required, and the wires are only required. Each is
// partly photographed, signed off and covered before it's corrected.
test "the server agrees with the model on every correction of a layer" {
  set_time_limit(120s)
  (hole, column): (Patch, Patch) = (:between(1, 1, 2, 1), :between(1, 0, 1, 2))
  layer: Layer = each(0, 1, 2)
  needs = Needs { required: each(none, true, false), inspected: each(none, true, false) }
  steps: List<Step> = [
    :picture(:between(0, 0, 2, 2), layer, 0),
    :sign_off(column, layer, 0),
    :waive(hole, 0),
    :correct(layer, needs, false),
    :correct(layer, needs, true),
    :cover(column, none, 4),
    :cover(:whole, 1, 0),
  ]
  compare_with_model(steps, column, inspected: [0])
}

test "a picture that's uploaded last but was taken first is listed as the older" {
  compare_with_model([:picture(:whole, 2, 0), :crash, :picture(:whole, 2, 3)])
}
