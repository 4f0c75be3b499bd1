// Walls whose history is full, or that are too intricate to survey whole.
import tasks
import server/scenarios { wait }
import ../entries { rect }
import ../geometry { Rect }
import ../main { with_server }
import ./helpers {
  Job, conflict_in, cover_conflict, plumbing_awaits, reject, renamings, sign_off, square,
  start_afternoon, start_job, today, upload, whole_wall, work_on,
}

with scenarios

// Thin strips that cross, which cut a layer into about 2 * strips * strips pieces.
fn lattice(strips: Int, first: Int = 0, pitch: Int = 2) -> List<Rect> {
  var areas = List<Rect>()
  for i in 0..strips {
    offset = first + pitch * i
    areas.extend([rect(offset, 0, 1, 2_500), rect(0, offset, 4_000, 1)])
  }

  areas
}

fn rework_each(job: Job, wall: Str, areas: [Rect]) {
  for area in areas {
    expect job.crew.post("{wall}/reworks", work_on(area)).status() == 201
  }
}

test "a long history still takes reworks, and a full one is never called ready" {
  set_time_limit(5m)
  with_server(() => {
    job = start_job()
    wall = job.add_wall()
    for layer in ["plumbing", "wiring", "insulation"] {
      _ = upload(job.crew, wall, layer, whole_wall)
    }

    for _ in 3..2_000 {
      expect job.crew.post("{wall}/reopenings", work_on(whole_wall)).status() == 201
    }

    for route in ["covers", "reopenings"] {
      expect job.crew.post("{wall}/{route}", work_on(whole_wall)).text_at("error") == "conflict"
    }

    expect upload(job.crew, wall, "wiring", whole_wall).status() == 409
    expect job.crew.post("{wall}/reworks", work_on(rect(0, 0, 1, 1))).int_at("number") == 2_001
    expect job.inspector.get("{wall}/survey").json_at("ready_to_cover") == "false"
    spot = job.owner.get("{wall}/behind?x=0&y=0")
    expect spot.json_at("layers.0.pictures.0.current") == "false"
    expect spot.json_at("history_full") == "false"

    for _ in 2_001..2_199 {
      _ = job.crew.post("{wall}/reworks", work_on(rect(0, 0, 1, 1)))
    }

    expect job.inspector.get("{wall}/survey?x=1").json_at("ready_to_cover") == "true"

    // Two reworks race for the last place.
    statuses =
      tasks.map_index(2, _ => job.crew.post("{wall}/reworks", work_on(rect(0, 0, 1, 1))).status())
    expect statuses.sorted() == [201, 409]
    survey = job.inspector.get("{wall}/survey?x=1")
    expect survey.json_at("ready_to_cover") == "false" and survey.json_at("history_full") == "true"
    expect job.inspector.get("{job.path}/gaps").text_at("walls.0.status") == "history_full"
    expect job.owner.get("{wall}/behind?x=1&y=0").json_at("history_full") == "true"

    // A correction takes no place in the history.
    expect job.crew.patch(wall, `{"name":"Attic"}`).status() == 200
    expect job.owner.get(wall).text_at("name") == "Attic" and job.status() == "history_full"
    expect renamings(job.owner.get("{wall}/corrections")) == ["elm hall to Attic"]
  })
}

test "a long history still takes rejections, but no sign-off" {
  set_time_limit(5m)
  with_server(() => {
    (job, wall) = start_afternoon(is_inspected: true)
    _ = upload(job.crew, wall, "plumbing", whole_wall, today(8))
    for _ in 1..1_999 { _ = job.crew.post("{wall}/reopenings", work_on(whole_wall)) }
    expect sign_off(job.inspector, wall, square, 1).int_at("number") == 2_000
    expect conflict_in(sign_off(job.inspector, wall, whole_wall, 1)) == "conflict"

    for number in 2_001..=2_200 {
      expect reject(job.inspector, wall, 1).int_at("number") == number
    }

    expect conflict_in(reject(job.inspector, wall, 1)) == "conflict"
    expect job.surveyed(wall, "missing") == [whole_wall] and job.status() == "history_full"
  })
}

test "an intricate wall is surveyed in parts, and a page of gaps ends when it's large" {
  set_time_limit(120s)
  with_server(() => {
    job = start_job()
    (shredded, busy, last) = (job.add_wall(), job.add_wall(), job.add_wall())
    rework_each(job, shredded, lattice(110))
    expect job.inspector.get("{shredded}/survey").text_at("error") == "too_intricate"
    expect job.crew.post("{shredded}/covers", work_on(whole_wall)).status() == 422
    expect job.inspector.get("{shredded}/survey?width=50").int_at("layers.1.missing_mm2")
      == 50 * 2_500

    for layer in ["plumbing", "wiring", "insulation"] {
      _ = upload(job.crew, busy, layer, whole_wall)
    }

    rework_each(job, busy, lattice(30))
    first = job.inspector.get("{job.path}/gaps")
    expect first.text_at("walls.0.status") == "too_intricate" and first.int_at("walls.size") == 2
    second = job.inspector.get("{job.path}/gaps?from={first.text_at("next")}")
    expect last.ends_with(second.text_at("walls.0.id")) and not second.contains(`"next"`)
  })
}

test "a wall that's too intricate doesn't say that nothing is missing" {
  set_time_limit(120s)
  with_server(() => {
    job = start_job()
    wall = job.add_kitchen(is_inspected: true)
    rework_each(job, wall, lattice(101, first: 10, pitch: 20))

    id = job.owner.get(wall).json_at("id")
    expect job.inspector.get("{job.path}/gaps").json_at("walls.0")
      == `{"id":` + id + `,"name":"Kitchen","status":"too_intricate","corrections":0}`

    wait(1m)
    expect upload(job.crew, wall, "plumbing", whole_wall).status() == 201
    expect job.status() == "awaiting_inspection" and job.awaiting() == plumbing_awaits(whole_wall)
    expect job.inspector.get("{job.path}/gaps").json_at("walls.0.gaps") == "[]"
  })
}

test "a wall that's both full and too intricate is listed as too intricate" {
  set_time_limit(5m)
  with_server(() => {
    (job, wall) = start_afternoon()
    rework_each(job, wall, List.filled(1_998, whole_wall) + lattice(101, first: 10, pitch: 20))

    gaps = job.inspector.get("{job.path}/gaps")
    expect gaps.text_at("walls.0.status") == "too_intricate"
    expect not gaps.contains(`"gaps"`) and not gaps.contains(`"awaiting"`)
    expect job.inspector.get("{wall}/survey").status() == 422

    edge = job.inspector.get("{wall}/survey?width=10")
    expect edge.json_at("history_full") == "true" and edge.json_at("ready_to_cover") == "false"
    expect edge.int_at("layers.0.missing_mm2") == 25_000
  })
}

test "covers alone can make a wall too intricate, but only in a layer that's required" {
  set_time_limit(120s)
  with_server(() => {
    (job, wall) = start_afternoon()
    _ = upload(job.crew, wall, "plumbing", whole_wall, today(8))
    for strip in lattice(110) { expect cover_conflict(job, wall, strip) is none }
    expect job.status() == "too_intricate"

    _ = job.manager.patch(wall, `{"layers":[{"name":"plumbing","required":false}]}`)
    expect job.status() == "ready"
  })
}
