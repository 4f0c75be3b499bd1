// Walls whose history is full, or that are too intricate to survey whole.
import tasks
import server/scenarios { wait }
import ../entries { rect }
import ../main { with_server }
import ./helpers {
  Job, conflict_in, plumbing_awaits, reject, renamings, sign_off, square, start_afternoon,
  start_job, today, upload, whole_wall, work_on,
}

with scenarios

// Reworks a lattice of thin strips, which cuts each layer into about 2 * strips * strips pieces.
fn shred(job: Job, wall: Str, strips: Int) {
  for i in 0..strips {
    for strip in [rect(2 * i, 0, 1, 2_500), rect(0, 2 * i, 4_000, 1)] {
      expect job.crew.post("{wall}/reworks", work_on(strip)).status() == 201
    }
  }
}

test "a long history still takes reworks, and a full one is never called ready" {
  set_time_limit(5m)
  with_server(() => {
    job = start_job()
    wall = job.add_wall()
    for layer in ["plumbing", "wiring", "insulation"] {
      _ = upload(job.crew, wall, layer, whole_wall)
    }

    for _ in 3..2_000 {
      expect job.crew.post("{wall}/reopenings", work_on(whole_wall)).status() == 201
    }

    for route in ["covers", "reopenings"] {
      expect job.crew.post("{wall}/{route}", work_on(whole_wall)).text_at("error") == "conflict"
    }

    expect upload(job.crew, wall, "wiring", whole_wall).status() == 409
    expect job.crew.post("{wall}/reworks", work_on(rect(0, 0, 1, 1))).int_at("number") == 2_001
    expect job.inspector.get("{wall}/survey").json_at("ready_to_cover") == "false"
    spot = job.owner.get("{wall}/behind?x=0&y=0")
    expect spot.json_at("layers.0.pictures.0.current") == "false"
    expect spot.json_at("history_full") == "false"

    for _ in 2_001..2_199 {
      _ = job.crew.post("{wall}/reworks", work_on(rect(0, 0, 1, 1)))
    }

    expect job.inspector.get("{wall}/survey?x=1").json_at("ready_to_cover") == "true"

    // Two reworks race for the last place.
    statuses =
      tasks.map_index(2, _ => job.crew.post("{wall}/reworks", work_on(rect(0, 0, 1, 1))).status())
    expect statuses.sorted() == [201, 409]
    survey = job.inspector.get("{wall}/survey?x=1")
    expect survey.json_at("ready_to_cover") == "false" and survey.json_at("history_full") == "true"
    expect job.inspector.get("{job.path}/gaps").text_at("walls.0.status") == "history_full"
    expect job.owner.get("{wall}/behind?x=1&y=0").json_at("history_full") == "true"

    // A correction takes no place in the history.
    expect job.crew.patch(wall, `{"name":"Attic"}`).status() == 200
    expect job.owner.get(wall).text_at("name") == "Attic" and job.status() == "history_full"
    expect renamings(job.owner.get("{wall}/corrections")) == ["elm hall to Attic"]
  })
}

test "a long history still takes rejections, but no sign-off" {
  set_time_limit(5m)
  with_server(() => {
    (job, wall) = start_afternoon(is_inspected: true)
    _ = upload(job.crew, wall, "plumbing", whole_wall, today(8))
    for _ in 1..1_999 { _ = job.crew.post("{wall}/reopenings", work_on(whole_wall)) }
    expect sign_off(job.inspector, wall, square, 1).int_at("number") == 2_000
    expect conflict_in(sign_off(job.inspector, wall, whole_wall, 1)) == "conflict"

    for number in 2_001..=2_200 {
      expect reject(job.inspector, wall, 1).int_at("number") == number
    }

    expect conflict_in(reject(job.inspector, wall, 1)) == "conflict"
    expect job.surveyed(wall, "missing") == [whole_wall] and job.status() == "history_full"
  })
}

test "an intricate wall is surveyed in parts, and a page of gaps ends when it's large" {
  set_time_limit(120s)
  with_server(() => {
    job = start_job()
    (shredded, busy, last) = (job.add_wall(), job.add_wall(), job.add_wall())
    shred(job, shredded, 110)
    expect job.inspector.get("{shredded}/survey").text_at("error") == "too_intricate"
    expect job.crew.post("{shredded}/covers", work_on(whole_wall)).status() == 422
    expect job.inspector.get("{shredded}/survey?width=50").int_at("layers.1.missing_mm2")
      == 50 * 2_500

    for layer in ["plumbing", "wiring", "insulation"] {
      _ = upload(job.crew, busy, layer, whole_wall)
    }

    shred(job, busy, 30)
    first = job.inspector.get("{job.path}/gaps")
    expect first.text_at("walls.0.status") == "too_intricate" and first.int_at("walls.size") == 2
    second = job.inspector.get("{job.path}/gaps?from={first.text_at("next")}")
    expect last.ends_with(second.text_at("walls.0.id")) and not second.contains(`"next"`)
  })
}

test "a wall that's too intricate doesn't say that nothing is missing" {
  set_time_limit(120s)
  with_server(() => {
    job = start_job()
    wall = job.add_kitchen(is_inspected: true)
    for i in 0..=100 {
      for strip in [rect(10 + 20 * i, 0, 1, 2_500), rect(0, 10 + 20 * i, 4_000, 1)] {
        expect job.crew.post("{wall}/reworks", work_on(strip)).status() == 201
      }
    }

    id = job.owner.get(wall).json_at("id")
    expect job.inspector.get("{job.path}/gaps").json_at("walls.0")
      == `{"id":` + id + `,"name":"Kitchen","status":"too_intricate","corrections":0}`

    wait(1m)
    expect upload(job.crew, wall, "plumbing", whole_wall).status() == 201
    expect job.status() == "awaiting_inspection" and job.awaiting() == plumbing_awaits(whole_wall)
    expect job.inspector.get("{job.path}/gaps").json_at("walls.0.gaps") == "[]"
  })
}
