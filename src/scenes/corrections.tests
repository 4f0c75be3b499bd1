// Correcting a wall, and the record that's kept of that.
import json
import tasks
import server/scenarios { kill, power_loss, start, wait }
import ../main { with_server }
import ./helpers {
  Job, conflict_in, cover_conflict, left_part, plumbing_awaits, record_at, renamings, right_part,
  sign_off, sign_up, square, start_afternoon, start_job, time_in, today, upload, whole_wall,
  with_key, work_on,
}

with scenarios

// Returns a job and the URL of its wall, whose name is misspelled. Only its plumbing is required.
fn start_misspelled() -> (Job, Text) {
  job = start_job()
  layers = `[{"name":"framing","required":false},{"name":"plumbing"}]`
  (job, job.add_named_wall("Bath nort", layers))
}

const right_name = `{"name":"Bath north"}`
const framing_required = `{"layers":[{"name":"framing","required":true}]}`
const plumbing_inspected = `{"layers":[{"name":"plumbing","inspected":true}]}`
const plumbing_not_required = `{"layers":[{"name":"plumbing","required":false}]}`

fn corrections_in_gaps(job: Job) -> Int {
  job.inspector.get("{job.path}/gaps").int_at("walls.0.corrections")
}

test "a wall's name is corrected everywhere, and nothing else changes" {
  with_server(() => {
    (job, wall) = start_misspelled()
    _ = upload(job.crew, wall, "plumbing", whole_wall)
    before = job.owner.get(wall).body
    reply = job.crew.patch(wall, right_name)
    expect reply.status() == 200 and reply.body == before.replace("Bath nort", "Bath north")

    for is_restarted in [false, true] {
      if is_restarted { start([]) }
      expect job.owner.get(wall).body == reply.body
      for list in ["walls", "gaps"] {
        expect job.owner.get("{job.path}/{list}").text_at("walls.0.name") == "Bath north"
      }

      survey = job.owner.get("{wall}/survey")
      expect survey.text_at("wall") == "Bath north" and survey.int_at("last_entry") == 1
      expect job.status() == "ready"
    }
  })
}

test "only crew and managers correct a wall, and what's left out or null stays" {
  with_server(() => {
    (job, wall) = start_misspelled()
    before = job.owner.get(wall).body
    for client in [job.inspector, job.owner] {
      for body in [right_name, "\{}"] { expect client.patch(wall, body).status() == 403 }
    }

    expect sign_up("stranger").patch(wall, right_name).status() == 404
    expect job.crew.patch("{job.path}/walls/none", right_name).status() == 404

    idle = [
      `{}`,
      `{"name":null,"layers":null}`,
      `{"layers":[]}`,
      `{"layers":[{"name":"plumbing","required":null,"inspected":null},{"name":"framing"}]}`,
      `{"layers":[{"name":"framing","required":false,"inspected":false}]}`,
    ]
    for body in idle {
      reply = job.crew.patch(wall, body)
      expect reply.status() == 200 and reply.body == before and job.owner.get(wall).body == before
    }

    expect job.manager.patch(wall, right_name).text_at("name") == "Bath north"
  })
}

test "a correction that doesn't fit its wall changes nothing" {
  with_server(() => {
    (job, wall) = start_misspelled()
    before = job.owner.get(wall).body
    unfit: List<Text> = [
      `{"name":""}`,
      `{"name":" "}`,
      json.object().put("name", "x".repeat(201)).finish(),
      `{"width":3000}`,
      `{"layers":[{"name":"framing"},{"name":"framing"}]}`,
      `{"layers":[{"name":"framing","required":true},{"name":"plumbing"},{"name":"framing"}]}`,
      `{"layers":[{"name":"framing","inspected":true}]}`,
      `{"layers":[{"name":"plumbing","required":false,"inspected":true}]}`,
      `{"layers":[{"name":"framing","requierd":true}]}`,
      `{"layers":[{"required":true}]}`,
      `{"name":"Bath north","layers":[{"name":"wiring"}]}`,
    ]
    for body in unfit {
      expect job.crew.patch(wall, body).status() == 400 and job.owner.get(wall).body == before
    }

    both = `{"name":"framing","required":true,"inspected":true}`
    reply = job.crew.patch(wall, `{"layers":[{"name":"plumbing"},` + both + "]}")
    expect reply.status() == 200 and reply.json_at("layers.0") == both

    for client in [job.crew, job.manager] {
      expect client.patch(wall, `{"layers":[{"name":"framing","required":false}]}`).status() == 400
    }

    expect job.owner.get(wall).body == reply.body
  })
}

test "a layer that's made required holds up a cover, even one that's dated earlier" {
  with_server(() => {
    (job, wall) = start_misspelled()
    _ = upload(job.crew, wall, "plumbing", whole_wall, today(7))
    expect job.crew.patch(wall, framing_required).status() == 200

    gaps = job.inspector.get("{job.path}/gaps")
    expect job.status() == "not_ready" and gaps.int_at("walls.0.gaps.size") == 1
    expect gaps.text_at("walls.0.gaps.0.layer") == "framing"
    expect gaps.json_at("walls.0.gaps.0.missing") == json.encode([whole_wall])
    expect cover_conflict(job, wall, whole_wall) == "not_ready"
    expect conflict_in(record_at(job.crew, wall, "covers", whole_wall, today(8))) == "not_ready"

    _ = upload(job.crew, wall, "framing", whole_wall)
    expect cover_conflict(job, wall, whole_wall) is none
  })
}

test "a layer that's made inspected keeps the sign-offs that it had" {
  with_server(() => {
    (job, wall) = start_misspelled()
    _ = upload(job.crew, wall, "plumbing", whole_wall)
    expect sign_off(job.inspector, wall, left_part, 1).status() == 201

    reply = job.crew.patch(wall, plumbing_inspected)
    expect reply.status() == 200
    expect reply.json_at("layers.1") == `{"name":"plumbing","required":true,"inspected":true}`
    expect job.status() == "awaiting_inspection" and job.awaiting() == plumbing_awaits(right_part)
    expect cover_conflict(job, wall, whole_wall) == "not_signed_off"
    expect cover_conflict(job, wall, left_part) is none
  })
}

test "a layer that's no longer required leaves the gaps, and is still surveyed" {
  with_server(() => {
    (job, wall) = start_misspelled()
    _ = upload(job.crew, wall, "plumbing", left_part)
    expect job.manager.patch(wall, plumbing_not_required).status() == 200
    expect job.status() == "ready"
    expect job.inspector.get("{job.path}/gaps").json_at("walls.0.gaps") == "[]"

    survey = job.inspector.get("{wall}/survey")
    expect survey.json_at("layers.1.documented") == json.encode([left_part])
    expect survey.json_at("layers.1.missing") == json.encode([right_part])
  })
}

test "the crew can't correct its way past a gap or an inspection" {
  (is_inspected, eased) = each(
    (false, plumbing_not_required),
    (true, `{"name":"Done","layers":[{"name":"plumbing","inspected":false}]}`),
    (true, `{"layers":[{"name":"plumbing","required":false,"inspected":false}]}`),
  )
  with_server(() => {
    (job, wall) = start_afternoon(is_inspected)
    before = job.owner.get(wall).body
    expect job.crew.patch(wall, eased).status() == 403

    // Even when nothing is lacking, since this would hide what the rework then leaves.
    _ = upload(job.crew, wall, "plumbing", whole_wall, today(8))
    _ = sign_off(job.inspector, wall, whole_wall, 1)
    expect job.status() == "ready" and job.crew.patch(wall, eased).status() == 403
    _ = job.crew.post("{wall}/reworks", work_on(square))
    if is_inspected { _ = upload(job.crew, wall, "plumbing", square) }

    expect job.crew.patch(wall, eased).status() == 403 and job.owner.get(wall).body == before
    expect job.status() == if is_inspected { "awaiting_inspection" } else { "not_ready" }
    expect cover_conflict(job, wall, whole_wall)
      == if is_inspected { "not_signed_off" } else { "not_ready" }

    expect job.manager.patch(wall, eased).status() == 200
    expect job.status() == "ready" and cover_conflict(job, wall, whole_wall) is none
  })
}

test "an inspector can see who dropped what a layer needs" {
  with_server(() => {
    (job, stranger) = (start_job(), sign_up("stranger"))
    wall = job.add_kitchen(is_inspected: true)
    expect job.inspector.get("{wall}/corrections").json_at("corrections") == "[]"
    expect corrections_in_gaps(job) == 0

    (was, began) = (job.owner.get(wall).body, Clock.now())
    eased = `{"name":"plumbing","required":false,"inspected":false}`
    expect job.manager.patch(wall, `{"layers":[` + eased + "]}").status() == 200
    ended = Clock.now()
    expect cover_conflict(job, wall, whole_wall) is none

    for is_restarted in [false, true] {
      if is_restarted {
        kill()
        start([])
      }

      expect job.status() == "ready" and corrections_in_gaps(job) == 1
      for client in [job.inspector, job.owner] {
        list = client.get("{wall}/corrections")
        expect list.int_at("corrections.size") == 1 and list.text_at("corrections.0.by") == "elm"
        expect began.round_down(1ms) <= time_in(list, "corrections.0.recorded_at") <= ended
        expect list.json_at("corrections.0.before") == was
        expect list.json_at("corrections.0.before.layers.0")
          == `{"name":"plumbing","required":true,"inspected":true}`
        expect list.json_at("corrections.0.after") == client.get(wall).body
        expect list.json_at("corrections.0.after.layers.0") == eased
      }

      expect stranger.get("{wall}/corrections").status() == 404
      history = job.owner.get("{wall}/history")
      expect history.int_at("entries.size") == 1 and history.text_at("entries.0.kind") == "cover"
      expect job.owner.get("{wall}/survey").int_at("last_entry") == 1
    }
  })
}

test "only corrections that changed something are listed, and they go with their wall" {
  with_server(() => {
    job = start_job()
    (wall, other) = (job.add_kitchen(is_inspected: true), job.add_kitchen(is_inspected: true))
    expect job.crew.patch(other, `{"name":"Attic"}`).status() == 200

    (phone, bath) = (with_key(job.crew, "bath"), `{"name":"Bath"}`)
    for _ in 0..2 { expect phone.patch(wall, bath).status() == 200 }
    for body in [`{}`, bath] { expect job.crew.patch(wall, body).status() == 200 }
    expect job.crew.patch(wall, `{"name":" "}`).status() == 400
    expect job.crew.patch(wall, `{"layers":[{"name":"plumbing","inspected":false}]}`).status()
      == 403
    expect job.crew.patch(wall, `{"name":"Hall"}`).status() == 200

    list = "{wall}/corrections"
    expect renamings(job.owner.get(list)) == ["Kitchen to Bath", "Bath to Hall"]
    first = job.owner.get("{list}?limit=1")
    second = job.owner.get("{list}?limit=1&from={first.text_at("next")}")
    expect renamings(first) == ["Kitchen to Bath"] and renamings(second) == ["Bath to Hall"]
    expect not second.contains(`"next"`)

    // A record still names someone who has left.
    expect job.manager.delete("{job.path}/people/elm-crew").status() == 204
    expect job.owner.get(list).text_at("corrections.1.by") == "elm-crew"

    expect job.manager.delete(wall).status() == 204
    expect job.owner.get(list).status() == 404
    expect scenarios.stored_rows("corrections").size == 1
    expect renamings(job.owner.get("{other}/corrections")) == ["Kitchen to Attic"]
  })
}

test "a wall has more corrections than a history could, and all go with it despite a kill" {
  set_time_limit(5m)
  with_server(() => {
    job = start_job()
    (wall, other) = (job.add_kitchen(is_inspected: true), job.add_kitchen(is_inspected: true))
    expect job.crew.patch(other, `{"name":"Attic"}`).status() == 200
    for i in 1..=2_201 {
      expect job.crew.patch(wall, "\{\"name\":\"{i}\"}").status() == 200
    }

    expect corrections_in_gaps(job) == 2_201

    var listed = List<Text>(), next = ""
    loop {
      page = job.owner.get("{wall}/corrections?limit=200&from={next}")
      listed += renamings(page)
      if not page.contains(`"next"`) { break }
      next = page.text_at("next")
    }

    expect listed == ["Kitchen to 1"] + List.filled_by<Text>(2_200, i => "{i + 1} to {i + 2}")

    expect job.manager.delete(wall).status() == 204
    kill()
    start([])
    expect job.owner.get("{wall}/corrections").status() == 404
    wait(1m)
    expect scenarios.stored_rows("corrections").size == 1
    expect scenarios.stored_rows("removed_walls").is_empty()
    expect renamings(job.owner.get("{other}/corrections")) == ["Kitchen to Attic"]
  })
}

test "corrections that race each change only what they name, and are listed in turn" {
  with_server(() => {
    (job, wall) = start_misspelled()
    first = job.owner.get(wall).body
    bodies = [right_name, framing_required, plumbing_inspected]
    replies = simulate(only: [], () => tasks.map_index(3, i => job.crew.patch(wall, bodies[i])))
    expect replies.all(reply => reply.status() == 200)

    last = job.owner.get(wall)
    expect last.text_at("name") == "Bath north"
    expect last.json_at("layers.0") == `{"name":"framing","required":true,"inspected":false}`
    expect last.json_at("layers.1") == `{"name":"plumbing","required":true,"inspected":true}`

    list = job.owner.get("{wall}/corrections")
    befores = List.filled_by(3, i => list.json_at("corrections.{i}.before"))
    afters = List.filled_by(3, i => list.json_at("corrections.{i}.after"))
    expect list.int_at("corrections.size") == 3 and befores + [last.body] == [first] + afters
  })
}

test "of two corrections that race and don't fit together, the second is refused" {
  with_server(() => {
    (job, wall) = start_misspelled()
    bodies = [plumbing_inspected, plumbing_not_required]
    replies = simulate(only: [], () => tasks.map_index(2, i => job.manager.patch(wall, bodies[i])))
    expect replies.map(reply => reply.status()).sorted() == [200, 400]
    expect replies.any(reply => reply.body == job.owner.get(wall).body)
  })
}

test "a picture that's being uploaded counts for the wall as it's corrected meanwhile" {
  with_server(() => {
    (job, wall) = start_misspelled()
    (picture, _) = job.upload_slowly(wall, whole_wall, today(8), () => {
      job.manager.patch(wall, plumbing_inspected)
    })

    expect picture.int_at("number") == 1 and time_in(picture) == today(8)
    expect job.awaiting() == plumbing_awaits(whole_wall)
  })
}

test "whatever fails, a correction is saved whole or not at all, and an accepted one is kept" {
  set_time_limit(120s)
  with_server(() => {
    (job, wall) = start_misspelled()
    before = job.owner.get(wall).body
    body = `{"name":"Bath north","layers":[{"name":"framing","required":true}]}`
    reply = simulate(() => job.crew.patch(wall, body))
    power_loss()
    start([])

    kept = job.owner.get(wall).body
    expect corrections_in_gaps(job) == Int(kept != before)
    corrected = job.crew.patch(wall, body).body
    expect kept == corrected or (kept == before and reply.end is not :status(200))
  })
}
