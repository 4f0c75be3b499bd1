// Rejections and sign-offs, and the covers that depend on them.
import json
import tasks
import server/scenarios { move_clock, start, wait }
import ../entries { rect }
import ../main { with_server }
import ./helpers {
  Job, conflict_in, cover_conflict, left_part, plumbing_awaits, png, record_at, reject, right_part,
  sign_off, square, start_afternoon, start_job, time_in, today, upload, whole_wall, work_on,
}

with scenarios

// The wall's plumbing is inspected. Picture 1 is of all of it at 08:00, and entry 2 signs that off.
fn start_signed_off() -> (Job, Text) {
  (job, wall) = start_afternoon(is_inspected: true)
  _ = upload(job.crew, wall, "plumbing", whole_wall, today(8))
  expect sign_off(job.inspector, wall, whole_wall, 1).status() == 201
  (job, wall)
}

test "a rejected picture stops counting, until its file is sent again" {
  with_server(() => {
    (job, wall) = start_afternoon()
    _ = upload(job.crew, wall, "plumbing", left_part, today(8))
    _ = upload(job.crew, wall, "plumbing", whole_wall, today(9), "pipes")
    expect reject(job.inspector, wall, 2).status() == 201
    expect job.surveyed(wall, "missing") == [right_part]
    expect conflict_in(job.crew.post("{wall}/covers", work_on(whole_wall))) == "not_ready"

    spot = job.owner.get("{wall}/behind?x=1200&y=900")
    expect spot.int_at("layers.0.pictures.size") == 2
    for i, (number, is_current) in [(2, false), (1, true)] {
      expect spot.text_at("layers.0.pictures.{i}.download") == "{wall}/pictures/{number}"
      expect spot.json_at("layers.0.pictures.{i}.current") == "{is_current}"
    }

    expect spot.text_at("layers.0.pictures.0.rejected") == "blurred"
    expect job.owner.get("{wall}/pictures/2").bytes() == png("pipes")

    expect upload(job.crew, wall, "plumbing", whole_wall, today(9), "pipes").status() == 201
    expect job.surveyed(wall, "missing") == [] and job.status() == "ready"
  })
}

test "a picture can be rejected in any part of it, by anyone but an owner" {
  with_server(() => {
    (job, wall) = start_afternoon()
    _ = upload(job.crew, wall, "plumbing", left_part, today(8))
    expect reject(job.crew, wall, 1, square).status() == 201
    expect job.surveyed(wall, "missing") == [right_part, square]
    corner = job.owner.get("{wall}/behind?x=0&y=0")
    expect corner.json_at("layers.0.pictures.0.current") == "true"
      and not corner.contains("rejected")

    expect reject(job.inspector, wall, 1, whole_wall).text_at("field") == "area"
    expect reject(job.inspector, wall, 1, whole_wall).status() == 400
    for number in [2, 3, 0, -1, Int.max_value()] {
      reply = reject(job.inspector, wall, number)
      expect reply.status() == 400 and reply.text_at("field") == "picture"
    }

    for reason in ["", " ", "x".repeat(1_001)] {
      expect reject(job.inspector, wall, 1, reason: reason).status() == 400
    }

    dated = "\{\"picture\":1,\"reason\":\"dark\",\"at\":\"{today(9)}\"}"
    expect job.inspector.post("{wall}/rejections", dated).status() == 400
    expect reject(job.owner, wall, 1).status() == 403
    expect upload(job.inspector, wall, "plumbing", square).status() == 403
    for route in ["covers", "reopenings", "reworks"] {
      expect job.inspector.post("{wall}/{route}", work_on(square)).status() == 403
    }

    expect reject(job.manager, wall, 1, reason: "dark").int_at("number") == 3
    history = job.owner.get("{wall}/history")
    for (i, area, reason) in [(1, square, "blurred"), (2, left_part, "dark")] {
      expect history.text_at("entries.{i}.kind") == "rejection"
      expect history.int_at("entries.{i}.picture") == 1
      expect history.json_at("entries.{i}.area") == json.encode(area)
      expect history.json_at("entries.{i}.layers") == `["plumbing"]`
      expect history.text_at("entries.{i}.reason") == reason
      expect time_in(history, "entries.{i}.at").round_down(1m) == today(15)
    }
  })
}

test "a rejection or a sign-off doesn't move a picture's time, even if the clock is set back" {
  is_rejection = each(true, false)
  with_server(() => {
    (job, wall) = start_afternoon()
    _ = upload(job.crew, wall, "plumbing", whole_wall, today(8))
    (picture, _) = job.upload_slowly(wall, square, today(15), () => {
      move_clock(-10m)
      if is_rejection {
        reject(job.inspector, wall, 1)
      } else {
        sign_off(job.inspector, wall, square, 1)
      }
    })

    expect picture.int_at("number") == 3 and time_in(picture) == today(15)
  })
}

test "only an inspector signs off, and the history lists what they sent" {
  with_server(() => {
    job = start_job()
    wall = job.add_wall()
    for layer in ["framing", "wiring"] { _ = upload(job.crew, wall, layer, whole_wall) }
    for client in [job.crew, job.manager, job.owner] {
      expect sign_off(client, wall, square, 2, ["wiring"]).status() == 403
    }

    unfit = [
      `"layers":[],"seen":2`,
      `"layers":["gas"],"seen":2`,
      `"seen":2`,
      `"layers":["wiring"]`,
      `"layers":["wiring"],"seen":-1`,
      `"layers":["wiring"],"seen":3`,
      `"layers":["wiring"],"seen":2,"at":"2027-03-01T09:00:00Z"`,
    ]
    for more in unfit {
      expect job.inspector.post("{wall}/signoffs", work_on(square, more)).status() == 400
    }

    expect sign_off(job.inspector, wall, rect(3_999, 0, 2, 1), 2, ["wiring"]).status() == 400

    // Every layer that's named needs its picture.
    expect conflict_in(sign_off(job.inspector, wall, square, 2, ["wiring", "insulation"]))
      == "not_ready"
    expect conflict_in(sign_off(job.inspector, wall, square, 0, ["framing"])) == "not_ready"

    fair = work_on(square, `"layers":["wiring","framing"],"seen":2,"note":"Tidy"`)
    expect job.inspector.post("{wall}/signoffs", fair).int_at("number") == 3
    history = job.owner.get("{wall}/history")
    expect history.text_at("entries.2.kind") == "signoff" and history.int_at("entries.2.seen") == 2
    expect history.json_at("entries.2.area") == json.encode(square)
    expect history.json_at("entries.2.layers") == `["framing","wiring"]`
    expect history.text_at("entries.2.note") == "Tidy"
    expect history.text_at("entries.2.by") == "elm-inspector"
    expect time_in(history, "entries.2.at") == time_in(history, "entries.2.recorded_at")
  })
}

test "a sign-off needs a current picture that the inspector has seen" {
  with_server(() => {
    (job, wall) = start_afternoon()
    _ = upload(job.crew, wall, "plumbing", whole_wall, today(8))
    _ = record_at(job.crew, wall, "reworks", square, today(9))
    _ = upload(job.crew, wall, "plumbing", square, today(10))
    expect conflict_in(sign_off(job.inspector, wall, whole_wall, 1)) == "not_ready"
    ahead = sign_off(job.inspector, wall, whole_wall, 4)
    expect ahead.status() == 400 and ahead.text_at("field") == "seen"
    expect sign_off(job.inspector, wall, whole_wall, 3).status() == 201

    spot = job.owner.get("{wall}/behind?x=1200&y=900")
    for i, (number, is_signed_off) in [(3, true), (1, false)] {
      expect spot.text_at("layers.0.pictures.{i}.download") == "{wall}/pictures/{number}"
      expect spot.json_at("layers.0.pictures.{i}.signed_off") == "{is_signed_off}"
    }
  })
}

test "an inspected layer is covered only where it's signed off" {
  with_server(() => {
    (job, wall) = start_afternoon(is_inspected: true)
    expect job.owner.get(wall).json_at("layers.0.inspected") == "true"
    expect job.owner.get("{wall}/survey").int_at("last_entry") == 0
    expect cover_conflict(job, wall, whole_wall) == "not_ready"

    _ = upload(job.crew, wall, "plumbing", whole_wall, today(8))
    expect job.surveyed(wall, "missing") == [] and job.status() == "awaiting_inspection"
    expect job.owner.get("{wall}/survey").json_at("ready_to_cover") == "false"
    expect cover_conflict(job, wall, whole_wall) == "not_signed_off"

    expect sign_off(job.inspector, wall, left_part, 1).status() == 201
    expect job.surveyed(wall, "signed_off") == [left_part]
    expect job.surveyed(wall, "unsigned") == [right_part]
    expect job.awaiting() == plumbing_awaits(right_part)
    expect job.owner.get("{wall}/survey").int_at("last_entry") == 2
    expect cover_conflict(job, wall, left_part) is none
    expect cover_conflict(job, wall, whole_wall) == "not_signed_off"

    expect sign_off(job.inspector, wall, right_part, 1).status() == 201
    expect job.status() == "ready" and job.awaiting() == "[]"
    start([])
    expect job.status() == "ready"
    expect job.inspector.delete("{job.path}/people/elm-inspector").status() == 204
    expect job.owner.get("{job.path}/gaps").text_at("walls.0.status") == "ready"
    expect job.owner.get("{wall}/survey").json_at("layers.0.signed_off")
      == json.encode([whole_wall])
  })
}

test "a sign-off lasts as long as its picture, and doesn't pass to a new one" {
  with_server(() => {
    (job, wall) = start_signed_off()
    _ = record_at(job.crew, wall, "reworks", square, today(7))
    expect job.surveyed(wall, "signed_off") == [whole_wall]

    _ = record_at(job.crew, wall, "reworks", square, today(9))
    expect job.surveyed(wall, "missing") == [square] and job.surveyed(wall, "unsigned") == []
    expect job.surveyed(wall, "signed_off") == whole_wall.without(square)

    _ = upload(job.crew, wall, "plumbing", square, today(10))
    expect job.surveyed(wall, "missing") == [] and job.surveyed(wall, "unsigned") == [square]
    expect cover_conflict(job, wall, whole_wall) == "not_signed_off"
  })
}

test "rejecting a picture undoes its sign-off, even under cover" {
  with_server(() => {
    (job, wall) = start_signed_off()
    _ = upload(job.crew, wall, "plumbing", left_part, today(9))
    expect cover_conflict(job, wall, whole_wall) is none
    expect reject(job.inspector, wall, 1).status() == 201

    expect job.surveyed(wall, "missing_under_cover") == [right_part]
    expect job.surveyed(wall, "unsigned") == [left_part] and job.surveyed(wall, "signed_off") == []
    expect job.awaiting() == plumbing_awaits(left_part) and job.status() == "not_ready"
    expect sign_off(job.inspector, wall, left_part, 5).status() == 201
  })
}

test "a cover counts only the sign-offs up to its time, but every rejection" {
  with_server(() => {
    (job, wall) = start_signed_off()
    expect conflict_in(record_at(job.crew, wall, "covers", whole_wall, today(9)))
      == "not_signed_off"
    waived = work_on(whole_wall, "\"at\":\"{today(9)}\",\"waiver\":\"Rain\"")
    expect job.manager.post("{wall}/covers", waived).status() == 201
    expect cover_conflict(job, wall, whole_wall) is none

    signed_at = time_in(job.owner.get("{wall}/history"), "entries.1.at")
    wait(1h)
    _ = reject(job.inspector, wall, 1, right_part)
    expect conflict_in(record_at(job.crew, wall, "covers", left_part, signed_at - 1us))
      == "not_signed_off"
    expect conflict_in(record_at(job.crew, wall, "covers", left_part, signed_at)) is none
    expect conflict_in(record_at(job.crew, wall, "covers", whole_wall, signed_at)) == "not_ready"
  })
}

test "an inspected layer has to be required, and holds up only the covers that hide it" {
  with_server(() => {
    job = start_job()
    expect job.post_wall(`[{"name":"gas","required":false,"inspected":true}]`).status() == 400

    made = job.post_wall(`[{"name":"plumbing"},{"name":"insulation","inspected":true}]`)
    wall = "{job.path}/walls/{made.text_at("id")}"
    _ = upload(job.crew, wall, "plumbing", whole_wall)
    expect job.crew.post("{wall}/covers", work_on(whole_wall, `"beneath":"insulation"`)).status()
      == 201
  })
}

test "a sign-off, a cover and a rejection that race are each judged by those before it" {
  with_server(() => {
    (job, wall) = start_afternoon(is_inspected: true)
    _ = upload(job.crew, wall, "plumbing", whole_wall, today(8))
    _ = simulate(only: [], () => tasks.map_index(3, i => match i {
      0 => sign_off(job.inspector, wall, whole_wall, 1)
      1 => job.crew.post("{wall}/covers", work_on(whole_wall))
      else => reject(job.manager, wall, 1, square)
    }))

    history = job.owner.get("{wall}/history")
    kinds = List.filled_by(history.int_at("entries.size"), i => history.text_at("entries.{i}.kind"))
    expect kinds[1..].join(" ") is "rejection" | "signoff rejection" | "signoff cover rejection"
    expect job.surveyed(wall, "signed_off")
      == if kinds.has("signoff") { whole_wall.without(square) } else { [] }
  })
}

test "a picture that's still being uploaded isn't vouched for, however early it was taken" {
  with_server(() => {
    (job, wall) = start_afternoon(is_inspected: true)
    _ = upload(job.crew, wall, "plumbing", whole_wall, today(8))
    _ = job.upload_slowly(wall, whole_wall, today(7), () => {
      expect sign_off(job.inspector, wall, whole_wall, 2).status() == 400
      sign_off(job.inspector, wall, whole_wall, 1)
    })

    expect job.status() == "ready"
    _ = reject(job.inspector, wall, 1)
    expect job.awaiting() == plumbing_awaits(whole_wall)
  })
}
