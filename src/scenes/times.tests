// When pictures and work count: sent late, during an upload, or by a clock that's wrong.
import json
import server/scenarios { move_clock, start, wait }
import ../entries { rect }
import ../main { with_server }
import ./helpers {
  conflict_in, record_at, square, start_afternoon, start_job, time_in, today, upload, upload_with,
  whole_wall, work_on,
}

with scenarios

test "a picture from before a rework doesn't count, however late it arrives" {
  with_server(() => {
    job = start_job()
    wall = job.add_wall()
    morning = Clock.now()
    (picture, _) = job.upload_slowly(wall, whole_wall, () => {
      job.crew.post("{wall}/reworks", work_on(rect(5, 5, 1, 1)))
    })

    expect picture.int_at("number") == 2

    expect upload(job.crew, wall, "plumbing", whole_wall, morning).status() == 201
    cover = work_on(whole_wall, `"beneath":"wiring"`)
    expect job.crew.post("{wall}/covers", cover).text_at("error") == "not_ready"
    _ = upload(job.crew, wall, "plumbing", rect(5, 5, 1, 1))
    expect job.crew.post("{wall}/covers", cover).status() == 201
  })
}

test "an old picture that's sent again doesn't pass for new" {
  with_server(() => {
    (job, wall) = start_afternoon()
    expect upload(job.crew, wall, "plumbing", whole_wall, today(8)).status() == 201
    expect job.crew.post("{wall}/reworks", work_on(square)).status() == 201

    undated = upload_with(job.crew, wall, "plumbing", whole_wall, "")
    expect job.surveyed(wall, "missing") == [square]
    expect undated.status() == 400 and undated.text_at("field") == "taken_at"
    expect job.crew.get("{wall}/history").int_at("entries.size") == 2

    expect upload(job.crew, wall, "plumbing", whole_wall, today(8)).status() == 201
    expect job.surveyed(wall, "missing") == [square]
  })
}

test "a repair that's sent late is documented by its picture" {
  was_covered = each(true, false)
  with_server(() => {
    (job, wall) = start_afternoon()
    _ = upload(job.crew, wall, "plumbing", whole_wall, today(8))
    if was_covered {
      expect job.crew.post("{wall}/covers", work_on(whole_wall)).status() == 201
    }

    wait(3h)  // There's no signal until 18:00.
    expect record_at(job.crew, wall, "reopenings", square, today(16)).status() == 201
    expect record_at(job.crew, wall, "reworks", square, today(16, 30)).status() == 201
    expect job.surveyed(wall, "missing") == [square]
    expect upload(job.crew, wall, "plumbing", square, today(17)).status() == 201
    expect job.surveyed(wall, "missing") == []
  })
}

test "a morning's work that's sent in the afternoon counts at its true times" {
  with_server(() => {
    (job, wall) = start_afternoon()
    replies = [
      upload(job.crew, wall, "plumbing", whole_wall, today(8)),
      record_at(job.crew, wall, "covers", whole_wall, today(9)),
      record_at(job.crew, wall, "reopenings", square, today(10)),
      record_at(job.crew, wall, "reworks", square, today(10, 30)),
      upload(job.crew, wall, "plumbing", square, today(11)),
      record_at(job.crew, wall, "covers", square, today(12)),
    ]
    expect replies.all(reply => reply.status() == 201)

    for is_restarted in [false, true] {
      if is_restarted { start([]) }
      expect job.surveyed(wall, "missing") == [] and job.surveyed(wall, "covered") == [whole_wall]

      spot = job.owner.get("{wall}/behind?x=1200&y=900")
      expect spot.int_at("layers.0.pictures.size") == 2
      for i, (taken_at, is_current) in [(today(11), true), (today(8), false)] {
        expect time_in(spot, "layers.0.pictures.{i}.taken_at") == taken_at
        expect spot.json_at("layers.0.pictures.{i}.current") == "{is_current}"
      }

      history = job.owner.get("{wall}/history")
      expect time_in(history, "entries.3.at") == today(10, 30)
      expect time_in(history, "entries.3.recorded_at").round_down(1m) == today(15)
    }
  })
}

test "a cover can't be dated before a picture of what it hides" {
  with_server(() => {
    (job, wall) = start_afternoon()
    _ = upload(job.crew, wall, "plumbing", whole_wall, today(8))
    _ = upload(job.crew, wall, "plumbing", square, today(11))

    early = record_at(job.crew, wall, "covers", whole_wall, today(9))
    expect conflict_in(early) == "out_of_order"
    waived = work_on(whole_wall, "\"at\":\"{today(9)}\",\"waiver\":\"Rain\"")
    expect conflict_in(job.manager.post("{wall}/covers", waived)) == "out_of_order"

    touching = rect(0, 0, 1_000, 2_500)
    expect record_at(job.crew, wall, "covers", touching, today(9)).status() == 201
    expect record_at(job.crew, wall, "covers", whole_wall, today(11)).status() == 201
  })
}

test "a cover that arrives during an upload hides its area from its own time" {
  (at, conflict): (Moment, Text?) = each((today(10, 30), "under_cover"), (today(11, 30), none))
  with_server(() => {
    (job, wall) = start_afternoon()
    _ = upload(job.crew, wall, "plumbing", whole_wall, today(8))
    (picture, cover) = job.upload_slowly(wall, square, today(11), () => {
      record_at(job.crew, wall, "covers", whole_wall, at)
    })

    expect cover.int_at("number") == 2 and conflict_in(picture) == conflict
  })
}

test "a rework that's dated before a cover leaves a gap under it, until its picture comes" {
  with_server(() => {
    (job, wall) = start_afternoon()
    _ = upload(job.crew, wall, "plumbing", whole_wall, today(8))
    expect record_at(job.crew, wall, "covers", whole_wall, today(12)).status() == 201
    expect record_at(job.crew, wall, "reworks", square, today(10, 30)).status() == 201
    expect job.surveyed(wall, "missing_under_cover") == [square]
    expect upload(job.crew, wall, "plumbing", square, today(11)).status() == 201
    expect job.surveyed(wall, "missing") == []
  })
}

test "a rework that arrives during an upload counts at its own time" {
  (at, is_current): (Moment?, Bool) =
    each((today(10, 30), true), (today(11), true), (today(11, 30), false), (none, false))
  with_server(() => {
    (job, wall) = start_afternoon()
    (picture, _) = job.upload_slowly(wall, square, today(11), () => {
      if at is some(time) {
        record_at(job.crew, wall, "reworks", square, time)
      } else {
        job.crew.post("{wall}/reworks", work_on(square))
      }
    })

    expect picture.int_at("number") == 2 and time_in(picture) == today(11)
    expect job.owner.get("{wall}/behind?x=1200&y=900").json_at("layers.0.pictures.0.current")
      == "{is_current}"
  })
}

test "work's time is written like a picture's, and is from 30 days ago to 5 minutes ahead" {
  route = each("covers", "reopenings", "reworks")
  with_server(() => {
    (job, wall) = start_afternoon()
    for at in [`""`, `" "`, "null", "0", `"2027-03-01"`, `"2027-03-01T10:30:00"`] {
      reply = job.crew.post("{wall}/{route}", work_on(square, `"at":` + at))
      expect reply.status() == 400 and reply.text_at("field") == "at"
    }

    for at in [today(15, 6), today(15) - 31 * 24h, today(14, 59) - 30 * 24h] {
      reply = record_at(job.crew, wall, route, square, at)
      expect reply.status() == 400 and reply.text_at("field") == "at"
    }

    expect job.crew.get("{wall}/history").int_at("entries.size") == 0

    oldest = today(15, 1) - 30 * 24h
    _ = upload(job.crew, wall, "plumbing", square, oldest - 24h)  // A picture may be older.
    expect time_in(record_at(job.crew, wall, route, square, oldest)) == oldest
    for at in [
      "2027-03-01T10:30:00Z", "2027-03-01T05:30:00-05:00", "2027-03-01T10:30:00.000000000Z",
    ] {
      picture = upload_with(job.crew, wall, "plumbing", rect(0, 0, 1, 1), "&taken_at={at}")
      work = job.crew.post("{wall}/{route}", work_on(square, "\"at\":\"{at}\""))
      expect time_in(picture) == today(10, 30) and time_in(work) == today(10, 30)
    }

    ahead = record_at(job.crew, wall, route, square, today(15, 5))
    expect time_in(ahead).round_down(1s) == today(15)
  })
}

test "a picture from a fast clock counts as now, and doesn't outlive a rework" {
  with_server(() => {
    (job, wall) = start_afternoon()
    picture = upload(job.crew, wall, "plumbing", whole_wall, today(15, 4))
    expect picture.status() == 201 and time_in(picture).round_down(1s) == today(15)
    expect job.crew.post("{wall}/reworks", work_on(square)).status() == 201
    expect job.surveyed(wall, "missing") == [square]

    ahead = upload(job.crew, wall, "plumbing", whole_wall, today(15, 6))
    expect ahead.status() == 400 and ahead.text_at("field") == "taken_at"
    expect record_at(job.crew, wall, "reworks", whole_wall, today(15) - 29 * 24h).status() == 201
    expect job.surveyed(wall, "missing") == [square]
  })
}

test "a picture from a fast clock is dated at the start of its upload, and not the end" {
  with_server(() => {
    (job, wall) = start_afternoon()
    (picture, _) = job.upload_slowly(wall, whole_wall, today(15, 5), () => {
      wait(1s)  // so that the rework's time is in the past
      record_at(job.crew, wall, "reworks", square, today(15) + 1s)
    })

    expect picture.int_at("number") == 2 and time_in(picture).round_down(1s) == today(15)
    expect job.surveyed(wall, "missing") == [square]
  })
}

test "a picture counts from the start of its upload, even if the clock is set back" {
  is_set_back_midway = each(false, true)
  with_server(() => {
    job = start_job()
    wall = job.add_wall()
    patch = rect(5, 5, 1, 1)
    first = time_in(job.crew.post("{wall}/reworks", work_on(whole_wall)))
    if not is_set_back_midway { move_clock(-10m) }
    taken_at = max(first, Clock.now())
    (picture, rework) = job.upload_slowly(wall, whole_wall, taken_at, () => {
      if is_set_back_midway { move_clock(-10m) }
      job.crew.post("{wall}/reworks", work_on(patch))
    })

    // It falls between the two reworks.
    expect picture.int_at("number") == 3
    expect job.inspector.get("{wall}/survey").json_at("layers.1.missing") == json.encode([patch])
    _ = upload(job.crew, wall, "plumbing", patch, time_in(rework))
    expect job.inspector.get("{wall}/survey").json_at("layers.1.missing") == "[]"
  })
}

test "a picture with the same time as a rework counts in the order that they arrived" {
  with_server(() => {
    job = start_job()
    wall = job.add_wall()
    at = time_in(job.crew.post("{wall}/reworks", work_on(whole_wall)))
    for (taken_at, is_current) in [(at - 1us, false), (at, true), (at, true)] {
      picture = upload(job.crew, wall, "plumbing", whole_wall, taken_at)
      survey = job.inspector.get("{wall}/survey?beneath=wiring")
      expect survey.json_at("ready_to_cover") == "{is_current}"

      spot = job.owner.get("{wall}/behind?x=0&y=0")
      expect spot.text_at("layers.2.pictures.0.download") == picture.text_at("download")
      expect spot.json_at("layers.2.pictures.0.current") == "{is_current}"
    }
  })
}
