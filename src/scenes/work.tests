// Recording covers, reopenings and reworks.
import tasks
import server/scenarios { Reply, wait }
import ../entries { rect }
import ../main { with_server }
import ./helpers { record_at, start_afternoon, start_job, today, upload, whole_wall, work_on }

with scenarios

// Returns the number and the kind of each entry on a page of a history.
fn numbered_kinds(page: Reply) -> List<Text> {
  List.filled_by<Text>(page.int_at("entries.size"), i => {
    "{page.int_at("entries.{i}.number")} {page.text_at("entries.{i}.kind")}"
  })
}

test "only a manager's waiver covers work that has no picture" {
  with_server(() => {
    job = start_job()
    covers = "{job.add_wall()}/covers"
    expect job.crew.post(covers, work_on(whole_wall)).text_at("error") == "not_ready"
    expect job.manager.post(covers, work_on(whole_wall)).status() == 409

    // Nothing beneath the plumbing is required.
    cover = job.crew.post(covers, work_on(whole_wall, `"beneath":"plumbing"`))
    expect cover.json_at("layers") == `["framing"]`

    waived = work_on(whole_wall, `"waiver":"Boarded before we arrived"`)
    expect job.crew.post(covers, waived).status() == 403
    expect job.manager.post(covers, waived).text_at("waiver") == "Boarded before we arrived"
  })
}

test "reworks and reopenings are listed with who recorded them" {
  with_server(() => {
    job = start_job()
    wall = job.add_wall()
    patch = rect(10, 20, 30, 40)
    _ = job.crew.post("{wall}/reopenings", work_on(patch, `"down_to":"wiring"`))
    _ = job.crew.post(
      "{wall}/reworks",
      work_on(patch, `"layers":["wiring","wiring"],"note":"Moved a box"`),
    )
    _ = job.manager.post("{wall}/reworks", work_on(patch))

    history = job.inspector.get("{wall}/history")
    expect history.json_at("entries.0.layers") == `["wiring","insulation"]`
    expect history.json_at("entries.1.layers") == `["wiring"]`
    expect history.text_at("entries.1.by") == "elm-crew"
    expect history.text_at("entries.1.note") == "Moved a box"
    expect history.int_at("entries.2.layers.size") == 4
  })
}

test "the history is listed in pages, in the order that it arrived" {
  with_server(() => {
    (job, wall) = start_afternoon()
    _ = record_at(job.crew, wall, "reworks", whole_wall, today(14))
    _ = record_at(job.crew, wall, "reopenings", whole_wall, today(13))
    _ = upload(job.crew, wall, "plumbing", whole_wall, today(12))

    first = job.owner.get("{wall}/history?limit=2")
    expect numbered_kinds(first) == ["1 rework", "2 reopening"]
    second = job.owner.get("{wall}/history?limit=2&from={first.text_at("next")}")
    expect numbered_kinds(second) == ["3 picture"] and not second.contains(`"next"`)

    for (limit, status) in [(200, 200), (0, 400), (201, 400)] {
      expect job.owner.get("{wall}/history?limit={limit}").status() == status
    }
  })
}

test "work has to be on the wall, and in its layers" {
  with_server(() => {
    job = start_job()
    reworks = "{job.add_wall()}/reworks"
    expect job.crew.post(reworks, work_on(rect(3_999, 0, 2, 1))).text_at("error") == "off_the_wall"
    expect job.crew.post(reworks, work_on(whole_wall, `"layers":["gas"]`)).text_at("field")
      == "layers"
    expect job.crew.post(reworks, work_on(whole_wall, `"layers":[]`)).status() == 400
    expect job.crew.post("{job.path}/walls/none/reworks", work_on(whole_wall)).status() == 404
  })
}

test "a layer is photographed before it's covered, or after it's reopened" {
  with_server(() => {
    job = start_job()
    wall = job.add_wall()
    insulate = work_on(whole_wall, `"beneath":"insulation"`)
    _ = upload(job.crew, wall, "plumbing", whole_wall)
    expect job.crew.post("{wall}/covers", insulate).status() == 409
    _ = upload(job.crew, wall, "wiring", whole_wall)
    before_cover = Clock.now()
    wait(1h)
    expect job.crew.post("{wall}/covers", insulate).status() == 201

    expect upload(job.crew, wall, "insulation", whole_wall).status() == 201
    expect upload(job.crew, wall, "wiring", whole_wall).text_at("error") == "under_cover"
    expect upload(job.crew, wall, "wiring", whole_wall, before_cover).status() == 201

    _ = job.crew.post("{wall}/reopenings", work_on(rect(0, 0, 100, 100)))
    expect upload(job.crew, wall, "wiring", rect(0, 0, 100, 100)).status() == 201
    expect upload(job.crew, wall, "wiring", rect(0, 0, 101, 100)).status() == 409
  })
}

test "a cover that races a rework is accepted only if it comes first" {
  with_server(() => {
    job = start_job()
    wall = job.add_wall()
    _ = upload(job.crew, wall, "plumbing", whole_wall)
    requests = [
      ("covers", work_on(whole_wall, `"beneath":"wiring"`)),
      ("reworks", work_on(rect(0, 0, 1, 1))),
    ]
    replies = simulate(
      only: [],
      () => tasks.map_index(2, i => job.crew.post("{wall}/{requests[i].0}", requests[i].1)),
    )
    expect (replies[0].status(), replies[1].int_at("number")) is (201, 3) | (409, 2)
  })
}
