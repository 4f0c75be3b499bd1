// A wall's survey and a site's gaps.
import json
import server/scenarios
import ../entries { rect }
import ../main { with_server }
import ./helpers { start_job, upload, whole_wall, work_on }

with scenarios

test "an inspector gets the rectangles that lack a picture" {
  with_server(() => {
    job = start_job()
    wall = job.add_wall()
    _ = upload(job.crew, wall, "plumbing", whole_wall)
    _ = upload(job.crew, wall, "wiring", rect(0, 0, 3_000, 2_500))

    survey = job.inspector.get("{wall}/survey")
    expect survey.json_at("ready_to_cover") == "false"
    expect survey.json_at("layers.2.missing") == json.encode([rect(3_000, 0, 1_000, 2_500)])
    expect survey.int_at("layers.2.documented_mm2") == 7_500_000
    expect survey.int_at("layers.2.missing_mm2") == 2_500_000

    for (query, is_ready) in [("width=3000", true), ("width=3001", false), ("x=2999", false)] {
      part = job.inspector.get("{wall}/survey?beneath=insulation&{query}")
      expect part.json_at("ready_to_cover") == "{is_ready}" and part.int_at("layers.size") == 3
    }

    expect job.inspector.get("{wall}/survey?x=4000").text_at("error") == "off_the_wall"
  })
}

test "a site's gaps include those that were covered under a waiver" {
  with_server(() => {
    job = start_job()
    (done, rushed) = (job.add_wall(), job.add_wall())
    for layer in ["plumbing", "wiring", "insulation"] {
      for wall in [done, rushed] { _ = upload(job.crew, wall, layer, whole_wall) }
    }

    _ = job.crew.post("{rushed}/reworks", work_on(rect(0, 0, 200, 100), `"layers":["wiring"]`))
    _ = job.manager.post("{rushed}/covers", work_on(rect(0, 0, 50, 2_500), `"waiver":"Rain"`))

    gaps = job.inspector.get("{job.path}/gaps")
    expect gaps.text_at("walls.0.status") == "ready"
      and gaps.text_at("walls.1.status") == "not_ready"
    expect gaps.int_at("walls.1.gaps.size") == 1
      and gaps.text_at("walls.1.gaps.0.layer") == "wiring"
    expect gaps.json_at("walls.1.gaps.0.missing") == json.encode([rect(0, 0, 200, 100)])
    expect gaps.json_at("walls.1.gaps.0.missing_under_cover") == json.encode([rect(0, 0, 50, 100)])
  })
}
