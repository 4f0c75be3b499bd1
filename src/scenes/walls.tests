// Adding, listing and removing walls.
import json
import server/scenarios
import ../main { with_server }
import ./helpers { start_job, upload, whole_wall }

with scenarios

fn numbered_layers(count: Size) -> Text {
  "[{List.filled_by(count, i => json.object().put("name", "{i}").finish()).join(",")}]"
}

test "a wall has a size and layers" {
  with_server(() => {
    job = start_job()
    wall = job.owner.get(job.add_wall())
    expect wall.int_at("width") == 4_000
    expect wall.json_at("layers.1") == `{"name":"plumbing","required":true,"inspected":false}`

    for layers in ["[]", `[{"name":"a"},{"name":"a"}]`, `[{"name":""}]`] {
      expect job.post_wall(layers).status() == 400
    }

    second = job.add_wall()
    next = job.owner.get("{job.path}/walls?limit=1").text_at("next")
    expect second.ends_with(job.owner.get("{job.path}/walls?from={next}").text_at("walls.0.id"))
  })
}

test "a wall has 1 to 12 layers, with different names" {
  with_server(() => {
    job = start_job()
    expect job.post_wall(numbered_layers(12)).status() == 201

    unfit: List<Text> = [numbered_layers(13), "[]", `[{"name":"a"},{"name":"a"}]`]
    for layers in unfit {
      reply = job.post_wall(layers)
      expect reply.status() == 400 and reply.text_at("error") == "bad_request"
      expect reply.text_at("field") == "layers"
      expect reply.text_at("message") == "layers: must be 1 to 12, with different names"
    }
  })
}

test "a new layer's null flag counts as left out" {
  with_server(() => {
    job = start_job()
    for inspected in ["null", "true"] {
      made = job.post_wall(`[{"name":"plumbing","required":null,"inspected":` + inspected + "}]")
      expect made.status() == 201 and made.json_at("layers.0.required") == "true"
      expect made.json_at("layers.0.inspected") == inspected.replace("null", "false")
    }

    unfit = [`[{"name":"plumbing","required":false,"inspected":true}]`, `[{"name":null}]`]
    for layers in unfit { expect job.post_wall(layers).status() == 400 }
    expect job.post_wall(unfit[0]).text_at("message")
      == "layers[0]: must be required if it's inspected"
  })
}

test "a manager can remove a wall until it has a history" {
  with_server(() => {
    job = start_job()
    (mistaken, used) = (job.add_wall(), job.add_wall())
    _ = upload(job.crew, used, "wiring", whole_wall)
    expect job.manager.delete(used).text_at("error") == "has_history"
    expect job.inspector.delete(mistaken).status() == 403
    expect job.crew.delete(mistaken).status() == 403 and job.crew.delete(used).status() == 403
    gaps = job.inspector.get("{job.path}/gaps")
    expect mistaken.ends_with(gaps.text_at("walls.0.id"))
    expect gaps.text_at("walls.0.status") == "not_ready"

    expect job.manager.delete(mistaken).status() == 204
    expect job.crew.get(mistaken).status() == 404
  })
}
