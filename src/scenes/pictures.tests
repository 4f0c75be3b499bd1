// Uploading pictures, finding those of a spot, and downloading them.
import json
import server/scenarios
import ../entries { rect }
import ../main { with_server }
import ./helpers {
  png, query_for, role_json, sign_up, start_afternoon, start_job, today, upload, upload_with,
  whole_wall, work_on,
}

with scenarios

test "a picture is downloaded as it was uploaded" {
  with_server(() => {
    job = start_job()
    picture = upload(job.crew, job.add_wall(), "wiring", whole_wall, text: "wires")
    file = job.owner.get(picture.text_at("download"))
    expect file.bytes() == png("wires") and file.header("content-type") == "image/png"
    expect sign_up("stranger").get(picture.text_at("download")).status() == 404
  })
}

test "a picture's type goes by its bytes, and a spot lists who sent it and its note" {
  with_server(() => {
    (job, wall) = start_afternoon()
    jpeg = concat([[0xFF, 0xD8, 0xFF, 0xE0], "hot".bytes])
    webp = concat(["RIFF".bytes, [12, 0, 0, 0], "WEBPVP8 cold".bytes])
    path = "{wall}/pictures?layer=plumbing&{query_for(whole_wall)}&taken_at={today(8)}"
    expect job.crew.call_with_bytes("POST", "{path}&note=Hot+feed", jpeg).status() == 201
    mislabeling = job.crew.with_header("content-type", "image/png")
    expect mislabeling.call_with_bytes("POST", path, webp).status() == 201

    for (number, kind, bytes) in [(1, "jpeg", jpeg), (2, "webp", webp)] {
      file = job.owner.get("{wall}/pictures/{number}")
      expect file.bytes() == bytes and file.header("content-type") == "image/{kind}"
      expect file.header("content-disposition").contains("filename=\"picture-{number}.{kind}\"")
    }

    spot = job.owner.get("{wall}/behind?x=0&y=0")
    expect spot.int_at("layers.0.pictures.size") == 2
    for i, number in [2, 1] {
      expect spot.text_at("layers.0.pictures.{i}.download") == "{wall}/pictures/{number}"
      expect spot.json_at("layers.0.pictures.{i}.area") == json.encode(whole_wall)
      expect spot.text_at("layers.0.pictures.{i}.by") == "elm-crew"
    }

    expect not spot.json_at("layers.0.pictures.0").contains(`"note"`)
    expect spot.text_at("layers.0.pictures.1.note") == "Hot feed"
  })
}

test "an upload has to be a picture of a layer of the wall, from the past" {
  with_server(() => {
    job = start_job()
    wall = job.add_wall()
    path = "{wall}/pictures?layer=wiring&{query_for(whole_wall)}&taken_at={today(9)}"
    expect job.crew.call_with_bytes("POST", path, "<svg>not a photo</svg>").status() == 415
    expect job.crew.call_with_bytes("POST", path, []).status() == 415
    expect upload(job.inspector, wall, "wiring", whole_wall).status() == 403
    expect upload(job.crew, wall, "gas", whole_wall).text_at("field") == "layer"
    expect upload(job.crew, wall, "wiring", rect(0, 1, 1, 2_500)).text_at("error") == "off_the_wall"
    expect upload(job.crew, wall, "wiring", whole_wall, Clock.now() + 6m).text_at("field")
      == "taken_at"
    expect job.crew.get("{wall}/history").int_at("entries.size") == 0
  })
}

test "a slip in the query doesn't make an outdated picture current" {
  with_server(() => {
    job = start_job()
    wall = job.add_wall()
    (morning, patch) = (Clock.now(), rect(5, 5, 10, 10))
    _ = upload(job.crew, wall, "plumbing", whole_wall)
    _ = job.crew.post("{wall}/reworks", work_on(patch))

    slips = [
      ("&takenAt={morning}", "takenAt"),
      ("&amp;taken_at={morning}", "amp;taken_at"),
      ("&taken_at=", "taken_at"),
      ("&taken_at", "taken_at"),
      ("&taken_at={morning}&taken_at=", "taken_at"),
    ]
    for (slip, field) in slips {
      reply = upload_with(job.crew, wall, "plumbing", whole_wall, slip)
      expect reply.status() == 400 and reply.text_at("field") == field
    }

    fair = "&taken%5Fat={morning}&note=&"
    expect upload_with(job.crew, wall, "plumbing", whole_wall, fair).int_at("number") == 3
    expect job.inspector.get("{wall}/survey").json_at("layers.1.missing") == json.encode([patch])

    // Without its x, this would be about the start of the wall, which is ready.
    misplaced = job.inspector.get("{wall}/survey?X=5&width=5&beneath=wiring")
    expect misplaced.text_at("error") == "unknown_name"
  })
}

type Interruption = demotion | dismissal | removal | cover

test "an upload needs its role and its wall until it ends, and a cover doesn't stop it" {
  interruption = each(Interruption.all)
  with_server(() => {
    job = start_job()
    (wall, person) = (job.add_wall(), "{job.path}/people/elm-crew")
    (picture, other) = job.upload_slowly(wall, whole_wall, () => match interruption {
      :demotion => job.manager.put(person, role_json("inspector"))
      :dismissal => job.manager.delete(person)
      :removal => job.manager.delete(wall)
      :cover => job.manager.post("{wall}/covers", work_on(whole_wall, `"waiver":"Rain"`))
    })

    expect (picture.status(), other.status()) == match interruption {
      :demotion => (403, 200)
      :dismissal | :removal => (404, 204)
      :cover => (201, 201)  // The picture was taken before the cover went up.
    }
  })
}

test "the owner downloads what's behind a spot, from front to back" {
  with_server(() => {
    job = start_job()
    wall = job.add_wall()
    patch = rect(100, 100, 100, 100)
    for layer in ["wiring", "insulation", "plumbing"] {
      _ = upload(job.crew, wall, layer, whole_wall, text: layer)
    }

    _ = job.crew.post("{wall}/reworks", work_on(patch, `"layers":["wiring"]`))
    _ = upload(job.crew, wall, "wiring", patch, text: "new wiring")
    expect job.crew.post("{wall}/covers", work_on(whole_wall)).status() == 201

    inside = job.owner.get("{wall}/behind?x=199&y=100")
    expected = [
      ("0.pictures.0", "insulation", true),
      ("1.pictures.0", "new wiring", true),
      ("1.pictures.1", "wiring", false),
      ("2.pictures.0", "plumbing", true),
    ]
    for (at, text, is_current) in expected {
      expect job.owner.get(inside.text_at("layers.{at}.download")).bytes() == png(text)
      expect inside.json_at("layers.{at}.current") == "{is_current}"
    }

    expect inside.json_at("layers.3") == `{"name":"framing","pictures":[]}`

    outside = job.owner.get("{wall}/behind?x=200&y=100")
    expect outside.int_at("layers.1.pictures.size") == 1
      and outside.json_at("layers.1.pictures.0.current") == "true"
    expect job.owner.get("{wall}/behind?x=4000&y=0").text_at("error") == "off_the_wall"
  })
}
