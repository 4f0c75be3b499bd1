// What holds of every request's body.
import json { Json }
import server/scenarios
import ../geometry { Rect }
import ../main { with_server }
import ./helpers { Job, square, start_job, upload, whole_wall }

with scenarios

// All the fields of one object in a request's body, with values that work. `around` is the rest of
// the body, with a $ for those fields.
data Fields { method: Text, route: Text, around: Text = `{$}`, values: List<(Text, Text)> }

fn every_body() -> List<Fields> {
  area = ("area", json.encode(square))
  note = ("note", `"Tidy"`)
  name = ("name", `"Hall"`)
  layers = ("layers", `["plumbing"]`)
  layer: List<(Text, Text)> = [("name", `"plumbing"`), ("required", "true"), ("inspected", "true")]
  drawn = ("layers", `[{"name":"plumbing"}]`)
  [
    Fields { method: "POST", route: "/sites", values: [name] },
    Fields { method: "PUT", route: "SITE/people/elm-owner", values: [("role", `"owner"`)] },
    Fields {
      method: "POST",
      route: "SITE/walls",
      values: [name, ("width", "4"), ("height", "3"), drawn],
    },
    Fields {
      method: "POST",
      route: "SITE/walls",
      around: `{"name":"Hall","width":4,"height":3,"layers":[{$}]}`,
      values: layer,
    },
    Fields { method: "PATCH", route: "WALL", values: [name, drawn] },
    Fields { method: "PATCH", route: "WALL", around: `{"layers":[{$}]}`, values: layer },
    Fields {
      method: "POST",
      route: "WALL/covers",
      values: [area, ("beneath", `"wiring"`), ("waiver", `"Rain"`), note],
    },
    Fields {
      method: "POST",
      route: "WALL/reopenings",
      values: [area, ("down_to", `"wiring"`), note],
    },
    Fields { method: "POST", route: "WALL/reworks", values: [area, layers, note] },
    Fields {
      method: "POST",
      route: "WALL/rejections",
      values: [("picture", "1"), ("reason", `"Dark"`), area],
    },
    Fields { method: "POST", route: "WALL/signoffs", values: [area, layers, ("seen", "1"), note] },
  ]
}

// What a reply says, apart from its ids, its times and the words of an error.
data Gist is Json { name: Text?, layers: json.Tree?, area: Rect?, waiver: Text?, note: Text? }

// Sends the fields to a new wall that has a picture, with `more` in place of the one that's named.
fn Fields.send(self, job: Job, without: Str, more: [Text]) -> (Int, Gist) {
  wall = job.add_wall()
  _ = upload(job.crew, wall, "plumbing", whole_wall)
  others = @values.filter(it => it.0 != without).map<Text>(it => "\"{it.0}\":{it.1}")
  client = if @route.ends_with("signoffs") { job.inspector } else { job.manager }
  path = @route.replace("SITE", job.path).replace("WALL", wall)
  reply = client.call(@method, path, @around.replace("$", (others + more).join(",")))
  (reply.status(), json.decode<Gist>(reply.body))
}

// A null `at` is refused, and has a test of its own.
test "in every body, a null is the same as a field that's left out" {
  set_time_limit(120s)
  with_server(() => {
    job = start_job()
    for fields in every_body() {
      expect fields.send(job, "", []).0 < 300
      for (name, _) in fields.values {
        expect fields.send(job, name, ["\"{name}\":null"]) == fields.send(job, name, [])
      }
    }
  })
}
