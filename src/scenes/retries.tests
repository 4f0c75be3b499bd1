// Writes that are sent again under the same key, after a failure, a delay or a change of role.
import json
import tasks
import server/scenarios { Reply, TestClient, power_loss, start, wait }
import ../entries { rect }
import ../main { with_server }
import ../state { Role }
import ./helpers {
  Job, conflict_in, hire, png, reject, role_json, sign_off, sign_up, square, start_afternoon,
  start_alone, start_job, today, upload, wall_json, whole_wall, with_key, work_on,
}

with scenarios

fn upload_once(job: Job, wall: Str, i: Int) -> Reply {
  phone = with_key(job.crew, "key-{i}")
  upload(phone, wall, "wiring", whole_wall, today(9), text: "{i}")
}

// Starts another site and then makes each kind of write to this one, each under a key of its own.
fn write_with_keys(job: Job, wall: Str, spare_wall: Str) -> List<Reply> {
  var replies: List<Reply> = [
    with_key(job.manager, "site").post("/sites", `{"name":"14 Elm St"}`),
    upload_once(job, wall, 0),
    sign_off(with_key(job.inspector, "signoff"), wall, square, 1, ["wiring"]),
    reject(with_key(job.inspector, "rejection"), wall, 1),
  ]

  drawing = wall_json("hall", `[{"name":"pipes"}]`, rect(0, 0, 1, 1))
  writes: List<(Str, Text, Text)> = [
    ("POST", "{job.path}/walls", drawing),
    ("PATCH", wall, `{"name":"Attic"}`),
    ("DELETE", spare_wall, ""),
    ("PUT", "{job.path}/people/elm-crew", role_json("manager")),
    ("DELETE", "{job.path}/people/elm-owner", ""),
    ("POST", "{wall}/covers", work_on(whole_wall, `"waiver":"Rain"`)),
    ("POST", "{wall}/reopenings", work_on(whole_wall)),
    ("POST", "{wall}/reworks", work_on(whole_wall)),
  ]
  for i, (method, path, body) in writes {
    replies.push(with_key(job.manager, "write-{i}").call(method, path, body))
  }

  replies
}

fn rework_and_photograph(job: Job, wall: Str) -> List<Reply> {
  [
    with_key(job.crew, "rework").post("{wall}/reworks", work_on(whole_wall)),
    upload(with_key(job.crew, "picture"), wall, "plumbing", whole_wall, today(9)),
  ]
}

fn successes(replies: [Reply]) -> List<Text> {
  expect replies.all(reply => reply.status() < 300)
  replies.map(reply => "{reply.status()} {reply.body}")
}

// This runs many times, with a crash, a power loss, a full disk or a failed sync at each write in
// turn.
test "whatever fails, an accepted picture is kept, and a retry doesn't save it twice" {
  set_time_limit(120s)
  with_server(() => {
    job = start_job()
    wall = job.add_wall()
    replies = simulate(() => tasks.map_index(2, i => upload_once(job, wall, i)))
    for i, reply in replies {
      if reply.end is :status(201) {
        expect job.owner.get(reply.text_at("download")).bytes() == png("{i}")
      }
    }

    for i in 0..2 {
      expect job.owner.get(upload_once(job, wall, i).text_at("download")).bytes() == png("{i}")
    }

    expect job.owner.get("{wall}/history").int_at("entries.size") == 2
  })
}

test "whatever fails, an accepted rework is kept, and a retry doesn't save it twice" {
  set_time_limit(120s)
  with_server(() => {
    job = start_job()
    wall = job.add_wall()
    patch = rect(5, 5, 1, 1)
    _ = upload(job.crew, wall, "plumbing", whole_wall)
    crew = with_key(job.crew, "rework")
    reply = simulate(() => crew.post("{wall}/reworks", work_on(patch)))
    power_loss()
    start([])
    if reply.end is :status(201) {
      expect job.inspector.get("{wall}/survey").json_at("layers.1.missing") == json.encode([patch])
    }

    expect crew.post("{wall}/reworks", work_on(patch)).int_at("number") == 2
    expect job.owner.get("{wall}/history").int_at("entries.size") == 2
  })
}

test "an upload that's retried after a weekend offline doesn't outlive a rework" {
  with_server(() => {
    job = start_job()
    (wall, patch) = (job.add_wall(), rect(5, 5, 1, 1))
    phone = with_key(job.crew, "friday")
    _ = upload(phone, wall, "plumbing", whole_wall, today(9))  // The phone never sees this reply.
    _ = job.manager.post("{wall}/reworks", work_on(patch))
    wait(3 * 24h)

    retry = upload(phone, wall, "plumbing", whole_wall, today(9))
    expect job.inspector.get("{wall}/survey").json_at("layers.1.missing") == json.encode([patch])
    expect retry.int_at("number") == 1
  })
}

test "for 30 days, a retry of any write gets its first reply and changes nothing" {
  delay = each(1m, 25h, 30 * 24h - 1h)
  with_server(() => {
    job = start_job()
    (wall, spare_wall) = (job.add_wall(), job.add_wall())
    first = successes(write_with_keys(job, wall, spare_wall))
    _ = job.manager.put("{job.path}/people/elm-crew", role_json("crew"))
    _ = job.manager.put("{job.path}/people/elm-owner", role_json("owner"))
    _ = job.manager.patch(wall, `{"name":"Pantry"}`)

    lists = [
      "/sites",
      "{job.path}/people",
      "{job.path}/walls",
      "{wall}/history",
      "{wall}/corrections",
    ]
    before = lists.map<Text>(list => job.manager.get(list).body)
    wait(delay)
    start([])
    retried = successes(write_with_keys(job, wall, spare_wall))
    expect retried == first
    expect lists.map<Text>(list => job.manager.get(list).body) == before
  })
}

test "someone who has been removed doesn't get a write's reply by retrying it" {
  with_server(() => {
    job = start_job()
    reworks = "{job.add_wall()}/reworks"
    crew = with_key(job.crew, "rework")
    expect crew.post(reworks, work_on(whole_wall)).status() == 201
    _ = job.manager.delete("{job.path}/people/elm-crew")
    expect crew.post(reworks, work_on(whole_wall)).text_at("error") == "already_done"
  })
}

test "a stranger can't spoil someone's retries by adding and removing them" {
  leaves = each(false, true)
  with_server(() => {
    (job, other) = (start_job(), start_alone("oak"))
    wall = job.add_kitchen(is_inspected: true)
    first = rework_and_photograph(job, wall)
    expect first.all(reply => reply.status() == 201)

    person = "{other.path}/people/elm-crew"
    expect other.manager.put(person, role_json("crew")).status() == 200
    expect (if leaves { job.crew } else { other.manager }).delete(person).status() == 204
    for is_restarted in [false, true] {
      if is_restarted { start([]) }
      for i, retry in rework_and_photograph(job, wall) {
        expect retry.status() == 201 and retry.body == first[i].body
      }
    }

    expect job.manager.delete("{job.path}/people/elm-crew").status() == 204
    retries = rework_and_photograph(job, wall)
    expect retries.map<Text>(retry => retry.text_at("error")) == ["already_done", "not_found"]
    expect not retries.any(retry => retry.contains("plumbing"))
    expect retries[0].status() == 409 and retries[0].header("x-already-done") == "1"
    expect job.owner.get("{wall}/survey").int_at("last_entry") == 2
  })
}

// One of those who write in `write_with_keys`.
type Writer = Int where 0 <= it < 3

fn writers_of(job: Job) -> List<TestClient> { [job.manager, job.crew, job.inspector] }

type Elsewhere = given_role(Role) | removed | leaves | adds_wall | restart
type DoingsElsewhere = List<(Writer, Elsewhere)> where it.size <= 8

test "nothing that's done on one site changes a retry on another" (doings: DoingsElsewhere) {
  set_time_limit(120s)
  with_server(() => {
    (job, other) = (start_job(), start_alone("oak"))
    for writer in writers_of(job) {
      expect other.manager.put("{other.path}/people/{writer.name}", role_json("manager")).status()
        == 200
    }

    (wall, spare_wall) = (job.add_wall(), job.add_wall())
    first = successes(write_with_keys(job, wall, spare_wall))
    for i, (index, doing) in doings {
      writer = with_key(writers_of(job)[index], "elsewhere-{i}")
      person = "{other.path}/people/{writer.name}"
      match doing {
        :given_role(role) => _ = other.manager.put(person, role_json(role.name))
        :removed => _ = other.manager.delete(person)
        :leaves => _ = writer.delete(person)
        :adds_wall => _ = Job { ..other, crew: writer }.post_wall(`[{"name":"gas"}]`)
        :restart => start([])
      }

      expect successes(write_with_keys(job, wall, spare_wall)) == first
    }
  })
}

test "on a site that someone has left, no write's retry gets its reply or saves anything" {
  leaves = each(false, true)
  with_server(() => {
    job = start_job()
    (wall, spare_wall) = (job.add_wall(), job.add_wall())
    first = successes(write_with_keys(job, wall, spare_wall))
    boss = hire(job.manager, job.path, "elm", "manager")
    for writer in writers_of(job) {
      person = "{job.path}/people/{writer.name}"
      expect (if leaves { writer } else { boss }).delete(person).status() == 204
    }

    lists = ["{job.path}/people", "{job.path}/walls", "{wall}/history", "{wall}/corrections"]
    before = lists.map<Text>(list => boss.get(list).body)
    retries = write_with_keys(job, wall, spare_wall)
    expect successes(retries[..1]) == first[..1]  // That one started another site.
    expect retries[1].status() == 404             // An upload checks its role before its key.
    for retry in retries[2..] { expect conflict_in(retry) == "already_done" }
    expect lists.map<Text>(list => boss.get(list).body) == before
  })
}

test "someone who has left a site can retry leaving it, but not starting it" {
  with_server(() => {
    ann = sign_up("ann")
    elm = `{"name":"12 Elm St"}`
    site = "/sites/{with_key(ann, "start").post("/sites", elm).text_at("id")}"
    _ = hire(ann, site, "bo", "manager")
    for _ in 0..2 {
      expect with_key(ann, "leave").delete("{site}/people/Ann").status() == 204
    }

    expect conflict_in(with_key(ann, "start").post("/sites", elm)) == "already_done"
    expect ann.get("/sites").int_at("sites.size") == 0
  })
}

test "a retry that races its first try, and a removal from another site, gets the same reply" {
  with_server(() => {
    (ann, other) = (sign_up("ann"), start_alone("oak"))
    person = "{other.path}/people/ann"
    expect other.manager.put(person, role_json("crew")).status() == 200
    replies = simulate(only: [], () => tasks.map_index(3, i => if i < 2 {
      with_key(ann, "start").post("/sites", `{"name":"12 Elm St"}`)
    } else {
      other.manager.delete(person)
    }))

    expect replies.map(reply => reply.status()) == [201, 201, 204]
    expect replies[0].body == replies[1].body and ann.get("/sites").int_at("sites.size") == 1
  })
}

test "someone who is added back gets their first replies again" {
  with_server(() => {
    job = start_job()
    (wall, person) = (job.add_kitchen(is_inspected: true), "{job.path}/people/elm-crew")
    first = successes(rework_and_photograph(job, wall))
    expect job.manager.delete(person).status() == 204
    expect job.manager.put(person, role_json("crew")).status() == 200
    expect successes(rework_and_photograph(job, wall)) == first
    expect job.owner.get("{wall}/survey").int_at("last_entry") == 2
  })
}

test "an upload's retry needs the role to upload, and a rework's only a place on the site" {
  with_server(() => {
    (job, wall) = start_afternoon()
    person = "{job.path}/people/elm-crew"
    first = rework_and_photograph(job, wall)

    expect job.manager.put(person, role_json("inspector")).status() == 200
    retries = rework_and_photograph(job, wall)
    expect retries[0].status() == 201 and retries[0].body == first[0].body
    expect retries[1].status() == 403 and retries[1].text_at("error") == "not_allowed"

    expect job.manager.put(person, role_json("crew")).status() == 200
    expect successes(rework_and_photograph(job, wall)) == successes(first)
    expect job.owner.get("{wall}/survey").int_at("last_entry") == 2
  })
}
