// Starting a site, and choosing its people.
import json
import tasks
import server/scenarios { anonymous, as_user }
import ../main { with_old_join, with_server }
import ./helpers { Job, hire, role_json, sign_up, start_alone, start_job }

with scenarios

test "anyone who has joined can start a site" {
  with_server(() => {
    ann = sign_up("ann")
    expect ann.post("/sites", `{"name":"12 Elm St"}`).text_at("name") == "12 Elm St"
    expect ann.post("/sites", `{"name":" "}`).status() == 400
    expect anonymous().post("/sites", `{"name":"12 Elm St"}`).status() == 401
    expect ann.get("/sites").text_at("sites.0.role") == "manager"
  })
}

test "a manager chooses a site's people, and anyone may leave" {
  with_server(() => {
    job = start_job()
    people = "{job.path}/people"
    expect job.owner.get(people).int_at("people.size") == 4
    expect sign_up("stranger").get(people).status() == 404
    expect job.manager.put("{people}/nobody", role_json("crew")).status() == 404
    expect job.crew.put("{people}/elm-crew", role_json("manager")).status() == 403
    expect job.crew.delete("{people}/elm-owner").status() == 403

    expect job.crew.delete("{people}/elm-crew").status() == 204
    expect job.manager.delete("{people}/elm-inspector").status() == 204
    expect job.inspector.get(people).status() == 404
    expect job.inspector.get("/sites").int_at("sites.size") == 0
  })
}

const name_parts = ["bo", "É", "ß", "İ", "@", ".", " ", "/", "\\", "%2F", "+", "?", "#", "'"]

type NamePart = Int where 0 <= it < name_parts.size
type DrawnName = List<NamePart> where 1 <= it.size <= 4
type DrawnNames = List<DrawnName> where it.size <= 12

test "whoever gets to join can be added to a site, demoted and removed" (drawn: DrawnNames) {
  // Each part is also tried in the middle of a name, where the most is allowed.
  names = name_parts.map<Text>(part => "cy{part}cy")
    + drawn.map<Text>(parts => parts.map(i => name_parts[i]).join(""))

  with_server(() => {
    Job { path, manager, .. } = start_alone("elm")
    for name in names {
      login = json.object().put("name", name).put("password", "a long password").finish()
      joined = anonymous().post("/join", login)
      if joined.status() != 200 {
        expect joined.text_at("error") is "bad_name" | "taken"
        continue
      }

      member = as_user(name).with_login(joined)
      person = "{path}/people/{name.percent_encode()}"
      for role in ["manager", "owner"] {
        expect manager.put(person, role_json(role)).status() == 200
        expect member.get("/sites").text_at("sites.0.role") == role
      }

      expect manager.delete(person).status() == 204
      expect member.get("{path}/people").status() == 404
    }
  })
}

test "a manager who is named by an address can be demoted, and removed or leave" {
  leaves = each(false, true)
  with_old_join(() => {
    form = "name=Bo@acme.com&password=a+long+password"
    bo = as_user("bo").with_login(anonymous().post("/old-join", form, :form))
    site = "/sites/{bo.post("/sites", `{"name":"12 Elm St"}`).text_at("id")}"
    ann = hire(bo, site, "ann", "manager")
    person = "{site}/people/bo@acme.com"

    expect ann.put(person, role_json("owner")).status() == 200
    expect bo.get("/sites").text_at("sites.0.role") == "owner"
    expect (if leaves { bo } else { ann }).delete(person).status() == 204
    expect bo.get("{site}/people").status() == 404

    // The address may not be theirs, so it doesn't get them onto a site.
    expect ann.put(person, role_json("owner")).status() == 404
  })
}

test "when two managers step down at once, one has to stay" {
  with_server(() => {
    job = start_job()
    managers = [job.manager, hire(job.manager, job.path, "elm", "manager")]
    statuses = simulate(only: [], () => tasks.map_index(2, i => {
      managers[i].put("{job.path}/people/{managers[i].name}", role_json("owner")).status()
    }))

    expect statuses.has(200) and statuses.has(409)
  })
}
