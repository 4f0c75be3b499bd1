// Joining, join codes and logging in.
import json
import server/scenarios { Reply, anonymous, as_user, start }
import ../main { with_server, with_settings, with_stopped_server }

with scenarios

// `more` is any other fields, as JSON that starts with a comma.
fn send_login(route: Str, name: Str, more: Str = "") -> Reply {
  anonymous().post(route, "\{\"name\":\"{name}\",\"password\":\"{name} password\"{more}}")
}

test "logging out ends only the token that it's sent with" {
  with_server(() => {
    first = as_user("ann").with_login(send_login("/join", "ann"))
    second = as_user("ann").with_login(send_login("/login", "ann"))
    expect second.post("/logout", "").status() == 204
    expect second.get("/sites").status() == 401 and first.get("/sites").status() == 200
  })
}

test "the health check needs no token" {
  with_server(() => { expect anonymous().get("/healthz").status() == 200 })
}

test "an email address can't be a name, since nothing here can confirm it" {
  with_server(() => {
    form = "name=ida@city.gov&password=a+long+password"
    reply = anonymous().post("/join", form, :form)
    expect reply.status() == 400 and reply.text_at("error") == "bad_name"
    expect anonymous().post("/login", form, :form).status() == 401
  })
}

test "once there's a join code, joining needs it and logging in doesn't" {
  with_server(() => {
    expect send_login("/join", "ann", `,"code":"not needed yet"`).status() == 200
    start(["JOIN_CODE=elm-street-42"])

    wrong = [`"elm"`, `""`, `"ELM-STREET-42"`, `"elm-street-42 "`, `"\u0000"`, "null", "42", "[]"]
    for more in wrong.map<Text>(code => `,"code":` + code) + [""] {
      // A name that's taken or unfit gets the same answer.
      for name in ["dee", "ann", "dee@acme.com"] {
        reply = send_login("/join", name, more)
        expect reply.status() == 403 and reply.text_at("error") == "bad_code"
      }
    }

    expect send_login("/login", "dee").status() == 401
    expect send_login("/join", "dee", `,"code":"elm-street-42"`).status() == 200
    form = "name=eve&password=a+long+password&code=elm-street-42"
    expect anonymous().post("/join", form, :form).status() == 200
    for name in ["ann", "dee"] { expect send_login("/login", name).status() == 200 }
  })
}

test "a blank join code stops the server from starting" {
  setting = each("JOIN_CODE=", "JOIN_CODE=' '", "JOIN_CODE='{" ".repeat(12)}'")
  with_stopped_server(() => {
    ended = scenarios.run_command(setting)
    expect ended.exit_code == 2 and ended.stderr.contains("JOIN_CODE: can't be blank")
    expect ended.stderr.contains("12 bytes")
  })
}

test "a join code that's short enough to guess stops the server from starting" {
  code = each("0999", "elm-street-")
  with_stopped_server(() => {
    ended = scenarios.run_command("JOIN_CODE={code}")
    expect ended.exit_code == 2
      and ended.stderr.contains("JOIN_CODE")
      and ended.stderr.contains("12 bytes")
  })
}

test "a join code of 12 bytes is enough, however few characters it has" {
  code = each("elm-street-4", "éééééé")
  with_settings(["JOIN_CODE={code}"], () => {
    expect send_login("/join", "ann").status() == 403
    expect send_login("/join", "ann", `,"code":` + json.quote(code)).status() == 200
  })
}
