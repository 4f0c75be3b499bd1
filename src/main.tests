// These tests run the real server on a simulated network, disk and clock.
import server/scenarios { TestClient, anonymous, as_user }

fn with_server(scenario: fn()) { scenarios.run(main, scenario) }

fn sign_up(name: Str) -> TestClient {
  as_user(name).with_login(anonymous().post("/join", "name={name}&password={name}+password", :form))
}

test "anyone who has joined can start a site" with scenarios {
  with_server(() => {
    ann = sign_up("ann")
    expect ann.post("/sites", `{"name":"12 Elm St"}`).text_at("name") == "12 Elm St"
    expect ann.post("/sites", `{"name":" "}`).status() == 400
    expect anonymous().post("/sites", `{"name":"12 Elm St"}`).status() == 401
  })
}
