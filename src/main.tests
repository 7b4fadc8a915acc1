// These tests run the real server on a simulated network, disk and clock.
import server/scenarios { TestClient, anonymous, as_user, kill, start }

with scenarios

fn with_server(scenario: fn()) { scenarios.run(main, scenario) }

fn sign_up(name: Str) -> TestClient {
  as_user(name).with_login(anonymous().post("/join", "name={name}&password={name}+password", :form))
}

test "a floor is created once for each idempotency key, even across a crash" {
  with_server(() => {
    ann = sign_up("ann").with_header("idempotency-key", "k")
    first = ann.post("/floors", `{"name":"Hall"}`)
    expect first.status() == 201
    kill()
    start([])
    expect ann.post("/floors", `{"name":"Hall"}`).text_at("id") == first.text_at("id")
    expect anonymous().post("/floors", `{"name":"Hall"}`).status() == 401
  })
}
