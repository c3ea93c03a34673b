// These tests run the real server on a simulated network, disk and clock. Each begins on Monday
// 2027-03-01, just after 09:00 UTC.
import server/scenarios { TestClient, anonymous, as_user, kill, start }

with scenarios

fn with_server(scene: fn()) { scenarios.run(main, scene) }

fn enter(path: Str, name: Str) -> TestClient {
  as_user(name).with_login(anonymous().post(path, "name={name}&password={name}+password", :form))
}

fn sign_up(name: Str) -> TestClient { enter("/join", name) }
fn log_in(name: Str) -> TestClient { enter("/login", name) }

test "an account survives a crash" {
  with_server(() => {
    _ = sign_up("ann")
    kill()
    start([])
    expect log_in("ann").get("/me").text_at("name") == "ann"
    expect anonymous().get("/me").status() == 401
  })
}
