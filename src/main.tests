// These tests run the real server on a simulated network, disk and clock. Each begins on Monday
// 2027-03-01, just after 09:00 UTC.
import server/scenarios { TestClient, anonymous, as_user, kill, start }

with scenarios

fn with_server(scene: fn()) { scenarios.run(main, scene) }

fn enter(path: Str, name: Str) -> TestClient {
  as_user(name).with_login(anonymous().post(path, "name={name}&password={name}+password", :form))
}

fn sign_up(name: Str) -> TestClient { enter("/join", name) }
fn log_in(name: Str) -> TestClient { enter("/login", name) }

test "an account survives a crash" {
  with_server(() => {
    _ = sign_up("ann")
    kill()
    start([])
    expect log_in("ann").get("/me").text_at("name") == "ann"
    expect anonymous().get("/me").status() == 401
  })
}

test "a profile keeps what a change leaves out, and refuses bad values" {
  with_server(() => {
    ann = sign_up("ann")
    expect ann.patch("/me", `{"hours":{"zone":"Asia/Tokyo"},"topics":["wasm"]}`).status() == 200
    for bad in [
      `{"open_limit":-1}`,
      `{"topics":["Two Words"]}`,
      `{"hours":{"zone":"Mars/Olympus"}}`,
      `{"hours":{"shifts":[]}}`,
      `{"name":"bo"}`,
    ] {
      expect ann.patch("/me", bad).status() == 400
    }

    me = ann.get("/me")
    expect me.text_at("hours.zone") == "Asia/Tokyo" and me.int_at("hours.shifts.0.days.size") == 5
    expect me.int_at("open_limit") == 3 and me.text_at("topics.0") == "wasm"
  })
}
