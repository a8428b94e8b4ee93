// These tests run the real server on a simulated network, disk and clock.
import server/scenarios { TestClient, anonymous, as_user, kill, start }

with scenarios

const manager_settings: List<Text> = ["MANAGER_NAME=boss", "MANAGER_PASSWORD=boss password"]

fn with_server(scene: fn()) { scenarios.run(main, settings: manager_settings, scene) }

fn sign_up(name: Str) -> TestClient {
  as_user(name).with_login(anonymous().post("/join", "name={name}&password={name}+password", :form))
}

fn log_in(name: Str) -> TestClient {
  as_user(name)
    .with_login(anonymous().post("/login", "name={name}&password={name}+password", :form))
}

test "only a manager adds a branch, and it survives a crash" {
  with_server(() => {
    (boss, ann) = (log_in("boss"), sign_up("ann"))
    expect ann.put("/branches/north", `{"name":"North"}`).status() == 403
    expect boss.put("/branches/north", `{"name":"North"}`).status() == 200
    expect boss.put("/branches/no%20spaces", `{"name":"North"}`).status() == 404

    kill()
    start([])
    expect ann.get("/branches").json_at("branches") == `[{"code":"north","name":"North"}]`
  })
}
