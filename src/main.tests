// These tests run the real server on a simulated network, disk and clock.
import server/scenarios { TestClient, anonymous, as_user, kill, start }

with scenarios

const manager_settings: List<Text> = ["MANAGER_NAME=boss", "MANAGER_PASSWORD=boss password"]

fn with_server(scene: fn()) { scenarios.run(main, settings: manager_settings, scene) }

fn sign_up(name: Str) -> TestClient {
  as_user(name).with_login(anonymous().post("/join", "name={name}&password={name}+password", :form))
}

fn log_in(name: Str) -> TestClient {
  as_user(name)
    .with_login(anonymous().post("/login", "name={name}&password={name}+password", :form))
}

test "only a manager adds a branch, and it survives a crash" {
  with_server(() => {
    (boss, ann) = (log_in("boss"), sign_up("ann"))
    expect ann.put("/branches/north", `{"name":"North"}`).status() == 403
    expect boss.put("/branches/north", `{"name":"North"}`).status() == 200
    expect boss.put("/branches/no%20spaces", `{"name":"North"}`).status() == 404

    kill()
    start([])
    expect ann.get("/branches").json_at("branches") == `[{"code":"north","name":"North"}]`
  })
}

test "a manager sets the policy, within its bounds" {
  with_server(() => {
    (boss, ann) = (log_in("boss"), sign_up("ann"))
    policy = `{"loan_days":14,"late_days":0,"transfer_days":1,"pickup_days":2}`
    expect ann.get("/policy").int_at("loan_days") == 21
    expect ann.put("/policy", policy).status() == 403
    expect boss.put("/policy", policy.replace("14", "0")).status() == 400
    expect boss.put("/policy", policy).status() == 200
    expect ann.get("/policy").int_at("loan_days") == 14
  })
}

test "a manager gives and takes away roles, except their own" {
  with_server(() => {
    (boss, ann) = (log_in("boss"), sign_up("ann"))
    expect ann.put("/members/ann/role", `{"role":"manager"}`).status() == 403
    expect boss.put("/members/boss/role", `{"role":"reader"}`).status() == 403
    expect boss.put("/members/nobody/role", `{"role":"desk"}`).status() == 404

    expect boss.put("/members/ann/role", `{"role":"manager"}`).status() == 204
    expect ann.put("/branches/north", `{"name":"North"}`).status() == 200
    expect boss.put("/members/ann/role", `{"role":"desk"}`).status() == 204
    expect ann.put("/branches/north", `{"name":"North"}`).status() == 403
  })
}
