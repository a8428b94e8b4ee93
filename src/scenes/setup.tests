// What a manager sets up, and members' accounts.
import json
import server/scenarios { anonymous, as_user, kill, start, wait }
import ../main { with_server }
import ./helpers { brisk_policy, log_in, open_library, set_role, sign_up }

with scenarios

test "only a manager adds a branch, and it survives a crash" {
  with_server(() => {
    (boss, ann) = (log_in("boss"), sign_up("ann"))
    expect ann.put("/branches/north", `{"name":"North"}`).status() == 403
    expect boss.put("/branches/north", `{"name":"North"}`).status() == 200
    expect boss.put("/branches/no%20spaces", `{"name":"North"}`).status() == 404

    kill()
    start([])
    expect ann.get("/branches").json_at("branches") == `[{"code":"north","name":"North"}]`
  })
}

test "a manager sets the policy, within its bounds" {
  with_server(() => {
    (boss, ann) = (log_in("boss"), sign_up("ann"))
    policy = `{"loan_days":14,"late_days":0,"transfer_days":1,"pickup_days":2}`
    expect ann.get("/policy").int_at("loan_days") == 21
    expect ann.put("/policy", policy).status() == 403
    expect boss.put("/policy", policy.replace("14", "0")).status() == 400
    expect boss.put("/policy", policy).status() == 200
    expect ann.get("/policy").int_at("loan_days") == 14
  })
}

test "days change at midnight in the library's time zone" {
  with_server(settings: ["TIME_ZONE=Pacific/Auckland"], scene: () => {
    library = open_library(["north", "north"], brisk_policy)
    expect library.reserve(1, 0, 4).status() == 201
    wait(2h)  // It's now just after 11:00 in UTC.
    expect library.reserve(1, 0, 4).text_at("error") == "bad_dates"
  })
}

test "a manager gives and takes away roles, except their own" {
  with_server(() => {
    (boss, ann) = (log_in("boss"), sign_up("ann"))
    expect set_role(ann, "ann", "manager").status() == 403
    expect set_role(boss, "boss", "reader").status() == 403
    expect set_role(boss, "nobody", "desk").status() == 404

    expect set_role(boss, "ann", "manager").status() == 204
    expect ann.put("/branches/north", `{"name":"North"}`).status() == 200
    expect set_role(boss, "ann", "desk").status() == 204
    expect ann.put("/branches/north", `{"name":"North"}`).status() == 403
  })
}

test "a member can wait, borrow and be given a role, whatever name they joined with" {
  name = each("ann@example.com", "@ann", "Ann O'Lee", "Zoë", "a%b?c#d")
  with_server(() => {
    (library, in_path) = (open_library(["north"], brisk_policy), name.percent_encode())
    login = json.object().put("name", name).put("password", "a long password").finish()
    member = as_user("member").with_login(anonymous().post("/join", login))
    expect library.join(in_path, "north", by: member).status() == 204
    expect library.lend("c0", name).status() == 201
    expect set_role(library.boss, in_path, "leader").status() == 204
  })
}

test "logging out ends just that session" {
  with_server(() => {
    _ = sign_up("ann")
    (one, other) = (log_in("ann"), log_in("ann"))
    expect one.post("/logout", "").status() == 204
    expect one.get("/policy").status() == 401 and other.get("/policy").status() == 200
  })
}
