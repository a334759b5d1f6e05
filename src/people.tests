import server/scenarios { anonymous, day, kill, move_clock, start }
import ./scenes { invited, joined, new_channel, signed_in, with_server }

with scenarios

test "the administrator is added once, and only staff see who is here" {
  with_server(() => {
    kill()
    start([])
    expect signed_in("boss").get("/people").json_at("people") == `["boss"]`
    expect anonymous().get("/people").status() == 401
  })
}

fn join_status(code: Str) -> Int {
  anonymous().post("/join", "code={code}&password=ann+password", :form).status()
}

test "joining takes an administrator's code, which works once" {
  with_server(() => {
    boss = signed_in("boss")
    code = invited(boss, "ann")
    expect join_status("guess") == 403
    expect join_status(code) == 204
    expect join_status(code) == 403
    expect signed_in("ann").post("/people", `{"name":"bo"}`).status() == 403
    expect boss.post("/people", `{"name":"ann"}`).status() == 409
    expect boss.get("/people").json_at("people") == `["ann","boss"]`
  })
}

test "someone whose code has expired can be invited again" {
  with_server(() => {
    boss = signed_in("boss")
    expired = invited(boss, "ann")
    move_clock(day * 8)
    expect join_status(expired) == 403
    expect join_status(invited(boss, "ann")) == 204
    expect boss.get("/people").json_at("people") == `["ann","boss"]`
  })
}

test "someone who has left is shut out" {
  with_server(() => {
    boss = signed_in("boss")
    ann = joined(boss, "ann")
    expect ann.delete("/people/boss").status() == 403
    expect boss.delete("/people/ann").status() == 204
    expect ann.get("/people").status() == 401
    expect anonymous().post("/login", "name=ann&password=ann+password", :form).status() == 403
  })
}

test "an invitation ends when its invitee is shut out" {
  with_server(() => {
    boss = signed_in("boss")
    code = invited(boss, "ann")
    expect boss.delete("/people/ann").status() == 204
    expect join_status(code) == 403
  })
}

fn restart_with_admin(name: Str) {
  kill()
  start(["ADMIN_NAME={name}", "ADMIN_PASSWORD={name} password"])
}

test "an administrator who has left is shut out, and so is whoever holds their unused codes" {
  with_server(() => {
    restart_with_admin("chief")
    (boss, chief) = (signed_in("boss"), signed_in("chief"))
    code = invited(boss, "ann")
    audit = new_channel(chief, "audit", ["ann"], is_private: true)
    expect chief.delete("/people/boss").status() == 204
    expect boss.put("/channels/{audit}/members/boss", "").status() == 401
    expect join_status(code) == 403
    expect join_status(invited(chief, "ann")) == 204
  })
}
