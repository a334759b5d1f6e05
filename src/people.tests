import tasks
import server/scenarios { TestClient, anonymous, day, kill, move_clock, start }
import ./scenes { invited, joined, new_channel, signed_in, with_server }

with scenarios

test "the administrator is added once, and only staff see who is here" {
  with_server(() => {
    kill()
    start([])
    expect signed_in("boss").get("/people").json_at("people") == `["boss"]`
    expect anonymous().get("/people").status() == 401
  })
}

fn join_status(code: Str) -> Int {
  anonymous().post("/join", "code={code}&password=ann+password", :form).status()
}

test "joining takes an administrator's code, which works once" {
  with_server(() => {
    boss = signed_in("boss")
    code = invited(boss, "ann")
    expect join_status("guess") == 403
    expect join_status(code) == 204
    expect join_status(code) == 403
    expect signed_in("ann").post("/people", `{"name":"bo"}`).status() == 403
    expect boss.post("/people", `{"name":"ann"}`).status() == 409
    expect boss.get("/people").json_at("people") == `["ann","boss"]`
  })
}

test "someone whose code has expired can be invited again" {
  with_server(() => {
    boss = signed_in("boss")
    expired = invited(boss, "ann")
    move_clock(day * 8)
    expect join_status(expired) == 403
    expect join_status(invited(boss, "ann")) == 204
    expect boss.get("/people").json_at("people") == `["ann","boss"]`
  })
}

test "someone who has left is shut out" {
  with_server(() => {
    boss = signed_in("boss")
    ann = joined(boss, "ann")
    expect ann.delete("/people/boss").status() == 403
    expect boss.delete("/people/ann").status() == 204
    expect ann.get("/people").status() == 401
    expect anonymous().post("/login", "name=ann&password=ann+password", :form).status() == 403
  })
}

test "an invitation ends when its invitee is shut out" {
  with_server(() => {
    boss = signed_in("boss")
    code = invited(boss, "ann")
    expect boss.delete("/people/ann").status() == 204
    expect join_status(code) == 403
  })
}

fn restart_with_admin(name: Str) {
  kill()
  start(["ADMIN_NAME={name}", "ADMIN_PASSWORD={name} password"])
}

test "an administrator who has left is shut out, and so is whoever holds their unused codes" {
  with_server(() => {
    restart_with_admin("chief")
    (boss, chief) = (signed_in("boss"), signed_in("chief"))
    code = invited(boss, "ann")
    audit = new_channel(chief, "audit", ["ann"], is_private: true)
    expect chief.delete("/people/boss").status() == 204
    expect boss.put("/channels/{audit}/members/boss", "").status() == 401
    expect join_status(code) == 403
    expect join_status(invited(chief, "ann")) == 204
  })
}

type Who = boss | chief | ann | bo
type Action = invite | shut_out
type Step = by_boss(Action, Who) | by_chief(Action, Who) | join(Who) | restart
type Steps = List<Step> where it.size <= 10

// What the server should know of its people. `codes` has each unused one, and who it's from.
data Roll {
  clients: Map<Who, TestClient>,
  codes: Map<Who, (Text, Who)> = Map(),
  left: Set<Who> = Set(),
}

fn Roll.act(edit self, admin: Who, action: Action, who: Who) {
  client = copy (@clients.get(admin) else panic("administrators are there from the start"))
  reply = match action {
    :invite => client.post("/people", json.object().put("name", who.name).finish())
    :shut_out => client.delete("/people/{who.name}")
  }

  expect reply.status() == match action {
    _ if @left.has(admin) => 401
    :invite => if @clients.has(who) or @left.has(who) { 409 } else { 201 }
    :shut_out if who == admin => 403
    :shut_out => if @clients.has(who) or @codes.has(who) { 204 } else { 404 }
  }

  if reply.status() == 201 { @codes[who] = (reply.text_at("code"), admin) }
  if reply.status() == 204 { @left.add(who) }
}

fn Roll.join(edit self, who: Who) {
  (code, inviter) = copy (@codes.get(who) else return)
  reply = anonymous().post("/join", "code={code}&password={who.name}+password", :form)
  expect reply.status() == if @left.has(who) or @left.has(inviter) { 403 } else { 204 }
  if reply.status() == 204 {
    _ = @codes.swap_remove(who)
    @clients[who] = signed_in(who.name)
  }
}

test "whoever leaves has no way back in, and everyone else keeps theirs" (steps: Steps) {
  set_time_limit(5m)
  with_server(() => {
    restart_with_admin("chief")
    var roll = Roll { clients: Map.of([Who.boss, :chief], who => (who, signed_in(who.name))) }
    roll.act(:boss, :invite, :ann)
    for step in steps {
      match step {
        :by_boss(action, who) => roll.act(:boss, action, who)
        :by_chief(action, who) => roll.act(:chief, action, who)
        :join(who) => roll.join(who)
        :restart => restart_with_admin("boss")
      }
    }

    for who in Who.all { roll.join(who) }
    for who, client in roll.clients {
      login = anonymous().post("/login", "name={who.name}&password={who.name}+password", :form)
      expect (client.get("/people").status(), login.status())
        == if roll.left.has(who) { (401, 403) } else { (200, 200) }
    }
  })
}

test "two administrators can't shut each other out at once" {
  with_server(() => {
    restart_with_admin("chief")
    (boss, chief) = (signed_in("boss"), signed_in("chief"))
    _ = simulate(only: [], () => {
      tasks.all(() => boss.delete("/people/chief"), () => chief.delete("/people/boss"))
    })

    expect [boss, chief].map(admin => admin.get("/proposals").status()).sorted() == [200, 401]
  })
}
