import json
import tasks
import server/scenarios { Reply, TestClient, anonymous, day, move_clock }
import ./scenes {
  accept_proposal, halving_of, invited, joined, new_channel, new_thread, propose, restart,
  signed_in, with_server, write_in,
}

with scenarios

test "the administrator is added once, and only staff see who is here" {
  with_server(() => {
    restart()
    expect signed_in("boss").get("/people").json_at("people") == `["boss"]`
    expect anonymous().get("/people").status() == 401
  })
}

fn join_status(code: Str) -> Int {
  anonymous().post("/join", "code={code}&password=ann+password", :form).status()
}

test "joining takes an administrator's code, which works once" {
  with_server(() => {
    boss = signed_in("boss")
    code = invited(boss, "ann")
    expect join_status("guess") == 403
    expect join_status(code) == 204
    expect join_status(code) == 403
    expect signed_in("ann").post("/people", `{"name":"bo"}`).status() == 403
    expect boss.post("/people", `{"name":"ann"}`).status() == 409
    expect boss.get("/people").json_at("people") == `["ann","boss"]`
  })
}

test "someone whose code has expired can be invited again" {
  with_server(() => {
    boss = signed_in("boss")
    expired = invited(boss, "ann")
    move_clock(day * 8)
    expect join_status(expired) == 403
    expect join_status(invited(boss, "ann")) == 204
    expect boss.get("/people").json_at("people") == `["ann","boss"]`
  })
}

test "logging out ends just that session, even after a restart" {
  with_server(() => {
    first = joined(signed_in("boss"), "ann")
    second = signed_in("ann")
    expect first.post("/logout", "").status() == 204
    expect [first, second].map(session => session.get("/inbox").status()) == [401, 200]
    restart()
    expect [first, second].map(session => session.get("/inbox").status()) == [401, 200]
  })
}

test "someone who has left is shut out" {
  with_server(() => {
    boss = signed_in("boss")
    ann = joined(boss, "ann")
    expect ann.delete("/people/boss").status() == 403
    expect boss.delete("/people/ann").status() == 204
    expect ann.get("/people").status() == 401
    expect anonymous().post("/login", "name=ann&password=ann+password", :form).status() == 403
  })
}

test "an invitation ends when its invitee is shut out" {
  with_server(() => {
    boss = signed_in("boss")
    code = invited(boss, "ann")
    expect boss.delete("/people/ann").status() == 204
    expect join_status(code) == 403
  })
}

// Cy was in an open channel and a private one, and started a thread in which Ann has since replied.
data Leaver { boss: TestClient, ann: TestClient, cy: TestClient, ids: Ids }
data Ids { open: Text, private: Text, thread: Text }

fn shut_out_cy() -> Leaver {
  boss = signed_in("boss")
  (ann, cy) = (joined(boss, "ann"), joined(boss, "cy"))
  open = new_channel(boss, "billing", ["ann", "cy"])
  private = new_channel(boss, "audit", ["ann", "cy"], is_private: true)
  thread = new_thread(cy, open, "tax")
  expect boss.delete("/people/cy").status() == 204
  for _ in 0..2 { write_in(ann, thread) }
  Leaver { boss, ann, cy, ids: Ids { open, private, thread } }
}

test "someone who is shut out isn't listed or added to channels, but keeps their name" {
  with_server(() => {
    Leaver { boss, ann, ids, .. } = shut_out_cy()
    expect ann.get("/people").json_at("people") == `["ann","boss"]`
    for name in ["cy", "CY", "nobody"] {
      for id in [ids.open, ids.private] {
        expect boss.put("/channels/{id}/members/{name}", "").status() == 404
      }

      body = json.object().put("name", "new").put("is_private", false).put("members", [name])
      refusal = boss.post("/channels", body.finish())
      expect refusal.status() == 400 and refusal.body.contains("has an unknown name")
    }

    expect invite_status(boss, "cy") == 409
    expect ann.post("/threads/{ids.thread}/open", "").text_at("messages.0.author") == "cy"
  })
}

fn log_in_status(name: Str) -> Int {
  anonymous().post("/login", "name={name}&password={name}+password", :form).status()
}

test "someone who is let back has their password and their replies, but no session or channel" {
  with_server(() => {
    Leaver { boss, ann, cy: old_session, ids } = shut_out_cy()
    restart()
    expect ann.put("/people/cy", "").status() == 403 and log_in_status("cy") == 403
    expect boss.put("/people/nobody", "").status() == 404
    expect boss.put("/people/cy", "").status() == 204
    expect old_session.get("/people").status() == 401

    cy = signed_in("cy")
    expect cy.get("/people").json_at("people") == `["ann","boss","cy"]`
    expect cy.get("/channels").int_at("channels.size") == 1
    expect cy.get("/channels/{ids.open}").json_at("subscribers") == `["ann"]`
    expect cy.get("/channels/{ids.private}").status() == 404
    inbox = cy.get("/inbox")
    expect inbox.int_at("threads.size") == 1 and inbox.text_at("threads.0.id") == ids.thread
    expect inbox.int_at("threads.0.unread") == 2
    expect invite_status(cy, "di") == 403
  })
}

test "someone who is let back can't see a private channel that was replaced while they were in it" {
  with_server(() => {
    boss = signed_in("boss")
    (ann, _) = (joined(boss, "ann"), joined(boss, "cy"))
    audit = new_channel(boss, "audit", ["ann", "cy"], is_private: true)
    expect accept_proposal(boss, propose(boss, halving_of(audit))).status() == 200
    expect boss.delete("/people/cy").status() == 204 and boss.put("/people/cy", "").status() == 204
    expect signed_in("cy").get("/channels/{audit}").status() == 404
    expect ann.get("/channels/{audit}").json_at("members") == `["ann"]`
  })
}

test "someone who is let back before they had joined needs a new invitation" {
  with_server(() => {
    boss = signed_in("boss")
    code = invited(boss, "ann")
    expect boss.delete("/people/ann").status() == 204
    expect boss.put("/people/ann", "").status() == 204
    expect join_status(code) == 403
    expect join_status(invited(boss, "ann")) == 204
  })
}

fn invite_status(admin: TestClient, name: Str) -> Int {
  admin.post("/people", json.object().put("name", name).finish()).status()
}

test "there's room for 2,000 people who aren't shut out" {
  set_time_limit(2m)
  with_server(() => {
    boss = signed_in("boss")
    for number in 1..2_000 { _ = invited(boss, "p{number}") }
    expect invite_status(boss, "ann") == 507
    expect boss.delete("/people/p1").status() == 204
    expect invite_status(boss, "ann") == 201
    expect invite_status(boss, "bo") == 507
    expect boss.put("/people/p1", "").status() == 507
    expect not names_in(boss.get("/people"), "people").has("p1")
    expect boss.put("/people/p2", "").status() == 204 and invite_status(boss, "p2") == 201

    // Only one of several requests gets the last place.
    expect boss.delete("/people/p2").status() == 204
    _ = simulate(only: [], () => {
      tasks.all(
        () => boss.put("/people/p1", ""),
        () => boss.put("/people/p2", ""),
        () => invite_status(boss, "bo"),
      )
    })

    expect boss.get("/people").int_at("people.size") == 2_000
  })
}

fn restart_with_admin(name: Str) {
  restart(["ADMIN_NAME={name}", "ADMIN_PASSWORD={name} password"])
}

test "an administrator who has left is shut out, and so is whoever holds their unused codes" {
  with_server(() => {
    restart_with_admin("chief")
    (boss, chief) = (signed_in("boss"), signed_in("chief"))
    code = invited(boss, "ann")
    audit = new_channel(chief, "audit", ["ann"], is_private: true)
    expect chief.delete("/people/boss").status() == 204
    expect boss.put("/channels/{audit}/members/boss", "").status() == 401
    expect join_status(code) == 403
    expect join_status(invited(chief, "ann")) == 204
  })
}

test "an administrator who is let back has their role, but their old codes stay ended" {
  with_server(() => {
    restart_with_admin("di")
    boss = signed_in("boss")
    (ended, kept) = (invited(signed_in("di"), "eve"), invited(boss, "ann"))
    expect boss.delete("/people/di").status() == 204 and boss.put("/people/di", "").status() == 204
    refusal = anonymous().post("/join", "code={ended}&password=eve+password", :form)
    expect refusal.status() == 403 and refusal.text_at("error") == "bad_code"
    expect join_status(invited(signed_in("di"), "eve")) == 204
    expect join_status(kept) == 204
  })
}

test "an ended code doesn't work while its maker is being let back" {
  with_server(() => {
    restart_with_admin("di")
    (boss, code) = (signed_in("boss"), invited(signed_in("di"), "eve"))
    expect boss.delete("/people/di").status() == 204
    _ = simulate(only: [], () => {
      expect tasks.all(() => join_status(code), () => boss.put("/people/di", "").status())
        == (403, 204)
    })
  })
}

type Who = boss | chief | ann | bo
type Action = invite | shut_out | let_back | add_to_old | add_to_new
type Step = by_boss(Action, Who) | by_chief(Action, Who) | join(Who) | restart
type Steps = List<Step> where it.size <= 10

// What the server should know of its people. `codes` has each that still works, and who it's from.
data Roll {
  clients: Map<Who, TestClient>,
  invitees: Set<Who> = Set(),
  codes: Map<Who, (Text, Who)> = Map(),
  left: Set<Who> = Set(),
  ended_codes: List<Text> = [],
  ended_sessions: List<TestClient> = [],
  channels: Map<Text, Set<Who>>,  // the members of each, which are all private
}

fn Roll.is_known(self, who: Who) -> Bool { @clients.has(who) or @invitees.has(who) }
fn Roll.is_here(self, who: Who) -> Bool { @is_known(who) and not @left.has(who) }

fn Roll.shut_out(edit self, who: Who) {
  @left.add(who)
  for _, edit members in @channels { members.swap_remove(who) }
  if @clients.get(who) is some(client) { @ended_sessions.push(copy client) }
  for invitee, (code, inviter) in copy @codes {
    if who != invitee and who != inviter { continue }
    @ended_codes.push(code)
    _ = @codes.swap_remove(invitee)
  }
}

fn Roll.act(edit self, admin: Who, action: Action, who: Who) {
  client = copy (@clients.get(admin) else panic("administrators are there from the start"))
  oldest = copy @channels.keys()[0]
  reply = match action {
    :invite => client.post("/people", json.object().put("name", who.name).finish())
    :shut_out => client.delete("/people/{who.name}")
    :let_back => client.put("/people/{who.name}", "")
    :add_to_old => client.put("/channels/{oldest}/members/{who.name}", "")
    :add_to_new => {
      body = json.object().put("name", "c{@channels.size}").put("is_private", true)
      client.post("/channels", body.put("members", [who.name]).finish())
    }
  }

  expect reply.status() == match action {
    _ if @left.has(admin) => 401
    :invite => if @clients.has(who) or @left.has(who) { 409 } else { 201 }
    :shut_out if who == admin => 403
    :shut_out | :let_back => if @is_known(who) { 204 } else { 404 }
    :add_to_old => if @is_here(who) { 204 } else { 404 }
    :add_to_new => if @is_here(who) { 201 } else { 400 }
  }

  if reply.status() >= 400 { return }
  match action {
    :invite => {
      @invitees.add(who)
      @codes[who] = (reply.text_at("code"), admin)
    }
    :shut_out => @shut_out(who)
    :let_back => {
      if @left.has(who) and @clients.has(who) { @clients[who] = signed_in(who.name) }
      @left.swap_remove(who)
    }
    :add_to_old => @channels.get_or_insert(oldest, Set()).add(who)
    :add_to_new => @channels[reply.text_at("id")] = Set.of([who])
  }
}

fn names_in(reply: Reply, list: Str) -> List<Text> {
  json.parse(reply.body).at(list).items().list().map(name => name.text())
}

fn sorted_names(people: [Who]) -> List<Text> { people.map(who => "{who.name}").sorted() }

fn Roll.some_admin(self) -> Who {
  if @left.has(:boss) { :chief } else { :boss }
}

fn Roll.expect_same_lists(self) {
  admin = @clients.get(@some_admin()) else panic("administrators are there from the start")
  expect names_in(admin.get("/people"), "people")
    == sorted_names(Who.all.filter(it => @is_here(it)))
  for id, members in @channels {
    channel = admin.get("/channels/{id}")
    for list in ["members", "subscribers"] {
      expect names_in(channel, list) == sorted_names(members.keys())
    }
  }
}

fn Roll.join(edit self, who: Who) {
  (code, _) = copy (@codes.get(who) else return)
  expect anonymous().post("/join", "code={code}&password={who.name}+password", :form).status()
    == 204
  _ = @codes.swap_remove(who)
  @clients[who] = signed_in(who.name)
}

fn Roll.expect_same_access(self) {
  for code in @ended_codes { expect join_status(code) == 403 }
  for client in @ended_sessions { expect client.get("/people").status() == 401 }
  for who, client in @clients {
    expect (client.get("/people").status(), log_in_status(who.name))
      == if @left.has(who) { (401, 403) } else { (200, 200) }
  }
}

test "whoever leaves is out until they're let back, and what ended stays ended" (steps: Steps) {
  set_time_limit(5m)
  with_server(() => {
    restart_with_admin("chief")
    audit = new_channel(signed_in("boss"), "audit", ["boss", "chief"], is_private: true)
    var roll = Roll {
      clients: Map.of([Who.boss, :chief], who => (who, signed_in(who.name))),
      channels: Map.of([audit], id => (copy id, Set.of([Who.boss, :chief]))),
    }

    roll.act(:boss, :invite, :ann)
    for step in steps {
      match step {
        :by_boss(action, who) => roll.act(:boss, action, who)
        :by_chief(action, who) => roll.act(:chief, action, who)
        :join(who) => roll.join(who)
        :restart => restart_with_admin("boss")
      }

      roll.expect_same_lists()
    }

    roll.expect_same_access()
    for who in Who.all { roll.act(roll.some_admin(), :let_back, who) }
    for who in Who.all { roll.join(who) }

    roll.expect_same_lists()
    roll.expect_same_access()
  })
}

test "two administrators can't shut each other out at once" {
  with_server(() => {
    restart_with_admin("chief")
    (boss, chief) = (signed_in("boss"), signed_in("chief"))
    _ = simulate(only: [], () => {
      tasks.all(() => boss.delete("/people/chief"), () => chief.delete("/people/boss"))
    })

    expect [boss, chief].map(admin => admin.get("/proposals").status()).sorted() == [200, 401]
  })
}
