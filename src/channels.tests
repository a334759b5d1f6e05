import server/scenarios
import ./scenes { joined, new_channel, signed_in, with_server }

with scenarios

test "anyone may subscribe to an open channel, and leave it" {
  with_server(() => {
    boss = signed_in("boss")
    (ann, bo) = (joined(boss, "ann"), joined(boss, "bo"))
    path = "/channels/{new_channel(boss, "billing", ["ann"])}"
    expect bo.get("/channels").json_at("channels.0.is_subscribed") == "false"
    expect bo.put("{path}/subscription", "").status() == 204
    expect bo.get(path).json_at("subscribers") == `["ann","bo"]`
    expect ann.delete("{path}/subscription").status() == 204
    expect bo.get(path).json_at("subscribers") == `["bo"]`
  })
}

test "a private channel is hidden from all but its members and administrators" {
  with_server(() => {
    boss = signed_in("boss")
    ann = joined(boss, "ann")
    path = "/channels/{new_channel(boss, "audit", [], is_private: true)}"
    expect ann.get("/channels").int_at("channels.size") == 0
    expect ann.get(path).status() == 404
    expect ann.put("{path}/subscription", "").status() == 404
    expect ann.put("{path}/members/ann", "").status() == 403
    expect boss.put("{path}/subscription", "").status() == 403

    expect boss.put("{path}/members/ann", "").status() == 204
    expect ann.get(path).json_at("members") == `["ann"]`
    expect ann.get(path).json_at("is_subscribed") == "true"

    expect boss.delete("{path}/members/ann").status() == 204
    expect ann.get(path).status() == 404
    expect boss.get(path).json_at("subscribers") == "[]"
  })
}

test "a new channel needs an administrator, a free name, known members and a choice of privacy" {
  with_server(() => {
    boss = signed_in("boss")
    body = `{"name":"billing","is_private":false}`
    expect joined(boss, "ann").post("/channels", body).status() == 403
    expect boss.post("/channels", body).status() == 201
    expect boss.post("/channels", body).text_at("error") == "name_taken"
    expect boss.post("/channels", `{"name":"a","is_private":true,"members":["x"]}`).status() == 400
    expect boss.post("/channels", `{"name":"a"}`).status() == 400
  })
}

test "someone who has left is taken off every channel" {
  with_server(() => {
    boss = signed_in("boss")
    _ = joined(boss, "ann")
    open = new_channel(boss, "billing", ["ann", "boss"])
    closed = new_channel(boss, "audit", ["ann"], is_private: true)
    expect boss.delete("/people/ann").status() == 204
    expect boss.get("/channels/{open}").json_at("subscribers") == `["boss"]`
    expect boss.get("/channels/{closed}").json_at("members") == "[]"
  })
}
