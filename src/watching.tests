import tasks
import server/scenarios { TestClient, anonymous, power_loss }
import ./scenes {
  accept_proposal, halving_of, joined, labelled_thread, new_channel, new_thread, propose, signed_in,
  unread_in, unwatch, watch, watching_in, with_server, write_in,
}

with scenarios

test "a watch is its holder's own, in one channel, and subscribing leaves it alone" {
  with_server(() => {
    boss = signed_in("boss")
    (ann, cy) = (joined(boss, "ann"), joined(boss, "cy"))
    (channel, other) = (new_channel(boss, "billing", ["ann"]), new_channel(boss, "other", []))
    watch(cy, channel, ["vat", "tax", "tax"])
    expect cy.put("/channels/{channel}/subscription", "").status() == 204
    expect cy.delete("/channels/{channel}/subscription").status() == 204
    power_loss()
    scenarios.start([])

    expect watching_in(cy, channel) == `["tax","vat"]`
    expect watching_in(ann, channel) == "[]" and watching_in(cy, other) == "[]"
    for _ in 0..2 { unwatch(cy, channel, "tax") }
    unwatch(ann, channel, "vat")
    expect watching_in(cy, channel) == `["vat"]`
    unwatch(cy, channel, "vat")
    expect watching_in(cy, channel) == "[]"
  })
}

// Tries to start a watch and to end it, and returns the status that both get.
fn status_of(caller: TestClient, channel: Str, topic: Str) -> Int {
  path = "/channels/{channel}/watches/{topic}"
  status = caller.put(path, "").status()
  expect caller.delete(path).status() == status
  status
}

test "watching is refused as subscribing is, and takes a well-formed label" {
  with_server(() => {
    boss = signed_in("boss")
    (bo, cy) = (joined(boss, "bo"), joined(boss, "cy"))
    channel = new_channel(boss, "audit", ["bo"], is_private: true)
    for topic in ["tax", "no_good"] {
      expect [anonymous(), cy, boss].map(caller => status_of(caller, channel, topic))
        == [401, 404, 403]
      expect status_of(bo, "unknown", topic) == 404
    }

    expect status_of(bo, channel, "t".repeat(32)) == 204
    expect status_of(bo, channel, "t".repeat(33)) == 400
    for topic in ["no_good", "Tax", "a%2Fb", "a%20b", "%C3%A9"] {
      expect status_of(bo, channel, topic) == 400
    }

    expect accept_proposal(boss, propose(boss, halving_of(channel))).status() == 200
    expect status_of(bo, channel, "tax") == 409
  })
}

fn watch_many(watcher: TestClient, channel: Str, count: Int) {
  for number in 0..count { watch(watcher, channel, ["label-{number}"]) }
}

test "each person has room for 20 watches in each channel" {
  with_server(() => {
    boss = signed_in("boss")
    ann = joined(boss, "ann")
    channel = new_channel(boss, "audit", ["ann", "boss"], is_private: true)
    watch(ann, channel, ["tax"])
    watch_many(ann, channel, 19)
    refusal = ann.put("/channels/{channel}/watches/vat", "")
    expect refusal.status() == 507 and refusal.text_at("error") == "full"
    expect refusal.text_at("message") == "there's room for {max_watches} watches in a channel"
    watch(ann, channel, ["tax"])
    watch(boss, channel, ["vat"])
    watch(ann, new_channel(boss, "other", []), ["vat"])

    unwatch(ann, channel, "tax")
    watch(ann, channel, ["vat"])
    expect ann.get("/channels/{channel}").int_at("watching.size") == 20
  })
}

test "of two watches that race for the last place, one gets it" {
  with_server(() => {
    boss = signed_in("boss")
    channel = new_channel(boss, "billing", [])
    watch_many(boss, channel, 19)
    statuses = simulate(only: [], () => {
      tasks.map_index(2, at => boss.put("/channels/{channel}/watches/last-{at}", "").status())
    })

    expect statuses.sorted() == [204, 507]
    expect boss.get("/channels/{channel}").int_at("watching.size") == 20
  })
}

test "a watcher gets each later message under the label, in any position and in old threads too" {
  with_server(() => {
    boss = signed_in("boss")
    (ann, cy) = (joined(boss, "ann"), joined(boss, "cy"))
    channel = new_channel(boss, "billing", ["ann"])
    a = labelled_thread(boss, channel, ["fraud", "tax"])
    watch(cy, channel, ["vat", "tax", "tax"])
    expect watching_in(cy, channel) == `["tax","vat"]` and watching_in(ann, channel) == "[]"
    expect cy.get("/inbox").int_at("threads.size") == 0

    write_in(boss, a)
    b = labelled_thread(boss, channel, ["tax", "vat"])
    c = new_thread(boss, channel, "fraud")
    expect [a, b, c].map(thread => unread_in(cy, thread)) == [1, 1, 0]
    expect cy.get("/inbox").int_at("threads.size") == 2

    unwatch(cy, channel, "tax")
    for thread in [a, b] { write_in(boss, thread) }
    expect [a, b].map(thread => unread_in(cy, thread)) == [1, 2]
  })
}

test "a watch brings no second copy, nobody's own message and nothing from another channel" {
  with_server(() => {
    boss = signed_in("boss")
    ann = joined(boss, "ann")
    channel = new_channel(boss, "billing", ["ann"])
    for watcher in [ann, boss] { watch(watcher, channel, ["tax"]) }
    thread = new_thread(boss, channel, "tax")
    expect ann.put("/threads/{thread}/follow", "").status() == 204
    write_in(boss, thread)
    expect unread_in(ann, thread) == 2 and unread_in(boss, thread) == 0
    expect unread_in(ann, new_thread(boss, new_channel(boss, "other", []), "tax")) == 0
  })
}

test "taking someone off a channel ends their watches there, and putting them back restores none" {
  is_private = each(false, true)
  with_server(() => {
    boss = signed_in("boss")
    (ann, bo) = (joined(boss, "ann"), joined(boss, "bo"))
    channel = new_channel(boss, "audit", ["ann", "bo"], is_private)
    other = new_channel(boss, "other", [])
    for id in [channel, other] { watch(ann, id, ["tax", "vat"]) }
    watch(bo, channel, ["tax"])
    expect ann.delete("/channels/{channel}/subscription").status() == 204
    thread = new_thread(bo, channel, "tax")
    expect unread_in(ann, thread) == 1

    expect boss.delete("/channels/{channel}/members/ann").status() == 204
    write_in(bo, thread)
    expect boss.put("/channels/{channel}/members/ann", "").status() == 204
    expect watching_in(ann, channel) == "[]" and unread_in(ann, thread) == 1
    expect watching_in(ann, other) == `["tax","vat"]` and watching_in(bo, channel) == `["tax"]`
  })
}

test "shutting someone out ends all their watches, and letting them back restores none" {
  with_server(() => {
    boss = signed_in("boss")
    bo = joined(boss, "bo")
    channels = ["billing", "other"].map(name => new_channel(boss, name, []))
    for channel in channels { watch(bo, channel, ["tax"]) }
    expect boss.delete("/people/bo").status() == 204
    meanwhile = new_thread(boss, channels[0], "tax")
    expect boss.put("/people/bo", "").status() == 204

    back = signed_in("bo")
    expect unread_in(back, meanwhile) == 0
    for channel in channels {
      expect watching_in(back, channel) == "[]"
      expect unread_in(back, new_thread(boss, channel, "tax")) == 0
    }
  })
}

test "a watch that races with its holder's removal from a private channel doesn't outlast it" {
  with_server(() => {
    boss = signed_in("boss")
    channel = new_channel(boss, "audit", ["boss"], is_private: true)
    (started, removed) = simulate(
      only: [],
      () => tasks.all(
        () => boss.put("/channels/{channel}/watches/tax", ""),
        () => boss.delete("/channels/{channel}/members/boss"),
      ),
    )

    expect started.status() is 204 | 403 and removed.status() == 204
    expect watching_in(boss, channel) == "[]"
  })
}
