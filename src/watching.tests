import tasks
import server/scenarios { TestClient, anonymous, power_loss }
import ./scenes {
  drafted, fraud_and_tax, joined, new_channel, signed_in, unwatch, watch, watching_in, with_server,
}

with scenarios

test "a watch is its holder's own, in one channel, and subscribing leaves it alone" {
  with_server(() => {
    boss = signed_in("boss")
    (ann, cy) = (joined(boss, "ann"), joined(boss, "cy"))
    (channel, other) = (new_channel(boss, "billing", ["ann"]), new_channel(boss, "other", []))
    watch(cy, channel, ["vat", "tax", "tax"])
    expect cy.put("/channels/{channel}/subscription", "").status() == 204
    expect cy.delete("/channels/{channel}/subscription").status() == 204
    power_loss()
    scenarios.start([])

    expect watching_in(cy, channel) == `["tax","vat"]`
    expect watching_in(ann, channel) == "[]" and watching_in(cy, other) == "[]"
    for _ in 0..2 { unwatch(cy, channel, "tax") }
    unwatch(ann, channel, "vat")
    expect watching_in(cy, channel) == `["vat"]`
    unwatch(cy, channel, "vat")
    expect watching_in(cy, channel) == "[]"
  })
}

// Tries to start a watch and to end it, and returns the status that both get.
fn status_of(caller: TestClient, channel: Str, topic: Str) -> Int {
  path = "/channels/{channel}/watches/{topic}"
  status = caller.put(path, "").status()
  expect caller.delete(path).status() == status
  status
}

test "watching is refused as subscribing is, and takes a well-formed label" {
  with_server(() => {
    boss = signed_in("boss")
    (bo, cy) = (joined(boss, "bo"), joined(boss, "cy"))
    channel = new_channel(boss, "audit", ["bo"], is_private: true)
    for topic in ["tax", "no_good"] {
      expect [anonymous(), cy, boss].map(caller => status_of(caller, channel, topic))
        == [401, 404, 403]
      expect status_of(bo, "unknown", topic) == 404
    }

    expect status_of(bo, channel, "t".repeat(32)) == 204
    expect status_of(bo, channel, "t".repeat(33)) == 400
    for topic in ["no_good", "Tax", "a%2Fb", "a%20b", "%C3%A9"] {
      expect status_of(bo, channel, topic) == 400
    }

    expect boss.post("{drafted(boss, fraud_and_tax(channel))}/accept", `{}`).status() == 200
    expect status_of(bo, channel, "tax") == 409
  })
}

fn watch_many(watcher: TestClient, channel: Str, count: Int) {
  for number in 0..count { watch(watcher, channel, ["label-{number}"]) }
}

test "each person has room for 20 watches in each channel" {
  with_server(() => {
    boss = signed_in("boss")
    ann = joined(boss, "ann")
    channel = new_channel(boss, "audit", ["ann", "boss"], is_private: true)
    watch(ann, channel, ["tax"])
    watch_many(ann, channel, 19)
    refusal = ann.put("/channels/{channel}/watches/vat", "")
    expect refusal.status() == 507 and refusal.text_at("error") == "full"
    watch(ann, channel, ["tax"])
    watch(boss, channel, ["vat"])
    watch(ann, new_channel(boss, "other", []), ["vat"])

    unwatch(ann, channel, "tax")
    watch(ann, channel, ["vat"])
    expect ann.get("/channels/{channel}").int_at("watching.size") == 20
  })
}

test "of two watches that race for the last place, one gets it" {
  with_server(() => {
    boss = signed_in("boss")
    channel = new_channel(boss, "billing", [])
    watch_many(boss, channel, 19)
    statuses = simulate(only: [], () => {
      tasks.map_index(2, at => boss.put("/channels/{channel}/watches/last-{at}", "").status())
    })

    expect statuses.sorted() == [204, 507]
    expect boss.get("/channels/{channel}").int_at("watching.size") == 20
  })
}
