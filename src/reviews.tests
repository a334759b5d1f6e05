// What a review advises, on the whole server. Counts are given as messages, deliveries, useful,
// saved, lost and added.
import server/scenarios { TestClient }
import ./drafts { Merger }
import ./scenes {
  counts_in, halves, invited, joined, measured_now, new_channel, new_thread, proposed, read_thread,
  signed_in, with_server,
}

with scenarios

// The boss starts `count` threads, and each of `readers` opens them all.
fn add_threads(boss: TestClient, channel: Str, topic: Str, count: Int, readers: [TestClient]) {
  for _ in 0..count {
    thread = new_thread(boss, channel, topic)
    for reader in readers { read_thread(reader, thread) }
  }
}

test "a review doesn't merge the parts of its own split again, but a plan by hand can" {
  with_server(() => {
    boss = signed_in("boss")
    (ann, bo, cy) = (joined(boss, "ann"), joined(boss, "bo"), joined(boss, "cy"))
    (di, eve) = (joined(boss, "di"), joined(boss, "eve"))
    absent = ["fay", "gus", "hal", "ida", "jo"]
    for name in absent { _ = invited(boss, name) }
    channel = new_channel(boss, "billing", ["ann", "bo", "cy", "di", "eve"] + absent)
    add_threads(boss, channel, "tax", 5, [ann, cy, eve])
    add_threads(boss, channel, "vat", 4, [ann, cy, di, eve])
    add_threads(boss, channel, "fraud", 5, [bo, di, eve])
    add_threads(boss, channel, "refunds", 4, [bo, cy, di, eve])

    path = proposed(boss)
    shown = boss.get(path)
    expect counts_in(shown) == [18, 180, 62, 18, 0, 0]
    expect shown.json_at("parts.0")
      == `{"name":"billing-fraud","topics":["fraud","refunds"],"dropped":["ann"]}`
    expect shown.json_at("parts.1")
      == `{"name":"billing-tax","topics":["tax","vat"],"dropped":["bo"]}`

    (fraud, tax) = halves(boss.post("{path}/accept", `{}`))
    expect boss.post("/reviews", `{}`).json_at("proposals") == "[]"
    by_hand = measured_now(boss, :merge(Merger { channels: [fraud, tax], name: "billing" }))
    expect by_hand.status() == 201 and counts_in(by_hand) == [18, 180, 62, 0, 0, 18]
  })
}

test "a merger that a review wouldn't split is proposed, and then nothing is" {
  with_server(() => {
    boss = signed_in("boss")
    ann = joined(boss, "ann")
    for name in ["x", "y"] {
      add_threads(boss, new_channel(boss, name, ["ann"]), name, 5, [ann])
    }

    merged = boss.post("{proposed(boss)}/accept", `{}`)
    expect merged.int_at("sources.size") == 2 and counts_in(merged) == [10, 10, 10, 0, 0, 0]
    expect boss.post("/reviews", `{}`).json_at("proposals") == "[]"
  })
}
