import server/scenarios { TestClient, checkpoint, day, move_clock, wait }
import ./drafts { DraftPart, Split }
import ./scenes {
  Billing, billing, counts_in, limit_replays_to, measured_now, new_channel, new_thread, read_thread,
  signed_in, with_server,
}

with scenarios

// Returns how many proposals there are after that many days.
fn after_days(days: Int) -> Int {
  move_clock(day * days)
  wait(10s)
  signed_in("boss").get("/proposals").int_at("proposals.size")
}

test "a split is proposed unasked, once its messages are a day old, and only once" {
  with_server(() => {
    boss = billing().boss
    move_clock(15h)
    expect after_days(0) == 0
    expect after_days(1) == 1
    expect after_days(1) == 1
    expect boss.get("/proposals").int_at("proposals.0.counts.saved") == 10
    expect boss.get("/channels").int_at("channels.size") == 1
  })
}

test "a rejected split isn't proposed again for four weeks" {
  with_server(() => {
    Billing { boss, ann, bo, channel, .. } = billing()
    expect after_days(2) == 1
    expect after_days(20) == 1
    path = "/proposals/{boss.get("/proposals").text_at("proposals.0.id")}"
    expect boss.post("{path}/reject", "").status() == 200

    expect after_days(5) == 1
    for _ in 0..5 {
      read_thread(ann, new_thread(boss, channel, "tax"))
      read_thread(bo, new_thread(boss, channel, "fraud"))
    }

    expect after_days(22) == 1
    expect after_days(1) == 2
  })
}

test "a channel that's too large to replay is logged, and the others get their proposals" {
  with_server(() => {
    limit_replays_to(220)
    Billing { boss, channel, .. } = billing()
    all = new_channel(boss, "all", ["ann", "bo"])
    for _ in 0..11 { _ = new_thread(boss, all, "news") }

    since = checkpoint()
    expect after_days(2) == 1
    expect boss.get("/proposals").text_at("proposals.0.sources.0.id") == channel
    expect since.was_logged(all) and not since.was_logged(channel)
  })
}

test "a plan made by hand doesn't hold back the nightly review, pending or rejected" {
  with_server(() => {
    Billing { boss, channel, .. } = billing()
    parts = [
      DraftPart { name: "a", topics: ["tax", "fraud"] },
      DraftPart { name: "b", topics: ["vat"] },
    ]
    tried = measured_now(boss, :split(Split { channel, parts }))
    expect tried.int_at("counts.saved") == 0
    if each(false, true) {
      expect boss.post("/proposals/{tried.text_at("id")}/reject", "").status() == 200
    }

    move_clock(15h)
    expect after_days(0) == 1
    expect after_days(1) == 2
    newest = boss.get("/proposals").text_at("proposals.0.id")
    expect counts_in(boss.get("/proposals/{newest}")) == [10, 20, 10, 10, 0, 0]
    expect after_days(1) == 2
  })
}
