// What becomes of a proposal once it's saved: how it's shown, listed and decided. reviews.tests has
// what a review advises, and reorganize.tests what an acceptance does.
import server/scenarios { day, move_clock }
import ./scenes {
  Billing, billing, counts_in, path_of, read_thread, reject_proposal, restart, reviewed,
  with_server, write_in,
}

with scenarios

test "a review proposes a split, with its counts, and only administrators see it" {
  with_server(() => {
    Billing { boss, ann, fraud, .. } = billing()
    read_thread(ann, fraud[0])
    expect ann.put("/threads/{fraud[1]}/follow", "").status() == 204
    write_in(boss, fraud[1])
    proposal = reviewed(boss)
    restart()

    shown = boss.get(path_of(proposal))
    expect shown.text_at("status") == "pending" and shown.text_at("sources.0.name") == "billing"
    expect shown.json_at("parts.0")
      == `{"name":"billing-fraud","topics":["fraud"],"dropped":["ann"]}`
    expect shown.json_at("parts.1") == `{"name":"billing-tax","topics":["tax"],"dropped":["bo"]}`
    expect counts_in(shown) == [11, 22, 11, 9, 1, 0]
    expect ann.get(path_of(proposal)).status() == 403 and ann.get("/proposals").status() == 403
    expect ann.post("/reviews", `{}`).status() == 403
  })
}

test "a proposal is decided once, within four weeks" {
  with_server(() => {
    boss = billing().boss
    (first, second) = (reviewed(boss), reviewed(boss))
    expect reject_proposal(boss, first).text_at("decided.by") == "boss"
    expect reject_proposal(boss, first).text_at("error") == "decided"

    move_clock(day * 28)
    expect reject_proposal(boss, second).text_at("error") == "outdated"
    expect boss.get("/proposals").text_at("proposals.0.status") == "outdated"
    expect boss.get("/proposals").text_at("proposals.1.status") == "rejected"
  })
}
