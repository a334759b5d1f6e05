// What becomes of a proposal once it's saved: how it's shown, listed and decided. reviewing.tests
// has what a review advises, and reorganize.tests what an acceptance does.
import server/scenarios { day, move_clock }
import ./scenes {
  Billing, accept_proposal, billing, counts_in, halving_of, path_of, propose, read_thread,
  reject_proposal, restart, reviewed, with_server, write_in,
}

with scenarios

test "a review proposes a split, with its counts, and only administrators see it" {
  with_server(() => {
    Billing { boss, ann, fraud, .. } = billing()
    read_thread(ann, fraud[0])
    expect ann.put("/threads/{fraud[1]}/follow", "").status() == 204
    write_in(boss, fraud[1])
    proposal = reviewed(boss)
    restart()

    shown = boss.get(path_of(proposal))
    expect shown.text_at("status") == "pending" and shown.text_at("sources.0.name") == "billing"
    expect shown.json_at("parts.0")
      == `{"name":"billing-fraud","topics":["fraud"],"dropped":["ann"]}`
    expect shown.json_at("parts.1") == `{"name":"billing-tax","topics":["tax"],"dropped":["bo"]}`
    expect counts_in(shown) == [11, 22, 11, 9, 1, 0]
    expect ann.get(path_of(proposal)).status() == 403 and ann.get("/proposals").status() == 403
    expect ann.post("/reviews", `{}`).status() == 403
  })
}

test "a proposal is decided once, within four weeks" {
  with_server(() => {
    boss = billing().boss
    (first, second) = (reviewed(boss), reviewed(boss))
    expect reject_proposal(boss, first).text_at("decided.by") == "boss"
    expect reject_proposal(boss, first).text_at("error") == "decided"

    move_clock(day * 28)
    expect reject_proposal(boss, second).text_at("error") == "outdated"
    expect boss.get("/proposals").text_at("proposals.0.status") == "outdated"
    expect boss.get("/proposals").text_at("proposals.1.status") == "rejected"
  })
}

test "proposals are listed newest first, up to 200 at a time" {
  with_server(() => {
    boss = billing().boss
    ids = List.filled_by(3, _ => reviewed(boss).text_at("id"))
    page = boss.get("/proposals?limit=2")
    expect page.int_at("proposals.size") == 2
    expect [0, 1].map(at => page.text_at("proposals.{at}.id")) == [ids[2], ids[1]]

    last = boss.get("/proposals?limit=2&from={page.text_at("next")}")
    expect last.int_at("proposals.size") == 1 and last.text_at("proposals.0.id") == ids[0]
    expect last.json_at("next") == "null"
    expect [200, 0, 201].map(limit => boss.get("/proposals?limit={limit}").status())
      == [200, 400, 400]
  })
}

test "a plan that's repeated with its key is saved once, and refused once its channel is replaced" {
  with_server(() => {
    Billing { boss, channel, .. } = billing()
    retrying = boss.with_header("idempotency-key", "plan")
    (first, second) =
      (propose(retrying, halving_of(channel)), propose(retrying, halving_of(channel)))
    expect first.status() == 201 and second.status() == 201 and second.body == first.body
    expect boss.get("/proposals").int_at("proposals.size") == 1

    expect accept_proposal(boss, first).status() == 200
    third = propose(retrying, halving_of(channel))
    expect third.status() == 409 and third.text_at("error") == "replaced"
  })
}
