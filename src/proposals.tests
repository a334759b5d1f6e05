import json
import server/scenarios { day, move_clock }
import ./scenes {
  Billing, PartBody, accept_proposal, add_threads, billing, counts_in, halves, halving_of, joined,
  labelled_thread, limit_replays_to, merger_of, new_channel, new_thread, path_of, propose,
  read_thread, reject_proposal, restart, reviewed, signed_in, split_of, unread_in, watch,
  watching_in, with_server, write_in,
}

with scenarios

test "a review proposes a split, with its counts, and only administrators see it" {
  with_server(() => {
    Billing { boss, ann, fraud, .. } = billing()
    read_thread(ann, fraud[0])
    expect ann.put("/threads/{fraud[1]}/follow", "").status() == 204
    write_in(boss, fraud[1])
    proposal = reviewed(boss)
    restart()

    shown = boss.get(path_of(proposal))
    expect shown.text_at("status") == "pending" and shown.text_at("sources.0.name") == "billing"
    expect shown.json_at("parts.0")
      == `{"name":"billing-fraud","topics":["fraud"],"dropped":["ann"]}`
    expect shown.json_at("parts.1") == `{"name":"billing-tax","topics":["tax"],"dropped":["bo"]}`
    expect counts_in(shown) == [11, 22, 11, 9, 1, 0]
    expect ann.get(path_of(proposal)).status() == 403 and ann.get("/proposals").status() == 403
    expect ann.post("/reviews", `{}`).status() == 403
  })
}

test "a review replays just the weeks that are asked for" {
  with_server(() => {
    boss = billing().boss
    move_clock(day * 8)
    expect boss.post("/reviews", `{"weeks":1}`).int_at("proposals.size") == 0
    expect boss.post("/reviews", `{"weeks":2}`).int_at("proposals.size") == 1

    earlier = boss.post("/reviews", `{"weeks":1,"until":"2027-03-02T00:00:00Z"}`)
    expect earlier.text_at("proposals.0.period.from").starts_with("2027-02-23T00:00:00")
    expect boss.post("/reviews", `{"until":"2030-01-01T00:00:00Z"}`).status() == 400
    expect boss.post("/reviews", `{"weeks":0}`).status() == 400
  })
}

test "a proposal is decided once, within four weeks" {
  with_server(() => {
    boss = billing().boss
    (first, second) = (reviewed(boss), reviewed(boss))
    expect reject_proposal(boss, first).text_at("decided.by") == "boss"
    expect reject_proposal(boss, first).text_at("error") == "decided"

    move_clock(day * 28)
    expect reject_proposal(boss, second).text_at("error") == "outdated"
    expect boss.get("/proposals").text_at("proposals.0.status") == "outdated"
    expect boss.get("/proposals").text_at("proposals.1.status") == "rejected"
  })
}

const example_watches = `[{"name":"ann","topics":["tax"]},{"name":"bo","topics":["fraud"]}]`

test "a split suggests watches, which bring people their topics from the parts that drop them" {
  with_server(() => {
    Billing { boss, ann, bo, .. } = billing()
    shown = reviewed(boss)
    expect counts_in(shown) == [10, 20, 10, 10, 0, 0]
      and shown.json_at("watches") == example_watches

    (fraud, tax) = halves(accept_proposal(boss, reviewed(boss)))
    expect watching_in(ann, fraud) == `["tax"]` and watching_in(ann, tax) == "[]"
    notices = ann.get("/suggestions")
    expect [0, 1].map(at => notices.json_at("suggestions.{at}.watching")) == [`["tax"]`, "[]"]

    threads = [
      labelled_thread(boss, fraud, ["fraud", "tax"]),
      new_thread(boss, fraud, "tax"),
      new_thread(boss, fraud, "fraud"),
    ]
    expect threads.map(thread => unread_in(ann, thread)) == [1, 1, 0]
    expect threads.map(thread => unread_in(bo, thread)) == [1, 1, 1]
  })
}

test "what a suggested or a held watch would preserve is neither saved nor lost" {
  with_server(() => {
    Billing { boss, ann, bo, channel, .. } = billing()
    both = List.filled_by(2, _ => labelled_thread(boss, channel, ["fraud", "tax"]))
    for thread in both { read_thread(bo, thread) }
    read_thread(ann, both[0])
    expect counts_in(reviewed(boss)) == [12, 24, 13, 10, 0, 0]

    watch(bo, channel, ["tax"])
    shown = reviewed(boss)
    expect counts_in(shown) == [12, 24, 13, 5, 0, 0] and shown.json_at("watches") == example_watches
    (fraud, tax) = halves(accept_proposal(boss, reviewed(boss)))
    expect watching_in(bo, tax) == `["fraud","tax"]` and watching_in(bo, fraud) == `["tax"]`
  })
}

test "a watcher who opens everything is counted, but doesn't change the split" {
  with_server(() => {
    boss = signed_in("boss")
    (bo, ann, cy) = (joined(boss, "bo"), joined(boss, "ann"), joined(boss, "cy"))
    channel = new_channel(boss, "billing", ["bo", "ann"])
    watch(cy, channel, ["tax", "fraud"])
    _ = add_threads(boss, channel, "tax", 5, [ann, cy])
    _ = add_threads(boss, channel, "fraud", 5, [bo, cy])

    shown = reviewed(boss)
    expect counts_in(shown) == [10, 30, 20, 10, 0, 0]
      and shown.json_at("watches") == example_watches
    expect [0, 1].map(at => shown.json_at("parts.{at}.dropped")) == [`["ann"]`, `["bo"]`]
    (fraud, tax) = halves(accept_proposal(boss, reviewed(boss)))
    expect watching_in(cy, channel) == "[]"
    for part in [fraud, tax] {
      expect watching_in(cy, part) == `["fraud","tax"]`
      expect cy.get("/channels/{part}").json_at("is_subscribed") == "false"
    }
  })
}

test "ten watches are suggested at most, and only someone who still subscribes gets them" {
  with_server(() => {
    boss = signed_in("boss")
    (ann, bo) = (joined(boss, "ann"), joined(boss, "bo"))
    channel = new_channel(boss, "billing", ["ann", "bo"])
    topics = List<Text>.filled_by(12, at => "t{(at + 1).zero_pad(2)}")
    for topic in topics + ["t12", "t12"] { read_thread(ann, new_thread(boss, channel, topic)) }
    _ = add_threads(boss, channel, "fraud", 5, [bo])

    parts = [PartBody { name: "most", topics }, PartBody { name: "fraud", topics: ["fraud"] }]
    made = propose(boss, split_of(channel, parts))
    expect counts_in(made) == [19, 38, 19, 19, 0, 0]
    expect made.json_at("watches.0.topics") == json.encode(topics[..9] + ["t12"])
    expect made.json_at("watches.1") == `{"name":"bo","topics":["fraud"]}`

    expect ann.delete("/channels/{channel}/subscription").status() == 204
    accepted = accept_proposal(boss, made)
    restart()
    ids = [0, 1].map(at => accepted.text_at("parts.{at}.channel"))
    expect ids.map(id => watching_in(ann, id)) == ["[]", "[]"]
    expect ids.map(id => watching_in(bo, id)) == [`["fraud"]`, "[]"]
  })
}

test "suggested watches are given even beyond 20" {
  with_server(() => {
    Billing { boss, ann, channel, .. } = billing()
    for number in 0..20 { watch(ann, channel, ["label-{number}"]) }
    (fraud, tax) = halves(accept_proposal(boss, reviewed(boss)))
    expect [fraud, tax].map(id => ann.get("/channels/{id}").int_at("watching.size")) == [21, 20]
  })
}

test "a merger that would put someone back on what a split took them off isn't proposed" {
  with_server(() => {
    Billing { boss, ann, .. } = billing()
    (_, tax) = halves(accept_proposal(boss, reviewed(boss)))
    vat = new_channel(boss, "vat", ["ann", "bo"])
    _ = add_threads(boss, vat, "vat", 5, [ann])

    expect counts_in(propose(boss, merger_of([tax, vat]))) == [10, 20, 10, 0, 0, 5]
    review = boss.post("/reviews", `{}`)
    expect review.json_at("proposals") == "[]" and review.json_at("skipped") == "[]"
  })
}

test "undoing a split adds back what it saved, but not what a follower got anyway" {
  with_server(() => {
    Billing { boss, bo, tax: threads, .. } = billing()
    (fraud, tax) = halves(accept_proposal(boss, reviewed(boss)))
    expect counts_in(propose(boss, merger_of([tax, fraud]))) == [10, 20, 10, 0, 0, 10]

    expect bo.put("/threads/{threads[0]}/follow", "").status() == 204
    write_in(boss, threads[0])
    expect counts_in(propose(boss, merger_of([tax, fraud]))) == [11, 22, 10, 0, 0, 10]
  })
}

test "a merger adds what today's watches don't bring already, and what they'd bring besides" {
  with_server(() => {
    Billing { boss, ann, bo, .. } = billing()
    cy = joined(boss, "cy")
    (fraud, tax) = halves(accept_proposal(boss, reviewed(boss)))
    plan = merger_of([fraud, tax])
    expect propose(boss, plan).int_at("counts.added") == 10
    watch(bo, tax, ["tax"])
    expect propose(boss, plan).int_at("counts.added") == 5
    watch(cy, fraud, ["tax"])
    made = propose(boss, plan)
    expect made.int_at("counts.added") == 10 and made.json_at("watches") == "[]"

    merged = accept_proposal(boss, made).text_at("parts.0.channel")
    expect [ann, bo, cy].map(person => watching_in(person, merged))
      == [`["tax"]`, `["fraud","tax"]`, `["tax"]`]
    expect cy.get("/channels/{merged}").json_at("is_subscribed") == "false"
  })
}

test "a review skips a channel that's too large to replay, and a plan for it is refused" {
  with_server(() => {
    limit_replays_to(220)
    boss = billing().boss
    all = new_channel(boss, "all", ["ann", "bo"])
    _ = add_threads(boss, all, "news", 11, [])

    review = boss.post("/reviews", `{}`)
    expect review.status() == 200 and review.int_at("proposals.size") == 1
    expect counts_in(review, "proposals.0.counts") == [10, 20, 10, 10, 0, 0]
    expect review.json_at("skipped")
      == "[{json.object().put("id", all).put("name", "all").finish()}]"

    refusal = propose(boss, halving_of(all))
    expect refusal.status() == 422 and refusal.text_at("error") == "too_large"
    expect refusal.text_at("message").contains("fewer weeks")

    // Only the messages of the period count toward the limit, even in a thread that goes on.
    move_clock(day * 8)
    write_in(boss, boss.get("/channels/{all}/threads").text_at("threads.0.id"))
    one_week = json.object().put("weeks", 1)
    expect propose(boss, halving_of(all), one_week).int_at("counts.messages") == 1
    expect boss.post("/reviews", `{"weeks":1}`).json_at("skipped") == "[]"
  })
}

// A channel with that many threads on each topic. Ann reads tax, and Bo fraud.
type Threads = Int where 5 <= it <= 7
data Traffic { tax: Threads, fraud: Threads? }

fn Traffic.messages(self) -> Int { @tax + (@fraud else 0) }

type Room = Int where 4 <= it <= 18

// Each message has two deliveries, and so the size 22.
test "whatever fits the limit is replayed whole, and nothing else is" (
  channels: [Traffic; 4],
  room: Room,
  is_one_short: Bool,
) {
  set_time_limit(5m)
  with_server(() => {
    limit = room * 22 - Int(is_one_short)
    limit_replays_to(limit)
    boss = signed_in("boss")
    (ann, bo) = (joined(boss, "ann"), joined(boss, "bo"))

    // By id, in the reverse order of their names.
    var made = Map<Text, Traffic>()
    for at, traffic in channels {
      id = new_channel(boss, "c{9 - at}", ["ann", "bo"])
      _ = add_threads(boss, id, "tax", traffic.tax, [ann])
      _ = add_threads(boss, id, "fraud", traffic.fraud else 0, [bo])
      made[id] = traffic
    }

    review = json.parse(boss.post("/reviews", `{}`).body)
    expect review.at("skipped").items().list().map(it => it.at("id").text())
      == made.keys().reversed().filter(id => messages_in(made, [id]) * 22 > limit)

    var left_alone = copy made
    for proposal in review.at("proposals").items() {
      sources = proposal.at("sources").items().list().map(it => it.at("id").text())
      messages = messages_in(made, sources)
      expect messages * 22 <= limit and proposal.at("counts").at("messages").int() == messages
      left_alone.retain((id, _) => not sources.has(id))
    }

    for id, traffic in left_alone {
      expect traffic.fraud is none or traffic.messages() * 22 > limit
      expect not left_alone.any((other, like) => {
        other != id
          and (traffic.fraud else like.fraud) is none
          and messages_in(made, [id, other]) * 22 <= limit
      })
    }

    for size in 1..=3 {
      ids = copy made.keys()[..size]
      reply = propose(boss, if size == 1 { halving_of(ids[0]) } else { merger_of(ids) })
      if messages_in(made, ids) * 22 <= limit {
        expect reply.int_at("counts.messages") == messages_in(made, ids)
      } else {
        expect reply.text_at("error") == "too_large"
      }
    }
  })
}

fn messages_in(channels: Map<Text, Traffic>, ids: [Text]) -> Int {
  ids.filter_map(id => channels.get(id)).sum(traffic => traffic.messages())
}
