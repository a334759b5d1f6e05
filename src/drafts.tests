// Plans made by hand: which are refused, and how they're measured.
import server/scenarios
import ./scenes {
  Billing, PartBody, accept_proposal, billing, counts_in, halves, joined, merger_of, new_channel,
  propose, reviewed, signed_in, split_of, watch, watching_in, with_server, write_in,
}

with scenarios

test "a split that's drawn up by hand is measured, and can be accepted" {
  with_server(() => {
    Billing { boss, ann, channel, tax, .. } = billing()
    parts = [PartBody { name: "rest", topics: [] }, PartBody { name: "fraud", topics: ["fraud"] }]
    expect propose(ann, split_of(channel, parts)).status() == 403
    made = propose(boss, split_of(channel, parts))
    expect made.status() == 201 and made.int_at("counts.saved") == 10

    rest = accept_proposal(boss, made).text_at("parts.0.channel")
    expect ann.get("/threads/{tax[0]}").text_at("channel") == rest
    expect propose(boss, split_of(channel, parts)).text_at("error") == "replaced"
  })
}

test "a split needs two or more parts, with their own names and topics" {
  with_server(() => {
    Billing { boss, channel, .. } = billing()
    first = PartBody { name: "a", topics: ["tax"] }
    invalid: List<List<PartBody>> = [
      [],
      [first],
      [first, PartBody { name: "a", topics: ["fraud"] }],
      [first, PartBody { name: "b", topics: ["tax"] }],
    ]

    for parts in invalid {
      expect propose(boss, split_of(channel, parts)).status() == 400
    }
  })
}

test "a merger needs different channels that the same people may read" {
  with_server(() => {
    Billing { boss, channel, .. } = billing(is_private: true)
    open = new_channel(boss, "open", ["ann", "bo", "boss"])
    narrower = new_channel(boss, "narrower", ["ann", "boss"], is_private: true)
    same = new_channel(boss, "same", ["boss", "bo", "ann"], is_private: true)
    for other in [open, narrower] {
      expect propose(boss, merger_of([channel, other])).text_at("error") == "different_access"
      expect propose(boss, merger_of([other, same, channel])).text_at("error") == "different_access"
    }

    expect propose(boss, merger_of([channel])).status() == 400
    expect propose(boss, merger_of([channel, channel])).status() == 400
    expect propose(boss, merger_of([channel, "unknown"])).status() == 404
    expect propose(boss, merger_of([channel, same])).int_at("counts.deliveries") == 20
  })
}

test "a split or a merger takes up to twelve channels" {
  with_server(() => {
    boss = signed_in("boss")
    channels = List.filled_by(13, at => new_channel(boss, "channel-{at}", []))
    for (size, status) in [(12, 201), (13, 400)] {
      parts = List.filled_by(size, at => PartBody { name: "part-{at}", topics: [] })
      expect propose(boss, split_of(channels[0], parts)).status() == status
      expect propose(boss, merger_of(channels[..size])).status() == status
    }
  })
}

test "undoing a split adds back what it saved, but not what a follower got anyway" {
  with_server(() => {
    Billing { boss, bo, tax: threads, .. } = billing()
    (fraud, tax) = halves(accept_proposal(boss, reviewed(boss)))
    expect counts_in(propose(boss, merger_of([tax, fraud]))) == [10, 20, 10, 0, 0, 10]

    expect bo.put("/threads/{threads[0]}/follow", "").status() == 204
    write_in(boss, threads[0])
    expect counts_in(propose(boss, merger_of([tax, fraud]))) == [11, 22, 10, 0, 0, 10]
  })
}

test "a merger adds what today's watches don't bring already, and what they'd bring besides" {
  with_server(() => {
    Billing { boss, ann, bo, .. } = billing()
    cy = joined(boss, "cy")
    (fraud, tax) = halves(accept_proposal(boss, reviewed(boss)))
    plan = merger_of([fraud, tax])
    expect propose(boss, plan).int_at("counts.added") == 10
    watch(bo, tax, ["tax"])
    expect propose(boss, plan).int_at("counts.added") == 5
    watch(cy, fraud, ["tax"])
    made = propose(boss, plan)
    expect made.int_at("counts.added") == 10 and made.json_at("watches") == "[]"

    merged = accept_proposal(boss, made).text_at("parts.0.channel")
    expect [ann, bo, cy].map(person => watching_in(person, merged))
      == [`["tax"]`, `["fraud","tax"]`, `["tax"]`]
    expect cy.get("/channels/{merged}").json_at("is_subscribed") == "false"
  })
}
