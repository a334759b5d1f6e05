// What a review advises, on the whole server. splitting.tests and merging.tests have the finer
// points, and proposals.tests what becomes of a proposal once it's saved.
import server/scenarios { Reply, day, move_clock }
import ./scenes {
  Billing, accept_proposal, add_threads, billing, channel_of, counts_in, halves, halving_of,
  invited, joined, merger_of, new_channel, new_thread, propose, read_thread, reviewed, signed_in,
  sources_in, unread_in, with_server, write_in,
}

with scenarios

test "a review replays just the weeks that are asked for" {
  with_server(() => {
    boss = billing().boss
    move_clock(day * 8)
    expect boss.post("/reviews", `{"weeks":1}`).int_at("proposals.size") == 0
    expect boss.post("/reviews", `{"weeks":2}`).int_at("proposals.size") == 1

    earlier = boss.post("/reviews", `{"weeks":1,"until":"2027-03-02T00:00:00Z"}`)
    expect earlier.text_at("proposals.0.period.from").starts_with("2027-02-23T00:00:00")
    expect boss.post("/reviews", `{"until":"2030-01-01T00:00:00Z"}`).status() == 400
    expect boss.post("/reviews", `{"weeks":0}`).status() == 400
  })
}

test "a review doesn't merge the parts of its own split again, but a plan by hand can" {
  with_server(() => {
    boss = signed_in("boss")
    (ann, bo, cy) = (joined(boss, "ann"), joined(boss, "bo"), joined(boss, "cy"))
    (di, eve) = (joined(boss, "di"), joined(boss, "eve"))
    absent = ["fay", "gus", "hal", "ida", "jo"]
    for name in absent { _ = invited(boss, name) }
    channel = new_channel(boss, "billing", ["ann", "bo", "cy", "di", "eve"] + absent)
    _ = add_threads(boss, channel, "tax", 5, [ann, cy, eve])
    _ = add_threads(boss, channel, "vat", 4, [ann, cy, di, eve])
    _ = add_threads(boss, channel, "fraud", 5, [bo, di, eve])
    _ = add_threads(boss, channel, "refunds", 4, [bo, cy, di, eve])

    proposal = reviewed(boss)
    expect counts_in(proposal) == [18, 180, 62, 18, 0, 0]
    expect proposal.json_at("parts.0")
      == `{"name":"billing-fraud","topics":["fraud","refunds"],"dropped":["ann"]}`
    expect proposal.json_at("parts.1")
      == `{"name":"billing-tax","topics":["tax","vat"],"dropped":["bo"]}`

    (fraud, tax) = halves(accept_proposal(boss, proposal))
    expect boss.post("/reviews", `{}`).json_at("proposals") == "[]"
    by_hand = propose(boss, merger_of([fraud, tax], "billing"))
    expect by_hand.status() == 201 and counts_in(by_hand) == [18, 180, 62, 0, 0, 18]
  })
}

test "a merger that a review wouldn't split is proposed, and then nothing is" {
  with_server(() => {
    boss = signed_in("boss")
    ann = joined(boss, "ann")
    for name in ["x", "y"] {
      _ = add_threads(boss, new_channel(boss, name, ["ann"]), name, 5, [ann])
    }

    merged = accept_proposal(boss, reviewed(boss))
    expect merged.int_at("sources.size") == 2 and counts_in(merged) == [10, 10, 10, 0, 0, 0]
    expect boss.post("/reviews", `{}`).json_at("proposals") == "[]"
  })
}

test "a channel takes five messages to be merged" {
  with_server(() => {
    boss = signed_in("boss")
    ann = joined(boss, "ann")
    (x, y) = (new_channel(boss, "x", ["ann"]), new_channel(boss, "y", ["ann"]))
    _ = add_threads(boss, x, "tax", 5, [ann])
    _ = add_threads(boss, y, "tax", 4, [ann])
    expect boss.post("/reviews", `{}`).json_at("proposals") == "[]"

    _ = add_threads(boss, y, "tax", 1, [ann])
    merger = reviewed(boss)
    expect sources_in(merger) == ["x", "y"] and merger.text_at("parts.0.name") == "x"
    expect counts_in(merger) == [10, 10, 10, 0, 0, 0]
  })
}

test "a merger that would put someone back on what a split took them off isn't proposed" {
  with_server(() => {
    Billing { boss, ann, .. } = billing()
    (_, tax) = halves(accept_proposal(boss, reviewed(boss)))
    vat = new_channel(boss, "vat", ["ann", "bo"])
    _ = add_threads(boss, vat, "vat", 5, [ann])

    expect counts_in(propose(boss, merger_of([tax, vat]))) == [10, 20, 10, 0, 0, 5]
    found = boss.post("/reviews", `{}`)
    expect found.json_at("proposals") == "[]" and found.json_at("skipped") == "[]"
  })
}

// Each part's name, and the JSON list of those whom it drops.
fn drops_in(proposal: Reply) -> List<Text> {
  List.filled_by(proposal.int_at("parts.size"), at => {
    "{proposal.text_at("parts.{at}.name")} {proposal.json_at("parts.{at}.dropped")}"
  })
}

test "someone who opened nothing keeps every part, though they started a thread" {
  with_server(() => {
    boss = signed_in("boss")
    (ann, bo, cy) = (joined(boss, "ann"), joined(boss, "bo"), joined(boss, "cy"))
    channel = new_channel(boss, "billing", ["ann", "bo", "cy"])
    tax = add_threads(boss, channel, "tax", 5, [ann])
    _ = add_threads(boss, channel, "fraud", 5, [bo])
    _ = new_thread(cy, channel, "tax")

    away = reviewed(boss)
    expect drops_in(away) == [`billing-tax ["bo"]`, `billing-fraud ["ann"]`]
    expect counts_in(away) == [11, 32, 10, 11, 0, 0]
    expect away.json_at("watches")
      == `[{"name":"ann","topics":["tax"]},{"name":"bo","topics":["fraud"]}]`

    read_thread(cy, tax[0])
    back = reviewed(boss)
    expect drops_in(back) == [`billing-tax ["bo"]`, `billing-fraud ["ann","cy"]`]
    expect counts_in(back) == [11, 32, 11, 16, 0, 0]
  })
}

test "someone who got four of a part's messages keeps it, though they wrote a fifth" {
  with_server(() => {
    boss = signed_in("boss")
    (ann, bo) = (joined(boss, "ann"), joined(boss, "bo"))
    channel = new_channel(boss, "billing", ["ann", "bo"])
    _ = add_threads(boss, channel, "tax", 5, [ann])
    _ = add_threads(boss, channel, "fraud", 4, [bo])
    read_thread(bo, new_thread(ann, channel, "fraud"))

    (advised, by_hand) = (reviewed(boss), propose(boss, halving_of(channel)))
    expect drops_in(advised) == [`billing-fraud []`, `billing-tax ["bo"]`]
    expect drops_in(by_hand) == [`fraud []`, `tax ["bo"]`]
    for proposal in [advised, by_hand] {
      expect counts_in(proposal) == [10, 19, 10, 5, 0, 0]
      expect proposal.json_at("watches") == `[{"name":"bo","topics":["fraud"]}]`
    }
  })
}

test "a thread on a new topic goes to the part that drops nobody" {
  with_server(() => {
    boss = signed_in("boss")
    (ann, bo) = (joined(boss, "ann"), joined(boss, "bo"))
    channel = new_channel(boss, "billing", ["ann", "bo"])
    _ = add_threads(boss, channel, "alerts", 6, [])
    _ = add_threads(boss, channel, "tax", 5, [ann, bo])
    proposal = reviewed(boss)

    payroll = new_thread(boss, channel, "payroll")
    for reader in [ann, bo] { read_thread(reader, payroll) }
    accepted = accept_proposal(boss, proposal)
    write_in(boss, payroll)
    expect unread_in(ann, payroll) == 1 and unread_in(bo, payroll) == 1

    expect drops_in(accepted) == [`billing-tax []`, `billing-alerts ["ann","bo"]`]
    expect counts_in(accepted) == [11, 22, 10, 12, 0, 0]
    expect channel_of(ann, payroll) == accepted.text_at("parts.0.channel")
  })
}

test "a reply to someone who is shut out still counts as a delivery" {
  with_server(() => {
    Billing { boss, channel, .. } = billing()
    expect boss.delete("/channels/{channel}/subscription").status() == 204
    thread = new_thread(joined(boss, "cy"), channel, "tax")
    expect boss.delete("/people/cy").status() == 204
    write_in(boss, thread)

    proposal = reviewed(boss)
    expect drops_in(proposal) == [`billing-tax ["bo"]`, `billing-fraud ["ann"]`]
    expect counts_in(proposal) == [12, 25, 10, 12, 0, 0]
  })
}
