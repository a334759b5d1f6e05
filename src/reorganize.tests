import tasks
import server/scenarios
import ./scenes {
  Billing, accept_proposal, add_threads, billing, channel_of, halves, halving_of, joined,
  labelled_thread, merger_of, new_channel, new_thread, path_of, propose, reject_proposal, reviewed,
  signed_in, thread_count, unread_in, unwatch, watch, watching_in, with_server, write_in,
}

with scenarios

test "a split moves each thread with its unread marks, and retires the old channel" {
  with_server(() => {
    Billing { boss, ann, bo, channel, tax, fraud } = billing()
    proposal = reviewed(boss)
    unlisted = new_thread(boss, channel, "lunch")
    inboxes = [ann, bo].map(reader => reader.get("/inbox").body)
    expect accept_proposal(ann, proposal).status() == 403
    (for_fraud, for_tax) = halves(accept_proposal(boss, proposal))

    expect tax.all(thread => channel_of(ann, thread) == for_tax)
    expect (fraud + [unlisted]).all(thread => channel_of(ann, thread) == for_fraud)
    expect [channel, for_fraud, for_tax].map(id => thread_count(ann, id)) == [0, 6, 5]
    for at, reader in [ann, bo] {
      expect reader.get("/inbox").body.replace(for_fraud, channel).replace(for_tax, channel)
        == inboxes[at]
    }

    old = "/channels/{channel}"
    expect ann.get("/channels").int_at("channels.size") == 2
    expect ann.get(old).text_at("replaced_by.1") == for_tax
    expect ann.post("{old}/threads", `{"title":"t","topics":["tax"],"text":"t"}`).text_at("error")
      == "replaced"
    expect ann.put("{old}/subscription", "").text_at("error") == "replaced"
    expect boss.put("{old}/members/ann", "").text_at("error") == "replaced"
  })
}

test "someone who is dropped still receives the threads that they wrote in or follow" {
  with_server(() => {
    Billing { boss, ann, fraud, .. } = billing()
    proposal = reviewed(boss)
    write_in(ann, fraud[0])
    expect ann.put("/threads/{fraud[1]}/follow", "").status() == 204
    (for_fraud, _) = halves(accept_proposal(boss, proposal))

    for thread in fraud { write_in(boss, thread) }
    expect fraud.map(thread => unread_in(ann, thread)) == [2, 2, 1, 1, 1]
    expect unread_in(ann, new_thread(boss, for_fraud, "fraud")) == 0
  })
}

test "a split moves the watches that are held when it's accepted to every part" {
  with_server(() => {
    Billing { boss, channel, fraud, .. } = billing()
    cy = joined(boss, "cy")
    watch(cy, channel, ["vat", "fraud"])
    proposal = reviewed(boss)
    unwatch(cy, channel, "vat")
    watch(cy, channel, ["tax"])
    (for_fraud, for_tax) = halves(accept_proposal(boss, proposal))

    expect watching_in(cy, channel) == "[]"
    for part in [for_fraud, for_tax] {
      expect watching_in(cy, part) == `["fraud","tax"]`
      expect unread_in(cy, labelled_thread(boss, part, ["fraud", "tax"])) == 1
    }

    // Each part's watches are now its own.
    unwatch(cy, for_tax, "fraud")
    write_in(boss, fraud[0])
    expect unread_in(cy, fraud[0]) == 1
  })
}

test "a merger keeps the watches of all its channels, even beyond 20" {
  with_server(() => {
    boss = signed_in("boss")
    channels = ["a", "b"].map(name => new_channel(boss, name, []))
    for at, channel in channels {
      for number in 0..20 { watch(boss, channel, ["label-{number + 19 * at}"]) }
    }

    proposal = propose(boss, merger_of(channels))
    merged = accept_proposal(boss, proposal).text_at("parts.0.channel")
    expect boss.get("/channels/{merged}").int_at("watching.size") == 39
    expect channels.all(channel => watching_in(boss, channel) == "[]")

    watch(boss, merged, ["label-0"])
    unwatch(boss, merged, "label-38")
    expect boss.put("/channels/{merged}/watches/label-38", "").status() == 507
  })
}

test "a split goes by the members and subscribers at the time that it's accepted" {
  with_server(() => {
    Billing { boss, bo, channel, fraud, .. } = billing(is_private: true)
    proposal = reviewed(boss)
    _ = joined(boss, "cy")
    expect boss.put("/channels/{channel}/members/cy", "").status() == 204
    expect boss.delete("/channels/{channel}/members/bo").status() == 204
    expect boss.delete("/channels/{channel}/subscription").status() == 204
    (for_fraud, for_tax) = halves(accept_proposal(boss, proposal))

    expect boss.get("/channels/{for_fraud}").json_at("members") == `["ann","boss","cy"]`
    expect boss.get("/channels/{for_fraud}").json_at("subscribers") == `["cy"]`
    expect boss.get("/channels/{for_tax}").json_at("subscribers") == `["ann","cy"]`
    expect bo.get("/threads/{fraud[0]}").status() == 404
  })
}

test "a merger is refused while one private channel has a member that the other lacks" {
  with_server(() => {
    boss = signed_in("boss")
    (ann, _) = (joined(boss, "ann"), joined(boss, "bo"))
    pair = ["tax", "vat"].map(name => new_channel(boss, name, ["ann", "boss"], is_private: true))
    for channel in pair { _ = add_threads(boss, channel, "rates", 5, [ann]) }

    proposal = reviewed(boss)

    expect boss.put("/channels/{pair[1]}/members/bo", "").status() == 204
    expect accept_proposal(boss, proposal).text_at("error") == "different_access"
    expect boss.put("/channels/{pair[0]}/members/bo", "").status() == 204
    merged = accept_proposal(boss, proposal).text_at("parts.0.channel")
    expect thread_count(ann, merged) == 10
    expect ann.get("/channels/{merged}").json_at("members") == `["ann","bo","boss"]`
  })
}

test "if a new channel's name is taken, nothing changes until other names are given" {
  with_server(() => {
    Billing { boss, channel, .. } = billing()
    proposal = reviewed(boss)
    _ = new_channel(boss, "billing-tax", [])
    expect accept_proposal(boss, proposal).text_at("error") == "name_taken"
    expect accept_proposal(boss, proposal, `{"names":["same","same"]}`).text_at("error")
      == "name_taken"
    expect accept_proposal(boss, proposal, `{"names":["one"]}`).status() == 400
    expect thread_count(boss, channel) == 10

    (_, for_tax) = halves(accept_proposal(boss, proposal, `{"names":["fraud","billing"]}`))
    expect boss.get("/channels/{for_tax}").text_at("name") == "billing"
  })
}

// The races have as little set-up as they can, since a shorter run is tried in more orders.
test "of two proposals that are accepted together one wins, and a racing thread isn't stranded" {
  with_server(() => {
    boss = signed_in("boss")
    channel = new_channel(boss, "billing", [])
    _ = new_thread(boss, channel, "tax")
    proposals = List.filled_by(2, _ => propose(boss, halving_of(channel)))
    (decisions, posted) = simulate(
      only: [],
      () => tasks.all(
        () => tasks.map_index(2, at => accept_proposal(boss, proposals[at])),
        () => boss.post("/channels/{channel}/threads", `{"title":"t","topics":["tax"],"text":"t"}`),
      ),
    )

    won = decisions.find_where(reply => reply.status() == 200) else panic("one is accepted")
    expect decisions[1 - won].text_at("error") == "outdated"
    expect posted.status() == 201 or posted.text_at("error") == "replaced"
    expect thread_count(boss, channel) == 0
    expect thread_count(boss, halves(decisions[won]).1)
      == if posted.status() == 201 { 2 } else { 1 }
  })
}

test "of an acceptance and a rejection that are sent together, only one counts" {
  with_server(() => {
    boss = signed_in("boss")
    channel = new_channel(boss, "billing", [])
    thread = new_thread(boss, channel, "tax")
    proposal = propose(boss, halving_of(channel))
    (accepted, rejected) = simulate(only: [], () => {
      tasks.all(() => accept_proposal(boss, proposal), () => reject_proposal(boss, proposal))
    })

    is_split = accepted.status() == 200
    expect (if is_split { rejected } else { accepted }).text_at("error") == "decided"
    expect boss.get(path_of(proposal)).text_at("status")
      == if is_split { "accepted" } else { "rejected" }
    expect channel_of(boss, thread) == if is_split { halves(accepted).1 } else { channel }
  })
}

test "taking someone off a channel as it's split either shuts them out, or is refused" {
  with_server(() => {
    boss = signed_in("boss")
    channel = new_channel(boss, "billing", ["boss"], is_private: true)
    thread = new_thread(boss, channel, "tax")
    proposal = propose(boss, halving_of(channel))
    (accepted, removed) = simulate(
      only: [],
      () => tasks.all(
        () => accept_proposal(boss, proposal),
        () => boss.delete("/channels/{channel}/members/boss"),
      ),
    )

    expect accepted.status() == 200
    expect removed.status() == 204 or removed.text_at("error") == "replaced"
    expect boss.get("/threads/{thread}").status() == if removed.status() == 204 { 404 } else { 200 }
  })
}

test "a watch that races with a split either moves with it, or is refused" {
  with_server(() => {
    boss = signed_in("boss")
    channel = new_channel(boss, "billing", [])
    proposal = propose(boss, halving_of(channel))
    (accepted, started) = simulate(only: [], () => {
      tasks.all(
        () => accept_proposal(boss, proposal),
        () => boss.put("/channels/{channel}/watches/tax", ""),
      )
    })

    expect started.status() == 204 or started.text_at("error") == "replaced"
    expect watching_in(boss, channel) == "[]"
    expect watching_in(boss, halves(accepted).1)
      == if started.status() == 204 { `["tax"]` } else { "[]" }
  })
}

test "a reply and an opening that race with a split both keep their unread marks" {
  with_server(() => {
    boss = signed_in("boss")
    ann = joined(boss, "ann")
    channel = new_channel(boss, "billing", ["ann"])
    thread = new_thread(boss, channel, "tax")
    proposal = propose(boss, halving_of(channel))
    (accepted, (opened, _)) = simulate(
      only: [],
      () => tasks.all(
        () => accept_proposal(boss, proposal),
        () => tasks.all(() => ann.post("/threads/{thread}/open", ""), () => write_in(boss, thread)),
      ),
    )

    expect channel_of(ann, thread) == halves(accepted).1
    expect opened.int_at("messages.size") + unread_in(ann, thread) == 2
  })
}

test "whatever fails, a split is made whole or not at all, and a retry completes it" {
  set_time_limit(5m)
  with_server(() => {
    Billing { boss, ann, channel, .. } = billing()
    proposal = reviewed(boss)
    retrying = boss.with_header("idempotency-key", "split")
    first = simulate(() => accept_proposal(retrying, proposal))

    is_accepted = boss.get(path_of(proposal)).text_at("status") == "accepted"
    if first.end is :status(200) { expect is_accepted }
    expect thread_count(ann, channel) == if is_accepted { 0 } else { 10 }

    (for_fraud, for_tax) = halves(accept_proposal(retrying, proposal))
    expect [channel, for_fraud, for_tax].map(id => thread_count(ann, id)) == [0, 5, 5]
    expect ann.get("/inbox").int_at("threads.size") == 5
  })
}
