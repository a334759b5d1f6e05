import server/scenarios
import ./scenes {
  Billing, accept_proposal, billing, halves, joined, merger_of, new_thread, propose, reviewed,
  unread_in, watch, watching_in, with_server,
}

with scenarios

test "each subscriber is told of the new channels, and can overrule a suggestion" {
  with_server(() => {
    Billing { boss, ann, bo, .. } = billing()
    proposal = reviewed(boss)
    expect ann.get("/suggestions").int_at("suggestions.size") == 0
    for_fraud = accept_proposal(boss, proposal).text_at("parts.0.channel")

    shown = ann.get("/suggestions")
    expect shown.text_at("suggestions.0.id") == for_fraud
    expect shown.json_at("suggestions.0.topics") == `["fraud"]`
    expect [0, 1].map(at => shown.json_at("suggestions.{at}.is_suggested")) == ["false", "true"]
    expect [0, 1].map(at => shown.json_at("suggestions.{at}.is_subscribed")) == ["false", "true"]
    expect joined(boss, "cy").get("/suggestions").int_at("suggestions.size") == 0

    expect ann.put("/channels/{for_fraud}/subscription", "").status() == 204
    expect ann.get("/suggestions").json_at("suggestions.0.is_subscribed") == "true"
    watch(ann, for_fraud, ["vat", "tax"])
    expect ann.get("/suggestions").json_at("suggestions.0.watching") == `["tax","vat"]`
    expect bo.get("/suggestions").json_at("suggestions.0.watching") == "[]"
    expect ann.delete("/suggestions/{for_fraud}").status() == 204
    expect ann.delete("/suggestions/{for_fraud}").status() == 404
    expect [ann, bo].map(member => member.get("/suggestions").int_at("suggestions.size")) == [1, 2]
    expect unread_in(ann, new_thread(boss, for_fraud, "fraud")) == 1
  })
}

test "a suggestion doesn't show a private channel to someone who was taken off it" {
  with_server(() => {
    Billing { boss, ann, .. } = billing(is_private: true)
    for_fraud = accept_proposal(boss, reviewed(boss)).text_at("parts.0.channel")
    expect boss.delete("/channels/{for_fraud}/members/ann").status() == 204
    expect not ann.get("/suggestions").contains("fraud")
  })
}

test "a merger's notice takes the place of its channels', and a mere watcher gets none" {
  with_server(() => {
    Billing { boss, ann, channel, .. } = billing()
    cy = joined(boss, "cy")
    watch(cy, channel, ["tax"])
    (fraud, tax) = halves(accept_proposal(boss, reviewed(boss)))
    expect [fraud, tax].map(part => watching_in(cy, part)) == [`["tax"]`, `["tax"]`]
    expect [ann, cy].map(member => member.get("/suggestions").int_at("suggestions.size")) == [2, 0]

    expect accept_proposal(boss, propose(boss, merger_of([fraud, tax], "billing"))).status() == 200
    expect [ann, cy].map(member => member.get("/suggestions").int_at("suggestions.size")) == [1, 0]
    shown = ann.get("/suggestions")
    expect shown.text_at("suggestions.0.name") == "billing"
    expect shown.json_at("suggestions.0.is_suggested") == "true"
    expect shown.json_at("suggestions.0.watching") == `["tax"]`
  })
}
