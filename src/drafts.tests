import server/scenarios { Reply, TestClient }
import ./scenes { Billing, billing, new_channel, signed_in, with_server }

with scenarios

fn draft_split(boss: TestClient, channel: Str, parts: Str) -> Reply {
  boss.post(
    "/proposals",
    `{"plan":{"kind":"split","channel":"` + channel + `","parts":` + parts + "}}",
  )
}

fn draft_merger(boss: TestClient, channels: [Text]) -> Reply {
  merger = json.object().put("kind", "merge").put("channels", channels).put("name", "merged")
  boss.post("/proposals", json.object().object("plan", merger).finish())
}

test "a split that's drawn up by hand is measured, and can be accepted" {
  with_server(() => {
    Billing { boss, ann, channel, tax, .. } = billing()
    parts = `[{"name":"rest","topics":[]},{"name":"fraud","topics":["fraud"]}]`
    expect draft_split(ann, channel, parts).status() == 403
    made = draft_split(boss, channel, parts)
    expect made.status() == 201 and made.int_at("counts.saved") == 10

    rest = boss.post("/proposals/{made.text_at("id")}/accept", `{}`).text_at("parts.0.channel")
    expect ann.get("/threads/{tax[0]}").text_at("channel") == rest
    expect draft_split(boss, channel, parts).text_at("error") == "replaced"
  })
}

test "a split needs two or more parts, with their own names and topics" {
  with_server(() => {
    Billing { boss, channel, .. } = billing()
    for parts in [
      `[]`,
      `[{"name":"a","topics":["tax"]}]`,
      `[{"name":"a","topics":["tax"]},{"name":"a","topics":["fraud"]}]`,
      `[{"name":"a","topics":["tax"]},{"name":"b","topics":["tax"]}]`,
    ] {
      expect draft_split(boss, channel, parts).status() == 400
    }
  })
}

test "a merger needs different channels that the same people may read" {
  with_server(() => {
    Billing { boss, channel, .. } = billing(is_private: true)
    open = new_channel(boss, "open", ["ann", "bo", "boss"])
    narrower = new_channel(boss, "narrower", ["ann", "boss"], is_private: true)
    same = new_channel(boss, "same", ["boss", "bo", "ann"], is_private: true)
    for other in [open, narrower] {
      expect draft_merger(boss, [channel, other]).text_at("error") == "different_access"
      expect draft_merger(boss, [other, same, channel]).text_at("error") == "different_access"
    }

    expect draft_merger(boss, [channel]).status() == 400
    expect draft_merger(boss, [channel, channel]).status() == 400
    expect draft_merger(boss, [channel, "unknown"]).status() == 404
    expect draft_merger(boss, [channel, same]).int_at("counts.deliveries") == 20
  })
}

test "a split or a merger takes up to twelve channels" {
  with_server(() => {
    boss = signed_in("boss")
    channels = List.filled_by(13, at => new_channel(boss, "channel-{at}", []))
    for (size, status) in [(12, 201), (13, 400)] {
      parts = List.filled_by(size, at => `{"topics":[],"name":` + json.quote("part-{at}") + "}")
      expect draft_split(boss, channels[0], "[{parts.join(",")}]").status() == status
      expect draft_merger(boss, channels[..size]).status() == status
    }
  })
}
