// What a review and a plan made by hand do at the limit on a replay.
import json
import server/scenarios { day, move_clock }
import ./scenes {
  add_threads, billing, counts_in, halving_of, joined, limit_replays_to, merger_of, new_channel,
  propose, signed_in, with_server, write_in,
}

with scenarios

test "a review skips a channel that's too large to replay, and a plan for it is refused" {
  with_server(() => {
    limit_replays_to(220)
    boss = billing().boss
    all = new_channel(boss, "all", ["ann", "bo"])
    _ = add_threads(boss, all, "news", 11, [])

    review = boss.post("/reviews", `{}`)
    expect review.status() == 200 and review.int_at("proposals.size") == 1
    expect counts_in(review, "proposals.0.counts") == [10, 20, 10, 10, 0, 0]
    expect review.json_at("skipped")
      == "[{json.object().put("id", all).put("name", "all").finish()}]"

    refusal = propose(boss, halving_of(all))
    expect refusal.status() == 422 and refusal.text_at("error") == "too_large"
    expect refusal.text_at("message").contains("fewer weeks")

    // Only the messages of the period count toward the limit, even in a thread that goes on.
    move_clock(day * 8)
    write_in(boss, boss.get("/channels/{all}/threads").text_at("threads.0.id"))
    one_week = json.object().put("weeks", 1)
    expect propose(boss, halving_of(all), one_week).int_at("counts.messages") == 1
    expect boss.post("/reviews", `{"weeks":1}`).json_at("skipped") == "[]"
  })
}

// A channel with that many threads on each topic. Ann reads tax, and Bo fraud.
type Threads = Int where 5 <= it <= 7
data Traffic { tax: Threads, fraud: Threads? }

fn Traffic.messages(self) -> Int { @tax + (@fraud else 0) }

type Room = Int where 4 <= it <= 18

// Each message has two deliveries, and so the size 22.
test "whatever fits the limit is replayed whole, and nothing else is" (
  channels: [Traffic; 4],
  room: Room,
  is_one_short: Bool,
) {
  set_time_limit(5m)
  with_server(() => {
    limit = room * 22 - Int(is_one_short)
    limit_replays_to(limit)
    boss = signed_in("boss")
    (ann, bo) = (joined(boss, "ann"), joined(boss, "bo"))

    // By id, in the reverse order of their names.
    var made = Map<Text, Traffic>()
    for at, traffic in channels {
      id = new_channel(boss, "c{9 - at}", ["ann", "bo"])
      _ = add_threads(boss, id, "tax", traffic.tax, [ann])
      _ = add_threads(boss, id, "fraud", traffic.fraud else 0, [bo])
      made[id] = traffic
    }

    review = json.parse(boss.post("/reviews", `{}`).body)
    expect review.at("skipped").items().list().map(it => it.at("id").text())
      == made.keys().reversed().filter(id => messages_in(made, [id]) * 22 > limit)

    var left_alone = copy made
    for proposal in review.at("proposals").items() {
      sources = proposal.at("sources").items().list().map(it => it.at("id").text())
      messages = messages_in(made, sources)
      expect messages * 22 <= limit and proposal.at("counts").at("messages").int() == messages
      left_alone.retain((id, _) => not sources.has(id))
    }

    for id, traffic in left_alone {
      expect traffic.fraud is none or traffic.messages() * 22 > limit
      expect not left_alone.any((other, like) => {
        other != id
          and (traffic.fraud else like.fraud) is none
          and messages_in(made, [id, other]) * 22 <= limit
      })
    }

    for size in 1..=3 {
      ids = copy made.keys()[..size]
      reply = propose(boss, if size == 1 { halving_of(ids[0]) } else { merger_of(ids) })
      if messages_in(made, ids) * 22 <= limit {
        expect reply.int_at("counts.messages") == messages_in(made, ids)
      } else {
        expect reply.text_at("error") == "too_large"
      }
    }
  })
}

fn messages_in(channels: Map<Text, Traffic>, ids: [Text]) -> Int {
  ids.filter_map(id => channels.get(id)).sum(traffic => traffic.messages())
}
