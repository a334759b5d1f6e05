// These tests find each route by themselves, including any that's added later.
import json
import server/access_test { Customer }
import server/request_search
import server/scenarios { anonymous }
import server/two_worlds
import ./scenes {
  PartBody, accept_proposal, joined, merger_of, move, new_channel, path_of, propose, read_thread,
  signed_in, split_of, unwatch, watch, with_server,
}

with scenarios

fn post_as(name: Str) -> Text {
  json.object()
    .put("title", "{name} title")
    .put("topics", ["{name}-topic"])
    .put("text", "{name} text")
    .finish()
}

// The access test copies the set-up's requests, so its plans have both optional fields. An `until`
// can't be in the future, so this is the hour at which every scene begins.
fn full_span() -> json.Writer {
  json.object().put("weeks", 2).put("until", "2027-03-01T09:00:00Z")
}

// Here a "customer" is one person with a private channel of their own, which is split in two.
// Proposals to merge the halves, and to split one further, are left waiting.
fn set_up(name: Str) -> Customer {
  boss = signed_in("boss")
  (person, spare) = (joined(boss, name), joined(boss, "{name}-spare"))
  channel = new_channel(boss, name, [name, "{name}-spare"], is_private: true)
  thread = person.post("/channels/{channel}/threads", post_as(name)).text_at("id")
  read_thread(spare, thread)
  watch(person, channel, ["{name}-topic"])
  _ = spare.post("/threads/{thread}/replies", json.object().put("text", "{name} reply").finish())

  // The test varies the texts that have a customer's name in them, so its own parts all differ.
  parts =
    ["{name}-a", "{name}-b"].map(half => PartBody { name: half, topics: ["{half}1", "{half}2"] })
  names = json.object().put("names", ["{name}-a", "{name}-b"]).finish()
  accepted = accept_proposal(boss, propose(boss, split_of(channel, parts), full_span()), names)
  halves: List<Text> = [accepted.text_at("parts.0.channel"), accepted.text_at("parts.1.channel")]

  for half in halves.reversed() { expect move(person, thread, half).status() == 200 }
  unwatch(person, halves[0], "{name}-topic")
  watch(person, halves[0], ["{name}-topic"])
  for at in 0..10 {
    _ = person.post("/channels/{halves[at % 2]}/threads", post_as(name))
  }

  expect boss.post("/reviews", `{}`).int_at("proposals.size") > 0
  other = new_channel(boss, "{name}-other", [name, "{name}-spare"], is_private: true)
  _ = propose(boss, merger_of(halves + [other], name), full_span())
  _ = propose(boss, split_of(halves[1], parts), full_span())
  _ = person.get("/channels/{halves[0]}/threads")

  Customer {
    people: [person],
    staff: [boss],
    staff_only: [
      "POST /people",
      "DELETE /people/:name",
      "PUT /people/:name",
      "POST /channels",
      "/channels/:id/members/*",
      "/proposals/*",
      "/reviews",
    ],
    leavers: [(spare, boss.new_request("DELETE", "/people/{name}-spare", ""))],
  }
}

test "each route keeps private channels from outsiders" {
  set_time_limit(10m)
  access_test.run(with_server, set_up, [
    :shared_reply("GET /people"),

    // A new invitation's code works for whoever is handed it. people.tests covers old ones.
    :shared_input("POST /join", "code"),
    :outlives_removal("POST /join"),
  ])
}

test "no sequence of requests breaks a rule, panics or gets a 500" (seed: request_search.Seed) {
  set_time_limit(10m)
  request_search.run(with_server, seed, set_up)
}

test "outsiders can't tell that a private channel has a thread" {
  two_worlds.run(with_server, worlds => {
    boss = signed_in("boss")
    (ann, bo) = (joined(boss, "ann"), joined(boss, "bo"))
    channel = new_channel(boss, "audit", ["ann"], is_private: true)
    _ = worlds.secretly(
      owner: ann,
      outsiders: [bo, anonymous()],
      () => ann.post("/channels/{channel}/threads", post_as("ann")),
    )
  })
}

test "each route reads a body whose fields are all at their limits" {
  with_server(() => {
    boss = signed_in("boss")
    channel = new_channel(boss, "billing", [])
    slugs = List.filled_by(5, at => at.zero_pad(32))
    names = List.filled_by(12, at => at.zero_pad(80))
    plan = split_of(channel, names.map(name => PartBody { name, topics: [] }))
    everyone = List.filled(2_000, slugs[0])
    (title, text) = ("😀".repeat(200), "😀".repeat(8_000))

    for (path, body, status) in [
      ("/people", json.object().put("name", slugs[0]).finish(), 201),
      (
        "/channels",
        json.object()
          .put("name", "c".repeat(80))
          .put("is_private", true)
          .put("members", everyone)
          .finish(),
        201,
      ),
      (
        "/channels/{channel}/threads",
        json.object().put("title", title).put("topics", slugs).put("text", text).finish(),
        201,
      ),
      ("/proposals", json.object().put("plan", plan).finish(), 201),
      ("{path_of(propose(boss, plan))}/accept", json.object().put("names", names).finish(), 200),
    ] {
      expect boss.post(path, body.replace("😀", `\ud83d\ude00`)).status() == status
    }
  })
}
