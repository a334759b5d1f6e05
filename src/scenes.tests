// Helpers for the tests that run the real server on a simulated network, disk and clock.
import json { Json, RawJson }
import server/scenarios { Reply, TestClient, anonymous, as_user, kill, start, wait }
import ./main

// Runs a scene on a new server whose administrator is "boss".
pub fn with_server(scene: fn()) {
  scenarios.run(main.main, settings: ["ADMIN_NAME=boss", "ADMIN_PASSWORD=boss password"], scene)
}

// Kills the server, and starts it again. Any `settings` also apply to later starts.
pub fn restart(settings: [Text] = []) {
  kill()
  start(settings)
}

// Restarts the server with a lower limit on a replay. `billing` below has the size 220.
pub fn limit_replays_to(size: Int) { restart(["MAX_REPLAY={size}"]) }

pub fn signed_in(name: Str) -> TestClient {
  as_user(name)
    .with_login(anonymous().post("/login", "name={name}&password={name}+password", :form))
}

// Returns the code that lets this person join.
pub fn invited(boss: TestClient, name: Str) -> Text {
  boss.post("/people", json.object().put("name", name).finish()).text_at("code")
}

pub fn joined(boss: TestClient, name: Str) -> TestClient {
  form = "code={invited(boss, name)}&password={name}+password"
  expect anonymous().post("/join", form, :form).status() == 204
  signed_in(name)
}

// Returns the channel's id.
pub fn new_channel(boss: TestClient, name: Str, members: [Str], is_private: Bool = false) -> Text {
  body = json.object().put("name", name).put("is_private", is_private).put("members", members)
  boss.post("/channels", body.finish()).text_at("id")
}

// Starts a thread that has one label, and returns its id.
pub fn new_thread(author: TestClient, channel: Str, topic: Str) -> Text {
  labelled_thread(author, channel, [topic])
}

pub fn labelled_thread(author: TestClient, channel: Str, topics: [Str]) -> Text {
  body = json.object().put("title", "About {topics[0]}").put("topics", topics).put("text", "Hello")
  author.post("/channels/{channel}/threads", body.finish()).text_at("id")
}

pub fn write_in(author: TestClient, thread: Str) {
  expect author.post("/threads/{thread}/replies", `{"text":"Noted"}`).status() == 201
}

pub fn unread_in(reader: TestClient, thread: Str) -> Int {
  reader.get("/threads/{thread}").int_at("unread")
}

pub fn read_thread(reader: TestClient, thread: Str) {
  expect reader.post("/threads/{thread}/open", "").status() == 200
}

// Starts `count` threads, has each of `readers` open them all, and returns their ids.
pub fn add_threads(
  author: TestClient,
  channel: Str,
  topic: Str,
  count: Int,
  readers: [TestClient],
) -> List<Text> {
  threads = List.filled_by(count, _ => new_thread(author, channel, topic))
  for thread in threads {
    for reader in readers { read_thread(reader, thread) }
  }

  threads
}

pub fn channel_of(reader: TestClient, thread: Str) -> Text {
  reader.get("/threads/{thread}").text_at("channel")
}

pub fn thread_count(reader: TestClient, channel: Str) -> Int {
  reader.get("/channels/{channel}/threads").int_at("threads.size")
}

pub fn move(mover: TestClient, thread: Str, channel: Str) -> Reply {
  mover.post("/threads/{thread}/move", json.object().put("channel", channel).finish())
}

pub fn watch(watcher: TestClient, channel: Str, topics: [Str]) {
  for topic in topics {
    expect watcher.put("/channels/{channel}/watches/{topic}", "").status() == 204
  }
}

pub fn unwatch(watcher: TestClient, channel: Str, topic: Str) {
  expect watcher.delete("/channels/{channel}/watches/{topic}").status() == 204
}

// Returns the list as JSON.
pub fn watching_in(watcher: TestClient, channel: Str) -> Text {
  watcher.get("/channels/{channel}").json_at("watching")
}

// README.md's example: a channel in which the boss has started five threads on tax, which Ann read,
// and five on fraud, which Bo read. Here the boss is a member too, so that it can be private.
pub data Billing {
  boss: TestClient,
  ann: TestClient,
  bo: TestClient,
  channel: Text,
  tax: List<Text>,
  fraud: List<Text>,
}

pub fn billing(is_private: Bool = false) -> Billing {
  boss = signed_in("boss")
  (ann, bo) = (joined(boss, "ann"), joined(boss, "bo"))
  channel = new_channel(boss, "billing", ["ann", "bo", "boss"], is_private)
  fraud = add_threads(boss, channel, "fraud", 5, [bo])
  tax = add_threads(boss, channel, "tax", 5, [ann])
  Billing { boss, ann, bo, channel, tax, fraud }
}

// Runs a review, and returns the one proposal that it makes, as it was saved.
pub fn reviewed(boss: TestClient) -> Reply {
  reply = boss.post("/reviews", `{}`)
  expect reply.int_at("proposals.size") == 1
  boss.get("/proposals/{reply.text_at("proposals.0.id")}")
}

// Plans are written without the server's own types, so that they can be invalid.
pub data PartBody { name: Text, topics: List<Text> }
pub PartBody is Json

pub fn split_of(channel: Str, parts: [PartBody]) -> RawJson {
  json.object().put("kind", "split").put("channel", channel).put("parts", parts).finish_raw()
}

// A split with a part for fraud, and then one for tax.
pub fn halving_of(channel: Str) -> RawJson {
  split_of(channel, ["fraud", "tax"].map(topic => PartBody { name: topic, topics: [topic] }))
}

pub fn merger_of(channels: [Text], name: Str = "both") -> RawJson {
  json.object().put("kind", "merge").put("channels", channels).put("name", name).finish_raw()
}

// Posts a plan made by hand. `span` may have `weeks` and `until`.
pub fn propose(admin: TestClient, plan: RawJson, take span: json.Writer = json.object()) -> Reply {
  wait(2ms)  // A period ends before the current millisecond.
  admin.post("/proposals", span.put("plan", plan).finish())
}

pub fn path_of(proposal: Reply) -> Text { "/proposals/{proposal.text_at("id")}" }

pub fn accept_proposal(admin: TestClient, proposal: Reply, body: Str = `{}`) -> Reply {
  admin.post("{path_of(proposal)}/accept", body)
}

pub fn reject_proposal(admin: TestClient, proposal: Reply) -> Reply {
  admin.post("{path_of(proposal)}/reject", "")
}

// Returns the names of the channels that a proposal would replace.
pub fn sources_in(proposal: Reply) -> List<Text> {
  List.filled_by(proposal.int_at("sources.size"), at => proposal.text_at("sources.{at}.name"))
}

// Returns the ids of the two channels that a split made. For `billing`, they're fraud and then tax.
pub fn halves(accepted: Reply) -> (Text, Text) {
  (accepted.text_at("parts.0.channel"), accepted.text_at("parts.1.channel"))
}

// Returns a proposal's messages, deliveries, useful, saved, lost and added, and checks that it
// shows just those, in that order.
pub fn counts_in(proposal: Reply, at: Str = "counts") -> List<Int> {
  names = ["messages", "deliveries", "useful", "saved", "lost", "added"]
  counts = names.map(name => proposal.int_at("{at}.{name}"))
  var written = json.object()
  for position, name in names { written = written.put(name, counts[position]) }
  expect proposal.json_at(at) == written.finish()
  counts
}
