// Runs generated steps on the server and on a plain model, and compares them after each. This
// covers what the proofs leave to the handlers, and that every valid request is accepted.
import json
import server/scenarios { Reply, TestClient }
import ./scenes {
  PartBody, accept_proposal, joined, merger_of, move, new_channel, propose, restart, signed_in,
  split_of, unwatch, watch, watching_in, with_server,
}

with scenarios

type Who = ann | bo | cy
type Topic = fraud | tax
type Label = fraud | tax | other
type InThread = reply | open | follow | unfollow
type InChannel = subscribe | unsubscribe | add | remove

// A `u8` counts round the threads or the channels that there are. A habit is five threads that one
// person reads, which is enough for a split to drop people.
type Step =
  | post(Who, Topic, u8, also: Label)
  | habit(Who, Topic, u8)
  | in_thread(Who, InThread, u8)
  | in_channel(Who, InChannel, u8)
  | watch(Who, Label, u8)
  | unwatch(Who, Label, u8)
  | move(Who, thread: u8, to: u8)
  | move_as_admin(thread: u8, to: u8)
  | split(u8)
  | merge(u8)
  | leave_and_return(Who)
  | restart

type Steps = List<Step> where it.size <= 14

data Sent { number: Int, to: Who, is_involved: Bool, is_by_watch: Bool, is_opened: Bool = false }

data ModelThread {
  id: Text,
  channel: Text,
  topic: Topic,
  labels: List<Text>,
  authors: List<Who> = [],
  followers: Set<Who> = Set(),
  sent: List<Sent> = [],
}

fn ModelThread.was_useful(self, sent: Sent) -> Bool {
  sent.is_opened or @authors[sent.number..].has(sent.to)
}

type Watches = Set<(Who, Text)>

fn ModelThread.is_watched_by(self, who: Who, watches: Watches) -> Bool {
  watches.any(((holder, label)) => holder == who and @labels.has(label))
}

fn labels_of(who: Who, watches: Watches) -> List<Text> {
  watches.keys().filter(((holder, _)) => holder == who).map(((_, label)) => label).sorted()
}

data ModelChannel { id: Text, members: Set<Who>, subscribers: Set<Who>, watches: Watches = Set() }

fn ModelChannel.take_off(edit self, who: Who) {
  @members.swap_remove(who)
  @subscribers.swap_remove(who)
  @watches.retain(((holder, _)) => holder != who)
}

data Model {
  boss: TestClient,
  clients: List<TestClient>,
  channels: List<ModelChannel>,  // that are in use, which are all private
  threads: List<ModelThread> = [],
  names_used: Int = 0,
}

fn Model.home_of(self, thread: ModelThread) -> ModelChannel {
  @channels.first_where(channel => channel.id == thread.channel) else panic("it's always in one")
}

fn Model.deliver(edit self, at: Int, author: Who) {
  home = copy @home_of(@threads[at])
  edit thread = @threads[at]
  for to in Who.all {
    is_involved = thread.authors.has(to) or thread.followers.has(to)
    is_by_watch =
      not is_involved and not home.subscribers.has(to) and thread.is_watched_by(to, home.watches)
    if to != author
        and home.members.has(to)
        and (is_involved or home.subscribers.has(to) or is_by_watch) {
      thread.sent.push(Sent { number: thread.authors.size, to, is_involved, is_by_watch })
    }
  }

  thread.authors.push(author)
}

fn Model.post(edit self, author: Who, topic: Topic, at: Int, also: Label = :other) -> Bool {
  labels = Set<Text>.of([topic.name, also.name]).keys()
  channel = copy @channels[at].id
  body = json.object().put("title", "t").put("topics", labels).put("text", "t")
  reply = @clients[Int(author)].post("/channels/{channel}/threads", body.finish())
  is_member = @channels[at].members.has(author)
  expect reply.status() == if is_member { 201 } else { 404 }
  if is_member {
    @threads.push(ModelThread { id: reply.text_at("id"), channel, topic, labels })
    @deliver(@threads.size - 1, author)
  }

  is_member
}

fn Model.in_thread(edit self, who: Who, action: InThread, at: Int) {
  (client, path) = (@clients[Int(who)], "/threads/{@threads[at].id}")
  (reply, status) = match action {
    :reply => (client.post("{path}/replies", `{"text":"t"}`), 201)
    :open => (client.post("{path}/open", ""), 200)
    :follow => (client.put("{path}/follow", ""), 204)
    :unfollow => (client.delete("{path}/follow"), 204)
  }

  is_member = @home_of(@threads[at]).members.has(who)
  expect reply.status() == if is_member { status } else { 404 }
  if not is_member { return }
  match action {
    :reply => @deliver(at, who)
    :open => for edit sent in @threads[at].sent {
      if sent.to == who { sent.is_opened = true }
    }
    :follow => @threads[at].followers.add(who)
    :unfollow => @threads[at].followers.swap_remove(who)
  }
}

fn Model.in_channel(edit self, who: Who, action: InChannel, at: Int) {
  (client, path) = (@clients[Int(who)], "/channels/{@channels[at].id}")
  reply = match action {
    :subscribe => client.put("{path}/subscription", "")
    :unsubscribe => client.delete("{path}/subscription")
    :add => @boss.put("{path}/members/{who.name}", "")
    :remove => @boss.delete("{path}/members/{who.name}")
  }

  edit channel = @channels[at]
  is_allowed = channel.members.has(who) or action is :add | :remove
  expect reply.status() == if is_allowed { 204 } else { 404 }
  if not is_allowed { return }
  if action is :add { channel.members.add(who) }
  if action is :remove { channel.take_off(who) }
  if action is :add | :subscribe {
    channel.subscribers.add(who)
  } else {
    channel.subscribers.swap_remove(who)
  }
}

fn Model.set_watch(edit self, who: Who, label: Label, at: Int, is_wanted: Bool) {
  (client, path) = (@clients[Int(who)], "/channels/{@channels[at].id}/watches/{label.name}")
  reply = if is_wanted { client.put(path, "") } else { client.delete(path) }
  edit channel = @channels[at]
  expect reply.status() == if channel.members.has(who) { 204 } else { 404 }
  if not channel.members.has(who) { return }
  watch: (Who, Text) = (who, label.name)
  if is_wanted { channel.watches.add(watch) } else { channel.watches.swap_remove(watch) }
}

// With no `mover`, it's the administrator, who may read every channel.
fn Model.move(edit self, mover: Who?, at: Int, to: Int) {
  (thread, home, channel) = (@threads[at], @home_of(@threads[at]), @channels[to])
  var client = copy @boss, status = if home.members == channel.members { 200 } else { 409 }
  if mover is some(who) {
    client = @clients[Int(who)]
    if not home.members.has(who) {
      status = 404
    } else if who != thread.authors[0] {
      status = 403
    } else if not channel.members.has(who) {
      status = 404
    }
  }

  expect move(client, thread.id, channel.id).status() == status
  if status == 200 { @threads[at].channel = channel.id }
}

// There are too few topics here to reach the limit of ten.
fn Model.suggested_watches(
  self,
  sources: [ModelChannel],
  dropped: [Set<Who>],
  part_for: fn(Topic) -> Int,
) -> Watches {
  var suggested = Watches()
  for thread in @threads {
    if not sources.any(source => source.id == thread.channel) { continue }
    for who in Who.all {
      if dropped.any(part => part.has(who))
          and not dropped[part_for(thread.topic)].has(who)
          and (thread.authors.has(who)
            or thread.sent.any(
              sent => sent.to == who and not sent.is_by_watch and thread.was_useful(sent)
            )) {
        suggested.add((who, thread.topic.name))
      }
    }
  }

  suggested
}

data Suggested is json.Json { name: Text, topics: List<Text> }

fn Model.new_name(edit self) -> Text {
  @names_used += 1
  "part-{@names_used}"
}

// Checks a proposal's counts and watches, and then accepts it. Who is dropped is the server's
// choice.
fn Model.accept(edit self, proposal: Reply, sources: [ModelChannel], part_for: fn(Topic) -> Int) {
  var saved = 0, lost = 0, added = 0, subscribers = Set<Who>(), held = Watches()
  for source in sources {
    subscribers.add_all(source.subscribers)
    held.add_all(source.watches)
  }

  dropped = List.filled_by(proposal.int_at("parts.size"), at => {
    Set.of(Who.all.filter(who => proposal.json_at("parts.{at}.dropped").contains(who.name)))
  })

  suggested = @suggested_watches(sources, dropped, part_for)
  shown = Who.all.map(who => Suggested { name: who.name, topics: labels_of(who, suggested) })
  expect proposal.json_at("watches") == json.encode(shown.filter(it => not it.topics.is_empty()))

  accepted = accept_proposal(@boss, proposal)
  @channels.retain(channel => not sources.has(channel))
  for at, left_out in dropped {
    @channels.push(ModelChannel {
      id: accepted.text_at("parts.{at}.channel"),
      members: sources[0].members,
      subscribers: subscribers.difference(left_out),
      watches: held.union(suggested.filter(((who, _)) => left_out.has(who))),
    })
  }

  for edit thread in @threads {
    home = sources.first_where(source => source.id == thread.channel) else continue
    for number, author in thread.authors {
      added += Who.all.count(who => {
        (subscribers.has(who) or thread.is_watched_by(who, held))
          and not (home.subscribers.has(who) or thread.is_watched_by(who, home.watches))
          and who != author
          and not thread.sent.any(
            sent => sent.number == number and sent.to == who and sent.is_involved
          )
      })
    }

    thread.channel = accepted.text_at("parts.{part_for(thread.topic)}.channel")
    for sent in thread.sent {
      if sent.is_involved or not dropped[part_for(thread.topic)].has(sent.to) { continue }
      if thread.is_watched_by(sent.to, held.union(suggested)) { continue }
      if thread.was_useful(sent) { lost += 1 } else { saved += 1 }
    }
  }

  expect (accepted.int_at("counts.saved"), accepted.int_at("counts.lost")) == (saved, lost)
  expect accepted.int_at("counts.added") == added
}

fn Model.take_step(edit self, step: Step) {
  match step {
    :post(who, topic, pick, also) => _ = @post(who, topic, Int(pick) % @channels.size, also)
    :habit(who, topic, pick) => for _ in 0..5 {
      author = if who is :ann { Who.bo } else { :ann }
      if @post(author, topic, Int(pick) % @channels.size) {
        @in_thread(who, :open, @threads.size - 1)
      }
    }
    :in_thread(who, action, pick) => @in_thread(who, action, Int(pick) % @threads.size)
    :in_channel(who, action, pick) => @in_channel(who, action, Int(pick) % @channels.size)
    :watch(who, label, pick) => @set_watch(who, label, Int(pick) % @channels.size, true)
    :unwatch(who, label, pick) => @set_watch(who, label, Int(pick) % @channels.size, false)
    :move(who, pick, to) => @move(who, Int(pick) % @threads.size, Int(to) % @channels.size)
    :move_as_admin(pick, to) => @move(none, Int(pick) % @threads.size, Int(to) % @channels.size)
    :split(pick) => {
      source = copy @channels[Int(pick) % @channels.size]
      parts = Topic.all.map(topic => PartBody { name: @new_name(), topics: [topic.name] })
      @accept(propose(@boss, split_of(source.id, parts)), [source], topic => Int(topic))
    }
    :merge(pick) => if @channels.size >= 2 {
      pair = [0, 1].map(next => copy @channels[(Int(pick) + next) % @channels.size])
      name = @new_name()
      proposal = propose(@boss, merger_of(pair.map(source => source.id), name))
      if pair[0].members == pair[1].members {
        @accept(proposal, pair, _ => 0)
      } else {
        expect proposal.text_at("error") == "different_access"
      }
    }
    :leave_and_return(who) => {
      expect @boss.delete("/people/{who.name}").status() == 204
      expect @boss.put("/people/{who.name}", "").status() == 204
      @clients[Int(who)] = signed_in(who.name)
      for edit channel in @channels { channel.take_off(who) }
    }
    :restart => restart()
  }
}

// Each thread in a list, with its channel and the reader's unread count.
fn listed(reader: TestClient, path: Str) -> List<(Text, Text, Int)> {
  reply = reader.get("{path}?limit=200")
  threads = json.parse(reply.body).at("threads").items().list()
  threads.map(it => (it.at("id").text(), it.at("channel").text(), it.at("unread").int())).sorted()
}

fn Model.expect_same(self, who: Who) {
  client = @clients[Int(who)]
  readable = @threads
    .filter(thread => @home_of(thread).members.has(who))
    .map(thread => {
      (
        copy thread.id,
        copy thread.channel,
        thread.sent.count(sent => sent.to == who and not sent.is_opened),
      )
    })
    .sorted()

  expect listed(client, "/inbox") == readable.filter(((_, _, unread)) => unread > 0)

  joined_channels = @channels.filter(channel => channel.members.has(who))
  expect client.get("/channels").int_at("channels.size") == joined_channels.size
  for channel in joined_channels {
    expect watching_in(client, channel.id) == json.encode(labels_of(who, channel.watches))
  }

  expect joined_channels
      .flat_map(channel => listed(client, "/channels/{channel.id}/threads"))
      .sorted()
    == readable
}

// It starts with two audiences, so that the first split has someone to drop.
fn play(steps: [Step]) {
  with_server(() => {
    boss = signed_in("boss")
    clients = Who.all.map(who => joined(boss, who.name))
    id = new_channel(boss, "billing", ["ann", "bo", "cy", "boss"], is_private: true)
    expect boss.delete("/channels/{id}/subscription").status() == 204
    everyone = Set.of(Who.all)
    var model = Model {
      boss,
      clients,
      channels: [ModelChannel { id, members: everyone, subscribers: everyone }],
    }

    model.take_step(:habit(:cy, :tax, 0))
    model.take_step(:habit(:bo, :fraud, 0))
    for step in steps {
      model.take_step(step)
      for who in Who.all { model.expect_same(who) }
    }
  })
}

test "the server agrees with a plain model" (steps: Steps) {
  set_time_limit(5m)
  play(steps)
}

test "it agrees through a split, a removal, a merger and a second split" {
  play([
    :in_thread(:cy, :follow, 5),
    :in_thread(:cy, :reply, 6),
    :in_thread(:bo, :open, 0),
    :in_thread(:ann, :reply, 5),
    :split(0),
    :in_thread(:ann, :reply, 5),
    :in_thread(:ann, :reply, 6),
    :post(:ann, :fraud, 0, also: :other),
    :in_channel(:cy, :remove, 0),
    :in_thread(:bo, :reply, 6),
    :merge(0),
    :in_channel(:cy, :add, 0),
    :merge(0),
    :restart,
    :habit(:ann, :tax, 0),
    :split(0),
    :in_thread(:cy, :unfollow, 5),
    :in_thread(:bo, :reply, 5),
  ])
}

test "it agrees on watches through a split, a removal, a merger and a second split" {
  play([
    :post(:ann, :fraud, 0, also: :tax),
    :in_channel(:ann, :unsubscribe, 0),
    :watch(:ann, :other, 0),
    :watch(:bo, :tax, 0),
    :in_thread(:cy, :reply, 0),
    :split(0),
    :post(:bo, :fraud, 0, also: :tax),
    :unwatch(:ann, :other, 0),
    :in_thread(:bo, :reply, 5),
    :in_channel(:bo, :remove, 1),
    :in_channel(:bo, :add, 1),
    :watch(:ann, :fraud, 1),
    :merge(0),
    :restart,
    :habit(:cy, :fraud, 0),
    :split(0),
    :leave_and_return(:ann),
    :in_thread(:bo, :reply, 5),
  ])
}

test "it agrees on moves, and on the splits and mergers that follow them" {
  play([
    :split(0),
    :watch(:ann, :tax, 0),
    :in_thread(:bo, :reply, 1),
    :move(:bo, thread: 1, to: 0),
    :move(:ann, thread: 1, to: 0),
    :move_as_admin(thread: 5, to: 1),
    :in_thread(:cy, :reply, 1),
    :in_thread(:ann, :reply, 5),
    :in_channel(:ann, :remove, 1),
    :move(:ann, thread: 5, to: 0),
    :move(:ann, thread: 1, to: 1),
    :move_as_admin(thread: 1, to: 1),
    :in_channel(:ann, :add, 1),
    :split(1),
    :move(:ann, thread: 2, to: 1),
    :restart,
    :merge(0),
  ])
}

test "the server agrees with the model once there's somewhere to move a thread" (steps: Steps) {
  set_time_limit(5m)
  play([:split(0), :move(:ann, thread: 0, to: 0)] + steps)
}
