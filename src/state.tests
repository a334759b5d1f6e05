// These tests break each rule in `State.rules` on purpose. The routes never do, so nothing else
// would notice if a rule were weakened.
import ./advice
import ./messaging
import ./plan { Part, Parts }
import ./proposal { Decision }
import ./reorganize
import ./samples {
  add_message, add_open_channel, add_traffic, all_time, history_of, people, start_thread,
}

// Ann (0) has written the thread "t0" in "billing", and Bo (1) follows it. Bo subscribes there, and
// reads only its threads on fraud. The pending proposal "p" splits it, and drops him from tax.
fn sample() -> State {
  var state = State {}
  for name in ["ann", "bo", "cy"] { state.add_person(name, name) }
  add_open_channel(edit state, "billing", [1])
  add_open_channel(edit state, "tax", [])
  state.add_channel("audit", Channel {
    name: "audit",
    access: :private(people([0])),
    subscribers: Set(),
  })

  messaging.set_following(
    edit state,
    start_thread(edit state, "billing", "tax", 0),
    PersonId(1),
    true,
  )
  add_traffic(edit state, "billing", "tax", 4, [])
  add_traffic(edit state, "billing", "fraud", 1, [1])
  _ = start_thread(edit state, "tax", "tax", 0)

  parts: Parts = ["tax", "fraud"].map(topic => Part { name: "on-{topic}", topics: Set.of([topic]) })
  split = advice.split(history_of(state, "billing"), parts, all_time)
  state.proposals.insert("p", Proposal { advice: split, made_at: Moment.epoch() })
  state
}

// Returns the name of the first rule that the edit breaks, or "".
fn broken_by(user_id: Str, role: Int, make_edit: fn(edit State)) -> Text {
  before = sample()
  var after = copy before, tx = saved_state.fake_tx(user_id, Moment.epoch(), role: role)
  make_edit(edit after)
  saved_state.run_rules(before, after, edit tx)
  tx.broken_rule.map(broken => "{broken.text()}") else ""
}

const halves: List<Text> = ["on-tax", "on-fraud"]

fn decide(edit state: State, is_accepted: Bool) {
  _ = state.proposals.update("p", saved => saved.decision = Decision {
    is_accepted,
    by: PersonId(0),
    at: Moment.epoch(),
    channels: halves,
  })
}

fn accept(edit state: State) {
  plan = state.proposals.get("p")?.advice.plan else panic("the sample has it")
  reorganize.carry_out(edit state, plan, halves, plan.parts.map(part => part.name))
  decide(edit state, true)
}

fn move_to(edit state: State, channel: Str, thread: Str = "t0") {
  _ = state.placements.update(thread, place => place.channel = channel)
}

// Returns the rule that's broken by an acceptance that also makes this edit.
fn broken_on_accepting(make_edit: fn(edit State)) -> Text {
  broken_by("ann", 1, state => {
    accept(edit state)
    make_edit(edit state)
  })
}

fn replace_channel(edit state: State, id: Str) {
  _ = state.channels.update(id, channel => channel.replaced_by = ["audit"])
}

test "people stay, and only an administrator changes a channel's members" {
  expect broken_by("ann", 1, state => state.people.remove("bo")).contains("never edited")
  for role in [0, 1] {
    broken = broken_by("bo", role, state => {
      _ = state.channels.update("audit", channel => channel.add_member(PersonId(1)))
    })

    expect broken.contains("who may read a channel") == (role == 0)
  }
}

test "not even an administrator opens a private channel, or closes an open one" {
  expect broken_by("ann", 1, state => {
    _ = state.channels.update("audit", channel => channel.access = :open)
  }).contains("stays private")

  expect broken_by("ann", 1, state => {
    _ = state.channels.update("billing", channel => channel.access = :private(people([0, 1])))
  }).contains("stays open")
}

test "a thread is placed by its first label, which never changes" {
  for topic in ["tax", "vat"] {
    broken = broken_by("ann", 0, state => {
      messaging.add_thread(edit state, "new", "billing", "A title", ["tax", "vat"], Moment.epoch())
      _ = state.placements.update("new", place => place.main_topic = topic)
    })

    expect broken.contains("first label") == (topic == "vat")
  }

  expect broken_by("ann", 1, state => {
    _ = state.placements.update("t0", place => place.main_topic = "vat")
  }).contains("first label")

  expect broken_by("ann", 1, state => {
    _ = state.threads.update("t0", thread => thread.topics = ["vat", "tax"])
  }).contains("first label")
}

test "a thread can't be left without a channel that's in use" {
  expect broken_by("ann", 1, state => state.placements.remove("t0")).contains("every thread")
  expect broken_by("ann", 1, state => move_to(edit state, "nowhere")).contains("every thread")
  expect broken_by("ann", 1, state => state.channels.remove("tax")).contains("never removed")
  expect broken_by("ann", 1, state => replace_channel(edit state, "billing")).contains("empty")
  expect broken_by("ann", 1, state => {
    replace_channel(edit state, "tax")
    move_to(edit state, "tax")
  }).contains("every thread")
}

test "a thread moves only by an administrator's acceptance, and among the same readers" {
  expect broken_by("ann", 1, state => accept(edit state)) == ""
  expect broken_by("ann", 0, state => {
    decide(edit state, true)
    move_to(edit state, "tax")
  }).contains("accepts")

  expect broken_by("ann", 1, state => move_to(edit state, "tax")).contains("accepts")
  expect broken_on_accepting(state => decide(edit state, false)).contains("accepts")
  expect broken_on_accepting(state => move_to(edit state, "audit")).contains("who may read it")
}

test "not even an empty channel is replaced without an acceptance" {
  expect broken_by("ann", 1, state => replace_channel(edit state, "audit")).contains("accepts")
}

test "an acceptance has to put threads and subscribers where its plan does" {
  expect broken_by("ann", 1, state => decide(edit state, true)).contains("own plan")
  expect broken_on_accepting(state => move_to(edit state, "on-fraud")).contains("own plan")
  expect broken_on_accepting(state => replace_channel(edit state, "billing")).contains("own plan")

  // Bo is dropped from tax but not from fraud, and Cy never subscribed.
  for (channel, subscribers) in [
    ("on-tax", people([1])),
    ("on-fraud", Set()),
    ("on-fraud", people([1, 2])),
  ] {
    expect broken_on_accepting(state => {
      _ = state.channels.update(channel, part => part.subscribers = subscribers)
    }).contains("own plan")
  }
}

test "an acceptance can't touch other channels, or any message or unread mark" {
  expect broken_on_accepting(state => move_to(edit state, "on-tax", "t6")).contains("own plan")
  expect broken_on_accepting(state => replace_channel(edit state, "audit")).contains("own plan")
  expect broken_on_accepting(state => state.unread.remove((1, "t0"))).contains("own plan")
  expect broken_on_accepting(state => state.messages.remove(("t0", 1))).contains("own plan")
  expect broken_on_accepting(state => state.texts.remove(("t0", 1))).contains("own plan")
  expect broken_on_accepting(state => {
    messaging.set_following(edit state, "t0", PersonId(0), true)
  }).contains("own plan")
}

test "writers stay, and only a follower ends their following" {
  expect broken_by("ann", 1, state => {
    _ = state.threads.update("t0", thread => thread.writers.clear())
  }).contains("a writer stays")

  for user in ["ann", "bo"] {
    broken =
      broken_by(user, 1, state => messaging.set_following(edit state, "t0", PersonId(1), false))
    expect broken.contains("a follower") == (user == "ann")
  }
}

test "a message can't skip a writer or a follower" {
  expect broken_by("ann", 0, state => add_message(edit state, "t0", 0)) == ""
  for author in [0, 1] {
    unsent = Message { author: PersonId(author), posted_at: Moment.epoch(), deliveries: [] }
    expect broken_by("ann", 0, state => state.messages.insert(("t0", 2), unsent))
      .contains("reaches")
  }
}

test "a proposal's counts can't be edited" {
  broken = broken_by("ann", 1, state => {
    _ = state.proposals.update("p", saved => saved.advice.counts.saved += 1)
  })

  expect broken.contains("never change")
}
