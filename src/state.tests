// These tests break each rule in `State.rules` on purpose. The routes never do, so nothing else
// would notice if a rule were weakened.
import ./history { Period }
import ./messaging
import ./plan { Part, Parts }
import ./reorganize
import ./samples {
  add_message, add_open_channel, add_traffic, add_watch, history_of, open_thread, people,
  set_subscribers, start_thread,
}
import ./splitting

// Ann is person 0, Bo is 1 and Cy is 2.
// - In "billing", Ann has started t0 to t4 on tax, and t5 on fraud. Bo subscribes, follows t0 and
//   has opened t5. The pending proposal "p" splits it, and drops him from tax. Cy watches fraud.
// - In "tax", Ann has started t6. "spare" and "unused" are empty.
// - In the private "audit", Bo started t7 and was sent t8. He has since been taken off it.
fn sample() -> State {
  var state = State {}
  for name in ["ann", "bo", "cy"] { state.add_person(name, name) }
  add_open_channel(edit state, "billing", [1])
  for name in ["tax", "spare", "unused"] { add_open_channel(edit state, name, []) }
  state.add_channel("audit", Channel {
    name: "audit",
    access: :private(people([0, 1])),
    subscribers: people([1]),
  })

  messaging.set_following(
    edit state,
    start_thread(edit state, "billing", "tax", 0),
    PersonId(1),
    true,
  )
  add_traffic(edit state, "billing", "tax", 4, [])
  add_traffic(edit state, "billing", "fraud", 1, [1])
  add_watch(edit state, "billing", "fraud", 2)
  _ = start_thread(edit state, "tax", "tax", 0)
  for author in [1, 0] { _ = start_thread(edit state, "audit", "tax", author) }
  _ = state.channels.update("audit", channel => channel.remove_member(PersonId(1)))

  parts: Parts = ["tax", "fraud"].map(topic => Part { name: "on-{topic}", topics: Set.of([topic]) })
  split = splitting.split(history_of(state, "billing"), parts)
  state.proposals.insert("p", Proposal { advice: split, made_at: Moment.epoch() })
  state
}

// Returns the name of the first rule that the edit breaks, or "".
fn broken_by(user_id: Str, role: Int, make_edit: fn(edit State)) -> Text {
  broken_in(sample(), user_id, role, make_edit)
}

fn broken_in(before: State, user_id: Str, role: Int, make_edit: fn(edit State)) -> Text {
  var after = copy before, tx = saved_state.fake_tx(user_id, Moment.epoch(), role: role)
  make_edit(edit after)
  saved_state.run_rules(before, after, edit tx)
  tx.broken_rule.map(broken => "{broken.text()}") else ""
}

const halves: List<Text> = ["on-tax", "on-fraud"]

fn decide(edit state: State, is_accepted: Bool) {
  _ = state.proposals.update("p", saved => saved.decision = Decision {
    is_accepted,
    by: PersonId(0),
    at: Moment.epoch(),
    channels: halves,
  })
}

fn accept(edit state: State) {
  plan = state.proposals.get("p")?.advice.plan else panic("the sample has it")
  reorganize.carry_out(edit state, plan, halves, plan.parts.map(part => part.name))
  decide(edit state, true)
}

fn move_to(edit state: State, channel: Str, thread: Str = "t0") {
  _ = state.placements.update(thread, place => place.channel = channel)
}

// Returns the rule that's broken by an acceptance that also makes this edit.
fn broken_on_accepting(make_edit: fn(edit State)) -> Text {
  broken_by("ann", 1, state => {
    accept(edit state)
    make_edit(edit state)
  })
}

fn replace_channel(edit state: State, id: Str) {
  _ = state.channels.update(id, channel => channel.replaced_by = ["spare"])
}

test "people stay, and only an administrator changes a channel's members" {
  expect broken_by("ann", 1, state => state.people.remove("bo")).contains("never edited")
  for role in [0, 1] {
    broken = broken_by("bo", role, state => {
      _ = state.channels.update("audit", channel => channel.add_member(PersonId(1)))
    })

    expect broken.contains("who may read a channel") == (role == 0)
  }
}

test "not even an administrator opens a private channel, or closes an open one" {
  expect broken_by("ann", 1, state => {
    _ = state.channels.update("audit", channel => channel.access = :open)
  }).contains("stays private")

  expect broken_by("ann", 1, state => {
    _ = state.channels.update("billing", channel => channel.access = :private(people([0, 1])))
  }).contains("stays open")
}

test "a thread is placed by its first label, which never changes" {
  for topic in ["tax", "vat"] {
    broken = broken_by("ann", 0, state => {
      messaging.add_thread(edit state, "new", "billing", "A title", ["tax", "vat"], Moment.epoch())
      _ = state.placements.update("new", place => place.main_topic = topic)
    })

    expect broken.contains("first label") == (topic == "vat")
  }

  expect broken_by("ann", 1, state => {
    _ = state.placements.update("t0", place => place.main_topic = "vat")
  }).contains("first label")

  expect broken_by("ann", 1, state => {
    _ = state.threads.update("t0", thread => thread.topics = ["vat", "tax"])
  }).contains("labels never change")
}

test "a thread can't be left without a channel that's in use" {
  expect broken_by("ann", 1, state => state.placements.remove("t0")).contains("every thread")
  expect broken_by("ann", 1, state => move_to(edit state, "nowhere")).contains("every thread")
  expect broken_by("ann", 1, state => state.channels.remove("tax")).contains("never removed")
  expect broken_by("ann", 1, state => replace_channel(edit state, "billing")).contains("empty")
  expect broken_by("ann", 1, state => {
    replace_channel(edit state, "tax")
    move_to(edit state, "tax")
  }).contains("every thread")
}

test "only an administrator's acceptance splits a channel, and among the same readers" {
  expect broken_by("ann", 1, state => accept(edit state)) == ""
  expect broken_by("ann", 0, state => {
    decide(edit state, true)
    move_to(edit state, "tax")
  }).contains("accepts")

  expect broken_on_accepting(state => decide(edit state, false)).contains("accepts")
  expect broken_on_accepting(state => move_to(edit state, "audit")).contains("own plan")
  expect broken_on_accepting(state => {
    _ = state.channels.update("on-tax", part => part.access = :private(people([0, 1])))
  }).contains("who may read it")
}

test "only its starter or an administrator moves a thread, and only if they may read it" {
  var before = sample()
  add_message(edit before, "t0", 1)
  for (user, role, is_allowed) in [
    ("ann", 0, true),
    ("bo", 0, false),
    ("cy", 0, false),
    ("cy", 1, true),
    ("", 1, false),
  ] {
    broken = broken_in(before, user, role, state => move_to(edit state, "tax"))
    expect if is_allowed { broken == "" } else { broken.contains("its starter") }
  }

  // Bo started t7, but has been taken off its channel.
  before.add_channel("twin", Channel { ..before.channel("audit"), name: "twin" })
  expect broken_in(before, "ann", 1, state => move_to(edit state, "twin", "t7")) == ""
  for role in [0, 1] {
    expect broken_in(before, "bo", role, state => move_to(edit state, "twin", "t7"))
      .contains("its starter")
  }
}

test "not even an administrator moves a thread to a wider or a narrower channel" {
  var before = sample()
  before.add_channel("wider", Channel {
    name: "wider",
    access: :private(people([0, 1])),
    subscribers: Set(),
  })

  for (thread, channel) in [("t8", "billing"), ("t8", "wider"), ("t0", "audit")] {
    expect broken_in(before, "ann", 1, state => move_to(edit state, channel, thread))
      .contains("who may read it")
  }
}

test "a move can't touch a message, an unread mark, a follower, a subscription or a watch" {
  for change in 0..7 {
    broken = broken_by("ann", 1, state => {
      move_to(edit state, "tax")
      match change {
        0 => state.messages.remove(("t0", 1))
        1 => state.texts.remove(("t0", 1))
        2 => state.unread.remove((1, "t0"))
        3 => state.unread.put((2, "t0"), Unread { count: 1, latest_at: Moment.epoch() })
        4 => messaging.set_following(edit state, "t0", PersonId(2), true)
        5 => set_subscribers(edit state, "tax", [1])
        else => add_watch(edit state, "tax", "tax", 0)
      }
    })

    expect broken.contains("a move changes no")
  }
}

test "a private channel can't be replaced by a wider one" {
  for access in [Access.open, :private(people([0, 1]))] {
    expect broken_by("ann", 1, state => {
      state.add_channel("wider", Channel { name: "wider", access, subscribers: Set() })
      _ = state.channels.update("audit", channel => channel.replaced_by = ["wider"])
      for thread in ["t7", "t8"] { move_to(edit state, "wider", thread) }
      decide(edit state, true)
    }).contains("who may read it")
  }
}

test "not even an empty channel is replaced without an acceptance" {
  expect broken_by("ann", 1, state => replace_channel(edit state, "unused")).contains("accepts")
}

test "an acceptance has to put threads and subscribers where its plan does" {
  expect broken_by("ann", 1, state => decide(edit state, true)).contains("own plan")
  expect broken_on_accepting(state => move_to(edit state, "on-fraud")).contains("own plan")
  expect broken_on_accepting(state => replace_channel(edit state, "billing")).contains("own plan")

  // Bo is dropped from tax but not from fraud, and Cy never subscribed.
  for (channel, subscribers) in [
    ("on-tax", people([1])),
    ("on-fraud", Set()),
    ("on-fraud", people([1, 2])),
  ] {
    expect broken_on_accepting(state => {
      _ = state.channels.update(channel, part => part.subscribers = subscribers)
    }).contains("own plan")
  }
}

test "an acceptance can't touch other channels, or any message or unread mark" {
  expect broken_on_accepting(state => move_to(edit state, "on-tax", "t6")).contains("own plan")
  expect broken_on_accepting(state => replace_channel(edit state, "unused")).contains("own plan")
  expect broken_on_accepting(state => state.unread.remove((1, "t0"))).contains("own plan")
  expect broken_on_accepting(state => state.messages.remove(("t0", 1))).contains("own plan")
  expect broken_on_accepting(state => state.texts.remove(("t0", 1))).contains("own plan")
  expect broken_on_accepting(state => {
    messaging.set_following(edit state, "t0", PersonId(0), true)
  }).contains("own plan")
}

test "writers stay, and only a follower ends their following" {
  expect broken_by("ann", 1, state => {
    _ = state.threads.update("t0", thread => thread.writers.clear())
  }).contains("a writer stays")

  for user in ["ann", "bo"] {
    broken =
      broken_by(user, 1, state => messaging.set_following(edit state, "t0", PersonId(1), false))
    expect broken.contains("a follower") == (user == "ann")
  }
}

test "people start their own watches, and only they or an administrator ends one" {
  for (user, role) in [("ann", 1), ("bo", 0), ("cy", 0)] {
    started = broken_by(user, role, state => add_watch(edit state, "billing", "tax", 2))
    expect started.contains("own watches") == (user != "cy")
    ended = broken_by(user, role, state => state.watches.remove(("billing", 2)))
    expect ended.contains("own watches") == (user == "bo")
  }

  for channel in ["audit", "nowhere"] {
    expect broken_by("bo", 1, state => add_watch(edit state, channel, "tax", 1))
      .contains("own watches")
  }
}

fn edit_message(edit state: State, number: Int, make_edit: fn(edit Message)) {
  expect state.messages.update(("t0", number), make_edit)
}

// Returns the rule that's broken if Cy's reply in "t0" is edited before it's saved.
fn broken_on_replying(make_edit: fn(edit Message)) -> Text {
  broken_by("cy", 0, state => {
    add_message(edit state, "t0", 2)
    edit_message(edit state, 2, make_edit)
  })
}

test "a message can't skip a writer, a follower or a subscriber" {
  expect broken_by("ann", 0, state => add_message(edit state, "t0", 0)) == ""
  expect broken_on_replying(_ => {}) == ""
  for skipped in [0, 1] {
    expect broken_on_replying(message => {
      message.deliveries.retain(sent => Int(sent.person) != skipped)
    }).contains("reaches")
  }

  expect broken_by("ann", 0, state => {
    add_message(edit state, "t1", 0)
    _ = state.messages.update(("t1", 2), message => message.deliveries.clear())
  }).contains("reaches")
}

test "a message reaches nobody else and nobody twice, and its deliveries start out true" {
  for person in [2, 3] {
    expect broken_on_replying(message => {
      message.deliveries.push(Delivery {
        person: PersonId(person),
        reason: if person == 2 { :involved } else { :subscribed },
      })
    }).contains("reaches")
  }

  expect broken_on_replying(message => message.deliveries[0].reason = :subscribed)
    .contains("reaches")
  expect broken_on_replying(message => message.deliveries.push(message.deliveries[0]))
    .contains("reaches")
  expect broken_on_replying(message => message.deliveries[0].is_opened = true).contains("reaches")

  // Bo has been taken off "audit", in which he wrote.
  expect broken_by("ann", 0, state => {
    add_message(edit state, "t7", 0)
    _ = state.messages.update(("t7", 2), message => {
      message.deliveries.push(Delivery { person: PersonId(1), reason: :involved })
    })
  }).contains("reaches")
}

// Returns the rule that's broken if the deliveries of Ann's reply are edited before it's saved.
fn broken_on_delivering(thread: Str, make_edit: fn(edit List<Delivery>)) -> Text {
  broken_by("ann", 0, state => {
    add_message(edit state, thread, 0)
    expect state.messages.update((thread, 2), message => make_edit(edit message.deliveries))
  })
}

test "a message reaches just the watchers of its own labels, and says when only a watch brought it" {
  to_cy = Delivery { person: PersonId(2), reason: :watching }
  expect broken_on_delivering("t5", sent => { expect sent[1] == to_cy }) == ""
  expect broken_on_delivering("t5", sent => sent.truncate(1)).contains("reaches")
  expect broken_on_delivering("t5", sent => sent[0].reason = :watching).contains("reaches")
  expect broken_on_delivering("t5", sent => sent[1].reason = :subscribed).contains("reaches")
  expect broken_on_delivering("t1", sent => sent.push(to_cy)).contains("reaches")
}

test "a message is the caller's, is dated now, and makes them a writer" {
  expect broken_by("cy", 1, state => add_message(edit state, "t0", 0)).contains("true author")
  expect broken_on_replying(message => message.posted_at += 1s).contains("true author")
  expect broken_by("cy", 0, state => {
    add_message(edit state, "t0", 2)
    _ = state.threads.update("t0", thread => thread.writers = people([0]))
  }).contains("a writer")
}

test "an outsider can't write in a private thread, follow it or open it" {
  for role in [0, 1] {
    expect broken_by("bo", role, state => add_message(edit state, "t7", 1))
      .contains("may read a thread")
    expect broken_by("bo", role, state => {
      messaging.set_following(edit state, "t7", PersonId(1), true)
    }).contains("may read a thread")

    expect broken_by("bo", role, state => open_thread(edit state, "t8", 1))
      .contains("may read a thread")
  }
}

test "the record of a message stands, and only its recipient opens a delivery" {
  expect broken_by("bo", 0, state => open_thread(edit state, "t0", 1)) == ""
  expect broken_by("ann", 1, state => open_thread(edit state, "t0", 1))
    .contains("only its recipient")

  for change in 0..8 {
    broken = broken_by("bo", 1, state => match change {
      0 => state.messages.remove(("t0", 1))
      1 => state.texts.remove(("t0", 1))
      2 => state.texts.put(("t0", 1), "Another text")
      3 => edit_message(edit state, 1, message => message.author = PersonId(2))
      4 => edit_message(edit state, 1, message => message.posted_at += 1s)
      5 => edit_message(edit state, 1, message => message.deliveries.clear())
      6 => edit_message(edit state, 1, message => message.deliveries[0].reason = :involved)
      else =>
        _ = state.messages.update(("t5", 1), message => message.deliveries[0].is_opened = false)
    })

    expect broken.contains("never edited")
  }
}

test "a proposal's counts can't be edited" {
  broken = broken_by("ann", 1, state => {
    plan = state.proposals.get("p")?.advice.plan else panic("the sample has it")
    recounted = splitting.split(
      history_of(state, "billing", Period { from: Moment.epoch(), until: Moment.epoch() }),
      plan.parts,
    )
    _ = state.proposals.update("p", saved => saved.advice = recounted)
  })

  expect broken.contains("never change")
}

test "a review's proposal can't become one made by hand" {
  broken = broken_by("ann", 1, state => {
    _ = state.proposals.update("p", saved => saved.origin = :by_hand)
  })

  expect broken.contains("never change")
}
