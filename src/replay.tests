import ./messaging
import ./plan { Part }
import ./samples {
  add_message, add_open_channel, add_watch, history_of, one_channel, open_thread, people,
  set_subscribers, start_labelled, start_thread, two_channels,
}
import ./state { State, Topics }
import ./watching

type Who = Int where 0 <= it <= 3
type Topic = tax | fraud | unlisted
type Action = write | open | follow | unfollow

// `thread` counts round the threads that there are.
type Step =
  | start(author: Who, topic: Topic, also: Topic)
  | act(person: Who, thread: u8, action: Action)

data Watch { person: Who, topic: Topic }

// With many, everyone would get everything.
type FewWatches = List<Watch> where it.size <= 3

fn add_watches(edit state: State, channel: Str, watches: [Watch]) {
  for watch in watches {
    add_watch(edit state, channel, watch.topic.name, watch.person)
  }
}

// Takes the steps for real, with each topic's threads in the channel that `channel_for` gives.
fn live_through(edit state: State, steps: [Step], channel_for: fn(Topic) -> Str) {
  var threads = List<Text>()
  for step in steps {
    match step {
      :start(author, topic, also) => {
        labels: Topics = if also == topic { [topic.name] } else { [topic.name, also.name] }
        threads.push(start_labelled(edit state, channel_for(topic), labels, author))
      }
      :act(person, pick, action) => {
        if threads.is_empty() { continue }
        thread = threads[Int(pick) % threads.size]
        match action {
          :write => add_message(edit state, thread, person)
          :open => open_thread(edit state, thread, person)
          :follow => messaging.set_following(edit state, thread, PersonId(person), true)
          :unfollow => messaging.set_following(edit state, thread, PersonId(person), false)
        }
      }
    }
  }
}

// Every delivery by thread, number and recipient, and whether it was opened or answered.
fn deliveries_in(state: State) -> Map<(Text, Int, PersonId), Bool> {
  var found = Map<(Text, Int, PersonId), Bool>()
  for ((thread, number), message) in state.messages.all().to_list() {
    later = state.messages.all().under(thread).after((thread, number)).values()
    for sent in message.deliveries {
      found[(thread, number, sent.person)] =
        sent.is_opened or later.any(reply => reply.author == sent.person)
    }
  }

  found
}

// The counts have to be the difference between what two real services delivered.
fn expect_difference(counts: Counts, as_it_was: State, divided: State) {
  (made, would_be) = (deliveries_in(as_it_was), deliveries_in(divided))
  expect counts == Counts {
    messages: as_it_was.messages.size(),
    deliveries: made.size,
    useful: made.count((_, was_useful) => was_useful),
    saved: made.count((key, was_useful) => not was_useful and not would_be.has(key)),
    lost: made.count((key, was_useful) => was_useful and not would_be.has(key)),
    added: would_be.count((key, _) => not made.has(key)),
  }
}

test "a split's counts match a service that was split all along" (
  steps: List<Step>,
  off_tax: List<Who>,
  off_fraud: List<Who>,
  held: FewWatches,
  suggested: FewWatches,
) {
  subscribers: List<Int> = [0, 1, 2]
  var as_it_was = State {}, divided = State {}
  add_open_channel(edit as_it_was, "billing", subscribers)
  add_watches(edit as_it_was, "billing", held)
  live_through(edit as_it_was, steps, _ => "billing")

  add_open_channel(
    edit divided,
    "tax",
    subscribers.filter(person => not off_tax.any(off => off == person)),
  )
  add_open_channel(
    edit divided,
    "fraud",
    subscribers.filter(person => not off_fraud.any(off => off == person)),
  )
  for (part, off) in [("tax", off_tax), ("fraud", off_fraud)] {
    given = suggested.filter(watch => off.has(watch.person) and subscribers.has(watch.person))
    add_watches(edit divided, part, held + given)
  }

  live_through(edit divided, steps, topic => if topic is :fraud { "fraud" } else { "tax" })

  parts: Parts = [
    Part { name: "tax", topics: Set.of(["tax"]), dropped: people(off_tax.map(off => Int(off))) },
    Part {
      name: "fraud",
      topics: Set.of(["fraud"]),
      dropped: people(off_fraud.map(off => Int(off))),
    },
  ]

  var lists = WatchLists()
  for watch in suggested {
    lists.get_or_insert(PersonId(watch.person), Set()).add(watch.topic.name)
  }

  expect_difference(measure([history_of(as_it_was, "billing")], parts, lists), as_it_was, divided)
}

test "a merger's counts match a service that was merged all along" (steps: List<Step>) {
  as_it_was = lived_apart([0, 1], [1, 2], steps)
  var merged = one_channel([0, 1, 2])
  live_through(edit merged, steps, _ => "billing")

  sources = [history_of(as_it_was, "tax"), history_of(as_it_was, "fraud")]
  expect_difference(measure(sources, [Part { name: "billing", topics: Set() }]), as_it_was, merged)
}

data Watchers { tax: FewWatches, fraud: FewWatches }

const unwatched = Watchers { tax: [], fraud: [] }

fn Watchers.add_to(self, edit state: State) {
  add_watches(edit state, "tax", @tax)
  add_watches(edit state, "fraud", @fraud)
}

// Takes the steps with a channel for fraud, and one for the rest.
fn lived_apart(tax: [Int], fraud: [Int], steps: [Step], watches: Watchers = unwatched) -> State {
  var state = two_channels(tax, fraud)
  watches.add_to(edit state)
  live_through(edit state, steps, topic => if topic is :fraud { "fraud" } else { "tax" })
  state
}

data Subscribers { tax: [Bool; 4], fraud: [Bool; 4] }

fn chosen(flags: [Bool; 4]) -> List<Int> { [0, 1, 2, 3].filter(person => flags[person]) }

test "a merger adds to what today's subscribers would have got, whoever subscribed before" (
  steps: List<Step>,
  before: Subscribers,
  today: Subscribers,
) {
  (tax, fraud) = (chosen(today.tax), chosen(today.fraud))
  var state = lived_apart(chosen(before.tax), chosen(before.fraud), steps)
  set_subscribers(edit state, "tax", tax)
  set_subscribers(edit state, "fraud", fraud)

  apart = deliveries_in(lived_apart(tax, fraud, steps))
  together = deliveries_in(lived_apart(tax + fraud, tax + fraud, steps))
  sources = [history_of(state, "tax"), history_of(state, "fraud")]
  expect measure(sources, [Part { name: "billing", topics: Set() }]).added
    == together.size - apart.size
}

test "a merger adds to what today's watchers would have got, whoever watched before" (
  steps: List<Step>,
  subscribers: Subscribers,
  before: Watchers,
  today: Watchers,
) {
  (tax, fraud) = (chosen(subscribers.tax), chosen(subscribers.fraud))
  var state = lived_apart(tax, fraud, steps, before)
  state.watches.clear()
  today.add_to(edit state)

  var merged = one_channel(tax + fraud)
  add_watches(edit merged, "billing", today.tax + today.fraud)
  live_through(edit merged, steps, _ => "billing")

  sources = [history_of(state, "tax"), history_of(state, "fraud")]
  expect measure(sources, [Part { name: "billing", topics: Set() }]).added
    == deliveries_in(merged).size - deliveries_in(lived_apart(tax, fraud, steps, today)).size
}

test "a reply's author loses the message that they answered, but not those after it" {
  var state = one_channel([1, 2])
  thread = start_thread(edit state, "billing", "fraud", 0)
  add_message(edit state, thread, 1)
  add_message(edit state, thread, 0)

  parts: Parts = [
    Part { name: "tax", topics: Set.of(["tax"]) },
    Part { name: "fraud", topics: Set.of(["fraud"]), dropped: people([1, 2]) },
  ]
  expect measure([history_of(state, "billing")], parts)
    == Counts { messages: 3, deliveries: 6, useful: 2, saved: 3, lost: 1 }
}

test "the counts go by the watches at the time of measuring, and not by those of the period" {
  var state = one_channel([1])
  add_watch(edit state, "billing", "vat", 2)
  open_thread(edit state, start_labelled(edit state, "billing", ["fraud", "vat"], 0), 2)
  set_subscribers(edit state, "billing", [1, 2])

  parts: Parts = [Part { name: "fraud", topics: Set(), dropped: people([1, 2]) }]
  made = Counts { messages: 1, deliveries: 2, useful: 1 }
  expect measure([history_of(state, "billing")], parts) == Counts { ..made, saved: 1 }

  add_watch(edit state, "billing", "vat", 1)
  watching.end(edit state.watches, "billing", PersonId(2), "vat")
  expect measure([history_of(state, "billing")], parts) == Counts { ..made, lost: 1 }
}
