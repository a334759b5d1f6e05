// Which mergers a review proposes, on a State with no server.
import ./history { max_replay }
import ./messaging
import ./plan { Plan }
import ./reorganize
import ./replay { Counts }
import ./samples {
  add_message, add_open_channel, add_traffic, add_watch, advice_for, history_of, one_channel,
  open_thread, people, persons, set_subscribers, start_thread, two_channels,
}
import ./state { Access }

// Returns the advice for two channels that persons 1 to 3 subscribe to and read.
fn twins(tax: Access, vat: Access, vat_also: [Int] = []) -> List<Advice> {
  var state = State {}
  state.channels.insert("tax", Channel { name: "tax", access: tax, subscribers: people([1, 2, 3]) })
  state.channels.insert("vat", Channel {
    name: "vat",
    access: vat,
    subscribers: people([1, 2, 3] + vat_also),
  })

  add_traffic(edit state, "tax", "tax", 5, [1, 2, 3])
  add_traffic(edit state, "vat", "vat", 20, [1, 2, 3])
  advice_for(state)
}

test "channels with the same readers are merged, unless that adds too many deliveries" {
  [advice] = twins(:open, :open, vat_also: [4]) else panic("there's one piece of advice")
  expect advice.plan == Plan {
    sources: ["tax", "vat"],
    parts: [Part { name: "tax", topics: Set.of(["tax", "vat"]) }],
  }

  expect advice.counts == Counts { messages: 25, deliveries: 95, useful: 75, added: 5 }
  expect twins(:open, :open, vat_also: [4, 5, 6]).is_empty()
}

test "a private channel is only merged with one that has the same members" {
  private = Access.private(people([0, 1, 2, 3]))
  expect twins(private, :private(people([3, 2, 1, 0]))).size == 1
  expect twins(private, :open).is_empty() and twins(:open, private).is_empty()
  expect twins(private, :private(people([0, 1, 2, 3, 4]))).is_empty()
}

test "channels with different readers aren't merged" {
  var state = one_channel(persons(1, 6), [("tax", 9, [1, 2, 3])])
  add_open_channel(edit state, "fraud", [1, 2, 3, 4, 5, 6])
  add_traffic(edit state, "fraud", "fraud", 9, [3, 4, 5])
  expect advice_for(state).is_empty()
}

test "channels aren't merged if one couldn't hold their threads" {
  channel = Channel { name: "tax", access: :open, subscribers: Set() }
  half = Undivided {
    id: "tax",
    channel,
    readers: people([1]),
    reached_anyway: Map(),
    thread_count: 25_000,
    message_count: 0,
    delivery_count: 0,
    replay_size: 0,
  }

  expect likeness(half, half, max_replay) == 100
    and likeness(half, Undivided { ..half, thread_count: 25_001 }, max_replay) == 0
}

test "channels that have no readers aren't merged" {
  var state = two_channels(persons(1, 10), persons(1, 10))
  for author in 1..=5 {
    _ = start_thread(edit state, "tax", "tax", author)
    _ = start_thread(edit state, "fraud", "fraud", author + 5)
  }

  expect advice_for(state).is_empty()
}

test "channels aren't merged just because their busiest topics share readers" {
  var state = two_channels(persons(1, 6), persons(1, 6))
  for name in ["tax", "fraud"] {
    add_traffic(edit state, name, "notices", 4, [1, 2, 3, 4, 5, 6])
  }

  for number in 0..10 {
    add_traffic(edit state, "tax", "return-{number}", 3, [1, 2, 3])
    add_traffic(edit state, "fraud", "case-{number}", 3, [4, 5, 6])
  }

  expect advice_for(state).is_empty()
}

test "a merger takes two thirds of the readers, and 33 of 50 are too few" {
  for (shared, size, mergers_found) in [(33, 50, 0), (34, 51, 1)] {
    // The author is a reader of both.
    var state = two_channels(persons(1, size - 1), persons(1, size - 1))
    add_traffic(edit state, "tax", "tax", 5, persons(1, size - 1))
    add_traffic(edit state, "fraud", "fraud", 5, persons(1, shared - 1))
    expect advice_for(state).size == mergers_found
  }
}

test "a crowded channel with the same readers doesn't hide a merger of two others" {
  crowded = each("a", "b", "c")
  var state = State {}
  for name in ["a", "b", "c"] {
    add_open_channel(edit state, name, persons(0, if name == crowded { 8 } else { 3 }))
    add_traffic(edit state, name, "tax", 5, [1, 2, 3])
  }

  found = advice_for(state)
  expect found.size == 1 and not found[0].plan.sources.has(crowded)
}

// Person 3 has left "tax", but went on getting its first thread, which has `replies`, as a
// follower.
fn mergers_with_follower(replies: Int) -> Int {
  var state = two_channels([1, 2, 3], [1, 2, 3])
  followed = start_thread(edit state, "tax", "tax", 0)
  messaging.set_following(edit state, followed, PersonId(3), true)
  set_subscribers(edit state, "tax", [1, 2])
  for _ in 0..replies { add_message(edit state, followed, 0) }
  for reader in [1, 2, 3] { open_thread(edit state, followed, reader) }
  add_traffic(edit state, "tax", "tax", 5, [1, 2])
  add_traffic(edit state, "fraud", "fraud", 5, [1, 2, 3])
  advice_for(state).size
}

// It adds 6 deliveries, to 28 and three for each reply.
test "what someone got as a follower doesn't count against a merger" {
  expect mergers_with_follower(10) == 0 and mergers_with_follower(11) == 1
}

test "what a watch brings someone already doesn't count against a merger" {
  var state = two_channels([1, 2], [1, 2, 3])
  for name in ["tax", "fraud"] { add_traffic(edit state, name, name, 5, [1, 2]) }
  expect advice_for(state).is_empty()

  add_watch(edit state, "tax", "tax", 3)
  expect advice_for(state).map(advice => advice.counts.added) == [0]
}

test "a channel whose watchers would add too much doesn't hide a merger of two others" {
  watched = each("a", "b", "c")
  var state = State {}
  for name in ["a", "b", "c"] {
    add_open_channel(edit state, name, [1, 2, 3])
    add_traffic(edit state, name, "tax", 5, [1, 2, 3])
  }

  add_watch(edit state, watched, "tax", 4)
  found = advice_for(state)
  expect found.size == 1 and not found[0].plan.sources.has(watched)
}

// The first `watched` channels are read by persons 1 to 4, and each has its own watcher, who would
// add too much to any merger. The others have no watcher, and are read by that many of the four.
fn mergers_after_watched(watched: Int, reader_counts: [Int]) -> List<List<Text>> {
  var state = State {}
  for at, count in List.filled(watched, 4) + reader_counts {
    add_open_channel(edit state, "c{at}", [1, 2, 3, 4])
    add_traffic(edit state, "c{at}", "tax", 5, persons(1, count))
    if at < watched { add_watch(edit state, "c{at}", "tax", 10 + at) }
  }

  advice_for(state).map(advice => advice.plan.sources)
}

test "a channel's three best partners are tried, and no more" {
  expect mergers_after_watched(2, [3, 4]) == [["c2", "c3"]]
  expect mergers_after_watched(3, [3, 4]).is_empty()
}

test "three channels that suit nobody don't use up every other channel's tries" {
  expect mergers_after_watched(3, [4, 4, 4, 4, 4]) == [["c3", "c6"], ["c4", "c5"]]
}

// Nobody opens `alerts`, and it takes five of those for them to be split off.
test "a partner that would be split off again doesn't hide the next best" {
  (first, second) = each(("a", "b"), ("a", "c"), ("b", "c"))
  var state = State {}
  for name in ["a", "b", "c"] {
    add_open_channel(edit state, name, [1, 2, 3])
    add_traffic(edit state, name, "tax", 5, [1, 2, 3])
    if name == first or name == second { add_traffic(edit state, name, "alerts", 4, []) }
  }

  [advice] = advice_for(state) else panic("there's one piece of advice")
  expect advice.plan.sources.size == 2 and advice.plan.sources != [first, second]
}

type Who = Int where 1 <= it <= 4
type Label = news | work
type Repeats = Int where 1 <= it <= 6

// Threads on one topic, whose authors take turns if there's no `author`.
data Burst { label: Label, count: Repeats, author: Who?, opened_by: [Bool; 4] }

// After the bursts, `switcher` subscribes or unsubscribes.
data Drawn { is_subscribed: [Bool; 4], bursts: [Burst; 2], switcher: Who?, watch: (Who, Label)? }

// Adds an open channel, and returns those who had a use for a third of what they wrote or got as
// subscribers.
fn Drawn.add_to(self, edit state: State, name: Str) -> Set<Int> {
  everyone: List<Int> = [1, 2, 3, 4]
  add_open_channel(edit state, name, everyone.filter(person => @is_subscribed[person - 1]))
  if @watch is some((person, label)) { add_watch(edit state, name, label.name, person) }
  var offered = [0; 4], used = [0; 4]
  for burst in @bursts {
    for turn in 0..burst.count {
      author = burst.author else (turn % 4 + 1)
      thread = start_thread(edit state, name, burst.label.name, author)
      for at, person in everyone {
        if burst.opened_by[at] { open_thread(edit state, thread, person) }
        if person != author and not @is_subscribed[at] { continue }
        offered[at] += 1
        if person == author or burst.opened_by[at] { used[at] += 1 }
      }
    }
  }

  today = everyone.filter(person => @is_subscribed[person - 1] != ((@switcher else 0) == person))
  set_subscribers(edit state, name, today)
  Set.of(everyone.filter(person => used[person - 1] * 3 >= max(offered[person - 1], 1)))
}

fn share(a: Set<Int>, b: Set<Int>) -> F64 { F64(a.intersection(b).size) / F64(a.union(b).size) }

fn share_two_thirds(a: Set<Int>, b: Set<Int>) -> Bool {
  a.intersection(b).size * 3 >= max(a.union(b).size, 1) * 2
}

// Whether their merger adds over a tenth, or a review splits it again once it's accepted.
fn is_ruled_out(state: State, one: Str, other: Str) -> Bool {
  merger = merge([history_of(state, one), history_of(state, other)], "both")
  if merger.counts.added * 10 > merger.counts.deliveries { return true }
  var after = copy state
  reorganize.carry_out(edit after, merger.plan, ["both"], ["both"])
  advice_for(after).any(advice => advice.plan.sources == ["both"])
}

test "channels are merged just when they share their readers, it adds little and it would last" (
  channels: [Drawn; 10],
) {
  var state = State {}, readers = Map<Text, Set<Int>>()
  for at, channel in channels { readers["c{at}"] = channel.add_to(edit state, "c{at}") }

  found = advice_for(state)
  for advice in found {
    if advice.plan.sources.filter_map(id => readers.get(id)) is [a, b] {
      expect share_two_thirds(a, b)
      expect advice.counts.added * 10 <= advice.counts.deliveries
    }
  }

  left_alone = readers.keys().map(id => history_of(state, id)).filter(past => {
    past.messages.size >= 5
      and readership.group(readership.topics_in(past.messages)).size == 1
      and not found.any(advice => advice.plan.sources.has(past.id))
  })

  for at, one in left_alone {
    for other in left_alone[..at] {
      if [one.id, other.id].filter_map(id => readers.get(id)) is [a, b] and share_two_thirds(a, b) {
        // Or else three partners that are as good took its tries.
        expect is_ruled_out(state, one.id, other.id)
          or readers.count((id, theirs) => {
            id < one.id and share(a, theirs) >= share(a, b) and is_ruled_out(state, one.id, id)
          }) >= 3
      }
    }
  }
}
