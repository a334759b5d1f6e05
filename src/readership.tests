import random
import ./samples {
  add_traffic, add_watch, history_of, one_channel, open_thread, persons, start_thread,
}
import ./state { State }

fn groups_in(state: State) -> List<Text> {
  group(topics_in(history_of(state, "billing").messages))
    .map(found => found.topics.sorted().join(" "))
}

test "topics with the same readers go together, and the busiest group comes first" {
  var state = one_channel(persons(0, 7))
  add_traffic(edit state, "billing", "fraud", 6, [4, 5, 6])
  add_traffic(edit state, "billing", "tax", 9, [1, 2, 3])
  add_traffic(edit state, "billing", "vat", 5, [1, 2])
  add_traffic(edit state, "billing", "theft", 5, [4, 5, 6, 7])
  expect groups_in(state) == ["tax vat", "fraud theft"]
}

test "a quiet topic joins the nearest group, and doesn't start its own" {
  var state = one_channel(persons(0, 7))
  add_traffic(edit state, "billing", "tax", 9, [1, 2, 3])
  add_traffic(edit state, "billing", "fraud", 5, [4, 5, 6])
  add_traffic(edit state, "billing", "theft", 4, [6, 7])
  add_traffic(edit state, "billing", "lunch", 4, [])
  expect groups_in(state) == ["lunch tax", "fraud theft"]
}

test "watchers who open everything don't join two audiences" {
  var state = one_channel(persons(0, 2))
  for watcher in 3..9 {
    for topic in ["tax", "fraud"] { add_watch(edit state, "billing", topic, watcher) }
  }

  add_traffic(edit state, "billing", "tax", 5, [1, 3, 4, 5, 6, 7, 8])
  add_traffic(edit state, "billing", "fraud", 5, [2, 3, 4, 5, 6, 7, 8])
  expect groups_in(state) == ["fraud", "tax"]
}

test "what a subscriber opens still counts if they watch it too" {
  var state = one_channel(persons(0, 1))
  add_watch(edit state, "billing", "tax", 1)
  add_traffic(edit state, "billing", "tax", 5, [1])
  expect readers_among(total_interest(topics_in(history_of(state, "billing").messages)))
    .has(PersonId(1))
}

test "a channel without messages has no groups" {
  expect groups_in(one_channel(persons(0, 2))).is_empty()
}

test "every topic is in a group, even when there are too many audiences" {
  var state = one_channel(persons(0, 19))
  for reader in 1..20 {
    add_traffic(edit state, "billing", "topic-{reader}", 5, [reader])
  }

  groups = groups_in(state)
  expect groups.size == 12 and groups.join(" ").words().count() == 19
}

test "three teams are found, though they skip some of their own threads and stray into others" {
  var state = one_channel(persons(0, 30)), rng = random.new(each(1, 2, 3))
  for round in 0..20 {
    for team in 0..3 {
      for topic in ["a{team}", "b{team}"] {
        thread = start_thread(edit state, "billing", topic, 1 + team + 3 * (round % 10))
        for person in 1..=30 {
          chance = if (person - 1) % 3 == team { 70 } else { 8 }
          if rng.below(100) < chance { open_thread(edit state, thread, person) }
        }
      }
    }
  }

  expect groups_in(state) == ["a0 b0", "a1 b1", "a2 b2"]
}
