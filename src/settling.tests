// Follows a review's advice in drawn departments, to see that it never undoes itself. What a merged
// channel would be like is found by really merging it.
import random
import ./advice { Advice }
import ./merging
import ./readership
import ./reorganize
import ./samples {
  add_open_channel, add_watch, advice_for, history_of, open_thread, set_subscribers, start_labelled,
}
import ./state { ChannelName, PersonId, State, Topics }

const team: List<Int> = [1, 2, 3, 4, 5]
const absent: List<Int> = [6, 7, 8, 9, 10]
const labels: List<Text> = ["a", "b", "c", "d"]

// One team reads most of each channel's first topic, and less of the others. A topic often has
// enough messages to start a group only once two channels are together.
fn department(edit rng: random.Rng, names: [Text]) -> State {
  var state = State {}
  for name in names {
    add_open_channel(edit state, name, team + absent)
    for at, topic in labels {
      if at > 0 and rng.below(2) == 0 { continue }
      also = labels[rng.below(labels.size)]
      topics: Topics = if also == topic or rng.below(4) > 0 { [topic] } else { [topic, also] }
      readers = team.filter(_ => rng.below(10) < if at == 0 { 9 } else { 3 })
      for _ in 0..(if at == 0 { 5 } else { 2 + rng.below(4) }) {
        thread = start_labelled(edit state, name, topics, 0)
        for reader in readers { open_thread(edit state, thread, reader) }
      }
    }

    set_subscribers(edit state, name, team.filter(_ => rng.below(10) > 0) + absent)
    for _ in 0..rng.below(6) {
      add_watch(edit state, name, labels[rng.below(labels.size)], team[rng.below(team.size)])
    }
  }

  state
}

// Returns the new channels' ids, which are also their names.
fn accept(edit state: State, accepted: Advice) -> List<Text> {
  ids = List.filled_by(accepted.plan.parts.size, at => "new-{state.channels.size() + at}")
  reorganize.carry_out(edit state, accepted.plan, ids, ids.map(id => ChannelName(id)))
  ids
}

test "a review's advice comes to an end, and never splits what it merged" (seed: u32) {
  var rng = random.new(seed)
  for size in 1..=4 {
    var state = department(edit rng, labels[..size]), merged = Set<Text>(), rounds = 0
    loop {
      found = advice_for(state)
      if found.is_empty() { break }

      // Four topics allow three splits of each channel, and each merger leaves one channel fewer.
      rounds += 1
      expect rounds < size * 7
      for next in found {
        ids = accept(edit state, next)
        if next.plan.sources is [split] { expect not merged.has(split) } else { merged.extend(ids) }
      }
    }
  }
}

// Returns a channel's readers, if it has one audience.
fn sole_audience(state: State, id: Str) -> Set<PersonId>? {
  past = history_of(state, id)
  topics = readership.topics_in(past.messages)
  if readership.group(topics).size > 1 { return none }
  readership.readers_among(readership.total_interest(topics))
}

test "a likely merger is proposed just if a review would leave the merged channel whole" (
  seed: u32,
) {
  var rng = random.new(seed)
  for _ in 0..20 {
    var state = department(edit rng, ["a", "b"])
    (one, other) =
      (sole_audience(state, "a") else continue, sole_audience(state, "b") else continue)
    merger = merging.merge([history_of(state, "a"), history_of(state, "b")], "a")
    if not readership.are_mostly_shared(one, other) { continue }
    if merger.counts.added * 10 > merger.counts.deliveries { continue }

    found = advice_for(state)
    _ = accept(edit state, merger)
    expect found == if advice_for(state).is_empty() { [merger] } else { [] }
  }
}
