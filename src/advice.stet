// Looks through every channel for splits and mergers that are worth proposing.
import ./history { History, Period }
import ./plan { Part, Parts, Plan }
import ./readership { min_evidence }
import ./replay { Counts }
import ./slug { Slug }
import ./state { Channel, ChannelName, PersonId, State, max_threads_per_channel }
import ./subscriptions

// A plan, with what it would have done in a period.
pub data Advice { plan: Plan, period: Period, counts: Counts }

// A channel whose topics all have the same readers.
data Undivided { id: Text, channel: Channel, readers: Set<PersonId>, thread_count: Int }

// No channel is in more than one piece of advice. Histories are large, so this holds at most two.
pub fn review(state: State, period: Period) -> List<Advice> {
  var found = List<Advice>(), undivided = List<Undivided>()
  for (id, channel) in state.channels.all_by(it => it.name).to_list() {
    past = history.of_channel(state, id, channel, period)
    if past.messages.size < min_evidence { continue }
    topics = readership.topics_in(past.messages)
    groups = readership.group(topics)
    if groups is [only] {
      undivided.push(Undivided {
        id,
        channel,
        readers: only.readers,
        thread_count: state.thread_count(id),
      })
    } else {
      parts = groups.map(group => Part {
        name: part_name(channel.name, group.topics[0]),
        topics: Set.of(group.topics),
      })

      advice = split(past, parts, period)
      if is_worth_splitting(advice.counts) { found.push(advice) }
    }
  }

  found + mergers(state, undivided, period)
}

// The topic is kept whole, so that no two parts get the same name.
fn part_name(channel: ChannelName, topic: Slug) -> ChannelName {
  "{channel.first_bytes(79 - topic.size)}-{topic}"
}

// Suggests the parts' subscribers, and measures the result.
pub fn split(past: History, take parts: Parts, period: Period) -> Advice {
  subscriptions.suggest(edit parts, past.channel.subscribers, readership.topics_in(past.messages))
  Advice { counts: replay.measure([past], parts), plan: Plan { sources: [past.id], parts }, period }
}

// The saving is set against the useful deliveries and not against them all, or a crowd of
// subscribers who open nothing, and so keep every part, would hide a good split.
fn is_worth_splitting(counts: Counts) -> Bool {
  counts.saved > 0
    and counts.saved * 4 >= counts.useful
    and counts.lost * 4 <= min(counts.useful, counts.saved)
}

// Pairs each channel with the one whose readers are most like its own.
fn mergers(state: State, take unpaired: List<Undivided>, period: Period) -> List<Advice> {
  var found = List<Advice>()
  while unpaired.pop() is some(one) {
    nearest = unpaired.find_max_by(other => likeness(one, other)) else break
    if likeness(one, unpaired[nearest]) < 66 { continue }
    pair =
      [unpaired[nearest], one].map(each => history.of_channel(state, each.id, each.channel, period))
    advice = merge(pair, pair[0].channel.name, period)
    if is_worth_merging(advice.counts) {
      found.push(advice)
      _ = unpaired.remove(nearest)
    }
  }

  found
}

fn likeness(a: Undivided, b: Undivided) -> Int {
  can_merge = a.channel.access == b.channel.access
    and a.thread_count + b.thread_count <= max_threads_per_channel
  if can_merge { readership.overlap(a.readers, b.readers) } else { 0 }
}

// Nobody is dropped from a merged channel, since they'd be left with nothing.
pub fn merge(sources: [History], name: ChannelName, period: Period) -> Advice {
  var topics = Set<Slug>()
  for source in sources {
    topics.extend(source.messages.map(message => message.main_topic))
  }

  parts: Parts = [Part { name, topics }]
  Advice {
    counts: replay.measure(sources, parts),
    plan: Plan { sources: sources.map(source => source.id), parts },
    period,
  }
}

// It may add at most a tenth to the deliveries.
fn is_worth_merging(counts: Counts) -> Bool { counts.added * 10 <= counts.deliveries }
