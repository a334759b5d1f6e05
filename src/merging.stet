// Draws up mergers, and searches for those that are worth making.
import ./advice { Advice }
import ./audience
import ./history { History, Period }
import ./plan { Part }
import ./readership { Topic }
import ./replay
import ./slug { Slug }
import ./splitting
import ./state { Channel, ChannelName, PersonId, State, max_threads_per_channel }

// How many partners a review tries for one channel. Each try replays both.
const max_partners = 3

// Nobody is dropped from a merged channel, since they'd be left with nothing.
pub fn merge(sources: [History], name: ChannelName) -> Advice {
  require not sources.is_empty() and sources.all(source => source.period == sources[0].period)
  claim result.period == sources[0].period and result.plan.parts.size == 1
  claim every state: State {
    if every source in sources { source.is_from(state) } { result.is_exact(state) }
  }

  var topics = Set<Slug>()
  for source in sources {
    topics.extend(source.messages.map(message => message.main_topic))
  }

  advice.measured(sources, [Part { name, topics }], Map())
}

// A channel whose topics all have the same readers.
pub type Undivided {
  id: Text,
  channel: Channel,
  readers: Set<PersonId>,
  // How many of its messages each person wrote, was involved in or now watches.
  reached_anyway: Map<PersonId, Int>,
  thread_count: Int,
  message_count: Int,
  delivery_count: Int,
  replay_size: Int,
  times_ruled_out: Int = 0,  // as another channel's partner
}

// `topics` are those of its messages.
pub fn Undivided.new(past: History, topics: [Topic], thread_count: Int) -> Undivided {
  Undivided {
    id: past.id,
    channel: past.channel,
    readers: readership.readers_among(readership.total_interest(topics)),
    reached_anyway: reached_anyway_in(past),
    thread_count,
    message_count: past.messages.size,
    delivery_count: past.messages.sum(message => message.deliveries.size),
    replay_size: past.size(),
  }
}

fn reached_anyway_in(past: History) -> Map<PersonId, Int> {
  today = audience.of(past)
  var counts = Map<PersonId, Int>()
  for message in past.messages {
    for person in today.reached_anyway(message) { counts.increment(person) }
  }

  counts
}

// Pairs each channel with the first of its best partners that a replay doesn't rule out.
pub fn mergers(
  state: State,
  take unpaired: List<Undivided>,
  period: Period,
  limit: Int,
) -> List<Advice> {
  claim if state.is_consistent() {
    every merger in result { merger.period == period and merger.is_exact(state) }
  }

  claim every merger in result { merger.counts.added * 10 <= merger.counts.deliveries }

  // A review claims that every plan's first part drops the fewest, which a sole part plainly does.
  claim every merger in result { merger.plan.parts.size == 1 }

  // Replays take nearly all of the time, so they grow with the channels and not with their pairs.
  // The 6 is two histories for each of three tries. It's written out so that raising `max_partners`
  // can't loosen it.
  claim history.of_channel.calls.size <= 6 * (old unpaired).size

  var found = List<Advice>()
  while unpaired.pop() is some(one) {
    for tries, nearest in best_partners(one, unpaired, limit) {
      invariant history.of_channel.calls.size
        <= 6 * ((old unpaired).size - unpaired.size - 1) + 2 * tries

      pair: List<History> = [
        unpaired[nearest].load_history(state, period, limit),
        one.load_history(state, period, limit),
      ]

      // `likeness` left out what watches would add, so the replay has the last word.
      name = unpaired[nearest].channel.name
      merger = merge(pair, name)
      if adds_little(merger.counts.added, merger.counts.deliveries)
          and not would_be_split(pair, name) {
        found.push(merger)
        _ = unpaired.remove(nearest)
        break
      }

      unpaired[nearest].times_ruled_out += 1
    }
  }

  found
}

// Returns the positions of the partners to try, with the best first. A tie goes to the one that has
// been ruled out least, or else a few that suit nobody could use up every channel's tries.
fn best_partners(one: Undivided, others: [Undivided], limit: Int) -> List<Int> {
  claim result.size <= max_partners

  scores = others.map(other => likeness(one, other, limit))
  var likely = List.filled_by(others.size, at => at).filter(at => scores[at] > 0)
  likely.sort_by(at => (-scores[at], others[at].times_ruled_out))
  likely.truncate(max_partners)
  likely
}

// Whether a review would split these channels once they were merged. Ruling that out makes its
// advice come to an end, since it then splits only channels that it has never merged.
fn would_be_split(take sources: List<History>, name: ChannelName) -> Bool {
  (subscribers, held) = (audience.subscribers_of(sources), audience.watches_of(sources))
  messages = history.all_messages(sources)
  division =
    splitting.by_readership(name, subscribers, readership.topics_in(messages)) else return false
  counts = replay.measure_messages(messages, held, division.parts, division.watches)
  splitting.is_worth_splitting(counts)
}

fn Undivided.load_history(self, state: State, period: Period, limit: Int) -> History {
  claim result.period == period
  claim if state.is_consistent() { result.is_from(state) }

  history.of_channel(state, @id, @channel, period, limit) else panic("it fitted before")
}

// This is 0 for channels that shouldn't merge.
fn likeness(a: Undivided, b: Undivided, limit: Int) -> Int {
  can_merge = a.channel.access == b.channel.access
    and a.thread_count + b.thread_count <= max_threads_per_channel
    and a.replay_size + b.replay_size <= limit
    and readership.are_mostly_shared(a.readers, b.readers)
    and adds_little(a.added_by(b) + b.added_by(a), a.delivery_count + b.delivery_count)
  if can_merge { readership.overlap(a.readers, b.readers) } else { 0 }
}

fn adds_little(added: Int, deliveries: Int) -> Bool { added * 10 <= deliveries }

// How many more deliveries its messages would have had with the other's subscribers. This goes by
// totals, since replaying every pair of channels would take too long.
fn Undivided.added_by(self, other: Undivided) -> Int {
  newcomers = other.channel.subscribers.difference(@channel.subscribers)
  newcomers.keys().sum(person => @message_count - (@reached_anyway.get(person) else 0))
}
