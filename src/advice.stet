// Looks through every channel for splits and mergers that are worth proposing.
import server/store
import ./audience
import ./history { History, Period, stored_messages }
import ./plan { Part, Parts, Plan }
import ./readership { Topic, min_evidence }
import ./replay { Counts, withheld }
import ./slug { Slug }
import ./state { Channel, ChannelName, PersonId, State, max_threads_per_channel }
import ./subscriptions
import ./watching { WatchLists }

// How many partners a review tries for one channel. Each try replays both.
const max_partners = 3

// A plan, with what it would have done in a period. Only `measured` makes one, and no other module
// can edit it, so the counts that are saved stay with the plan and the period that they're for.
pub type Advice {
  pub readonly plan: Plan,
  pub readonly period: Period,
  pub readonly counts: Counts,
}

pub Advice is store.Row

// Whether it counts all of the period's stored messages, and `saved` and `lost` are those of their
// deliveries that the plan would withhold.
pub spec fn Advice.is_exact(self, state: State) -> Bool {
  @counts.messages == @plan.sources.sum(id => stored_messages(state, id, @period).size)
    and @counts.saved == @plan.sources.sum(id => @withheld_in(state, id, false))
    and @counts.lost == @plan.sources.sum(id => @withheld_in(state, id, true))
}

spec fn Advice.withheld_in(self, state: State, id: Text, useful: Bool) -> Int {
  withheld(
    stored_messages(state, id, @period),
    state.watches,
    id,
    @plan.parts,
    @plan.watches,
    useful,
  )
}

fn measured(sources: [History], take parts: Parts, take watches: WatchLists) -> Advice {
  require not sources.is_empty() and sources.all(source => source.period == sources[0].period)
  claim result.period == sources[0].period and result.plan.sources.size == sources.size
  claim identical(result.plan.parts, old parts)
  claim every state: State {
    if every source in sources { source.is_from(state) } { result.is_exact(state) }
  }

  Advice {
    counts: replay.measure(sources, parts, watches),
    plan: Plan { sources: sources.map(source => source.id), parts, watches },
    period: sources[0].period,
  }
}

// A channel whose topics all have the same readers.
data Undivided {
  id: Text,
  channel: Channel,
  readers: Set<PersonId>,
  // How many of its messages each person wrote, was involved in or now watches.
  reached_anyway: Map<PersonId, Int>,
  thread_count: Int,
  message_count: Int,
  delivery_count: Int,
  replay_size: Int,
  times_ruled_out: Int = 0,  // as another channel's partner
}

// A channel that's too large to replay.
pub data Skipped { id: Text, name: Text }

// `skipped` is in order of name.
pub data Review { advice: List<Advice>, skipped: List<Skipped> }

// No channel is in more than one piece of advice. The histories that this holds at any one time are
// together within `limit`.
pub fn review(state: State, period: Period, limit: Int) -> Review {
  claim if state.is_consistent() {
    every advice in result.advice { advice.period == period and advice.is_exact(state) }
  }

  // No merger adds over a tenth to its channels' deliveries.
  claim every advice in result.advice {
    if advice.plan.sources.size > 1 { advice.counts.added * 10 <= advice.counts.deliveries }
  }

  // Topics that no part lists go to the first, so no other part keeps more people.
  claim every advice in result.advice { advice.plan.first_drops_fewest() }

  var found = List<Advice>(), undivided = List<Undivided>(), skipped = List<Skipped>()
  for (id, channel) in state.channels.all_by(it => it.name).to_list() {
    past = history.of_channel(state, id, channel, period, limit) else {
      skipped.push(Skipped { id, name: channel.name })
      continue
    }

    if past.messages.size < min_evidence { continue }
    topics = readership.topics_in(past.messages)
    if by_readership(channel.name, channel.subscribers, topics) is some(division) {
      advice = division.measured_on(past)
      if is_worth_splitting(advice.counts) { found.push(advice) }
    } else {
      undivided.push(Undivided(past, topics, state.thread_count(id)))
    }
  }

  Review { advice: found + mergers(state, undivided, period, limit), skipped }
}

// `topics` are those of its messages.
fn Undivided.new(past: History, topics: [Topic], thread_count: Int) -> Undivided {
  Undivided {
    id: past.id,
    channel: past.channel,
    readers: readership.readers_among(readership.total_interest(topics)),
    reached_anyway: reached_anyway_in(past),
    thread_count,
    message_count: past.messages.size,
    delivery_count: past.messages.sum(message => message.deliveries.size),
    replay_size: past.size(),
  }
}

fn reached_anyway_in(past: History) -> Map<PersonId, Int> {
  today = audience.of(past)
  var counts = Map<PersonId, Int>()
  for message in past.messages {
    for person in today.reached_anyway(message) { counts.increment(person) }
  }

  counts
}

// A split that hasn't been measured: its parts, whom each drops, and the watches to suggest.
data Division { parts: Parts, watches: WatchLists }

fn divide(take parts: Parts, subscribers: Set<PersonId>, topics: [Topic]) -> Division {
  subscriptions.suggest(edit parts, subscribers, topics)
  Division { watches: subscriptions.suggest_watches(parts, topics), parts }
}

fn Division.measured_on(take self, past: History) -> Advice {
  claim result.period == past.period and result.plan.sources.size == 1
  claim identical(result.plan.parts, (old self).parts)
  claim every state: State {
    if past.is_from(state) { result.is_exact(state) }
  }

  measured([past], take @parts, take @watches)
}

// Gives each of a channel's audiences a part, or returns none if it has only one.
fn by_readership(name: ChannelName, subscribers: Set<PersonId>, topics: [Topic]) -> Division? {
  claim if result is some(found) {
    every part in found.parts { found.parts[0].dropped.size <= part.dropped.size }
  }

  groups = readership.group(topics)
  if groups.size < 2 { return none }
  parts: Parts = groups.map(group => Part {
    name: part_name(name, group.topics[0]),
    topics: Set.of(group.topics),
  })

  var division = divide(parts, subscribers, topics)
  division.parts = fewest_dropped_first(division.parts)
  division
}

// A tie goes to the earlier part, and the rest keep their order.
fn fewest_dropped_first(parts: Parts) -> Parts {
  claim every part in result { result[0].dropped.size <= part.dropped.size }

  at = parts.find_min_by(part => part.dropped.size) else panic("there's always a part")
  [parts[at]] + parts[..at] + parts[at + 1..]
}

// Every part starts alike and has room for the longest topic, so no two get the same name.
fn part_name(channel: ChannelName, topic: Slug) -> ChannelName {
  "{channel.first_bytes(47)}-{topic}"
}

// Suggests the parts' subscribers and watches, and measures the result. The parts keep their order.
pub fn split(past: History, take parts: Parts) -> Advice {
  claim result.period == past.period and result.plan.sources.size == 1
  claim every state: State {
    if past.is_from(state) { result.is_exact(state) }
  }

  divide(parts, past.channel.subscribers, readership.topics_in(past.messages)).measured_on(past)
}

// The saving is set against the useful deliveries and not against them all, or a crowd of
// subscribers who open nothing, and so keep every part, would hide a good split.
fn is_worth_splitting(counts: Counts) -> Bool {
  counts.saved > 0
    and counts.saved * 4 >= counts.useful
    and counts.lost * 4 <= min(counts.useful, counts.saved)
}

// Pairs each channel with the first of its best partners that a replay doesn't rule out.
fn mergers(
  state: State,
  take unpaired: List<Undivided>,
  period: Period,
  limit: Int,
) -> List<Advice> {
  claim if state.is_consistent() {
    every advice in result { advice.period == period and advice.is_exact(state) }
  }

  claim every advice in result { advice.counts.added * 10 <= advice.counts.deliveries }

  // A review claims that every plan's first part drops the fewest, which a sole part plainly does.
  claim every advice in result { advice.plan.parts.size == 1 }

  // Replays take nearly all of the time, so they grow with the channels and not with their pairs.
  // The 6 is two histories for each of three tries. It's written out so that raising `max_partners`
  // can't loosen it.
  claim history.of_channel.calls.size <= 6 * (old unpaired).size

  var found = List<Advice>()
  while unpaired.pop() is some(one) {
    for tries, nearest in best_partners(one, unpaired, limit) {
      invariant history.of_channel.calls.size
        <= 6 * ((old unpaired).size - unpaired.size - 1) + 2 * tries

      pair: List<History> = [
        unpaired[nearest].load_history(state, period, limit),
        one.load_history(state, period, limit),
      ]

      // `likeness` left out what watches would add, so the replay has the last word.
      name = unpaired[nearest].channel.name
      advice = merge(pair, name)
      if adds_little(advice.counts.added, advice.counts.deliveries)
          and not would_be_split(pair, name) {
        found.push(advice)
        _ = unpaired.remove(nearest)
        break
      }

      unpaired[nearest].times_ruled_out += 1
    }
  }

  found
}

// Returns the positions of the partners to try, with the best first. A tie goes to the one that has
// been ruled out least, or else a few that suit nobody could use up every channel's tries.
fn best_partners(one: Undivided, others: [Undivided], limit: Int) -> List<Int> {
  claim result.size <= max_partners

  scores = others.map(other => likeness(one, other, limit))
  var likely = List.filled_by(others.size, at => at).filter(at => scores[at] > 0)
  likely.sort_by(at => (-scores[at], others[at].times_ruled_out))
  likely.truncate(max_partners)
  likely
}

// Whether a review would split these channels once they were merged. Ruling that out makes its
// advice come to an end, since it then splits only channels that it has never merged.
fn would_be_split(take sources: List<History>, name: ChannelName) -> Bool {
  (subscribers, held) = (audience.subscribers_of(sources), audience.watches_of(sources))
  messages = history.all_messages(sources)
  division = by_readership(name, subscribers, readership.topics_in(messages)) else return false
  is_worth_splitting(replay.measure_messages(messages, held, division.parts, division.watches))
}

fn Undivided.load_history(self, state: State, period: Period, limit: Int) -> History {
  claim result.period == period
  claim if state.is_consistent() { result.is_from(state) }

  history.of_channel(state, @id, @channel, period, limit) else panic("it fitted before")
}

// This is 0 for channels that shouldn't merge.
fn likeness(a: Undivided, b: Undivided, limit: Int) -> Int {
  can_merge = a.channel.access == b.channel.access
    and a.thread_count + b.thread_count <= max_threads_per_channel
    and a.replay_size + b.replay_size <= limit
    and readership.are_mostly_shared(a.readers, b.readers)
    and adds_little(a.added_by(b) + b.added_by(a), a.delivery_count + b.delivery_count)
  if can_merge { readership.overlap(a.readers, b.readers) } else { 0 }
}

fn adds_little(added: Int, deliveries: Int) -> Bool { added * 10 <= deliveries }

// How many more deliveries its messages would have had with the other's subscribers. This goes by
// totals, since replaying every pair of channels would take too long.
fn Undivided.added_by(self, other: Undivided) -> Int {
  newcomers = other.channel.subscribers.difference(@channel.subscribers)
  newcomers.keys().sum(person => @message_count - (@reached_anyway.get(person) else 0))
}

// Nobody is dropped from a merged channel, since they'd be left with nothing.
pub fn merge(sources: [History], name: ChannelName) -> Advice {
  require not sources.is_empty() and sources.all(source => source.period == sources[0].period)
  claim result.period == sources[0].period and result.plan.parts.size == 1
  claim every state: State {
    if every source in sources { source.is_from(state) } { result.is_exact(state) }
  }

  var topics = Set<Slug>()
  for source in sources {
    topics.extend(source.messages.map(message => message.main_topic))
  }

  measured(sources, [Part { name, topics }], Map())
}
