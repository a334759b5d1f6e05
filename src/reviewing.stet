// Looks through every channel for splits and mergers that are worth proposing.
import ./advice { Advice }
import ./history { Period }
import ./merging { Undivided }
import ./readership
import ./splitting
import ./state { State }

// A channel with fewer messages in the period is neither split nor merged.
const min_messages_to_review = 5

// A channel that's too large to replay.
pub data Skipped { id: Text, name: Text }

// `skipped` is in order of name.
pub data Review { advice: List<Advice>, skipped: List<Skipped> }

// No channel is in more than one piece of advice. The histories that this holds at any one time are
// together within `limit`.
pub fn review(state: State, period: Period, limit: Int) -> Review {
  claim if state.is_consistent() {
    every advice in result.advice { advice.period == period and advice.is_exact(state) }
  }

  // No merger adds over a tenth to its channels' deliveries.
  claim every advice in result.advice {
    if advice.plan.sources.size > 1 { advice.counts.added * 10 <= advice.counts.deliveries }
  }

  // Topics that no part lists go to the first, so no other part keeps more people.
  claim every advice in result.advice { advice.plan.first_drops_fewest() }

  var found = List<Advice>(), undivided = List<Undivided>(), skipped = List<Skipped>()
  for (id, channel) in state.channels.all_by(it => it.name).to_list() {
    past = history.of_channel(state, id, channel, period, limit) else {
      skipped.push(Skipped { id, name: channel.name })
      continue
    }

    if past.messages.size < min_messages_to_review { continue }
    topics = readership.topics_in(past.messages)
    if splitting.by_readership(channel.name, channel.subscribers, topics) is some(division) {
      split = division.measured_on(past)
      if splitting.is_worth_splitting(split.counts) { found.push(split) }
    } else {
      undivided.push(Undivided(past, topics, state.thread_count(id)))
    }
  }

  Review { advice: found + merging.mergers(state, undivided, period, limit), skipped }
}
