// Draws up the split of a channel, and says whether it's worth making.
import ./advice { Advice }
import ./dropping
import ./history { History }
import ./plan { Part, Parts }
import ./readership { Topic }
import ./replay { Counts }
import ./slug { Slug }
import ./state { ChannelName, PersonId, State }
import ./watching { WatchLists }

// A split that hasn't been measured: its parts, whom each drops, and the watches to suggest.
pub data Division { parts: Parts, watches: WatchLists }

fn divide(take parts: Parts, subscribers: Set<PersonId>, topics: [Topic]) -> Division {
  dropping.fill_in_dropped(edit parts, subscribers, topics)
  Division { watches: dropping.suggest_watches(parts, topics), parts }
}

pub fn Division.measured_on(take self, past: History) -> Advice {
  claim result.period == past.period and result.plan.sources.size == 1
  claim identical(result.plan.parts, (old self).parts)
  claim every state: State {
    if past.is_from(state) { result.is_exact(state) }
  }

  advice.measured([past], take @parts, take @watches)
}

// Measures a split whose parts are given. They keep their order.
pub fn split(past: History, take parts: Parts) -> Advice {
  claim result.period == past.period and result.plan.sources.size == 1
  claim every state: State {
    if past.is_from(state) { result.is_exact(state) }
  }

  divide(parts, past.channel.subscribers, readership.topics_in(past.messages)).measured_on(past)
}

// Gives each of a channel's audiences a part, or returns none if it has only one.
pub fn by_readership(name: ChannelName, subscribers: Set<PersonId>, topics: [Topic]) -> Division? {
  claim if result is some(found) {
    every part in found.parts { found.parts[0].dropped.size <= part.dropped.size }
  }

  groups = readership.group(topics)
  if groups.size < 2 { return none }
  parts: Parts = groups.map(group => Part {
    name: part_name(name, group.topics[0]),
    topics: Set.of(group.topics),
  })

  var division = divide(parts, subscribers, topics)
  division.parts = fewest_dropped_first(division.parts)
  division
}

// A tie goes to the earlier part, and the rest keep their order.
fn fewest_dropped_first(parts: Parts) -> Parts {
  claim every part in result { result[0].dropped.size <= part.dropped.size }

  at = parts.find_min_by(part => part.dropped.size) else panic("there's always a part")
  [parts[at]] + parts[..at] + parts[at + 1..]
}

// Every part starts alike and has room for the longest topic, so no two get the same name.
fn part_name(channel: ChannelName, topic: Slug) -> ChannelName {
  "{channel.first_bytes(47)}-{topic}"
}

// The saving is set against the useful deliveries and not against them all, or a crowd of
// subscribers who open nothing, and so keep every part, would hide a good split.
pub fn is_worth_splitting(counts: Counts) -> Bool {
  counts.saved > 0
    and counts.saved * 4 >= counts.useful
    and counts.lost * 4 <= min(counts.useful, counts.saved)
}
