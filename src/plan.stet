// A new division of some channels.
import ./slug { Slug }
import ./state { ChannelName, PersonId }
import ./watching { WatchLists }

// Of a split, whether a review or an administrator draws it up.
pub const max_parts = 12

// One of the new channels. Everyone who subscribes to a channel that's replaced is subscribed to
// it, apart from those who are `dropped`.
pub data Part { name: ChannelName, topics: Set<Slug>, dropped: Set<PersonId> = Set() }

pub type Parts = List<Part> where it.size >= 1

// `sources` are the ids of the channels that the parts replace. A split has one source, and a
// merger has one part. `watches` are suggested to each person for every part that drops them.
pub data Plan { sources: List<Text>, parts: Parts, watches: WatchLists = Map() }

pub spec fn Plan.first_drops_fewest(self) -> Bool {
  every part in @parts { @parts[0].dropped.size <= part.dropped.size }
}

// Returns the position of the part that takes a thread. The first part also takes every topic that
// no part lists.
pub fn part_for(parts: Parts, main_topic: Slug) -> Size {
  claim result < parts.size
  claim if parts.any(part => part.topics.has(main_topic)) {
    parts[result].topics.has(main_topic)
  } else {
    result == 0
  }

  parts.find_where(part => part.topics.has(main_topic)) else 0
}
