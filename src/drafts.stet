// Measures a split or a merger that an administrator has drawn up by hand.
import error
import json { Json }
import ./advice { Advice }
import ./history { History, Period }
import ./plan { Part, Parts }
import ./readership { max_groups }
import ./reorganize
import ./slug { Slug }
import ./state { ChannelName, State }

pub data DraftPart { name: ChannelName, topics: List<Slug> }

pub type DraftParts = List<DraftPart> where 2 <= it.size <= max_groups
pub type ChannelIds = List<Text> where 2 <= it.size <= max_groups

pub data Split { channel: Text, parts: DraftParts }
pub data Merger { channels: ChannelIds, name: ChannelName }
pub type Draft = split(Split) | merge(Merger)
pub Draft is Json { tag = :member("kind") }

pub fn measure(state: State, draft: Draft, period: Period) -> Advice {
  claim if succeeds and state.is_consistent() { result.period == period and result.is_exact(state) }

  match draft {
    :split(split) => advice.split(history_of(state, split.channel, period), parts_of(split))
    :merge(merger) => {
      error.check(is_distinct(merger.channels), "a channel can be listed only once")
      sources = merger.channels.map(id => history_of(state, id, period))
      _ = reorganize.shared_access(sources.map(source => source.channel))
      advice.merge(sources, merger.name)
    }
  }
}

fn parts_of(split: Split) -> Parts {
  error.check(is_distinct(split.parts.map(part => part.name)), "each part needs its own name")
  error.check(
    is_distinct(split.parts.flat_map(part => part.topics)),
    "a topic can be listed only once",
  )
  split.parts.map(part => Part { name: part.name, topics: Set.of(part.topics) })
}

fn history_of(state: State, id: Str, period: Period) -> History {
  channel = error.found(state.channels.get(id))
  channel.check_in_use()
  history.of_channel(state, id, channel, period)
}

fn is_distinct<T: Key + Copy>(items: [T]) -> Bool { Set.of(items).size == items.size }
