// Measures a split or a merger that an administrator has drawn up by hand.
import error
import json { Json }
import server/http { Staff }
import ./access
import ./advice { Advice }
import ./history { History, Period }
import ./merging
import ./plan { Part, Parts, max_parts }
import ./reorganize
import ./slug { Slug }
import ./splitting
import ./state { Channel, ChannelName, State }

const max_merged_channels = 12

pub data DraftPart { name: ChannelName, topics: List<Slug> }

pub type DraftParts = List<DraftPart> where 2 <= it.size <= max_parts
pub type ChannelIds = List<Text> where 2 <= it.size <= max_merged_channels

pub data Split { channel: Text, parts: DraftParts }
pub data Merger { channels: ChannelIds, name: ChannelName }
pub type Draft = split(Split) | merge(Merger)
pub Draft is Json { tag = :member("kind") }

pub fn measure(
  state: State,
  admin: Staff<Text>,
  draft: Draft,
  period: Period,
  limit: Int,
) -> Advice {
  claim if succeeds and state.is_consistent() { result.period == period and result.is_exact(state) }

  match draft {
    :split(split) => {
      channel = access.managed_channel(state, admin, split.channel)
      parts = parts_of(split)
      splitting.split(history_of(state, split.channel, channel, period, limit), parts)
    }
    :merge(merger) => {
      error.check(is_distinct(merger.channels), "a channel can be listed only once")
      channels = merger.channels.map(id => access.managed_channel(state, admin, id))
      _ = reorganize.shared_access(channels)
      var sources = List<History>()
      for at, id in merger.channels {
        room = limit - sources.sum(source => source.size())
        sources.push(history_of(state, id, channels[at], period, room))
      }

      merging.merge(sources, merger.name)
    }
  }
}

fn parts_of(split: Split) -> Parts {
  error.check(is_distinct(split.parts.map(part => part.name)), "each part needs its own name")
  error.check(
    is_distinct(split.parts.flat_map(part => part.topics)),
    "a topic can be listed only once",
  )
  split.parts.map(part => Part { name: part.name, topics: Set.of(part.topics) })
}

fn history_of(state: State, id: Str, channel: Channel, period: Period, limit: Int) -> History {
  history.of_channel(state, id, channel, period, limit)
    else fail error.new(422, "that's too much to replay, so try fewer weeks", code: "too_large")
}

fn is_distinct<T: Key + Copy>(items: [T]) -> Bool { Set.of(items).size == items.size }
