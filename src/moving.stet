// Moves one thread by hand. reorganize.stet moves those of a split or a merger.
import error
import ./access { Viewer }
import ./state { State, channel_is_full, max_threads_per_channel }

pub fn move_thread(edit state: State, viewer: Viewer, id: Str, channel_id: Str) {
  // It lands in the channel that was named, and no other thread moves. rules.stet has the rest.
  claim if succeeds { state.placements.row(id)?.channel == channel_id }
  claim every other: Text {
    if other != id {
      state.placements.row(other) == (old state).placements.row(other)
    }
  }

  found = access.movable_thread(state, viewer, id)
  if found.channel_id == channel_id { return }
  channel = access.writable_channel(state, viewer, channel_id)

  // The store would refuse this too, but it has to come before the refusal below.
  if state.thread_count(channel_id) >= max_threads_per_channel {
    fail error.conflict("{channel_is_full}")
  }

  // A wider channel would show it to outsiders, and a narrower one would cut its readers off.
  if channel.access != state.channel(found.channel_id).access {
    fail error.conflict(
      "a thread can only move between channels that the same people may read",
      code: "different_access",
    )
  }

  _ = state.placements.update(id, place => place.channel = channel_id)
}
