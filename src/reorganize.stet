// Carries out an accepted plan. It all happens in one change, so nobody sees it half done.
import error
import ./plan { Parts, Plan, part_for }
import ./state { Access, Channel, PersonId, Placement, State }

// `ids` are for the new channels, one for each part.
pub fn carry_out(edit state: State, plan: Plan, ids: [Text]) {
  require ids.size == plan.parts.size

  // Threads keep their writers, followers, messages and unread marks.
  claim identical(state, State {
    ..old state,
    channels: state.channels,
    placements: state.placements,
    suggestions: state.suggestions,
  })

  // Members and subscribers may have changed since the plan was made, so take them as they are now.
  sources = plan.sources.map(id => state.channel(id))
  access = shared_access(sources)
  var subscribers = Set<PersonId>()
  for source in sources { subscribers.add_all(source.subscribers) }

  // This comes first, so that a part can have its source's name.
  for id in plan.sources {
    _ = state.channels.update(id, source => {
      source.replaced_by = copy ids
      source.subscribers.clear()
    })
  }

  for at, part in plan.parts {
    state.add_channel(ids[at], Channel {
      name: part.name,
      access,
      subscribers: subscribers.difference(part.dropped),
      topics: part.topics.keys(),
    })

    for person in subscribers {
      state.suggestions.put(
        (Int(person), ids[at]),
        if part.dropped.has(person) { :skip } else { :subscribe },
      )
    }
  }

  for id in plan.sources { move_threads(edit state, id, plan.parts, ids) }
}

// Returns who may read the channels that replace these. It fails unless that's the same for all.
pub fn shared_access(sources: [Channel]) -> Access {
  require not sources.is_empty()
  claim succeeds == sources.all(source => source.access == sources[0].access)

  // Nobody gains a thread that they couldn't read, or loses one that they could.
  claim if succeeds {
    every source in sources {
      every person: PersonId { result.admits(person) == source.access.admits(person) }
    }
  }

  if sources.any(source => source.access != sources[0].access) {
    fail error.conflict(
      "only channels that the same people may read can merge",
      code: "different_access",
    )
  }

  sources[0].access
}

fn move_threads(edit state: State, source: Str, parts: Parts, ids: [Text]) {
  for (thread_id, place) in state.placements.all_with_key(it => it.channel, source).to_list() {
    channel = ids[part_for(parts, place.main_topic)]
    state.placements.put(thread_id, Placement { ..place, channel })
  }
}
