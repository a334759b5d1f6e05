// Carries out an accepted plan. It all happens in one change, so nobody sees it half done.
import error
import ./plan { Part, Parts, Plan, part_for }
import ./slug { Slug }
import ./state { Access, Channel, ChannelName, PersonId, Placement, State, Watches }
import ./watching { is_watching }

// `ids` and `names` are for the new channels, one for each part.
pub fn carry_out(edit state: State, plan: Plan, ids: [Text], names: [ChannelName]) {
  require ids.size == plan.parts.size and names.size == ids.size

  // Threads keep their writers, followers, messages and unread marks.
  claim identical(state, State {
    ..old state,
    channels: state.channels,
    placements: state.placements,
    suggestions: state.suggestions,
    watches: state.watches,
  })

  // A thread that moves lands in a channel that's in use, and has the same readers there.
  claim if succeeds {
    every id: Text {
      if state.placements.row(id) != (old state).placements.row(id) {
        (old state).placements.row(id) is some(was)
          and state.placements.row(id) is some(now)
          and state.is_in_use(now.channel)
          and state.access_to(now.channel) == (old state).access_to(was.channel)
      }
    }
  }

  // Each thread of a source goes to the part for its main topic, and no other thread moves.
  claim if succeeds {
    every id: Text {
      if (old state).placements.row(id) is some(was) and plan.sources.has(was.channel) {
        state.placements.row(id)
          == Placement { ..was, channel: ids[part_for(plan.parts, was.main_topic)] }
      } else {
        state.placements.row(id) == (old state).placements.row(id)
      }
    }
  }

  // Each part is a new channel, whose subscribers are the sources' less its `dropped`.
  claim if succeeds {
    every at, part in plan.parts {
      (old state).channels.row(ids[at]) is none
        and state.channels.row(ids[at]) is some(new)
        and (old state).gives_subscribers(plan.sources, part.dropped, new.subscribers)
    }
  }

  // Each part has the same readers as each source.
  claim if succeeds {
    every source in plan.sources {
      every id in ids { state.access_to(id) == (old state).access_to(source) }
    }
  }

  // The sources are replaced and left empty, and other channels are left alone.
  claim if succeeds {
    every id: Text {
      if plan.sources.has(id) {
        state.channels.row(id) is some(source)
          and source.replaced_by == ids
          and state.access_to(id) == (old state).access_to(id)
          and state.thread_count(id) == 0
      } else if ids.has(id) {
        state.is_in_use(id)
      } else {
        identical(state.channels.row(id), (old state).channels.row(id))
      }
    }
  }

  // Each part has every watch of each source, and other channels keep theirs. Beyond those, people
  // gain just what the plan suggests for them, and only if they still subscribe.
  claim if succeeds {
    every id: Text, person: PersonId, label: Slug {
      is_watching(state.watches, id, person, label)
        == (is_watching((old state).watches, id, person, label) and not plan.sources.has(id)
          or ids.has(id) and any source in plan.sources {
            is_watching((old state).watches, source, person, label)
          }
          or is_suggested(plan, ids, id, person, label)
            and plan.sources.any(source => (old state).is_subscribed(person, source)))
    }
  }

  // Members and subscribers may have changed since the plan was made, so take them as they are now.
  sources = plan.sources.map(id => state.channel(id))
  access = shared_access(sources)
  prove every id in plan.sources { state.access_to(id) == access }
  subscribers = subscribers_of(state, plan.sources)

  // This comes first, so that a part can have its source's name.
  retire(edit state, plan.sources, ids)
  add_parts(edit state, plan.parts, ids, names, access, subscribers)
  move_threads(edit state, plan, ids)
  prove every id in plan.sources { not ids.has(id) }
  prove every id: Text {
    if state.placements.row(id) is some(place) { not plan.sources.has(place.channel) }
  }

  prove every id in plan.sources { state.thread_count(id) == 0 }
  watching.move(edit state.watches, plan.sources, ids)
  give_suggested_watches(edit state.watches, plan, ids, subscribers)
  for at, part in plan.parts { notify(edit state, subscribers, part, ids[at]) }
}

fn subscribers_of(state: State, channels: [Text]) -> Set<PersonId> {
  claim every person: PersonId {
    result.has(person) == channels.any(id => state.is_subscribed(person, id))
  }

  var subscribers = Set<PersonId>()
  for id in channels { subscribers.add_all(state.channel(id).subscribers) }

  subscribers
}

// Returns who may read the channels that replace these. It fails unless that's the same for all.
pub fn shared_access(sources: [Channel]) -> Access {
  require not sources.is_empty()
  claim succeeds == sources.all(source => source.access == sources[0].access)

  // Nobody gains a thread that they couldn't read, or loses one that they could.
  claim if succeeds {
    every source in sources {
      every person: PersonId { result.admits(person) == source.access.admits(person) }
    }
  }

  if sources.any(source => source.access != sources[0].access) {
    fail error.conflict(
      "only channels that the same people may read can merge",
      code: "different_access",
    )
  }

  sources[0].access
}

fn retire(edit state: State, sources: [Text], successors: [Text]) {
  claim identical(state, State { ..old state, channels: state.channels })
  claim every id: Text {
    state.access_to(id) == (old state).access_to(id)
      and (sources.has(id) or identical(state.channels.row(id), (old state).channels.row(id)))
  }

  claim every id in sources {
    if state.channels.row(id) is some(source) { source.replaced_by == successors }
  }

  for id in sources {
    _ = state.channels.update(id, source => {
      source.replaced_by = copy successors
      source.subscribers.clear()
    })
  }
}

fn add_parts(
  edit state: State,
  parts: Parts,
  ids: [Text],
  names: [ChannelName],
  access: Access,
  subscribers: Set<PersonId>,
) {
  require ids.size == parts.size and names.size == ids.size
  claim identical(state, State { ..old state, channels: state.channels })
  claim if succeeds {
    every id: Text {
      if ids.has(id) {
        (old state).channels.row(id) is none
          and state.channels.row(id) is some(new)
          and new.is_in_use()
          and new.access == access
      } else {
        identical(state.channels.row(id), (old state).channels.row(id))
      }
    }
  }

  claim if succeeds {
    every at, part in parts {
      state.channels.row(ids[at]) is some(new) and every person: PersonId {
        new.subscribers.has(person) == (subscribers.has(person) and not part.dropped.has(person))
      }
    }
  }

  for at, part in parts {
    state.add_channel(ids[at], Channel {
      name: names[at],
      access,
      subscribers: subscribers.difference(part.dropped),
      topics: part.topics.keys(),
    })
  }
}

fn move_threads(edit state: State, plan: Plan, ids: [Text]) {
  require ids.size == plan.parts.size
  claim identical(state, State { ..old state, placements: state.placements })

  // Each thread of a source goes to the part for its main topic, and no other thread moves.
  claim every id: Text {
    if (old state).placements.row(id) is some(was) and plan.sources.has(was.channel) {
      state.placements.row(id)
        == Placement { ..was, channel: ids[part_for(plan.parts, was.main_topic)] }
    } else {
      state.placements.row(id) == (old state).placements.row(id)
    }
  }

  moving = placements_in(state, plan.sources)
  for thread_id, place in moving {
    invariant every id: Text {
      if moving.get(id) is some(was) and not _rest.has(id) {
        state.placements.row(id)
          == Placement { ..was, channel: ids[part_for(plan.parts, was.main_topic)] }
      } else {
        state.placements.row(id) == (old state).placements.row(id)
      }
    }

    channel = ids[part_for(plan.parts, place.main_topic)]
    state.placements.put(thread_id, Placement { ..place, channel })
  }
}

fn placements_in(state: State, channels: [Text]) -> Map<Text, Placement> {
  claim every id: Text {
    if state.placements.row(id) is some(place) and channels.has(place.channel) {
      result.get(id) == place
    } else {
      not result.has(id)
    }
  }

  var found = Map<Text, Placement>()
  for done, channel in channels {
    invariant every id: Text {
      if state.placements.row(id) is some(place) and channels[..done].has(place.channel) {
        found.get(id) == place
      } else {
        not found.has(id)
      }
    }

    here = state.placements.all_with_key(it => it.channel, channel).to_map()
    spec earlier = found
    for thread_id, place in here {
      invariant every id: Text {
        found.get(id)
          == if here.has(id) and not _rest.has(id) { here.get(id) } else { earlier.get(id) }
      }

      found[thread_id] = place
    }
  }

  found
}

fn give_suggested_watches(
  edit watches: Watches,
  plan: Plan,
  ids: [Text],
  subscribers: Set<PersonId>,
) {
  require ids.size == plan.parts.size
  claim every id: Text, person: PersonId, label: Slug {
    is_watching(watches, id, person, label)
      == (is_watching(old watches, id, person, label)
        or (subscribers.has(person) and is_suggested(plan, ids, id, person, label)))
  }

  for holder, topics in plan.watches {
    invariant every id: Text, person: PersonId, label: Slug {
      is_watching(watches, id, person, label)
        == (is_watching(old watches, id, person, label)
          or (not _rest.has(person)
            and subscribers.has(person)
            and is_suggested(plan, ids, id, person, label)))
    }

    if subscribers.has(holder) {
      watching.give(edit watches, channels_dropping(holder, plan.parts, ids), holder, topics)
    }
  }
}

spec fn is_suggested(plan: Plan, ids: [Text], id: Text, person: PersonId, label: Slug) -> Bool {
  plan.watches.get(person) is some(topics)
    and topics.has(label)
    and any at, part in plan.parts { ids.get(at) == id and part.dropped.has(person) }
}

fn channels_dropping(person: PersonId, parts: Parts, ids: [Text]) -> List<Text> {
  require ids.size == parts.size
  claim every id: Text {
    result.has(id) == any at, part in parts { ids.get(at) == id and part.dropped.has(person) }
  }

  var found = List<Text>()
  for at, part in parts {
    if part.dropped.has(person) { found.push(ids[at]) }
  }

  found
}

fn notify(edit state: State, subscribers: Set<PersonId>, part: Part, channel_id: Str) {
  for person in subscribers {
    state.suggestions.put(
      (Int(person), channel_id),
      if part.dropped.has(person) { :skip } else { :subscribe },
    )
  }
}
