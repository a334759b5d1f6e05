// Who watches which labels. Callers have checked that the person may read the channel.
import error
import ./slug { Slug }
import ./state { PersonId, Watches }

// In one channel. A split or a merger may leave someone with more.
const max_watches = 20

// A 5xx's message for the client has to be a literal, so this repeats the number.
pub fn no_room() -> error.Error {
  full = error.new(507, code: "full")
  error.with_client_message(full, "there's room for 20 watches in a channel")
}

pub spec fn is_watching(watches: Watches, channel_id: Text, person: PersonId, label: Slug) -> Bool {
  watches.row((channel_id, Int(person))) is some(labels) and labels.value.has(label)
}

// The labels that each person watches.
pub type WatchLists = Map<PersonId, Set<Slug>>

// Whether `lists` has just the watches that are stored for a channel.
pub spec fn are_stored(lists: WatchLists, watches: Watches, channel_id: Text) -> Bool {
  every person: PersonId {
    identical(lists.get(person), watches.row((channel_id, Int(person)))?.value)
  }
}

pub fn in_channel(watches: Watches, channel_id: Str) -> WatchLists {
  claim are_stored(result, watches, channel_id)

  var lists = WatchLists()
  for row in watches.all().under(channel_id) {
    invariant every person: PersonId {
      identical(
        lists.get(person),
        if _rest.rows_left().has((channel_id, Int(person))) {
          none
        } else {
          watches.row((channel_id, Int(person)))?.value
        },
      )
    }

    lists[PersonId(row.key().1)] = row.value().value
  }

  lists
}

fn held(watches: Watches, channel_id: Str, person: PersonId) -> Set<Slug> {
  watches.get((channel_id, Int(person)))?.value else Set()
}

// What someone is shown of their own watches.
pub fn listed(watches: Watches, channel_id: Str, person: PersonId) -> List<Slug> {
  held(watches, channel_id, person).keys().sorted()
}

// Those who watch any of these labels in a channel.
pub fn watchers(watches: Watches, channel_id: Str, labels: [Slug]) -> Set<PersonId> {
  // The rule on deliveries calls this too, so only this claim would notice a mistake in it.
  claim every person: PersonId {
    result.has(person) == any label in labels { is_watching(watches, channel_id, person, label) }
  }

  var found = Set<PersonId>()
  for row in watches.all().under(channel_id) {
    invariant every person: PersonId {
      found.has(person)
        == (not _rest.rows_left().has((channel_id, Int(person)))
          and any label in labels { is_watching(watches, channel_id, person, label) })
    }

    if row.read(watched => labels.any(label => watched.value.has(label))) {
      found.add(PersonId(row.key().1))
    }
  }

  found
}

// Returns false if they have no room for it.
pub fn start(edit watches: Watches, channel_id: Str, person: PersonId, label: Slug) -> Bool {
  var labels = held(watches, channel_id, person)
  if labels.has(label) { return true }
  if labels.size >= max_watches { return false }
  labels.add(label)
  watches.put((channel_id, Int(person)), Frozen.of(labels))
  true
}

pub fn end(edit watches: Watches, channel_id: Str, person: PersonId, label: Slug) {
  var labels = held(watches, channel_id, person)
  if not labels.swap_remove(label) { return }
  if labels.is_empty() {
    watches.remove((channel_id, Int(person)))
  } else {
    watches.put((channel_id, Int(person)), Frozen.of(labels))
  }
}

// Ends all of someone's watches in these channels.
pub fn end_all(edit watches: Watches, channel_ids: [Text], person: PersonId) {
  for id in channel_ids { watches.remove((id, Int(person))) }
}

// Moves every watch in any of `sources` to each of `successors`, however many that gives someone.
pub fn move(edit watches: Watches, sources: [Text], successors: [Text]) {
  proved require every id in sources { not successors.has(id) }
  claim every id: Text, person: PersonId, label: Slug {
    is_watching(watches, id, person, label)
      == (not sources.has(id)
        and (is_watching(old watches, id, person, label)
          or (successors.has(id)
            and any source in sources { is_watching(old watches, source, person, label) })))
  }

  for source in sources { move_from(edit watches, source, successors) }
}

fn move_from(edit watches: Watches, source: Str, successors: [Text]) {
  proved require not successors.has(source)
  claim every id: Text, person: PersonId, label: Slug {
    is_watching(watches, id, person, label)
      == (id != source
        and (is_watching(old watches, id, person, label)
          or (successors.has(id) and is_watching(old watches, source, person, label))))
  }

  moving = in_channel(watches, source)
  for holder, labels in moving {
    invariant every id: Text, person: PersonId, label: Slug {
      is_watching(watches, id, person, label)
        == if _rest.has(person) {
          is_watching(old watches, id, person, label)
        } else {
          id != source
            and (is_watching(old watches, id, person, label)
              or (successors.has(id) and is_watching(old watches, source, person, label)))
        }
    }

    watches.remove((source, Int(holder)))
    give(edit watches, successors, holder, labels)
  }
}

// Adds to what someone holds in each of these channels, with no limit.
pub fn give(edit watches: Watches, channel_ids: [Text], holder: PersonId, labels: Set<Slug>) {
  claim every id: Text, person: PersonId, label: Slug {
    is_watching(watches, id, person, label)
      == (is_watching(old watches, id, person, label)
        or (channel_ids.has(id) and person == holder and labels.has(label)))
  }

  given = Frozen.of(labels)
  for done, channel_id in channel_ids {
    invariant every id: Text, person: PersonId, label: Slug {
      is_watching(watches, id, person, label)
        == (is_watching(old watches, id, person, label)
          or (channel_ids[..done].has(id) and person == holder and labels.has(label)))
    }

    key = (channel_id, Int(holder))
    if watches.get(key) is some(earlier) {
      watches.put(key, Frozen.of(earlier.value.union(labels)))
    } else {
      watches.put(key, given)
    }
  }
}
