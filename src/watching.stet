// Who watches which labels. Callers have checked that the person may read the channel.
import ./slug { Slug }
import ./state { PersonId, Watched, Watches }

// In one channel. A split or a merger may leave someone with more.
const max_watches = 20

// The labels that each person watches.
pub type WatchLists = Map<PersonId, Set<Slug>>

pub fn in_channel(watches: Watches, channel_id: Str) -> WatchLists {
  var lists = WatchLists()
  for row in watches.all().under(channel_id) { lists[PersonId(row.key().1)] = row.value().value }
  lists
}

fn held(watches: Watches, channel_id: Str, person: PersonId) -> Set<Slug> {
  watches.get((channel_id, Int(person)))?.value else Set()
}

// What someone is shown of their own watches.
pub fn listed(watches: Watches, channel_id: Str, person: PersonId) -> List<Slug> {
  held(watches, channel_id, person).keys().sorted()
}

// Those who watch any of these labels in a channel.
pub fn watchers(watches: Watches, channel_id: Str, labels: [Slug]) -> Set<PersonId> {
  var found = Set<PersonId>()
  for row in watches.all().under(channel_id) {
    if row.read(watched => labels.any(label => watched.value.has(label))) {
      found.add(PersonId(row.key().1))
    }
  }

  found
}

// Returns false if they have no room for it.
pub fn start(edit watches: Watches, channel_id: Str, person: PersonId, label: Slug) -> Bool {
  var labels = held(watches, channel_id, person)
  if labels.has(label) { return true }
  if labels.size >= max_watches { return false }
  labels.add(label)
  watches.put((channel_id, Int(person)), Frozen.of(labels))
  true
}

pub fn end(edit watches: Watches, channel_id: Str, person: PersonId, label: Slug) {
  var labels = held(watches, channel_id, person)
  if not labels.swap_remove(label) { return }
  if labels.is_empty() {
    watches.remove((channel_id, Int(person)))
  } else {
    watches.put((channel_id, Int(person)), Frozen.of(labels))
  }
}

// Ends all of someone's watches in these channels.
pub fn end_all(edit watches: Watches, channel_ids: [Text], person: PersonId) {
  for id in channel_ids { watches.remove((id, Int(person))) }
}

// Moves every watch in any of `sources` to each of `successors`, however many that gives someone.
pub fn move(edit watches: Watches, sources: [Text], successors: [Text]) {
  for source in sources {
    for (key, labels) in watches.all().under(source).to_list() {
      watches.remove(key)
      for id in successors { give(edit watches, id, PersonId(key.1), labels) }
    }
  }
}

// Adds to what they hold, with no limit.
pub fn give(edit watches: Watches, channel_id: Str, person: PersonId, labels: Watched) {
  key = (channel_id, Int(person))
  if watches.get(key) is some(earlier) {
    watches.put(key, Frozen.of(earlier.value.union(labels.value)))
  } else {
    watches.put(key, labels)
  }
}
