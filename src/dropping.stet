// Decides whom each part of a split drops, and which watches to suggest to them. In doubt, people
// stay.
import ./plan { Parts, part_for }
import ./readership { Interest, Topic }
import ./slug { Slug }
import ./state { PersonId }
import ./watching { WatchLists }

// Someone is dropped from a part only if this many of its messages were delivered to them.
const min_deliveries_to_drop = 5

// Reading one topic keeps someone in its part only if they got or wrote this many of its messages.
const min_messages_to_read_topic = 5

const max_suggested_watches = 10

// One person's use of one part. `reads_a_topic` protects a small topic in a busy part.
data Usage { interest: Interest = Interest {}, reads_a_topic: Bool = false }

pub fn fill_in_dropped(edit parts: Parts, subscribers: Set<PersonId>, topics: [Topic]) {
  var usages = Map.of(subscribers.keys(), person => (person, List.filled(parts.size, Usage {})))
  for topic in topics {
    at = part_for(parts, topic.name)
    for person, interest in topic.interest() {
      edit usage = usages.get(person) else continue
      usage[at].interest.add(interest)
      if interest.messages() >= min_messages_to_read_topic and interest.is_reader() {
        usage[at].reads_a_topic = true
      }
    }
  }

  for person, usage in usages {
    for at, is_kept in parts_to_keep(usage) {
      if not is_kept { parts[at].dropped.add(person) }
    }
  }
}

// Someone is dropped only from a part that they plainly ignore, and that they use less than half as
// much as their favorite. Whoever opened and answered nothing may have been away, and keeps every
// part, whatever they wrote.
fn parts_to_keep(usages: [Usage]) -> List<Bool> {
  claim result.size == usages.size

  // Nobody is left with nothing.
  claim usages.is_empty() or result.has(true)

  // Nobody is dropped from what they read.
  claim every at, usage in usages {
    if usage.reads_a_topic or usage.interest.is_reader() { result[at] }
  }

  // Nobody is dropped from a part unless they use another more than twice as much.
  claim every at, usage in usages {
    result[at] or any other in usages {
      other.interest.used() * usage.interest.messages()
        > 2 * usage.interest.used() * other.interest.messages()
    }
  }

  // Nobody is dropped from a part that they hardly got, or without a useful delivery of any.
  claim every at, usage in usages {
    result[at]
      or (usage.interest.delivered >= 5 and any other in usages { other.interest.useful > 0 })
  }

  was_away = not usages.any(usage => usage.interest.useful > 0)
  favorite = usages.find_max_by(usage => share_used(usage.interest)) else return []
  List.filled_by(
    usages.size,
    at => was_away
      or at == favorite
      or not is_ignored(usages[at])
      or not is_under_half(usages[at].interest, usages[favorite].interest),
  )
}

fn is_ignored(usage: Usage) -> Bool {
  usage.interest.delivered >= min_deliveries_to_drop
    and not usage.interest.is_reader()
    and not usage.reads_a_topic
}

fn share_used(interest: Interest) -> F64 {
  if interest.messages() == 0 { 0.0 } else { F64(interest.used()) / F64(interest.messages()) }
}

fn is_under_half(interest: Interest, favorite: Interest) -> Bool {
  2 * interest.used() * favorite.messages() < favorite.used() * interest.messages()
}

// Returns the topics that each dropped person uses most, among those of the parts that they keep.
pub fn suggest_watches(parts: Parts, topics: [Topic]) -> WatchLists {
  var dropped = Set<PersonId>()
  for part in parts { dropped.add_all(part.dropped) }
  if dropped.is_empty() { return Map() }

  // Each person's best so far, as minus its score and its name, so that the best sorts first.
  var rankings = Map<PersonId, List<(Int, Slug)>>()
  for topic in topics {
    part = parts[part_for(parts, topic.name)]
    for person, interest in topic.interest() {
      if interest.used() == 0 or not dropped.has(person) or part.dropped.has(person) { continue }
      edit ranking = rankings.get_or_insert(person, [])
      ranking.push((-interest.used(), topic.name))
      ranking.sort()
      ranking.truncate(max_suggested_watches)
    }
  }

  Map.of_pairs(
    rankings.map((person, ranking) => (person, Set.of(ranking.map(((_, name)) => name))))
  )
}
