// Who reads which topics, and which topics share their readers.
import ./history { PastMessage }
import ./plan { max_parts }
import ./slug { Slug }
import ./state { PersonId }

// Fewer messages than this say too little about a topic, or about one person's interest in it.
pub const min_evidence = 5

// How many messages someone received or wrote, and how many of those were useful to them. The ones
// that they wrote count in both.
pub data Interest { offered: Size = 0, used: Size = 0, written: Size = 0 }

pub fn Interest.deliveries(self) -> Int { @offered - @written }

pub fn Interest.useful_deliveries(self) -> Int { @used - @written }

pub fn Interest.add(edit self, other: Interest) {
  @offered += other.offered
  @used += other.used
  @written += other.written
}

fn Interest.count(edit self, was_useful: Bool) {
  @add(Interest { offered: 1, used: if was_useful { 1 } else { 0 } })
}

// A reader has a use for at least a third of the messages.
pub fn Interest.is_reader(self) -> Bool { @used > 0 and @used * 3 >= @offered }

pub data Topic { name: Slug, messages: List<read PastMessage> = [] }

// This isn't kept, since with many topics it would take far more memory than their messages do.
pub fn Topic.interest(self) -> Map<PersonId, Interest> {
  var interests = Map<PersonId, Interest>()
  for message in @messages {
    interests.get_or_insert(message.author, Interest {})
      .add(Interest { offered: 1, used: 1, written: 1 })
    for sent in message.deliveries {
      // Or else watchers would make every topic's audience look alike.
      if sent.reason is :watching { continue }
      interests.get_or_insert(sent.person, Interest {}).count(sent.was_useful)
    }
  }

  interests
}

pub fn readers_among(interests: Map<PersonId, Interest>) -> Set<PersonId> {
  Set.of(interests.filter_map((person, interest) => if interest.is_reader() {
    some(person)
  } else {
    none
  }))
}

// Each person's interest in these topics as a whole.
pub fn total_interest(topics: [Topic]) -> Map<PersonId, Interest> {
  var totals = Map<PersonId, Interest>()
  for topic in topics {
    for person, interest in topic.interest() {
      totals.get_or_insert(person, Interest {}).add(interest)
    }
  }

  totals
}

// Returns each main topic, with the busiest first.
pub fn topics_in(messages: [PastMessage]) -> List<Topic> {
  var positions = Map<Slug, List<Int>>()
  for at, message in messages { positions.get_or_insert(message.main_topic, []).push(at) }

  var topics = List<Topic>()
  for name, found in positions {
    var topic = Topic { name }
    for at in found { topic.messages.push(messages[at]) }
    topics.push(topic)
  }

  topics.sorted_by(topic => (-topic.messages.size, topic.name[..]))
}

// The percentage of the people in either set who are in both. Two empty sets are alike, so that
// topics which nobody reads go together.
pub fn overlap(a: Set<PersonId>, b: Set<PersonId>) -> Int {
  both = a.count(person => b.has(person))
  either = a.size + b.size - both
  if either == 0 { 100 } else { both * 100 / either }
}

// Whether two thirds of the people in either set are in both. Empty sets share nobody.
pub fn are_mostly_shared(a: Set<PersonId>, b: Set<PersonId>) -> Bool {
  both = a.count(person => b.has(person))
  both > 0 and both * 3 >= (a.size + b.size - both) * 2
}

// Topics with one audience. `readers` are those of its first topic, which is its busiest.
pub data Group { topics: List<Slug>, readers: Set<PersonId> }

// Takes the topics from the busiest down. Each joins the group whose readers are most like its own,
// or starts a new one if it shares under half of them with every group.
pub fn group(topics: [Topic]) -> List<Group> {
  var groups = List<Group>()
  for topic in topics {
    readers = readers_among(topic.interest())
    may_start_group = topic.messages.size >= min_evidence and groups.size < max_parts
    if groups.find_min_by(other => -overlap(other.readers, readers)) is some(nearest)
        and (overlap(groups[nearest].readers, readers) >= 50 or not may_start_group) {
      groups[nearest].topics.push(topic.name)
    } else {
      groups.push(Group { topics: [topic.name], readers })
    }
  }

  groups
}
