// Who reads which topics, and which topics share their readers.
import ./history { PastMessage }
import ./plan { max_parts }
import ./slug { Slug }
import ./state { PersonId }

// A topic with fewer messages says too little about its readers to start a group.
const min_messages_to_start_group = 5

// How many messages were delivered to someone, how many of those were useful to them, and how many
// others they wrote.
pub data Interest { delivered: Size = 0, useful: Size = 0, written: Size = 0 }

// The messages that they got or wrote.
pub fn Interest.messages(self) -> Int { @delivered + @written }

// Those of them that they opened, answered or wrote.
pub fn Interest.used(self) -> Int { @useful + @written }

pub fn Interest.add(edit self, other: Interest) {
  @delivered += other.delivered
  @useful += other.useful
  @written += other.written
}

// A reader has a use for at least a third of the messages.
pub fn Interest.is_reader(self) -> Bool { @used() > 0 and @used() * 3 >= @messages() }

pub data Topic { name: Slug, messages: List<read PastMessage> = [] }

// This isn't kept, since with many topics it would take far more memory than their messages do.
pub fn Topic.interest(self) -> Map<PersonId, Interest> {
  var interests = Map<PersonId, Interest>()
  for message in @messages {
    interests.get_or_insert(message.author, Interest {}).written += 1
    for sent in message.deliveries {
      // Or else watchers would make every topic's audience look alike.
      if sent.reason is :watching { continue }
      edit interest = interests.get_or_insert(sent.person, Interest {})
      interest.delivered += 1
      interest.useful += Int(sent.was_useful)
    }
  }

  interests
}

pub fn readers_among(interests: Map<PersonId, Interest>) -> Set<PersonId> {
  Set.of(interests.filter_map((person, interest) => if interest.is_reader() {
    some(person)
  } else {
    none
  }))
}

// Each person's interest in these topics as a whole.
pub fn total_interest(topics: [Topic]) -> Map<PersonId, Interest> {
  var totals = Map<PersonId, Interest>()
  for topic in topics {
    for person, interest in topic.interest() {
      totals.get_or_insert(person, Interest {}).add(interest)
    }
  }

  totals
}

// Returns each main topic, with the busiest first.
pub fn topics_in(messages: [PastMessage]) -> List<Topic> {
  var positions = Map<Slug, List<Int>>()
  for at, message in messages { positions.get_or_insert(message.main_topic, []).push(at) }

  var topics = List<Topic>()
  for name, found in positions {
    var topic = Topic { name }
    for at in found { topic.messages.push(messages[at]) }
    topics.push(topic)
  }

  topics.sorted_by(topic => (-topic.messages.size, topic.name[..]))
}

// The percentage of the people in either set who are in both. Two empty sets are alike, so that
// topics which nobody reads go together.
pub fn overlap(a: Set<PersonId>, b: Set<PersonId>) -> Int {
  both = a.count(person => b.has(person))
  either = a.size + b.size - both
  if either == 0 { 100 } else { both * 100 / either }
}

// Whether two thirds of the people in either set are in both. Empty sets share nobody.
pub fn are_mostly_shared(a: Set<PersonId>, b: Set<PersonId>) -> Bool {
  both = a.count(person => b.has(person))
  both > 0 and both * 3 >= (a.size + b.size - both) * 2
}

// Topics with one audience. `readers` are those of its first topic, which is its busiest.
pub data Group { topics: List<Slug>, readers: Set<PersonId> }

// Takes the topics from the busiest down. Each joins the group whose readers are most like its own,
// or starts a new one if it shares under half of them with every group.
pub fn group(topics: [Topic]) -> List<Group> {
  var groups = List<Group>()
  for topic in topics {
    readers = readers_among(topic.interest())
    may_start_group = topic.messages.size >= min_messages_to_start_group and groups.size < max_parts
    if groups.find_min_by(other => -overlap(other.readers, readers)) is some(nearest)
        and (overlap(groups[nearest].readers, readers) >= 50 or not may_start_group) {
      groups[nearest].topics.push(topic.name)
    } else {
      groups.push(Group { topics: [topic.name], readers })
    }
  }

  groups
}
