// The stored data. rules.stet has the rules that every change to it has to follow.
part rules, consistency

import error
import server/saved_state { Tx }
import server/store
import ./advice { Advice }
import ./plan { Plan, part_for }
import ./slug { Slug }
import ./watching { is_watching }

pub const admin_role = 1

// A split moves all of a channel's threads in one change, which gets about a second.
pub const max_threads_per_channel = 50_000
pub const channel_is_full: Literal = "A channel holds at most 50,000 threads."
expect channel_is_full.contains(max_threads_per_channel.with_commas())

// People are numbered in the order that they were added. Each message records everyone who received
// it, and a number takes far less room there than an account's id.
pub type PersonId = distinct Int

pub data Person { id: PersonId, name: Text }

pub data PersonIndexes { id: store.Index<Int>, name: store.Index<Text> }

pub PersonIndexes is store.Indexes<Text, Person> {
  fn add_keys(edit self, _account: Text, person: Person) {
    @id.add_unique(Int(person.id))
    @name.add_unique(person.name.lower_ascii())
  }
}

// Who may read a channel's threads and write in them.
pub type Access = open | private(Set<PersonId>)

pub fn Access.admits(self, person: PersonId) -> Bool {
  // The code and the other claims both call this, so only this claim would notice a mistake in it.
  claim result == (self is :open or (self is :private(members) and members.has(person)))

  match self {
    :open => true
    :private(members) => members.has(person)
  }
}

pub type ChannelName = Text
  where slug.is_slug(it, 80), "must be 1 to 80 lower-case letters, digits or hyphens"

pub data Channel {
  name: ChannelName,
  access: Access,
  subscribers: Set<PersonId>,  // who receive every message
  topics: List<Slug> = [],     // that a split or a merger gave it, as a guide to where to post
  replaced_by: List<Text> = [],
}

pub fn Channel.is_in_use(self) -> Bool { @replaced_by.is_empty() }

pub fn Channel.check_in_use(self) {
  if not @is_in_use() {
    fail error.conflict("this channel has been split or merged", code: "replaced")
  }
}

pub fn Channel.has_member(self, person: PersonId) -> Bool {
  @subscribers.has(person) or (@access is :private(members) and members.has(person))
}

pub fn Channel.add_member(edit self, person: PersonId) {
  if edit @access is :private(members) { members.add(person) }
  @subscribers.add(person)
}

pub fn Channel.remove_member(edit self, person: PersonId) {
  if edit @access is :private(members) { members.swap_remove(person) }
  @subscribers.swap_remove(person)
}

// A channel that has been replaced gives up its name, so a walk by name leaves it out.
pub data ChannelIndexes { name: store.Index<Text> }

pub ChannelIndexes is store.Indexes<Text, Channel> {
  fn add_keys(edit self, _id: Text, channel: Channel) {
    if channel.is_in_use() { @name.add_unique(channel.name) }
  }
}

pub type Title = Text
  where not it.is_blank() and it.char_count() <= 200, "must be 1 to 200 characters"

pub type MessageText = Text
  where not it.is_blank() and it.char_count() <= 8_000, "must be 1 to 8,000 characters"

// The first is the thread's main topic.
pub type Topics = List<Slug>
  where 1 <= it.size <= 5 and Set.of(it).size == it.size, "must be 1 to 5 different labels"

// Its writers and followers are "involved" in it, and receive it in whichever channel it is.
pub data Thread {
  title: Title,
  topics: Topics,
  last_post_at: Moment,
  message_count: Size = 0,
  writers: Set<PersonId> = Set(),
  followers: Set<PersonId> = Set(),
}

// Which channel a thread is in. Nothing else about a thread names its channel, so this small row is
// all that has to be read or written to move it.
pub data Placement { channel: Text, main_topic: Slug }

pub data PlacementIndexes { channel: store.Index<Text> }

pub PlacementIndexes is store.Indexes<Text, Placement> {
  fn add_keys(edit self, _thread: Text, placement: Placement) { @channel.add(placement.channel) }
}

// Someone who was both involved in the thread and subscribed to its channel counts as involved.
// `watching` is for a delivery that only a watch brought.
pub type Reason = subscribed | involved | watching

pub data Delivery { person: PersonId, reason: Reason, is_opened: Bool = false }
pub data Message { author: PersonId, posted_at: Moment, deliveries: List<Delivery> }

// How many of a thread's deliveries one person hasn't opened, and when the last one came.
pub data Unread { count: Int, latest_at: Moment } where count >= 1

pub data UnreadIndexes { inbox: store.Index<(Int, Moment)> }

pub UnreadIndexes is store.Indexes<(Int, Text), Unread> {
  fn add_keys(edit self, key: (Int, Text), unread: Unread) { @inbox.add((key.0, unread.latest_at)) }
}

// `channels` are the ids that the parts of an accepted plan were given.
pub data Decision { is_accepted: Bool, by: PersonId, at: Moment, channels: List<Text> = [] }

// `review` covers the nightly one and those that are asked for.
pub type Origin = review | by_hand

// Advice that's saved for an administrator to decide on. One that was saved before origins were
// recorded counts as a review's.
pub data Proposal {
  advice: Advice,
  made_at: Moment,
  decision: Decision? = none,
  origin: Origin = :review,
}

// What a split or a merger did for one person in one new channel. It's kept until they dismiss it.
pub type Suggestion = subscribe | skip

// The labels that one person watches in one channel. A split copies these to each of its parts, and
// each post reads all of its channel's, so they're shared and are never packed.
pub type Watched = Frozen<Set<Slug>>

pub type State {
  // By account id.
  pub people: store.Table<Text, Person, store.InMemory, PersonIndexes> = store.Table(),
  // From an invitee's account id to that of the administrator who made their unused code.
  pub inviters: store.Table<Text, Text> = store.Table(),
  pub channels: store.Table<Text, Channel, store.InMemory, ChannelIndexes> = store.Table(),
  pub threads: store.Table<Text, Thread> = store.Table(),
  // By thread.
  pub placements: store.Table<Text, Placement, store.InMemory, PlacementIndexes> = store.Table(),
  // These two are by thread and number.
  pub messages: store.Table<(Text, Int), Message, store.OnDisk> = store.Table(),
  pub texts: store.Table<(Text, Int), MessageText, store.OnDisk> = store.Table(),
  // By person and thread.
  pub unread: store.Table<(Int, Text), Unread, store.OnDisk, UnreadIndexes> = store.Table(),
  pub proposals: store.Table<Text, Proposal> = store.Table(),
  // By person and channel.
  pub suggestions: store.Table<(Int, Text), Suggestion> = store.Table(),
  // By channel and person.
  pub watches: store.Table<(Text, Int), Watched> = store.Table(),
}

pub State is store.Tables

// For a function that takes only some of the tables, so that a proof knows it ignores the rest.
pub type Channels = store.Table<Text, Channel, store.InMemory, ChannelIndexes>
pub type Threads = store.Table<Text, Thread>
pub type Placements = store.Table<Text, Placement, store.InMemory, PlacementIndexes>
pub type Messages = store.Table<(Text, Int), Message, store.OnDisk>
pub type Texts = store.Table<(Text, Int), MessageText, store.OnDisk>
pub type UnreadMarks = store.Table<(Int, Text), Unread, store.OnDisk, UnreadIndexes>
pub type Watches = store.Table<(Text, Int), Watched>

pub const database = saved_state.Database<State>.new()

pub fn State.add_person(edit self, account: Str, name: Str) {
  @people.insert(account, Person { id: PersonId(@people.size()), name })
}

pub fn State.person_of(self, account: Str) -> PersonId {
  @people.get(account)?.id else panic("a person is added along with each account")
}

// Returns their account's id too. They may be shut out.
pub fn State.person_named(self, name: Str) -> (Text, Person)? {
  @people.find(it => it.name, name.lower_ascii())
}

pub fn State.name_of(self, id: PersonId) -> Text {
  (_, person) = @people.find(it => it.id, Int(id)) else panic("a person is never removed")
  person.name
}

pub fn State.names_of(self, ids: Set<PersonId>) -> List<Text> {
  ids.map(id => @name_of(id)).sorted()
}

pub fn State.add_channel(edit self, id: Str, take channel: Channel) {
  if @channels.has_conflict(id, channel) {
    fail error.conflict("another channel has that name", code: "name_taken")
  }

  @channels.insert(id, channel)
}

// This is for an id that was saved, and not one that a caller sent.
pub fn State.channel(self, id: Str) -> Channel {
  @channels.get(id) else panic("a channel is never removed")
}

pub fn State.is_in_use(self, channel_id: Str) -> Bool {
  @channels.read(channel_id, channel => channel.is_in_use()) == true
}

pub fn State.is_subscribed(self, person: PersonId, channel_id: Str) -> Bool {
  @channels.read(channel_id, channel => channel.subscribers.has(person)) == true
}

pub fn State.thread_count(self, channel_id: Str) -> Int {
  @placements.count_by(it => it.channel, channel_id)
}

pub fn State.access_to(self, channel_id: Str) -> Access? {
  @channels.read(channel_id, channel => channel.access)
}

// Returns the channel that a thread is in, with its id.
pub fn State.home_of(self, thread_id: Str) -> (Text, Channel) {
  id = @placements.get(thread_id)?.channel else panic("every thread is in a channel")
  (id, @channel(id))
}

pub fn State.starter_of(self, thread_id: Str) -> PersonId {
  @messages.get((thread_id, 1))?.author else panic("a thread is saved with its first message")
}

pub fn may_read(
  placements: Placements,
  channels: Channels,
  person: PersonId,
  thread_id: Str,
) -> Bool {
  place = placements.get(thread_id) else return false
  channels.read(place.channel, channel => channel.access.admits(person)) == true
}

pub fn State.unread_count(self, person: PersonId, thread_id: Str) -> Int {
  @unread.get((Int(person), thread_id))?.count else 0
}
