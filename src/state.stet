// The stored data, and the rules that every change has to follow.
import error
import server/saved_state { Tx }
import server/store
import ./proposal { Proposal }
import ./slug { Slug }

pub const admin_role = 1

// A split moves all of a channel's threads in one change, which gets about a second.
pub const max_threads_per_channel = 50_000

// People are numbered in the order that they were added. Each message records everyone who received
// it, and a number takes far less room there than an account's id.
pub type PersonId = distinct Int

pub data Person { id: PersonId, name: Text }

pub data PersonIndexes { id: store.Index<Int>, name: store.Index<Text> }

pub PersonIndexes is store.Indexes<Text, Person> {
  fn add_keys(edit self, _account: Text, person: Person) {
    @id.add_unique(Int(person.id))
    @name.add_unique(person.name.lower_ascii())
  }
}

// Who may read a channel's threads and write in them.
pub type Access = open | private(Set<PersonId>)

pub fn Access.admits(self, person: PersonId) -> Bool {
  // The code and the other claims both call this, so only this claim would notice a mistake in it.
  claim result == (self is :open or (self is :private(members) and members.has(person)))

  match self {
    :open => true
    :private(members) => members.has(person)
  }
}

pub type ChannelName = Text
  where slug.is_slug(it, 80), "must be 1 to 80 lower-case letters, digits or hyphens"

pub data Channel {
  name: ChannelName,
  access: Access,
  subscribers: Set<PersonId>,  // who receive every message
  topics: List<Slug> = [],     // that a split or a merger gave it, as a guide to where to post
  replaced_by: List<Text> = [],
}

pub fn Channel.is_in_use(self) -> Bool { @replaced_by.is_empty() }

pub fn Channel.check_in_use(self) {
  if not @is_in_use() {
    fail error.conflict("this channel has been split or merged", code: "replaced")
  }
}

pub fn Channel.add_member(edit self, person: PersonId) {
  if edit @access is :private(members) { members.add(person) }
  @subscribers.add(person)
}

pub fn Channel.remove_member(edit self, person: PersonId) {
  if edit @access is :private(members) { members.swap_remove(person) }
  @subscribers.swap_remove(person)
}

// A channel that has been replaced gives up its name, so a walk by name leaves it out.
pub data ChannelIndexes { name: store.Index<Text> }

pub ChannelIndexes is store.Indexes<Text, Channel> {
  fn add_keys(edit self, _id: Text, channel: Channel) {
    if channel.is_in_use() { @name.add_unique(channel.name) }
  }
}

pub type Title = Text
  where not it.is_blank() and it.char_count() <= 200, "must be 1 to 200 characters"

pub type MessageText = Text
  where not it.is_blank() and it.char_count() <= 8_000, "must be 1 to 8,000 characters"

// The first is the thread's main topic.
pub type Topics = List<Slug>
  where 1 <= it.size <= 5 and Set.of(it).size == it.size, "must be 1 to 5 different labels"

// Its writers and followers are "involved" in it, and receive it in whichever channel it is.
pub data Thread {
  title: Title,
  topics: Topics,
  last_post_at: Moment,
  message_count: Size = 0,
  writers: Set<PersonId> = Set(),
  followers: Set<PersonId> = Set(),
}

// Which channel a thread is in. Nothing else about a thread names its channel, so this small row is
// all that has to be read or written to move it.
pub data Placement { channel: Text, main_topic: Slug }

pub data PlacementIndexes { channel: store.Index<Text> }

pub PlacementIndexes is store.Indexes<Text, Placement> {
  fn add_keys(edit self, _thread: Text, placement: Placement) { @channel.add(placement.channel) }
}

// Someone who was both involved in the thread and subscribed to its channel counts as involved.
pub type Reason = subscribed | involved

pub data Delivery { person: PersonId, reason: Reason, is_opened: Bool = false }
pub data Message { author: PersonId, posted_at: Moment, deliveries: List<Delivery> }

// How many of a thread's deliveries one person hasn't opened, and when the last one came.
pub data Unread { count: Int, latest_at: Moment } where count >= 1

pub data UnreadIndexes { inbox: store.Index<(Int, Moment)> }

pub UnreadIndexes is store.Indexes<(Int, Text), Unread> {
  fn add_keys(edit self, key: (Int, Text), unread: Unread) { @inbox.add((key.0, unread.latest_at)) }
}

// What a split or a merger did for one person in one new channel. It's kept until they dismiss it.
pub type Suggestion = subscribe | skip

pub type State {
  // By account id.
  pub people: store.Table<Text, Person, store.InMemory, PersonIndexes> = store.Table(),
  pub channels: store.Table<Text, Channel, store.InMemory, ChannelIndexes> = store.Table(),
  pub threads: store.Table<Text, Thread> = store.Table(),
  // By thread.
  pub placements: store.Table<Text, Placement, store.InMemory, PlacementIndexes> = store.Table(),
  // These two are by thread and number.
  pub messages: store.Table<(Text, Int), Message, store.OnDisk> = store.Table(),
  pub texts: store.Table<(Text, Int), MessageText, store.OnDisk> = store.Table(),
  // By person and thread.
  pub unread: store.Table<(Int, Text), Unread, store.OnDisk, UnreadIndexes> = store.Table(),
  pub proposals: store.Table<Text, Proposal> = store.Table(),
  // By person and channel.
  pub suggestions: store.Table<(Int, Text), Suggestion> = store.Table(),
}

pub State is store.Tables

pub const database = saved_state.Database<State>.new()

pub State is saved_state.Stored {
  keeps_members = true
  keeps_jobs = true

  // This runs after every change, whichever route or job made it. If a rule is broken, nothing is
  // saved. Those with `keeps_rule` are also proved, for every route and job.
  fn rules(before: State, after: State, edit tx: Tx) {
    // A new table won't compile until it's listed here.
    State {
      people,
      channels,
      threads,
      placements,
      messages,
      texts: _,
      unread: _,
      proposals,
      suggestions: _,
    } = after

    // `add_person` numbers people by counting them.
    people_stay = people.all_old_rows(before.people, _ => false)
    tx.guard_rule("a person is never edited or removed", people_stay)

    is_admin = tx.role >= admin_role
    access_is_kept =
      channels.all_changes(before.channels, (_, was, now) => was?.access == now?.access)
    tx.guard_rule(
      "only an administrator decides who may read a channel",
      is_admin or access_is_kept,
    )

    // A table has one row for each key, so a thread can't be in two channels.
    is_placed = threads.all_changes(
      before.threads,
      (id, _, now) => now is not none and placements.has(id),
    )
      and placements.all_changes(
        before.placements,
        (_, _, now) => now is some(place) and after.is_in_use(place.channel),
      )
    kept_is_placed = tx.keeps_rule("every thread is in a channel that's in use", is_placed)
    proved require kept_is_placed

    none_stranded = channels.all_changes(before.channels, (id, _, now) => {
      now is some(channel) and (channel.is_in_use() or after.thread_count(id) == 0)
    })

    kept_none_stranded = tx.keeps_rule(
      "a channel is never removed, and is replaced only once it's empty",
      none_stranded,
    )
    proved require kept_none_stranded

    same_readers = placements.all_changes(before.placements, (_, was, now) => {
      from = was else return true
      now is some(to) and before.access_to(from.channel) == after.access_to(to.channel)
    })

    kept_same_readers = tx.keeps_rule("moving a thread never changes who may read it", same_readers)
    proved require kept_same_readers

    nothing_moves = placements.all_old_rows(before.placements, _ => false)
    nothing_accepted =
      proposals.all_changes(before.proposals, (_, _, now) => now?.decision?.is_accepted != true)
    kept_is_accepted = tx.keeps_rule(
      "threads move only when an administrator accepts a proposal",
      nothing_moves or (is_admin and not nothing_accepted),
    )
    proved require kept_is_accepted

    caller = before.people.get(tx.user_id)?.id
    stays_involved = threads.all_changes(before.threads, (_, was, now) => {
      earlier = was else return true
      now is some(later)
        and later.writers.has_all(earlier.writers)
        and earlier.followers.all(person => later.followers.has(person) or person == caller)
    })

    kept_stays_involved = tx.keeps_rule(
      "a writer stays in their thread, and a follower until they leave it",
      stays_involved,
    )
    proved require kept_stays_involved

    reaches_involved = messages.all_changes(before.messages, ((thread_id, _), was, now) => {
      was is not none
        or (now is some(message) and after.reaches_everyone_involved(thread_id, message))
    })

    tx.guard_rule("a new message reaches its thread's writers and followers", reaches_involved)

    counts_stand = proposals.all_changes(before.proposals, (_, was, now) => {
      earlier = was else return true
      earlier.decision is none and now?.advice == earlier.advice
    })

    kept_counts_stand = tx.keeps_rule(
      "a proposal's plan and counts never change, and it's decided once",
      counts_stand,
    )
    proved require kept_counts_stand

    // A request may break this one, and gets 409 with the message.
    has_room = placements.all_new_values(
      before.placements,
      place => place.channel,
      id => after.thread_count(id) <= max_threads_per_channel,
    )
    tx.guard_rule(
      "a channel has room for its threads",
      has_room,
      message: "A channel holds at most 50,000 threads.",
    )
  }
}

pub fn State.add_person(edit self, account: Str, name: Str) {
  @people.insert(account, Person { id: PersonId(@people.size()), name })
}

pub fn State.person_of(self, account: Str) -> PersonId {
  @people.get(account)?.id else panic("a person is added along with each account")
}

pub fn State.person_named(self, name: Str) -> PersonId? {
  (_, person) = try @people.find(it => it.name, name.lower_ascii())
  person.id
}

pub fn State.name_of(self, id: PersonId) -> Text {
  (_, person) = @people.find(it => it.id, Int(id)) else panic("a person is never removed")
  person.name
}

pub fn State.names_of(self, ids: Set<PersonId>) -> List<Text> {
  ids.map(id => @name_of(id)).sorted()
}

pub fn State.add_channel(edit self, id: Str, take channel: Channel) {
  if @channels.has_conflict(id, channel) {
    fail error.conflict("another channel has that name", code: "name_taken")
  }

  @channels.insert(id, channel)
}

// This is for an id that was saved, and not one that a caller sent.
pub fn State.channel(self, id: Str) -> Channel {
  @channels.get(id) else panic("a channel is never removed")
}

pub fn State.is_in_use(self, channel_id: Str) -> Bool {
  @channels.read(channel_id, channel => channel.is_in_use()) == true
}

pub fn State.thread_count(self, channel_id: Str) -> Int {
  @placements.count_by(it => it.channel, channel_id)
}

pub fn State.access_to(self, channel_id: Str) -> Access? {
  @channels.read(channel_id, channel => channel.access)
}

// Returns the channel that a thread is in, with its id.
pub fn State.home_of(self, thread_id: Str) -> (Text, Channel) {
  id = @placements.get(thread_id)?.channel else panic("every thread is in a channel")
  (id, @channel(id))
}

fn State.reaches_everyone_involved(self, thread_id: Str, message: Message) -> Bool {
  thread = @threads.get(thread_id) else return false
  (_, channel) = @home_of(thread_id)
  reached = Set.of(message.deliveries.map(sent => sent.person))
  thread.writers.union(thread.followers).all(person => {
    reached.has(person) or person == message.author or not channel.access.admits(person)
  })
}

pub fn State.unread_count(self, person: PersonId, thread_id: Str) -> Int {
  @unread.get((Int(person), thread_id))?.count else 0
}
