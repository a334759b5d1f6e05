// Helpers for the tests that work on a State, with no server. People are given by their numbers.
import ./advice { Advice }
import ./history { History, Period, max_replay }
import ./messaging
import ./reviewing
import ./state { Channel, PersonId, State, Topics }
import ./watching

pub const all_time = Period { from: Moment.epoch(), until: Moment.epoch() + 10_000h }

pub fn people(numbers: [Int]) -> Set<PersonId> { Set.of(numbers.map(number => PersonId(number))) }

// The numbers from `first` to `last`, with both included.
pub fn persons(first: Int, last: Int) -> List<Int> {
  List.filled_by(last - first + 1, at => first + at)
}

// The channel's name is also its id.
pub fn add_open_channel(edit state: State, name: Str, subscribers: [Int]) {
  state.channels.insert(name, Channel { name, access: :open, subscribers: people(subscribers) })
}

pub fn set_subscribers(edit state: State, name: Str, subscribers: [Int]) {
  expect state.channels.update(name, channel => channel.subscribers = people(subscribers))
}

pub fn add_watch(edit state: State, channel: Str, label: Str, person: Int) {
  expect watching.start(edit state.watches, channel, PersonId(person), label)
}

// Starts a thread, and returns its id.
pub fn start_thread(
  edit state: State,
  channel: Str,
  topic: Str,
  author: Int,
  at: Moment = Moment.epoch(),
) -> Text {
  start_labelled(edit state, channel, [topic], author, at)
}

pub fn start_labelled(
  edit state: State,
  channel: Str,
  topics: Topics,
  author: Int,
  at: Moment = Moment.epoch(),
) -> Text {
  id = "t{state.threads.size()}"
  messaging.add_thread(edit state, id, channel, "A title", topics, at)
  add_message(edit state, id, author, at)
  id
}

pub fn add_message(edit state: State, thread: Str, author: Int, at: Moment = Moment.epoch()) {
  _ = messaging.post(edit state, thread, PersonId(author), "A text", at)
}

pub fn open_thread(edit state: State, thread: Str, reader: Int) {
  for (_, number) in state.messages.all().under(thread).keys() {
    _ = messaging.open(edit state, thread, number, PersonId(reader))
  }
}

pub fn history_of(state: State, id: Str, period: Period = all_time) -> History {
  history.of_channel(state, id, state.channel(id), period, max_replay) else panic("it's small")
}

// Person 0 starts `count` threads, and each of `readers` opens them all.
pub fn add_traffic(edit state: State, channel: Str, topic: Str, count: Int, readers: [Int]) {
  for _ in 0..count {
    thread = start_thread(edit state, channel, topic, 0)
    for reader in readers { open_thread(edit state, thread, reader) }
  }
}

// A topic, how many threads it has, and who opens them.
pub type Traffic = (Text, Int, List<Int>)

// A state whose only channel is the open "billing".
pub fn one_channel(subscribers: [Int], traffic: [Traffic] = []) -> State {
  var state = State {}
  add_open_channel(edit state, "billing", subscribers)
  for (topic, count, readers) in traffic {
    add_traffic(edit state, "billing", topic, count, readers)
  }

  state
}

// A state with the open channels "tax" and "fraud", which have these subscribers.
pub fn two_channels(tax: [Int], fraud: [Int]) -> State {
  var state = State {}
  add_open_channel(edit state, "tax", tax)
  add_open_channel(edit state, "fraud", fraud)
  state
}

pub fn advice_for(state: State) -> List<Advice> {
  reviewing.review(state, all_time, max_replay).advice
}
