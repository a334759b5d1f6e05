import ./history { PastMessage }
import ./plan { Part }
import ./readership
import ./samples {
  Traffic, add_message, add_open_channel, add_traffic, add_watch, advice_for, history_of,
  one_channel, open_thread, people, set_subscribers, start_labelled, start_thread,
}
import ./splitting
import ./state { State }

// Splits tax and vat from fraud, and returns who is dropped from each half.
fn dropped_after(traffic: [Traffic]) -> List<Set<PersonId>> {
  dropped_in(one_channel([1, 2, 3], traffic))
}

fn dropped_in(state: State) -> List<Set<PersonId>> {
  var parts: Parts = [
    Part { name: "tax", topics: Set.of(["tax", "vat"]) },
    Part { name: "fraud", topics: Set.of(["fraud"]) },
  ]

  fill_in_dropped(
    edit parts,
    people([1, 2, 3]),
    readership.topics_in(history_of(state, "billing").messages),
  )
  parts.map(part => part.dropped)
}

test "each reader is dropped from the other half, and someone who was away from neither" {
  expect dropped_after([("tax", 5, [1]), ("fraud", 5, [2])]) == [people([2]), people([1])]
}

test "four ignored messages aren't enough to drop someone" {
  expect dropped_after([("tax", 5, [1]), ("fraud", 4, [2])]) == [people([2]), people([])]
}

test "a reader of one small topic keeps the busy part that it's in" {
  traffic: List<Traffic> = [("tax", 50, [1]), ("vat", 5, [1, 2]), ("fraud", 5, [2, 3])]
  expect dropped_after(traffic) == [people([3]), people([1])]
}

test "someone who skims both halves alike keeps both" {
  traffic: List<Traffic> = [("tax", 2, [1]), ("tax", 8, []), ("fraud", 1, [1]), ("fraud", 9, [])]
  expect dropped_after(traffic) == [people([]), people([])]
}

test "someone who uses a part just half as much as their favorite keeps it" {
  traffic: List<Traffic> = [("tax", 2, [1]), ("tax", 4, []), ("fraud", 1, [1]), ("fraud", 5, [])]
  expect dropped_after(traffic) == [people([]), people([])]
  expect dropped_after(traffic + [("fraud", 1, [])]) == [people([]), people([1])]
}

test "nobody is dropped for what only a watch brought them" {
  var state = one_channel([])
  for topic in ["tax", "fraud"] { add_watch(edit state, "billing", topic, 1) }
  add_traffic(edit state, "billing", "fraud", 5, [])
  set_subscribers(edit state, "billing", [1])
  add_traffic(edit state, "billing", "tax", 5, [1])
  expect dropped_in(state) == [people([]), people([])]
}

type Who = Int where 0 <= it <= 3
type Label = tax | vat | fraud
type Repeats = Int where 1 <= it <= 6
type Habit = ignores | opens | opens_first | answers_first

// Threads on one topic, and what each person does with them. Someone who is `away` from the channel
// meanwhile gets them by a watch.
data Burst { label: Label, count: Repeats, author: Who, habits: [Habit; 4], away: Who? }

fn state_after(bursts: [Burst]) -> State {
  everyone: List<Int> = [0, 1, 2, 3]
  var state = one_channel(everyone)
  for burst in bursts {
    if burst.away is some(person) { add_watch(edit state, "billing", burst.label.name, person) }
    set_subscribers(
      edit state,
      "billing",
      everyone.filter(person => person != (burst.away else -1)),
    )
    for turn in 0..burst.count {
      thread = start_thread(edit state, "billing", burst.label.name, burst.author)
      for person, habit in burst.habits {
        match habit {
          :ignores => {}
          :opens => open_thread(edit state, thread, person)
          :opens_first => if turn == 0 { open_thread(edit state, thread, person) }
          :answers_first => if turn == 0 { add_message(edit state, thread, person) }
        }
      }
    }
  }

  set_subscribers(edit state, "billing", everyone)
  state
}

// One person's messages on some topics, leaving out those that only a watch brought.
data Tally { got: Int, useful: Int, wrote: Int }

fn tally(messages: [PastMessage], person: PersonId, topics: Set<Slug>) -> Tally {
  on_topic = messages.filter(message => topics.has(message.main_topic))
  got = on_topic
    .flat_map(message => message.deliveries)
    .filter(sent => sent.person == person and sent.reason is not :watching)
  Tally {
    got: got.size,
    useful: got.count(sent => sent.was_useful),
    wrote: on_topic.count(message => message.author == person),
  }
}

fn Tally.reads(self) -> Bool { (@useful + @wrote) * 3 >= max(@got + @wrote, 1) }

fn Tally.is_under_half_of(self, other: Tally) -> Bool {
  2 * (@useful + @wrote) * (other.got + other.wrote)
    < (other.useful + other.wrote) * (@got + @wrote)
}

test "people are dropped just from what they got five of and ignored, if they had a use for anything" (
  bursts: [Burst; 4],
) {
  state = state_after(bursts)
  past = history_of(state, "billing")
  by_hand = splitting.split(past, [
    Part { name: "tax", topics: Set.of(["tax", "vat"]) },
    Part { name: "fraud", topics: Set.of(["fraud"]) },
  ])

  for split in advice_for(state) + [by_hand] {
    for person in past.channel.subscribers {
      tallies = split.plan.parts.map(part => tally(past.messages, person, part.topics))
      for at, part in split.plan.parts {
        reads_a_topic = part.topics.any(topic => {
          own = tally(past.messages, person, Set.of([topic]))
          own.got + own.wrote >= 5 and own.reads()
        })

        may_be_dropped = tallies[at].got >= 5 and tallies.any(other => other.useful > 0)
        expect may_be_dropped or not part.dropped.has(person)
        if may_be_dropped {
          expect part.dropped.has(person)
            == (not tallies[at].reads()
              and not reads_a_topic
              and tallies.any(other => tallies[at].is_under_half_of(other)))
        }
      }
    }
  }
}

// The first part takes all but fraud. Person 1 is dropped from fraud, and person 2 from the rest.
fn watches_for(state: State, person: Int) -> List<Slug> {
  parts: Parts = [
    Part { name: "tax", topics: Set.of(["tax"]), dropped: people([2]) },
    Part { name: "fraud", topics: Set.of(["fraud"]), dropped: people([1]) },
  ]

  suggested = suggest_watches(parts, readership.topics_in(history_of(state, "billing").messages))
  topics = suggested.get(PersonId(person)) else return []
  expect not topics.is_empty()
  topics.keys().sorted()
}

test "the watches that are suggested are main topics that someone used, in the parts that they keep" {
  var state = one_channel([1, 2, 3])
  add_traffic(edit state, "billing", "tax", 1, [1, 2, 3])
  add_traffic(edit state, "billing", "fraud", 1, [1, 3])
  add_traffic(edit state, "billing", "ignored", 9, [])
  _ = start_labelled(edit state, "billing", ["written", "second"], 1)
  add_message(edit state, start_labelled(edit state, "billing", ["answered"], 0), 1)
  set_subscribers(edit state, "billing", [2, 3])
  add_watch(edit state, "billing", "watched", 1)
  add_traffic(edit state, "billing", "watched", 9, [1])

  expect watches_for(state, 1) == ["answered", "tax", "written"]
  expect watches_for(state, 2) == [] and watches_for(state, 3) == []
}

type Few = Int where 0 <= it <= 3
data Score { opened: Few, written: Few, ignored: Few }

test "a topic is suggested just if it scores, and fewer than ten beat it" (scores: [Score; 14]) {
  var state = State {}, totals = Map<Slug, Int>()
  add_open_channel(edit state, "billing", [1])
  for at, score in scores {
    topic = "t{at}"
    add_traffic(edit state, "billing", topic, score.opened, [1])
    add_traffic(edit state, "billing", topic, score.ignored, [])
    for _ in 0..score.written { _ = start_labelled(edit state, "billing", [topic], 1) }
    totals[topic] = score.opened + score.written
  }

  suggested = watches_for(state, 1)
  for topic, total in totals {
    ahead = totals.count((other, its) => its > total or (its == total and other < topic))
    expect suggested.has(topic) == (total > 0 and ahead < 10)
  }
}
