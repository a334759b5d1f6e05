// Which splits a review proposes, and their parts, on a State with no server.
import ./plan { Plan }
import ./samples {
  add_open_channel, add_traffic, advice_for, history_of, one_channel, people, persons,
}

const team: List<Int> = [1, 2, 3, 4, 5, 6]

test "a channel with two audiences is split" {
  state =
    one_channel(team, [("tax", 10, [1, 2, 3]), ("fraud", 8, [4, 5, 6]), ("fraud", 1, [1, 4, 5, 6])])
  [advice] = advice_for(state) else panic("there's one piece of advice")
  expect advice.plan == Plan {
    sources: ["billing"],
    parts: [
      Part { name: "billing-tax", topics: Set.of(["tax"]), dropped: people([4, 5, 6]) },
      Part { name: "billing-fraud", topics: Set.of(["fraud"]), dropped: people([1, 2, 3]) },
    ],
    watches: Map.of([1, 2, 3, 4, 5, 6], number => {
      (PersonId(number), Set<Slug>.of([if number <= 3 { "tax" } else { "fraud" }]))
    }),
  }

  expect advice.counts == Counts { messages: 19, deliveries: 114, useful: 58, saved: 56, lost: 1 }
}

test "a topic that nobody reads is split off" {
  [advice] = advice_for(one_channel(team, [("tax", 10, [1, 2, 3, 4, 5, 6]), ("alerts", 9, [])]))
    else panic("there's one piece of advice")
  expect advice.counts.saved == 54 and advice.counts.lost == 0
}

test "a channel is left alone if it's quiet, unread, has one audience or would gain little" {
  expect advice_for(one_channel(team)).is_empty()
  expect advice_for(one_channel(team, [("tax", 2, [1]), ("fraud", 2, [2])])).is_empty()
  expect advice_for(one_channel(team, [("tax", 9, []), ("fraud", 9, [])])).is_empty()
  expect advice_for(one_channel(team, [("tax", 9, [1, 2]), ("fraud", 9, [1, 2])])).is_empty()
  expect advice_for(one_channel(team, [("tax", 90, [1, 2, 3, 4, 5, 6]), ("fraud", 5, [1])]))
    .is_empty()
}

test "a split has to save enough, and lose little" {
  expect is_worth_splitting(Counts { useful: 40, saved: 10 })
  expect not is_worth_splitting(Counts { useful: 40, saved: 9 })
  expect is_worth_splitting(Counts { useful: 40, saved: 40, lost: 10 })
  expect not is_worth_splitting(Counts { useful: 39, saved: 40, lost: 10 })
  expect not is_worth_splitting(Counts { useful: 40, saved: 39, lost: 10 })
}

test "subscribers who open nothing don't hide a split" {
  state = one_channel(persons(0, 39), [("tax", 5, [1, 2]), ("fraud", 5, [3, 4])])
  expect advice_for(state).size == 1
}

// Returns the names of the parts, for a channel whose topics each have their own reader.
fn part_names(channel: Str, topics: [Text]) -> List<ChannelName> {
  var state = State {}
  add_open_channel(edit state, channel, persons(1, topics.size))
  for at, topic in topics { add_traffic(edit state, channel, topic, 5, [at + 1]) }
  advice_for(state)[0].plan.parts.map(part => part.name)
}

test "shortening a long name doesn't give two parts the same one" {
  names = part_names("a".repeat(71) + "-late-pay", ["late-fee", "fee"])
  expect names[0] != names[1]
}

type NameSize = Int where 1 <= it <= 80
type TopicSize = Int where 1 <= it <= 32

// Names that repeat themselves are the likeliest to run together.
test "each part has its own name" (size: NameSize, topic_sizes: [TopicSize; 4]) {
  pattern = "a-".repeat(40)
  var topics: Set<Text> = Set.of(["a", "b"])
  for topic_size in topic_sizes { topics.add(pattern.first_bytes(topic_size)) }
  expect Set.of(part_names(pattern.first_bytes(size), topics.keys())).size == topics.size
}

expect part_name("c".repeat(80), "t".repeat(32)) == "c".repeat(47) + "-" + "t".repeat(32)

// Each topic is busier than the next, and has its own few readers.
test "a review moves just the earliest part that drops fewest to the front, and a plan by hand none" (
  audiences: [[Bool; 6]; 4],
) {
  var state = one_channel(team)
  for at, reads in audiences {
    readers = team.filter(person => reads[person - 1])
    add_traffic(edit state, "billing", "t{at}", 9 - at, readers)
  }

  past = history_of(state, "billing")
  for advice in advice_for(state) {
    busiest_first = advice.plan.parts.sorted_by(part => part.name[..])
    by_hand = split(past, busiest_first.map(part => Part { name: part.name, topics: part.topics }))
    expect by_hand.plan.parts == busiest_first and by_hand.counts == advice.counts

    fewest = busiest_first.sorted_by(part => part.dropped.size)[0]
    expect advice.plan.parts == [fewest] + busiest_first.filter(part => part != fewest)
  }
}
