import ./samples {
  add_message, add_open_channel, add_watch, all_time, history_of, one_channel, open_thread,
  start_thread,
}

fn hour(number: Int) -> Moment { Moment.epoch() + 1h * number }

fn useful_to(history: History, person: Int) -> Int {
  history.messages.count(
    message => message.deliveries.any(sent => Int(sent.person) == person and sent.was_useful)
  )
}

test "a period has the messages from its start to just before its end, in its channel alone" {
  var state = State {}
  for name in ["billing", "other"] { add_open_channel(edit state, name, []) }
  thread = start_thread(edit state, "billing", "tax", 0, hour(0))
  for author in 1..=3 { add_message(edit state, thread, author, hour(author)) }
  _ = start_thread(edit state, "billing", "tax", 4, hour(1))
  _ = start_thread(edit state, "other", "tax", 5, hour(2))

  // The clock has been set back.
  add_message(edit state, thread, 6, hour(0))

  found = history_of(state, "billing", Period { from: hour(1), until: hour(3) })
  expect found.messages.map(message => Int(message.author)).sorted() == [1, 2, 4]
}

test "a delivery is useful if it's opened or answered, even after the period" {
  var state = one_channel([1, 2, 3, 4])
  thread = start_thread(edit state, "billing", "tax", 0)
  add_message(edit state, thread, 1)
  open_thread(edit state, thread, 2)
  add_message(edit state, thread, 0)
  add_message(edit state, thread, 3, hour(9))

  found = history_of(state, "billing", Period { from: hour(0), until: hour(1) })
  expect [0, 1, 2, 3, 4].map(person => useful_to(found, person)) == [1, 1, 2, 3, 0]
}

test "a delivery that only a watch brought counts toward the limit on a replay" {
  var state = one_channel([])
  add_watch(edit state, "billing", "tax", 1)
  _ = start_thread(edit state, "billing", "tax", 0)
  for limit in [20, 21] {
    found = of_channel(state, "billing", state.channel("billing"), all_time, limit)
    expect (found is none) == (limit == 20)
  }
}
