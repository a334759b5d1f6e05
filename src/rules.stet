// The rules that every change to the stored data has to follow, with a function for each subject.
//
// - `guard_rule` checks a rule on every write, and nothing is saved if it's broken.
// - `keeps_rule` does too, and the `proved require` after it proves it of every route and job.
// - A rule under `if not tx.skips_proof` is proved and never runs, as it would take too long. Only
//   the tests that break a rule on purpose skip proofs, and package.stet lets nothing else.
part of state

pub State is saved_state.Stored {
  keeps_members = true
  keeps_jobs = true

  // This runs after every change, whichever route or job made it.
  fn rules(before: State, after: State, edit tx: Tx) {
    // A new table won't compile until it's listed here.
    State {
      people: _,
      inviters: _,
      channels: _,
      threads: _,
      placements: _,
      messages: _,
      texts: _,
      unread: _,
      proposals,
      suggestions: _,
      watches: _,
    } = after

    caller = before.people.get(tx.user_id)?.id  // none for a job, or a route that needs no sign-in
    is_acceptance =
      not proposals.all_changes(before.proposals, (_, _, now) => now?.decision?.is_accepted != true)

    check_people_and_access(before, after, edit tx)
    check_placements(before, after, edit tx)
    check_readers_stay(before, after, edit tx, is_acceptance)
    check_splits_and_mergers(before, after, edit tx, is_acceptance)
    check_watches_carry_over(before, after, tx, is_acceptance)
    if not is_acceptance {
      check_moves_by_hand(before, after, edit tx, caller)
      check_own_watches(before, after, edit tx, caller)
    }

    check_threads(before, after, edit tx, caller)
    check_messages(before, after, edit tx, caller)
    check_proposals(before, after, edit tx)
    check_room(before, after, edit tx)
    if not tx.skips_proof {
      proved require if before.is_consistent() { after.is_consistent() }
    }
  }
}

inline fn check_people_and_access(before: State, after: State, edit tx: Tx) {
  // `add_person` numbers people by counting them.
  people_stay = after.people.all_old_rows(before.people, _ => false)
  tx.guard_rule("a person is never edited or removed", people_stay)

  is_admin = tx.role >= admin_role
  access_is_kept =
    after.channels.all_changes(before.channels, (_, was, now) => was?.access == now?.access)
  tx.guard_rule("only an administrator decides who may read a channel", is_admin or access_is_kept)

  privacy_stands = after.channels.all_changes(before.channels, (_, was, now) => {
    earlier = was else return true
    later = now else return true
    (earlier.access is :open) == (later.access is :open)
  })

  kept_privacy_stands = tx.keeps_rule("a channel stays private, or stays open", privacy_stands)
  proved require kept_privacy_stands
}

inline fn check_placements(before: State, after: State, edit tx: Tx) {
  // A table has one row for each key, so a thread can't be in two channels. Counts and moves both
  // go by its placement's main topic. This is one pass, since a split edits up to 50,000 rows.
  is_placed = after.threads.all_changes(
    before.threads,
    (id, _, now) => now is not none and after.placements.has(id),
  )
    and after.placements.all_changes(before.placements, (id, was, now) => {
      place = now else return false
      after.is_in_use(place.channel)
        and place.main_topic
          == (was?.main_topic else after.threads.read(id, thread => thread.topics[0]))
    })

  kept_is_placed =
    tx.keeps_rule("every thread is in a channel that's in use, under its first label", is_placed)
  proved require kept_is_placed

  labels_stand = after.threads.all_changes(
    before.threads,
    (_, was, now) => was is none or was?.topics == now?.topics,
  )
  kept_labels_stand = tx.keeps_rule("a thread's labels never change", labels_stand)
  proved require kept_labels_stand

  none_stranded = after.channels.all_changes(before.channels, (id, was, now) => {
    later = now else return false
    later.is_in_use() or was?.is_in_use() == false or after.thread_count(id) == 0
  })

  kept_none_stranded =
    tx.keeps_rule("a channel is never removed, and is replaced only once it's empty", none_stranded)
  proved require kept_none_stranded
}

// Nothing that moves a thread changes who may read it. Comparing the members for each of an
// acceptance's threads would take too long, so what runs there compares them for each channel.
inline fn check_readers_stay(before: State, after: State, edit tx: Tx, is_acceptance: Bool) {
  if not tx.skips_proof {
    proved require every id: Text {
      if before.placements.row(id) is some(from)
          and after.placements.row(id) is some(to)
          and from.channel != to.channel {
        before.access_to(from.channel) == after.access_to(to.channel)
      }
    }
  }

  same_readers = after.channels.all_changes(before.channels, (_, was, now) => {
    source = was else return true
    later = now else return true
    later.replaced_by == source.replaced_by
      or later.replaced_by.all(id => after.access_to(id) == source.access)
  })

  kept_same_readers =
    tx.keeps_rule("replacing a channel never changes who may read it", same_readers)
  proved require kept_same_readers

  move_keeps_readers = is_acceptance
    or after.placements.all_changes(before.placements, (_, was, now) => {
      from = was else return true
      now is some(to) and after.access_to(to.channel) == before.access_to(from.channel)
    })

  kept_move_keeps_readers =
    tx.keeps_rule("moving a thread never changes who may read it", move_keeps_readers)
  proved require kept_move_keeps_readers
}

inline fn check_splits_and_mergers(before: State, after: State, edit tx: Tx, is_acceptance: Bool) {
  nothing_replaced = after.channels.all_changes(before.channels, (_, was, now) => {
    later = now else return true
    later.replaced_by == (was?.replaced_by else [])
  })

  kept_is_accepted = tx.keeps_rule(
    "channels are replaced only when an administrator accepts a proposal",
    if is_acceptance { tx.role >= admin_role } else { nothing_replaced },
  )
  proved require kept_is_accepted

  follows_plan = after.proposals.all_changes(before.proposals, (_, was, now) => {
    decision = now?.decision else return true
    not decision.is_accepted
      or (was is some(saved) and after.carries_out(before, saved.advice.plan, decision.channels))
  })

  kept_follows_plan =
    tx.keeps_rule("an acceptance carries out its own plan, and does nothing else", follows_plan)
  proved require kept_follows_plan
}

// Whether the change since `before` is this plan and no more. `ids` are its parts' channels.
inline fn State.carries_out(self, before: State, plan: Plan, ids: List<Text>) -> Bool {
  if ids.size != plan.parts.size { return false }

  // Another rule has a replaced channel left empty, so none of its threads can stay behind.
  replaces_sources = plan.sources.all(id => {
    before.is_in_use(id) and @channels.read(id, source => source.replaced_by == ids) == true
  })

  adds_parts = every at in 0..ids.size {
    not before.channels.has(ids[at])
      and @channels.get(ids[at]) is some(new)
      and before.gives_subscribers(plan.sources, plan.parts[at].dropped, new.subscribers)
  }

  moves_by_topic = @placements.all_changes(before.placements, (_, was, now) => {
    was is some(from)
      and plan.sources.has(from.channel)
      and now?.channel == ids[part_for(plan.parts, from.main_topic)]
  })

  leaves_the_rest = @channels.all_changes(
    before.channels,
    (id, _, _) => plan.sources.has(id) or ids.has(id),
  ) and @has_same_contents(before)

  replaces_sources and adds_parts and moves_by_topic and leaves_the_rest
}

// Whether `subscribers` are just those of the sources, less `dropped`.
pub fn State.gives_subscribers(
  self,
  sources: [Text],
  dropped: Set<PersonId>,
  subscribers: Set<PersonId>,
) -> Bool {
  subscribers.all(
    person => not dropped.has(person) and sources.any(id => @is_subscribed(person, id))
  )
    and sources.all(
      id => @channels.get(id) is some(source)
        and source.subscribers.all(person => subscribers.has(person) or dropped.has(person))
    )
}

// Whether every thread, message and unread mark is as it was `before`.
inline fn State.has_same_contents(self, before: State) -> Bool {
  @threads.all_changes(before.threads, (_, _, _) => false)
    and @messages.all_changes(before.messages, (_, _, _) => false)
    and @texts.all_changes(before.texts, (_, _, _) => false)
    and @unread.all_changes(before.unread, (_, _, _) => false)
}

// An acceptance copies too many watches to check each one, so these are only proved.
inline fn check_watches_carry_over(before: State, after: State, tx: Tx, is_acceptance: Bool) {
  if not tx.skips_proof {
    // Whoever watched a label where a thread was watches it where it is now.
    proved require every id: Text {
      if is_acceptance
          and before.placements.row(id) is some(from)
          and after.placements.row(id) is some(to) {
        every person: PersonId, label: Slug {
          if is_watching(before.watches, from.channel, person, label) {
            is_watching(after.watches, to.channel, person, label)
          }
        }
      }
    }

    // The same goes for the threads to come, in each channel that takes another's place.
    proved require every id: Text {
      if before.is_in_use(id) and after.channels.row(id) is some(source) {
        every successor in source.replaced_by {
          every person: PersonId, label: Slug {
            if is_watching(before.watches, id, person, label) {
              is_watching(after.watches, successor, person, label)
            }
          }
        }
      }
    }
  }
}

inline fn check_moves_by_hand(before: State, after: State, edit tx: Tx, caller: PersonId?) {
  is_admin = tx.role >= admin_role
  mover_is_allowed = after.placements.all_changes(before.placements, (id, was, _) => {
    if was is none { return true }
    before.may_read(caller, id) and (is_admin or before.messages.get((id, 1))?.author == caller)
  })

  kept_mover_is_allowed = tx.keeps_rule(
    "a thread is moved only by its starter or an administrator, and only if they may read it",
    mover_is_allowed,
  )
  proved require kept_mover_is_allowed

  only_moves = after.placements.all_old_rows(before.placements, _ => false)
    or (after.has_same_contents(before)
      and after.channels.all_changes(before.channels, (_, _, _) => false)
      and after.watches.all_changes(before.watches, (_, _, _) => false))
  kept_only_moves = tx.keeps_rule(
    "a move changes no thread's contents, and no unread mark, subscription or watch",
    only_moves,
  )
  proved require kept_only_moves
}

inline fn check_own_watches(before: State, after: State, edit tx: Tx, caller: PersonId?) {
  is_admin = tx.role >= admin_role
  watches_are_own = after.watches.all_changes(before.watches, ((channel_id, holder), _, now) => {
    is_holder = PersonId(holder) == caller
    if now is none { return is_holder or is_admin }
    is_holder
      and after.channels.read(
        channel_id,
        channel => channel.is_in_use() and channel.access.admits(PersonId(holder)),
      ) == true
  })

  kept_watches_are_own = tx.keeps_rule(
    "people start their own watches where they may read, and only they or an administrator ends one",
    watches_are_own,
  )
  proved require kept_watches_are_own
}

inline fn check_threads(before: State, after: State, edit tx: Tx, caller: PersonId?) {
  stays_involved = after.threads.all_changes(before.threads, (_, was, now) => {
    earlier = was else return true
    now is some(later)
      and later.writers.has_all(earlier.writers)
      and earlier.followers.all(person => later.followers.has(person) or person == caller)
  })

  kept_stays_involved = tx.keeps_rule(
    "a writer stays in their thread, and a follower until they leave it",
    stays_involved,
  )
  proved require kept_stays_involved

  only_readers_act = after.threads.all_changes(
    before.threads,
    (id, _, _) => after.may_read(caller, id),
  ) and after.messages.all_changes(before.messages, ((id, _), _, _) => after.may_read(caller, id))
  kept_only_readers_act = tx.keeps_rule(
    "only someone who may read a thread writes in it, follows it or opens it",
    only_readers_act,
  )
  proved require kept_only_readers_act
}

fn State.may_read(self, person: PersonId?, thread_id: Str) -> Bool {
  person is some(reader) and may_read(@placements, @channels, reader, thread_id)
}

inline fn check_messages(before: State, after: State, edit tx: Tx, caller: PersonId?) {
  is_delivered = after.messages.all_changes(before.messages, ((thread_id, _), was, now) => {
    if was is not none { return true }
    message = now else return true
    thread = after.threads.get(thread_id) else return false
    channel_id = after.placements.get(thread_id)?.channel else return false
    channel = after.channels.get(channel_id) else return false
    watchers = watching.watchers(after.watches, channel_id, thread.topics)
    reaches_just_its_audience(message, channel, thread, watchers)
  })

  kept_is_delivered = tx.keeps_rule(
    "a new message reaches just the subscribers, watchers, writers and followers who may read it",
    is_delivered,
  )
  proved require kept_is_delivered

  is_signed = after.messages.all_changes(before.messages, ((thread_id, _), was, now) => {
    if was is not none { return true }
    message = now else return true
    message.author == caller
      and message.posted_at == tx.now
      and after.threads.read(thread_id, thread => thread.writers.has(message.author)) == true
  })

  kept_is_signed =
    tx.keeps_rule("a new message has its true author and time, and makes them a writer", is_signed)
  proved require kept_is_signed

  record_stands = after.texts.all_old_rows(before.texts, _ => false)
    and after.messages.all_changes(before.messages, (_, was, now) => {
      earlier = was else return true
      now is some(later) and is_same_but_opened(earlier, later, caller)
    })

  kept_record_stands = tx.keeps_rule(
    "a message is never edited or removed, and only its recipient marks a delivery as opened",
    record_stands,
  )
  proved require kept_record_stands
}

// Replays trust each delivery's reason, since a split never withholds one from someone involved.
fn reaches_just_its_audience(
  message: Message,
  channel: Channel,
  thread: Thread,
  watchers: Set<PersonId>,
) -> Bool {
  reached = Set.of(message.deliveries.map(sent => sent.person))
  due = channel.subscribers.union(thread.writers).union(thread.followers)
  reaches_all(due, reached, message.author, channel.access)
    and reaches_all(watchers, reached, message.author, channel.access)
    and reached.size == message.deliveries.size
    and message.deliveries.all(sent => {
      is_involved = thread.writers.has(sent.person) or thread.followers.has(sent.person)
      is_subscribed = channel.subscribers.has(sent.person)
      (is_involved or is_subscribed or watchers.has(sent.person))
        and sent.person != message.author
        and channel.access.admits(sent.person)
        and is_involved == (sent.reason is :involved)
        and (is_involved or is_subscribed) != (sent.reason is :watching)
        and not sent.is_opened
    })
}

// Whether `reached` has each of `due` who may read the message, apart from its author.
inline fn reaches_all(
  due: Set<PersonId>,
  reached: Set<PersonId>,
  author: PersonId,
  access: Access,
) -> Bool {
  due.all(person => reached.has(person) or person == author or not access.admits(person))
}

fn is_same_but_opened(earlier: Message, later: Message, reader: PersonId?) -> Bool {
  later.author == earlier.author
    and later.posted_at == earlier.posted_at
    and later.deliveries.size == earlier.deliveries.size
    and every at, sent in earlier.deliveries {
      later.deliveries[at] == sent
        or (sent.person == reader and later.deliveries[at] == Delivery { ..sent, is_opened: true })
    }
}

inline fn check_proposals(before: State, after: State, edit tx: Tx) {
  counts_stand = after.proposals.all_changes(before.proposals, (_, was, now) => {
    earlier = was else return true
    earlier.decision is none and now?.advice == earlier.advice and now?.origin == earlier.origin
  })

  kept_counts_stand = tx.keeps_rule(
    "a proposal's plan, counts and origin never change, and it's decided once",
    counts_stand,
  )
  proved require kept_counts_stand
}

// An honest request may break this one, and gets 409 with the message.
inline fn check_room(before: State, after: State, edit tx: Tx) {
  has_room = after.placements.all_new_values(
    before.placements,
    place => place.channel,
    id => after.thread_count(id) <= max_threads_per_channel,
  )
  tx.guard_rule("a channel has room for its threads", has_room, message: channel_is_full)
}
