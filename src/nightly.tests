import json
import server/scenarios { Reply, TestClient, checkpoint, day, move_clock, wait }
import ./scenes {
  Billing, PartBody, add_threads, billing, counts_in, halving_of, joined, limit_replays_to,
  merger_of, new_channel, propose, reject_proposal, restart, reviewed, signed_in, sources_in,
  split_of, with_server,
}

with scenarios

// Returns how many proposals there are after that many days.
fn after_days(days: Int) -> Int {
  move_clock(day * days)
  wait(10s)
  signed_in("boss").get("/proposals").int_at("proposals.size")
}

fn newest_proposal(boss: TestClient) -> Reply {
  boss.get("/proposals/{boss.get("/proposals").text_at("proposals.0.id")}")
}

test "a split is proposed unasked, once its messages are a day old, and only once" {
  with_server(() => {
    boss = billing().boss
    move_clock(15h)
    expect after_days(0) == 0
    expect after_days(1) == 1
    expect after_days(1) == 1
    expect boss.get("/proposals").int_at("proposals.0.counts.saved") == 10
    expect boss.get("/channels").int_at("channels.size") == 1
  })
}

test "a rejected split isn't proposed again for four weeks" {
  with_server(() => {
    Billing { boss, ann, bo, channel, .. } = billing()
    expect after_days(2) == 1
    expect after_days(20) == 1
    expect reject_proposal(boss, newest_proposal(boss)).status() == 200

    expect after_days(5) == 1
    _ = add_threads(boss, channel, "tax", 5, [ann])
    _ = add_threads(boss, channel, "fraud", 5, [bo])

    expect after_days(22) == 1
    expect after_days(1) == 2
  })
}

test "a rejected merger's channels get no other partner at night, but can be reviewed by day" {
  with_server(() => {
    boss = signed_in("boss")
    ann = joined(boss, "ann")
    for name in ["x", "y", "z"] {
      _ = add_threads(boss, new_channel(boss, name, ["ann"]), "tax", 5, [ann])
    }

    expect after_days(2) == 1
    merger = newest_proposal(boss)
    expect sources_in(merger) == ["x", "z"] and counts_in(merger) == [10, 10, 10, 0, 0, 0]
    expect reject_proposal(boss, merger).status() == 200
    expect after_days(1) == 1
    expect sources_in(reviewed(boss)) == ["x", "z"]
  })
}

test "a channel that's too large to replay is logged, and the others get their proposals" {
  with_server(() => {
    limit_replays_to(220)
    Billing { boss, channel, .. } = billing()
    all = new_channel(boss, "all", ["ann", "bo"])
    _ = add_threads(boss, all, "news", 11, [])

    since = checkpoint()
    expect after_days(2) == 1
    expect boss.get("/proposals").text_at("proposals.0.sources.0.id") == channel
    expect since.was_logged(all) and not since.was_logged(channel)
  })
}

test "a plan made by hand doesn't hold back the nightly review, pending or rejected" {
  with_server(() => {
    Billing { boss, channel, .. } = billing()
    parts = [
      PartBody { name: "a", topics: ["tax", "fraud"] },
      PartBody { name: "b", topics: ["vat"] },
    ]
    tried = propose(boss, split_of(channel, parts))
    expect tried.int_at("counts.saved") == 0
    if each(false, true) { expect reject_proposal(boss, tried).status() == 200 }

    move_clock(15h)
    expect after_days(0) == 1
    expect after_days(1) == 2
    expect counts_in(newest_proposal(boss)) == [10, 20, 10, 10, 0, 0]
    expect after_days(1) == 2
  })
}

type Subject = split | merger
type Days = Int where 2 <= it <= 28

// A `u8` counts round the proposals that there are.
type Step = try_plan(Subject) | ask_for_review | reject(u8) | restart | pass(Days)
type Steps = List<Step> where it.size <= 8

// `day` is when it was made, or else rejected.
data Made { id: Text, subject: Subject, is_by_hand: Bool, day: Int, is_rejected: Bool = false }

// Adds the proposals that are new, and returns what they're for.
fn note_new(edit made: List<Made>, boss: TestClient, is_by_hand: Bool, today: Int) -> Set<Subject> {
  var subjects = Set<Subject>()
  for shown in json.parse(boss.get("/proposals").body).at("proposals").items() {
    id = shown.at("id").text()
    if made.any(known => known.id == id) { continue }
    subject = if shown.at("sources").items().count() == 1 { Subject.split } else { :merger }
    made.push(Made { id, subject, is_by_hand, day: today })
    subjects.add(subject)
  }

  subjects
}

test "just a review's proposals hold back the nightly one, for four weeks" (steps: Steps) {
  set_time_limit(5m)
  with_server(() => {
    var boss = billing().boss, made = List<Made>(), today = 0
    channel = boss.get("/channels").text_at("channels.0.id")
    twins = ["x", "y"].map(name => new_channel(boss, name, ["ann"]))
    for step in steps + [:pass(2)] {
      match step {
        :try_plan(subject) => _ = propose(boss, match subject {
          :split => halving_of(channel)
          :merger => merger_of(twins)
        })
        :ask_for_review => expect boss.post("/reviews", `{}`).status() == 200
        :reject(pick) => if not made.is_empty() {
          edit chosen = made[Int(pick) % made.size]
          if not chosen.is_rejected and today < chosen.day + 28 {
            expect boss.post("/proposals/{chosen.id}/reject", "").status() == 200
            chosen = Made { ..chosen, day: today, is_rejected: true }
          }
        }
        :restart => restart()
        :pass(days) => {
          // There's always recent reading that calls for both.
          (ann, bo) = (signed_in("ann"), signed_in("bo"))
          for id in twins + [channel] { _ = add_threads(boss, id, "tax", 5, [ann]) }
          _ = add_threads(boss, channel, "fraud", 5, [bo])

          _ = after_days(days)
          today += days
          boss = signed_in("boss")
          due = Subject.all.filter(subject => {
            not made.any(it => it.subject == subject and not it.is_by_hand and today < it.day + 28)
          })

          expect note_new(edit made, boss, false, today) == Set.of(due)
        }
      }

      _ = note_new(edit made, boss, step is :try_plan(_), today)
    }
  })
}
