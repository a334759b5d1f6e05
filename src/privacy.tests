// Each test plays a scene with a secret and without it. Outsiders then try every route, and have to
// get the same replies in both.
import server/scenarios { Reply, TestClient, anonymous }
import server/two_worlds
import ./scenes {
  accept_proposal, halving_of, joined, merger_of, move, new_channel, new_thread, propose, signed_in,
  unwatch, watch, with_server, write_in,
}

with scenarios

// Ann is in the private channel "audit". Bo never was, and Cy has been taken off it, after
// writing in its thread, following it, watching its label and leaving a reply unread. Ann has a
// message to open there.
data Audit {
  boss: TestClient,
  ann: TestClient,
  outsiders: List<TestClient>,
  channel: Text,
  thread: Text,
}

fn audit() -> Audit {
  boss = signed_in("boss")
  (ann, bo, cy) = (joined(boss, "ann"), joined(boss, "bo"), joined(boss, "cy"))
  lunch = new_channel(boss, "lunch", ["ann", "bo", "cy"])
  _ = new_thread(ann, lunch, "soup")

  channel = new_channel(boss, "audit", ["ann", "cy"], is_private: true)
  thread = new_thread(cy, channel, "tax")
  expect cy.put("/threads/{thread}/follow", "").status() == 204
  watch(cy, channel, ["tax"])
  write_in(ann, thread)
  expect boss.delete("/channels/{channel}/members/cy").status() == 204
  for outsider in [bo, cy] {
    expect outsider.delete("/channels/{channel}/watches/tax").status() == 404
    unwatch(outsider, lunch, "soup")
  }

  Audit { boss, ann, outsiders: [bo, cy, anonymous()], channel, thread }
}

type Act = start | reply | open | follow | watch

fn Audit.act(self, act: Act) -> Reply {
  match act {
    :start => @ann.post("/channels/{@channel}/threads", `{"title":"t","topics":["vat"],"text":"t"}`)
    :reply => @ann.post("/threads/{@thread}/replies", `{"text":"Found it"}`)
    :open => @ann.post("/threads/{@thread}/open", "")
    :follow => @ann.put("/threads/{@thread}/follow", "")
    :watch => @ann.put("/channels/{@channel}/watches/vat", "")
  }
}

test "outsiders can't tell what a private channel's members do in its threads" {
  set_time_limit(10m)
  act = each(Act.all)
  two_worlds.run(with_server, worlds => {
    scene = audit()
    _ = worlds.secretly(owner: scene.ann, outsiders: scene.outsiders, () => scene.act(act))
  })
}

// An administrator may measure any channel, which tells how many messages were sent and opened.
test "nor can an administrator who isn't a member, except from a proposal" {
  set_time_limit(10m)
  act = each(Act.reply, :open)
  two_worlds.run(
    with_server,
    worlds => {
      scene = audit()
      _ = worlds.secretly(owner: scene.ann, outsiders: [scene.boss], () => scene.act(act))
    },
    except: ["POST /reviews", "POST /proposals"],
  )
}

test "outsiders can't tell that a private thread was moved" {
  set_time_limit(10m)
  two_worlds.run(with_server, worlds => {
    Audit { boss, ann, outsiders, channel, thread } = audit()
    expect boss.put("/channels/{channel}/members/boss", "").status() == 204
    other = new_channel(boss, "other", ["ann", "boss"], is_private: true)
    moved = worlds.secretly(owner: ann, outsiders, () => move(boss, thread, other))
    expect moved.status() == 200
  })
}

test "outsiders can't tell that a private channel was split or merged" {
  set_time_limit(10m)
  is_split = each(true, false)
  two_worlds.run(with_server, worlds => {
    Audit { boss, ann, outsiders, channel, .. } = audit()
    other = new_channel(boss, "other", ["ann"], is_private: true)
    proposal =
      propose(boss, if is_split { halving_of(channel) } else { merger_of([channel, other]) })
    accepted = worlds.secretly(owner: ann, outsiders, () => accept_proposal(boss, proposal))
    worlds.also_get(["/channels/{accepted.text_at("parts.0.channel")}/threads"])
  })
}

test "someone who is taken off a part of a split can't tell what happens there afterward" {
  set_time_limit(10m)
  is_split_again = each(true, false)
  two_worlds.run(with_server, worlds => {
    Audit { boss, ann, outsiders, channel, thread } = audit()
    expect boss.put("/channels/{channel}/members/cy", "").status() == 204
    accepted = accept_proposal(boss, propose(boss, halving_of(channel)), `{"names":["a","b"]}`)
    part = accepted.text_at("parts.1.channel")
    expect boss.delete("/channels/{part}/members/cy").status() == 204

    proposal = propose(boss, halving_of(part))
    _ = worlds.secretly(owner: ann, outsiders, () => if is_split_again {
      accept_proposal(boss, proposal)
    } else {
      ann.post("/threads/{thread}/replies", `{"text":"Found it"}`)
    })
  })
}
