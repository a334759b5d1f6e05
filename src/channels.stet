// The routes for channels, their members, their subscribers and their watchers.
import error
import format
import json { Json }
import server/http { Created, Reply, Request, Response, SignedIn, Staff, WithSlashes }
import server/verbs { Verbs }
import ./access { Viewer }
import ./people
import ./slug { Slug }
import ./state { Channel, ChannelName, PersonId, State, database }
import ./watching

pub fn add_routes(edit router: http.Router<Text>) {
  router.read("GET /channels", list)
  router.read("GET /channels/:id", show)
  router.write("POST /channels", create)
  router.write("PUT /channels/:id/members/:name", add_member)
  router.write("DELETE /channels/:id/members/:name", remove_member)
  router.write("PUT /channels/:id/subscription", subscribe)
  router.write("DELETE /channels/:id/subscription", unsubscribe)

  // With the star, a label that has a slash gets 400 like any other malformed one.
  router.write("PUT /channels/:id/watches/:topic*", watch)
  router.write("DELETE /channels/:id/watches/:topic*", unwatch)
}

data Summary is Json { id: Text, name: Text, is_private: Bool, is_subscribed: Bool }

fn summary(viewer: Viewer, id: Str, channel: Channel) -> Summary {
  Summary {
    id,
    name: channel.name,
    is_private: channel.access is :private(_),
    is_subscribed: channel.subscribers.has(viewer.id),
  }
}

data Channels is Json { channels: List<Summary> }

fn list(caller: SignedIn<Text>, request: Request) -> Channels {
  database.read(request, state => {
    viewer = access.viewer_for(state, caller)
    var channels = List<Summary>()
    for row in state.channels.all_by(it => it.name) {
      channel = row.value()
      if viewer.knows_of(channel) { channels.push(summary(viewer, row.key(), channel)) }
    }

    Channels { channels }
  })
}

// Only a private channel has `members`.
data Details is Json {
  summary: format.Flat<Summary>,
  members: List<Text>?,
  subscribers: List<Text>,
  topics: List<Slug>,
  watching: List<Slug>,
  replaced_by: List<Text>,
}

fn details(state: State, viewer: Viewer, id: Str) -> Details {
  channel = access.known_channel(state, viewer, id)
  Details {
    summary: format.Flat(summary(viewer, id, channel)),
    members: if channel.access is :private(members) { state.names_of(members) } else { none },
    subscribers: state.names_of(channel.subscribers),
    topics: channel.topics,
    watching: watching.listed(state.watches, id, viewer.id),
    replaced_by: channel.replaced_by,
  }
}

fn show(caller: SignedIn<Text>, request: Request, id: Str) -> Details {
  database.read(request, state => details(state, access.viewer_for(state, caller), id))
}

data NewChannel is Json { name: ChannelName, is_private: Bool, members: List<Text> = [] }

fn create(admin: Staff<Text>, request: Request, new: NewChannel) -> Response {
  database.write(request, admin, (state, tx) => {
    var members = Set<PersonId>()
    for name in new.members {
      person = people.find_present(state, tx, name)
      members.add(error.check_field("members", person, "has an unknown name"))
    }

    id = tx.new_id()
    state.add_channel(id, Channel {
      name: new.name,
      access: if new.is_private { :private(members) } else { :open },
      subscribers: members,
    })

    Created(details(state, access.writer_for(state, tx), id)).respond()
  })
}

fn add_member(admin: Staff<Text>, request: Request, id: Str, name: Str) -> Response {
  database.write(request, admin, (state, tx) => {
    var channel = access.managed_channel(state, admin, id)
    channel.add_member(error.found(people.find_present(state, tx, name)))
    state.channels.put(id, channel)
    http.empty(204)
  })
}

fn remove_member(admin: Staff<Text>, request: Request, id: Str, name: Str) -> Response {
  database.write(request, admin, (state, _) => {
    var channel = access.managed_channel(state, admin, id)
    (_, person) = error.found(state.person_named(name))
    channel.remove_member(person.id)
    state.channels.put(id, channel)
    watching.end_all(edit state.watches, [id], person.id)
    http.empty(204)
  })
}

fn subscribe(caller: SignedIn<Text>, request: Request, id: Str) -> Response {
  set_subscription(caller, request, id, true)
}

fn unsubscribe(caller: SignedIn<Text>, request: Request, id: Str) -> Response {
  set_subscription(caller, request, id, false)
}

fn set_subscription(
  caller: SignedIn<Text>,
  request: Request,
  id: Str,
  is_wanted: Bool,
) -> Response {
  database.write(request, caller, (state, tx) => {
    viewer = access.writer_for(state, tx)
    var channel = access.writable_channel(state, viewer, id)
    if is_wanted {
      channel.subscribers.add(viewer.id)
    } else {
      channel.subscribers.swap_remove(viewer.id)
    }

    state.channels.put(id, channel)
    http.empty(204)
  })
}

fn watch(caller: SignedIn<Text>, request: Request, id: Str, topic: WithSlashes) -> Response {
  set_watch(caller, request, id, topic.text, true)
}

fn unwatch(caller: SignedIn<Text>, request: Request, id: Str, topic: WithSlashes) -> Response {
  set_watch(caller, request, id, topic.text, false)
}

fn set_watch(
  caller: SignedIn<Text>,
  request: Request,
  id: Str,
  topic: Str,
  is_wanted: Bool,
) -> Response {
  database.write(request, caller, (state, tx) => {
    viewer = access.writer_for(state, tx)
    _ = access.writable_channel(state, viewer, id)
    label = error.check_field(
      "topic",
      Slug.of(topic),
      "must be 1 to 32 lower-case letters, digits or hyphens",
    )
    if not is_wanted {
      watching.end(edit state.watches, id, viewer.id, label)
    } else if not watching.start(edit state.watches, id, viewer.id, label) {
      // A 5xx failure would get an `x-request-id`, which counts everyone's requests, even those in
      // private channels. So this is a reply.
      return http.coded_errors(request, watching.no_room())
    }

    http.empty(204)
  })
}
