// Who may see what. A channel or a thread that a request names is found only through these
// functions.
import error
import server/http
import server/saved_state { Tx }
import ./state { Channel, PersonId, State, Thread, admin_role }

// Who is asking. Only this module can make one, so a handler can't ask as someone else.
pub check Viewer { pub readonly id: PersonId, is_admin: Bool }

pub fn viewer_for(state: State, caller: http.SignedIn<Text>) -> Viewer {
  Viewer { id: state.person_of(caller.id), is_admin: caller.role >= admin_role }
}

// Who a change is for. Use this inside a change, so that a proof of the rules knows it too.
pub fn writer_for(state: State, tx: Tx) -> Viewer {
  claim state.people.row(tx.user_id)?.id == result.id

  Viewer { id: state.person_of(tx.user_id), is_admin: tx.role >= admin_role }
}

// Administrators manage private channels, so they see those that they aren't in, but not their
// threads.
pub fn Viewer.knows_of(self, channel: Channel) -> Bool { @is_admin or channel.access.admits(@id) }

// A private channel gets 404 from an outsider, as if it didn't exist.
pub fn known_channel(state: State, viewer: Viewer, id: Str) -> Channel {
  channel = error.found(state.channels.get(id))
  if not viewer.knows_of(channel) { fail error.not_found() }
  channel
}

pub fn readable_channel(state: State, viewer: Viewer, id: Str) -> Channel {
  claim if succeeds {
    state.channels.row(id) is some(stored) and identical(result, stored)
  }

  claim if succeeds and result.access is :private(members) { members.has(viewer.id) }

  channel = known_channel(state, viewer, id)
  if not channel.access.admits(viewer.id) { fail error.forbidden(code: "not_a_member") }
  channel
}

// A channel in which the viewer may start a thread, subscribe or watch.
pub fn writable_channel(state: State, viewer: Viewer, id: Str) -> Channel {
  claim if succeeds {
    state.channels.row(id) is some(stored) and identical(result, stored)
  }

  claim if succeeds { result.is_in_use() and result.access.admits(viewer.id) }

  channel = readable_channel(state, viewer, id)
  channel.check_in_use()
  channel
}

// An administrator may manage any channel that's in use, even a private one that they aren't in.
pub fn managed_channel(state: State, _admin: http.Staff<Text>, id: Str) -> Channel {
  claim if succeeds {
    state.channels.row(id) is some(stored) and identical(result, stored)
  }

  channel = error.found(state.channels.get(id))
  channel.check_in_use()
  channel
}

// For a list, which leaves out what the viewer may not read.
pub fn find_readable_channel(state: State, viewer: Viewer, id: Str) -> Channel? {
  channel = try state.channels.get(id)
  if channel.access.admits(viewer.id) { channel } else { none }
}

// A thread that the viewer may read.
pub check ReadableThread {
  pub readonly id: Text,
  pub readonly channel_id: Text,
  pub readonly thread: Thread,
}

// Returns none if there's no such thread, or the viewer may not read it.
pub fn find_thread(state: State, viewer: Viewer, id: Str) -> ReadableThread? {
  claim if result is not none {
    state.placements.row(id) is some(place)
      and state.channels.row(place.channel) is some(home)
      and (home.access is :open or (home.access is :private(members) and members.has(viewer.id)))
  }

  thread = try state.threads.get(id)
  (channel_id, channel) = state.home_of(id)
  if channel.access.admits(viewer.id) { ReadableThread { id, channel_id, thread } } else { none }
}

pub fn thread(state: State, viewer: Viewer, id: Str) -> ReadableThread {
  error.found(find_thread(state, viewer, id))
}

pub fn movable_thread(state: State, viewer: Viewer, id: Str) -> ReadableThread {
  found = thread(state, viewer, id)
  if not viewer.is_admin and state.starter_of(id) != viewer.id {
    fail error.forbidden("only its starter or an administrator can move a thread")
  }

  found
}
