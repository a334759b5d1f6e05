// Proves that what's in a private channel's thread makes no difference to what an outsider is
// shown, or to how they're refused. Nothing calls this code. Add a proof for each new GET of
// threads.
//
// A proof can't compare two walks of an index on disk, so the inbox has only its claim in
// reading.stet, and the tests with two worlds.
import error
import ./access { Viewer }
import ./paging { Wanted }
import ./reading
import ./state { Message, MessageText, State, Thread }

// Other contents for a thread: its title, labels, writers and followers, and one of its messages
// with its text and who has opened it.
pub data Secret { id: Text, thread: Thread, number: Int, message: Message, text: MessageText }

// This doesn't call `admits`, or a mistake there would change the rule along with the code.
fn Secret.is_kept_from(self, viewer: Viewer, state: State) -> Bool {
  place = state.placements.get(@id) else return false
  state.channels.get(place.channel)?.access is some(:private(members))
    and not members.has(viewer.id)
}

fn Secret.put_in(self, edit state: State) {
  claim identical(state, State {
    ..old state,
    threads: state.threads,
    messages: state.messages,
    texts: state.texts,
  })

  claim every viewer: Viewer {
    every id: Text {
      if @is_kept_from(viewer, old state) {
        identical(reading.visible(state, viewer, id), reading.visible(old state, viewer, id))
      }
    }
  }

  state.threads.put(@id, @thread)
  state.messages.put((@id, @number), @message)
  state.texts.put((@id, @number), @text)
}

type Outcome<T> = replied(T) | refused(error.Error)

inline fn outcome<T>(reply: fn() -> T fails error.Error) -> Outcome<T> {
  :replied(reply() catch refusal { return :refused(refusal) })
}

pub fn no_summary_tells(
  edit state: State,
  secret: Secret,
  viewer: Viewer,
  id: Str,
) -> ProofOnly<Bool> fails nothing {
  claim result

  if not secret.is_kept_from(viewer, state) { return proof_only(true) }
  before = outcome(() => reading.summary(state, viewer, id))
  secret.put_in(edit state)
  after = outcome(() => reading.summary(state, viewer, id))
  proof_only(identical(before, after))
}

pub fn no_list_tells(
  edit state: State,
  secret: Secret,
  viewer: Viewer,
  id: Str,
  wanted: Wanted,
) -> ProofOnly<Bool> fails nothing {
  claim result

  if not secret.is_kept_from(viewer, state) { return proof_only(true) }
  before = outcome(() => reading.in_channel(state, viewer, id, wanted))
  secret.put_in(edit state)
  after = outcome(() => reading.in_channel(state, viewer, id, wanted))
  proof_only(identical(before, after))
}
