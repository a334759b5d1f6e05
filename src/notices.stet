// The routes under /suggestions, whose notices tell members which subscriptions a split or a merger
// has given them.
import error
import json { Json }
import server/http { Request, Response, SignedIn }
import server/verbs { Verbs }
import ./access { Viewer }
import ./paging { Wanted }
import ./slug { Slug }
import ./state { State, Suggestion, database }
import ./watching

pub fn add_routes(edit router: http.Router<Text>) {
  router.read("GET /suggestions", list)
  router.write("DELETE /suggestions/:id", dismiss)
}

// `id` is the new channel's. The two flags differ once the member has chosen otherwise.
data SuggestionView {
  id: Text,
  name: Text,
  topics: List<Slug>,
  is_suggested: Bool,
  is_subscribed: Bool,
  watching: List<Slug>,
}

// Returns none if the channel has since been replaced, or closed to the viewer.
fn view(state: State, viewer: Viewer, id: Str, suggestion: Suggestion) -> SuggestionView? {
  channel = try access.find_readable_channel(state, viewer, id)
  if not channel.is_in_use() { return none }
  SuggestionView {
    id,
    name: channel.name,
    topics: channel.topics,
    is_suggested: suggestion is :subscribe,
    is_subscribed: channel.subscribers.has(viewer.id),
    watching: watching.listed(state.watches, id, viewer.id),
  }
}

data Suggestions { suggestions: List<SuggestionView>, next: Text? }
Suggestions is Json { writes_null = true }

fn list(caller: SignedIn<Text>, request: Request, wanted: Wanted) -> Suggestions {
  database.read(request, state => {
    viewer = access.viewer_for(state, caller)
    rows = state.suggestions.all().under(Int(viewer.id))
    page = rows.page(
      wanted.from,
      wanted.limit,
      ((_, id), suggestion) => view(state, viewer, id, suggestion),
    )
    Suggestions { suggestions: page.items, next: page.next }
  })
}

// This only clears the notice. The subscription stays as it is.
fn dismiss(caller: SignedIn<Text>, request: Request, id: Str) -> Response {
  database.write(request, caller, (state, tx) => {
    key = (Int(access.writer_for(state, tx).id), id)
    if not state.suggestions.has(key) { fail error.not_found() }
    state.suggestions.remove(key)
    http.empty(204)
  })
}
