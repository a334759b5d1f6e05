// The administrators' routes for proposals.
import error
import format
import json { Json }
import settings
import server/http { Created, Reply, Request, Response, Staff }
import server/saved_state { Tx }
import server/verbs { Verbs }
import ./access
import ./advice { Advice }
import ./drafts { Draft }
import ./history { Period, ReplayLimit, week }
import ./paging { Wanted }
import ./reorganize
import ./replay { Counts }
import ./reviewing { Skipped }
import ./slug { Slug }
import ./state { ChannelName, Decision, Origin, Proposal, State, database }

// Habits change, so old counts aren't acted on.
pub const shelf_life = week * 4

pub fn add_routes(edit router: http.Router<Text>) {
  router.read("GET /proposals", list)
  router.read("GET /proposals/:id", show)
  router.write("POST /proposals/:id/reject", reject)

  // This moves every thread of a channel.
  router.with(http.Options { cpu: 1s }, group => group.write("POST /proposals/:id/accept", accept))

  // These replay weeks of messages. Other requests are served meanwhile.
  router.with(http.Options { time_limit: 120s, cpu: 60s, memory: 1 << 30 }, group => {
    group.write("POST /reviews", review)
    group.write("POST /proposals", create)
  })
}

type Status = pending | accepted | rejected | outdated

fn status_of(state: State, saved: Proposal, now: Moment) -> Status {
  if saved.decision is some(decision) {
    return if decision.is_accepted { :accepted } else { :rejected }
  }

  is_current =
    now < saved.made_at + shelf_life and saved.advice.plan.sources.all(id => state.is_in_use(id))
  if is_current { :pending } else { :outdated }
}

// Returns a proposal that can still be decided on.
fn pending_proposal(state: State, id: Str, now: Moment) -> Proposal {
  saved = error.found(state.proposals.get(id))
  match status_of(state, saved, now) {
    :pending => saved
    :accepted | :rejected => fail error.conflict("it's already decided", code: "decided")
    :outdated => fail error.conflict("it's out of date", code: "outdated")
  }
}

data SourceView { id: Text, name: Text }
data PartView { name: Text, topics: List<Slug>, dropped: List<Text>, channel: Text? }
data WatchesView { name: Text, topics: List<Slug> }
data DecisionView { by: Text, at: Moment }

data ProposalView is Json {
  id: Text,
  status: Status,
  made_at: Moment,
  period: Period,
  counts: Counts,
  sources: List<SourceView>,
  parts: List<PartView>,
  watches: List<WatchesView>,
  decided: DecisionView?,
}

fn view(state: State, id: Str, saved: Proposal, now: Moment) -> ProposalView {
  plan = saved.advice.plan
  ProposalView {
    id,
    status: status_of(state, saved, now),
    made_at: saved.made_at,
    period: saved.advice.period,
    counts: saved.advice.counts,
    sources: plan.sources.map(source => SourceView {
      id: source,
      name: state.channel(source).name,
    }),
    parts: List.filled_by(plan.parts.size, at => PartView {
      name: plan.parts[at].name,
      topics: plan.parts[at].topics.keys(),
      dropped: state.names_of(plan.parts[at].dropped),
      channel: saved.decision?.channels.get(at),
    }),
    watches: plan.watches
      .map((person, topics) => WatchesView {
        name: state.name_of(person),
        topics: topics.keys().sorted(),
      })
      .sorted_by(suggested => suggested.name[..]),
    decided: saved.decision.map(made => DecisionView { by: state.name_of(made.by), at: made.at }),
  }
}

data Proposals { proposals: List<ProposalView>, next: Text? }
Proposals is Json { writes_null = true }

fn list(_: Staff<Text>, request: Request, wanted: Wanted) -> Proposals {
  now = Clock.now()
  database.read(request, state => {
    page = state.proposals.all()
      .reversed()
      .page(wanted.from, wanted.limit, (id, saved) => view(state, id, saved, now))
    Proposals { proposals: page.items, next: page.next }
  })
}

fn show(_: Staff<Text>, request: Request, id: Str) -> ProposalView {
  now = Clock.now()
  database.read(request, state => view(state, id, error.found(state.proposals.get(id)), now))
}

type Weeks = Int where 1 <= it <= 12

// The weeks to replay. They end now, unless `until` is given.
data Span is Json { weeks: Weeks = 4, until: Moment? = none }

fn period_of(span: Span, admin: Staff<Text>) -> Period {
  // A change waits for those before it, so every message from before this time has been saved. With
  // the clock's own time, the replay could miss one that was still being written.
  now: Moment = database.change(admin, (_, tx) => tx.now)
  until = span.until else now
  error.check(Moment.epoch() <= until <= now, "until must be between 1970 and now")
  Period { from: until - week * span.weeks, until }
}

// `next` is always null, since all of a review's proposals are on one page.
data Reviewed { proposals: List<ProposalView>, skipped: List<Skipped>, next: Text? = none }
Reviewed is Json { writes_null = true }

fn review(admin: Staff<Text>, request: Request, span: Span) -> Response {
  period = period_of(span, admin)
  limit = settings.Given<ReplayLimit>.get().size
  found = database.read(request, state => reviewing.review(state, period, limit))
  database.write(request, admin, (state, tx) => {
    proposals = found.advice.map(made => save(edit state, edit tx, made, :review))
    http.json_of(200, Reviewed { proposals, skipped: found.skipped })
  })
}

data NewProposal is Json { plan: Draft, span: format.Flat<Span> }

fn create(admin: Staff<Text>, request: Request, new: NewProposal) -> Response {
  period = period_of(new.span.value, admin)
  limit = settings.Given<ReplayLimit>.get().size
  measured = database.read(request, state => drafts.measure(state, admin, new.plan, period, limit))
  database.write(
    request,
    admin,
    (state, tx) => Created(save(edit state, edit tx, measured, :by_hand)).respond(),
  )
}

fn save(edit state: State, edit tx: Tx, advice: Advice, origin: Origin) -> ProposalView {
  (id, saved) = (tx.new_id(), Proposal { advice, made_at: tx.now, origin })
  state.proposals.insert(id, saved)
  view(state, id, saved, tx.now)
}

fn reject(admin: Staff<Text>, request: Request, id: Str) -> Response {
  database.write(request, admin, (state, tx) => {
    var saved = pending_proposal(state, id, tx.now)
    saved.decision = Decision {
      is_accepted: false,
      by: access.writer_for(state, tx).id,
      at: tx.now,
    }

    state.proposals.put(id, saved)
    http.json_of(200, view(state, id, saved, tx.now))
  })
}

// `names` replaces the names that were proposed for the new channels.
data Acceptance is Json { names: List<ChannelName>? = none }

fn accept(admin: Staff<Text>, request: Request, id: Str, acceptance: Acceptance) -> Response {
  database.write(request, admin, (state, tx) => {
    var saved = pending_proposal(state, id, tx.now)
    plan = saved.advice.plan
    names = acceptance.names else plan.parts.map(part => part.name)
    error.check(names.size == plan.parts.size, "names must have one name for each part")

    channels = plan.parts.map(_ => tx.new_id())
    reorganize.carry_out(edit state, plan, channels, names)
    saved.decision = Decision {
      is_accepted: true,
      by: access.writer_for(state, tx).id,
      at: tx.now,
      channels,
    }

    state.proposals.put(id, saved)
    http.json_of(200, view(state, id, saved, tx.now))
  })
}
