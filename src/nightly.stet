// Reviews the channels each night, so that nobody has to ask.
import settings
import tasks
import server/http
import server/jobs
import server/saved_state { Tx }
import server/store
import ./advice { Advice }
import ./history { Period, ReplayLimit, week }
import ./proposals { shelf_life }
import ./reviewing
import ./state { Proposal, State, database }

// A review is too long for a change, which other writers would wait for. So the timer only adds a
// job.
data Reviews {}
Reviews is jobs.Queue { name = "reviews" }

pub fn start(edit router: http.Router<Text>) {
  router.background(() => jobs.every(database, "nightly review", 24h, ask_for_review))
  router.background(() => {
    limits = tasks.Limits { cpu: :total(5m) }
    Reviews {}.run(database, :one_peer, review, save, jobs.Options { try_timeout: 10m, limits })
  })
}

fn ask_for_review(edit _state: State, edit tx: Tx) {
  if Reviews {}.count_for(tx, "nightly") == 0 { Reviews {}.add(edit tx, "nightly", "") }
}

fn review(_job: jobs.Job<Text>) -> List<Advice> {
  // The last day is left out, since people may not have got to its messages yet.
  until = Clock.now() - 24h
  period = Period { from: until - week * 4, until }
  limit = settings.Given<ReplayLimit>.get().size
  found = store.read_state(database.state(), state => reviewing.review(state, period, limit))
  for channel in found.skipped {
    Log.line("the nightly review skipped channel {channel.id}, which is too large to replay")
  }

  found.advice
}

fn save(edit state: State, edit tx: Tx, _job: Text, found: List<Advice>) {
  // A proposal can list 20,000 watches, so this copies only its sources.
  recent = state.proposals.all().map(row => row.read(saved => {
    if holds_back(saved, tx.now) { some(Set.of(saved.advice.plan.sources)) } else { none }
  }))

  for advice in found {
    sources = Set.of(advice.plan.sources)
    if not recent.has(sources) {
      state.proposals.insert(tx.new_id(), Proposal { advice, made_at: tx.now, origin: :review })
    }
  }
}

// Administrators aren't asked again while a review's proposal is pending, or soon after rejecting
// it.
fn holds_back(saved: Proposal, now: Moment) -> Bool {
  saved.origin is :review and now < (saved.decision?.at else saved.made_at) + shelf_life
}
