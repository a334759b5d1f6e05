// A proposal: advice that's saved for an administrator to decide on.
import error
import ./advice { Advice }
import ./state { PersonId, State }

pub const week = 24h * 7

// Habits change, so old counts aren't acted on.
pub const shelf_life = week * 4

// `channels` are the ids that the parts of an accepted plan were given.
pub data Decision { is_accepted: Bool, by: PersonId, at: Moment, channels: List<Text> = [] }

// `review` covers the nightly one and those that are asked for.
pub type Origin = review | by_hand

// One that was saved before origins were recorded counts as a review's.
pub data Proposal {
  advice: Advice,
  made_at: Moment,
  decision: Decision? = none,
  origin: Origin = :review,
}

pub type Status = pending | accepted | rejected | outdated

pub fn Proposal.status(self, state: State, now: Moment) -> Status {
  if @decision is some(decision) {
    return if decision.is_accepted { :accepted } else { :rejected }
  }

  is_current = now < @made_at + shelf_life and @advice.plan.sources.all(id => state.is_in_use(id))
  if is_current { :pending } else { :outdated }
}

// Returns a proposal that can still be decided on.
pub fn pending(state: State, id: Str, now: Moment) -> Proposal {
  proposal = error.found(state.proposals.get(id))
  match proposal.status(state, now) {
    :pending => proposal
    :accepted | :rejected => fail error.conflict("it's already decided", code: "decided")
    :outdated => fail error.conflict("it's out of date", code: "outdated")
  }
}
