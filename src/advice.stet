// A plan together with its counts. splitting.stet and merging.stet draw the plans up.
import server/store
import ./history { History, Period, stored_messages }
import ./plan { Parts, Plan }
import ./replay { Counts, withheld }
import ./state { State }
import ./watching { WatchLists }

// A plan, with what it would have done in a period. Only `measured` makes one, and no other module
// can edit it, so the counts that are saved stay with the plan and the period that they're for.
pub type Advice {
  pub readonly plan: Plan,
  pub readonly period: Period,
  pub readonly counts: Counts,
}

pub Advice is store.Row

// Whether it counts all of the period's stored messages, and `saved` and `lost` are those of their
// deliveries that the plan would withhold.
pub spec fn Advice.is_exact(self, state: State) -> Bool {
  @counts.messages == @plan.sources.sum(id => stored_messages(state, id, @period).size)
    and @counts.saved == @plan.sources.sum(id => @withheld_in(state, id, false))
    and @counts.lost == @plan.sources.sum(id => @withheld_in(state, id, true))
}

spec fn Advice.withheld_in(self, state: State, id: Text, useful: Bool) -> Int {
  withheld(
    stored_messages(state, id, @period),
    state.watches,
    id,
    @plan.parts,
    @plan.watches,
    useful,
  )
}

pub fn measured(sources: [History], take parts: Parts, take watches: WatchLists) -> Advice {
  require not sources.is_empty() and sources.all(source => source.period == sources[0].period)
  claim result.period == sources[0].period and result.plan.sources.size == sources.size
  claim identical(result.plan.parts, old parts)
  claim every state: State {
    if every source in sources { source.is_from(state) } { result.is_exact(state) }
  }

  Advice {
    counts: replay.measure(sources, parts, watches),
    plan: Plan { sources: sources.map(source => source.id), parts, watches },
    period: sources[0].period,
  }
}
