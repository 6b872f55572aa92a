// Why the planner's records stay true as the evidence grows.

part of planner

// Whether there's nothing left to learn before the leader takes the next position.
spec fn is_ready(evidence: Evidence, leader: Standing) -> Bool {
  evidence.has_passed(leader.recipe)
    and evidence.is_exact(leader.recipe)
    and evidence.clears_threshold(leader.recipe, leader.total)
}

pub proof fn score_leaves_one_stale(
  planner: Planner,
  before: Evidence,
  after: Evidence,
  changed: RecipeId?,
) {
  require planner.follows(before, none), after.narrows(before, changed)
  require after.has_same_verdicts(before), after.proves_order(planner.leaders)

  claim planner.follows(after, changed)

  news_leaves_one_stale(planner.queue, before, after, changed)
}

pub proof fn verdict_moves_nothing(planner: Planner, before: Evidence, after: Evidence) {
  require planner.follows(before, none), after.narrows(before, none)

  claim planner.queue.tracks(after, none)

  news_leaves_one_stale(planner.queue, before, after, none)
}

proof fn leaders_fit_in_a_list(evidence: Evidence, leaders: [RecipeId]) {
  require evidence.proves_order(leaders)

  claim leaders.size <= Size.max_items()

  pigeonhole(leaders, recipe => recipe, evidence.seen.keys())
}

spec fn count_waiting(evidence: Evidence, queue: Queue) -> Int {
  evidence.seen.entry_list().count(entry => not queue.removed.has(entry.key))
}

proof fn one_less_is_waiting(evidence: Evidence, before: Queue, after: Queue, recipe: RecipeId) {
  require before.is_waiting(evidence, recipe)
  require every other: RecipeId {
    after.removed.has(other) == (other == recipe or before.removed.has(other))
  }

  claim count_waiting(evidence, after) < count_waiting(evidence, before)
}

// The planner may not have noticed yet that the page is settled. But then its leader is the recipe
// that comes next, about which all is known.
proof fn settled_leaves_nothing_to_ask(planner: Planner, evidence: Evidence, best: Standing?) {
  require planner.follows(evidence, none), planner.queue.is_led_by(evidence, best)

  spec is_behind = planner.in_doubt.is_empty() and planner.settled < planner.wanted
  claim if is_behind and evidence.is_settled(planner.wanted) {
    leaves_nothing_to_ask(evidence, best)
  }

  prove every leaders: List<RecipeId> {
    if is_behind and evidence.settles(leaders, planner.wanted) {
      leaves_nothing_to_ask(evidence, best)
    }
  } by {
    proved_orders_agree(evidence, planner.leaders, leaders, min(planner.settled, leaders.size))
    if planner.settled < leaders.size {
      prove planner.queue.is_waiting(evidence, leaders[planner.settled])
    }
  }
}

spec fn leaves_nothing_to_ask(evidence: Evidence, best: Standing?) -> Bool {
  if best is some(leader) and leader.total >= evidence.minimum {
    is_ready(evidence, leader)
  } else {
    evidence.rules_out_unseen()
  }
}
