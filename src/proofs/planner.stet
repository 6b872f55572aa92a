// Why the planner's records stay true as the evidence grows.

part of planner

// Whether there's nothing left to learn before the leader takes the next position.
spec fn is_ready(evidence: Evidence, leader: Standing) -> Bool {
  evidence.has_passed(leader.recipe)
    and evidence.is_exact(leader.recipe)
    and evidence.clears_threshold(leader.recipe, leader.total)
}

// A page that has missed nothing only has doubts if a call that it has put off holds up the first.
// So it can't become settled before it goes back for that call.
pub spec fn Planner.has_cause_for_doubt(self, evidence: Evidence) -> Bool {
  if @outages.is_clear() and @in_doubt.first() is some(recipe) { @is_stuck_at(evidence, recipe) }
}

spec fn Planner.is_stuck_at(self, evidence: Evidence, recipe: RecipeId) -> Bool {
  not @retries.puts_nothing_off()
    and @settled < @wanted
    and evidence.is_held_up_by(recipe, @leaders)
    and every source: Size {
      @retries.puts_off_scans(source) or evidence.is_no_help(source, recipe)
    }
}

// Whether each scan that could give one of the recipe's missing scores has been put off.
spec fn Planner.cannot_fill_gaps(self, evidence: Evidence, recipe: RecipeId) -> Bool {
  every source, reading in evidence.readings {
    @retries.puts_off_scans(source) or reading.knows(recipe) or not evidence.has_headroom(source)
  }
}

// Whether each scan that could put the recipe above the unseen ones has been put off.
spec fn Planner.cannot_lower_threshold(self, evidence: Evidence, recipe: RecipeId) -> Bool {
  evidence.rules_out_unseen() or every source, reading in evidence.readings {
    @retries.puts_off_scans(source)
      or reading.has_listed_up_to(recipe)
      or (evidence.highest_unseen() > 0 and not evidence.has_headroom(source))
  }
}

proof fn unasked_leader_is_ready_or_stuck(planner: Planner, evidence: Evidence, leader: Standing) {
  require planner.follows(evidence, none), planner.queue.is_led_by(evidence, leader)
  require leader.total >= evidence.minimum

  spec is_first_doubt = planner.in_doubt.is_empty() and not is_ready(evidence, leader)
  claim if is_first_doubt { evidence.is_held_up_by(leader.recipe, planner.leaders) }
  claim if planner.cannot_fill_gaps(evidence, leader.recipe)
      and (evidence.clears_threshold(leader.recipe, leader.total)
        or planner.cannot_lower_threshold(evidence, leader.recipe)) {
    every source: Size {
      planner.retries.puts_off_scans(source) or evidence.is_no_help(source, leader.recipe)
    }
  }
}

// Whether the ranking's next entry, or its end, would leave the planner's records true.
pub spec fn Planner.may_read_on(self, evidence: Evidence, source: Size) -> Bool {
  evidence.is_safe_to_scan(source, @leaders)
    and not @retries.puts_off_scans(source)
    and if @outages.is_clear() and @in_doubt.first() is some(recipe) {
      evidence.lists_no_rival(source, recipe)
    }
}

pub proof fn scan_leaves_one_stale(
  planner: Planner,
  before: Evidence,
  after: Evidence,
  source: Size,
  next: Entry?,
  changed: RecipeId?,
) {
  require planner.follows(before, none), planner.may_read_on(before, source)
  require after.narrows(before, changed), after.only_reads_on(before, source, next)
  require after.proves_order(planner.leaders)

  claim planner.follows(after, changed)
  claim if after.is_safe_to_scan(source, planner.leaders) { planner.may_read_on(after, source) }

  news_leaves_one_stale(planner.queue, before, after, changed)
  if planner.outages.is_clear() and planner.in_doubt.first() is some(recipe) {
    scan_keeps_holdup(before, after, source, next, recipe, planner.leaders)
  }
}

pub proof fn score_leaves_one_stale(
  planner: Planner,
  before: Evidence,
  after: Evidence,
  asked: RecipeId,
) {
  require planner.follows(before, none), planner.is_waiting(before, asked)
  require after.only_adds_to(before, asked)
  require after.has_same_verdicts(before), after.proves_order(planner.leaders)

  claim planner.follows(after, asked)

  news_leaves_one_stale(planner.queue, before, after, asked)
  answer_lifts_no_doubt(planner, before, after, asked)
}

pub proof fn verdict_moves_nothing(
  planner: Planner,
  before: Evidence,
  after: Evidence,
  asked: RecipeId,
) {
  require planner.follows(before, none), planner.is_waiting(before, asked)
  require after.narrows(before, none), after.only_adds_to(before, asked)

  claim planner.queue.tracks(after, none) and planner.has_cause_for_doubt(after)

  news_leaves_one_stale(planner.queue, before, after, none)
  answer_lifts_no_doubt(planner, before, after, asked)
}

// A recipe that's in doubt has left the queue, so no lookup or check names it.
proof fn answer_lifts_no_doubt(
  planner: Planner,
  before: Evidence,
  after: Evidence,
  asked: RecipeId,
) {
  require planner.follows(before, none), planner.is_waiting(before, asked)
  require after.only_adds_to(before, asked)

  claim planner.has_cause_for_doubt(after)

  if planner.outages.is_clear() and planner.in_doubt.first() is some(recipe) {
    answer_keeps_holdup(before, after, asked, recipe, planner.leaders)
  }
}

proof fn leaders_fit_in_a_list(evidence: Evidence, leaders: [RecipeId]) {
  require evidence.proves_order(leaders)

  claim leaders.size <= Size.max_items()

  pigeonhole(leaders, recipe => recipe, evidence.seen.keys())
}

spec fn count_waiting(evidence: Evidence, queue: Queue) -> Int {
  evidence.seen.entry_list().count(entry => not queue.removed.has(entry.key))
}

proof fn one_less_is_waiting(evidence: Evidence, before: Queue, after: Queue, recipe: RecipeId) {
  require before.is_waiting(evidence, recipe)
  require every other: RecipeId {
    after.removed.has(other) == (other == recipe or before.removed.has(other))
  }

  claim count_waiting(evidence, after) < count_waiting(evidence, before)
}

// The planner may not have noticed yet that the page is settled. But then its leader is the recipe
// that comes next, about which all is known.
proof fn settled_leaves_nothing_to_ask(planner: Planner, evidence: Evidence, best: Standing?) {
  require planner.follows(evidence, none), planner.queue.is_led_by(evidence, best)

  spec is_behind = planner.in_doubt.is_empty() and planner.settled < planner.wanted
  claim if is_behind and evidence.is_settled(planner.wanted) {
    leaves_nothing_to_ask(evidence, best)
  }

  claim if planner.outages.is_clear() and evidence.is_settled(planner.wanted) {
    planner.in_doubt.is_empty()
  }

  if planner.outages.is_clear() and planner.in_doubt.first() is some(recipe) {
    holdup_means_unsettled(evidence, recipe, planner.leaders, planner.wanted)
  }

  prove every leaders: List<RecipeId> {
    if is_behind and evidence.settles(leaders, planner.wanted) {
      leaves_nothing_to_ask(evidence, best)
    }
  } by {
    proved_orders_agree(evidence, planner.leaders, leaders, min(planner.settled, leaders.size))
    if planner.settled < leaders.size {
      prove planner.queue.is_waiting(evidence, leaders[planner.settled])
    }
  }
}

spec fn leaves_nothing_to_ask(evidence: Evidence, best: Standing?) -> Bool {
  if best is some(leader) and leader.total >= evidence.minimum {
    is_ready(evidence, leader)
  } else {
    evidence.rules_out_unseen()
  }
}
