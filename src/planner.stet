// Chooses what to ask next, and decides when a page has been read far enough.
//
// It always works on the leader, which is the recipe with the highest best case, or on the unseen
// recipes if one of those could be higher. No position can be proved until that bound is dealt
// with. A group call then takes other recipes along. Once that bound is below the minimum, so are
// all the others, and there's nothing left to ask.

import ./backlog { Backlog }
import ./budget { Budget }
import ./evidence {
  Evidence, Standing, answer_keeps_holdup, exact_means_no_gaps, holdup_means_unsettled,
  proved_orders_agree, scan_keeps_holdup, threshold_needs_headroom,
}
import ./outages { Outages }
import ./protocol {
  Elapsed, GroupLookup, Limit, Lookup, Question, Reply, Request, Scan, Topic, is_group,
}
import ./queue { Queue, news_leaves_one_stale }
import ./reading { Entry, Reading, RecipeId }
import ./retries { Retries }

part proofs/planner

pub type Planner {
  queue: Queue,
  backlog: Backlog,
  budget: Budget,
  pub readonly outages: Outages,
  pub readonly retries: Retries = Retries.new(),
  // How many positions are needed, counting from the very first.
  pub readonly wanted: Int = 0,
  // How many recipes have left the queue with their position and total proved, and which.
  settled: Int = 0,
  pub readonly leaders: ProofOnly<List<RecipeId>> = proof_only([]),
  // The recipes that have left it since a silence first got in the way, and how many of those can
  // be shown.
  in_doubt: List<RecipeId> = [],
  guesses: Int = 0,
}

// Whether the planner's records are true of the evidence. It allows for one `stale` recipe, which
// has a score that the planner hasn't been told of yet.
pub spec fn Planner.follows(self, evidence: Evidence, stale: RecipeId?) -> Bool {
  @accounts_for(evidence, stale) and @has_cause_for_doubt(evidence)
}

// Whether each contender is in the queue, is settled or is in doubt.
spec fn Planner.accounts_for(self, evidence: Evidence, stale: RecipeId?) -> Bool {
  @queue.tracks(evidence, stale)
    and @leaders.size == @settled <= Size.max_items()
    and evidence.settles(@leaders, @settled)
    and (every recipe in @in_doubt { evidence.is_contender(recipe) and not @leaders.has(recipe) })
    and every recipe: RecipeId {
      @queue.removed.has(recipe)
        == (evidence.seen.get(recipe) == :failed or @leaders.has(recipe) or @in_doubt.has(recipe))
    }
}

// Whether this page has missed no call, and isn't putting any off.
pub spec fn Planner.is_unhindered(self) -> Bool {
  @outages.is_clear() and @retries.puts_nothing_off()
}

pub fn Planner.new(
  take budget: Budget,
  take outages: Outages,
  lookup_limits: [Limit],
  check_limit: Limit,
) -> Planner {
  claim every evidence: Evidence {
    if evidence.seen.is_empty() { result.follows(evidence, none) }
  }

  Planner { queue: Queue.new(), backlog: Backlog.new(lookup_limits, check_limit), budget, outages }
}

// Each page gives the silent sources another chance.
pub fn Planner.start_page(edit self, evidence: Evidence, wanted: Int, was_unfinished: Bool) {
  proved require @follows(evidence, none)

  claim @follows(evidence, none) and @outages.is_clear() and @wanted == wanted

  @wanted = wanted
  @take_up_doubts(evidence)
  @outages.start_page()
  @retries.start_page(was_unfinished)
}

// Puts what was in doubt back in the queue.
fn Planner.take_up_doubts(edit self, evidence: Evidence) {
  proved require @accounts_for(evidence, none)

  claim @follows(evidence, none) and @in_doubt.is_empty()

  for at, recipe in @in_doubt {
    invariant every other: RecipeId {
      @queue.removed.has(other)
        == ((old @queue).removed.has(other) and not @in_doubt[..at].has(other))
    }

    @queue.restore(evidence, recipe)
  }

  @in_doubt.clear()
  @guesses = 0
  @backlog.take_up_refused(evidence)
}

// Call this when a scan or a lookup reveals a score that wasn't known.
pub fn Planner.note_score(edit self, evidence: Evidence, recipe: RecipeId) {
  proved require @follows(evidence, recipe) and evidence.seen.has(recipe)

  claim @follows(evidence, none)

  @queue.update(evidence, recipe)
  @backlog.update(evidence, recipe)
}

pub fn Planner.note_scan(edit self, evidence: Evidence, source: Size) {
  @budget.note_scan(source, evidence.readings[source].ceiling)
}

pub fn Planner.note_lookup(edit self, source: Size) { @budget.note_lookup(source) }

pub fn Planner.note_verdict(edit self, recipe: RecipeId, has_passed: Bool) {
  claim every evidence: Evidence {
    if (old @queue).tracks(evidence, none) { @queue.tracks(evidence, none) }
  }

  @budget.note_verdict(has_passed)
  @outages.note_verdict()
  if not has_passed { @queue.remove(recipe) }
}

pub fn Planner.note_missing_score(edit self, lookup: Lookup) { @outages.note_missing_score(lookup) }

pub fn Planner.note_missing_verdict(edit self, recipe: RecipeId) {
  @outages.note_missing_verdict(recipe)
}

pub fn Planner.note_miss(edit self, request: Request, was_interrupted: Bool, took: Elapsed) {
  proved require if request is :check(recipes) { recipes.size > 0 }

  @retries.note_miss(edit @outages, request, was_interrupted, took)
}

pub fn Planner.note_answer(edit self, request: Request, reply: Reply, took: Elapsed) {
  @retries.note_answer(request, reply, took)
}

// Returns none when there's nothing more to ask for this page.
pub fn Planner.next_request(edit self, evidence: Evidence) -> Request? {
  proved require @follows(evidence, none)

  claim terminates
  claim @follows(evidence, none)
  claim if result is some(request) {
    @may_send(evidence, request) and evidence.could_use_all(request)
  }

  claim if result is none and @outages.is_clear() { evidence.settles(@leaders, @wanted) }
  claim if @outages.is_clear() and evidence.is_settled(@wanted) { result is none }

  match try @next_question(evidence) {
    :scan(next) => :scan(next)
    :look_up(Lookup { source, recipe }) =>
      :look_up(GroupLookup { source, recipes: @group_around(evidence, :score_in(source), recipe) })
    :check(recipe) => :check(@group_around(evidence, :verdict, recipe))
  }
}

// Returns the recipes for one call, starting with the one that's needed.
fn Planner.group_around(
  edit self,
  evidence: Evidence,
  topic: Topic,
  needed: RecipeId,
) -> List<RecipeId> {
  if not @retries.can_share_call(topic.about(needed)) { return [needed] }
  @backlog.take_up_named(evidence)
  @backlog.group_with(evidence, topic, needed, other => {
    question = topic.about(other)
    @queue.has(evidence, other)
      and @retries.allows(@outages, question)
      and @retries.can_share_call(question)
  })
}

fn Planner.next_question(edit self, evidence: Evidence) -> Question? {
  proved require @follows(evidence, none)

  claim terminates
  claim @follows(evidence, none)
  claim if result is some(question) {
    @may_ask(evidence, question) and evidence.could_use(question)
  }

  claim if result is none and @outages.is_clear() { evidence.settles(@leaders, @wanted) }
  claim if @outages.is_clear() and evidence.is_settled(@wanted) { result is none }

  loop {
    decreases @retries.turns_left()

    question = @walk_down(evidence)
    if not @retries.go_back_before(@outages, question) { return question }
    @take_up_doubts(evidence)
  }
}

// Retires one leader after another, until there's something to ask or the page has enough.
fn Planner.walk_down(edit self, evidence: Evidence) -> Question? {
  proved require @follows(evidence, none)

  claim terminates
  claim @follows(evidence, none)
  claim if result is some(question) {
    @may_ask(evidence, question) and evidence.could_use(question)
  }

  claim if result is none and @is_unhindered() { evidence.settles(@leaders, @wanted) }
  claim if @outages.is_clear() and evidence.is_settled(@wanted) { result is none }

  while @needs_more() {
    decreases count_waiting(evidence, @queue)

    best = @queue.leader(evidence)
    proof settled_leaves_nothing_to_ask(self, evidence, best)
    leader = best else return @ask_about_unseen(evidence, none)
    if leader.total < evidence.minimum { return @ask_about_unseen(evidence, none) }
    if not evidence.outranks_unseen(leader)
        and @ask_about_unseen(evidence, leader.recipe) is some(question) {
      return question
    }

    if @ask_about(evidence, leader.recipe) is some(question) { return question }
    if evidence.seen[leader.recipe] == :unchecked
        and not @retries.pass_over(@outages, leader.recipe) {
      return none
    }

    spec before = @queue
    proof unasked_leader_is_ready_or_stuck(self, evidence, leader)
    @retire(evidence, leader)
    proof one_less_is_waiting(evidence, before, @queue, leader.recipe)
  }

  none
}

fn Planner.can_ask(self, question: Question) -> Bool { @retries.allows(@outages, question) }

// After a guess, one more recipe is needed, since lowering its bound may yet prove that guess.
fn Planner.needs_more(self) -> Bool {
  if @in_doubt.is_empty() { @settled < @wanted } else { @settled + @guesses <= @wanted }
}

// Takes the leader out of the queue, once there's nothing left to ask about it.
fn Planner.retire(edit self, evidence: Evidence, leader: Standing) {
  proved require @follows(evidence, none) and @queue.is_led_by(evidence, leader)
  proved require leader.total >= evidence.minimum
  proved require if @outages.is_clear() and @in_doubt.is_empty() {
    is_ready(evidence, leader) or @is_stuck_at(evidence, leader.recipe)
  }

  claim @follows(evidence, none)

  @queue.remove(leader.recipe)
  has_passed = evidence.seen[leader.recipe] == :passed
  is_exact = evidence.worst_case(leader.recipe) == leader
  if @in_doubt.is_empty() and has_passed and is_exact and evidence.outranks_unseen(leader) {
    @settled += 1
    @leaders = proof_only(@leaders + [leader.recipe])
    proof leaders_fit_in_a_list(evidence, @leaders)
  } else {
    @in_doubt.push(leader.recipe)
    if has_passed { @guesses += 1 }
  }
}

fn Planner.ask_about_unseen(self, evidence: Evidence, leader: RecipeId?) -> Question? {
  claim if result is some(question) {
    @may_ask(evidence, question) and evidence.could_use(question)
  }

  claim if @is_unhindered() {
    (result is none)
      == (evidence.rules_out_unseen()
        or every reading in evidence.readings { not may_hide_rival(reading, leader) })
  }

  claim if evidence.rules_out_unseen() { result is none }
  claim if @outages.is_clear() and result is none and leader is some(recipe) {
    @cannot_lower_threshold(evidence, recipe)
  }

  proof threshold_needs_headroom(evidence)
  if evidence.has_seen_enough() { return none }

  // A ranking with no headroom can't lower the threshold. It only matters once totals of 0 are
  // reached, when it may still list a recipe that no other does.
  is_at_zero = evidence.threshold() == 0
  useful = sources_of(evidence).filter(source => {
    @can_ask(scan(evidence, source))
      and may_hide_rival(evidence.readings[source], leader)
      and (is_at_zero or evidence.headroom(source) > 0)
  })

  source = try useful.min_by(source => @budget.scan_cost_per_point(evidence, source))
  scan(evidence, source)
}

// Whether the unread part of the ranking could matter to the leader's position.
fn may_hide_rival(reading: Reading, leader: RecipeId?) -> Bool {
  if leader is some(recipe) {
    not reading.has_listed_up_to(recipe)
  } else {
    not reading.is_finished
  }
}

fn Planner.ask_about(self, evidence: Evidence, recipe: RecipeId) -> Question? {
  proved require @queue.is_waiting(evidence, recipe)
  proved require evidence.is_contender(recipe) and not evidence.falls_short(recipe)

  claim if result is some(question) {
    @may_ask(evidence, question) and evidence.could_use(question)
  }

  spec is_known = evidence.is_exact(recipe) and evidence.seen.get(recipe) != :unchecked
  claim if is_known { result is none }
  claim if result is none and @is_unhindered() { is_known }
  claim if result is none and @outages.is_clear() { @cannot_fill_gaps(evidence, recipe) }

  proof exact_means_no_gaps(evidence, recipe)
  needs_check = evidence.seen[recipe] == :unchecked and @can_ask(:check(recipe))
  gaps = sources_of(evidence).filter(source => {
    is_gap(evidence, source, recipe)
      and (@can_ask(scan(evidence, source)) or @can_ask(look_up(source, recipe)))
  })

  source = gaps.min_by(gap => @budget.lookup_cost_per_point(evidence, gap)) else {
    return if needs_check { :check(recipe) } else { none }
  }

  if needs_check and @budget.prefers_check(source) { return :check(recipe) }
  if not @can_ask(look_up(source, recipe)) { return scan(evidence, source) }
  if @can_ask(scan(evidence, source)) and @budget.prefers_scan(source) {
    return scan(evidence, source)
  }

  look_up(source, recipe)
}

// Whether this source's score for the recipe is unknown, and could change its total.
fn is_gap(evidence: Evidence, source: Size, recipe: RecipeId) -> Bool {
  evidence.headroom(source) > 0 and not evidence.readings[source].knows(recipe)
}

pub spec fn Planner.is_waiting(self, evidence: Evidence, recipe: RecipeId) -> Bool {
  @queue.is_waiting(evidence, recipe)
}

// A question has to be for something new, and a scan has to start just where its ranking was left.
pub spec fn Planner.may_ask(self, evidence: Evidence, question: Question) -> Bool {
  not evidence.answers(question) and not @outages.has_missed(question) and match question {
    :scan(Scan { source, offset }) => evidence.readings.get(source)?.depth == offset
      and (evidence.has_headroom(source) or evidence.highest_unseen() == 0)
      and not @retries.puts_off_scans(source)
    :look_up(Lookup { source, recipe }) =>
      source < evidence.readings.size and @queue.is_waiting(evidence, recipe)
    :check(recipe) => @queue.is_waiting(evidence, recipe)
  }
}

pub spec fn Planner.may_send(self, evidence: Evidence, request: Request) -> Bool {
  match request {
    :scan(next) => @may_ask(evidence, :scan(next))
    :look_up(GroupLookup { source, recipes }) => is_group(recipes)
      and every recipe in recipes { @may_ask(evidence, :look_up(Lookup { source, recipe })) }
    :check(recipes) => is_group(recipes)
      and every recipe in recipes { @may_ask(evidence, :check(recipe)) }
  }
}

fn scan(evidence: Evidence, source: Size) -> Question {
  :scan(Scan { source, offset: evidence.readings[source].depth })
}

fn look_up(source: Size, recipe: RecipeId) -> Question { :look_up(Lookup { source, recipe }) }

fn sources_of(evidence: Evidence) -> List<Size> {
  List.filled_by(evidence.readings.size, source => source)
}
