// Chooses what to ask next, and decides when a page has been read far enough.
//
// It always works on the leader, which is the recipe with the highest best case, or on the unseen
// recipes if one of those could be higher. No position can be proved until that bound is dealt
// with.

import ./budget { Budget }
import ./evidence { Evidence, Standing }
import ./outages { Outages }
import ./protocol { Lookup, Request, Scan }
import ./queue { Queue }
import ./reading { RecipeId }

pub type Planner {
  queue: Queue,
  budget: Budget,
  pub readonly outages: Outages,
  // How many positions are needed, counting from the very first.
  wanted: Int = 0,
  // How many recipes have left the queue with their position and total proved.
  settled: Int = 0,
  // The recipes that have left it since a silence first got in the way, and how many of those can
  // be shown.
  in_doubt: List<RecipeId> = [],
  guesses: Int = 0,
}

pub fn Planner.new(take budget: Budget, take outages: Outages) -> Planner {
  Planner { queue: Queue.new(), budget, outages }
}

// Each page gives the silent sources another chance, so what was in doubt is taken up again.
pub fn Planner.start_page(edit self, evidence: Evidence, wanted: Int) {
  @wanted = wanted
  @outages.start_page()
  for recipe in @in_doubt { @queue.restore(evidence, recipe) }
  @in_doubt.clear()
  @guesses = 0
}

// Call this when a scan reveals a score that wasn't known.
pub fn Planner.note_entry(edit self, evidence: Evidence, recipe: RecipeId) {
  @queue.update(evidence, recipe)
}

pub fn Planner.note_scan(edit self, evidence: Evidence, source: Size) {
  @budget.note_scan(source, evidence.readings[source].ceiling)
}

pub fn Planner.note_lookup(edit self, evidence: Evidence, lookup: Lookup) {
  @budget.note_lookup(lookup.source)
  @queue.update(evidence, lookup.recipe)
}

pub fn Planner.note_check(edit self, recipe: RecipeId, has_passed: Bool) {
  @budget.note_check(has_passed)
  @outages.note_verdict()
  if not has_passed { @queue.remove(recipe) }
}

pub fn Planner.note_silence(edit self, request: Request) { @outages.note_silence(request) }

// Returns none when there's nothing more to ask for this page.
pub fn Planner.next_request(edit self, evidence: Evidence) -> Request? {
  claim terminates
  claim if result is some(request) { @may_ask(evidence, request) }

  while @needs_more() {
    decreases evidence.seen.entry_list().count(entry => not @queue.removed.has(entry.key))

    leader = @queue.leader(evidence) else return @ask_about_unseen(evidence)
    if not evidence.outranks_unseen(leader) and @ask_about_unseen(evidence) is some(request) {
      return request
    }

    if @ask_about(evidence, leader.recipe) is some(request) { return request }
    if evidence.seen[leader.recipe] == :unchecked and @outages.is_checker_down() { return none }
    @retire(evidence, leader)
  }

  none
}

// After a guess, one more recipe is needed, since lowering its bound may yet prove that guess.
fn Planner.needs_more(self) -> Bool {
  if @in_doubt.is_empty() { @settled < @wanted } else { @settled + @guesses <= @wanted }
}

// Takes the leader out of the queue, once there's nothing left to ask about it.
fn Planner.retire(edit self, evidence: Evidence, leader: Standing) {
  @queue.remove(leader.recipe)
  has_passed = evidence.seen[leader.recipe] == :passed
  is_exact = evidence.worst_case(leader.recipe) == leader
  if @in_doubt.is_empty() and has_passed and is_exact and evidence.outranks_unseen(leader) {
    @settled += 1
  } else {
    @in_doubt.push(leader.recipe)
    if has_passed { @guesses += 1 }
  }
}

fn Planner.ask_about_unseen(self, evidence: Evidence) -> Request? {
  claim if result is some(request) { @may_ask(evidence, request) }

  // A ranking with no headroom can't lower the threshold. It only matters once totals of 0 are
  // reached, when it may still list a recipe that no other does.
  is_at_zero = evidence.threshold() == 0
  useful = sources_of(evidence).filter(source => {
    @outages.can_scan(source)
      and not evidence.readings[source].is_finished
      and (is_at_zero or evidence.headroom(source) > 0)
  })

  source = try useful.min_by(source => @budget.scan_cost_per_point(evidence, source))
  scan(evidence, source)
}

fn Planner.ask_about(self, evidence: Evidence, recipe: RecipeId) -> Request? {
  claim if result is some(request) { @may_ask(evidence, request) }

  needs_check = evidence.seen[recipe] == :unchecked and @outages.can_check(recipe)
  gaps = sources_of(evidence).filter(source => {
    is_gap(evidence, source, recipe) and (@outages.can_scan(source) or @outages.can_look_up(source))
  })

  source = gaps.min_by(gap => @budget.lookup_cost_per_point(evidence, gap)) else {
    return if needs_check { :check(recipe) } else { none }
  }

  if needs_check and @budget.prefers_check(source) { return :check(recipe) }
  if not @outages.can_look_up(source) { return scan(evidence, source) }
  if @outages.can_scan(source) and @budget.prefers_scan(source) { return scan(evidence, source) }
  :look_up(Lookup { source, recipe })
}

// Whether this source's score for the recipe is unknown, and could change its total.
fn is_gap(evidence: Evidence, source: Size, recipe: RecipeId) -> Bool {
  evidence.headroom(source) > 0 and not evidence.readings[source].knows(recipe)
}

// A request has to be for something new, and a scan has to start just where its ranking was left.
pub spec fn Planner.may_ask(self, evidence: Evidence, request: Request) -> Bool {
  not evidence.answers(request) and not @outages.has_missed(request) and match request {
    :scan(Scan { source, offset }) => evidence.readings.get(source)?.depth == offset
    :look_up(Lookup { source, recipe }) =>
      source < evidence.readings.size and evidence.seen.has(recipe)
    :check(recipe) => evidence.seen.has(recipe)
  }
}

fn scan(evidence: Evidence, source: Size) -> Request {
  :scan(Scan { source, offset: evidence.readings[source].depth })
}

fn sources_of(evidence: Evidence) -> List<Size> {
  List.filled_by(evidence.readings.size, source => source)
}
