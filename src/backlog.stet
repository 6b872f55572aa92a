// Fills a group call with the recipes that are likeliest to need the same answer soon, which are
// those with the highest best cases.
//
// A guess will do, so a best case is only worked out when its recipe gains a score. It then goes in
// one heap, however many rankings there are. Each topic has a lane too, but a recipe only joins
// those once some call has found it on top and had no use for it.

import ./evidence { Evidence, Standing, outranks }
import ./protocol { Limit, Topic, is_group }
import ./reading { RecipeId }

// A ticket lapses when its recipe gets a new one, or is named in a call.
data Ticket { best: Standing, number: Int }

type Lane { limit: Limit, tickets: Heap<Ticket> = Heap() }

pub type Backlog {
  tickets: Heap<Ticket> = Heap(),
  lanes: Map<Topic, Lane>,
  is_used: Bool,
  // The number of each recipe's ticket, if it has one that hasn't lapsed.
  valid: Map<RecipeId, Int> = Map(),
  issued: Int = 0,
  // The recipes that filled the latest group, whether or not they got an answer.
  named: List<RecipeId> = [],
  // The recipes that lack an answer, but that this page wouldn't let a call name.
  refused: List<RecipeId> = [],
}

pub fn Backlog.new(lookup_limits: [Limit], check_limit: Limit) -> Backlog {
  var lanes = Map<Topic, Lane>()
  for source, limit in lookup_limits { lanes[:score_in(source)] = Lane { limit } }
  lanes[:verdict] = Lane { limit: check_limit }
  Backlog { lanes, is_used: lanes.any((_, lane) => lane.limit > 1) }
}

// Call this each time that a recipe gains a score.
pub fn Backlog.update(edit self, evidence: Evidence, recipe: RecipeId) {
  // Single calls have no room to fill, and no call names a recipe that's unsuitable.
  if not @is_used or evidence.seen[recipe] == :failed { return }
  @issued += 1
  @valid[recipe] = @issued
  @tickets.push(Ticket { best: evidence.best_case(recipe), number: @issued }, comes_first)
}

pub fn Backlog.take_up_refused(edit self, evidence: Evidence) {
  for recipe in replace(edit @refused, []) { @update(evidence, recipe) }
}

// The recipes that filled the previous group may lack other answers, so they need new tickets
// before the next is filled. Only those that got a score have one already.
pub fn Backlog.take_up_named(edit self, evidence: Evidence) {
  for recipe in replace(edit @named, []) {
    if not @valid.has(recipe) { @update(evidence, recipe) }
  }
}

pub fn Backlog.group_with(
  edit self,
  evidence: Evidence,
  topic: Topic,
  first: RecipeId,
  may_name: pure fn(RecipeId) -> Bool,
) -> List<RecipeId> {
  spec limit = (old @lanes)[topic].limit
  claim is_group(result) and result.size <= limit and result[0] == first
  claim every recipe in result {
    recipe == first
      or (lacks_answer(evidence, topic, recipe)
        and may_name(recipe)
        and not evidence.falls_short(recipe))
  }

  lane = @lanes.position(topic) else panic("each topic has a lane")
  room = @lanes.value_at(lane).limit
  var group: List<RecipeId> = [first]
  for _ in 0..@tickets.size + @lanes.value_at(lane).tickets.size {
    invariant every named in group {
      named == first
        or (lacks_answer(evidence, topic, named)
          and may_name(named)
          and not evidence.falls_short(named)
          and not @valid.has(named))
    }

    if group.size == room { break }
    is_shared = @is_shared_next(lane)
    edit tickets = if is_shared { @tickets } else { @lanes.value_at(lane).tickets }
    ticket = tickets.pop(comes_first) else break
    recipe = ticket.best.recipe
    if @valid.get(recipe) != ticket.number { continue }
    if evidence.best_case(recipe).total < evidence.minimum { continue }

    is_lacking = lacks_answer(evidence, topic, recipe)
    if is_lacking and recipe != first and may_name(recipe) {
      @valid.swap_remove(recipe)
      @named.push(recipe)
      group.push(recipe)
    } else {
      if is_lacking { @refused.push(recipe) }
      if is_shared { @pass_on(evidence, ticket, topic) }
    }
  }

  group
}

// Whether the shared heap has a better ticket on top than this lane.
fn Backlog.is_shared_next(self, lane: Size) -> Bool {
  own = @lanes.value_at(lane).tickets.peek() else return true
  @tickets.peek() is some(shared) and comes_first(shared, own)
}

// Gives the ticket to each lane that could use it, but for the one that has just passed it over.
fn Backlog.pass_on(edit self, evidence: Evidence, ticket: Ticket, from: Topic) {
  for topic, edit lane in @lanes {
    if lane.limit == 1 or topic == from { continue }
    if lacks_answer(evidence, topic, ticket.best.recipe) { lane.tickets.push(ticket, comes_first) }
  }
}

fn lacks_answer(evidence: Evidence, topic: Topic, recipe: RecipeId) -> Bool {
  match topic {
    :score_in(source) => not evidence.readings[source].knows(recipe)
    :verdict => evidence.seen[recipe] == :unchecked
  }
}

fn comes_first(a: Ticket, b: Ticket) -> Bool { outranks(a.best, b.best) }
