// Remembers what earlier pages missed, and gives each retry its turn.
//
// A page makes its retries as it comes to them, unless its patience is running out or it's hurried.
// It then passes over them at first, and goes back for those that it needed, starting with the ones
// that have waited longest. So calls that never get an answer can't shut out the others.

import random
import ./protocol { Elapsed, GroupLookup, Lookup, Question, Reply, Request }
import ./reading { RecipeId }

pub type Retries {
  page_number: Int = 0,
  // What's still unanswered has a turn, which is the number of the latest page to miss it.
  scans: Map<Size, Int> = Map(),
  lookups: Map<Size, Int> = Map(),
  checks: Map<RecipeId, Int> = Map(),
  // This page has gone back for the turns up to this one.
  due: Int = 0,
  // What was asked by the lookups and checks that got no answer at all. One bad row may have broken
  // such a call, so these never share a call again.
  suspects: Set<Question> = Set(),
  // Once a page has run out of time, the later ones are hurried, until nothing is left to retry.
  was_interrupted: Bool = false,
  is_hurried: Bool = false,
  // How long this page has taken, and how much of that went on misses.
  time_spent: Elapsed = 0,
  time_lost: Elapsed = 0,
  // How long new calls go first on a hurried page, to make up for misses. It's limited because
  // working around a source can take far longer than finding that it has recovered.
  time_owed: Elapsed = 0,
  coin: random.Rng = random.new(0),
}

pub fn Retries.new() -> Retries { Retries {} }

// `was_unfinished` says that the previous page had more to ask.
pub fn Retries.start_page(edit self, was_unfinished: Bool) {
  has_misses = not (@scans.is_empty() and @lookups.is_empty() and @checks.is_empty())
  @is_hurried = has_misses and (@is_hurried or @was_interrupted or was_unfinished)
  @was_interrupted = false
  @page_number += 1
  @due = 0
  @time_spent = 0
  @time_lost = 0
}

pub fn Retries.note_reply(edit self, request: Request, reply: Reply, took: Elapsed) {
  // A call that had too little time keeps its turn. But one that had most of the page's time may be
  // hung, so it can't always. A coin decides, since a pattern could fall in step with the reader's.
  if reply is :interrupted {
    @was_interrupted = true
    if took <= @time_spent or @coin.chance(0.5) { return }
  }

  @note_time(took, @is_retry(request), reply.is_blank())
  if reply.is_blank() { @note_silence(request) } else { @note_answer(request, reply) }
}

fn Retries.note_time(edit self, took: Elapsed, is_retry: Bool, is_miss: Bool) {
  @time_spent += took
  if is_miss { @time_lost += took }
  @time_owed = match (is_retry, is_miss, @is_hurried) {
    // Whatever else was missed may have recovered too.
    (true, false, _) => 0
    (true, true, _) | (false, true, false) => max(@time_owed, @time_lost)
    // New calls use up their share even if they hang, or they could shut out the retries.
    (false, false, _) | (false, true, true) => max(@time_owed - took, 0)
  }
}

fn Retries.note_silence(edit self, request: Request) {
  match request {
    :scan(scan) => @scans[scan.source] = @page_number
    :look_up(GroupLookup { source, recipes }) => {
      @lookups[source] = @page_number
      for recipe in recipes { @suspects.add(:look_up(Lookup { source, recipe })) }
    }
    :check(recipes) => for recipe in recipes {
      @checks[recipe] = @page_number
      @suspects.add(:check(recipe))
    }
  }
}

fn Retries.note_answer(edit self, request: Request, reply: Reply) {
  match request {
    :scan(scan) => @scans.swap_remove(scan.source)
    :look_up(group) => @lookups.swap_remove(group.source)
    :check(recipes) => for at, recipe in recipes {
      is_given = reply is :verdicts(verdicts) and verdicts[at] is not none
      if is_given { @checks.swap_remove(recipe) } else { @checks[recipe] = @page_number }
    }
  }
}

pub fn Retries.can_share_call(self, question: Question) -> Bool { not @suspects.has(question) }

// Whether the request only asks for what has been missed before.
pub fn Retries.is_retry(self, request: Request) -> Bool {
  match request {
    :scan(scan) => @scans.has(scan.source)
    :look_up(group) => @lookups.has(group.source)
    :check(recipes) => recipes.all(recipe => @checks.has(recipe))
  }
}

pub fn Retries.turn_of(self, question: Question) -> Int? {
  match question {
    :scan(scan) => @scans.get(scan.source)
    :look_up(lookup) => @lookups.get(lookup.source)
    :check(recipe) => @checks.get(recipe)
  }
}

// Whether an earlier page missed a call with this turn, and this page has yet to go back for it.
pub fn Retries.is_waiting(self, turn: Int) -> Bool { @due < turn < @page_number }

// Whether the page is hurried, and has yet to go back for all that it may have put off.
pub fn Retries.is_putting_off(self) -> Bool { @is_hurried and @due < @page_number }

pub fn Retries.puts_off_scans(self, source: Size) -> Bool {
  @is_hurried and @scans.get(source) is some(turn) and @is_waiting(turn)
}

pub fn Retries.puts_off_lookups(self, source: Size) -> Bool {
  @is_hurried and @lookups.get(source) is some(turn) and @is_waiting(turn)
}

// Returns the turn that the page should go back for before it asks `next`, or before it ends.
// `check_turn` is the first turn among the checks that it has passed over and may still retry.
pub fn Retries.next_turn(self, next: Question?, check_turn: Int?) -> Int? {
  claim if result is some(turn) { @due < turn <= @page_number }
  claim if next is none and @is_putting_off() { result is not none }

  if next is some(question) {
    if not @is_putting_off() or @time_owed > 0 or @turn_of(question) is not none { return none }
  }

  var turns: List<Int> = if @is_hurried { @scans.values() + @lookups.values() } else { [] }
  if check_turn is some(turn) { turns.push(turn) }
  first = turns.filter(turn => @is_waiting(turn)).min()

  // A hurried page ends with nothing put off, so it's complete if all of its calls were answered.
  if next is none and @is_putting_off() { first else @page_number } else { first }
}

pub fn Retries.go_back_for(edit self, turn: Int) { @due = turn }

pub fn Retries.is_going_back(self) -> Bool { @due > 0 }

pub spec fn Retries.turns_left(self) -> Int { @page_number - @due }

pub spec fn Retries.has_run_out_of_time(self) -> Bool { @is_hurried or @was_interrupted }
