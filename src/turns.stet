// Keeps what's still unanswered in line, so that what has waited longest can be retried first.

import ./protocol { Question, Reply, Request }
import ./reading { RecipeId }

// The number of the latest page to miss something.
pub type Turn = Int

// A retry only asks for what has been missed before.
pub type CallKind = new | retry

pub type Status =
  | new
  // An earlier page missed it, and this page has yet to go back for its turn.
  | waiting(Turn)
  | due

pub type Turns {
  page_number: Turn = 0,
  // All of a source's scans share a turn, and so do its lookups.
  scans: Map<Size, Turn> = Map(),
  lookups: Map<Size, Turn> = Map(),
  checks: Map<RecipeId, Turn> = Map(),
  // This page has gone back for the turns up to this one.
  reached: Turn = 0,
}

pub fn Turns.new() -> Turns { Turns {} }

pub fn Turns.start_page(edit self) {
  @page_number += 1
  @reached = 0
}

pub fn Turns.note_miss(edit self, request: Request) {
  match request {
    :scan(scan) => @scans[scan.source] = @page_number
    :look_up(group) => @lookups[group.source] = @page_number
    :check(recipes) => for recipe in recipes { @checks[recipe] = @page_number }
  }
}

pub fn Turns.note_answer(edit self, request: Request, reply: Reply) {
  match request {
    :scan(scan) => @scans.swap_remove(scan.source)
    :look_up(group) => @lookups.swap_remove(group.source)
    :check(recipes) => for at, recipe in recipes {
      is_given = reply is :verdicts(verdicts) and verdicts[at] is not none
      if is_given { @checks.swap_remove(recipe) } else { @checks[recipe] = @page_number }
    }
  }
}

pub fn Turns.is_empty(self) -> Bool {
  @scans.is_empty() and @lookups.is_empty() and @checks.is_empty()
}

pub fn Turns.kind_of(self, request: Request) -> CallKind {
  was_missed = match request {
    :scan(scan) => @scans.has(scan.source)
    :look_up(group) => @lookups.has(group.source)
    :check(recipes) => recipes.all(recipe => @checks.has(recipe))
  }

  if was_missed { :retry } else { :new }
}

pub fn Turns.status_of(self, question: Question) -> Status {
  found = match question {
    :scan(scan) => @scans.get(scan.source)
    :look_up(lookup) => @lookups.get(lookup.source)
    :check(recipe) => @checks.get(recipe)
  }

  turn = found else return :new
  if @is_waiting(turn) { :waiting(turn) } else { :due }
}

fn Turns.is_waiting(self, turn: Turn) -> Bool { @reached < turn < @page_number }

// The earliest of these turns that's still waiting.
pub fn Turns.first_waiting(self, turns: [Turn]) -> Turn? {
  claim if result is some(turn) { @is_waiting(turn) }

  turns.filter(turn => @is_waiting(turn)).min()
}

pub fn Turns.of_sources(self) -> List<Turn> { @scans.values() + @lookups.values() }

pub fn Turns.go_back_for(edit self, turn: Turn) { @reached = turn }

pub fn Turns.go_back_for_all(edit self) { @reached = @page_number }

pub fn Turns.has_gone_back_for_any(self) -> Bool { @reached > 0 }

pub fn Turns.has_gone_back_for_all(self) -> Bool { @reached >= @page_number }

pub spec fn Turns.count_left(self) -> Int { @page_number - @reached }

pub spec fn Turns.has_scans_waiting(self, source: Size) -> Bool {
  @scans.get(source) is some(turn) and @reached < turn < @page_number
}
