// Remembers what earlier pages missed, and gives each retry its turn.
//
// A page that can't make all of its retries passes over them at first. It then goes back for those
// that it needed, starting with the ones that have waited longest. So a few calls that never get an
// answer can't take every page's retries.

import ./protocol { GroupLookup, Lookup, Question, Request }
import ./reading { RecipeId }

pub type Retries {
  page_number: Int = 0,
  // Each check that's still unanswered has a turn, which is the number of the latest page to miss
  // it.
  checks: Map<RecipeId, Int> = Map(),
  // This page has gone back for the turns up to this one.
  due: Int = 0,
  // What was asked by the lookups and checks that got no answer at all. One bad row may have broken
  // such a call, so these never share a call again.
  suspects: Set<Question> = Set(),
}

pub fn Retries.new() -> Retries { Retries {} }

pub fn Retries.start_page(edit self) {
  @page_number += 1
  @due = 0
}

pub fn Retries.note_silence(edit self, request: Request) {
  match request {
    :scan(_) => {}
    :look_up(GroupLookup { source, recipes }) => for recipe in recipes {
      @suspects.add(:look_up(Lookup { source, recipe }))
    }
    :check(recipes) => for recipe in recipes {
      @suspects.add(:check(recipe))
      @note_missing_verdict(recipe)
    }
  }
}

pub fn Retries.note_missing_verdict(edit self, recipe: RecipeId) { @checks[recipe] = @page_number }

pub fn Retries.note_verdict(edit self, recipe: RecipeId) { @checks.swap_remove(recipe) }

pub fn Retries.can_share_call(self, question: Question) -> Bool { not @suspects.has(question) }

// Whether the request only asks for what has been missed before.
pub fn Retries.is_retry(self, request: Request) -> Bool {
  request is :check(recipes) and recipes.all(recipe => @checks.has(recipe))
}

pub fn Retries.turn_of_check(self, recipe: RecipeId) -> Int? { @checks.get(recipe) }

// Whether an earlier page missed a call with this turn, and this page has yet to go back for it.
pub fn Retries.is_waiting(self, turn: Int) -> Bool { @due < turn < @page_number }

pub fn Retries.go_back_for(edit self, turn: Int) { @due = turn }

pub fn Retries.is_going_back(self) -> Bool { @due > 0 }

pub spec fn Retries.turns_left(self) -> Int { @page_number - @due }
