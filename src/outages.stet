// Remembers what has gone unanswered on this page, so that the search works around it.

import ./protocol { Lookup, Question, Request }
import ./reading { RecipeId }
import ./turns { CallKind }

// How many dietary checks in a row may go unanswered before a page stops asking. One miss may be
// about a single recipe, but without a limit a dead checker would be asked about every one.
pub type Patience = u32 where it >= 1

pub type Outages {
  patience: Patience,
  scans: Set<Size> = Set(),
  lookups: Set<Size> = Set(),
  // The scores that were left out of calls which gave others, so their sources are still up.
  left_out: Set<Lookup> = Set(),
  checks: Set<RecipeId> = Set(),
  first_misses_in_a_row: Int = 0,
  // Checks that an earlier page missed too are counted apart. They're retried one after another, so
  // a few recipes that never get an answer would otherwise look like a dead checker on every page.
  repeat_misses_in_a_row: Int = 0,
}
  claim if @checks.is_empty() { @first_misses_in_a_row == 0 and @repeat_misses_in_a_row == 0 }

pub fn Outages.new(patience: Patience) -> Outages { Outages { patience } }

pub fn Outages.start_page(edit self) { self = Outages.new(@patience) }

pub fn Outages.note_miss(edit self, request: Request, kind: CallKind) {
  proved require if request is :check(recipes) { recipes.size > 0 }

  match request {
    :scan(scan) => @scans.add(scan.source)
    :look_up(group) => @lookups.add(group.source)
    :check(recipes) => {
      @checks.extend(recipes)
      match kind {
        :new => @first_misses_in_a_row += 1
        :retry => @repeat_misses_in_a_row += 1
      }
    }
  }
}

pub fn Outages.note_missing_score(edit self, lookup: Lookup) { @left_out.add(lookup) }

pub fn Outages.note_missing_verdict(edit self, recipe: RecipeId) { @checks.add(recipe) }

pub fn Outages.note_verdict(edit self) {
  @first_misses_in_a_row = 0
  @repeat_misses_in_a_row = 0
}

// A page doesn't ask again for what it has missed.
pub fn Outages.rules_out(self, question: Question) -> Bool {
  match question {
    :scan(scan) => @scans.has(scan.source)
    :look_up(lookup) => @lookups.has(lookup.source) or @left_out.has(lookup)
    :check(recipe) => @checks.has(recipe)
  }
}

pub fn Outages.is_checker_down(self) -> Bool { @first_misses_in_a_row >= @patience }

// How many more retries of checks may go unanswered. There are at least two to begin with, since
// the last is kept back, and a checker that has recovered should be noticed at once.
pub fn Outages.retries_left(self) -> Int { max(@patience, 2) - @repeat_misses_in_a_row }

// Whether this page has had no answer to this question, or to a whole scan or lookup like it.
// The claims check `rules_out` against this, so neither may call the other.
pub spec fn Outages.has_missed(self, question: Question) -> Bool {
  match question {
    :scan(scan) => @scans.has(scan.source)
    :look_up(lookup) => @lookups.has(lookup.source) or @left_out.has(lookup)
    :check(recipe) => @checks.has(recipe)
  }
}

pub spec fn Outages.is_clear(self) -> Bool {
  @scans.is_empty() and @lookups.is_empty() and @left_out.is_empty() and @checks.is_empty()
}
