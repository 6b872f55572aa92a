// Remembers what has gone unanswered lately, so that the search works around it.

import ./protocol { Request }
import ./reading { RecipeId }

// How many dietary checks in a row may go unanswered before a page stops asking. One miss may be
// about a single recipe, but without a limit a dead checker would be asked about every one.
pub type Patience = u32 where it >= 1

pub type Outages {
  patience: Patience,
  scans: Set<Size> = Set(),
  lookups: Set<Size> = Set(),
  checks: Set<RecipeId> = Set(),
  // Checks that an earlier page missed too are counted apart. They're retried one after another, so
  // a few recipes that never get an answer would otherwise look like a dead checker on every page.
  earlier_checks: Set<RecipeId> = Set(),
  first_misses_in_a_row: Int = 0,
  repeat_misses_in_a_row: Int = 0,
}
  claim if @checks.is_empty() { @first_misses_in_a_row == 0 and @repeat_misses_in_a_row == 0 }

pub fn Outages.new(patience: Patience) -> Outages { Outages { patience } }

pub fn Outages.start_page(edit self) {
  self = Outages { patience: @patience, earlier_checks: @earlier_checks.union(@checks) }
}

pub fn Outages.note_silence(edit self, request: Request) {
  match request {
    :scan(scan) => @scans.add(scan.source)
    :look_up(lookup) => @lookups.add(lookup.source)
    :check(recipe) => {
      @checks.add(recipe)
      if @earlier_checks.has(recipe) {
        @repeat_misses_in_a_row += 1
      } else {
        @first_misses_in_a_row += 1
      }
    }
  }
}

pub fn Outages.note_verdict(edit self) {
  @first_misses_in_a_row = 0
  @repeat_misses_in_a_row = 0
}

pub fn Outages.can_scan(self, source: Size) -> Bool { not @scans.has(source) }

pub fn Outages.can_look_up(self, source: Size) -> Bool { not @lookups.has(source) }

pub fn Outages.can_check(self, recipe: RecipeId) -> Bool {
  if @is_checker_down() or @checks.has(recipe) { return false }
  not @earlier_checks.has(recipe) or @repeat_misses_in_a_row < @patience
}

pub fn Outages.is_checker_down(self) -> Bool { @first_misses_in_a_row >= @patience }

// Whether this page has had no answer to this check, or to a call of this kind to this source.
pub spec fn Outages.has_missed(self, request: Request) -> Bool {
  match request {
    :scan(scan) => @scans.has(scan.source)
    :look_up(lookup) => @lookups.has(lookup.source)
    :check(recipe) => @checks.has(recipe)
  }
}

pub spec fn Outages.is_clear(self) -> Bool {
  @scans.is_empty() and @lookups.is_empty() and @checks.is_empty()
}
