// Remembers what has gone unanswered during one page, so that the search works around it.

import ./protocol { Request }
import ./reading { RecipeId }

// How many dietary checks in a row may go unanswered before a page stops asking. One miss may be
// about a single recipe, but without a limit a dead checker would be asked about every one.
pub type Patience = u32 where it >= 1

pub type Outages {
  patience: Patience,
  scans: Set<Size> = Set(),
  lookups: Set<Size> = Set(),
  checks: Set<RecipeId> = Set(),
  checks_missed_in_a_row: Int = 0,
}

pub fn Outages.new(patience: Patience) -> Outages { Outages { patience } }

pub fn Outages.clear(edit self) { self = Outages.new(@patience) }

pub fn Outages.note_silence(edit self, request: Request) {
  match request {
    :scan(scan) => @scans.add(scan.source)
    :look_up(lookup) => @lookups.add(lookup.source)
    :check(recipe) => {
      @checks.add(recipe)
      @checks_missed_in_a_row += 1
    }
  }
}

pub fn Outages.note_verdict(edit self) { @checks_missed_in_a_row = 0 }

pub fn Outages.can_scan(self, source: Size) -> Bool { not @scans.has(source) }

pub fn Outages.can_look_up(self, source: Size) -> Bool { not @lookups.has(source) }

pub fn Outages.can_check(self, recipe: RecipeId) -> Bool {
  not @is_checker_down() and not @checks.has(recipe)
}

pub fn Outages.is_checker_down(self) -> Bool { @checks_missed_in_a_row >= @patience }
