// Remembers what has gone unanswered on this page, so that the search works around it.

import ./protocol { Lookup, Question, Request, Scan }
import ./reading { RecipeId }
import ./retries { Retries }

// How many dietary checks in a row may go unanswered before a page stops asking. One miss may be
// about a single recipe, but without a limit a dead checker would be asked about every one.
pub type Patience = u32 where it >= 1

pub type Outages {
  patience: Patience,
  scans: Set<Size> = Set(),
  lookups: Set<Size> = Set(),
  // The scores that were left out of calls which gave others, so their sources are still up.
  left_out: Set<Lookup> = Set(),
  checks: Set<RecipeId> = Set(),
  first_misses_in_a_row: Int = 0,
  // Checks that an earlier page missed too are counted apart. They're retried one after another, so
  // a few recipes that never get an answer would otherwise look like a dead checker on every page.
  repeat_misses_in_a_row: Int = 0,
}
  claim if @checks.is_empty() { @first_misses_in_a_row == 0 and @repeat_misses_in_a_row == 0 }

pub fn Outages.new(patience: Patience) -> Outages { Outages { patience } }

pub fn Outages.start_page(edit self) { self = Outages.new(@patience) }

pub fn Outages.note_silence(edit self, request: Request, is_retry: Bool) {
  proved require if request is :check(recipes) { recipes.size > 0 }

  match request {
    :scan(scan) => @scans.add(scan.source)
    :look_up(group) => @lookups.add(group.source)
    :check(recipes) => {
      @checks.extend(recipes)
      if is_retry { @repeat_misses_in_a_row += 1 } else { @first_misses_in_a_row += 1 }
    }
  }
}

pub fn Outages.note_missing_score(edit self, lookup: Lookup) { @left_out.add(lookup) }

pub fn Outages.note_missing_verdict(edit self, recipe: RecipeId) { @checks.add(recipe) }

pub fn Outages.note_verdict(edit self) {
  @first_misses_in_a_row = 0
  @repeat_misses_in_a_row = 0
}

pub fn Outages.can_scan(self, retries: Retries, source: Size) -> Bool {
  not @scans.has(source) and not retries.puts_off(:scan(Scan { source, offset: 0 }))
}

pub fn Outages.can_look_up(self, retries: Retries, source: Size, recipe: RecipeId) -> Bool {
  not @lookups.has(source)
    and not @left_out.has(Lookup { source, recipe })
    and not retries.puts_off(:look_up(Lookup { source, recipe }))
}

pub fn Outages.can_check(self, retries: Retries, recipe: RecipeId) -> Bool {
  if @checks.has(recipe) or retries.puts_off(:check(recipe)) { return false }
  match retries.turns.status_of(:check(recipe)) {
    :new => not @is_checker_down()
    // The last retry is kept for a check whose turn has come.
    :waiting(_) => not @is_checker_down() and @repeat_misses_in_a_row < @retry_patience() - 1
    :due => @can_retry_checks()
  }
}

pub fn Outages.can_retry_checks(self) -> Bool { @repeat_misses_in_a_row < @retry_patience() }

// There's always one retry besides the last, so that a checker that has recovered is noticed at
// once.
fn Outages.retry_patience(self) -> Patience { max(@patience, 2) }

pub fn Outages.is_checker_down(self) -> Bool { @first_misses_in_a_row >= @patience }

// Whether this page has had no answer to this question, or to a whole scan or lookup like it.
pub spec fn Outages.has_missed(self, question: Question) -> Bool {
  match question {
    :scan(scan) => @scans.has(scan.source)
    :look_up(lookup) => @lookups.has(lookup.source) or @left_out.has(lookup)
    :check(recipe) => @checks.has(recipe)
  }
}

pub spec fn Outages.is_clear(self) -> Bool {
  @scans.is_empty() and @lookups.is_empty() and @left_out.is_empty() and @checks.is_empty()
}
