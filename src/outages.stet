// Remembers what has gone unanswered lately, so that the search works around it.

import ./protocol { GroupLookup, Lookup, Question, Request }
import ./reading { RecipeId }

// How many dietary checks in a row may go unanswered before a page stops asking. One miss may be
// about a single recipe, but without a limit a dead checker would be asked about every one.
pub type Patience = u32 where it >= 1

pub type Outages {
  patience: Patience,
  scans: Set<Size> = Set(),
  lookups: Set<Size> = Set(),
  // The scores that were left out of calls which gave others, so their sources are still up.
  left_out: Set<Lookup> = Set(),
  checks: Set<RecipeId> = Set(),
  // What was asked by any of this search's lookups and checks that got no answer at all. One bad
  // row may have broken such a call, so these never share a call again.
  suspects: Set<Question> = Set(),
  // Checks that an earlier page missed too are counted apart. They're retried one after another, so
  // a few recipes that never get an answer would otherwise look like a dead checker on every page.
  // Each has the number of the latest page that missed it.
  earlier_checks: Map<RecipeId, Int> = Map(),
  page_number: Int = 0,
  // Of the retries that the previous page passed over, the one that has waited longest. It gets the
  // last retry, or those same few recipes would use them all up on every page.
  overdue: RecipeId? = none,
  first_misses_in_a_row: Int = 0,
  repeat_misses_in_a_row: Int = 0,
}
  claim if @checks.is_empty() { @first_misses_in_a_row == 0 and @repeat_misses_in_a_row == 0 }

pub fn Outages.new(patience: Patience) -> Outages { Outages { patience } }

// `hidden` has the recipes that the previous page gave up on for want of a dietary check.
pub fn Outages.start_page(edit self, hidden: [RecipeId]) {
  for recipe in @checks { @earlier_checks[recipe] = @page_number }
  passed_over = hidden.filter(recipe => not @checks.has(recipe))
  self = Outages {
    patience: @patience,
    suspects: @suspects,
    earlier_checks: @earlier_checks,
    page_number: @page_number + 1,
    overdue: passed_over.min_by(recipe => @earlier_checks[recipe]),
  }
}

pub fn Outages.note_silence(edit self, request: Request) {
  proved require if request is :check(recipes) { recipes.size > 0 }

  match request {
    :scan(scan) => @scans.add(scan.source)
    :look_up(GroupLookup { source, recipes }) => {
      @lookups.add(source)
      for recipe in recipes { @suspects.add(:look_up(Lookup { source, recipe })) }
    }
    :check(recipes) => {
      @checks.extend(recipes)
      for recipe in recipes { @suspects.add(:check(recipe)) }
      if recipes.all(recipe => @earlier_checks.has(recipe)) {
        @repeat_misses_in_a_row += 1
      } else {
        @first_misses_in_a_row += 1
      }
    }
  }
}

pub fn Outages.note_missing_score(edit self, lookup: Lookup) { @left_out.add(lookup) }

pub fn Outages.note_missing_verdict(edit self, recipe: RecipeId) { @checks.add(recipe) }

pub fn Outages.note_verdict(edit self) {
  @first_misses_in_a_row = 0
  @repeat_misses_in_a_row = 0
}

pub fn Outages.can_scan(self, source: Size) -> Bool { not @scans.has(source) }

pub fn Outages.can_look_up(self, source: Size, recipe: RecipeId) -> Bool {
  not @lookups.has(source) and not @left_out.has(Lookup { source, recipe })
}

pub fn Outages.can_check(self, recipe: RecipeId) -> Bool {
  if @is_checker_down() or @checks.has(recipe) { return false }
  if not @earlier_checks.has(recipe) or recipe == @overdue { return true }

  // One retry is always allowed, so that a page is complete if the checker has recovered.
  retries = if @overdue is none { @patience } else { max(@patience - 1, 1) }
  @repeat_misses_in_a_row < retries
}

pub fn Outages.can_share_call(self, question: Question) -> Bool { not @suspects.has(question) }

pub fn Outages.is_checker_down(self) -> Bool { @first_misses_in_a_row >= @patience }

// Whether this page has had no answer to this question, or to a whole scan or lookup like it.
pub spec fn Outages.has_missed(self, question: Question) -> Bool {
  match question {
    :scan(scan) => @scans.has(scan.source)
    :look_up(lookup) => @lookups.has(lookup.source) or @left_out.has(lookup)
    :check(recipe) => @checks.has(recipe)
  }
}

pub spec fn Outages.is_clear(self) -> Bool {
  @scans.is_empty() and @lookups.is_empty() and @left_out.is_empty() and @checks.is_empty()
}
