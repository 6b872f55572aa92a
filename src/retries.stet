// Decides what a page may ask after calls have been missed, and when each retry is made.
//
// A page makes its retries as it comes to them, unless its patience is running out or it's sharing
// its time. It then passes over them at first, and goes back for those that it needed, starting
// with the ones that have waited longest. So calls that never get an answer can't shut out others.

import ./outages { Outages }
import ./protocol { Elapsed, Question, Reply, Request }
import ./reading { RecipeId }
import ./suspects { Suspects }
import ./time_share { TimeShare }
import ./turns { Turn, Turns }

pub type Retries {
  turns: Turns = Turns.new(),
  suspects: Suspects = Suspects.new(),
  time_share: TimeShare = TimeShare.new(),
  // The first turn among the checks that this page has passed over, since it last went back.
  passed_over: Turn? = none,
}

pub fn Retries.new() -> Retries { Retries {} }

pub fn Retries.start_page(edit self, was_unfinished: Bool) {
  @time_share.start_page(was_unfinished, has_retries: not @turns.is_empty())
  @turns.start_page()
  @passed_over = none
}

// A call that got no answer is always an outage of its own page. If it was interrupted, later pages
// may make it as if it hadn't been made.
pub fn Retries.note_miss(
  edit self,
  edit outages: Outages,
  request: Request,
  was_interrupted: Bool,
  took: Elapsed,
) {
  proved require if request is :check(recipes) { recipes.size > 0 }

  kind = @turns.kind_of(request)
  outages.note_miss(request, kind)
  if was_interrupted and not @time_share.note_interruption(took) { return }
  @time_share.note_miss(kind, took)
  @turns.note_miss(request)
  @suspects.note_miss(request)
}

pub fn Retries.note_answer(edit self, request: Request, reply: Reply, took: Elapsed) {
  claim every source: Size {
    if (old self).puts_off_scans(source) {
      @puts_off_scans(source) or (request is :scan(scan) and scan.source == source)
    }
  }

  kind = @turns.kind_of(request)
  @time_share.note_answer(kind, took)
  @turns.note_answer(request, reply)
}

pub fn Retries.can_share_call(self, question: Question) -> Bool { not @suspects.has(question) }

// Whether the question may be asked now, on a page that has had these outages.
pub fn Retries.allows(self, outages: Outages, question: Question) -> Bool {
  if outages.rules_out(question) { return false }
  match (question, @turns.status_of(question)) {
    (_, :waiting(_)) if @time_share.is_on => false
    (:scan(_) | :look_up(_), _) => true
    (:check(_), :new) => not outages.is_checker_down()
    // The last retry is kept for a check whose turn has come.
    (:check(_), :waiting(_)) => not outages.is_checker_down() and outages.retries_left() > 1
    (:check(_), :due) => outages.retries_left() > 0
  }
}

// Call this when the page needs a check that isn't allowed. It returns whether to go on past that
// recipe. Once the checker is down, that's only worth doing on the way back to a retry.
pub fn Retries.pass_over(edit self, outages: Outages, recipe: RecipeId) -> Bool {
  status = @turns.status_of(:check(recipe))
  if status is :waiting(turn) { @passed_over = min(@passed_over else turn, turn) }
  not outages.is_checker_down() or (status is not :new and @turns.has_gone_back_for_any())
}

// Goes back for the next turn, if that should come before asking `next`, or before ending the page
// if there's no `next`. Returns whether it did.
pub fn Retries.go_back_before(edit self, outages: Outages, next: Question?) -> Bool {
  if next is some(question) {
    if not @time_share.puts_retries_first() or @turns.status_of(question) is not :new {
      return false
    }
  }

  var turns: List<Turn> = if @time_share.is_on { @turns.of_sources() } else { [] }
  if @passed_over is some(turn) and outages.retries_left() > 0 { turns.push(turn) }
  match @turns.first_waiting(turns) {
    some(turn) => @turns.go_back_for(turn)
    // A page ends with nothing put off, so it's complete if all of its calls were answered.
    none if next is none and @time_share.is_on and not @turns.has_gone_back_for_all() =>
      @turns.go_back_for_all()
    none => return false
  }

  @passed_over = none
  true
}

pub spec fn Retries.turns_left(self) -> Int { @turns.count_left() }

pub spec fn Retries.may_share_time(self) -> Bool {
  @time_share.is_on or @time_share.was_interrupted
}

// Whether no retry is being kept waiting for the sake of the page's time.
pub spec fn Retries.puts_nothing_off(self) -> Bool { not @time_share.is_on or @turns_left() <= 0 }

pub spec fn Retries.puts_off_scans(self, source: Size) -> Bool {
  @time_share.is_on and @turns.has_scans_waiting(source)
}
