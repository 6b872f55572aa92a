// Remembers what earlier pages missed, and gives each retry its turn.
//
// A page makes its retries as it comes to them, unless its patience is running out or it's sharing
// its time. It then passes over them at first, and goes back for those that it needed, starting
// with the ones that have waited longest. So calls that never get an answer can't shut out others.

import ./protocol { Elapsed, Question, Reply, Request }
import ./suspects { Suspects }
import ./time_share { TimeShare }
import ./turns { Turn, Turns }

pub type Retries {
  pub readonly turns: Turns = Turns.new(),
  pub readonly suspects: Suspects = Suspects.new(),
  pub readonly time_share: TimeShare = TimeShare.new(),
}

pub fn Retries.new() -> Retries { Retries {} }

pub fn Retries.start_page(edit self, was_unfinished: Bool) {
  @time_share.start_page(was_unfinished, has_retries: not @turns.is_empty())
  @turns.start_page()
}

pub fn Retries.note_reply(edit self, request: Request, reply: Reply, took: Elapsed) {
  if reply is :interrupted and not @time_share.note_interruption(took) { return }
  kind = @turns.kind_of(request)
  if reply.is_blank() {
    @time_share.note_miss(kind, took)
    @turns.note_miss(request)
    @suspects.note_miss(request)
  } else {
    @time_share.note_answer(kind, took)
    @turns.note_answer(request, reply)
  }
}

pub fn Retries.puts_off(self, question: Question) -> Bool {
  @time_share.is_on and @turns.status_of(question) is :waiting(_)
}

// Whether `puts_off` could be true of any question.
pub fn Retries.may_put_off(self) -> Bool {
  @time_share.is_on and not @turns.has_gone_back_for_all()
}

// Goes back for the next turn, if that should come before asking `next` or ending the page, and
// returns whether it did. `check_turn` is the first among the checks that may still be retried.
pub fn Retries.go_back_before(edit self, next: Question?, check_turn: Turn?) -> Bool {
  if next is some(question) {
    if not @time_share.puts_retries_first() or @turns.status_of(question) is not :new {
      return false
    }
  }

  var turns: List<Turn> = if @time_share.is_on { @turns.of_sources() } else { [] }
  if check_turn is some(turn) { turns.push(turn) }
  match @turns.first_waiting(turns) {
    some(turn) => @turns.go_back_for(turn)
    // A page ends with nothing put off, so it's complete if all of its calls were answered.
    none if next is none and @may_put_off() => @turns.go_back_for_all()
    none => return false
  }

  true
}
