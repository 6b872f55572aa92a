// Shares a page's time between retries and new calls, so that hung calls of one kind can't shut out
// the other.

import random
import ./protocol { Elapsed }
import ./turns { CallKind }

pub type TimeShare {
  // Sharing starts on the page after one that ran out of time, and lasts until a page starts with
  // nothing to retry.
  pub readonly is_on: Bool = false,
  // Whether this page has had a call cut short.
  pub readonly was_interrupted: Bool = false,
  // How long this page has taken, and how much of that went on misses.
  spent: Elapsed = 0,
  lost: Elapsed = 0,
  // How long new calls go first, to make up for misses. It's limited because working around a
  // source can take far longer than finding that it has recovered.
  owed: Elapsed = 0,
  coin: random.Rng = random.new(0),
}

pub fn TimeShare.new() -> TimeShare { TimeShare {} }

// `was_unfinished` says that the previous page had more to ask.
pub fn TimeShare.start_page(edit self, was_unfinished: Bool, has_retries: Bool) {
  @is_on = has_retries and (@is_on or @was_interrupted or was_unfinished)
  @was_interrupted = false
  @spent = 0
  @lost = 0
}

// Returns whether the call counts as a miss. One that had too little time doesn't. But one that had
// most of the page's time may be hung, so it can't always be excused. A coin decides, since a
// pattern could fall in step with the reader's.
pub fn TimeShare.note_interruption(edit self, took: Elapsed) -> Bool {
  @was_interrupted = true
  took > @spent and not @coin.chance(0.5)
}

pub fn TimeShare.note_miss(edit self, kind: CallKind, took: Elapsed) {
  @spent += took
  @lost += took
  match kind {
    // New calls use up their share even if they hang, or they could shut out the retries.
    :new if @is_on => @pay_back(took)
    :new | :retry => @owed = max(@owed, @lost)
  }
}

pub fn TimeShare.note_answer(edit self, kind: CallKind, took: Elapsed) {
  @spent += took
  match kind {
    :new => @pay_back(took)
    // Whatever else was missed may have recovered too.
    :retry => @owed = 0
  }
}

fn TimeShare.pay_back(edit self, took: Elapsed) { @owed = max(@owed - took, 0) }

pub fn TimeShare.puts_retries_first(self) -> Bool { @is_on and @owed == 0 }
