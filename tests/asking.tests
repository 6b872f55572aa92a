// One asking of a page, with all that might go wrong during it.

import ../src/protocol { Reply, Request }
import ../toprank { Search }
import ./site { Fault, Few, Site }

pub data Asking {
  offset: Few,
  size: Few,
  faults: List<Fault>,
  healthy_calls: Few,
  // These are for the first calls, in order. The rest are answered at once.
  fates: List<Fate>,
  max_calls: u8?,
}

pub type Outcome = answered | silent | interrupted

// The bits of `gaps` say which of a call's recipes are left out of its answer.
pub data Fate { outcome: Outcome = :answered, gaps: u8 = 0, took: Few = 0 }

// A test chooses which parts of a drawn asking apply, since with all at once a page gets nowhere.
pub type Trouble =
  // Its faults take the place of the site's, beginning after its healthy calls.
  | outage
  // Calls have the gaps, the silences or the interruptions of their fates.
  | gaps
  | silences
  | interruptions
  // The caller stops after `max_calls`.
  | giving_up

// `was_settled` says that the page was already settled when this was asked.
pub data Call { request: Request, reply: Reply, was_settled: Bool }

// Returns the calls that were made, and leaves the page for the test to read.
pub fn Asking.run(self, edit site: Site, edit search: Search, troubles: [Trouble]) -> List<Call> {
  var calls = List<Call>()
  search.start_page(@offset, @size)
  loop {
    if troubles.has(:giving_up) and @max_calls is some(most) and calls.size == most { return calls }
    request = search.next_request() else return calls
    if calls.last()?.reply == :interrupted { return calls }

    if troubles.has(:outage) {
      site.faults = if calls.size < @healthy_calls { [] } else { @faults }
    }

    fate = @fates.get(calls.size) else Fate {}
    reply = fate.spoil(site.answer(request), troubles)
    calls.push(Call { request, reply, was_settled: knows_the_first(search, @offset + @size) })
    search.reply(reply, fate.took)
  }
}

fn Fate.spoil(self, take reply: Reply, troubles: [Trouble]) -> Reply {
  match (@outcome, reply) {
    (:silent, _) if troubles.has(:silences) => :silence
    (:interrupted, _) if troubles.has(:interruptions) => :interrupted
    (_, :scores(scores)) if troubles.has(:gaps) => :scores(with_gaps(scores, @gaps))
    (_, :verdicts(verdicts)) if troubles.has(:gaps) => :verdicts(with_gaps(verdicts, @gaps))
    else => reply
  }
}

fn with_gaps<T: Copy + Owned>(answers: [T?], gaps: u8) -> List<T?> {
  List.filled_by(answers.size, at => if ((gaps >> (at % 8)) & 1) == 1 { none } else { answers[at] })
}

fn knows_the_first(search: Search, count: Int) -> Bool {
  var probe = copy search
  probe.start_page(0, count)
  probe.page().is_complete
}
