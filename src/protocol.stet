// What a search asks of its caller, and what the caller replies. Sources are numbered from 0.

import ./reading { Entry, RecipeId, Score }

// Asks for the entries of a ranking that follow its first `offset`. The source chooses how many.
pub data Scan { source: Size, offset: Size }

// Asks for one recipe's score, which is 0 if the ranking leaves it out.
pub data Lookup { source: Size, recipe: RecipeId }

// One thing that a search may need to know.
pub type Question = scan(Scan) | look_up(Lookup) | check(RecipeId)

// One call to a source.
pub type Request = Question

// `is_last` says that the ranking ends with these entries.
pub data Batch { entries: List<Entry>, is_last: Bool }

// Any request can be answered with `silence`, for a call that failed or took too long.
pub type Reply = batch(Batch) | score(Score) | verdict(Bool) | silence

// A batch that has nothing in it, though its ranking goes on, is no better than silence.
pub spec fn Reply.is_answer(self) -> Bool {
  match self {
    :batch(batch) => batch.is_last or batch.entries.size > 0
    :score(_) | :verdict(_) => true
    :silence => false
  }
}
