// Remembers what was asked by the lookups and checks that got no answer at all. One bad row may
// have broken such a call, so its questions never share a call again.

import ./protocol { GroupLookup, Lookup, Question, Request }

pub type Suspects { questions: Set<Question> = Set() }

pub fn Suspects.new() -> Suspects { Suspects {} }

pub fn Suspects.note_miss(edit self, request: Request) {
  match request {
    :scan(_) => {}
    :look_up(GroupLookup { source, recipes }) => for recipe in recipes {
      @questions.add(:look_up(Lookup { source, recipe }))
    }
    :check(recipes) => for recipe in recipes { @questions.add(:check(recipe)) }
  }
}

pub fn Suspects.has(self, question: Question) -> Bool { @questions.has(question) }
