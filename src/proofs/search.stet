// Why a page can't go on asking forever.

part of toprank

proof fn fewer_questions_are_left(before: Search, after: Search) {
  spec forgets_nothing = every other: Question {
    if before.was_told(other) or before.has_missed(other) {
      after.was_told(other) or after.has_missed(other)
    }
  }

  claim every catalog: Catalog {
    every asked: Question {
      if forgets_nothing
          and catalog.covers(asked)
          and not before.was_told(asked)
          and not before.has_missed(asked)
          and (after.was_told(asked) or after.has_missed(asked)) {
        after.questions_left(catalog) < before.questions_left(catalog)
      }
    }
  }
}
