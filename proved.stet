// The library's claims are about any catalog that fits some definitions. This shows on a small site
// that those can be met, and that they mean what they should, so that the claims aren't empty.

import ./src/catalog { Catalog }
import ./src/evidence { Criterion }
import ./src/reading { Entry }

pub proof fn a_small_site_has_its_answer() {
  spec criteria = [
    Criterion { weight: 2, max_score: 5, ties_by_id: true },
    Criterion { weight: 1, max_score: 9 },
  ]

  // Recipes 7 and 4 tie on 10, and recipe 1 would win but for the diet.
  spec rating = [
    Entry { recipe: 1, score: 5 },
    Entry { recipe: 7, score: 5 },
    Entry { recipe: 4, score: 1 },
  ]
  spec speed = [Entry { recipe: 4, score: 8 }, Entry { recipe: 1, score: 3 }]
  spec catalog = Catalog { criteria, rankings: [rating, speed], allowed: [4, 7] }

  claim catalog.is_described_by(criteria)
  claim catalog.total(1) == 13 and catalog.total(4) == 10 and catalog.total(7) == 10
  claim catalog.has_answer([4, 7])
    and not catalog.has_answer([7, 4])
    and not catalog.has_answer([4])
}
