# Notes

## Open questions
- **Which of two tied recipes comes first?** SPEC.md doesn't say. The one with the smaller id does.
- **What does a recipe score in a ranking that leaves it out?** Zero. "Every recipe" means every
  recipe that at least one ranking lists, even a ranking whose weight is zero.
- **Is an answer complete if a dietary check went unanswered?** Not if that recipe might belong on
  the page or before it. It's hidden, and the positions that it might have shifted aren't certain.

## Rules that must always hold
1. A complete page is just what I'd get by scoring every recipe: the same recipes, totals and order,
   ties included.
2. I'm never shown a recipe whose dietary check failed or went unanswered.
3. A position that's marked certain is right, whatever the silent sources would have said.
4. While the sources answer, every page is complete, and paging neither skips nor repeats a recipe.
5. No source is asked for something that it has already told this search, and reading stops once the
   page is settled.
