package toprank

import (
	"cmp"
	"context"
	"fmt"
	"slices"
	"strconv"
	"strings"
)

// A groupFunc is a GroupLookup or a GroupCheck.
type groupFunc[T any] = func(ctx context.Context, recipes []int64) (map[int64]T, error)

// An answer is what a call said of one of its recipes, if anything.
type answer[T any] struct {
	value T
	given bool
}

func limitOf[T any](group groupFunc[T], limit uint32) uint32 {
	if group == nil {
		return 1
	}
	return cmp.Or(limit, 100)
}

// gather makes one lookup or check, by its group form if it has one, and returns the answers in the
// order of the recipes. If it returns an error, that's the last try's, and some recipes are missing.
func gather[T any](
	ctx context.Context, s *Search, single func(context.Context, int64) (T, error), group groupFunc[T], recipes []int64,
) (answers []answer[T], missing []int64, err error) {
	if group == nil {
		value, err := firstAnswer(ctx, s, func(ctx context.Context) (T, error) { return single(ctx, recipes[0]) })
		if err != nil {
			missing = recipes
		}
		return []answer[T]{{value, err == nil}}, missing, err
	}

	answers, missing = make([]answer[T], len(recipes)), recipes
	err = s.retry(ctx, func() error {
		// The source gets a copy, since it might sort or overwrite it, even after its time is up.
		named := slices.Clone(missing)
		said, err := tryOnce(ctx, s, func(ctx context.Context) (map[int64]T, error) { return group(ctx, named) })
		if err != nil {
			return err
		}

		missing = nil
		for i, recipe := range recipes {
			if answers[i].given {
				continue // This try didn't name it.
			}
			if answers[i].value, answers[i].given = said[recipe]; !answers[i].given {
				missing = append(missing, recipe)
			}
		}
		if missing != nil {
			return errLeftOut
		}
		return nil
	})
	return answers, missing, err
}

func describeRecipes(recipes []int64) string {
	if len(recipes) == 1 {
		return fmt.Sprintf("recipe %d", recipes[0])
	}
	ids := make([]string, len(recipes))
	for i, recipe := range recipes {
		ids[i] = strconv.FormatInt(recipe, 10)
	}
	return "recipes " + strings.Join(ids, ", ")
}
