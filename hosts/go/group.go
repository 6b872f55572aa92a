package toprank

import (
	"cmp"
	"context"
	"fmt"
	"slices"
	"strconv"
	"strings"
)

// A groupFunc is a GroupLookup or a GroupCheck.
type groupFunc[T any] = func(ctx context.Context, recipes []int64) (map[int64]T, error)

// groupForm returns the function to call and its limit. A single form takes groups of one.
func groupForm[T any](single func(context.Context, int64) (T, error), group groupFunc[T], limit uint32) (groupFunc[T], uint32) {
	if group != nil {
		return group, cmp.Or(limit, 100)
	}
	return func(ctx context.Context, recipes []int64) (map[int64]T, error) {
		answer, err := single(ctx, recipes[0])
		return map[int64]T{recipes[0]: answer}, err
	}, 1
}

// gather makes one lookup or check, each of whose tries names the recipes that still have no answer.
// If any are missing in the end, it returns the last try's error too.
func gather[T any](ctx context.Context, s *Search, ask groupFunc[T], recipes []int64) (answers map[int64]T, missing []int64, err error) {
	answers, missing = make(map[int64]T, len(recipes)), recipes
	err = s.retry(ctx, func() error {
		// The source gets a copy, since it might sort or overwrite it, even after its time is up.
		named := slices.Clone(missing)
		given, err := tryOnce(ctx, s, func(ctx context.Context) (map[int64]T, error) { return ask(ctx, named) })
		if err != nil {
			return err
		}

		var rest []int64
		for _, recipe := range missing {
			if answer, ok := given[recipe]; ok {
				answers[recipe] = answer
			} else {
				rest = append(rest, recipe)
			}
		}
		if missing = rest; len(missing) > 0 {
			return errLeftOut
		}
		return nil
	})
	return answers, missing, err
}

func describeRecipes(recipes []int64) string {
	if len(recipes) == 1 {
		return fmt.Sprintf("recipe %d", recipes[0])
	}
	ids := make([]string, len(recipes))
	for i, recipe := range recipes {
		ids[i] = strconv.FormatInt(recipe, 10)
	}
	return "recipes " + strings.Join(ids, ", ")
}
