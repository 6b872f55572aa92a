package toprank

import (
	"context"
	"fmt"
	"slices"
	"strconv"
	"strings"
)

// A singleFunc is a Lookup or a Check.
type singleFunc[T any] = func(ctx context.Context, recipe int64) (T, error)

// A groupFunc is a GroupLookup or a GroupCheck.
type groupFunc[T any] = func(ctx context.Context, recipes []int64) (map[int64]T, error)

// An answer is what a call said of one of its recipes, if anything.
type answer[T any] struct {
	recipe int64
	value  T
	given  bool
}

// answers are a lookup's scores or a check's verdicts, in the order of the request's recipes.
type answers[T any] []answer[T]

func noAnswers[T any](recipes []int64) answers[T] {
	none := make(answers[T], len(recipes))
	for i, recipe := range recipes {
		none[i].recipe = recipe
	}
	return none
}

func (a answers[T]) isBlank() bool {
	return !slices.ContainsFunc(a, func(each answer[T]) bool { return each.given })
}

// missing returns a new list each time, since a source might sort or overwrite the one that it's
// given, even after its time is up.
func (a answers[T]) missing() []int64 {
	recipes := make([]int64, 0, len(a))
	for _, each := range a {
		if !each.given {
			recipes = append(recipes, each.recipe)
		}
	}
	return recipes
}

// tryGroup makes one try for the answers that are missing, and fills in those that it gets.
func tryGroup[T any](ctx context.Context, s *Search, group groupFunc[T], got answers[T]) error {
	named := got.missing()
	said, err := tryOnce(ctx, s, func(ctx context.Context) (map[int64]T, error) { return group(ctx, named) })
	if err != nil {
		return err
	}
	for i := range got {
		if got[i].given {
			continue // This try didn't name it.
		}
		got[i].value, got[i].given = said[got[i].recipe]
		if !got[i].given {
			err = errLeftOut
		}
	}
	return err
}

func describeRecipes(recipes []int64) string {
	if len(recipes) == 1 {
		return fmt.Sprintf("recipe %d", recipes[0])
	}
	ids := make([]string, len(recipes))
	for i, recipe := range recipes {
		ids[i] = strconv.FormatInt(recipe, 10)
	}
	return "recipes " + strings.Join(ids, ", ")
}
