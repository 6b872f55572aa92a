package toprank

// This file makes the calls that the library asks for, each of which has up to Query.Tries tries.
// Whether a later page retries a call is up to the library.

import (
	"cmp"
	"context"
	"errors"
	"fmt"
	"runtime/debug"
	"time"
)

// call gives a request its tries, and returns what they got. That may be something even if there's
// an error, which says what went unanswered.
func (s *Search) call(ctx context.Context, next request) (got reply, missed error) {
	began := time.Now()
	switch next := next.(type) {
	case scanRequest:
		source := &s.query.Sources[next.source]
		entries, err := s.scan(ctx, source, next.offset)
		got = entries
		if err != nil {
			missed = fmt.Errorf("scanning %q from %d: %w", source.Name, next.offset, err)
		}
	case lookupRequest:
		source := &s.query.Sources[next.source]
		scores, err := gather(ctx, s, source.Lookup, source.GroupLookup, next.recipes)
		got = scores
		if err != nil {
			missed = fmt.Errorf("looking up %s in %q: %w", describeRecipes(scores.missing()), source.Name, err)
		}
	case checkRequest:
		verdicts, err := gather(ctx, s, s.query.Check, s.query.GroupCheck, next.recipes)
		got = verdicts
		if err != nil {
			missed = fmt.Errorf("checking %s: %w", describeRecipes(verdicts.missing()), err)
		}
	default:
		panic("toprank: unknown kind of request")
	}

	if got.isBlank() {
		// If the page ended before one try's time was up, the source may not be at fault.
		got = silence{interrupted: s.ended(ctx) != nil && time.Since(began) < s.query.Timeout}
	}
	return got, missed
}

// scan returns the first batch that a try gets, or else the last try's error.
func (s *Search) scan(ctx context.Context, source *Source, offset int) (batch, error) {
	for tries := uint32(1); ; tries++ {
		got, err := tryOnce(ctx, s, func(ctx context.Context) (batch, error) {
			entries, last, err := source.Scan(ctx, offset)
			return batch{entries, last}, err
		})
		if err == nil && !got.isBlank() {
			return got, nil
		}
		if !s.mayTryAgain(ctx, tries) {
			return batch{}, cmp.Or(err, errNoProgress)
		}
	}
}

// gather makes one lookup or check, by its group form if it has one. If it returns an error, that's
// the last try's, and some answers are missing.
func gather[T any](ctx context.Context, s *Search, single singleFunc[T], group groupFunc[T], recipes []int64) (got answers[T], err error) {
	got = noAnswers[T](recipes)
	for tries := uint32(1); ; tries++ {
		if group == nil {
			got[0].value, err = tryOnce(ctx, s, func(ctx context.Context) (T, error) { return single(ctx, recipes[0]) })
			got[0].given = err == nil
		} else {
			err = tryGroup(ctx, s, group, got)
		}
		if err == nil || !s.mayTryAgain(ctx, tries) {
			return got, err
		}
	}
}

func (s *Search) mayTryAgain(ctx context.Context, triesSoFar uint32) bool {
	return triesSoFar < s.query.Tries && s.ended(ctx) == nil
}

// tryOnce waits for one try until it times out or its page ends, and then cancels its context.
//
// The try has a goroutine of its own, so that one that ignores its context can't hold up the page.
// Nothing else could recover a panic there, so that becomes the try's error. It may outlive its page,
// so ask must not touch the engine.
func tryOnce[T any](ctx context.Context, s *Search, ask func(context.Context) (T, error)) (T, error) {
	ctx, cancel := context.WithTimeout(ctx, s.query.Timeout)
	defer cancel()

	type outcome struct {
		value T
		err   error
	}
	done := make(chan outcome, 1)
	go func() {
		result := outcome{err: errors.New("the call's goroutine exited")}
		defer func() {
			if reason := recover(); reason != nil {
				result.err = fmt.Errorf("panic: %v\n%s", reason, debug.Stack())
			}
			// The page may not have stopped waiting yet, even though this is too late.
			if err := s.ended(ctx); err != nil {
				result = outcome{err: err}
			}
			done <- result
		}()
		// This goroutine may not get to run until Close has returned.
		if s.ended(ctx) == nil {
			result.value, result.err = ask(ctx)
		}
	}()

	var nothing T
	select {
	case result := <-done:
		return result.value, result.err
	case <-ctx.Done():
		return nothing, ctx.Err()
	case <-s.closed:
		return nothing, ErrClosed
	}
}

// ended is like ctx.Err, but also counts Close, and doesn't wait for ctx's timer to notice that its
// deadline has passed.
func (s *Search) ended(ctx context.Context) error {
	if deadline, ok := ctx.Deadline(); ok && time.Until(deadline) <= 0 {
		return cmp.Or(ctx.Err(), context.DeadlineExceeded)
	}
	if s.isClosed() {
		return ErrClosed
	}
	return ctx.Err()
}
