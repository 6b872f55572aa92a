package toprank

import (
	"cmp"
	"context"
	"errors"
	"fmt"
	"runtime/debug"
	"time"
)

// A sender tells the engine what a call got, and how long the page has taken since its previous call.
type sender func(took time.Duration) error

// call gives a request its tries, and returns a sender of what they got. That may be something even
// if there's an error, which says what went unanswered.
func (s *Search) call(ctx context.Context, next request) (send sender, missed error) {
	began := time.Now()
	if send, missed = s.ask(ctx, next); send != nil {
		return send, missed
	}

	// If the page ended before one try's time was up, the source may not be at fault.
	interrupted := s.ended(ctx) != nil && time.Since(began) < s.query.Timeout
	return func(took time.Duration) error { return s.engine.sendSilence(interrupted, took) }, missed
}

// ask returns no sender if the tries got nothing.
func (s *Search) ask(ctx context.Context, next request) (send sender, missed error) {
	switch next := next.(type) {
	case scanRequest:
		return s.scan(ctx, &s.query.Sources[next.source], next.offset)
	case lookupRequest:
		source := &s.query.Sources[next.source]
		scores, missing, err := gather(ctx, s, source.Lookup, source.GroupLookup, next.recipes)
		if err != nil {
			missed = fmt.Errorf("looking up %s in %q: %w", describeRecipes(missing), source.Name, err)
		}
		if len(missing) < len(next.recipes) {
			send = func(took time.Duration) error { return s.engine.sendScores(scores, took) }
		}
		return send, missed
	case checkRequest:
		verdicts, missing, err := gather(ctx, s, s.query.Check, s.query.GroupCheck, next.recipes)
		if err != nil {
			missed = fmt.Errorf("checking %s: %w", describeRecipes(missing), err)
		}
		if len(missing) < len(next.recipes) {
			send = func(took time.Duration) error { return s.engine.sendVerdicts(verdicts, took) }
		}
		return send, missed
	}
	panic("toprank: unknown kind of request")
}

func (s *Search) scan(ctx context.Context, source *Source, offset int) (send sender, missed error) {
	send, err := firstAnswer(ctx, s, func(ctx context.Context) (sender, error) {
		entries, last, err := source.Scan(ctx, offset)
		if err == nil && len(entries) == 0 && !last {
			err = errNoProgress
		}
		return func(took time.Duration) error { return s.engine.sendBatch(entries, last, took) }, err
	})
	if err != nil {
		return nil, fmt.Errorf("scanning %q from %d: %w", source.Name, offset, err)
	}
	return send, nil
}

// firstAnswer makes a call whose tries all ask the same thing.
func firstAnswer[T any](ctx context.Context, s *Search, ask func(context.Context) (T, error)) (value T, err error) {
	err = s.retry(ctx, func() error {
		value, err = tryOnce(ctx, s, ask)
		return err
	})
	return value, err
}

// retry repeats a try until it succeeds, its tries run out or its page ends. It returns the last
// try's error.
func (s *Search) retry(ctx context.Context, try func() error) (err error) {
	for range s.query.Tries {
		if err = try(); err == nil || s.ended(ctx) != nil {
			break
		}
	}
	return err
}

// tryOnce waits for one try until it times out or its page ends, and then cancels its context.
//
// The try has a goroutine of its own, so that one that ignores its context can't hold up the page.
// Nothing else could recover a panic there, so that becomes the try's error. It may outlive its page,
// so ask must not touch the engine.
func tryOnce[T any](ctx context.Context, s *Search, ask func(context.Context) (T, error)) (T, error) {
	ctx, cancel := context.WithTimeout(ctx, s.query.Timeout)
	defer cancel()

	type outcome struct {
		value T
		err   error
	}
	done := make(chan outcome, 1)
	go func() {
		result := outcome{err: errors.New("the call's goroutine exited")}
		defer func() {
			if reason := recover(); reason != nil {
				result.err = fmt.Errorf("panic: %v\n%s", reason, debug.Stack())
			}
			// The page may not have stopped waiting yet, even though this is too late.
			if err := s.ended(ctx); err != nil {
				result = outcome{err: err}
			}
			done <- result
		}()
		// This goroutine may not get to run until Close has returned.
		if s.ended(ctx) == nil {
			result.value, result.err = ask(ctx)
		}
	}()

	var nothing T
	select {
	case result := <-done:
		return result.value, result.err
	case <-ctx.Done():
		return nothing, ctx.Err()
	case <-s.closed:
		return nothing, ErrClosed
	}
}

// ended is like ctx.Err, but also counts Close, and doesn't wait for ctx's timer to notice that its
// deadline has passed.
func (s *Search) ended(ctx context.Context) error {
	if deadline, ok := ctx.Deadline(); ok && time.Until(deadline) <= 0 {
		return cmp.Or(ctx.Err(), context.DeadlineExceeded)
	}
	if s.isClosed() {
		return ErrClosed
	}
	return ctx.Err()
}
