package toprank

import (
	"cmp"
	"context"
	"errors"
	"fmt"
	"runtime/debug"
	"time"
)

// call tries a request until it's answered, its tries run out or its page ends. It returns the last
// try's result.
func (s *Search) call(ctx context.Context, next request) (send func() error, err error) {
	for range s.query.Tries {
		send, err = s.tryOnce(ctx, next)
		if err == nil || s.ended(ctx) != nil {
			break
		}
	}
	return send, err
}

// tryOnce waits for one try until it times out or its page ends, and then cancels its context.
//
// The try has a goroutine of its own, so that one that ignores its context can't hold up the page.
// Nothing else could recover a panic there, so that becomes the try's error.
func (s *Search) tryOnce(ctx context.Context, next request) (send func() error, err error) {
	ctx, cancel := context.WithTimeout(ctx, s.query.Timeout)
	defer cancel()

	type outcome struct {
		send func() error
		err  error
	}
	done := make(chan outcome, 1)
	go func() {
		result := outcome{err: errors.New("the call's goroutine exited")}
		defer func() {
			if reason := recover(); reason != nil {
				result.err = fmt.Errorf("panic: %v\n%s", reason, debug.Stack())
			}
			// The page may not have stopped waiting yet, even though this is too late.
			if err := s.ended(ctx); err != nil {
				result = outcome{err: err}
			}
			done <- result
		}()
		// This goroutine may not get to run until Close has returned.
		if s.ended(ctx) == nil {
			result.send, result.err = s.ask(ctx, next)
		}
	}()

	select {
	case result := <-done:
		return result.send, result.err
	case <-ctx.Done():
		return nil, ctx.Err()
	case <-s.closed:
		return nil, ErrClosed
	}
}

// ended is like ctx.Err, but also counts Close, and doesn't wait for ctx's timer to notice that its
// deadline has passed.
func (s *Search) ended(ctx context.Context) error {
	if deadline, ok := ctx.Deadline(); ok && time.Until(deadline) <= 0 {
		return cmp.Or(ctx.Err(), context.DeadlineExceeded)
	}
	if s.isClosed() {
		return ErrClosed
	}
	return ctx.Err()
}
